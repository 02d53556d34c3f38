#!/bin/sh
# Tests how the built program, $PROGRAM, refuses to start. It runs in an empty folder.
set -eu

# Takes an exit code, some text that has to be printed, and the command.
expect() {
  expected_code=$1
  expected_text=$2
  shift 2
  code=0
  "$@" > printed 2>&1 || code=$?
  if [ "$code" != "$expected_code" ] || ! grep -qF -- "$expected_text" printed; then
    echo "$*: expected $expected_code and '$expected_text', but got $code and: $(cat printed)"
    exit 1
  fi
}

unset WAVES_URL CURRENTS_URL
printf 'task,minutes,max_wave_m,max_current_m_s,can_pause\nWeld,60,1.5,0.5,no\n' > job.csv

expect 0 usage "$PROGRAM" --help
expect 0 '--hours' "$PROGRAM" --help
expect 2 'no such file or folder' "$PROGRAM" absent.csv --years 2020..2021
expect 2 'as in 2015..2024' "$PROGRAM" job.csv --years 2020
expect 2 'set both WAVES_URL and CURRENTS_URL' "$PROGRAM" job.csv --years 2020..2021
expect 2 WAVES_URL env WAVES_URL=nonsense "$PROGRAM" job.csv --years 2020..2021
expect 2 bridge-waves "$PROGRAM" job.csv --years 2021..2021 --bridge-waves 361
expect 2 WAVES_URL "$PROGRAM" job.csv --years 2021..2021 --bridge-waves 360
expect 2 hours "$PROGRAM" job.csv --years 2021..2021 --hours 6..18
expect 2 hours "$PROGRAM" job.csv --years 2021..2021 --hours 06:00..06:00
expect 2 hours "$PROGRAM" job.csv --years 2021..2021 --hours 12:00..24:00
expect 2 WAVES_URL "$PROGRAM" job.csv --years 2021..2021 --hours 20:00..04:00

# A misspelt heading is named before the servers' addresses are checked.
cat > job.csv <<END
task,minutes,max_wave_m,max_current_m_s,can_pause,start_within_minutes,setup_mins
Grind,60,2.5,0.5,no,,30
Weld,120,1.5,0.5,no,10080,
END
expect 2 setup_mins "$PROGRAM" job.csv --years 2021..2021
expect 2 'set both WAVES_URL and CURRENTS_URL' "$PROGRAM" job.csv --years 2021..2021

# A job that can't fit in the hours is refused before them too, however large its group is.
expect 2 'no room for task 4-6: Seal + Heat + Weld' \
  "$PROGRAM" "$(dirname "$0")/../demo/dived.csv" --years 2021..2021 --hours 06:00..18:00

echo task,minutes,max_wave_m,max_current_m_s,can_pause,start_within_minutes > job.csv
echo Seal,720,1.5,0.5,no, >> job.csv
yes Weld,720,1.5,0.5,no,720 | head -n 10000 >> job.csv
expect 2 WAVES_URL "$PROGRAM" job.csv --years 2021..2021 --hours 06:00..18:00
echo Test,1,1.5,0.5,no,719 >> job.csv
expect 2 'Weld + Weld + Test' "$PROGRAM" job.csv --years 2021..2021 --hours 06:00..18:00
