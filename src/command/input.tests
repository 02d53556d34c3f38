// Options and job files that are refused, or that get a warning.
import server/scenarios { CommandResult, Peers, peer_address, read_file, run_command, write_file }
import ../helpers { header, header_with, with_link, with_notes, with_setup }
import ../main {
  Servers, first_row, june, june_dates, june_report, one_date, refusal, run_job, serve_june,
  weld_job, with_servers,
}

with scenarios
with Peers = Servers {}

// ## Options

test "bad input exits with 2" {
  with_servers(() => {
    write_file("broken.csv", weld_job(0))
    expect run_command("broken.csv --years 2020..2021") == CommandResult {
      exit_code: 2,
      stderr: "days-lost: broken.csv: minutes: must be at least 1, on line 2\n",
    }

    expect run_command("job.csv --years 2021..2021 --season 02-29..02-29") == CommandResult {
      exit_code: 2,
      stderr: "days-lost: those years have no date in that season\n",
    }

    expect run_command("absent.csv --years 2020..2021").exit_code == 2
    expect run_command("job.csv --years 2021..2020").exit_code == 2
  })
}

test "--bridge-waves takes only a whole number from 0 to 360, and no server is called otherwise" {
  with_servers(() => {
    value = each("361", "-1", "1.5", "3h", "1e2", "0x10", "99999999999999999999", "")
    result = run_command("{june} --bridge-waves {value}")
    expect result.exit_code == 2 and result.stdout == "" and result.stderr.contains("bridge-waves")
    expect Peers.respond never called
  })
}

test "--hours takes only two different times, and no server is called otherwise" {
  with_servers(() => {
    value = each("6..18", "06:00..06:00", "12:00..24:00", "06:00", "")
    result = run_command("{june} --hours {value}")
    expect result.exit_code == 2 and result.stdout == "" and result.stderr.contains("--hours")
    expect Peers.respond never called
  })
}

test "an address that can't be called exits with 2, and isn't blamed on its server" {
  with_servers(() => {
    (name, peer) = each(("WAVES_URL", "waves"), ("CURRENTS_URL", "currents"))
    path = each("/./site", "/old/../site", "/%2e%2e/site", "/site#2020")
    result = run_command("{name}={peer_address(peer)}{path} {june}")
    expect result.exit_code == 2 and result.stdout == "" and result.stderr.contains(name)
  })
}

// ## The job file

test "a limit in centimetres is refused" {
  with_servers(() => {
    expect refusal("{header}Clean,600,2.0,0.5,yes\nSeal,180,150,0.5,no\n")
      == "days-lost: job.csv: max_wave_m: must be at most 30 m, on line 3\n"
    expect refusal("{header}Seal,180,1.5,50,no\n")
      == "days-lost: job.csv: max_current_m_s: must be at most 15 m/s, on line 2\n"
  })
}

test "the highest limits are accepted, and one just above them is refused" {
  with_servers(() => {
    expect refusal("{header}Seal,180,30,15,no\nWeld,120,1.5,15.01,no\n")
      == "days-lost: job.csv: max_current_m_s: must be at most 15 m/s, on line 3\n"
  })
}

test "a set-up that's too long exits with 2, and no server is called" {
  with_servers(() => {
    expect run_job("{with_setup}Clean,150,1.5,0.5,yes,10081\n") == CommandResult {
      exit_code: 2,
      stderr: "days-lost: job.csv: setup_minutes: must be from 0 to 10080, on line 2\n",
    }

    expect Peers.respond never called
  })
}

test "a link that isn't allowed exits with 2, and no server is called" {
  with_servers(() => {
    rows = each("Weld,120,1.5,0.5,no,0\n", "Cut,60,2.5,0.5,yes,\nWeld,120,1.5,0.5,no,60\n")
    result = run_job(with_link + rows)
    expect result.exit_code == 2 and result.stdout == ""
    expect result.stderr.starts_with("days-lost: job.csv: start_within_minutes: must be blank ")
    expect Peers.respond never called
  })
}

test "the line of a link that isn't allowed counts blank lines and empty rows" {
  with_servers(() => {
    rows = "\n,,,,,\n\"Cut, then grind\",60,2.5,0.5,yes,\n\nWeld,120,1.5,0.5,no,60\n"
    expect refusal((with_link + rows).replace("\n", "\r\n"))
      == "days-lost: job.csv: start_within_minutes: "
        + "must be blank after a task that can pause, on line 6\n"
  })
}

fn runs_on(line: Int) -> Text {
  "days-lost: job.csv: a cell runs over more than one line, beginning on line {line} "
    + "(a quotation mark may be the cause)\n"
}

test "two ditto marks are refused, and don't drop a task" {
  with_servers(() => {
    rows = """
      Clean,600,2.0,0.5,yes,two divers
      Cut,360,2.0,0.5,yes,"
      Weld,540,1.75,1.0,no,"
      Test,240,2.0,0.5,yes,

      """
    expect refusal(with_notes + rows) == runs_on(3)
  })
}

test "a heading with a line break is refused, and isn't shown" {
  with_servers(() => {
    expect refusal(header_with("\"\u{1b}[2J\nx\"") + "Weld,90,1.5,0.3,no,\n") == runs_on(1)
  })
}

test "two columns with one heading are refused, even if they'd be ignored" {
  with_servers(() => {
    expect refusal(header_with("notes,notes") + "Weld,120,1.5,0.5,no,a,b\n")
      == "days-lost: job.csv: two columns have the same name, on line 1\n"
  })
}

// ## Jobs that can't fit in the hours

fn too_long_for(hours: Str, label: Str) -> Text {
  "days-lost: job.csv: even in a flat calm, --hours {hours} has no room for task {label}\n"
}

test "a group is refused if its link is too short for the night, and replayed if it isn't" {
  with_servers(() => {
    seal = "Seal,700,30,15,no,\n"
    expect refusal("{with_link}{seal}Weld,60,1.5,0.5,no,719\n", "--hours 06:00..18:00")
      == too_long_for("06:00..18:00", "1-2: Seal + Weld")

    serve_june()
    result = run_job("{with_link}{seal}Weld,60,1.5,0.5,no,720\n", "{one_date} --hours 06:00..18:00")
    expect result.exit_code == 0 and result.stdout.starts_with("The season is 1 June to 1 June.\n")
    expect first_row() == "2021-06-01,finished,1860,760,1100,380,720"
  })
}

test "the first task that can't fit in the hours is named" {
  with_servers(() => {
    rows = "Clean,900,1.5,0.5,yes,719\nCut,2,1.5,0.5,yes,720\nWeld,721,1.5,0.5,no,\n"
    expect refusal(with_setup + rows, "--hours 06:00..18:00")
      == too_long_for("06:00..18:00", "2: Cut")
  })
}

test "a task that can't pause and is longer than the shift is refused, with no other message" {
  with_servers(() => {
    text = with_notes + "\"Weld \"\"A\"\" \u{1b}é\",721,1.5,0.5,no,\n"
    expect refusal(text, "--hours 06:00..18:00")
      == too_long_for("06:00..18:00", "1: Weld \"A\" \u{fffd}é")
  })
}

// ## Ignored headings

test "each ignored heading gets a warning, and nothing else changes" {
  with_servers(() => {
    rows = "Clean,180,2.5,0.5,yes,30,,a\nWeld,90,1.5,0.3,no,30,,b\n"
    expect run_job(header_with("setup_mins,,Diver's notes") + rows, june_dates) == CommandResult {
      stdout: june_report,
      stderr: """
        days-lost: warning: job.csv: ignoring the column setup_mins
        days-lost: warning: job.csv: ignoring the column "Diver's notes"

        """,
    }
  })
}

test "a heading may have spaces and tabs around it, but not another case" {
  with_servers(() => {
    headings = header_with(" setup_minutes\t,,Start_within_minutes")
    result = run_job(headings + "Weld,60,1.5,0.5,no,30,5,0\n")
    expect result.stderr
      == "days-lost: warning: job.csv: ignoring the column Start_within_minutes\n"
    expect result.exit_code == 0 and first_row() == "2021-06-01,finished,90,90,0,0"
  })
}

test "an ignored heading can't control the terminal, or add a line to its warning" {
  with_servers(() => {
    (control, shown) = each(("\u{b}", `\x0b`), ("\u{85}", `\xc2\x85`))
    result = run_job(header_with("\"\u{1b}[2J{control}x\"") + "Weld,90,1.5,0.3,no,\n")
    expect result.exit_code == 0
    expect result.stderr
      == `days-lost: warning: job.csv: ignoring the column "\x1b[2J` + "{shown}x\"\n"
  })
}

// ## Which mistake is reported first

test "a cell that runs on comes before a mistake on an earlier line" {
  with_servers(() => {
    rows = "Clean,0,2.0,0.5,yes,\nCut,360,2.0,0.5,yes,\"\nWeld,540,1.75,1.0,no,\"\n"
    expect refusal(with_notes + rows) == runs_on(3)
  })
}

test "the last --hours is the one that's checked, and it comes before --csv" {
  with_servers(() => {
    write_file("job.csv", weld_job(120))
    options = "--years 2021..2021 --hours 06:00..18:00 --hours 06:00..07:59 --csv job.csv"
    expect run_command("job.csv {options}")
      == CommandResult { exit_code: 2, stderr: too_long_for("06:00..07:59", "1: Weld") }
  })
}

test "after the warnings come --csv, the season and the addresses" {
  with_servers(() => {
    job_text = with_notes + "Weld,120,1.5,0.5,no,\n"
    write_file("job.csv", job_text)
    (options, message) = each(
      ("--season 02-29..02-29 --csv ./job.csv", "--csv would overwrite the job"),
      ("--season 02-29..02-29", "those years have no date in that season"),
    )
    expect run_command("WAVES_URL=nonsense job.csv --years 2021..2021 {options}") == CommandResult {
      exit_code: 2,
      stderr: "days-lost: warning: job.csv: ignoring the column notes\ndays-lost: {message}\n",
    }

    expect read_file("job.csv") == job_text
  })
}
