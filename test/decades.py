#!/usr/bin/env python3
# Runs the built program, $PROGRAM, against the demo's servers over real sockets, and compares every
# replay with a model that has one byte for each minute.
import csv
import datetime
import math
import os
import pathlib
import subprocess
import sys

DEMO = pathlib.Path(__file__).resolve().parent.parent / "demo"
sys.path.insert(0, str(DEMO))
sys.dont_write_bytecode = True
import servers

TASKS = list(csv.DictReader((DEMO / "job.csv").read_text().splitlines()))


def flags(values, interval, limit):
    """Returns a byte for each minute, which is 1 if it has a value within the limit."""
    return b"".join(
        bytes([value is not None and value <= limit]) * interval for value in values
    )


def both(first, second):
    return (int.from_bytes(first, "big") & int.from_bytes(second, "big")).to_bytes(len(first), "big")


def model(start, recorded, workable):
    """Returns the outcome, the working minutes and the wait for each task that was reached."""
    gap = recorded.find(0, start)
    stop = len(recorded) if gap < 0 else gap
    now, working, waits = start, 0, []
    for task, calm in zip(TASKS, workable):
        ready, length, done = now, int(task["minutes"]), 0
        piece = b"\1" if task["can_pause"] == "yes" else b"\1" * length
        while done < length and (found := calm.find(piece, now, stop)) >= 0:
            now, done = found + len(piece), done + len(piece)
        working += done
        waits.append((now if done == length else stop) - ready - done)
        if done < length:
            return "missing_data" if recorded.find(1, stop) >= 0 else "end_of_record", working, waits
    return "finished", working, waits


def check(years, wave_interval, current_interval):
    urls = {
        "WAVES_URL": servers.serve(0, "m", wave_interval, servers.waves),
        "CURRENTS_URL": servers.serve(0, "m/s", current_interval, servers.currents),
    }
    command = [os.environ["PROGRAM"], DEMO / "job.csv", "--years", f"{years[0]}..{years[-1]}", "--csv", "out.csv"]
    report = subprocess.run(command, env={**os.environ, **urls}, check=True, stdout=subprocess.PIPE, text=True).stdout

    waves = [value for year in years for _, value in servers.waves(year, wave_interval)]
    currents = [value for year in years for _, value in servers.currents(year, current_interval)]

    def within(wave, current):
        return both(flags(waves, wave_interval, wave), flags(currents, current_interval, current))

    recorded = within(math.inf, math.inf)
    workable = [within(float(task["max_wave_m"]), float(task["max_current_m_s"])) for task in TASKS]

    rows = list(csv.reader(pathlib.Path("out.csv").read_text().splitlines()))[1:]
    assert len(rows) == len(recorded) // 1440
    durations = []
    for day, row in enumerate(rows):
        outcome, working, waits = model(day * 1440, recorded, workable)
        date = datetime.date(years[0], 1, 1) + datetime.timedelta(days=day)
        expected = [date, outcome, working + sum(waits), working, sum(waits), *waits]
        assert row == [str(cell) for cell in expected] + [""] * (len(TASKS) - len(waits)), (row, expected)
        if outcome == "finished":
            durations.append(working + sum(waits))

    assert {row[1] for row in rows} == {"finished", "missing_data", "end_of_record"}
    for label, percent in [("Typical", 50), ("Bad year", 90), ("Worst", 100)]:
        minutes = sorted(durations)[math.ceil(len(durations) * percent / 100) - 1]
        line = next(line for line in report.splitlines() if line.startswith(label))
        days, hours = minutes // 1440, minutes // 60 % 24
        assert line.split()[-4:] == [f"{days}d", f"{hours:02}h", f"{minutes % 60:02}m", str(math.ceil(minutes / 1440))], line


check(range(1995, 2025), wave_interval=180, current_interval=20)
check(range(2024, 2025), wave_interval=45, current_interval=1)  # This is the largest page.
