#!/usr/bin/env python3
# Runs the built program, $PROGRAM, against the demo's servers over real sockets, and compares every
# replay, and every figure in the report, with a model that has one byte for each minute.
import collections
import csv
import datetime
import fractions
import itertools
import math
import multiprocessing
import os
import pathlib
import random
import re
import subprocess
import sys
import tempfile
from functools import partial

DEMO = pathlib.Path(__file__).resolve().parent.parent / "demo"
sys.path.insert(0, str(DEMO))
sys.dont_write_bytecode = True
import servers

Task = collections.namedtuple("Task", "name minutes wave current can_pause setup link")
Replay = collections.namedtuple("Replay", "date outcome duration working waits crossed outside")


def read_job(path):
    return [
        Task(
            row["task"],
            int(row["minutes"]),
            float(row["max_wave_m"]),
            float(row["max_current_m_s"]),
            row["can_pause"] == "yes",
            int(row.get("setup_minutes") or 0),
            int(row["start_within_minutes"]) if row.get("start_within_minutes") else None,
        )
        for row in csv.DictReader(path.read_text().splitlines())
    ]


def groups(tasks):
    """Returns the positions of each group's tasks."""
    firsts = [i for i, task in enumerate(tasks) if task.link is None]
    return [range(first, end) for first, end in zip(firsts, firsts[1:] + [len(tasks)])]


def taken(values, max_nulls=0):
    """Returns the value that each reading's minutes are taken to have."""
    result = list(values)
    measured = [i for i, value in enumerate(values) if value is not None]
    for first, second in zip(measured, measured[1:]):
        if second - first - 1 <= max_nulls:
            result[first:second] = [max(values[first], values[second])] * (second - first)
    return result


def lossy_waves(year, interval):
    """Yields the demo's waves, from a buoy that also loses one reading in a hundred."""
    rng = random.Random(-year)
    for minute, value in servers.waves(year, interval):
        yield minute, None if rng.random() < 0.01 else value


def flags(values, interval, limit):
    """Returns a byte for each minute, which is 1 if it has a value within the limit."""
    return b"".join(
        bytes([value is not None and value <= limit]) * interval for value in values
    )


def both(first, second):
    return (int.from_bytes(first, "big") & int.from_bytes(second, "big")).to_bytes(len(first), "big")


def shift_flags(hours):
    """Returns a byte for each minute of a day, which is 1 from the first time round to the second."""
    now, last = (datetime.datetime.strptime(time, "%H:%M") for time in hours.split(".."))
    day = bytearray(1440)
    while now.time() != last.time():
        day[now.hour * 60 + now.minute] = 1
        now += datetime.timedelta(minutes=1)
    return bytes(day)


def spells(task, calm, now, stop):
    """Yields the start and end of each spell of a task that can pause, and the minutes then left."""
    left = task.minutes
    while left and (start := calm.find(b"\1" * (task.setup + 1), now, stop)) >= 0:
        now = start + task.setup
        while left and now < stop and calm[now]:
            now, left = now + 1, left - 1
        yield start, now, left


def timetable(tasks, workable, ready, stop):
    """Returns a group's starts, or None. Each is put off only as far as some rule forces it."""
    lengths = [task.setup + task.minutes for task in tasks]
    starts, i = [ready] * len(tasks), 0
    while i < len(tasks):
        after = starts[i - 1] + lengths[i - 1] if i else ready
        starts[i] = workable[i].find(b"\1" * lengths[i], max(starts[i], after), stop)
        if starts[i] < 0:
            return None
        if i and starts[i] > after + tasks[i].link:
            starts[i - 1] = starts[i] - tasks[i].link - lengths[i - 1]
            i -= 1
        else:
            i += 1
    return starts


def model(tasks, start, recorded, workable):
    """Returns the outcome, the working minutes and the wait for each task that was reached."""
    gap = recorded.find(0, start)
    stop = len(recorded) if gap < 0 else gap
    now, working, waits = start, 0, []
    for group in groups(tasks):
        first = tasks[group[0]]
        waits.append(0)
        is_done = False
        if first.can_pause:
            for begun, end, left in spells(first, workable[group[0]], now, stop):
                waits[-1] += begun - now
                now, working, is_done = end, working + end - begun, left == 0
        elif starts := timetable([tasks[i] for i in group], [workable[i] for i in group], now, stop):
            waits += [0] * (len(group) - 1)
            for i, begun in zip(group, starts):
                length = tasks[i].setup + tasks[i].minutes
                waits[i] = begun - now
                now, working, is_done = begun + length, working + length, True
        if not is_done:
            waits[-1] += stop - now
            return "missing_data" if recorded.find(1, stop) >= 0 else "end_of_record", working, waits
    return "finished", working, waits


def season_name(date, season):
    """Returns the name of the season that the date is in, or None if it's in none."""
    first, last = season.split("..")
    for year in [date.year, date.year - 1]:
        last_year = year if first <= last else year + 1
        if f"{year}-{first}" <= str(date) <= f"{last_year}-{last}":
            return str(year) if year == last_year else f"{year}/{str(last_year)[-2:]}"


def percentile(replays, percent):
    durations = sorted(replay.duration for replay in replays)
    return durations[math.ceil(fractions.Fraction(len(durations) * percent, 100)) - 1]


def nearest(amount, divisor):
    return math.floor(fractions.Fraction(amount, divisor) + fractions.Fraction(1, 2))


def clock(minutes):
    return f"{minutes // 1440}d {minutes // 60 % 24:02}h {minutes % 60:02}m"


def group_label(tasks, group):
    numbers = f"{group[0] + 1}-{group[-1] + 1}" if len(group) > 1 else group[0] + 1
    return f"{numbers}: {' + '.join(tasks[i].name for i in group)}"


def ranking(tasks, replays):
    """Returns each group's label and total wait, longest first. Ties keep the job's order."""
    totals = [sum(sum(replay.waits[group.start : group.stop]) for replay in replays) for group in groups(tasks)]
    labels = [group_label(tasks, group) for group in groups(tasks)]
    return sorted(zip(labels, totals), key=lambda pair: -pair[1])


def model_report(tasks, replays, season, bridge, hours):
    """Yields the report's lines, with a bar between a table's cells."""
    finished = [replay for replay in replays if replay.outcome == "finished"]
    stopped = [replay for replay in replays if replay.outcome != "finished"]
    first, last = (datetime.date.fromisoformat(f"2000-{day}") for day in season.split(".."))
    yield f"The season is {first.day} {first:%B} to {last.day} {last:%B}."
    yield f"Replayed the job from {len(replays):,} starting dates, and {len(finished)} finished."
    if bridge:
        yield f"Finished replays that crossed a bridged gap: {sum(replay.crossed for replay in finished)}."
    if fractions.Fraction(len(stopped), len(replays)) > fractions.Fraction(1, 10):
        yield f"{len(stopped)} of the {len(replays)} replays didn't finish, so don't quote from these figures."

    worst = percentile(finished, 100)
    no_waiting = sum(task.setup + task.minutes for task in tasks)
    yield "Finished replays|Duration|Vessel days"
    for label, minutes in [
        ("No waiting", no_waiting),
        ("Typical (P50)", percentile(finished, 50)),
        ("Bad year (P90)", percentile(finished, 90)),
        (f"Worst (from {min(replay.date for replay in finished if replay.duration == worst)})", worst),
    ]:
        yield f"{label}|{clock(minutes)}|{math.ceil(minutes / 1440)}"
    if any(task.setup for task in tasks):
        lost = sum(replay.working - no_waiting for replay in finished)
        yield f"Mean time lost to setting up again: {clock(nearest(lost, len(finished)))}."
    if hours:
        outside = sum(replay.outside for replay in finished)
        yield f"Mean wait outside {hours} UTC: {clock(nearest(outside, len(finished)))}."

    all_waiting = sum(replay.duration - replay.working for replay in finished)
    yield "Waiting for task|Mean wait|Share"
    for label, minutes in ranking(tasks, finished):
        yield f"{label}|{clock(nearest(minutes, len(finished)))}|{nearest(100 * minutes, all_waiting)}%"

    yield "Season|Finished|Unfinished|Typical|Worst"
    for name, group in itertools.groupby(replays, lambda replay: season_name(replay.date, season)):
        group = list(group)
        done = [replay for replay in group if replay.outcome == "finished"]
        yield f"{name}|{len(done)}|{len(group) - len(done)}|{clock(percentile(done, 50))}|{clock(percentile(done, 100))}"

    outcomes = collections.Counter(replay.outcome for replay in stopped)
    overran = sum(replay.duration >= percentile(finished, 90) for replay in stopped)
    yield "Unfinished replays, which no duration includes"
    yield f"{outcomes['missing_data']} ran into missing data."
    yield f"{outcomes['end_of_record']} ran into the end of the record."
    yield f"They waited longest for task {ranking(tasks, stopped)[0][0]}."
    if overran:
        yield f"{overran} had already overrun the bad year, so it may be too low."


def check(years, wave_interval, current_interval, season="01-01..12-31", buoy=servers.waves, bridge=0, job="job.csv", hours=None):
    tasks = read_job(DEMO / job)
    urls = {
        "WAVES_URL": servers.serve(0, "m", wave_interval, buoy),
        "CURRENTS_URL": servers.serve(0, "m/s", current_interval, servers.currents),
    }
    command = [os.environ["PROGRAM"], DEMO / job, "--years", f"{years[0]}..{years[-1]}", "--season", season, "--csv", "out.csv"]
    command += ["--bridge-waves", str(bridge)] if bridge else []
    command += ["--hours", hours] if hours else []
    report = subprocess.run(command, env={**os.environ, **urls}, check=True, stdout=subprocess.PIPE, text=True).stdout

    measured_waves = [value for year in years for _, value in buoy(year, wave_interval)]
    waves = taken(measured_waves, bridge // wave_interval)
    currents = taken([value for year in years for _, value in servers.currents(year, current_interval)])

    def within(wave, current):
        return both(flags(waves, wave_interval, wave), flags(currents, current_interval, current))

    measured = flags(measured_waves, wave_interval, math.inf)
    recorded = within(math.inf, math.inf)
    in_hours = (shift_flags(hours) if hours else b"\1" * 1440) * (len(recorded) // 1440)
    workable = [both(within(task.wave, task.current), in_hours) for task in tasks]

    replays = []
    for day in range(len(recorded) // 1440):
        date = datetime.date(years[0], 1, 1) + datetime.timedelta(days=day)
        if season_name(date, season):
            outcome, working, waits = model(tasks, day * 1440, recorded, workable)
            duration = working + sum(waits)
            crossed = 0 in measured[day * 1440 : day * 1440 + duration]
            outside = in_hours.count(0, day * 1440, day * 1440 + duration)
            replays.append(Replay(date, outcome, duration, working, waits, crossed, outside))

    assert {replay.outcome for replay in replays} == {"finished", "missing_data", "end_of_record"}
    rows = list(csv.reader(pathlib.Path("out.csv").read_text().splitlines()))[1:]
    for row, replay in itertools.zip_longest(rows, replays):
        expected = [replay.date, replay.outcome, replay.duration, replay.working, sum(replay.waits), *replay.waits]
        assert row == [str(cell) for cell in expected] + [""] * (len(tasks) - len(replay.waits)), (row, expected)

    lines = [re.sub("  +", "|", line.strip()) for line in report.splitlines() if line]
    for line, expected in itertools.zip_longest(lines, model_report(tasks, replays, season, bridge, hours)):
        assert line == expected, (line, expected)


def check_group_that_never_fits():
    """The tide is slack for one hour in three, so Weld always misses its link by a minute. The record has no gaps."""
    urls = {
        "WAVES_URL": servers.serve(0, "m", 180, lambda year, interval: ((minute, 1.0) for minute, _ in servers.waves(year, interval))),
        "CURRENTS_URL": servers.serve(0, "m/s", 60, lambda year, interval: ((minute, 0.9 if minute % 180 == 120 else 0.1) for minute, _ in servers.currents(year, interval))),
    }
    pathlib.Path("never.csv").write_text(
        "task,minutes,max_wave_m,max_current_m_s,can_pause,start_within_minutes\n"
        "Seal,60,2.5,0.5,no,\nHeat,60,2.5,0.5,no,10080\nWeld,60,2.5,0.5,no,119\n"
    )
    command = [os.environ["PROGRAM"], "never.csv", "--years", "1995..2024", "--csv", "out.csv"]
    result = subprocess.run(command, env={**os.environ, **urls}, capture_output=True, text=True, timeout=60)
    assert result.returncode == 1 and result.stdout.endswith("longest for task 1-3: Seal + Heat + Weld.\n"), result

    rows = [row.split(",", 1)[1] for row in pathlib.Path("out.csv").read_text().splitlines()[1:]]
    assert rows == [f"end_of_record,{wait},0,{wait},{wait},," for wait in range(10958 * 1440, 0, -1440)]


CHECKS = [
    partial(check, range(1995, 2025), wave_interval=180, current_interval=20),
    partial(check, range(2024, 2025), wave_interval=45, current_interval=1),  # This is the largest page.
    partial(check, range(1998, 2002), wave_interval=60, current_interval=30, season="11-01..02-29"),
    partial(check, range(2015, 2025), wave_interval=60, current_interval=20, buoy=lossy_waves, bridge=360),
    partial(check, range(2020, 2025), wave_interval=60, current_interval=60, buoy=lossy_waves),  # This one warns.
    partial(check, range(1995, 2025), wave_interval=180, current_interval=20, job="dived.csv"),
    partial(check, range(2020, 2025), wave_interval=60, current_interval=20, buoy=lossy_waves, bridge=60, job="dived.csv"),
    partial(check, range(1995, 2025), wave_interval=180, current_interval=20, hours="06:00..18:00"),
    partial(check, range(1967, 1973), wave_interval=60, current_interval=20, buoy=lossy_waves, bridge=120, job="dived.csv", hours="17:45..10:10"),
    check_group_that_never_fits,
]


def run_check(position):
    with tempfile.TemporaryDirectory() as folder:
        os.chdir(folder)
        CHECKS[position]()


# The model is slow, so the checks share the cores. Each has its own process, servers and folder.
with multiprocessing.get_context("fork").Pool(4, maxtasksperchild=1) as pool:
    pool.map(run_check, range(len(CHECKS)), chunksize=1)
