// These tests run the real main against two fake servers, on a simulated network and clock.
import time
import server/scenarios {
  Behavior, CommandResult, FakeResponse, PeerRequest, Peers, peer_address, read_file, run_command,
  set_peer, set_peer_behavior, write_file,
}
import ./helpers { header, header_with, page_of, with_link, with_notes, with_setup }

with scenarios

// ## The fake servers

// They have records for June 1 to 4, in 2020 and 2021. Two of every three currents are slack, so
// the tide is taken as slack for two hours in every six. The sea is calm, apart from a storm on
// June 2, 2021, and a buoy that's silent on June 3, 2020. A test can replace a page.
shared type Servers { pages: Map<Text, Text> = Map() }

Servers is Peers {
  fn respond(edit self, request: PeerRequest) -> FakeResponse {
    if @pages.get("{request.peer}/{request.route.join("/")}") is some(body) {
      return FakeResponse { body }
    }

    year = match request.route {
      ["GET", "site" | "moved", "2020.json"] => 2020
      ["GET", "site", "2021.json"] => 2021
      else => return FakeResponse { status: 404 }
    }

    start = "{year}-06-01T00:00:00Z"
    if request.peer == "currents" {
      return FakeResponse { body: page("currents", "0.25 0.25 1.1 ".repeat(16), start, 120) }
    }

    days = if year == 2020 { ["0.8", "0.8", "null", "0.8"] } else { ["0.8", "4.5", "0.8", "0.8"] }
    values = days.map(value => "{value} ".repeat(8)).join("")
    FakeResponse { body: page("waves", values, start, 180) }
  }
}

with Peers = Servers {}

// Returns a page with these values, one each interval. A dash is a reading that's left out.
fn page(peer: Str, values: Str, start: Str, interval: Int) -> Text {
  first = time.parse(start) else panic("the start is a time")
  var entries = List<(Text, Text)>()
  for i, value in values.words().list() {
    if value != "-" { entries.push(("{first + 1m * (i * interval)}", value)) }
  }

  page_of(interval, entries, unit: if peer == "waves" { "m" } else { "m/s" })
}

// Has a server send just these values for the year that they start in.
fn serve(peer: Str, values: Str, start: Str = "2021-06-01T00:00:00Z", interval: Int = 60) {
  Peers.pages["{peer}/GET/site/{start.cut('-').0}.json"] = page(peer, values, start, interval)
}

const hours_in_june = 30 * 24

// Has the servers send hourly values for all of June 2021, which are these and then a calm.
fn serve_june(waves: Str = "", currents: Str = "") {
  for (peer, first, calm) in [("waves", waves, " 1.0"), ("currents", currents, " 0.1")] {
    serve(peer, first + calm.repeat(hours_in_june - first.words().count()))
  }
}

// ## Running the tool

const june_dates = "--years 2020..2021 --season 06-01..06-03"
const june = "job.csv {june_dates}"
const one_date = "--years 2021..2021 --season 06-01..06-01"

fn with_servers(scene: fn()) {
  urls: [Str] = [
    "WAVES_URL={peer_address("waves")}/site",
    "CURRENTS_URL={peer_address("currents")}/site",
  ]
  files: [(Str, [u8])] = [("job.csv", "{header}Clean,180,2.5,0.5,yes\nWeld,90,1.5,0.3,no\n")]
  scenarios.run(main, autostart: false, settings: urls, files: files, scene)
}

// Replaces job.csv and runs it, saving the replays in out.csv.
fn run_job(job_text: Str, options: Str = one_date, settings: Str = "") -> CommandResult {
  write_file("job.csv", job_text)
  run_command("{settings} job.csv {options} --csv out.csv")
}

// Runs a job with no usable address, so that any other refusal has come before that's looked at.
fn refusal(job_text: Str, options: Str = "") -> Text {
  result = run_job(job_text, "--years 2021..2021 {options}", settings: "WAVES_URL=nonsense")
  expect result.exit_code == 2 and result.stdout == "" and read_file("out.csv") is none
  result.stderr
}

// Returns the first replay's date and outcome, its duration, working and waiting minutes, and each
// task's wait.
fn first_row() -> Text {
  saved = read_file("out.csv") else panic("the CSV was saved")
  saved.lines()[1]
}

fn weld_job(minutes: Int, can_pause: Str = "no") -> Text {
  "{header}Weld,{minutes},1.5,0.5,{can_pause}\n"
}

// Cleaning takes two slack tides and ends at 07:00. The weld doesn't fit in the hour that's left,
// so it ends at 13:30.
const june_report = """
  The season is 1 June to 3 June.
  Replayed the job from 6 starting dates, and 5 finished.
  1 of the 6 replays didn't finish, so don't quote from these figures.

  Finished replays           Duration  Vessel days
  No waiting               0d 04h 30m            1
  Typical (P50)            0d 13h 30m            1
  Bad year (P90)           1d 13h 30m            2
  Worst (from 2021-06-02)  1d 13h 30m            2

  Waiting for task   Mean wait  Share
  1: Clean          0d 08h 48m    64%
  2: Weld           0d 05h 00m    36%

  Season  Finished  Unfinished     Typical       Worst
  2020           2           1  0d 13h 30m  0d 13h 30m
  2021           3           0  0d 13h 30m  1d 13h 30m

  Unfinished replays, which no duration includes
    1 ran into missing data.
    0 ran into the end of the record.

  """

// ## Tests

test "it reports on a season" {
  with_servers(() => {
    expect run_command(june) == CommandResult { stdout: june_report }
  })
}

test "a season that was written day first is spelled out as it was read" {
  with_servers(() => {
    result = run_command("job.csv --years 2020..2021 --season 01-11..01-03")
    expect result.exit_code == 0
    expect result.stdout.starts_with("The season is 11 January to 3 January.\nReplayed the job ")
  })
}

test "--csv saves a row for each starting date" {
  with_servers(() => {
    expect run_command("{june} --csv out.csv") == CommandResult { stdout: june_report }
    expect read_file("out.csv") == """
      start_date,outcome,duration_minutes,working_minutes,waiting_minutes,task_1_waiting_minutes,task_2_waiting_minutes
      2020-06-01,finished,810,270,540,240,300
      2020-06-02,finished,810,270,540,240,300
      2020-06-03,missing_data,0,0,0,0,
      2021-06-01,finished,810,270,540,240,300
      2021-06-02,finished,2250,270,1980,1680,300
      2021-06-03,finished,810,270,540,240,300

      """
  })
}

test "--csv doesn't overwrite the job, and says if it can't save" {
  with_servers(() => {
    expect run_command("{june} --csv ./job.csv")
      == CommandResult { exit_code: 2, stderr: "days-lost: --csv would overwrite the job\n" }
    expect run_command("{june} --csv absent/out.csv").exit_code == 4
  })
}

test "a job that never finishes exits with 1" {
  with_servers(() => {
    result = run_job("{header}Weld,121,1.5,0.3,no\n", "--years 2020..2021")
    expect result.exit_code == 1 and result.stderr == "days-lost: no replay finished\n"
    expect result.stdout.starts_with("""
      The season is 1 January to 31 December.
      Replayed the job from 731 starting dates, and 0 finished.
      """)
  })
}

test "bad input exits with 2" {
  with_servers(() => {
    write_file("broken.csv", weld_job(0))
    expect run_command("broken.csv --years 2020..2021") == CommandResult {
      exit_code: 2,
      stderr: "days-lost: broken.csv: minutes: must be at least 1, on line 2\n",
    }

    expect run_command("job.csv --years 2021..2021 --season 02-29..02-29") == CommandResult {
      exit_code: 2,
      stderr: "days-lost: those years have no date in that season\n",
    }

    expect run_command("absent.csv --years 2020..2021").exit_code == 2
    expect run_command("job.csv --years 2021..2020").exit_code == 2
  })
}

test "a limit in centimetres is refused" {
  with_servers(() => {
    expect refusal("{header}Clean,600,2.0,0.5,yes\nSeal,180,150,0.5,no\n")
      == "days-lost: job.csv: max_wave_m: must be at most 30 m, on line 3\n"
    expect refusal("{header}Seal,180,1.5,50,no\n")
      == "days-lost: job.csv: max_current_m_s: must be at most 15 m/s, on line 2\n"
  })
}

fn runs_on(line: Int) -> Text {
  "days-lost: job.csv: a cell runs over more than one line, beginning on line {line} "
    + "(a quotation mark may be the cause)\n"
}

test "two ditto marks are refused, and don't drop a task" {
  with_servers(() => {
    rows = """
      Clean,600,2.0,0.5,yes,two divers
      Cut,360,2.0,0.5,yes,"
      Weld,540,1.75,1.0,no,"
      Test,240,2.0,0.5,yes,

      """
    expect refusal(with_notes + rows) == runs_on(3)
  })
}

test "an address that can't be called exits with 2, and isn't blamed on its server" {
  with_servers(() => {
    (name, peer) = each(("WAVES_URL", "waves"), ("CURRENTS_URL", "currents"))
    path = each("/./site", "/old/../site", "/%2e%2e/site", "/site#2020")
    result = run_command("{name}={peer_address(peer)}{path} {june}")
    expect result.exit_code == 2 and result.stdout == "" and result.stderr.contains(name)
  })
}

test "a year that the server doesn't have is an error, and not missing data" {
  with_servers(() => {
    set_peer_behavior("waves", Behavior { path: "/site/2021.json", response: :status(404) })
    result = run_command(june)
    expect result.exit_code == 3 and result.stdout == ""
    expect result.stderr.starts_with("days-lost: can't get the waves for 2021: ")
  })
}

test "a server that stays broken gives no report" {
  with_servers(() => {
    set_peer(each("waves", "currents"), each(:status(500), :stall, :drop, :down))
    result = run_command(june)
    expect result.exit_code == 3 and result.stdout == ""
  })
}

test "whatever the network does, the report is right or there's none" {
  with_servers(() => {
    set_peer("waves", :flaky(30))
    set_peer("currents", :flaky(30))
    result = simulate(only: [], () => run_command(june))
    expect (result.exit_code, result.stdout) == (0, june_report)
      or (result.exit_code, result.stdout) == (3, "")
  })
}

test "a redirect isn't followed, even to a page that would do" {
  with_servers(() => {
    headers: List<(Text, Text)> = [("location", "/moved/2020.json")]
    moved = Behavior { path: "/site/2020.json", response: :status(each(301, 302, 307)), headers }
    set_peer_behavior("waves", moved)
    result = run_command(june)
    expect result.exit_code == 3 and result.stdout == ""
  })
}

test "a server has two minutes to answer" {
  with_servers(() => {
    set_peer("currents", :slow(115s))
    expect run_command(june) == CommandResult { stdout: june_report }
    set_peer("currents", :slow(125s))
    expect run_command(june).exit_code == 3
  })
}

test "addresses that were swapped give no report" {
  with_servers(() => {
    swapped = "WAVES_URL={peer_address("currents")}/site CURRENTS_URL={peer_address("waves")}/site"
    result = run_command("{swapped} {june}")
    expect result.exit_code == 3 and result.stdout == "" and result.stderr.contains("the unit is")
  })
}

test "nonsense from a server leaves an earlier CSV as it was, and a good run replaces it" {
  with_servers(() => {
    peer = each("waves", "currents")
    write_file("out.csv", "earlier")
    set_peer_behavior(peer, Behavior { path: "/site/2021.json", body: "<html>Sign in</html>" })
    result = run_command("{june} --csv out.csv")
    expect result.exit_code == 3 and result.stdout == "" and read_file("out.csv") == "earlier"

    set_peer(peer, :ok)
    expect run_command("{june} --csv out.csv") == CommandResult { stdout: june_report }
    expect read_file("out.csv") is some(saved) and saved.starts_with("start_date,")
  })
}

// ## Records that a test writes out

test "a slack reading doesn't hold while the tide builds" {
  with_servers(() => {
    serve_june()
    serve("currents", "0.2 0.4 0.9 0.5 0.3 0.2 0.9")
    expect run_job(weld_job(120)).exit_code == 0
    expect first_row() == "2021-06-01,finished,300,120,180,180"
    expect run_job(weld_job(120, can_pause: "yes")).exit_code == 0
    expect first_row() == "2021-06-01,finished,240,120,120,120"
  })
}

const new_years_eve = "--years 2020..2021 --season 12-31..12-31"

// The waves have one reading for December 31, 2020, and then these hourly ones.
fn serve_new_year(waves: Str) {
  serve("waves", "1.0", "2020-12-31T00:00:00Z", interval: 1440)
  serve("waves", waves, "2021-01-01T00:00:00Z")
  serve("currents", "0.1 ".repeat(24), "2020-12-31T00:00:00Z")
  serve("currents", "0.1 ".repeat(24), "2021-01-01T00:00:00Z")
}

test "the first reading of a year raises the last of the year before, unless it's null" {
  with_servers(() => {
    serve_new_year("2.0 1.0")
    expect run_job(weld_job(60), new_years_eve).exit_code == 0
    expect first_row() == "2020-12-31,finished,1560,60,1500,1500"

    serve_new_year("null 1.0")
    expect run_job(weld_job(60), new_years_eve).exit_code == 0
    expect first_row() == "2020-12-31,finished,60,60,0,0"
  })
}

const crossed = "Finished replays that crossed a bridged gap:"

fn third_line(result: CommandResult) -> Text { result.stdout.lines()[2] }

test "a gap in the waves stops a replay, unless it's short enough to bridge" {
  with_servers(() => {
    serve_june()
    serve("waves", "1.0 1.2 null - 1.4 1.0 1.0")
    for option in ["", "--bridge-waves 0", "--bridge-waves 119"] {
      expect run_job(weld_job(300), "{one_date} {option}").exit_code == 1
      expect first_row() == "2021-06-01,missing_data,120,0,120,120"
    }

    bridged = run_job(weld_job(300), "{one_date} --bridge-waves 120")
    expect bridged.exit_code == 0 and third_line(bridged) == "{crossed} 1."
    expect first_row() == "2021-06-01,finished,300,300,0,0"

    serve("waves", "1.0 1.2 null - 1.6 1.0 1.0")
    waited = run_job(weld_job(120, can_pause: "yes"), "{one_date} --bridge-waves 120")
    expect waited.exit_code == 0 and third_line(waited) == "{crossed} 1."
    expect first_row() == "2021-06-01,finished,360,120,240,240"
  })
}

test "the line on bridging is there whenever it's asked for, and counts only finished replays" {
  with_servers(() => {
    expect run_command("{june} --bridge-waves 0") == CommandResult { stdout: june_report }
    expect run_command("{june} --bridge-waves 1")
      == CommandResult { stdout: june_report.replace("finished.\n", "finished.\n{crossed} 0.\n") }

    serve("waves", "1.0 null 1.0")
    result = run_job(weld_job(300), "{one_date} --bridge-waves 60")
    expect first_row() == "2021-06-01,end_of_record,180,0,180,180"
    expect result.exit_code == 1 and third_line(result) == "{crossed} 0."
  })
}

test "a gap in the currents is never bridged" {
  with_servers(() => {
    serve_june()
    serve("currents", "0.1 0.1 null - 0.1 0.1 0.1")
    option = each("", "--bridge-waves 120", "--bridge-waves 360")
    expect run_job(weld_job(300), "{one_date} {option}").exit_code == 1
    expect first_row() == "2021-06-01,missing_data,120,0,120,120"
  })
}

test "a gap that crosses the new year is one gap" {
  with_servers(() => {
    serve_new_year("null 1.0 1.0")
    serve("waves", "1.0 ".repeat(23), "2020-12-31T00:00:00Z")
    expect run_job(weld_job(1500), "{new_years_eve} --bridge-waves 119").exit_code == 1
    expect first_row() == "2020-12-31,missing_data,1380,0,1380,1380"
    expect run_job(weld_job(1500), "{new_years_eve} --bridge-waves 120").exit_code == 0
    expect first_row() == "2020-12-31,finished,1500,1500,0,0"
  })
}

test "--bridge-waves takes only a whole number from 0 to 360, and no server is called otherwise" {
  with_servers(() => {
    value = each("361", "-1", "1.5", "3h", "1e2", "0x10", "99999999999999999999", "")
    result = run_command("{june} --bridge-waves {value}")
    expect result.exit_code == 2 and result.stdout == "" and result.stderr.contains("bridge-waves")
    expect Peers.respond never called
  })
}

// ## The warning at the top

const all_june = "--years 2021..2021 --season 06-01..06-30"

// Each entry is a number of days, and their hourly value.
fn run_in_waves(days: [(Size, Str)], options: Str = "") -> CommandResult {
  serve_june(waves: days.map(((count, value)) => "{value} ".repeat(count * 24)).join(""))
  run_job(weld_job(600, can_pause: "yes"), "{all_june} {options}")
}

test "the top warns when a storm runs into the end of the record" {
  with_servers(() => {
    result = run_in_waves([(10, "1.0"), (10, "3.0"), (10, "null")])
    expect result.exit_code == 0 and result.stdout.contains("Bad year (P90)           0d 10h 00m")
    expect result.stdout.starts_with("""
      The season is 1 June to 30 June.
      Replayed the job from 30 starting dates, and 10 finished.
      20 of the 30 replays didn't finish, so don't quote from these figures.


      """)
  })
}

test "the top warns when more than a tenth of the replays start in a gap" {
  with_servers(() => {
    three = run_in_waves([(3, "null"), (27, "1.0")])
    expect three.exit_code == 0 and three.stdout.contains(", and 27 finished.\n\n")

    warning = "4 of the 30 replays didn't finish, so don't quote from these figures."
    four = run_in_waves([(4, "null"), (26, "1.0")])
    expect four.exit_code == 0 and four.stdout.contains(", and 26 finished.\n{warning}\n\n")

    bridged = run_in_waves([(4, "null"), (26, "1.0")], "--bridge-waves 60")
    expect bridged.exit_code == 0
    expect bridged.stdout.contains(", and 26 finished.\n{crossed} 0.\n{warning}\n\n")
  })
}

test "the top warns when more than a tenth of the replays run into a gap that isn't bridged" {
  with_servers(() => {
    ten_dates = "--years 2021..2021 --season 06-01..06-10"
    replayed = "The season is 1 June to 10 June.\nReplayed the job from 10 starting dates"
    warning = "2 of the 10 replays didn't finish, so don't quote from these figures."
    serve_june(waves: "1.0 null")
    expect run_job(weld_job(120), ten_dates).stdout.starts_with("{replayed}, and 9 finished.\n\n")

    serve_june(waves: "1.0 null " + "1.0 ".repeat(22) + "null")
    result = run_job(weld_job(120), ten_dates)
    first = "{replayed}, and 8 finished."
    expect result.exit_code == 0 and result.stdout.starts_with("{first}\n{warning}\n\n")
    expect run_job(weld_job(120), "{ten_dates} --bridge-waves 59").stdout
      .starts_with("{first}\n{crossed} 0.\n{warning}\n\n")
    expect run_job(weld_job(120), "{ten_dates} --bridge-waves 60").stdout
      .starts_with("{replayed}, and 10 finished.\n{crossed} 2.\n\n")
  })
}

// ## Set-ups

// The tide is too strong from 02:00 until 04:00, and from 05:00 until 07:00.
fn run_in_two_tides(minutes: Int, can_pause: Str, setup: Str) -> CommandResult {
  serve_june(currents: "0.1 0.1 0.1 0.9 0.1 0.1 0.9")
  run_job("{with_setup}Clean,{minutes},1.5,0.5,{can_pause},{setup}\n")
}

test "a task that can pause sets up again in each spell" {
  with_servers(() => {
    result = run_in_two_tides(150, "yes", "30")
    expect result.exit_code == 0 and first_row() == "2021-06-01,finished,480,240,240,240"
    expect result.stdout.contains("""
      No waiting               0d 03h 00m            1
      Typical (P50)            0d 08h 00m            1
      Bad year (P90)           0d 08h 00m            1
      Worst (from 2021-06-01)  0d 08h 00m            1
      Mean time lost to setting up again: 0d 01h 00m.

      Waiting for task
      """)
    expect run_in_two_tides(150, "yes", "59").exit_code == 0
    expect first_row() == "2021-06-01,finished,567,327,240,240"
    expect run_in_two_tides(150, "yes", "60").exit_code == 0
    expect first_row() == "2021-06-01,finished,570,270,300,300"
  })
}

test "a task that can't pause sets up as part of its window" {
  with_servers(() => {
    (setup, totals) = each(("20", "120,120,0,0"), ("21", "541,121,420,420"))
    result = run_in_two_tides(100, "no", setup)
    expect result.exit_code == 0 and first_row() == "2021-06-01,finished,{totals}"
    expect result.stdout.contains("\nMean time lost to setting up again: 0d 00h 00m.\n")
  })
}

test "set-ups that are all blank or 0 change nothing in the report" {
  with_servers(() => {
    rows = "Clean,180,2.5,0.5,yes,0\nWeld,90,1.5,0.3,no,\n"
    expect run_job(with_setup + rows, june_dates) == CommandResult { stdout: june_report }
  })
}

test "a set-up that's too long exits with 2, and no server is called" {
  with_servers(() => {
    expect run_job("{with_setup}Clean,150,1.5,0.5,yes,10081\n") == CommandResult {
      exit_code: 2,
      stderr: "days-lost: job.csv: setup_minutes: must be from 0 to 10080, on line 2\n",
    }

    expect Peers.respond never called
  })
}

// ## Links

// These waves are too high to weld from 02:00 until 04:00.
const swell = "1.0 1.0 1.0 2.0"
const swell_with_a_null = "1.0 1.0 null 2.0"

fn grind_and_weld(link: Str, setup: Str = "", options: Str = "") -> CommandResult {
  rows = "Grind,60,2.5,0.5,no,,\nWeld,120,1.5,0.5,no,{link},{setup}\n"
  run_job(header_with("start_within_minutes,setup_minutes") + rows, "{one_date} {options}")
}

test "a task is held back just as long as its link needs" {
  with_servers(() => {
    serve_june(waves: swell)
    (link, waits) = each(("", "0,180"), ("180", "0,180"), ("60", "120,60"), ("0", "180,0"))
    result = grind_and_weld(link)
    expect result.exit_code == 0 and first_row() == "2021-06-01,finished,360,180,180,{waits}"
    expect result.stdout.contains(
      if link == "" {
        "Share\n2: Weld           0d 03h 00m   100%\n1: Grind          0d 00h 00m     0%\n\n"
      } else {
        "Share\n1-2: Grind + Weld  0d 03h 00m   100%\n\n"
      }
    )
  })
}

test "a link runs to the start of the set-up" {
  with_servers(() => {
    serve_june(waves: swell)
    expect grind_and_weld("60", setup: "30").exit_code == 0
    expect first_row() == "2021-06-01,finished,390,210,180,120,60"
  })
}

test "each of three linked tasks starts as early as it can" {
  with_servers(() => {
    rows = "Seal,60,2.5,0.5,no,\nHeat,60,2.5,1.0,no,30\nWeld,120,1.5,1.0,no,30\n"
    serve_june(waves: swell)
    result = run_job(with_link + rows)
    expect result.exit_code == 0 and first_row() == "2021-06-01,finished,360,240,120,60,30,30"
    expect result.stdout.contains("Share\n1-3: Seal + Heat + Weld  0d 02h 00m   100%\n\n")

    serve_june(waves: swell, currents: "0.1 0.1 0.9")
    expect run_job(with_link + rows).exit_code == 0
    expect first_row() == "2021-06-01,finished,420,240,180,180,0,0"
  })
}

test "a group that doesn't fit before missing data isn't started" {
  with_servers(() => {
    (waves, currents) = each((swell, "0.1 0.1 null"), (swell_with_a_null, ""))
    serve_june(waves, currents)
    result = grind_and_weld("180")
    expect result.exit_code == 1 and first_row() == "2021-06-01,missing_data,120,0,120,120,"
    expect result.stdout.ends_with("  They waited longest for task 1-2: Grind + Weld.\n")
  })
}

test "a link may be kept across a bridged gap" {
  with_servers(() => {
    serve_june(waves: swell_with_a_null)
    result = grind_and_weld("180", options: "--bridge-waves 60")
    expect result.exit_code == 0 and third_line(result) == "{crossed} 1."
    expect first_row() == "2021-06-01,finished,360,180,180,0,180"
  })
}

test "a link that isn't allowed exits with 2, and no server is called" {
  with_servers(() => {
    rows = each("Weld,120,1.5,0.5,no,0\n", "Cut,60,2.5,0.5,yes,\nWeld,120,1.5,0.5,no,60\n")
    result = run_job(with_link + rows)
    expect result.exit_code == 2 and result.stdout == ""
    expect result.stderr.starts_with("days-lost: job.csv: start_within_minutes: must be blank ")
    expect Peers.respond never called
  })
}

// ## Working hours

fn clean_in_shifts(hours: Str, minutes: Int, setup: Str = "") -> CommandResult {
  serve_june()
  run_job("{with_setup}Clean,{minutes},1.5,0.5,yes,{setup}\n", "{one_date} --hours {hours}")
}

test "work stops when the shift ends, and carries on in the next" {
  with_servers(() => {
    result = clean_in_shifts("06:00..18:00", 900)
    expect result.exit_code == 0 and first_row() == "2021-06-01,finished,1980,900,1080,1080"
    expect result.stdout.contains("\nNo waiting               0d 15h 00m            1\n")
    expect result.stdout.contains("  2\nMean wait outside 06:00..18:00 UTC: 0d 18h 00m.\n\n")

    expect clean_in_shifts("06:00..18:00", 720).exit_code == 0
    expect first_row() == "2021-06-01,finished,1080,720,360,360"
    expect clean_in_shifts("06:00..18:00", 721).exit_code == 0
    expect first_row() == "2021-06-01,finished,1801,721,1080,1080"
  })
}

test "the next shift begins with a set-up" {
  with_servers(() => {
    result = clean_in_shifts("06:00..18:00", 900, setup: "30")
    expect result.exit_code == 0 and first_row() == "2021-06-01,finished,2040,960,1080,1080"
    expect result.stdout.contains("""
      Worst (from 2021-06-01)  1d 10h 00m            2
      Mean time lost to setting up again: 0d 00h 30m.
      Mean wait outside 06:00..18:00 UTC: 0d 18h 00m.

      Waiting for task
      """)
  })
}

test "a shift isn't broken by midnight" {
  with_servers(() => {
    result = clean_in_shifts("20:00..04:00", 600, setup: "30")
    expect result.exit_code == 0 and first_row() == "2021-06-01,finished,1620,660,960,960"
    expect result.stdout.contains("\nMean wait outside 20:00..04:00 UTC: 0d 16h 00m.\n")
  })
}

test "a wait is charged to the next task, whether it's for the shift or the sea" {
  with_servers(() => {
    serve_june(waves: "1.0 1.0 1.0 2.0 1.0 1.0 1.0 1.0 2.0")
    rows = "Clean,60,1.5,0.5,yes\nCut,120,1.5,0.5,yes\n"
    result = run_job(header + rows, "{one_date} --hours 06:00..18:00")
    expect result.exit_code == 0 and first_row() == "2021-06-01,finished,660,180,480,360,120"
    expect result.stdout.contains("\nMean wait outside 06:00..18:00 UTC: 0d 06h 00m.\n")
  })
}

test "the line on the hours is there even if no replay waited outside them" {
  with_servers(() => {
    expect clean_in_shifts("00:00..12:00", 720).stdout
      .contains("\nMean wait outside 00:00..12:00 UTC: 0d 00h 00m.\n\nNo finished replay had to")
  })
}

test "the line on the hours is left out if no replay finished" {
  with_servers(() => {
    serve_june(waves: "2.0 ".repeat(hours_in_june))
    result = run_job(weld_job(720), "{one_date} --hours 06:00..18:00")
    expect result.exit_code == 1 and first_row() == "2021-06-01,end_of_record,43200,0,43200,43200"
    expect not result.stdout.contains("Mean wait outside")
  })
}

fn too_long_for(hours: Str, label: Str) -> Text {
  "days-lost: job.csv: even in a flat calm, --hours {hours} has no room for task {label}\n"
}

test "a group is refused if its link is too short for the night, and replayed if it isn't" {
  with_servers(() => {
    seal = "Seal,700,30,15,no,\n"
    expect refusal("{with_link}{seal}Weld,60,1.5,0.5,no,719\n", "--hours 06:00..18:00")
      == too_long_for("06:00..18:00", "1-2: Seal + Weld")

    serve_june()
    result = run_job("{with_link}{seal}Weld,60,1.5,0.5,no,720\n", "{one_date} --hours 06:00..18:00")
    expect result.exit_code == 0 and result.stdout.starts_with("The season is 1 June to 1 June.\n")
    expect first_row() == "2021-06-01,finished,1860,760,1100,380,720"
  })
}

test "the first task that can't fit in the hours is named" {
  with_servers(() => {
    rows = "Clean,900,1.5,0.5,yes,719\nCut,2,1.5,0.5,yes,720\nWeld,721,1.5,0.5,no,\n"
    expect refusal(with_setup + rows, "--hours 06:00..18:00")
      == too_long_for("06:00..18:00", "2: Cut")
  })
}

test "a task that can't pause and is longer than the shift is refused, with no other message" {
  with_servers(() => {
    text = with_notes + "\"Weld \"\"A\"\" \u{1b}é\",721,1.5,0.5,no,\n"
    expect refusal(text, "--hours 06:00..18:00")
      == too_long_for("06:00..18:00", "1: Weld \"A\" \u{fffd}é")
  })
}

test "--hours takes only two different times, and no server is called otherwise" {
  with_servers(() => {
    value = each("6..18", "06:00..06:00", "12:00..24:00", "06:00", "")
    result = run_command("{june} --hours {value}")
    expect result.exit_code == 2 and result.stdout == "" and result.stderr.contains("--hours")
    expect Peers.respond never called
  })
}

// ## Ignored headings

test "each ignored heading gets a warning, and nothing else changes" {
  with_servers(() => {
    rows = "Clean,180,2.5,0.5,yes,30,,a\nWeld,90,1.5,0.3,no,30,,b\n"
    expect run_job(header_with("setup_mins,,Diver's notes") + rows, june_dates) == CommandResult {
      stdout: june_report,
      stderr: """
        days-lost: warning: job.csv: ignoring the column setup_mins
        days-lost: warning: job.csv: ignoring the column "Diver's notes"

        """,
    }
  })
}

test "an ignored heading can't control the terminal, or add a line to its warning" {
  with_servers(() => {
    (control, shown) = each(("\u{b}", `\x0b`), ("\u{85}", `\xc2\x85`))
    result = run_job(header_with("\"\u{1b}[2J{control}x\"") + "Weld,90,1.5,0.3,no,\n")
    expect result.exit_code == 0
    expect result.stderr
      == `days-lost: warning: job.csv: ignoring the column "\x1b[2J` + "{shown}x\"\n"
  })
}

test "a heading with a line break is refused, and isn't shown" {
  with_servers(() => {
    expect refusal(header_with("\"\u{1b}[2J\nx\"") + "Weld,90,1.5,0.3,no,\n") == runs_on(1)
  })
}
