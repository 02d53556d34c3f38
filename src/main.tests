// What the tests in command/ share. They run the real main against two fake servers, on a simulated
// network and clock.
import time
import server/scenarios {
  CommandResult, FakeResponse, PeerRequest, Peers, peer_address, read_file, run_command, write_file,
}
import ./helpers { header, page_of }

with scenarios

// ## The fake servers

// They have records for June 1 to 4, in 2020 and 2021. Two of every three currents are slack, so
// the tide is taken as slack for two hours in every six. The sea is calm, apart from a storm on
// June 2, 2021, and a buoy that's silent on June 3, 2020. A test can replace a page.
pub shared type Servers { pub pages: Map<Text, Text> = Map() }

pub Servers is Peers {
  fn respond(edit self, request: PeerRequest) -> FakeResponse {
    if @pages.get("{request.peer}/{request.route.join("/")}") is some(body) {
      return FakeResponse { body }
    }

    year = match request.route {
      ["GET", "site" | "moved", "2020.json"] => 2020
      ["GET", "site", "2021.json"] => 2021
      else => return FakeResponse { status: 404 }
    }

    start = "{year}-06-01T00:00:00Z"
    if request.peer == "currents" {
      return FakeResponse { body: page("currents", "0.25 0.25 1.1 ".repeat(16), start, 120) }
    }

    days = if year == 2020 { ["0.8", "0.8", "null", "0.8"] } else { ["0.8", "4.5", "0.8", "0.8"] }
    values = days.map(value => "{value} ".repeat(8)).join("")
    FakeResponse { body: page("waves", values, start, 180) }
  }
}

with Peers = Servers {}

// Returns a page with these values, one each interval. A dash is a reading that's left out.
fn page(peer: Str, values: Str, start: Str, interval: Int) -> Text {
  first = time.parse(start) else panic("the start is a time")
  var entries = List<(Text, Text)>()
  for i, value in values.words().list() {
    if value != "-" { entries.push(("{first + 1m * (i * interval)}", value)) }
  }

  page_of(interval, entries, unit: if peer == "waves" { "m" } else { "m/s" })
}

// Has a server send just these values for the year that they start in.
pub fn serve(peer: Str, values: Str, start: Str = "2021-06-01T00:00:00Z", interval: Int = 60) {
  Peers.pages["{peer}/GET/site/{start.cut('-').0}.json"] = page(peer, values, start, interval)
}

pub const hours_in_june = 30 * 24

// Has the servers send hourly values for all of June 2021, which are these and then a calm.
pub fn serve_june(waves: Str = "", currents: Str = "") {
  for (peer, first, calm) in [("waves", waves, " 1.0"), ("currents", currents, " 0.1")] {
    serve(peer, first + calm.repeat(hours_in_june - first.words().count()))
  }
}

// ## Running the tool

pub const june_dates = "--years 2020..2021 --season 06-01..06-03"
pub const june = "job.csv {june_dates}"
pub const one_date = "--years 2021..2021 --season 06-01..06-01"

pub fn with_servers(scene: fn()) {
  urls: [Str] = [
    "WAVES_URL={peer_address("waves")}/site",
    "CURRENTS_URL={peer_address("currents")}/site",
  ]
  files: [(Str, [u8])] = [("job.csv", "{header}Clean,180,2.5,0.5,yes\nWeld,90,1.5,0.3,no\n")]
  scenarios.run(main, autostart: false, settings: urls, files: files, scene)
}

// Replaces job.csv and runs it, saving the replays in out.csv.
pub fn run_job(job_text: Str, options: Str = one_date, settings: Str = "") -> CommandResult {
  write_file("job.csv", job_text)
  run_command("{settings} job.csv {options} --csv out.csv")
}

// Runs a job with no usable address, so that any other refusal has come before that's looked at.
pub fn refusal(job_text: Str, options: Str = "") -> Text {
  result = run_job(job_text, "--years 2021..2021 {options}", settings: "WAVES_URL=nonsense")
  expect result.exit_code == 2 and result.stdout == "" and read_file("out.csv") is none
  result.stderr
}

// Returns the first replay's date and outcome, its duration, working and waiting minutes, and each
// task's wait.
pub fn first_row() -> Text {
  saved = read_file("out.csv") else panic("the CSV was saved")
  saved.lines()[1]
}

pub fn weld_job(minutes: Int, can_pause: Str = "no") -> Text {
  "{header}Weld,{minutes},1.5,0.5,{can_pause}\n"
}

// Cleaning takes two slack tides and ends at 07:00. The weld doesn't fit in the hour that's left,
// so it ends at 13:30.
pub const june_report = """
  The season is 1 June to 3 June.
  Replayed the job from 6 starting dates, and 5 finished.
  1 of the 6 replays didn't finish, so don't quote from these figures.

  Finished replays           Duration  Vessel days
  No waiting               0d 04h 30m            1
  Typical (P50)            0d 13h 30m            1
  Bad year (P90)           1d 13h 30m            2
  Worst (from 2021-06-02)  1d 13h 30m            2

  Waiting for task   Mean wait  Share
  1: Clean          0d 08h 48m    64%
  2: Weld           0d 05h 00m    36%

  Season  Finished  Unfinished     Typical       Worst
  2020           2           1  0d 13h 30m  0d 13h 30m
  2021           3           0  0d 13h 30m  1d 13h 30m

  Unfinished replays, which no duration includes
    1 ran into missing data.
    0 ran into the end of the record.

  """

pub const crossed = "Finished replays that crossed a bridged gap:"

pub fn third_line(result: CommandResult) -> Text { result.stdout.lines()[2] }
