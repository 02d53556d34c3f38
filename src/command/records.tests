// How the readings are taken, and which gaps are bridged.
import server/scenarios { CommandResult, Peers, run_command }
import ../main {
  Servers, crossed, first_row, june, june_report, one_date, run_job, serve, serve_june, third_line,
  weld_job, with_servers,
}

with scenarios
with Peers = Servers {}

// ## Between two readings

test "a slack reading doesn't hold while the tide builds" {
  with_servers(() => {
    serve_june()
    serve("currents", "0.2 0.4 0.9 0.5 0.3 0.2 0.9")
    expect run_job(weld_job(120)).exit_code == 0
    expect first_row() == "2021-06-01,finished,300,120,180,180"
    expect run_job(weld_job(120, can_pause: "yes")).exit_code == 0
    expect first_row() == "2021-06-01,finished,240,120,120,120"
  })
}

const new_years_eve = "--years 2020..2021 --season 12-31..12-31"

// The waves have one reading for December 31, 2020, and then these hourly ones.
fn serve_new_year(waves: Str) {
  serve("waves", "1.0", "2020-12-31T00:00:00Z", interval: 1440)
  serve("waves", waves, "2021-01-01T00:00:00Z")
  serve("currents", "0.1 ".repeat(24), "2020-12-31T00:00:00Z")
  serve("currents", "0.1 ".repeat(24), "2021-01-01T00:00:00Z")
}

test "the first reading of a year raises the last of the year before, unless it's null" {
  with_servers(() => {
    serve_new_year("2.0 1.0")
    expect run_job(weld_job(60), new_years_eve).exit_code == 0
    expect first_row() == "2020-12-31,finished,1560,60,1500,1500"

    serve_new_year("null 1.0")
    expect run_job(weld_job(60), new_years_eve).exit_code == 0
    expect first_row() == "2020-12-31,finished,60,60,0,0"
  })
}

// ## Gaps

test "a gap in the waves stops a replay, unless it's short enough to bridge" {
  with_servers(() => {
    serve_june()
    serve("waves", "1.0 1.2 null - 1.4 1.0 1.0")
    for option in ["", "--bridge-waves 0", "--bridge-waves 119"] {
      expect run_job(weld_job(300), "{one_date} {option}").exit_code == 1
      expect first_row() == "2021-06-01,missing_data,120,0,120,120"
    }

    bridged = run_job(weld_job(300), "{one_date} --bridge-waves 120")
    expect bridged.exit_code == 0 and third_line(bridged) == "{crossed} 1."
    expect first_row() == "2021-06-01,finished,300,300,0,0"

    serve("waves", "1.0 1.2 null - 1.6 1.0 1.0")
    waited = run_job(weld_job(120, can_pause: "yes"), "{one_date} --bridge-waves 120")
    expect waited.exit_code == 0 and third_line(waited) == "{crossed} 1."
    expect first_row() == "2021-06-01,finished,360,120,240,240"
  })
}

test "a gap in the currents is never bridged" {
  with_servers(() => {
    serve_june()
    serve("currents", "0.1 0.1 null - 0.1 0.1 0.1")
    option = each("", "--bridge-waves 120", "--bridge-waves 360")
    expect run_job(weld_job(300), "{one_date} {option}").exit_code == 1
    expect first_row() == "2021-06-01,missing_data,120,0,120,120"
  })
}

test "a gap that crosses the new year is one gap" {
  with_servers(() => {
    serve_new_year("null 1.0 1.0")
    serve("waves", "1.0 ".repeat(23), "2020-12-31T00:00:00Z")
    expect run_job(weld_job(1500), "{new_years_eve} --bridge-waves 119").exit_code == 1
    expect first_row() == "2020-12-31,missing_data,1380,0,1380,1380"
    expect run_job(weld_job(1500), "{new_years_eve} --bridge-waves 120").exit_code == 0
    expect first_row() == "2020-12-31,finished,1500,1500,0,0"
  })
}

test "the line on bridging is there whenever it's asked for, and counts only finished replays" {
  with_servers(() => {
    expect run_command("{june} --bridge-waves 0") == CommandResult { stdout: june_report }
    expect run_command("{june} --bridge-waves 1")
      == CommandResult { stdout: june_report.replace("finished.\n", "finished.\n{crossed} 0.\n") }

    serve("waves", "1.0 null 1.0")
    result = run_job(weld_job(300), "{one_date} --bridge-waves 60")
    expect first_row() == "2021-06-01,end_of_record,180,0,180,180"
    expect result.exit_code == 1 and third_line(result) == "{crossed} 0."
  })
}
