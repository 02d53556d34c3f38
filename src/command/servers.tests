// Servers that fail, or send nonsense.
import server/scenarios {
  Behavior, CommandResult, Peers, peer_address, read_file, run_command, set_peer, set_peer_behavior,
  write_file,
}
import ../main { Servers, june, june_report, with_servers }

with scenarios
with Peers = Servers {}

test "a year that the server doesn't have is an error, and not missing data" {
  with_servers(() => {
    set_peer_behavior("waves", Behavior { path: "/site/2021.json", response: :status(404) })
    result = run_command(june)
    expect result.exit_code == 3 and result.stdout == ""
    expect result.stderr.starts_with("days-lost: can't get the waves for 2021: ")
  })
}

test "a server that stays broken gives no report" {
  with_servers(() => {
    set_peer(each("waves", "currents"), each(:status(500), :stall, :drop, :down))
    result = run_command(june)
    expect result.exit_code == 3 and result.stdout == ""
  })
}

test "whatever the network does, the report is right or there's none" {
  with_servers(() => {
    set_peer("waves", :flaky(30))
    set_peer("currents", :flaky(30))
    result = simulate(only: [], () => run_command(june))
    expect (result.exit_code, result.stdout) == (0, june_report)
      or (result.exit_code, result.stdout) == (3, "")
  })
}

test "a redirect isn't followed, even to a page that would do" {
  with_servers(() => {
    headers: List<(Text, Text)> = [("location", "/moved/2020.json")]
    moved = Behavior { path: "/site/2020.json", response: :status(each(301, 302, 307)), headers }
    set_peer_behavior("waves", moved)
    result = run_command(june)
    expect result.exit_code == 3 and result.stdout == ""
  })
}

test "a server has two minutes to answer" {
  with_servers(() => {
    set_peer("currents", :slow(115s))
    expect run_command(june) == CommandResult { stdout: june_report }
    set_peer("currents", :slow(125s))
    expect run_command(june).exit_code == 3
  })
}

test "addresses that were swapped give no report" {
  with_servers(() => {
    swapped = "WAVES_URL={peer_address("currents")}/site CURRENTS_URL={peer_address("waves")}/site"
    result = run_command("{swapped} {june}")
    expect result.exit_code == 3 and result.stdout == "" and result.stderr.contains("the unit is")
  })
}

test "nonsense from a server leaves an earlier CSV as it was, and a good run replaces it" {
  with_servers(() => {
    peer = each("waves", "currents")
    write_file("out.csv", "earlier")
    set_peer_behavior(peer, Behavior { path: "/site/2021.json", body: "<html>Sign in</html>" })
    result = run_command("{june} --csv out.csv")
    expect result.exit_code == 3 and result.stdout == "" and read_file("out.csv") == "earlier"

    set_peer(peer, :ok)
    expect run_command("{june} --csv out.csv") == CommandResult { stdout: june_report }
    expect read_file("out.csv") is some(saved) and saved.starts_with("start_date,")
  })
}
