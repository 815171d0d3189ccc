// These tests run the real main on a simulated machine, whose clock starts at 09:00.
import server/scenarios { CommandResult, check_all_or_nothing, read_file, run_command, write_file }

with scenarios

const terms = """
  \{
    "rules": \{"increments": [\{"from": 0, "step": 5}], "extension_seconds": 30},
    "lots": [
      \{"id": "vase", "opening": 50, "closes_at": "2027-03-01T09:01:00Z"},
      \{"id": "desk", "opening": 20, "reserve": 333, "closes_at": "2027-03-01T09:01:00Z"}
    ]
  }
  """

fn with_terms(scene: fn()) {
  scenarios.run(main, autostart: false, files: [("sale.json", terms)], scene)
}

test "a new sale's log replays to its opening prices" {
  with_terms(() => {
    expect run_command("open sale.json log") == CommandResult {}
    expect run_command("replay log").stdout.lines() == [
      `{"type":"price","lot":"vase","next_bid":50,"is_reserve_met":true,"closes_at":"2027-03-01T09:01:00.000Z"}`,
      `{"type":"price","lot":"desk","next_bid":20,"is_reserve_met":false,"closes_at":"2027-03-01T09:01:00.000Z"}`,
    ]
  })
}

test "opening a sale never replaces a file" {
  with_terms(() => {
    write_file("log", "precious")
    expect run_command("open sale.json log").exit_code == 3 and read_file("log") == "precious"
  })
}

test "invalid terms make no log" {
  with_terms(() => {
    write_file("sale.json", terms.replace("50", "0"))
    result = run_command("open sale.json log")
    expect result.exit_code == 1 and result.stderr.contains("lots[0].opening")
    expect read_file("log") is none
  })
}

test "whatever fails, a sale is opened whole or not at all" {
  with_terms(() => {
    result = simulate(() => run_command("open sale.json log"))
    expect (result.exit_code != 0 and read_file("log") is none)
      or run_command("replay log").stdout.lines().size == 2
  })
}

test "replay says what's wrong with a log" {
  with_terms(() => {
    expect run_command("replay sale.json") == CommandResult {
      exit_code: 1,
      stderr: "auction: line 1 of the log: this isn't the log of a sale\n",
    }

    expect run_command("replay log")
      == CommandResult { exit_code: 3, stderr: "auction: \"log\": no such file or folder\n" }
  })
}
