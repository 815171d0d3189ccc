// These tests run the real main against a fake approval service, on a simulated clock.
import json
import server/scenarios {
  FakeResponse, HostProcess, PeerRequest, Peers, peer_address, run_command, set_peer, start_command,
  wait,
}
import ./bidding { Outcome }
import ./main

with scenarios, Peers = FakeApproval {}

// The clock starts just after 09:00, so the lots are due in a minute.
const terms = """
  \{
    "rules": \{"increments": [\{"from": 0, "step": 5}], "extension_seconds": 30},
    "lots": [
      \{"id": "vase", "opening": 50, "closes_at": "2027-03-01T09:01:00Z"},
      \{"id": "desk", "opening": 20, "closes_at": "2027-03-01T09:01:00Z"}
    ]
  }
  """

// It takes 20 s over a bidder whose name begins with "slow", and 1 s over any other.
shared type FakeApproval { calls: Int = 0 }

FakeApproval is Peers {
  fn respond(edit self, request: PeerRequest) -> FakeResponse {
    expect request.route == ["POST", "check"] and not request.body.contains("max")
    @calls += 1
    bidder = request.text_at("bidder")
    if bidder == "broken" { return FakeResponse { status: 500 } }
    FakeResponse {
      body: `{"approved":` + "{not bidder.ends_with("barred")}}",
      delay_ms: if bidder.starts_with("slow") { 20_000 } else { 1000 },
    }
  }
}

fn with_sale(scene: fn()) {
  scenarios.run(main.main, autostart: false, files: [("sale.json", terms)], () => {
    expect run_command("open sale.json log").exit_code == 0
    scene()
  })
}

fn start_worker(options: Str = "") -> HostProcess {
  start_command("run log --approval {peer_address("approval")}/check {options}")
}

fn send(worker: HostProcess, lot: Str, bidder: Str, max: Int) {
  bid = json.object().put("id", bidder).put("lot", lot).put("bidder", bidder).put("max", max)
  worker.type_text("{bid.finish()}\n")
}

fn notices_in(output: Str) -> List<Notice> {
  output.lines().map(line => json.decode_strict<Notice>(line))
}

fn outcomes(output: Str) -> List<Outcome> {
  notices_in(output).filter_map(notice => if notice is :answer(it) { it.outcome } else { none })
}

fn endings(output: Str) -> List<Text> {
  notices_in(output)
    .filter_map(notice => match notice {
      :sold(it) => "{it.lot}: {it.winner} at {it.price}"
      :no_sale(it) => "{it.lot}: no sale"
      else => none
    })
    .sorted()
}

// The notices that come from the log, which are all that a finished sale's replay prints.
fn lasting(output: Str) -> List<Notice> {
  notices_in(output).filter(notice => notice is not :price(_) | :invalid(_) | :delayed(_))
}

// Waits for the sale to end, and returns its endings once the replay has agreed with the worker.
fn finish(worker: HostProcess) -> List<Text> {
  expect worker.wait_for_exit(10m) == 0 and worker.stderr() == ""
  expect notices_in(run_command("replay log").stdout) == lasting(worker.stdout())
  endings(worker.stdout())
}

test "every lot ends with a winner or no sale, and no maximum is shown" {
  with_sale(() => {
    worker = start_worker()
    send(worker, "vase", "ann", 7_654_321)
    send(worker, "vase", "bo", 100)
    send(worker, "desk", "barred", 100)
    worker.close_input()
    wait(55s)
    expect endings(worker.stdout()) == []
    expect finish(worker) == ["desk: no sale", "vase: ann at 105"]
    expect not worker.stdout().contains("7654321")
  })
}

test "a tie goes to the earlier bid, though it's approved last" {
  with_sale(() => {
    worker = start_worker()
    send(worker, "vase", "slow ann", 200)
    send(worker, "vase", "bo", 200)
    wait(5s)
    expect Peers.calls == 2 and outcomes(worker.stdout()) == []
    expect finish(worker) == ["desk: no sale", "vase: slow ann at 200"]
  })
}

test "a lot waits for a timely bid's check, while the others close" {
  with_sale(() => {
    worker = start_worker()
    wait(58s)
    send(worker, "vase", "slow ann", 200)
    wait(10s)
    expect endings(worker.stdout()) == ["desk: no sale"]

    // These are after the listed close. The first is within the extension that Ann has yet to get.
    send(worker, "vase", "bo", 300)
    send(worker, "desk", "cy", 300)
    expect finish(worker) == ["desk: no sale", "vase: bo at 205"]
    expect outcomes(worker.stdout()) == [:late, :leading, :leading]
  })
}
