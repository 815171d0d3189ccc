// These tests run the real main against a fake approval service, on a simulated clock.
import server/scenarios {
  Behavior, HostProcess, PeerResponse, Peers, power_loss, read_file, run_command, set_disk_fault,
  set_peer, set_peer_behavior, wait, write_file,
}
import ./main
import ./rig {
  FakeApproval, Reply, bid, finish, lasting, notices_in, open_sale, outcomes, start_worker,
  with_sale, worker_command,
}
import ./sale { Listing }
import ./samples { at, sale_of }

const terms = sale_of(extension: 30s, lots: [
  Listing { id: "vase", opening: 50, closes_at: at(60) },
  Listing { id: "desk", opening: 20, closes_at: at(60) },
])

const yes = Reply { delay: 1s }
const no = Reply { delay: 1s, is_approved: false }
const slow_yes = Reply { delay: 20s }

with scenarios,
  Peers = FakeApproval {
    usual: yes,
    replies: Map.of_pairs([("slow ann", [slow_yes]), ("barred", [no])]),
  }

fn send(worker: HostProcess, lot: Str, bidder: Str, max: Int) {
  worker.type_text(bid(lot, bidder, max))
}

fn endings(output: Str) -> List<Text> {
  notices_in(output)
    .filter_map(notice => match notice {
      :sold(it) => "{it.lot}: {it.winner} at {it.price}"
      :no_sale(it) => "{it.lot}: no sale"
      else => none
    })
    .sorted()
}

fn final_endings(worker: HostProcess, stderr: Str = "") -> List<Text> {
  endings(finish(worker, 10m, stderr))
}

test "every lot ends with a winner or no sale, and no maximum is shown" {
  with_sale(terms, () => {
    worker = start_worker()
    send(worker, "vase", "ann", 7_654_321)
    send(worker, "vase", "bo", 100)
    send(worker, "desk", "barred", 100)
    worker.close_input()
    wait(55s)
    expect endings(worker.stdout()) == []
    expect final_endings(worker) == ["desk: no sale", "vase: ann at 105"]
    expect not worker.stdout().contains("7654321")
  })
}

test "a tie goes to the earlier bid, though it's approved last" {
  with_sale(terms, () => {
    worker = start_worker()
    send(worker, "vase", "slow ann", 200)
    send(worker, "vase", "bo", 200)
    wait(5s)
    expect Peers.calls.size == 2 and outcomes(worker.stdout()) == []
    expect final_endings(worker) == ["desk: no sale", "vase: slow ann at 200"]
  })
}

test "a lot waits for a timely bid's check, while the others close" {
  with_sale(terms, () => {
    worker = start_worker()
    wait(58s)
    send(worker, "vase", "slow ann", 200)
    wait(10s)
    expect endings(worker.stdout()) == ["desk: no sale"]

    // These are after the listed close. The first is within the extension that Ann has yet to get.
    send(worker, "vase", "bo", 300)
    send(worker, "desk", "cy", 300)
    expect final_endings(worker) == ["desk: no sale", "vase: bo at 205"]
    expect outcomes(worker.stdout()) == [:late, :leading, :leading]
  })
}

test "a bidder's approval for one lot doesn't count for another" {
  Peers.replies["potter"] = [yes, no]
  with_sale(terms, () => {
    worker = start_worker()
    for lot in ["vase", "desk"] {
      send(worker, lot, "potter", 200)
      wait(5s)
    }

    expect final_endings(worker) == ["desk: no sale", "vase: potter at 50"]
    expect Peers.calls.map(call => call.lot) == ["vase", "desk"]
  })
}

// ## Backlogs and outages

test "the number of checks at once changes the wait, and not the result" {
  checks = each(1, 3, 64)
  with_sale(terms, () => {
    worker = start_worker("--checks {checks}")
    wait(55s)
    for i in 0..6 {
      Peers.replies["slow {i}"] = [slow_yes]
      send(worker, if i < 3 { "vase" } else { "desk" }, "slow {i}", 100 + i / 2 * 50)
    }

    wait(10s)
    expect Peers.calls.size == min(checks, 6)

    // They're stamped now, however many checks are ahead of them.
    send(worker, "desk", "ann", 900)
    wait(22s)
    send(worker, "vase", "bo", 900)
    expect final_endings(worker) == ["desk: ann at 205", "vase: slow 2 at 105"]
  })
}

test "an outage delays the close, and costs nobody their bid" {
  trouble = each(PeerResponse.down, :stall, :drop, :status(404))
  with_sale(terms, () => {
    worker = start_worker()
    set_peer("approval", trouble)
    send(worker, "vase", "ann", 200)
    wait(2m)
    expect endings(worker.stdout()) == ["desk: no sale"]
    expect notices_in(worker.stdout()).count(notice => notice is :delayed(_)) == 1

    set_peer("approval", :ok)
    expect final_endings(worker) == ["desk: no sale", "vase: ann at 50"]
  })
}

test "a check that keeps failing holds up only its own lot" {
  Peers.replies["broken"] = [Reply { status: 500 }]
  with_sale(terms, () => {
    worker = start_worker("--checks 1")
    send(worker, "vase", "broken", 200)
    send(worker, "desk", "ann", 200)
    wait(70s)
    expect endings(worker.stdout()) == ["desk: ann at 20"] and worker.exit_code() is none
  })
}

test "a check is given up at --timeout, and tried again a second later" {
  with_sale(terms, () => {
    worker = start_worker("--timeout 2s")
    send(worker, "vase", "slow ann", 200)
    wait(2800ms)
    expect Peers.calls.size == 1
    wait(400ms)
    expect Peers.calls.size == 2
  })
}

test "a body that's still trickling in at --timeout is reported with no figure" {
  with_sale(terms, () => {
    worker = start_worker("--timeout 500ms")
    set_peer_behavior("approval", Behavior {
      response: :status(200),
      body: " ".repeat(100),
      send_duration: 10s,
    })

    send(worker, "vase", "ann", 200)
    wait(800ms)
    set_peer_behavior("approval", Behavior { response: :status(200), body: `{"approved":true}` })
    expect final_endings(worker) == ["desk: no sale", "vase: ann at 50"]
    expect notices_in(worker.stdout()).filter(notice => notice is :delayed(_) | :answer(_))
        is [:delayed(delayed), :answer(answer)]
      and answer.outcome is :leading
      and delayed.reason == "the response was incomplete, because the time ran out"
  })
}

test "a slow disk doesn't make a bid late" {
  with_sale(terms, () => {
    worker = start_worker()
    wait(55s)
    set_disk_fault(:slow(20s))
    send(worker, "vase", "ann", 200)
    wait(3s)
    send(worker, "desk", "bo", 200)
    wait(10s)
    expect not worker.stdout().contains("received")  // Nothing is announced until it's saved.
    expect final_endings(worker) == ["desk: bo at 20", "vase: ann at 50"]
  })
}

test "a write to the log that hangs doesn't make a bid late" {
  with_sale(terms, () => {
    worker = start_worker()
    wait(55s)
    set_disk_fault(:stalled("log"))
    send(worker, "vase", "ann", 200)
    wait(3s)
    send(worker, "desk", "bo", 200)
    wait(10s)
    set_disk_fault(:ok)
    expect final_endings(worker) == ["desk: bo at 20", "vase: ann at 50"]
  })
}

test "a burst of bids gets an answer each, and one price notice" {
  with_sale(terms, () => {
    worker = start_worker()
    send(worker, "vase", "slow ann", 100)
    for i in 1..=20 { send(worker, "vase", "bidder {i}", 100 + i * 10) }
    expect final_endings(worker) == ["desk: no sale", "vase: bidder 20 at 295"]
    expect outcomes(worker.stdout()).size == 21

    // The first two are the lots before any bid.
    prices = notices_in(worker.stdout())
      .filter_map(notice => if notice is :price(it) { it.next_bid } else { none })
    expect prices == [50, 20, 300]
  })
}

test "a steady stream of bids gets about ten price notices a second" {
  with_sale(terms, () => {
    worker = start_worker()
    for i in 0..50 {
      send(worker, "vase", "bidder {i}", 100 + i * 10)
      wait(20ms)
    }

    expect final_endings(worker) == ["desk: no sale", "vase: bidder 49 at 585"]
    changes =
      notices_in(worker.stdout()).count(notice => notice is :price(it) and it.leader is not none)
    expect 9 <= changes <= 12
  })
}

test "an invalid line is answered, and the sale goes on" {
  with_sale(terms, () => {
    worker = start_worker()
    worker.type_text("\nnonsense\n")
    send(worker, "vase", "ann", 200)
    expect final_endings(worker) == ["desk: no sale", "vase: ann at 50"]
    expect worker.stdout().contains(`{"type":"invalid","line":2,`)
  })
}

test "in any order of tasks, simultaneous bids are settled as they arrived" {
  with_sale(terms, () => {
    worker = simulate(only: [], () => {
      started = start_worker()
      wait(40s)
      for bidder in ["ann", "barred", "bo"] {
        for lot in ["vase", "desk"] { send(started, lot, bidder, 200) }
      }

      wait(5s)
      started
    })

    expect final_endings(worker) == ["desk: ann at 200", "vase: ann at 200"]
  })
}

// ## Crashes and stops

test "a worker that restarts after the close still checks the bids that came in time" {
  with_sale(terms, () => {
    first = start_worker()
    wait(50s)
    send(first, "vase", "slow ann", 200)
    send(first, "vase", "bo", 200)
    wait(5s)
    power_loss()
    wait(1h)

    second = start_worker()
    expect final_endings(second) == ["desk: no sale", "vase: slow ann at 200"]
    expect Peers.calls.size == 3  // Bo's verdict was in the log.
    expect final_endings(start_worker()) == endings(second.stdout())
  })
}

const torn_line_ignored = "auction: ignoring the log's unfinished last line\n"
const torn_line_removed = "auction: removed the log's unfinished last line\n"

test "a torn last line is reported" {
  with_sale(terms, () => {
    write_file("log", ((read_file("log") else panic("the sale is open")).bytes) + "0123")
    expect run_command("replay log").stderr == torn_line_ignored
    expect final_endings(start_worker(), torn_line_removed) == ["desk: no sale", "vase: no sale"]
  })
}

test "whatever fails, nothing that was announced is taken back" {
  with_sale(terms, () => {
    bids = """
      \{"id":"b1","lot":"vase","bidder":"slow ann","max":200}
      \{"id":"b2","lot":"vase","bidder":"bo","max":200}
      """
    wait(50s)
    output = simulate(() => run_command(worker_command(), input: bids)).stdout
    power_loss()

    is_torn = run_command("replay log").stderr == torn_line_ignored
    second = start_worker()
    ended = final_endings(second, if is_torn { torn_line_removed } else { "" })
    whole_lines = output[..(output.find_last('\n') else 0)]
    expect lasting(second.stdout()).starts_with(lasting(whole_lines))
    expect ended.size == 2
    if outcomes(second.stdout()) == [:leading, :outbid] {
      expect ended[1] == "vase: slow ann at 200"
    }
  })
}

test "a second worker is refused, and a replay isn't" {
  with_sale(terms, () => {
    first = start_worker()
    send(first, "vase", "ann", 200)
    wait(5s)
    second = start_worker()
    expect second.wait_for_exit(1s) == 3 and second.stderr().contains("another worker")
    expect outcomes(run_command("replay log").stdout) == [:leading]
    expect final_endings(first) == ["desk: no sale", "vase: ann at 50"]
  })
}

test "a worker that can't write its log stops without acknowledging the bid" {
  with_sale(terms, () => {
    worker = start_worker()
    wait(1s)
    set_disk_fault(:full)
    send(worker, "vase", "ann", 200)
    expect worker.wait_for_exit(5s) == 3 and lasting(worker.stdout()) == []
  })
}

test "a worker whose output is closed stops, and the next one repeats the notices" {
  with_sale(terms, () => {
    first = start_worker()
    wait(1s)
    first.close_output()
    send(first, "vase", "ann", 200)
    expect first.wait_for_exit(5s) == 3
    expect final_endings(start_worker()) == ["desk: no sale", "vase: ann at 50"]
  })
}

// An input that fails where the scene's would have ended.
data BreakingInput {}

BreakingInput is Stdin {
  fn read(self, max_bytes: Int) -> Stdin.read {
    reply = Stdin.read(max_bytes)
    if reply is :closed { :failed(:other) } else { reply }
  }

  fn read_into(self, edit into: [u8]) -> Stdin.read_into {
    reply = Stdin.read_into(edit into)
    if reply is :closed { :failed(:other) } else { reply }
  }

  forward open_file, stat_file
}

fn main_with_breaking_input() -> u8 {
  with Stdin = BreakingInput {} { main.main() }
}

test "a worker whose input fails logs the bids that it has read, and stops before any lot closes" {
  scenarios.run(main_with_breaking_input, autostart: false, () => {
    open_sale(terms)
    first = start_worker()
    wait(1s)
    set_disk_fault(:slow(1s))
    send(first, "vase", "ann", 200)
    wait(100ms)
    send(first, "vase", "bo", 100)
    first.type_text(`{"id":"cut short","lot":"desk"`)
    first.close_input()
    expect first.wait_for_exit(5s) == 3 and first.stderr().contains("standard input")
    expect lasting(first.stdout()) is [:received(_), :received(_)]

    second = start_worker()
    send(second, "desk", "cy", 200)
    expect final_endings(second) == ["desk: cy at 20", "vase: ann at 105"]
  })
}

test "a signal stops the worker once it has logged every bid that it has read" {
  with_sale(terms, () => {
    first = start_worker()
    wait(1s)
    set_disk_fault(:slow(1s))
    send(first, "vase", "ann", 200)
    wait(100ms)
    send(first, "desk", "bo", 200)
    wait(100ms)
    first.signal(:term)
    expect first.wait_for_exit(20s) == 143
    expect lasting(first.stdout()) is [:received(_), :received(_)]
    expect final_endings(start_worker()) == ["desk: bo at 20", "vase: ann at 50"]
  })
}

test "a wrong option is refused" {
  options = each(
    "",
    "--approval nowhere",
    "--approval http://a --checks 0",
    "--approval http://a --timeout 0s",
  )
  with_sale(terms, () => { expect run_command("run log {options}").exit_code == 2 })
}
