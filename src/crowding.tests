// How checks share the approval service, and whether one lot's can crowd out another's. These tests
// run the real main on a simulated clock, and see only its notices and its calls.
import sim
import server/scenarios { HostProcess, Peers, wait }
import ./bidding { Outcome }
import ./rig {
  Call, FakeApproval, Reply, bid, decide, kill, notices_in, outcomes, scene_time, start_worker,
  wait_until, with_sale, withdraw,
}
import ./sale { Listing, Sale }
import ./samples { at, sale_of }

with scenarios, Peers = FakeApproval { usual: Reply { delay: 50ms } }

const not_found = Reply { status: 404 }
const silence = Reply { delay: 1h }

fn lots_closing(times: [(Text, Moment)]) -> Sale {
  lots = times.map(((id, closes_at)) => Listing { id, opening: 50, closes_at })
  sale_of(extension: 3s, lots: lots)
}

fn two_lots(closes_at: Moment) -> Sale { lots_closing([("A", closes_at), ("B", closes_at)]) }

fn wait_to_see(worker: HostProcess, text: Str) {
  deadline = scene_time() + 1m
  while not worker.stdout().contains(text) {
    expect scene_time() < deadline
    wait(50ms)
  }
}

fn delayed_ids(worker: HostProcess) -> List<Text> {
  notices_in(worker.stdout())
    .filter_map(notice => if notice is :delayed(it) { it.id } else { none })
}

fn winner(worker: HostProcess, lot: Str) -> Text? {
  for notice in notices_in(worker.stdout()) {
    if notice is :sold(it) and it.lot == lot { return "{it.winner} at {it.price}" }
  }

  none
}

// ## Bids that share a check

test "one bidder's waiting bids on one lot share a call, and keep their places" {
  for bidder in ["ann", "bo"] { Peers.replies[bidder] = [Reply { delay: 1s }] }
  with_sale(two_lots(closes_at: at(10)), () => {
    worker = start_worker()
    worker.type_text(
      bid("A", "ann", 100) + bid("A", "bo", 150) + bid("A", "ann", 200) + bid("B", "ann", 80)
    )
    expect worker.wait_for_exit(1m) == 0 and Peers.calls.size == 3
    expect outcomes(worker.stdout()) == [:leading, :leading, :leading, :leading]
    expect winner(worker, "A") == "ann at 155" and winner(worker, "B") == "ann at 50"
  })
}

test "a bid that follows a verdict gets a new check" {
  Peers.replies["ann"] = [Reply { delay: 1s, is_approved: false }, Reply { delay: 1s }]
  with_sale(two_lots(closes_at: at(10)), () => {
    worker = start_worker()
    worker.type_text(bid("A", "ann", 100) + bid("A", "ann", 200))
    wait_to_see(worker, "declined")
    worker.type_text(bid("A", "ann", 90))
    expect worker.wait_for_exit(1m) == 0 and Peers.calls.size == 2
    expect outcomes(worker.stdout()) == [:declined, :declined, :leading]
    expect winner(worker, "A") == "ann at 50"
  })
}

test "the bids that a restart finds waiting share a check, and are reported again" {
  Peers.replies["ann"] = [Reply { status: 503 }]
  with_sale(two_lots(closes_at: at(10)), () => {
    first = start_worker()
    first.type_text(
      bid("A", "ann", 100, id: "a1") + bid("A", "bo", 150) + bid("A", "ann", 200, id: "a2")
    )
    wait_to_see(first, "delayed")
    wait(200ms)
    kill(first)

    Peers.calls.clear()
    Peers.replies["ann"] = [Reply { status: 503 }, Reply {}]
    second = start_worker()
    expect second.wait_for_exit(1m) == 0 and Peers.calls.map(call => call.bidder) == ["ann", "ann"]
    expect delayed_ids(second) == ["a1", "a2"] and winner(second, "A") == "ann at 155"
  })
}

test "a bid joins a check that's pausing, and each is reported once" {
  failure = Reply { delay: 500ms, status: 503 }
  Peers.replies["ann"] = [failure, failure, Reply { delay: 500ms }]
  with_sale(two_lots(closes_at: at(10)), () => {
    worker = start_worker()
    worker.type_text(bid("A", "ann", 100, id: "a1"))
    wait_to_see(worker, "delayed")
    worker.type_text(bid("A", "ann", 200, id: "a2"))
    expect worker.wait_for_exit(1m) == 0 and Peers.calls.size == 3
    expect delayed_ids(worker) == ["a1", "a2"]
    expect outcomes(worker.stdout()) == [:leading, :leading]
  })
}

// ## First tries and retries

test "retries that hang leave half of --checks for first tries" {
  with_sale(two_lots(closes_at: at(10)), () => {
    worker = start_worker("--checks 4")
    for i in 0..20 {
      Peers.replies["p{i}"] = [not_found, silence]
      worker.type_text(bid("B", "p{i}", 100))
    }

    wait(3s)
    expect Peers.calls.size == 22 and Peers.calls.count(call => call.reply == silence) == 2
    worker.type_text(bid("A", "bo", 100))
    wait(20ms)
    expect Peers.calls[22..] is [Call { lot: "A", bidder: "bo", .. }]
  })
}

test "a call that's cut short by a signal isn't reported as a failure" {
  Peers.replies["ann"] = [silence]
  with_sale(two_lots(closes_at: at(10)), () => {
    worker = start_worker()
    worker.type_text(bid("A", "ann", 100))
    wait(1s)
    worker.signal(:term)
    expect worker.wait_for_exit(1s) == 143 and delayed_ids(worker) == []
  })
}

// ## Trouble on another lot

// Ann bids on A before the trouble.
fn expect_fair_contest(options: Str, make_trouble: fn(HostProcess)) {
  with_sale(two_lots(closes_at: at(3)), () => {
    worker = start_worker(options)
    worker.type_text(bid("A", "ann", 100))
    wait(500ms)
    make_trouble(worker)
    expect_ann_to_answer_bo(worker)
  })
}

// Bo outbids her half a second before the close. She has to hear of it in time to win.
fn expect_ann_to_answer_bo(worker: HostProcess) {
  outbid_at = at(2) + 500ms
  wait_until(outbid_at)
  worker.type_text(bid("A", "bo", 200))
  wait_to_see(worker, `"bidder":"bo"`)
  heard_at = scene_time()
  worker.type_text(bid("A", "ann", 300))
  wait_to_see(worker, `"type":"sold","lot":"A"`)
  expect winner(worker, "A") == "ann at 205"
  expect heard_at - outbid_at < 250ms
}

test "one bidder's unanswered bids don't change who wins another lot" {
  Peers.replies["cy"] = [silence]
  expect_fair_contest("", worker => worker.type_text(bid("B", "cy", 100).repeat(64)))
}

test "many bidders' failing checks don't change who wins another lot" {
  expect_fair_contest(
    "",
    worker => for i in 0..640 {
      Peers.replies["p{i}"] = [not_found]
      worker.type_text(bid("B", "p{i}", 100))
    },
  )
}

table Pace   | reply: Reply {
  yes        | Reply { delay: 50ms }
  slow_no    | Reply { delay: 700ms, is_approved: false }
  slow_yes   | Reply { delay: 5s }
  error      | not_found
  slow_error | Reply { delay: 700ms, status: 503 }
  silent     | silence
}

type Few = Int where 1 <= it <= 5
type Many = Int where 1 <= it <= 40

data Burst { bidder: Few, size: Many, pace: Pace }
type Bursts = List<Burst> where it.size <= 6

test "whatever fewer bidders than --checks send, it doesn't change who wins another lot" (
  bursts: Bursts,
) {
  bidder_count = Set.of(bursts.map(burst => burst.bidder)).size
  expect_fair_contest(
    "--checks {bidder_count + 1}",
    worker => for burst in bursts {
      Peers.replies["p{burst.bidder}"] = [burst.pace.reply]
      for i in 0..burst.size { worker.type_text(bid("B", "p{burst.bidder}", 100 + i)) }
      wait(300ms)
    },
  )
}

type CallLimit = Int where 2 <= it <= 8

// Each bidder's first try fails at once, and their retries go at these paces.
data Crowd { size: Many, retries: List<Pace> } where retries.size <= 3
type Crowds = List<Crowd> where it.size <= 3

test "however many checks have failed, and however their retries go, another lot isn't held up" (
  checks: CallLimit,
  crowds: Crowds,
) {
  expect_fair_contest(
    "--checks {checks}",
    worker => for c, crowd in crowds {
      for i in 0..crowd.size {
        Peers.replies["p{c}.{i}"] = [not_found] + crowd.retries.map(pace => pace.reply)
        worker.type_text(bid("B", "p{c}.{i}", 100))
      }

      wait(400ms)
    },
  )
}

// ## Checks that no bid is waiting for

// The scene begins at 0.3 s, after Ann's first bid on A.
fn with_b_closing_after(time: Duration, options: Str, scene: fn(HostProcess)) {
  with_sale(lots_closing([("A", at(3)), ("B", at(0) + time), ("C", at(60))]), () => {
    worker = start_worker(options)
    worker.type_text(bid("A", "ann", 100))
    wait(300ms)
    scene(worker)
  })
}

fn crowd_on_b(reply: Reply) -> Text {
  var bids = ""
  for i in 0..640 {
    Peers.replies["p{i}"] = [reply]
    bids.add(bid("B", "p{i}", 70))
  }

  bids
}

test "the late bids on a withdrawn lot don't change who wins another" {
  slow_yes = Reply { delay: 1s }
  Peers.replies["cy"] = [slow_yes]
  with_b_closing_after(3s, "", worker => {
    worker.type_text(bid("B", "cy", 60) + withdraw("B") + crowd_on_b(slow_yes))
    wait(1300ms)
    expect outcomes(worker.stdout()) == [Outcome.leading, :leading] + List.filled(640, Outcome.late)
    expect worker.stdout().contains(`{"type":"withdrawn","lot":"B"}`)
    expect_ann_to_answer_bo(worker)
    expect Peers.calls.count(call => call.lot == "B") <= 128
  })
}

test "the late bids on a closed lot don't change who wins another" {
  slow_no = Reply { delay: 1s, is_approved: false }
  Peers.replies["cy"] = [slow_no]
  with_b_closing_after(500ms, "", worker => {
    worker.type_text(bid("B", "cy", 60))
    wait(500ms)
    worker.type_text(crowd_on_b(slow_no))
    wait(800ms)
    expect outcomes(worker.stdout())
      == [Outcome.leading, :declined] + List.filled(640, Outcome.late)
    expect worker.stdout().contains(`"type":"no_sale","lot":"B"`)
    expect_ann_to_answer_bo(worker)
    expect Peers.calls.count(call => call.lot == "B") <= 128
  })
}

test "a bid that only looks late keeps its check" {
  Peers.replies["cy"] = [Reply { delay: 1s }]
  Peers.replies["di"] = [not_found, not_found, Reply {}]
  with_b_closing_after(500ms, "", worker => {
    worker.type_text(bid("B", "cy", 60))
    wait(500ms)
    worker.type_text(bid("B", "di", 90))
    expect_ann_to_answer_bo(worker)
    expect winner(worker, "B") == "di at 65" and Peers.calls.count(call => call.bidder == "di") == 3
  })
}

// Cy's bid holds up the crowds on B, until his verdict shows that they're all late.
test "however a lot ends, no call about it starts once its bids have been answered" (
  checks: CallLimit,
  crowds: Crowds,
  is_withdrawn: Bool,
  is_decided: Bool,
) {
  sim.set_max_delay(0ms)
  Peers.replies["cy"] = [if is_decided { silence } else { Reply { delay: 2s, is_approved: false } }]
  with_b_closing_after(1s, "--checks {checks} --timeout 2500ms", worker => {
    worker.type_text(bid("B", "cy", 60))
    if is_withdrawn { worker.type_text(withdraw("B")) } else { wait(800ms) }
    for c, crowd in crowds {
      for i in 0..crowd.size {
        Peers.replies["p{c}.{i}"] = crowd.retries.map(pace => pace.reply) + [not_found]
        worker.type_text(bid("B", "p{c}.{i}", 70).repeat(c + 1))
      }
    }

    wait(1200ms)
    if is_decided { worker.type_text(decide("B", "cy", false)) }
    wait_to_see(worker, "declined")
    answered_at = scene_time()
    wait(6s)
    expect Peers.calls.count(call => call.at > answered_at + jitter) == 0
  })
}

// ## What the service sees

const timeout = 2s

// The simulated service sees a call up to this long after it starts, and can answer as much early.
const jitter = 1010us

fn Call.ends_at(self) -> Moment { @at + min(@reply.delay, timeout) - jitter }

test "the service sees the limits kept, and every check gets its turn" (crowds: Crowds) {
  checks = each(1, 3, 8)
  sim.set_max_delay(0ms)
  with_sale(two_lots(closes_at: at(10)), () => {
    worker = start_worker("--checks {checks} --timeout {timeout}")
    for c, crowd in crowds {
      for i in 0..crowd.size {
        paces = [Pace.error] + crowd.retries + [Pace.yes]
        Peers.replies["p{c}.{i}"] = paces.map(pace => pace.reply)
        worker.type_text(bid("B", "p{c}.{i}", 100))
      }

      wait(1500ms)
    }

    expect worker.wait_for_exit(1h) == 0
    expect outcomes(worker.stdout()).size == crowds.sum(crowd => crowd.size)
  })

  calls = Peers.calls
  var retries = List<Call>()
  for i, call in calls {
    expect calls[..i].count(other => other.ends_at() > call.at) < checks
    failed = calls[..i].last_where(other => other.bidder == call.bidder) else continue
    expect call.at - failed.ends_at() >= 1s
    expect 2 * retries.count(other => other.ends_at() > call.at) < checks
    expect retries.count(other => call.at - other.at < 1s - jitter) < checks
    retries.push(call)
  }
}
