// Orders from staff. These tests run the real main on a simulated clock.
import server/scenarios { HostProcess, Peers, power_loss, set_disk_fault, wait }
import ./notices { Price }
import ./rig {
  FakeApproval, Reply, bid, decide, finish, kill, lasting, lower_reserve, notices_in, pause, resume,
  start_worker, wait_until, with_sale, withdraw,
}
import ./sale { Listing }
import ./samples { at, sale_of }

with scenarios, Peers = FakeApproval {}

const two_lots = sale_of(extension: 3s, lots: [
  Listing { id: "A", opening: 50, closes_at: at(2) },
  Listing { id: "B", opening: 50, closes_at: at(2) },
])

fn bidders_asked_about() -> List<Text> { Peers.calls.map(call => call.bidder) }

fn nearest_second(time: Moment) -> Int { (time + 500ms - at(0)) / 1s }

// The answers, orders and endings in this output.
fn story(output: Str) -> List<Text> {
  notices_in(output).filter_map(notice => match notice {
    :answer(it) => "{it.bidder} {it.outcome.name}"
    :order(it) => "{it.number}. {it.order.name} {it.outcome.name}"
    :sold(it) => "{it.lot} to {it.winner} for {it.price} at {nearest_second(it.closed_at)}"
    :no_sale(it) => "{it.lot} unsold at {nearest_second(it.closed_at)}"
    :withdrawn(it) => "{it.lot} withdrawn"
    :received(_) | :price(_) | :invalid(_) | :delayed(_) => none
  })
}

fn whole_story(worker: HostProcess) -> List<Text> { story(finish(worker, 1m)) }

fn closing_times_shown(worker: HostProcess, lot: Str) -> List<Int> {
  notices_in(worker.stdout()).filter_map(notice => {
    if notice is :price(it) and it.lot == lot { nearest_second(it.closes_at) } else { none }
  })
}

// ## Pause and resume

test "a pause stops the countdown and not the bidding, however long a check takes" {
  delay = each(0s, 5s, 20s)
  does_bo_bid = each(true, false)
  Peers.replies["ann"] = [Reply { delay }]
  with_sale(two_lots, () => {
    worker = start_worker()
    wait_until(at(1))
    worker.type_text(bid("A", "ann", 100))
    wait_until(at(3))
    worker.type_text(pause)
    wait_until(at(8))
    if does_bo_bid { worker.type_text(bid("A", "bo", 200)) }
    wait(300ms)
    expect story(worker.stdout()).has("1. pause done")
    expect story(worker.stdout()).has("bo leading") == (does_bo_bid and delay < 20s)
    wait_until(at(10))
    worker.type_text(resume)
    wait(300ms)
    expect story(worker.stdout()).last() == "2. resume done"
    wait(if does_bo_bid { 2600ms } else { 600ms })
    expect worker.exit_code() is none
    wait(400ms)
    expect (worker.exit_code() is none) == (delay == 20s)

    told = whole_story(worker)
    expect told.has("B unsold at 2")
    expect told.last()
      == if does_bo_bid { "A to bo for 105 at 13" } else { "A to ann for 50 at 11" }
    stamps = notices_in(worker.stdout())
      .filter_map(notice => if notice is :received(it) { nearest_second(it.at) } else { none })
    expect stamps == if does_bo_bid { [1, 8] } else { [1] }
  })
}

test "a lot that turns out to have been due at the pause ends as usual, and isn't moved" {
  delay = each(5s, 20s)
  Peers.replies["mal"] = [Reply { delay, is_approved: false }]
  with_sale(two_lots, () => {
    worker = start_worker()
    wait_until(at(1))
    worker.type_text(bid("A", "ann", 100) + bid("B", "mal", 100))
    wait_until(at(3))
    worker.type_text(pause + bid("B", "bo", 200))
    wait_until(at(10))
    expect story(worker.stdout()).has("B unsold at 2") == (delay == 5s)
    worker.type_text(resume)
    told = whole_story(worker)
    expect told.has("bo late") and told.has("B unsold at 2")
    expect closing_times_shown(worker, "A") == [2, 4, 11]
      and closing_times_shown(worker, "B") == [2]
  })
}

test "a pause outlasts the end of the input and a restart, and a second one has no effect" {
  with_sale(two_lots, () => {
    first = start_worker()
    wait_until(at(1))
    first.type_text(resume + pause)
    first.close_input()
    wait_until(at(30))
    expect first.exit_code() is none
    power_loss()

    second = start_worker()
    second.type_text(pause)
    wait_until(at(60))
    second.type_text(resume)
    expect whole_story(second) == [
      "1. resume no_effect",
      "2. pause done",
      "3. pause no_effect",
      "4. resume done",
      "A unsold at 61",
      "B unsold at 61",
    ]
  })
}

test "a restart checks the bids of a pause in the order that they came" {
  for bidder in ["ann", "bo"] { Peers.replies[bidder] = [Reply { delay: 5s }] }
  with_sale(two_lots, () => {
    first = start_worker()
    for line in [pause, bid("B", "ann", 100), bid("A", "bo", 100)] {
      first.type_text(line)
      wait(1s)
    }

    power_loss()
    Peers.calls.clear()
    _second = start_worker("--checks 1")
    wait(8s)
    expect bidders_asked_about() == ["ann", "bo"]
  })
}

// ## Withdraw

test "a withdrawal waits for the bids ahead, whose verdicts say whether it's in time" {
  Peers.replies["ann"] = [Reply { delay: 5s }]
  Peers.replies["mal"] = [Reply { delay: 5010ms, is_approved: false }]
  with_sale(two_lots, () => {
    worker = start_worker()
    wait_until(at(1))
    worker.type_text(bid("A", "ann", 100) + bid("B", "mal", 100))
    wait_until(at(3))
    worker.type_text(withdraw("A") + withdraw("B"))
    wait(2900ms)
    expect story(worker.stdout()) == []
    expect worker.wait_for_exit(400ms) == 0
    expect whole_story(worker) == [
      "ann leading",
      "1. withdraw done",
      "A withdrawn",
      "mal declined",
      "2. withdraw no_effect",
      "B unsold at 2",
    ]
  })
}

test "what's behind a withdrawal is late, even after a restart, and bids keep their numbers" {
  Peers.replies["ann"] = [Reply { delay: 5s }]
  Peers.replies["ghost"] = [Reply { status: 404 }]
  with_sale(two_lots, () => {
    first = start_worker()
    first.type_text(bid("A", "ann", 100) + withdraw("A") + withdraw("A"))
    first.type_text(bid("A", "ghost", 200) + withdraw("A") + bid("A", "bo", 300))
    wait_until(at(3))
    power_loss()

    second = start_worker()
    expect whole_story(second) == [
      "B unsold at 2",
      "ann leading",
      "1. withdraw done",
      "A withdrawn",
      "2. withdraw no_effect",
      "ghost late",
      "3. withdraw no_effect",
      "bo late",
    ]
    expect lasting(second.stdout()).last() is some(:answer(answer)) and answer.number == 3
    expect closing_times_shown(second, "A") == [2]
  })
}

test "a withdrawal in a pause counts from when that began, and ends the lot at once" {
  with_sale(two_lots, () => {
    worker = start_worker()
    wait_until(at(1))
    worker.type_text(pause)
    wait_until(at(5))
    worker.type_text(withdraw("A") + bid("A", "ann", 100))
    wait_until(at(6))
    expect story(worker.stdout())
      == ["1. pause done", "2. withdraw done", "A withdrawn", "ann late"]
    worker.type_text(resume)
    expect whole_story(worker)[4..] == ["3. resume done", "B unsold at 7"]
    expect closing_times_shown(worker, "A") == [2] and bidders_asked_about() == []
  })
}

// ## Lower the reserve

const reserved_lot =
  sale_of(extension: 3s, lots: [Listing { id: "A", opening: 50, reserve: 200, closes_at: at(4) }])

fn last_price(worker: HostProcess) -> Price? {
  notices_in(worker.stdout())
    .filter_map(notice => if notice is :price(it) { it } else { none })
    .last()
}

fn met_price(leader: Text, price: Int) -> Price {
  Price { lot: "A", leader, price, next_bid: price + 5, is_reserve_met: true, closes_at: at(4) }
}

test "the price rises to a lowered reserve, and the lot sells on time, even after a kill" {
  is_killed = each(false, true)
  with_sale(reserved_lot, () => {
    var worker = start_worker()
    worker.type_text(bid("A", "ann", 100))
    wait_until(at(3))
    worker.type_text(lower_reserve("A", 80))
    wait(300ms)
    expect story(worker.stdout()) == ["ann leading", "1. lower_reserve done"]
    expect last_price(worker) == met_price("ann", 80)
    if is_killed {
      kill(worker)
      worker = start_worker()
    }

    expect whole_story(worker) == ["ann leading", "1. lower_reserve done", "A to ann for 80 at 4"]
    expect last_price(worker) == met_price("ann", 80)
  })
}

test "a price that's above the lowered reserve stays, and a notice shows that it's met" {
  with_sale(reserved_lot, () => {
    worker = start_worker()
    worker.type_text(bid("A", "ann", 100) + bid("A", "bo", 150))
    wait_until(at(1))
    expect last_price(worker) == Price { ..met_price("bo", 105), is_reserve_met: false }
    worker.type_text(lower_reserve("A", 80))
    expect whole_story(worker)[2..] == ["1. lower_reserve done", "A to bo for 105 at 4"]
    expect last_price(worker) == met_price("bo", 105)
  })
}

test "a reserve is lowered after the bids ahead and before those behind, however slow a check is" {
  (delay, is_restarted) = each((0s, false), (6s, false), (6s, true))
  Peers.replies["ann"] = [Reply { delay }]
  with_sale(reserved_lot, () => {
    var worker = start_worker()
    worker.type_text(bid("A", "ann", 100) + lower_reserve("A", 80) + bid("A", "bo", 70))
    wait(5900ms)
    expect story(worker.stdout()).is_empty() == (delay == 6s)
    if is_restarted {
      power_loss()
      worker = start_worker()
    }

    expect whole_story(worker)
      == ["ann leading", "1. lower_reserve done", "bo too_low", "A to ann for 80 at 4"]
  })
}

test "the verdicts ahead of a lowering say whether it's in time" {
  is_approved = each(true, false)
  Peers.replies["bo"] = [Reply { delay: 5s, is_approved }]
  with_sale(reserved_lot, () => {
    worker = start_worker()
    worker.type_text(bid("A", "ann", 100))
    wait_until(at(3))
    worker.type_text(bid("A", "bo", 60))
    wait_until(at(5))
    worker.type_text(lower_reserve("A", 80))
    expect whole_story(worker)[1..]
      == if is_approved {
        ["bo outbid", "1. lower_reserve done", "A to ann for 80 at 6"]
      } else {
        ["bo declined", "1. lower_reserve no_effect", "A unsold at 4"]
      }
  })
}

test "a lowered reserve stays secret until a later bid meets it, and the lot needs that to sell" {
  max = each(136, 137)
  Peers.replies["ann"] = [Reply { delay: each(0s, 2s) }]
  with_sale(reserved_lot, () => {
    worker = start_worker()
    worker.type_text(bid("A", "ann", 100) + lower_reserve("A", 137) + bid("A", "bo", max))
    expect whole_story(worker).last()
      == if max == 137 { "A to bo for 137 at 4" } else { "A unsold at 4" }
    expect worker.stdout().contains(`"order":"lower_reserve","lot":"A","outcome":"done"}`)
  })
}

// ## After an outage

test "--paused-since gives back the time that an outage took" {
  with_sale(two_lots, () => {
    first = start_worker()
    first.type_text(bid("A", "ann", 100))
    wait_until(at(1))
    power_loss()
    wait_until(at(600))

    second = start_worker("--paused-since {at(1)}")
    second.type_text(bid("A", "bo", 900))
    wait_until(at(610))
    second.type_text(resume)
    expect whole_story(second) == [
      "ann leading",
      "1. pause done",
      "bo leading",
      "2. resume done",
      "B unsold at 611",
      "A to bo for 105 at 613",
    ]
  })
}

test "--paused-since can't go back before a closing or an order, or move a pause" {
  with_sale(two_lots, () => {
    first = start_worker()
    wait_until(at(1))
    first.type_text(bid("A", "ann", 100))
    wait_until(at(3))
    (order, closes) = each(("", 22), (resume, 21), (pause, 21))
    first.type_text(order)
    wait(200ms)
    power_loss()
    wait_until(at(20))

    second = start_worker("--paused-since {at(if order == pause { 10 } else { 0 })}")
    second.type_text(resume)
    told = whole_story(second)
    expect told.has("B unsold at 2") and told.last() == "A to ann for 50 at {closes}"
    expect told.has("2. pause no_effect") == (order == pause)
  })
}

test "with nothing in the log, --paused-since may be any past time" {
  with_sale(two_lots, () => {
    worker = start_worker("--paused-since 1969-07-20T22:17:00+02:00")
    wait_until(at(5))
    expect lasting(worker.stdout()) is [:order(_)]
    expect worker.stdout().contains(`"outcome":"done","at":"1969-07-20T20:17:00.000Z"`)
  })
}

// Restarts as README.md tells staff to, after an outage that began at 1 s. `seen` has what each of
// their earlier restarts printed.
fn restart_by_the_steps(seen: [Text]) -> HostProcess {
  start_worker(if has_seen_resume(seen) { "" } else { "--paused-since {at(1)}" })
}

fn resume_at_restart(number: Int) -> Text { resume.replace(`"r"`, "\"back{number}\"") }

fn has_seen_resume(seen: [Text]) -> Bool {
  any i in 0..seen.size {
    seen[i].contains("\"back{i}\"" + `,"order":"resume","outcome":"done"`)
  }
}

fn with_outage(scene: fn()) {
  with_sale(two_lots, () => {
    start_worker().type_text(bid("A", "ann", 100))
    wait_until(at(1))
    power_loss()
    wait_until(at(600))
    scene()
  })
}

test "the steps after an outage keep the sale paused, though the first restart wrote nothing" {
  with_outage(() => {
    set_disk_fault(:stalled("log"))
    first = restart_by_the_steps([])
    wait(300ms)
    kill(first)
    expect first.stdout() == ""
    set_disk_fault(:ok)

    second = restart_by_the_steps([""])
    wait(10s)
    expect story(second.stdout()) == ["ann leading", "1. pause done"]
  })
}

type Tenths = Int where 0 <= it <= 4

// A restart that's killed after `life`, or loses its power.
data Restart { sync: Tenths, life: Tenths, is_resumed: Bool, is_power_cut: Bool }
type Restarts = List<Restart> where it.size <= 4

test "wherever restarts are cut short, the steps give back an outage's time and end the pause" (
  restarts: Restarts,
) {
  with_outage(() => {
    var seen = List<Text>()
    for restart in restarts {
      set_disk_fault(:slow(100ms * restart.sync), optional: true)
      worker = restart_by_the_steps(seen)
      if restart.is_resumed { worker.type_text(resume_at_restart(seen.size)) }
      wait(300ms * restart.life)
      if restart.is_power_cut { power_loss() }
      kill(worker)
      seen.push(worker.stdout())
    }

    last = restart_by_the_steps(seen)
    if not has_seen_resume(seen) { last.type_text(resume_at_restart(seen.size)) }
    expect last.wait_for_exit(1m) == 0
    expect lasting(last.stdout()).any(notice => notice is :sold(it) and it.closed_at >= at(602))
  })
}

// ## Decide

test "staff can decline a bidder whom the service doesn't know, and the lot then ends" {
  Peers.replies["ghost"] = [Reply { status: 404 }]
  with_sale(two_lots, () => {
    worker = start_worker()
    worker.type_text(bid("A", "ann", 100) + bid("A", "ghost", 1) + bid("A", "bo", 200))
    wait_until(at(5))
    expect story(worker.stdout()) == ["ann leading", "B unsold at 2"]
    worker.type_text(decide("A", "ghost", false))
    expect whole_story(worker)[2..]
      == ["1. decide done", "ghost declined", "bo leading", "A to bo for 105 at 3"]
    told = lasting(worker.stdout())
    expect told[2] is :received(bo)
      and told.last() is some(:sold(sold))
      and sold.closed_at == bo.at + 3s
  })
}

test "a decided check isn't tried again, and its reply doesn't reach a later bid" {
  reply = each(
    Reply { delay: 1s, is_approved: false },
    Reply { delay: 1s, status: 503 },
    Reply { status: 503 },
  )
  Peers.replies["ann"] = [reply]
  with_sale(two_lots, () => {
    worker = start_worker("--checks {each(1, 64)}")
    worker.type_text(bid("A", "ann", 100))
    wait(500ms)
    Peers.replies["ann"] = [Reply { delay: 5s }]
    worker.type_text(decide("A", "ann", true) + bid("A", "ann", 200))
    expect whole_story(worker)
      == ["1. decide done", "ann leading", "B unsold at 2", "ann leading", "A to ann for 50 at 4"]
    expect bidders_asked_about() == ["ann", "ann"]
    expect not notices_in(worker.stdout()).any(notice => notice is :delayed(it) and it.number == 2)
  })
}

test "a decided check's call keeps its place in --checks, and one that hasn't begun is dropped" {
  Peers.replies["ann"] = [Reply { delay: 5s }]
  with_sale(two_lots, () => {
    worker = start_worker("--checks 1")
    worker.type_text(bid("A", "ann", 100) + bid("A", "bo", 200) + bid("B", "bo", 200))
    wait_until(at(1))
    worker.type_text(decide("A", "bo", false) + decide("A", "bo", true) + decide("A", "ann", true))
    worker.type_text(bid("A", "cy", 300) + decide("A", "cy", false))
    wait_until(at(4))
    expect bidders_asked_about() == ["ann"]
    expect whole_story(worker) == [
      "1. decide done",
      "2. decide no_effect",
      "3. decide done",
      "ann leading",
      "bo declined",
      "4. decide done",
      "cy declined",
      "A to ann for 50 at 3",
      "bo leading",
      "B to bo for 50 at 3",
    ]
    expect bidders_asked_about() == ["ann", "bo"]
  })
}
