// Generated sales, run through the real main and compared with the model. The model has no ticks,
// queues or restarts, so a lot that closed ahead of a stamped bid would disagree with it.
import json
import server/scenarios {
  HostProcess, Peers, power_loss, read_file, run_command, set_disk_fault, wait,
}
import ./model {
  Act, Bidder, Command, Given, Item, Max, Sent, answers_in, endings_in, expected_for, prices_in,
  rulings_in, small_sale,
}
import ./notices { Notice, Price }
import ./rig { FakeApproval, Reply, bid, lasting, notices_in, scene_time, start_worker, with_sale }
import ./worker { max_batch }

with scenarios, Peers = FakeApproval {}

table Pace  | reply: Reply {
  quick     | Reply { delay: 10ms }
  slow      | Reply { delay: 1500ms }
  very_slow | Reply { delay: 7s }
  failing   | Reply { status: 503 }
}

fn set_pace(pace: Pace) {
  Peers.usual = pace.reply
  Peers.replies["barred"] = [Reply { ..pace.reply, is_approved: false }]
}

type Tenths = Int where 0 <= it <= 20
type SyncSeconds = Int where 0 <= it <= 4
type CallLimit = Int where 1 <= it <= 3
type Stop = signal | kill | power_cut

// A flood is more blank lines than the worker handles in one batch. A hang blocks any core that
// touches the log, until the next change of disk, a restart or the last step.
type Trouble = approval(Pace) | disk(SyncSeconds) | hang | flood | restart(Stop, downtime: Tenths)

// Each step has a bid, so that most sales have some near a close.
data Step { trouble: Trouble?, pause: Tenths, item: Item, bidder: Bidder, max: Max }
type Steps = List<Step> where it.size <= 16

// `sent` has each bid and order with the time that it was sent, and `at_risk` the ids of those sent
// to a worker that then crashed. `outputs` has what each of the earlier workers printed.
type Trial {
  checks: CallLimit,
  sync_seconds: SyncSeconds,
  worker: HostProcess,
  sent: List<Act> = [],
  sent_before_start: Size = 0,
  at_risk: Set<Text> = Set(),
  outputs: List<Text> = [],
}

fn set_sync_time(seconds: SyncSeconds) {
  set_disk_fault(if seconds == 0 { :ok } else { :slow(1s * seconds) }, optional: true)
}

fn Trial.end_hang(self) { set_sync_time(@sync_seconds) }

fn id_and_time(act: Act) -> (Text, Moment) {
  match act {
    :bid(Sent { id, at, .. }) | :order(Given { id, at, .. }) => (id, at)
  }
}

fn Trial.give(edit self, command: Command) {
  given = Given { id: "o{@sent.size}", command, at: scene_time() }
  @sent.push(:order(given))
  @worker.type_text(given.line())
}

fn Trial.take_step(edit self, step: Step, order: Command?) {
  match step.trouble {
    none => {}
    some(:approval(pace)) => set_pace(pace)
    some(:disk(seconds)) => {
      @sync_seconds = seconds
      set_sync_time(seconds)
    }
    some(:hang) => {
      wait(1ms)  // A new worker mustn't read any bids until it has locked the log.
      set_disk_fault(:stalled("log"), optional: true)
    }
    some(:flood) => @worker.type_text("\n".repeat(max_batch + 1))
    some(:restart(stop, downtime)) => @restart(stop, downtime)
  }

  wait(100ms * step.pause)
  if order is some(command) { @give(command) }
  Step { item, bidder, max, .. } = step
  id = "b{@sent.size}"
  @sent.push(:bid(Sent { id, item, bidder, max, at: scene_time() }))
  @worker.type_text(bid(item.name, bidder.name, max, id))

  // A signal only saves the bids that have been read, and a flood takes about 4 ms to read.
  wait(if step.trouble is some(:flood) { 10ms } else { 1ms })
}

fn Trial.restart(edit self, stop: Stop, downtime: Tenths) {
  @end_hang()
  match stop {
    :signal => @worker.signal(:term)
    :kill => @worker.signal(:kill)
    :power_cut => power_loss()
  }

  expect @worker.wait_for_exit(1m) is not none
  if stop is not :signal {
    @at_risk.extend(@sent[@sent_before_start..].map(act => id_and_time(act).0))
  }

  @outputs.push(@worker.stdout())
  wait(100ms * downtime)
  @worker = start_worker("--checks {@checks}")
  @sent_before_start = @sent.size
}

// Most orders' stamps are only in the log.
fn logged_order_stamps() -> Map<Text, Moment> {
  var stamps = Map<Text, Moment>()
  log = read_file("log") else panic("the sale is open")
  for line in log.lines()[1..] {
    batch = json.parse(line[9..])
    for event in batch.at("events").items() {
      if event.at("type").text() != "ordered" { continue }
      stamps[event.at("order").at("id").text()] = event.at("at").decode<Moment>()
    }
  }

  stamps
}

// Returns the bids and orders that reached the log, with their stamps. Each was stamped as it was
// sent, and has one notice that says so.
fn Trial.stamped_acts(self, told: [Notice]) -> List<Act> {
  receipts = told.filter_map(notice => if notice is :received(it) { it } else { none })
  rulings = told.filter_map(notice => if notice is :order(it) { it } else { none })
  var stamps = logged_order_stamps()
  for receipt in receipts { stamps[receipt.id] = receipt.at }

  var stamped = List<Act>()
  for act in @sent {
    (id, sent_at) = id_and_time(act)
    at = stamps.get(id) else continue
    expect sent_at <= at < sent_at + 20ms
    stamped.push(match act {
      :bid(sent) => :bid(Sent { ..sent, at })
      :order(given) => :order(Given { ..given, at })
    })
  }

  expect receipts.map(it => it.id)
    == stamped.filter(act => act is :bid(_)).map(act => id_and_time(act).0)
  expect rulings.sorted_by(it => it.number).map(it => it.id)
    == stamped.filter(act => act is :order(_)).map(act => id_and_time(act).0)
  stamped
}

// How the lot stands after the answers and the orders in these notices.
fn price_after(told: [Notice], item: Item, stamped: [Act]) -> Price {
  obeyed = rulings_in(told, item).map(ruling => ruling.id)
  acts = stamped.filter(act => act is :bid(_) or obeyed.has(id_and_time(act).0))
  expected_for(item, acts, answers_in(told, item).size).price
}

// Each price is how the lot stood after the notices ahead of it, and an open lot's last is current.
fn check_prices(told: [Notice], item: Item, stamped: [Act]) {
  for i, notice in told {
    if notice is :price(price) and price.lot == item.name {
      expect price == price_after(told[..i], item, stamped)
      expect endings_in(told[..i], item) == []
    }
  }

  if not told.is_empty() and endings_in(told, item).is_empty() {
    expect prices_in(told, item).last() == price_after(told, item, stamped)
  }
}

fn Trial.finish(self) {
  set_pace(:quick)
  @end_hang()
  expect @worker.wait_for_exit(5m) == 0
  told = notices_in(@worker.stdout())
  stamped = @stamped_acts(told)
  for item in Item.all {
    expected = expected_for(item, stamped)
    expect answers_in(told, item) == expected.answers
    expect rulings_in(told, item) == expected.rulings
    expect endings_in(told, item) == [expected.ending]

    // Only a crash can lose a bid or an order that's sent while any lot is open.
    for (id, sent_at) in @sent.map(id_and_time) {
      if sent_at + 1ms <= expected.ended_at and not @at_risk.has(id) {
        expect stamped.any(act => id_and_time(act).0 == id)
      }
    }
  }

  logged = lasting(@worker.stdout())
  expect notices_in(run_command("replay log").stdout) == logged
  for output in @outputs + [@worker.stdout()] {
    printed = notices_in(output)
    expect logged.starts_with(lasting(output))
    expect not printed.any(notice => notice is :invalid(_))
    for item in Item.all { check_prices(printed, item, stamped) }
  }
}

fn play(checks: CallLimit, sync_seconds: SyncSeconds, steps: [Step], orders: [Command?] = []) {
  set_pace(:quick)
  with_sale(small_sale(), () => {
    set_sync_time(sync_seconds)
    var trial = Trial { checks, sync_seconds, worker: start_worker("--checks {checks}") }
    for i, step in steps {
      trial.take_step(step, if i < orders.size { orders[i] } else { none })
    }

    if not orders.is_empty() { trial.give(:resume) }
    trial.finish()
  })
}

test "backlogs, outages and restarts don't change a sale's notices" (
  checks: CallLimit,
  sync_seconds: SyncSeconds,
  steps: Steps,
) {
  set_time_limit(120s)
  play(checks, sync_seconds, steps)
}

// Each order goes just ahead of its step's bid.
type Orders = List<Command?> where it.size <= 16

test "backlogs, outages and restarts don't change what orders do" (
  checks: CallLimit,
  sync_seconds: SyncSeconds,
  steps: Steps,
  orders: Orders,
) {
  set_time_limit(120s)
  play(checks, sync_seconds, steps, orders)
}
