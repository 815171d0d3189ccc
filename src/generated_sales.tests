// Generated sales, run through the real main and compared with the model. The model has no ticks,
// queues or restarts, so a lot that closed ahead of a stamped bid would disagree with it.
import json
import server/scenarios {
  FakeResponse, HostProcess, PeerRequest, Peers, checkpoint, peer_address, power_loss, run_command,
  set_disk_fault, start_command, wait,
}
import ./main
import ./model {
  Bidder, Item, Max, Sent, answers_in, endings_in, expected_for, notices_in, prices_in, small_sale,
}
import ./notices { Notice }
import ./worker { max_batch }

with scenarios, Peers = FakeApproval {}

table Pace  | status: Int | delay_ms: Int {
  quick     | 200         | 10
  slow      | 200         | 1500
  very_slow | 200         | 7000
  failing   | 503         | 0
}

shared type FakeApproval { pace: Pace = :quick }

FakeApproval is Peers {
  fn respond(edit self, request: PeerRequest) -> FakeResponse {
    body = json.object().put("approved", request.text_at("bidder") != "barred").finish()
    FakeResponse { status: @pace.status, body, delay_ms: @pace.delay_ms }
  }
}

type Tenths = Int where 0 <= it <= 20
type SyncSeconds = Int where 0 <= it <= 4
type Checks = Int where 1 <= it <= 3
type Stop = signal | kill | power_cut

// A flood is more blank lines than the worker handles in one batch. A hang blocks any core that
// touches the log, until the next change of disk, a restart or the last step.
type Trouble = approval(Pace) | disk(SyncSeconds) | hang | flood | restart(Stop, downtime: Tenths)

// Each step has a bid, so that most sales have some near a close.
data Step { trouble: Trouble?, pause: Tenths, item: Item, bidder: Bidder, max: Max }
type Steps = List<Step> where it.size <= 16

// `sent` has each bid with the time that it was sent, and `at_risk` the ids of those sent to a
// worker that then crashed. `outputs` has what each of the earlier workers printed.
type Trial {
  checks: Checks,
  sync_seconds: SyncSeconds,
  worker: HostProcess,
  sent: List<Sent> = [],
  sent_before_start: Size = 0,
  at_risk: Set<Text> = Set(),
  outputs: List<List<Notice>> = [],
}

fn scene_time() -> Moment { Moment.from_ms(checkpoint().at) }

fn start_worker(checks: Checks) -> HostProcess {
  start_command("run log --approval {peer_address("approval")} --checks {checks}")
}

fn lasting(told: [Notice]) -> List<Notice> {
  told.filter(notice => notice is not :price(_) | :delayed(_))
}

fn set_sync_time(seconds: SyncSeconds) {
  set_disk_fault(if seconds == 0 { :ok } else { :slow(1s * seconds) }, optional: true)
}

fn Trial.end_hang(self) { set_sync_time(@sync_seconds) }

fn Trial.take_step(edit self, step: Step) {
  match step.trouble {
    none => {}
    some(:approval(pace)) => Peers.pace = pace
    some(:disk(seconds)) => {
      @sync_seconds = seconds
      set_sync_time(seconds)
    }
    some(:hang) => {
      wait(1ms)  // A new worker mustn't read any bids until it has locked the log.
      set_disk_fault(:stalled("log"), optional: true)
    }
    some(:flood) => @worker.type_text("\n".repeat(max_batch + 1))
    some(:restart(stop, downtime)) => @restart(stop, downtime)
  }

  wait(100ms * step.pause)
  Step { item, bidder, max, .. } = step
  id = "b{@sent.size}"
  @sent.push(Sent { id, item, bidder, max, at: scene_time() })
  bid = json.object().put("id", id).put("lot", item.name).put("bidder", bidder.name).put("max", max)
  @worker.type_text("{bid.finish()}\n")

  // A signal only saves the bids that have been read, and a flood takes about 4 ms to read.
  wait(if step.trouble is some(:flood) { 10ms } else { 1ms })
}

fn Trial.restart(edit self, stop: Stop, downtime: Tenths) {
  @end_hang()
  match stop {
    :signal => @worker.signal(:term)
    :kill => @worker.signal(:kill)
    :power_cut => power_loss()
  }

  expect @worker.wait_for_exit(1m) is not none
  if stop is not :signal {
    @at_risk.extend(@sent[@sent_before_start..].map(bid => bid.id))
  }

  @outputs.push(notices_in(@worker.stdout()))
  wait(100ms * downtime)
  @worker = start_worker(@checks)
  @sent_before_start = @sent.size
}

// Returns the bids that reached the log, with their stamps. Each was stamped as it was sent.
fn Trial.stamped_bids(self, told: [Notice]) -> List<Sent> {
  receipts = told.filter_map(notice => if notice is :received(it) { it } else { none })
  var stamped = List<Sent>()
  for bid in @sent {
    receipt = receipts.first_where(it => it.id == bid.id) else continue
    expect bid.at <= receipt.at < bid.at + 20ms
    stamped.push(Sent { ..bid, at: receipt.at })
  }

  expect receipts.map(it => it.id) == stamped.map(it => it.id)
  stamped
}

// Each price is how the lot stood after the answers ahead of it, and an open lot's last is current.
fn check_prices(told: [Notice], item: Item, stamped: [Sent]) {
  prices = expected_for(item, stamped).prices
  for i, notice in told {
    if notice is :price(price) and price.lot == item.name {
      expect price == prices[answers_in(told[..i], item).size]
      expect endings_in(told[..i], item) == []
    }
  }

  if not told.is_empty() and endings_in(told, item).is_empty() {
    expect prices_in(told, item).last() == prices[answers_in(told, item).size]
  }
}

fn Trial.finish(self) {
  Peers.pace = :quick
  @end_hang()
  expect @worker.wait_for_exit(5m) == 0
  told = notices_in(@worker.stdout())
  stamped = @stamped_bids(told)
  for item in Item.all {
    expected = expected_for(item, stamped)
    expect answers_in(told, item) == expected.answers
    expect endings_in(told, item) == [expected.ending]

    // Only a crash can lose a bid that's sent while any lot is open.
    closed_at = expected.prices[expected.answers.size].closes_at
    for bid in @sent.filter(bid => bid.at + 1ms <= closed_at and not @at_risk.has(bid.id)) {
      expect stamped.any(it => it.id == bid.id)
    }
  }

  expect notices_in(run_command("replay log").stdout) == lasting(told)
  for output in @outputs + [told] {
    expect lasting(told).starts_with(lasting(output))
    for item in Item.all { check_prices(output, item, stamped) }
  }
}

fn play(checks: Checks, sync_seconds: SyncSeconds, steps: [Step]) {
  terms = json.encode(small_sale())
  scenarios.run(main.main, autostart: false, files: [("sale.json", terms)], () => {
    expect run_command("open sale.json log").exit_code == 0
    set_sync_time(sync_seconds)
    var trial = Trial { checks, sync_seconds, worker: start_worker(checks) }
    for step in steps { trial.take_step(step) }
    trial.finish()
  })
}

test "backlogs, outages and restarts don't change a sale's notices" (
  checks: Checks,
  sync_seconds: SyncSeconds,
  steps: Steps,
) {
  set_time_limit(120s)
  play(checks, sync_seconds, steps)
}
