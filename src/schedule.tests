// The schedule against the rules in README.md and NOTES.md, judged from a history of its calls.
import ./house { Question }

type Limit = Int where 1 <= it <= 5
type Tenths = Int where 1 <= it <= 12
type Step = new_check | answer(u8) | error(u8) | drop(u8) | pause(Tenths)

data Timed { attempt: Attempt, at: MonotonicTime }

type Trial {
  limit: Limit,
  schedule: Schedule,
  now: MonotonicTime,
  check_count: Int = 0,
  waiting: List<Timed> = [],
  under_way: List<Attempt> = [],
  started: List<Timed> = [],
}

fn Trial.new(limit: Limit) -> Trial {
  Trial { limit, schedule: Schedule(limit), now: Clock.monotonic() }
}

fn Trial.add(edit self, attempt: Attempt) {
  @schedule.add(attempt, @now)
  @waiting.push(Timed { attempt, at: @now })
}

fn Trial.may_start(self, added: Timed) -> Bool {
  if @under_way.size == @limit { return false }
  added.attempt.is_first
    or (@now - added.at >= 1s
      and 2 * @under_way.count(call => not call.is_first) < @limit
      and @started.count(call => not call.attempt.is_first and @now - call.at < 1s) < @limit)
}

// Each call is allowed and is the oldest of its kind, and none that's allowed is left waiting.
fn Trial.start_calls(edit self) {
  loop {
    ready = @waiting.filter(added => @may_start(added)).map(added => added.attempt)
    expect (@schedule.next_retry_at() is some(time) and time <= @now)
      == ready.any(other => not other.is_first)

    attempt = @schedule.start(@now) else {
      expect ready == []
      return
    }

    expect ready.first_where(other => other.is_first == attempt.is_first) == attempt

    // Neither kind is passed over twice in a row.
    if ready.any(other => other.is_first != attempt.is_first) {
      expect @started.last()?.attempt.is_first != attempt.is_first
    }

    @waiting.retain(added => added.attempt != attempt)
    @under_way.push(attempt)
    @started.push(Timed { attempt, at: @now })
  }
}

fn Trial.take_step(edit self, step: Step) {
  match step {
    :new_check => {
      @check_count += 1
      question = Question { lot: "vase", bidder: "p{@check_count}" }
      @add(Attempt { check: CheckId { question, serial: @check_count } })
    }
    :answer(choice) | :error(choice) => if not @under_way.is_empty() {
      attempt = @under_way.remove(Int(choice) % @under_way.size)
      @schedule.finish(attempt)
      if step is :error(_) { @add(Attempt { ..attempt, is_first: false }) }
    }
    :drop(choice) => {
      checks = (@waiting.map(added => added.attempt) + @under_way).map(attempt => attempt.check)
      if not checks.is_empty() {
        check = checks[Int(choice) % checks.size]
        @schedule.remove(Set.of([check]))
        @waiting.retain(added => added.attempt.check != check)
      }
    }
    :pause(tenths) => @now += 100ms * tenths
  }

  @start_calls()
}

type Backlog = Int where 0 <= it <= 12

test "a call starts exactly when the rules allow it" (
  limit: Limit,
  failed: Backlog,
  steps: List<Step>,
) {
  var trial = Trial(limit)
  for _ in 0..failed {
    trial.take_step(:new_check)
    trial.take_step(:error(0))
  }

  for step in steps { trial.take_step(step) }
}

test "a service that fails at once gets --checks retries a second" {
  var trial = Trial(each(1, 2, 5))
  for _ in 0..20 { trial.take_step(:new_check) }
  for _ in 0..35 {
    while not trial.under_way.is_empty() { trial.take_step(:error(0)) }
    trial.take_step(:pause(1))
  }

  expect trial.started.size == 20 + 3 * trial.limit
}

test "with one call, endless new checks and endless retries take turns" {
  var trial = Trial(1)
  for _ in 0..20 {
    for step in [Step.new_check, :pause(10), :error(0)] { trial.take_step(step) }
  }

  expect trial.started.last_items(10).count(call => call.attempt.is_first) == 5
}
