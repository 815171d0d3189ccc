// Decides when each call to the approval service starts, so that failed checks neither crowd out
// new ones nor flood the service. It reads no clock.
import ./attempt_queue { AttemptQueue, Queued, without }
import ./checks { CheckId }

const retry_pause = 1s
const rate_period = 1s

pub data Attempt { check: CheckId, is_first: Bool = true }

pub type Schedule {
  max_calls: Int,
  first_tries: AttemptQueue = AttemptQueue(),
  retries: AttemptQueue = AttemptQueue(),
  first_tries_under_way: Size = 0,
  retries_under_way: Size = 0,
  retry_starts: Deque<MonotonicTime> = Deque(),  // of the latest `max_calls` retries
  was_last_a_retry: Bool = false,
  all_retry_starts: ProofOnly<List<MonotonicTime>> = proof_only([]),
}
  claim @max_calls >= 1 and @first_tries_under_way + @retries_under_way <= @max_calls
  claim 2 * @retries_under_way <= @max_calls + 1
  claim every method { @max_calls == old @max_calls }
  claim every method except [start, finish] {
    (@first_tries_under_way, @retries_under_way) == old (@first_tries_under_way, @retries_under_way)
  }

  claim every method except [add, remove, start] {
    @first_tries.waiting() == (old @first_tries).waiting()
      and @retries.waiting() == (old @retries).waiting()
  }

  // No more than `max_calls` retries start in any one second.
  claim every i in @max_calls..@all_retry_starts.size {
    @all_retry_starts[i] >= @all_retry_starts[i - @max_calls] + 1s
  }

  claim @retry_starts.items() == @all_retry_starts[max(@all_retry_starts.size - @max_calls, 0)..]

pub fn Schedule.new(max_calls: Int) -> Schedule {
  require max_calls >= 1

  claim result.max_calls == max_calls

  Schedule { max_calls }
}

pub fn Schedule.add(edit self, take attempt: Attempt, now: MonotonicTime) {
  // It joins the back of its own queue, and a retry is due a second later.
  spec added = old attempt
  claim @first_tries.waiting()
    == (old @first_tries).waiting()
      + if added.is_first { [Queued { check: added.check, due: now }] } else { [] }
  claim @retries.waiting()
    == (old @retries).waiting()
      + if added.is_first { [] } else { [Queued { check: added.check, due: now + 1s }] }

  Attempt { check, is_first } = take attempt
  if is_first {
    @first_tries.push(Queued { check, due: now })
  } else {
    @retries.push(Queued { check, due: now + retry_pause })
  }
}

// Removes these checks' attempts, unless they're already under way.
pub fn Schedule.remove(edit self, unwanted: Set<CheckId>) {
  claim @first_tries.waiting() == without((old @first_tries).waiting(), unwanted)
  claim @retries.waiting() == without((old @retries).waiting(), unwanted)

  @first_tries.remove(unwanted)
  @retries.remove(unwanted)
}

// Returns an attempt that may start now, which is then under way until `finish`. While both kinds
// may start, they take turns.
pub fn Schedule.start(edit self, now: MonotonicTime) -> Attempt? {
  // The oldest of its kind leaves its queue and is counted. No other attempt is lost.
  claim if result is some(attempt) and attempt.is_first {
    (old @first_tries).waiting().first() is some(oldest)
      and oldest.check == attempt.check
      and @first_tries.waiting() == (old @first_tries).waiting()[1..]
      and @first_tries_under_way == old @first_tries_under_way + 1
  } else {
    @first_tries.waiting() == (old @first_tries).waiting()
      and @first_tries_under_way == old @first_tries_under_way
  }

  claim if result is some(attempt) and not attempt.is_first {
    (old @retries).waiting().first() is some(retry)
      and retry.check == attempt.check
      and retry.due <= now
      and @retries.waiting() == (old @retries).waiting()[1..]
      and @retries_under_way == old @retries_under_way + 1
      and @all_retry_starts == old @all_retry_starts + [now]
  } else {
    @retries.waiting() == (old @retries).waiting() and @retries_under_way == old @retries_under_way
  }

  // A first try never waits while a call is free, however many checks have failed.
  claim if result is none {
    @first_tries.waiting().size == 0 or @first_tries_under_way + @retries_under_way == @max_calls
  }

  if @is_full() { return none }

  may_retry = @next_retry_at() is some(time) and time <= now
  if may_retry and (@first_tries.is_empty() or not @was_last_a_retry) {
    if @retry_starts.size == @max_calls { @retry_starts.remove(0) }
    @retry_starts.push_back(now)
    @all_retry_starts = proof_only(@all_retry_starts + [now])
    @retries_under_way += 1
    @was_last_a_retry = true
    return Attempt { check: @retries.pop().check, is_first: false }
  }

  if @first_tries.is_empty() { return none }
  @first_tries_under_way += 1
  @was_last_a_retry = false
  Attempt { check: @first_tries.pop().check }
}

pub fn Schedule.finish(edit self, attempt: Attempt) {
  claim (
    old @first_tries_under_way - @first_tries_under_way,
    old @retries_under_way - @retries_under_way,
  ) == if attempt.is_first { (1, 0) } else { (0, 1) }

  if attempt.is_first { @first_tries_under_way -= 1 } else { @retries_under_way -= 1 }
}

// When the oldest retry may start. It's none if there isn't one, or if a call has to finish first.
pub fn Schedule.next_retry_at(self) -> MonotonicTime? {
  if @is_full() or @retries_under_way >= @max_calls.ceil_div(2) { return none }

  due = try @retries.first_due()
  if @retry_starts.size < @max_calls { due } else { max(due, @retry_starts[0] + rate_period) }
}

fn Schedule.is_full(self) -> Bool { @first_tries_under_way + @retries_under_way >= @max_calls }
