// Decides when each call to the approval service starts, so that failed checks neither crowd out
// new ones nor flood the service. It reads no clock.
import ./checks { CheckId }

const retry_pause = 1s
const rate_period = 1s

pub data Attempt { check: CheckId, is_first: Bool = true }

data Retry { check: CheckId, due: MonotonicTime }

// Searching the queues would take as long as the backlog, so an attempt that's `removed` stays in
// its place until it reaches the front, or there are enough to be worth a sweep.
pub type Schedule {
  max_calls: Int,
  first_tries: Deque<CheckId> = Deque(),
  retries: Deque<Retry> = Deque(),
  removed: Set<CheckId> = Set(),
  first_tries_under_way: Size = 0,
  retries_under_way: Size = 0,
  retry_starts: Deque<MonotonicTime> = Deque(),  // of the latest `max_calls` retries
  was_last_a_retry: Bool = false,
  all_retry_starts: ProofOnly<List<MonotonicTime>> = proof_only([]),
}
  claim @max_calls >= 1 and @first_tries_under_way + @retries_under_way <= @max_calls
  claim 2 * @retries_under_way <= @max_calls + 1
  claim every method { @max_calls == old @max_calls }
  claim every method except [start, finish] {
    (@first_tries_under_way, @retries_under_way) == old (@first_tries_under_way, @retries_under_way)
  }

  claim every method except [add, remove, start] {
    @waiting_first_tries() == (old self).waiting_first_tries()
      and @waiting_retries() == (old self).waiting_retries()
  }

  claim if @first_tries.first() is some(check) { not @removed.has(check) }
  claim if @retries.first() is some(retry) { not @removed.has(retry.check) }

  // No more than `max_calls` retries start in any one second.
  claim every i in @max_calls..@all_retry_starts.size {
    @all_retry_starts[i] >= @all_retry_starts[i - @max_calls] + 1s
  }

  claim @retry_starts.items() == @all_retry_starts[max(@all_retry_starts.size - @max_calls, 0)..]

spec fn Schedule.waiting_first_tries(self) -> [CheckId] {
  @first_tries.items().filter(check => not @removed.has(check))
}

spec fn Schedule.waiting_retries(self) -> [Retry] {
  @retries.items().filter(retry => not @removed.has(retry.check))
}

pub fn Schedule.new(max_calls: Int) -> Schedule {
  require max_calls >= 1

  claim result.max_calls == max_calls

  Schedule { max_calls }
}

pub fn Schedule.add(edit self, take attempt: Attempt, now: MonotonicTime) {
  // It joins the back of its own queue, and a retry is due a second later.
  spec added = old attempt
  claim @waiting_first_tries()
    == (old self).waiting_first_tries() + if added.is_first { [added.check] } else { [] }
  claim @waiting_retries()
    == (old self).waiting_retries()
      + if added.is_first { [] } else { [Retry { check: added.check, due: now + 1s }] }

  Attempt { check, is_first } = take attempt
  if @removed.has(check) { @sweep() }  // A removal doesn't reach a later attempt.
  if is_first {
    @first_tries.push_back(check)
  } else {
    @retries.push_back(Retry { check, due: now + retry_pause })
  }
}

// Removes these checks' attempts, unless they're already under way.
pub fn Schedule.remove(edit self, unwanted: Set<CheckId>) {
  claim @waiting_first_tries()
    == (old self).waiting_first_tries().filter(check => not unwanted.has(check))
  claim @waiting_retries()
    == (old self).waiting_retries().filter(retry => not unwanted.has(retry.check))

  spec earlier = @removed
  @removed.add_all(unwanted)
  proof filter_twice(
    @first_tries.items(),
    check => not earlier.has(check),
    check => not unwanted.has(check),
    check => not @removed.has(check),
  )
  proof filter_twice(
    @retries.items(),
    retry => not earlier.has(retry.check),
    retry => not unwanted.has(retry.check),
    retry => not @removed.has(retry.check),
  )
  skip_removed(edit @first_tries, edit @retries, @removed)
  if @removed.size > @first_tries.size + @retries.size { @sweep() }
}

fn Schedule.sweep(edit self) {
  claim @removed.size == 0

  removed = replace(edit @removed, Set())
  @first_tries.retain(check => not removed.has(check))
  @retries.retain(retry => not removed.has(retry.check))
}

fn skip_removed(
  edit first_tries: Deque<CheckId>,
  edit retries: Deque<Retry>,
  removed: Set<CheckId>,
) {
  claim first_tries.items().filter(check => not removed.has(check))
    == (old first_tries).items().filter(check => not removed.has(check))
  claim retries.items().filter(retry => not removed.has(retry.check))
    == (old retries).items().filter(retry => not removed.has(retry.check))

  while first_tries.first() is some(check) and removed.has(check) { first_tries.pop_front() }
  while retries.first() is some(retry) and removed.has(retry.check) { retries.pop_front() }
}

// Returns an attempt that may start now, which is then under way until `finish`. While both kinds
// may start, they take turns.
pub fn Schedule.start(edit self, now: MonotonicTime) -> Attempt? {
  // The oldest of its kind leaves its queue and is counted. No other attempt is lost.
  claim if result is some(attempt) and attempt.is_first {
    (old self).waiting_first_tries() == [attempt.check] + @waiting_first_tries()
      and @first_tries_under_way == old @first_tries_under_way + 1
  } else {
    @waiting_first_tries() == (old self).waiting_first_tries()
      and @first_tries_under_way == old @first_tries_under_way
  }

  claim if result is some(attempt) and not attempt.is_first {
    (old self).waiting_retries().first() is some(retry)
      and retry.check == attempt.check
      and retry.due <= now
      and @waiting_retries() == (old self).waiting_retries()[1..]
      and @retries_under_way == old @retries_under_way + 1
      and @all_retry_starts == old @all_retry_starts + [now]
  } else {
    @waiting_retries() == (old self).waiting_retries()
      and @retries_under_way == old @retries_under_way
  }

  // A first try never waits while a call is free, however many checks have failed.
  claim if result is none {
    @first_tries.size == 0 or @first_tries_under_way + @retries_under_way == @max_calls
  }

  if @is_full() { return none }

  may_retry = @next_retry_at() is some(time) and time <= now
  if may_retry and (@first_tries.is_empty() or not @was_last_a_retry) {
    if @retry_starts.size == @max_calls { @retry_starts.remove(0) }
    @retry_starts.push_back(now)
    @all_retry_starts = proof_only(@all_retry_starts + [now])
    @retries_under_way += 1
    @was_last_a_retry = true
    retry = @retries.remove(0)
    skip_removed(edit @first_tries, edit @retries, @removed)
    return Attempt { check: retry.check, is_first: false }
  }

  check = try @first_tries.pop_front()
  skip_removed(edit @first_tries, edit @retries, @removed)
  @first_tries_under_way += 1
  @was_last_a_retry = false
  Attempt { check }
}

pub fn Schedule.finish(edit self, attempt: Attempt) {
  claim (
    old @first_tries_under_way - @first_tries_under_way,
    old @retries_under_way - @retries_under_way,
  ) == if attempt.is_first { (1, 0) } else { (0, 1) }

  if attempt.is_first { @first_tries_under_way -= 1 } else { @retries_under_way -= 1 }
}

// When the oldest retry may start. It's none if there isn't one, or if a call has to finish first.
pub fn Schedule.next_retry_at(self) -> MonotonicTime? {
  if @is_full() or @retries_under_way >= @max_calls.ceil_div(2) { return none }

  due = (try @retries.first()).due
  if @retry_starts.size < @max_calls { due } else { max(due, @retry_starts[0] + rate_period) }
}

fn Schedule.is_full(self) -> Bool { @first_tries_under_way + @retries_under_way >= @max_calls }

proof fn filter_twice<T: Exact>(
  items: [T],
  first: fn(T) -> Bool,
  second: fn(T) -> Bool,
  both: fn(T) -> Bool,
) {
  require every item in items { both(item) == (first(item) and second(item)) }

  claim identical(items.filter(first).filter(second), items.filter(both))

  if items.size > 0 { filter_twice(items[..items.size - 1], first, second, both) }
}
