// Decides when each call to the approval service starts, so that failed checks neither crowd out
// new ones nor flood the service. It reads no clock.
import ./house { Question }

const retry_pause = 1s
const rate_period = 1s

pub data Attempt { question: Question, is_first: Bool = true }

data Retry { question: Question, due: MonotonicTime }

pub type Schedule {
  max_calls: Int,
  first_tries: Deque<Question> = Deque(),
  retries: Deque<Retry> = Deque(),
  first_tries_under_way: Size = 0,
  retries_under_way: Size = 0,
  retry_starts: Deque<MonotonicTime> = Deque(),  // of the latest `max_calls` retries
  was_last_a_retry: Bool = false,
}

pub fn Schedule.new(max_calls: Int) -> Schedule {
  require max_calls >= 1

  Schedule { max_calls }
}

pub fn Schedule.add(edit self, take attempt: Attempt, now: MonotonicTime) {
  Attempt { question, is_first } = take attempt
  if is_first {
    @first_tries.push_back(question)
  } else {
    @retries.push_back(Retry { question, due: now + retry_pause })
  }
}

// Returns an attempt that may start now, which is then under way until `finish`. While both kinds
// may start, they take turns.
pub fn Schedule.start(edit self, now: MonotonicTime) -> Attempt? {
  if @is_full() { return none }

  may_retry = @next_retry_at() is some(time) and time <= now
  if may_retry and (@first_tries.is_empty() or not @was_last_a_retry) {
    if @retry_starts.size == @max_calls { @retry_starts.remove(0) }
    @retry_starts.push_back(now)
    @retries_under_way += 1
    @was_last_a_retry = true
    return Attempt { question: @retries.remove(0).question, is_first: false }
  }

  question = try @first_tries.pop_front()
  @first_tries_under_way += 1
  @was_last_a_retry = false
  Attempt { question }
}

pub fn Schedule.finish(edit self, attempt: Attempt) {
  if attempt.is_first { @first_tries_under_way -= 1 } else { @retries_under_way -= 1 }
}

// When the oldest retry may start. It's none if there isn't one, or if a call has to finish first.
pub fn Schedule.next_retry_at(self) -> MonotonicTime? {
  if @is_full() or @retries_under_way >= @max_calls.ceil_div(2) { return none }

  due = (try @retries.first()).due
  if @retry_starts.size < @max_calls { due } else { max(due, @retry_starts[0] + rate_period) }
}

fn Schedule.is_full(self) -> Bool { @first_tries_under_way + @retries_under_way >= @max_calls }
