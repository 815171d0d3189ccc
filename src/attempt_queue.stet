// Attempts that are waiting to start, oldest first.
import ./checks { CheckId }

pub data Queued { check: CheckId, due: MonotonicTime }

// Searching for an attempt would take as long as the backlog, so one that's `removed` stays in its
// place until it reaches the front, or there are enough to be worth a sweep.
pub type AttemptQueue { queued: Deque<Queued> = Deque(), removed: Set<CheckId> = Set() }
  claim if @queued.first() is some(front) { not @removed.has(front.check) }

pub fn AttemptQueue.new() -> AttemptQueue { AttemptQueue {} }

pub fn AttemptQueue.is_empty(self) -> Bool {
  claim result == (@waiting().size == 0)

  @queued.is_empty()
}

pub fn AttemptQueue.first_due(self) -> MonotonicTime? {
  claim result == @waiting().first()?.due

  @queued.first()?.due
}

pub fn AttemptQueue.push(edit self, take attempt: Queued) {
  claim @waiting() == (old self).waiting() + [old attempt]

  if @removed.has(attempt.check) { @sweep() }  // A removal doesn't reach a later attempt.
  @queued.push_back(attempt)
}

pub fn AttemptQueue.pop(edit self) -> Queued {
  require not @is_empty()

  claim (old self).waiting() == [result] + @waiting()

  front = @queued.remove(0)
  skip_removed(edit @queued, @removed)
  front
}

pub fn AttemptQueue.remove(edit self, unwanted: Set<CheckId>) {
  claim @waiting() == without((old self).waiting(), unwanted)

  if @queued.is_empty() { return }

  spec earlier = @removed
  @removed.add_all(unwanted)
  proof removals_add_up(@queued.items(), earlier, unwanted, @removed)
  skip_removed(edit @queued, @removed)
  if @removed.size > @queued.size { @sweep() }
}

fn AttemptQueue.sweep(edit self) {
  claim @waiting() == (old self).waiting() and @removed.size == 0

  removed = replace(edit @removed, Set())
  @queued.retain(attempt => not removed.has(attempt.check))
}

fn skip_removed(edit queued: Deque<Queued>, removed: Set<CheckId>) {
  claim without(queued.items(), removed) == without((old queued).items(), removed)

  while queued.first() is some(front) and removed.has(front.check) { queued.pop_front() }
}

// ## Spec functions and proofs

pub spec fn AttemptQueue.waiting(self) -> [Queued] { without(@queued.items(), @removed) }

pub spec fn without(attempts: [Queued], checks: Set<CheckId>) -> [Queued] {
  attempts.filter(attempt => not checks.has(attempt.check))
}

// `remove` adds to one set, but its claim takes the new checks out of what the earlier ones left.
// It takes induction to show that those come to the same.
proof fn removals_add_up(
  attempts: [Queued],
  earlier: Set<CheckId>,
  later: Set<CheckId>,
  both: Set<CheckId>,
) {
  require every check: CheckId { both.has(check) == (earlier.has(check) or later.has(check)) }

  claim without(without(attempts, earlier), later) == without(attempts, both)

  if attempts.size > 0 {
    removals_add_up(attempts[..attempts.size - 1], earlier, later, both)
  }
}
