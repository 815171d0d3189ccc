// The checks that are open, and the bids that share each one.
import ./house { House, Question, has_answer }
import ./notices { Answered, Notice }

// A question can be asked again, so `serial` tells its checks apart within a run.
pub data CheckId { question: Question, serial: Int }

// The numbers of the bids that share a check. The first `delayed_count` have seen a try fail.
pub data Check { serial: Int, numbers: List<Int> = [], delayed_count: Size = 0 }

pub type OpenChecks {
  pub readonly open: Map<Question, Check> = Map(),
  pub readonly started_count: Int = 0,
}
  claim every _, check in @open { check.serial <= @started_count }

pub fn OpenChecks.new() -> OpenChecks { OpenChecks {} }

pub fn OpenChecks.is_open(self, id: CheckId) -> Bool { @open.get(id.question)?.serial == id.serial }

pub fn OpenChecks.id_for(self, question: Question) -> CheckId? {
  CheckId { question, serial: (try @open.get(question)).serial }
}

// Adds a bid to the question's check. If it had to start one, it returns that.
pub fn OpenChecks.join(edit self, question: Question, number: Int) -> CheckId? {
  if edit @open.get(question) is some(check) {
    check.numbers.push(number)
    return none
  }

  @started_count += 1
  serial = @started_count
  @open[question] = Check { serial, numbers: [number] }
  CheckId { question, serial }
}

// Returns the numbers of the check's bids that hadn't yet seen a try fail.
pub fn OpenChecks.mark_delayed(edit self, id: CheckId) -> List<Int> {
  edit check = @open.get(id.question) else panic("the check is open")
  numbers = copy check.numbers[check.delayed_count..]
  check.delayed_count = check.numbers.size
  numbers
}

// Returns the numbers of the check's bids.
pub fn OpenChecks.end(edit self, id: CheckId) -> List<Int> {
  check = @open.swap_remove(id.question) else panic("the check is open")
  check.numbers
}

pub fn OpenChecks.end_all(edit self, ids: Set<CheckId>) {
  proved require every id in ids { @is_open(id) }

  claim @started_count == old @started_count
  claim every question: Question {
    is_listed = (old self).id_for(question) is some(id) and ids.has(id)
    @open.get(question) == if is_listed { none } else { (old @open).get(question) }
  }

  for id in ids {
    invariant every question: Question {
      is_done = (old self).id_for(question) is some(was) and ids.has(was) and not _rest.has(was)
      @open.get(question) == if is_done { none } else { (old @open).get(question) }
    }

    _ = @end(id)
  }
}

// The checks whose last waiting bid got one of these notices.
pub fn OpenChecks.unawaited(self, house: House, told: [Notice]) -> Set<CheckId> {
  claim every id: CheckId { result.has(id) == @is_unawaited(id, house, told) }

  var found = Set<CheckId>()
  for i, notice in told {
    invariant every id: CheckId { found.has(id) == @is_unawaited(id, house, told[..i]) }

    :answer(Answered { lot, bidder, .. }) = notice else continue
    question = Question { lot, bidder }
    check = @open.get(question) else continue
    id = CheckId { question, serial: check.serial }
    if found.has(id) { continue }  // Or each of a check's answers would go through all its bids.
    if check.numbers.all(number => house.waiting_bid(id.question, number) is none) { found.add(id) }
  }

  found
}

// ## Spec functions

// None has started, though some may have ended.
pub spec fn OpenChecks.are_among(self, earlier: OpenChecks) -> Bool {
  @started_count == earlier.started_count and every question: Question {
    if @open.get(question) is some(check) { earlier.open.get(question)?.serial == check.serial }
  }
}

pub spec fn OpenChecks.has_ended(self, id: CheckId, earlier: OpenChecks) -> Bool {
  earlier.is_open(id) and not @is_open(id)
}

spec fn OpenChecks.is_unawaited(self, id: CheckId, house: House, told: [Notice]) -> Bool {
  check = @open.get(id.question) else return false
  check.serial == id.serial
    and has_answer(told, id.question)
    and every number in check.numbers { not house.awaits(id.question, number) }
}
