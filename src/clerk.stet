// Decides what to log, announce and ask for each thing that reaches the worker.
import json
import ./bidding { Bid }
import ./checks { CheckId, OpenChecks }
import ./house { Arrival, Event, House, Instruction, Question, Verdict, has_answer }
import ./messages { SentBid, id_in, read_message }
import ./notices { Delayed, Invalid, Notice }
import ./orders { Decision, LotOrder, Lowering, Order, SaleOrder }
import ./schedule { Attempt }

part specs/clerk

// Time passes here only by ticks, which wait in the same queue as the bids. So a lot can't close
// ahead of a bid that has been stamped, however far behind the worker is.
pub type Input =
  | line(Line)
  | tick(Moment)
  | verdict(CheckId, Bool)
  | no_verdict(CheckId, Text)
  | paused_since(Moment)

// A line of standard input, and when it was read.
pub data Line { number: Int, text: List<u8>, at: Moment }

// What some inputs led to. The events have to be saved before any of the notices is printed.
// `dropped` has the checks that have ended without a reply, whose attempts are no longer wanted.
pub data Work {
  events: List<Event> = [],
  notices: List<Notice> = [],
  attempts: List<Attempt> = [],
  dropped: Set<CheckId> = Set(),
}

// Each check has one attempt out at a time, and stays open for as long as a bid is waiting for it.
pub type Clerk { pub readonly house: House, checks: OpenChecks }
  // Every bid that's waiting for a verdict is in the check of its own bidder and lot.
  claim every question: Question, number: Int {
    if @house.awaits(question, number) {
      @checks.open.get(question) is some(check) and check.numbers.has(number)
    }
  }

  // No check is open unless a bid is waiting for it.
  claim every question: Question {
    if @checks.open.has(question) {
      any number: Int { @house.awaits(question, number) }
    }
  }

// Takes over a sale, and starts the checks for the bids that are waiting in it.
pub fn Work.take_over(edit self, take house: House) -> Clerk {
  claim identical(result.house, old house)
  claim every id: CheckId {
    @attempt_count(id) - (old self).attempt_count(id)
      == if result.checks.is_open(id) { 1 } else { 0 }
  }

  var checks = OpenChecks()
  waiting = house.questions()
  for i, (question, number) in waiting {
    invariant every bid in waiting[..i] {
      checks.open.get(bid.0) is some(check) and check.numbers.has(bid.1)
    }

    @join_check(edit checks, question, number)
  }

  Clerk { house, checks }
}

pub fn Work.handle(edit self, edit clerk: Clerk, input: Input) {
  // Events are only ever added, and each is what this input stands for.
  claim (old @events).is_prefix_of(@events) and every i in (old @events).size..@events.size {
    stands_for(input, @events[i], old clerk.house)
  }

  // A bid for a lot in the sale is recorded once, just as it was sent, unless its name is too long.
  // So is an order, and no other line is.
  claim if input is :line(line) {
    if bid_in(line) is some(sent)
        and (old clerk.house).has_lot(sent.lot)
        and sent.bidder.size <= 1000 {
      @events.size == (old @events).size + 1
        and @events.last() is some(:arrived(Arrival { lot, bid }))
        and (bid.id, lot, bid.bidder, bid.max) == (sent.id, sent.lot, sent.bidder, sent.max)
    } else if bid_in(line) is none
        and order_in(line) is some(sent)
        and is_for(old clerk.house, sent) {
      @has_obeyed(old self, sent, old clerk, clerk)
    } else {
      @events == old @events
    }
  }

  // No verdict that a bid is waiting for is dropped, and nor is any closing that's due.
  claim if input is :verdict(id, _) and (old clerk.checks).is_open(id) {
    every number: Int { not clerk.house.awaits(id.question, number) }
  }

  claim if input is :tick(time) {
    @events == old @events + (old clerk.house).closings((old clerk.house).time_at(time))
  }

  // Only an unfinished sale begins with a pause.
  claim if input is :paused_since(_) {
    @events.size == (old @events).size + if (old clerk.house).is_over() { 0 } else { 1 }
  }

  // A check goes on exactly if a bid is still waiting for it.
  claim every id: CheckId {
    if (old clerk.checks).is_open(id) {
      clerk.checks.is_open(id) == any number: Int { clerk.house.awaits(id.question, number) }
    }
  }

  // It gets one attempt as it starts, and one for each reply that it outlasts, so it always has
  // exactly one out.
  claim every id: CheckId {
    is_still_out = (old clerk.checks).is_open(id) and not input.replies_to(id)
    @attempt_count(id) - (old self).attempt_count(id)
      == if clerk.checks.is_open(id) and not is_still_out { 1 } else { 0 }
  }

  // An attempt is dropped exactly when its check ends while it's still out.
  claim every id: CheckId {
    has_ended = clerk.checks.has_ended(id, old clerk.checks)
    @dropped.has(id) == ((old @dropped).has(id) or (has_ended and not input.replies_to(id)))
  }

  // A check that has ended never opens again, and a reply to it changes nothing.
  claim clerk.checks.started_count >= old clerk.checks.started_count
  claim every id: CheckId {
    if not (old clerk.checks).is_open(id) {
      (id.serial > old clerk.checks.started_count or not clerk.checks.is_open(id))
        and if input.replies_to(id) { identical(clerk, old clerk) and self == old self }
    }
  }

  match input {
    :line(line) => @handle_line(edit clerk, line)
    :tick(time) => for closing in clerk.house.closings(clerk.house.time_at(time)) {
      @record(edit clerk.house, closing)
    }
    :verdict(id, is_approved) => if clerk.checks.is_open(id) {
      @end_check(edit clerk, id, is_approved, :service)
    }
    :no_verdict(id, reason) => if clerk.checks.is_open(id) { @retry_check(edit clerk, id, reason) }
    :paused_since(time) => if not clerk.house.is_over() {
      @obey(edit clerk, :pause(SaleOrder { id: "start" }), time)
    }
  }
}

fn Work.handle_line(edit self, edit clerk: Clerk, line: Line) {
  match read_message(line.text, clerk.house) {
    :bid(sent) => @receive(edit clerk, sent, line.at)
    :order(order) => @obey(edit clerk, order, line.at)
    :invalid(reason) =>
      @notices.push(:invalid(Invalid { id: id_in(line.text), line: line.number, reason }))
    :blank => {}
  }
}

fn Work.receive(edit self, edit clerk: Clerk, take sent: SentBid, time: Moment) {
  SentBid { id, lot, bidder, max } = take sent
  bid = Bid { id, bidder, max, at: clerk.house.time_at(time) }
  @record(edit clerk.house, :arrived(Arrival { lot, bid }))
  if clerk.house.newest_number(lot) is some(number) {
    prove clerk.house.awaits(Question { lot, bidder }, number)
    @join_check(edit clerk.checks, Question { lot, bidder }, number)
  }
}

fn Work.obey(edit self, edit clerk: Clerk, order: Order, time: Moment) {
  claim @has_obeyed(old self, order, old clerk, clerk)
  claim (old @events).is_prefix_of(@events) and every i in (old @events).size..@events.size {
    carries_out(order, time, @events[i], old clerk.house)
  }

  claim @attempts == old @attempts
  claim clerk.checks.are_among(old clerk.checks)
  claim order is :decide(_) or identical(clerk.checks, old clerk.checks)
  claim every id: CheckId {
    @dropped.has(id) == ((old @dropped).has(id) or clerk.checks.has_ended(id, old clerk.checks))
  }

  given = Instruction { order, at: clerk.house.time_at(time) }
  :decide(decision) = order else return @record(edit clerk.house, :ordered(given))

  awaited = clerk.checks.id_for(Question { lot: decision.lot, bidder: decision.bidder })
  @record(edit clerk.house, :ordered(Instruction { ..given, is_awaited: awaited is not none }))
  if awaited is some(id) { @end_check(edit clerk, id, decision.approved, :staff) }
}

fn Work.join_check(edit self, edit checks: OpenChecks, question: Question, number: Int) {
  if checks.join(question, number) is some(check) { @attempts.push(Attempt { check }) }
}

// Who gave a verdict.
type Judge = service | staff

// No check ends, and no attempt is dropped, anywhere else.
fn Work.end_check(edit self, edit clerk: Clerk, id: CheckId, is_approved: Bool, judge: Judge) {
  proved require clerk.checks.is_open(id)

  claim @attempts == old @attempts and clerk.checks.are_among(old clerk.checks)
  claim every other: CheckId {
    has_ended = clerk.checks.has_ended(other, old clerk.checks)
    has_reply = other == id and judge is :service
    @dropped.has(other) == ((old @dropped).has(other) or (has_ended and not has_reply))
  }

  claim every number: Int { not clerk.house.awaits(id.question, number) }
  claim (old @events).is_prefix_of(@events) and every i in (old @events).size..@events.size {
    is_verdict(@events[i], id.question, is_approved, old clerk.house)
  }

  // The service's verdict is the reply to the check's attempt. With staff's, that's still out.
  numbers = clerk.checks.end(id)
  if judge is :staff { @dropped.add(id) }

  told_count = @notices.size
  @record_verdicts(edit clerk.house, id.question, numbers, is_approved)

  // Those can show that the bids behind them are late, which ends their checks too.
  unawaited = clerk.checks.unawaited(clerk.house, @notices[told_count..])
  clerk.checks.end_all(unawaited)
  @dropped.add_all(unawaited)
}

// The log gets a verdict for each bid.
fn Work.record_verdicts(
  edit self,
  edit house: House,
  question: Question,
  numbers: [Int],
  is_approved: Bool,
) {
  claim @attempts == old @attempts and identical(@dropped, old @dropped)
  claim (old @events).is_prefix_of(@events) and every i in (old @events).size..@events.size {
    is_verdict(@events[i], question, is_approved, old house)
  }

  // These bids stop waiting, and anyone else's only does if it's answered.
  spec told_count = old @notices.size
  claim @notices.size >= told_count
  claim every other: Question, n: Int {
    if house.awaits(other, n) {
      (old house).awaits(other, n) and not (other == question and numbers.has(n))
    } else if (old house).awaits(other, n) and other != question {
      has_answer(@notices[told_count..], other)
    }
  }

  for i, number in numbers {
    invariant every other: Question, n: Int {
      if house.awaits(other, n) {
        (old house).awaits(other, n) and not (other == question and numbers[..i].has(n))
      }
    }

    invariant every other: Question, n: Int {
      if (old house).awaits(other, n) and other != question {
        house.awaits(other, n) or has_answer(@notices[told_count..], other)
      }
    }

    // A bid that turned out to be late was answered without waiting for its check.
    if house.waiting_bid(question, number) is none { continue }
    @record(edit house, :checked(Verdict { lot: question.lot, number, is_approved }))
  }
}

fn Work.retry_check(edit self, edit clerk: Clerk, id: CheckId, reason: Str) {
  require clerk.checks.is_open(id)

  claim @events == old @events and clerk.checks.started_count == old clerk.checks.started_count
  claim identical(@dropped, old @dropped)
  claim every other: CheckId {
    clerk.checks.is_open(other) == (old clerk.checks).is_open(other)
  }

  claim @attempts == old @attempts + [Attempt { check: id, is_first: false }]

  question = id.question
  for number in clerk.checks.mark_delayed(id) {
    bid = clerk.house.waiting_bid(question, number) else continue
    @notices.push(:delayed(Delayed { id: bid.id, lot: question.lot, number, reason }))
  }

  @attempts.push(Attempt { check: id, is_first: false })
}

fn Work.record(edit self, edit house: House, take event: Event) {
  claim @events == old @events + [old event] and @attempts == old @attempts
  claim identical(@dropped, old @dropped)

  told = house.apply(event) catch misfit {
    panic("the clerk made an event in which {misfit.message}")
  }

  @notices.append(told)
  @events.push(event)
}
