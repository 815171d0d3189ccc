// Decides what to log, announce and ask for each thing that reaches the worker.
import json
import ./bidding { Bid }
import ./house { Arrival, Event, House, Instruction, Question, Verdict, has_answer }
import ./messages { SentBid, id_in, read_message }
import ./notices { Answered, Delayed, Invalid, Notice }
import ./orders { Decision, LotOrder, Lowering, Order, SaleOrder }
import ./schedule { Attempt, CheckId }

// Time passes here only by ticks, which wait in the same queue as the bids. So a lot can't close
// ahead of a bid that has been stamped, however far behind the worker is.
pub type Input =
  | line(Line)
  | tick(Moment)
  | verdict(CheckId, Bool)
  | no_verdict(CheckId, Text)
  | paused_since(Moment)

// A line of standard input, and when it was read.
pub data Line { number: Int, text: List<u8>, at: Moment }

// What some inputs led to. The events have to be saved before any of the notices is printed.
// `dropped` has the checks that have ended without a reply, whose attempts are no longer wanted.
pub data Work {
  events: List<Event> = [],
  notices: List<Notice> = [],
  attempts: List<Attempt> = [],
  dropped: Set<CheckId> = Set(),
}

// The numbers of the bids that share a check. The first `delayed_count` have seen a try fail.
data Check { serial: Int, numbers: List<Int> = [], delayed_count: Size = 0 }

// Each check has one attempt out at a time, and stays open for as long as a bid is waiting for it.
type OpenChecks { open: Map<Question, Check> = Map(), started_count: Int = 0 }

fn OpenChecks.is_open(self, id: CheckId) -> Bool { @open.get(id.question)?.serial == id.serial }

fn OpenChecks.id_for(self, question: Question) -> CheckId? {
  CheckId { question, serial: (try @open.get(question)).serial }
}

pub type Clerk { pub readonly house: House, checks: OpenChecks }
  claim every _, check in @checks.open { check.serial <= @checks.started_count }

  // Every bid that's waiting for a verdict is in the check of its own bidder and lot.
  claim every question: Question, number: Int {
    if @house.awaits(question, number) {
      @checks.open.get(question) is some(check) and check.numbers.has(number)
    }
  }

  // No check is open unless a bid is waiting for it.
  claim every question: Question {
    if @checks.open.has(question) {
      any number: Int { @house.awaits(question, number) }
    }
  }

// Takes over a sale, and starts the checks for the bids that are waiting in it.
pub fn Work.take_over(edit self, take house: House) -> Clerk {
  claim identical(result.house, old house)
  claim every id: CheckId {
    @attempt_count(id) - (old self).attempt_count(id)
      == if result.checks.is_open(id) { 1 } else { 0 }
  }

  var checks = OpenChecks {}
  waiting = house.questions()
  for i, (question, number) in waiting {
    invariant every bid in waiting[..i] {
      checks.open.get(bid.0) is some(check) and check.numbers.has(bid.1)
    }

    @join_check(edit checks, question, number)
  }

  Clerk { house, checks }
}

pub fn Work.handle(edit self, edit clerk: Clerk, input: Input) {
  // Events are only ever added, and each is what this input stands for.
  claim (old @events).is_prefix_of(@events) and every i in (old @events).size..@events.size {
    stands_for(input, @events[i], old clerk.house)
  }

  // A bid for a lot in the sale is recorded once, just as it was sent, unless its name is too long.
  // So is an order, and no other line is.
  claim if input is :line(line) {
    if bid_in(line) is some(sent)
        and (old clerk.house).has_lot(sent.lot)
        and sent.bidder.size <= 1000 {
      @events.size == (old @events).size + 1
        and @events.last() is some(:arrived(Arrival { lot, bid }))
        and (bid.id, lot, bid.bidder, bid.max) == (sent.id, sent.lot, sent.bidder, sent.max)
    } else if bid_in(line) is none
        and order_in(line) is some(sent)
        and is_for(old clerk.house, sent) {
      @has_obeyed(old self, sent, old clerk, clerk)
    } else {
      @events == old @events
    }
  }

  // No verdict that a bid is waiting for is dropped, and nor is any closing that's due.
  claim if input is :verdict(id, _) and (old clerk.checks).is_open(id) {
    every number: Int { not clerk.house.awaits(id.question, number) }
  }

  claim if input is :tick(time) {
    @events == old @events + (old clerk.house).closings((old clerk.house).time_at(time))
  }

  // Only an unfinished sale begins with a pause.
  claim if input is :paused_since(_) {
    @events.size == (old @events).size + if (old clerk.house).is_over() { 0 } else { 1 }
  }

  // A check goes on exactly if a bid is still waiting for it.
  claim every id: CheckId {
    if (old clerk.checks).is_open(id) {
      clerk.checks.is_open(id) == any number: Int { clerk.house.awaits(id.question, number) }
    }
  }

  // It gets one attempt as it starts, and one for each reply that it outlasts, so it always has
  // exactly one out.
  claim every id: CheckId {
    is_still_out = (old clerk.checks).is_open(id) and not input.replies_to(id)
    @attempt_count(id) - (old self).attempt_count(id)
      == if clerk.checks.is_open(id) and not is_still_out { 1 } else { 0 }
  }

  // An attempt is dropped exactly when its check ends while it's still out.
  claim every id: CheckId {
    has_ended = clerk.checks.has_ended(id, old clerk.checks)
    @dropped.has(id) == ((old @dropped).has(id) or (has_ended and not input.replies_to(id)))
  }

  // A check that has ended never opens again, and a reply to it changes nothing.
  claim clerk.checks.started_count >= old clerk.checks.started_count
  claim every id: CheckId {
    if not (old clerk.checks).is_open(id) {
      (id.serial > old clerk.checks.started_count or not clerk.checks.is_open(id))
        and if input.replies_to(id) { identical(clerk, old clerk) and self == old self }
    }
  }

  match input {
    :line(line) => @handle_line(edit clerk, line)
    :tick(time) => for closing in clerk.house.closings(clerk.house.time_at(time)) {
      @record(edit clerk.house, closing)
    }
    :verdict(id, is_approved) => if clerk.checks.is_open(id) {
      @end_check(edit clerk, id.question, is_approved)
    }
    :no_verdict(id, reason) => if clerk.checks.is_open(id) { @retry_check(edit clerk, id, reason) }
    :paused_since(time) => if not clerk.house.is_over() {
      @obey(edit clerk, :pause(SaleOrder { id: "start" }), time)
    }
  }
}

// Only a tick closes a lot, and at its own time. A bid or an order keeps the time that it was read.
// A verdict only reaches the bidder and the lot that were asked about or decided, and a failed try
// is never taken for one.
spec fn stands_for(input: Input, event: Event, house: House) -> Bool {
  match input {
    :line(line) => if event is :arrived(arrival) {
      arrival.bid.at == house.time_at(line.at)
    } else {
      order_in(line) is some(order) and carries_out(order, line.at, event, house)
    }
    :tick(time) => event is :closed(closing) and closing.at == house.time_at(time)
    :verdict(CheckId { question, .. }, is_approved) => event is :checked(verdict)
      and (verdict.lot, verdict.is_approved) == (question.lot, is_approved)
      and house.awaits(question, verdict.number)
    :no_verdict(_, _) => false
    :paused_since(time) => event is :ordered(Instruction { order: :pause(order), at, .. })
      and (order.id, at) == ("start", house.time_at(time))
  }
}

spec fn carries_out(order: Order, time: Moment, event: Event, house: House) -> Bool {
  match event {
    :ordered(given) => given.order == order and given.at == house.time_at(time)
    :checked(verdict) => order is :decide(Decision { lot, bidder, approved, .. })
      and (verdict.lot, verdict.is_approved) == (lot, approved)
      and house.awaits(Question { lot, bidder }, verdict.number)
    :arrived(_) | :closed(_) => false
  }
}

// None has started, though some may have ended.
spec fn OpenChecks.are_among(self, earlier: OpenChecks) -> Bool {
  @started_count == earlier.started_count and every question: Question {
    if @open.get(question) is some(check) { earlier.open.get(question)?.serial == check.serial }
  }
}

spec fn OpenChecks.has_ended(self, id: CheckId, earlier: OpenChecks) -> Bool {
  earlier.is_open(id) and not @is_open(id)
}

spec fn OpenChecks.is_awaited(self, question: Question, house: House) -> Bool {
  @open.get(question) is some(check)
    and any number in check.numbers { house.awaits(question, number) }
}

spec fn Input.replies_to(self, id: CheckId) -> Bool {
  self is :verdict(asked, _) | :no_verdict(asked, _) and asked == id
}

// The order is recorded first. Only a `decide` that's awaited adds more, and leaves no bid of its
// own waiting.
spec fn Work.has_obeyed(self, earlier: Work, order: Order, was: Clerk, now: Clerk) -> Bool {
  some(:ordered(given)) = @events.get(earlier.events.size) else return false
  rest = @events[earlier.events.size + 1..]
  given.order == order
    and if order is :decide(Decision { lot, bidder, .. }) {
      question = Question { lot, bidder }
      given.is_awaited == (any number: Int { was.house.awaits(question, number) })
        and (every event in rest { event is :checked(_) })
        and every number: Int { not now.house.awaits(question, number) }
    } else {
      rest.size == 0
    }
}

spec fn Work.attempt_count(self, id: CheckId) -> Int {
  @attempts.count(attempt => attempt.check == id)
}

spec fn bid_in(line: Line) -> SentBid? {
  json.decode_strict<SentBid>(line.text) catch _ { none }
}

spec fn order_in(line: Line) -> Order? {
  json.decode_strict<Order>(line.text) catch _ { none }
}

spec fn is_for(house: House, order: Order) -> Bool {
  if order is :decide(Decision { lot, .. })
      | :withdraw(LotOrder { lot, .. })
      | :lower_reserve(Lowering { lot, .. }) {
    house.has_lot(lot)
  }
}

fn Work.handle_line(edit self, edit clerk: Clerk, line: Line) {
  match read_message(line.text, clerk.house) {
    :bid(sent) => @receive(edit clerk, sent, line.at)
    :order(order) => @obey(edit clerk, order, line.at)
    :invalid(reason) =>
      @notices.push(:invalid(Invalid { id: id_in(line.text), line: line.number, reason }))
    :blank => {}
  }
}

fn Work.receive(edit self, edit clerk: Clerk, take sent: SentBid, time: Moment) {
  SentBid { id, lot, bidder, max } = take sent
  bid = Bid { id, bidder, max, at: clerk.house.time_at(time) }
  @record(edit clerk.house, :arrived(Arrival { lot, bid }))
  if clerk.house.newest_number(lot) is some(number) {
    prove clerk.house.awaits(Question { lot, bidder }, number)
    @join_check(edit clerk.checks, Question { lot, bidder }, number)
  }
}

fn Work.obey(edit self, edit clerk: Clerk, order: Order, time: Moment) {
  claim @has_obeyed(old self, order, old clerk, clerk)
  claim (old @events).is_prefix_of(@events) and every i in (old @events).size..@events.size {
    carries_out(order, time, @events[i], old clerk.house)
  }

  claim @attempts == old @attempts
  claim clerk.checks.are_among(old clerk.checks)
  claim order is :decide(_) or identical(clerk.checks, old clerk.checks)
  claim every id: CheckId {
    @dropped.has(id) == ((old @dropped).has(id) or clerk.checks.has_ended(id, old clerk.checks))
  }

  given = Instruction { order, at: clerk.house.time_at(time) }
  :decide(decision) = order else return @record(edit clerk.house, :ordered(given))

  awaited = clerk.checks.id_for(Question { lot: decision.lot, bidder: decision.bidder })
  @record(edit clerk.house, :ordered(Instruction { ..given, is_awaited: awaited is not none }))
  if awaited is some(id) {
    @end_check(edit clerk, id.question, decision.approved)
    @dropped.add(id)
  }
}

fn Work.join_check(edit self, edit checks: OpenChecks, question: Question, number: Int) {
  if edit checks.open.get(question) is some(check) { return check.numbers.push(number) }

  checks.started_count += 1
  serial = checks.started_count
  checks.open[question] = Check { serial, numbers: [number] }
  @attempts.push(Attempt { check: CheckId { question, serial } })
}

// The log gets a verdict for each bid. Those can show that the bids behind them are late, which
// ends their checks too.
fn Work.end_check(edit self, edit clerk: Clerk, question: Question, is_approved: Bool) {
  claim @attempts == old @attempts and clerk.checks.are_among(old clerk.checks)
  claim every id: CheckId {
    has_ended = clerk.checks.has_ended(id, old clerk.checks)
    @dropped.has(id) == ((old @dropped).has(id) or (has_ended and id.question != question))
  }

  claim every number: Int { not clerk.house.awaits(question, number) }
  claim (old @events).is_prefix_of(@events) and every i in (old @events).size..@events.size {
    @events[i] is :checked(verdict)
      and (verdict.lot, verdict.is_approved) == (question.lot, is_approved)
      and (old clerk.house).awaits(question, verdict.number)
  }

  check = clerk.checks.open.swap_remove(question) else return
  told_count = @notices.size
  for i, number in check.numbers {
    invariant every other: Question, n: Int {
      if clerk.house.awaits(other, n) {
        (old clerk.house).awaits(other, n) and not (other == question and check.numbers[..i].has(n))
      }
    }

    invariant every other: Question, n: Int {
      if (old clerk.house).awaits(other, n) and other != question {
        clerk.house.awaits(other, n) or has_answer(@notices[told_count..], other)
      }
    }

    // A bid that turned out to be late was answered without waiting for its check.
    if clerk.house.waiting_bid(question, number) is none { continue }
    @record(edit clerk.house, :checked(Verdict { lot: question.lot, number, is_approved }))
  }

  @dropped.add_all(clerk.checks.end_unawaited(clerk.house, @notices[told_count..]))
}

// Ends the checks whose last waiting bid got one of these notices, and returns them.
fn OpenChecks.end_unawaited(edit self, house: House, told: [Notice]) -> Set<CheckId> {
  claim @started_count == old @started_count
  claim every id: CheckId { result.has(id) == @has_ended(id, old self) }
  claim every question: Question {
    is_over = has_answer(told, question) and not (old self).is_awaited(question, house)
    @open.get(question) == if is_over { none } else { (old @open).get(question) }
  }

  var ended = Set<CheckId>()
  for i, notice in told {
    invariant every id: CheckId { ended.has(id) == @has_ended(id, old self) }
    invariant every question: Question {
      is_over = has_answer(told[..i], question) and not (old self).is_awaited(question, house)
      @open.get(question) == if is_over { none } else { (old @open).get(question) }
    }

    :answer(Answered { lot, bidder, .. }) = notice else continue
    question = Question { lot, bidder }
    check = @open.get(question) else continue
    if check.numbers.all(number => house.waiting_bid(question, number) is none) {
      ended.add(CheckId { question, serial: check.serial })
      @open.swap_remove(question)
    }
  }

  ended
}

fn Work.retry_check(edit self, edit clerk: Clerk, id: CheckId, reason: Str) {
  require clerk.checks.is_open(id)

  claim @events == old @events and clerk.checks.started_count == old clerk.checks.started_count
  claim identical(@dropped, old @dropped)
  claim every other: CheckId {
    clerk.checks.is_open(other) == (old clerk.checks).is_open(other)
  }

  claim @attempts == old @attempts + [Attempt { check: id, is_first: false }]

  question = id.question
  edit check = clerk.checks.open.get(question) else panic("the check is open")
  for number in check.numbers[check.delayed_count..] {
    bid = clerk.house.waiting_bid(question, number) else continue
    @notices.push(:delayed(Delayed { id: bid.id, lot: question.lot, number, reason }))
  }

  check.delayed_count = check.numbers.size
  @attempts.push(Attempt { check: id, is_first: false })
}

fn Work.record(edit self, edit house: House, take event: Event) {
  claim @events == old @events + [old event] and @attempts == old @attempts
  claim identical(@dropped, old @dropped)

  told = house.apply(event) catch misfit {
    panic("the clerk made an event in which {misfit.message}")
  }

  @notices.append(told)
  @events.push(event)
}
