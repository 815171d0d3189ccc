// The state of a whole sale. It only changes by `apply`, which reads no clock, so the same events
// always lead to the same notices, whether they're live or come from the log.
import json { Json }
import ./bidding { Bid, Outcome, Standing }
import ./countdown { Countdown }
import ./lot {
  Action, Ending, Entry, Lot, SettledOrder, LineOrder, after_orders, due_orders, with_order,
}
import ./notices {
  Answered, Effect, NoSale, Notice, OrderKind, Price, Received, Ruling, Sold, Withdrawn,
}
import ./orders { Decision, LotOrder, Lowering, Order, SaleOrder }
import ./sale { Amount, Listing, Name, Rules, Sale }

part specs/house, proofs/secrecy

pub type Event = arrived(Arrival) | checked(Verdict) | closed(Closing) | ordered(Instruction)

pub data Arrival { lot: Text, bid: Bid }
pub data Verdict { lot: Text, number: Int, is_approved: Bool }

// `is_awaited` says whether a `decide` found any bid waiting, which the clerk knows without
// searching the lot's line. Those bids' verdicts follow it, as events of their own.
pub data Instruction { order: Order, at: Moment, is_awaited: Bool = false }

// It holds the ending so that a replay which reaches another one is noticed.
pub data Closing { lot: Text, at: Moment, ending: Ending }

pub Event is Json { tag = :member("type") }
pub Instruction is Json { omits_defaults = true }

// Why an event can't follow the ones before it.
pub table Misfit | message: LogLine {
  unknown_lot    | "a lot isn't in the sale"
  out_of_order   | "the time goes backward"
  not_awaited    | "a verdict is for no bid that was waiting"
  not_due        | "a lot closes before it's due"
  other_ending   | "a lot's bids lead to another result than the one that was recorded"
}

// What the approval service is asked: whether this bidder may bid on this lot.
pub data Question { lot: Text, bidder: Text }

const before_any_stamp = Moment.epoch() - forever

// `latest` is the time of the last arrival, order or closing.
pub type House {
  lots: Map<Name, Lot>,
  open_count: Int,
  order_count: Int = 0,
  countdown: Countdown = Countdown(),
  latest: Moment = before_any_stamp,
}
  claim @countdown.is_current_at(@latest)
  claim every id, lot in @lots { lot.listing.id == id and lot.is_caught_up() }
  claim @open_count == @lots.values().count(lot => not lot.is_closed)

  // A bid that finds its lot closed is behind a withdrawal, or has a stamp that isn't in time.
  claim every _, lot in @lots {
    if lot.is_closed { lot.standing.is_late(@countdown.time_at(@latest)) }
  }

pub fn House.new(terms: Sale) -> House {
  // Every listed lot starts open, on its own terms, with no bids.
  claim every listing in terms.lots {
    result.lots.get(listing.id) is some(lot)
      and lot.listing == listing
      and lot.rules == terms.rules
      and lot.settled_count == 0
      and lot.line.size == 0
      and not lot.is_closed
      and lot.standing == Standing { reserve: listing.reserve, closes_at: listing.closes_at }
  }

  // It has had no orders, and its countdown is the clock.
  claim result.order_count == 0 and result.countdown == Countdown()

  rules = Frozen.of(terms.rules)
  lots = Map.of(terms.lots, listing => (listing.id, Lot(rules, listing)))
  House { lots, open_count: lots.size }
}

pub fn House.has_lot(self, id: Str) -> Bool { @lots.has(id) }

pub fn House.is_over(self) -> Bool {
  claim result == every _, lot in @lots { lot.is_closed }

  @open_count == 0
}

// The sale's time when the clock shows this. It stands still if the clock has been set back.
pub fn House.time_at(self, clock_time: Moment) -> Moment {
  claim result == if clock_time >= @latest { clock_time } else { @latest }

  max(clock_time, @latest)
}

// The bid with this number, if it's waiting for the answer to this question.
pub fn House.waiting_bid(self, question: Question, number: Int) -> read Bid? {
  claim (result is not none) == @awaits(question, number)

  bid = try @lots.get(question.lot)?.waiting_bid(number)
  if bid.bidder == question.bidder { bid } else { none }
}

// The number of the bid that has just arrived, or none if it was answered at once.
pub fn House.newest_number(self, lot: Str) -> Int? { @lots.get(lot)?.newest_number() }

// The question and the number of every bid that's waiting for a verdict, oldest first.
pub fn House.questions(self) -> List<(Question, Int)> {
  claim every question: Question, number: Int {
    if @awaits(question, number) { result.has((question, number)) }
  }

  claim every bid in result { @awaits(bid.0, bid.1) }

  var found = List<(Moment, Question, Int)>()
  for id, lot in @lots {
    invariant every question: Question, number: Int {
      if @awaits(question, number) and not _rest.has(question.lot) {
        any item in found { item.1 == question and item.2 == number }
      }
    }

    invariant every item in found { @awaits(item.1, item.2) }

    for (number, entry) in lot.unchecked() {
      found.push((entry.stamp, Question { lot: id, bidder: entry.bid.bidder }, number))
    }
  }

  found.sorted_by(((at, _, _)) => at).map(((_, question, number)) => (question, number))
}

// The events that would close each lot that's due.
pub fn House.closings(self, now: Moment) -> List<Event> {
  claim every event in result { event is :closed(closing) and closing.at == now }
  claim if now >= @latest {
    every event in result { @fits(event) }
  }

  // None is left open once its time has come and its bids are settled.
  claim every id, lot in @lots {
    if not lot.is_closed
        and @countdown.time_at(now) >= lot.standing.closes_at
        and lot.line.size == 0 {
      any event in result { event.lot() == id }
    }
  }

  time = @countdown.time_at(now)
  var events = List<Event>()
  for id, lot in @lots {
    if lot.is_due(time) {
      events.push(:closed(Closing { lot: id, at: now, ending: lot.ending() }))
    }
  }

  events
}

pub fn House.open_prices(self) -> List<Notice> {
  claim every notice in result {
    any _, lot in @lots {
      not lot.is_closed and notice == :price(due_price(lot, @countdown))
    }
  }

  claim every _, lot in @lots {
    lot.is_closed or result.has(:price(due_price(lot, @countdown)))
  }

  @lots.filter_map((_, lot) => if lot.is_closed {
    none
  } else {
    Notice.price(price_of(lot, @countdown))
  })
}

// Returns what there is to announce. An event that doesn't fit changes nothing.
pub fn House.apply(edit self, event: Event) -> List<Notice> {
  claim succeeds == (old self).fits(event)
  claim if fails { identical(self, old self) }

  // An event reaches its own lot, and no other.
  claim every id: Name {
    if id == event.lot() {
      @lots.has(id) == (old @lots).has(id)
    } else {
      identical(@lots.get(id), (old @lots).get(id))
    }
  }

  claim if succeeds and event.lot() is some(id) {
    (old @lots).get(id) is some(was)
      and @lots.get(id) is some(now)
      and leads_to(was, event, @order_count, @countdown, now, result)
      and @countdown == old @countdown
  }

  // Each order takes the next number, and nothing else takes one.
  claim if succeeds {
    @order_count == old @order_count + if event is :ordered(_) { 1 } else { 0 }
  }

  claim if succeeds and event is :ordered(given) { is_obeyed(old self, given, self, result) }

  // An order's own event leaves the same bids waiting.
  claim if event is :ordered(_) {
    every question: Question, number: Int {
      @awaits(question, number) == (old self).awaits(question, number)
    }
  }

  // A bid only stops waiting at a verdict: its own, or one that leads to its answer.
  claim every question: Question, number: Int {
    if succeeds and (old self).awaits(question, number) and not @awaits(question, number) {
      event is :checked(verdict)
        and ((question.lot, number) == (verdict.lot, verdict.number)
          or has_answer(result, question))
    }
  }

  // The sale's time never runs ahead of its events, which would make later bids late.
  claim if succeeds {
    @latest == match event {
      :arrived(arrival) => arrival.bid.at
      :checked(_) => old @latest
      :closed(closing) => closing.at
      :ordered(given) => given.at
    }
  }

  match event {
    :arrived(Arrival { lot: id, bid }) => {
      edit lot = @lots.get(id) else fail Misfit.unknown_lot
      if bid.at < @latest { fail Misfit.out_of_order }
      @latest = bid.at
      spec was = lot
      number = lot.receive(Bid { ..bid, at: @countdown.time_at(bid.at) }, bid.at)
      prove lot.line.items() == line_with(was, event, @countdown)
      told = settle(edit lot, @countdown)
      prove is_settlement(was, line_with(was, event, @countdown), @countdown, lot, told)
      [Notice.received(Received { id: bid.id, lot: id, number, at: bid.at })] + told
    }
    :checked(Verdict { lot: id, number, is_approved }) => {
      edit lot = @lots.get(id) else fail Misfit.unknown_lot
      if not lot.awaits(number) { fail Misfit.not_awaited }
      spec was = lot
      lot.record_verdict(number, is_approved)
      prove lot.line.items() == line_with(was, event, @countdown)
      told = settle(edit lot, @countdown)
      if lot.is_closed { @open_count -= 1 }  // A withdrawal was waiting for this verdict.
      told
    }
    :closed(Closing { lot: id, at, ending }) => {
      edit lot = @lots.get(id) else fail Misfit.unknown_lot
      if at < @latest { fail Misfit.out_of_order }
      if lot.ending() != ending { fail Misfit.other_ending }
      reached = lot.close_if_due(@countdown.time_at(at)) else fail Misfit.not_due
      @latest = at
      @open_count -= 1
      [ending_notice(lot, reached, @countdown)]
    }
    :ordered(given) => @obey(given)
  }
}

fn House.obey(edit self, given: Instruction) -> List<Notice> {
  at = given.at
  if given.order.lot() is some(id) and not @lots.has(id) { fail Misfit.unknown_lot }
  if at < @latest { fail Misfit.out_of_order }
  @latest = at
  @order_count += 1
  number = @order_count
  match given.order {
    :decide(Decision { id, lot, bidder, approved }) => {
      outcome = Effect.of(given.is_awaited)
      [:order(Ruling { number, id, order: :decide, lot, bidder, approved, outcome })]
    }
    :pause(SaleOrder { id }) => [timed_ruling(number, id, :pause, at, @countdown.pause(at))]
    :resume(SaleOrder { id }) => {
      has_lasted = @countdown.paused_at is some(began) and began < at
      ruling = timed_ruling(number, id, :resume, at, @countdown.resume(at))
      if has_lasted { [ruling] + @prices_closing_after(@countdown.time_at(at)) } else { [ruling] }
    }
    :withdraw(LotOrder { id, lot }) => @put_in_line(lot, id, :withdraw)
    :lower_reserve(Lowering { id, lot, reserve }) => @put_in_line(lot, id, :lower_reserve(reserve))
  }
}

// Gives the sale's latest order to its lot.
fn House.put_in_line(edit self, lot_id: Str, id: Str, action: Action) -> List<Notice> {
  order = LineOrder { number: @order_count, id, at: @countdown.time_at(@latest), action }
  edit lot = @lots.get(lot_id) else panic("an order for an unknown lot is refused")
  (was_open, before) = (not lot.is_closed, price_of(lot, @countdown))
  var told = order_notices(lot_id, lot.receive_order(order))
  add_changed_price(edit told, before, lot, @countdown)
  if was_open and lot.is_closed { @open_count -= 1 }
  told
}

fn timed_ruling(number: Int, id: Str, order: OrderKind, at: Moment, is_done: Bool) -> Notice {
  :order(Ruling {
    number,
    id,
    order,
    outcome: Effect.of(is_done),
    at: if is_done { at } else { none },
  })
}

fn order_notices(lot: Str, settled: [SettledOrder]) -> List<Notice> {
  claim result == due_rulings(lot, settled)

  var told = List<Notice>()
  for SettledOrder { order, is_done, met_reserve } in settled {
    LineOrder { number, id, action, .. } = order
    kind: OrderKind = match action {
      :withdraw => :withdraw
      :lower_reserve(_) => :lower_reserve
    }

    outcome = Effect.of(is_done)
    told.push(:order(Ruling { number, id, order: kind, lot, outcome, reserve: met_reserve }))
    if is_done and action is :withdraw { told.push(:withdrawn(Withdrawn { lot })) }
  }

  told
}

fn House.prices_closing_after(self, time: Moment) -> List<Notice> {
  claim @are_prices_closing_after(time, result)

  @lots.filter_map((_, lot) => {
    if lot.is_closed or lot.standing.closes_at <= time { return none }
    Notice.price(price_of(lot, @countdown))
  })
}

// Settles every bid and order whose turn has come.
fn settle(edit lot: Lot, countdown: Countdown) -> List<Notice> {
  proved require if lot.is_closed {
    every entry in lot.line {
      lot.standing.is_late(entry.bid.at) and entry.orders.size == 0
    }
  }

  claim is_settlement(old lot, (old lot).line.items(), countdown, lot, result)

  claim every i in 0..lot.settled_count - (old lot).settled_count {
    has_answer(result, Question { lot: lot.listing.id, bidder: (old lot).line[i].bid.bidder })
  }

  // It only ends the lot if the line can move, and holds a withdrawal.
  claim if (old lot).is_caught_up() or every entry in (old lot).line { entry.orders.size == 0 } {
    lot.is_closed == (old lot).is_closed
  }

  spec was = lot
  spec line = lot.line.items()
  var told = List<Notice>()
  before = price_of(lot, countdown)
  while lot.settle_next() is some(answer) {
    invariant has_answered(was, line, lot, told)
    invariant every i in 0..lot.settled_count - was.settled_count {
      has_answer(told, Question { lot: was.listing.id, bidder: line[i].bid.bidder })
    }

    invariant if was.is_closed { lot.standing == was.standing }
    invariant if was.is_caught_up() { identical(lot, was) }
    invariant if every entry in line { entry.orders.size == 0 } { lot.is_closed == was.is_closed }

    spec count = lot.settled_count - was.settled_count
    spec entry = line[count - 1]
    spec standing = was.standing_after(line[..count - 1])
    spec placed = entry.placed(was.rules, was.listing, standing)
    prove lot.standing == after_orders(placed.0, entry.orders)
    prove answer.orders == due_orders(placed.0, entry.orders)
    prove was.standing_after(line[..count]) == lot.standing
    told.push(:answer(Answered {
      id: answer.bid.id,
      lot: lot.listing.id,
      number: answer.number,
      bidder: answer.bid.bidder,
      outcome: answer.outcome,
    }))

    told.append(order_notices(lot.listing.id, answer.orders))
    prove are_answers(told, was, line[..count])
  }

  add_changed_price(edit told, before, lot, countdown)
  told
}

// A notice that showed no change would give away that the leader had raised their maximum.
fn add_changed_price(edit told: List<Notice>, before: Price, lot: Lot, countdown: Countdown) {
  after = price_of(lot, countdown)
  if after != before and not lot.is_closed { told.push(:price(after)) }
}

fn price_of(lot: Lot, countdown: Countdown) -> Price {
  claim result == due_price(lot, countdown)

  Price {
    lot: lot.listing.id,
    leader: lot.standing.lead?.bid.bidder,
    price: lot.standing.lead?.price,
    next_bid: lot.next_bid(),
    is_reserve_met: lot.standing.is_reserve_met(),
    closes_at: countdown.clock_time(lot.standing.closes_at),
  }
}

fn ending_notice(lot: Lot, ending: Ending, countdown: Countdown) -> Notice {
  closed_at = countdown.clock_time(lot.standing.closes_at)
  match ending {
    :sold(winner, price) => :sold(Sold { lot: lot.listing.id, winner, price, closed_at })
    :no_sale => :no_sale(NoSale { lot: lot.listing.id, closed_at })
  }
}
