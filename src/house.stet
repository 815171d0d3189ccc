// The state of a whole sale. It only changes by `apply`, which reads no clock, so the same events
// always lead to the same notices, whether they're live or come from the log.
import json { Json }
import ./bidding { Bid, Outcome, Standing }
import ./lot { Ending, Entry, Lot }
import ./notices { Answered, NoSale, Notice, Price, Received, Sold }
import ./sale { Amount, Listing, Name, Rules, Sale }

part secrecy

pub type Event = arrived(Arrival) | checked(Verdict) | closed(Closing)

pub data Arrival { lot: Text, bid: Bid }
pub data Verdict { lot: Text, number: Int, is_approved: Bool }

// It holds the ending so that a replay which reaches another one is noticed.
pub data Closing { lot: Text, at: Moment, ending: Ending }

pub Event is Json { tag = :member("type") }

spec fn Event.lot(self) -> Text {
  match self {
    :arrived(Arrival { lot, .. }) | :checked(Verdict { lot, .. }) | :closed(Closing { lot, .. }) =>
      lot
  }
}

// Why an event can't follow the ones before it.
pub table Misfit | message: LogLine {
  unknown_lot    | "a lot isn't in the sale"
  out_of_order   | "the time goes backward"
  not_awaited    | "a verdict is for no bid that was waiting"
  not_due        | "a lot closes before it's due"
  other_ending   | "a lot's bids lead to another result than the one that was recorded"
}

// What the approval service is asked: whether this bidder may bid on this lot.
pub data Question { lot: Text, bidder: Text }

// `latest` is the time of the last arrival or closing.
pub type House { lots: Map<Name, Lot>, open_count: Int, latest: Moment = Moment.epoch() }
  claim every id, lot in @lots { lot.listing.id == id and lot.is_caught_up() }
  claim @open_count == @lots.values().count(lot => not lot.is_closed)

  // A bid that finds its lot closed can't have a stamp that was in time.
  claim every _, lot in @lots {
    if lot.is_closed { lot.standing.closes_at <= @latest }
  }

pub fn House.new(terms: Sale) -> House {
  // Every listed lot starts open, on its own terms, with no bids.
  claim every listing in terms.lots {
    result.lots.get(listing.id) is some(lot)
      and lot.listing == listing
      and lot.rules == terms.rules
      and lot.settled_count == 0
      and lot.line.size == 0
      and not lot.is_closed
      and lot.standing == Standing { closes_at: listing.closes_at }
  }

  rules = Frozen.of(terms.rules)
  lots = Map.of(terms.lots, listing => (listing.id, Lot(rules, listing)))
  House { lots, open_count: lots.size }
}

pub fn House.has_lot(self, id: Str) -> Bool { @lots.has(id) }

pub fn House.is_over(self) -> Bool {
  claim result == every _, lot in @lots { lot.is_closed }

  @open_count == 0
}

// The sale's time when the clock shows this. It stands still if the clock has been set back.
pub fn House.time_at(self, clock_time: Moment) -> Moment {
  claim result == if clock_time >= @latest { clock_time } else { @latest }

  max(clock_time, @latest)
}

// The bid with this number, if it's waiting for the answer to this question.
pub fn House.waiting_bid(self, question: Question, number: Int) -> read Bid? {
  claim (result is not none) == @awaits(question, number)

  bid = try @lots.get(question.lot)?.waiting_bid(number)
  if bid.bidder == question.bidder { bid } else { none }
}

// The number of the bid that has just arrived, or none if it was answered at once.
pub fn House.newest_number(self, lot: Str) -> Int? { @lots.get(lot)?.newest_number() }

// The question and the number of every bid that's waiting for a verdict, oldest first.
pub fn House.questions(self) -> List<(Question, Int)> {
  claim every question: Question, number: Int {
    if @awaits(question, number) { result.has((question, number)) }
  }

  var found = List<(Moment, Question, Int)>()
  for id, lot in @lots {
    invariant every question: Question, number: Int {
      if @awaits(question, number) and not _rest.has(question.lot) {
        any item in found { item.1 == question and item.2 == number }
      }
    }

    for (number, bid) in lot.unchecked() {
      found.push((bid.at, Question { lot: id, bidder: bid.bidder }, number))
    }
  }

  found.sorted_by(((at, _, _)) => at).map(((_, question, number)) => (question, number))
}

// The events that would close each lot that's due.
pub fn House.closings(self, now: Moment) -> List<Event> {
  claim every event in result { event is :closed(closing) and closing.at == now }
  claim if now >= @latest {
    every event in result { @fits(event) }
  }

  // None is left open once its time has come and its bids are settled.
  claim every id, lot in @lots {
    if not lot.is_closed and now >= lot.standing.closes_at and lot.line.size == 0 {
      any event in result { event.lot() == id }
    }
  }

  var events = List<Event>()
  for id, lot in @lots {
    if lot.is_due(now) {
      events.push(:closed(Closing { lot: id, at: now, ending: lot.ending() }))
    }
  }

  events
}

pub fn House.open_prices(self) -> List<Notice> {
  claim every notice in result {
    any _, lot in @lots { not lot.is_closed and notice == :price(due_price(lot)) }
  }

  claim every _, lot in @lots { lot.is_closed or result.has(:price(due_price(lot))) }

  @lots.filter_map((_, lot) => if lot.is_closed { none } else { Notice.price(price_of(lot)) })
}

// Returns what there is to announce. An event that doesn't fit changes nothing.
pub fn House.apply(edit self, event: Event) -> List<Notice> {
  claim succeeds == (old self).fits(event)
  claim if fails { identical(self, old self) }

  // An event reaches its own lot, and no other.
  claim every id: Name {
    if id == event.lot() {
      @lots.has(id) == (old @lots).has(id)
    } else {
      identical(@lots.get(id), (old @lots).get(id))
    }
  }

  claim if succeeds {
    (old @lots).get(event.lot()) is some(was)
      and @lots.get(event.lot()) is some(now)
      and leads_to(was, event, now, result)
  }

  // The sale's time never runs ahead of its events, which would make later bids late.
  claim if succeeds {
    @latest == match event {
      :arrived(arrival) => arrival.bid.at
      :checked(_) => old @latest
      :closed(closing) => closing.at
    }
  }

  match event {
    :arrived(Arrival { lot: id, bid }) => {
      edit lot = @lots.get(id) else fail Misfit.unknown_lot
      if bid.at < @latest { fail Misfit.out_of_order }
      @latest = bid.at
      spec was = lot
      number = lot.receive(bid)
      prove lot.line.items() == line_with(was, event)
      told = settle(edit lot)
      prove is_settlement(was, line_with(was, event), lot, told)
      [Notice.received(Received { id: bid.id, lot: id, number, at: bid.at })] + told
    }
    :checked(Verdict { lot: id, number, is_approved }) => {
      edit lot = @lots.get(id) else fail Misfit.unknown_lot
      if not lot.awaits(number) { fail Misfit.not_awaited }
      spec was = lot
      lot.record_verdict(number, is_approved)
      prove lot.line.items() == line_with(was, event)
      settle(edit lot)
    }
    :closed(Closing { lot: id, at, ending }) => {
      edit lot = @lots.get(id) else fail Misfit.unknown_lot
      if at < @latest { fail Misfit.out_of_order }
      if lot.ending() != ending { fail Misfit.other_ending }
      reached = lot.close_if_due(at) else fail Misfit.not_due
      @latest = at
      @open_count -= 1
      [ending_notice(lot, reached)]
    }
  }
}

// Settles every bid whose turn has come.
fn settle(edit lot: Lot) -> List<Notice> {
  proved require if lot.is_closed {
    every entry in lot.line { entry.bid.at >= lot.standing.closes_at }
  }

  claim is_settlement(old lot, (old lot).line.items(), lot, result)

  spec was = lot
  spec line = lot.line.items()
  var told = List<Notice>()
  before = price_of(lot)
  while lot.settle_next() is some(answer) {
    invariant has_answered(was, line, lot, told)
    invariant if lot.is_closed { lot.standing == was.standing }

    spec entry = line[told.size]
    spec placed = was.standing_after(line[..told.size])
      .place(was.rules, was.listing, entry.bid, entry.check is :approved)
    prove answer.bid == entry.bid
    prove (lot.standing, answer.outcome) == placed
    prove was.standing_after(line[..told.size + 1]) == placed.0
    told.push(:answer(Answered {
      id: answer.bid.id,
      lot: lot.listing.id,
      number: answer.number,
      bidder: answer.bid.bidder,
      outcome: answer.outcome,
    }))
  }

  // A notice that showed no change would give away that the leader had raised their maximum.
  after = price_of(lot)
  if after != before { told.push(:price(after)) }
  told
}

fn price_of(lot: Lot) -> Price {
  claim result == due_price(lot)

  Price {
    lot: lot.listing.id,
    leader: lot.standing.lead?.bid.bidder,
    price: lot.standing.lead?.price,
    next_bid: lot.next_bid(),
    is_reserve_met: lot.is_reserve_met(),
    closes_at: lot.standing.closes_at,
  }
}

fn ending_notice(lot: Lot, ending: Ending) -> Notice {
  closed_at = lot.standing.closes_at
  match ending {
    :sold(winner, price) => :sold(Sold { lot: lot.listing.id, winner, price, closed_at })
    :no_sale => :no_sale(NoSale { lot: lot.listing.id, closed_at })
  }
}

// ## The terms of the claims

// Whether the bid with this number on the question's lot is its bidder's, and has no verdict yet.
pub spec fn House.awaits(self, question: Question, number: Int) -> Bool {
  lot = @lots.get(question.lot) else return false
  i = number - lot.settled_count - 1
  0 <= i < lot.line.size
    and lot.line[i].check is :pending
    and lot.line[i].bid.bidder == question.bidder
}

// Whether this event can come next. A lot can only close once, at or after its time, with no bid
// waiting, and with the result that its bids lead to.
spec fn House.fits(self, event: Event) -> Bool {
  lot = @lots.get(event.lot()) else return false
  match event {
    :arrived(arrival) => arrival.bid.at >= @latest
    :checked(verdict) => lot.awaits(verdict.number)
    :closed(closing) => not lot.is_closed
      and closing.at >= max(@latest, lot.standing.closes_at)
      and lot.line.size == 0
      and closing.ending == due_ending(lot)
  }
}

spec fn meets_reserve(listing: Listing, standing: Standing) -> Bool {
  (standing.lead?.bid.max else 0) >= (listing.reserve else 0)
}

// A lot goes to its leader, at the visible price, if their maximum reaches any reserve.
spec fn due_ending(lot: Lot) -> Ending {
  lead = lot.standing.lead else return :no_sale
  if meets_reserve(lot.listing, lot.standing) {
    :sold(lead.bid.bidder, lead.price)
  } else {
    :no_sale
  }
}

// The lot has closed as it stood, and its ending is the only notice.
spec fn is_closing(was: Lot, now: Lot, told: [Notice]) -> Bool {
  (lot, closed_at) = (was.listing.id, was.standing.closes_at)
  notice: Notice = match due_ending(was) {
    :sold(winner, price) => :sold(Sold { lot, winner, price, closed_at })
    :no_sale => :no_sale(NoSale { lot, closed_at })
  }

  now.is_closed
    and (now.rules, now.listing, now.standing, now.settled_count)
      == (was.rules, was.listing, was.standing, was.settled_count)
    and now.line.size == 0
    and told == [notice]
}

// What an event does to its lot, and all that's said about it.
spec fn leads_to(was: Lot, event: Event, now: Lot, told: [Notice]) -> Bool {
  match event {
    :arrived(Arrival { lot, bid }) => told.first() is some(:received(receipt))
      and (receipt.id, receipt.lot, receipt.at) == (bid.id, lot, bid.at)
      and receipt.number == was.settled_count + was.line.size + 1
      and is_settlement(was, line_with(was, event), now, told[1..])
    :checked(_) => is_settlement(was, line_with(was, event), now, told)
    :closed(_) => is_closing(was, now, told)
  }
}

// The lot's line once it has the event's bid or verdict.
spec fn line_with(lot: Lot, event: Event) -> [Entry] {
  line = lot.line.items()
  match event {
    :arrived(arrival) => line + [Entry { bid: arrival.bid, check: :pending }]
    :checked(verdict) => {
      i = verdict.number - lot.settled_count - 1
      if i < 0 or i >= line.size { return line }
      line.with_item_at(i, Entry {
        bid: line[i].bid,
        check: if verdict.is_approved { :approved } else { :declined },
      })
    }
    :closed(_) => line
  }
}

// The line has been settled as far as it can be. The answers are followed by the lot's price, if
// that has changed, and by nothing else.
spec fn is_settlement(was: Lot, line: [Entry], now: Lot, told: [Notice]) -> Bool {
  count = now.settled_count - was.settled_count
  0 <= count <= told.size
    and has_answered(was, line, now, told[..count])
    and now.is_caught_up()
    and told[count..]
      == if due_price(now) == due_price(was) { [] } else { [Notice.price(due_price(now))] }
}

// One bid has left the front of the line for each of these answers, and nothing else has happened.
spec fn has_answered(was: Lot, line: [Entry], now: Lot, answers: [Notice]) -> Bool {
  answers.size <= line.size
    and (now.rules, now.listing, now.is_closed) == (was.rules, was.listing, was.is_closed)
    and now.settled_count == was.settled_count + answers.size
    and now.line.items() == line[answers.size..]
    and now.standing == was.standing_after(line[..answers.size])
    and every i in 0..answers.size {
      is_answer(answers[i], was, was.standing_after(line[..i]), line[i], was.settled_count + i + 1)
    }
}

// The bid has its verdict or is late, and the notice has its outcome against this standing.
spec fn is_answer(notice: Notice, lot: Lot, standing: Standing, entry: Entry, number: Int) -> Bool {
  Entry { bid, check } = entry
  (check is not :pending or bid.at >= standing.closes_at)
    and notice is :answer(answer)
    and (answer.id, answer.lot, answer.bidder) == (bid.id, lot.listing.id, bid.bidder)
    and answer.number == number
    and answer.outcome == standing.place(lot.rules, lot.listing, bid, check is :approved).1
}

spec fn due_price(lot: Lot) -> Price {
  lead = lot.standing.lead
  Price {
    lot: lot.listing.id,
    leader: lead?.bid.bidder,
    price: lead?.price,
    next_bid: lot.standing.next_bid(lot.rules, lot.listing),
    is_reserve_met: meets_reserve(lot.listing, lot.standing),
    closes_at: lot.standing.closes_at,
  }
}
