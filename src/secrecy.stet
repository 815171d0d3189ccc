// A proof that the notices give away no more of a maximum or a reserve than bidding has to. It
// compares two sales that differ only in those secrets.
part of house

// All that settling one bid may give away about the maximums and the reserve.
spec type Disclosure = nothing | too_low | accepted(contest: Contest?, met_reserve: Amount?)

// A contest shows who won it, and the loser's maximum. It shows the winner's only if that's too
// close to pay a whole increment more.
spec data Contest { is_overtaken: Bool, losing_max: Int, narrow_winning_max: Int? }

spec fn disclosure(rules: Rules, listing: Listing, standing: Standing, entry: Entry) -> Disclosure {
  bid = entry.bid
  if standing.is_late(bid.at) or entry.check is not :approved { return :nothing }

  top = max(bid.max, standing.lead?.bid.max else 0)
  met_reserve = if standing.reserve is some(reserve) and reserve <= top {
    standing.reserve
  } else {
    none
  }

  match standing.lead {
    some(lead) if lead.bid.bidder == bid.bidder => if bid.max > lead.bid.max {
      :accepted(none, met_reserve)
    } else {
      :too_low
    }
    _ if bid.max < standing.next_bid(rules, listing) => :too_low
    none => :accepted(none, met_reserve)
    some(lead) => {
      losing_max = min(bid.max, lead.bid.max)
      narrow_winning_max: Int? = if top < losing_max + rules.step_at(losing_max) {
        top
      } else {
        none
      }

      :accepted(
        Contest { is_overtaken: bid.max > lead.bid.max, losing_max, narrow_winning_max },
        met_reserve,
      )
    }
  }
}

// ## Differing only in secrets

spec fn bids_match(a: Bid, b: Bid) -> Bool { Bid { ..a, max: b.max } == b }

spec fn lines_match(a: [Entry], b: [Entry]) -> Bool {
  a.size == b.size and every i in 0..a.size {
    bids_match(a[i].bid, b[i].bid) and Entry { ..a[i], bid: b[i].bid } == b[i]
  }
}

spec fn listings_match(a: Listing, b: Listing) -> Bool { Listing { ..a, reserve: b.reserve } == b }

// Whether the reserve is met is no secret.
spec fn standings_match(a: Standing, b: Standing) -> Bool {
  (a.lead?.bid.bidder, a.lead?.price, a.closes_at, a.is_withdrawn)
      == (b.lead?.bid.bidder, b.lead?.price, b.closes_at, b.is_withdrawn)
    and meets_reserve(a) == meets_reserve(b)
}

spec fn lots_match(a: Lot, b: Lot) -> Bool {
  (a.rules, a.is_closed, a.settled_count) == (b.rules, b.is_closed, b.settled_count)
    and listings_match(a.listing, b.listing)
    and standings_match(a.standing, b.standing)
    and lines_match(a.line.items(), b.line.items())
}

spec fn events_match(a: Event, b: Event) -> Bool {
  if a is :arrived(first) and b is :arrived(second) {
    first.lot == second.lot and bids_match(first.bid, second.bid)
  } else {
    a == b
  }
}

// ## The proof

// What one event did to a lot.
spec data Turn {
  was: Lot,
  event: Event,
  order_count: Int,
  countdown: Countdown,
  now: Lot,
  told: List<Notice>,
}

spec fn Turn.line(self) -> [Entry] { line_with(@was, @event, @countdown) }
spec fn Turn.answer_count(self) -> Int { @now.settled_count - @was.settled_count }

// What settling the bid at this place in the line gives away.
spec fn Turn.disclosure_at(self, i: Int) -> Disclosure {
  entry = @line().get(i) else return :nothing
  disclosure(@was.rules, @was.listing, @was.standing_after(@line()[..i]), entry)
}

// Both are what `House.apply` claims to do. Their lots and their events differ only in secrets, and
// the bids that they settle give away the same.
spec fn turns_match(a: Turn, b: Turn) -> Bool {
  leads_to(a.was, a.event, a.order_count, a.countdown, a.now, a.told)
    and leads_to(b.was, b.event, b.order_count, b.countdown, b.now, b.told)
    and (a.order_count, a.countdown) == (b.order_count, b.countdown)
    and lots_match(a.was, b.was)
    and events_match(a.event, b.event)
    and every i in 0..a.answer_count() { a.disclosure_at(i) == b.disclosure_at(i) }
}

// Then their notices are the same. The lots still differ only in secrets, so that goes for the next
// event too, and so on for a whole sale.
pub proof fn notices_keep_secrets(a: Turn, b: Turn) {
  require turns_match(a, b)

  claim a.told == b.told
  claim lots_match(a.now, b.now)

  if a.event is :ordered(given) and line_order(given, a.order_count, a.countdown) is some(order) {
    orders_match(a.was.standing, b.was.standing, [order])
  } else if a.event is not :closed(_) {
    spec first = if a.event is :arrived(_) { 1 } else { 0 }
    settlements_match(a, a.told[first..], b, b.told[first..])
  }
}

proof fn settlements_match(a: Turn, told_a: [Notice], b: Turn, told_b: [Notice]) {
  require is_settlement(a.was, a.line(), a.countdown, a.now, told_a)
  require is_settlement(b.was, b.line(), b.countdown, b.now, told_b), a.countdown == b.countdown
  require lots_match(a.was, b.was), lines_match(a.line(), b.line())
  require every i in 0..a.answer_count() { a.disclosure_at(i) == b.disclosure_at(i) }

  claim told_a == told_b
  claim lots_match(a.now, b.now)

  prefixes_match(a, b, min(a.answer_count(), b.answer_count()))
  spec answers_a = a.without_price(told_a)
  spec answers_b = b.without_price(told_b)
  if a.answer_count() < b.answer_count() {
    was_ready(answers_b, b.was, b.line(), b.answer_count(), a.answer_count())
  } else if b.answer_count() < a.answer_count() {
    was_ready(answers_a, a.was, a.line(), a.answer_count(), b.answer_count())
  }

  prove a.answer_count() == b.answer_count()
  answers_match(a, answers_a, b, answers_b, a.answer_count())
}

spec fn Turn.without_price(self, told: [Notice]) -> [Notice] {
  has_price = not @now.is_closed and due_price(@now, @countdown) != due_price(@was, @countdown)
  if has_price and told.size > 0 { told[..told.size - 1] } else { told }
}

// A bid that was answered had its verdict, or was late.
proof fn was_ready(told: [Notice], lot: Lot, line: [Entry], count: Int, i: Int) {
  require 0 <= i < count <= line.size, are_answers(told, lot, line[..count])

  claim line[i].check is not :pending or lot.standing_after(line[..i]).is_late(line[i].bid.at)

  if i < count - 1 {
    spec rulings = rulings_behind(line[count - 1], lot, lot.standing_after(line[..count - 1]))
    was_ready(told[..told.size - rulings.size - 1], lot, line, count - 1, i)
  }
}

proof fn answers_match(a: Turn, told_a: [Notice], b: Turn, told_b: [Notice], count: Int) {
  require lots_match(a.was, b.was), lines_match(a.line(), b.line()), 0 <= count <= a.line().size
  require every i in 0..count { a.disclosure_at(i) == b.disclosure_at(i) }
  require are_answers(told_a, a.was, a.line()[..count]),
    are_answers(told_b, b.was, b.line()[..count])

  claim told_a == told_b

  if count > 0 {
    spec i = count - 1
    prefixes_match(a, b, i)
    next_bids_match(a, b, i)
    spec size = a.rulings_at(i).size + 1
    answers_match(a, told_a[..told_a.size - size], b, told_b[..told_b.size - size], i)
  }
}

spec fn match_after(a: Turn, b: Turn, count: Int) -> Bool {
  0 <= count <= min(a.line().size, b.line().size)
    and standings_match(
      a.was.standing_after(a.line()[..count]),
      b.was.standing_after(b.line()[..count]),
    )
}

proof fn prefixes_match(a: Turn, b: Turn, count: Int) {
  require lots_match(a.was, b.was), lines_match(a.line(), b.line()), 0 <= count <= a.line().size
  require every i in 0..count { a.disclosure_at(i) == b.disclosure_at(i) }

  claim match_after(a, b, count)

  if count > 0 {
    prefixes_match(a, b, count - 1)
    next_bids_match(a, b, count - 1)
  }
}

spec fn Turn.outcome_at(self, i: Int) -> Outcome? {
  Entry { bid, check, .. } = @line().get(i) else return none
  @was.standing_after(@line()[..i]).place(@was.rules, @was.listing, bid, check is :approved).1
}

spec fn Turn.rulings_at(self, i: Int) -> [Notice] {
  entry = @line().get(i) else return []
  rulings_behind(entry, @was, @was.standing_after(@line()[..i]))
}

proof fn next_bids_match(a: Turn, b: Turn, i: Int) {
  require lots_match(a.was, b.was), lines_match(a.line(), b.line()), 0 <= i < a.line().size
  require match_after(a, b, i), a.disclosure_at(i) == b.disclosure_at(i)

  claim a.outcome_at(i) == b.outcome_at(i)
  claim a.rulings_at(i) == b.rulings_at(i)
  claim match_after(a, b, i + 1)

  placings_match(
    a.was.rules,
    a.was.listing,
    a.was.standing_after(a.line()[..i]),
    a.line()[i],
    b.was.listing,
    b.was.standing_after(b.line()[..i]),
    b.line()[i],
  )
}

proof fn placings_match(
  rules: Rules,
  listing_a: Listing,
  a: Standing,
  entry_a: Entry,
  listing_b: Listing,
  b: Standing,
  entry_b: Entry,
) {
  require listings_match(listing_a, listing_b), standings_match(a, b)
  require bids_match(entry_a.bid, entry_b.bid), Entry { ..entry_a, bid: entry_b.bid } == entry_b
  require disclosure(rules, listing_a, a, entry_a) == disclosure(rules, listing_b, b, entry_b)

  spec placed_a = a.place(rules, listing_a, entry_a.bid, entry_a.check is :approved)
  spec placed_b = b.place(rules, listing_b, entry_b.bid, entry_b.check is :approved)
  claim placed_a.1 == placed_b.1
  claim standings_match(placed_a.0, placed_b.0)
  claim due_orders(placed_a.0, entry_a.orders) == due_orders(placed_b.0, entry_b.orders)

  orders_match(placed_a.0, placed_b.0, entry_a.orders)
}

proof fn orders_match(a: Standing, b: Standing, orders: [LineOrder]) {
  require (a.closes_at, a.is_withdrawn) == (b.closes_at, b.is_withdrawn)

  claim due_orders(a, orders) == due_orders(b, orders)

  if orders.size > 0 { orders_match(a, b, orders[..orders.size - 1]) }
}
