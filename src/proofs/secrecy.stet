// A proof that the notices give away no more of a maximum or a reserve than bidding has to. It
// compares two sales that differ only in those secrets.
part of house

// All that settling one bid or order may give away about the maximums and the reserve.
spec type Disclosure =
  | nothing
  | too_low
  | accepted(contest: Contest?, met_reserve: Amount?)
  | not_lower
  | lowered(met_reserve: Amount?)

// A contest shows who won it, and the loser's maximum. It shows the winner's only if that's too
// close to pay a whole increment more.
spec data Contest { is_overtaken: Bool, losing_max: Int, narrow_winning_max: Int? }

spec fn disclosure(rules: Rules, listing: Listing, standing: Standing, entry: Entry) -> Disclosure {
  bid = entry.bid
  if standing.is_late(bid.at) or entry.approval is not :approved { return :nothing }

  top = max(bid.max, standing.lead?.bid.max else 0)
  met_reserve = if standing.reserve is some(reserve) and reserve <= top {
    standing.reserve
  } else {
    none
  }

  match standing.lead {
    some(lead) if lead.bid.bidder == bid.bidder => if bid.max > lead.bid.max {
      :accepted(none, met_reserve)
    } else {
      :too_low
    }
    _ if bid.max < standing.next_bid(rules, listing) => :too_low
    none => :accepted(none, met_reserve)
    some(lead) => {
      losing_max = min(bid.max, lead.bid.max)
      narrow_winning_max: Int? = if top < losing_max + rules.step_at(losing_max) {
        top
      } else {
        none
      }

      :accepted(
        Contest { is_overtaken: bid.max > lead.bid.max, losing_max, narrow_winning_max },
        met_reserve,
      )
    }
  }
}

// A lowering shows whether its amount is below the reserve, and the amount only if that's then met.
spec fn order_disclosure(standing: Standing, order: LineOrder) -> Disclosure {
  :lower_reserve(amount) = order.action else return :nothing
  if standing.is_late(order.at) or meets_reserve(standing) { return :nothing }
  if amount >= (standing.reserve else 0) { return :not_lower }
  :lowered(if amount <= (standing.lead?.bid.max else 0) { amount } else { none })
}

spec fn order_disclosures(standing: Standing, orders: [LineOrder]) -> [Disclosure] {
  last = orders.last() else return []
  ahead = orders[..orders.size - 1]
  order_disclosures(standing, ahead) + [order_disclosure(after_orders(standing, ahead), last)]
}

// ## Differing only in secrets

spec fn bids_match(a: Bid, b: Bid) -> Bool { Bid { ..a, max: b.max } == b }

spec fn orders_match(a: [LineOrder], b: [LineOrder]) -> Bool {
  a.size == b.size and every i in 0..a.size {
    LineOrder { ..a[i], action: b[i].action } == b[i]
      and (a[i].action is :withdraw) == (b[i].action is :withdraw)
  }
}

spec fn entries_match(a: Entry, b: Entry) -> Bool {
  bids_match(a.bid, b.bid)
    and orders_match(a.orders, b.orders)
    and Entry { ..a, bid: b.bid, orders: b.orders } == b
}

spec fn lines_match(a: [Entry], b: [Entry]) -> Bool {
  a.size == b.size and every i in 0..a.size { entries_match(a[i], b[i]) }
}

spec fn listings_match(a: Listing, b: Listing) -> Bool { Listing { ..a, reserve: b.reserve } == b }

// Whether the reserve is met is no secret.
spec fn standings_match(a: Standing, b: Standing) -> Bool {
  (a.lead?.bid.bidder, a.lead?.price, a.closes_at, a.is_withdrawn)
      == (b.lead?.bid.bidder, b.lead?.price, b.closes_at, b.is_withdrawn)
    and meets_reserve(a) == meets_reserve(b)
}

spec fn lots_match(a: Lot, b: Lot) -> Bool {
  (a.rules, a.is_closed, a.settled_count) == (b.rules, b.is_closed, b.settled_count)
    and listings_match(a.listing, b.listing)
    and standings_match(a.standing, b.standing)
    and lines_match(a.line.items(), b.line.items())
}

spec fn events_match(a: Event, b: Event) -> Bool {
  if a is :arrived(first) and b is :arrived(second) {
    first.lot == second.lot and bids_match(first.bid, second.bid)
  } else if a is :ordered(given)
      and given.order is :lower_reserve(first)
      and b is :ordered(Instruction { order: :lower_reserve(second), .. }) {
    b == :ordered(Instruction {
      ..given,
      order: :lower_reserve(Lowering { ..first, reserve: second.reserve }),
    })
  } else {
    a == b
  }
}

// ## The proof

// A spec's Int has no limit, and a house's does.
type OrderCount = Int where Int.min_value() <= it <= Int.max_value()

// What one event did to a lot.
spec data Turn {
  was: Lot,
  event: Event,
  order_count: OrderCount,
  countdown: Countdown,
  now: Lot,
  told: List<Notice>,
}

spec fn Turn.line(self) -> [Entry] { line_with(@was, @event, @countdown) }
spec fn Turn.answer_count(self) -> Int { @now.settled_count - @was.settled_count }

// What settling the bid at this place in the line gives away.
spec fn Turn.disclosure_at(self, i: Int) -> Disclosure {
  entry = @line().get(i) else return :nothing
  disclosure(@was.rules, @was.listing, @was.standing_after(@line()[..i]), entry)
}

// How the lot stands after the bid at this place in the line, and before the orders behind it.
spec fn Turn.placed_at(self, i: Int) -> Standing {
  entry = @line().get(i) else return @was.standing
  entry.placed(@was.rules, @was.listing, @was.standing_after(@line()[..i])).0
}

spec fn Turn.disclosures_behind(self, i: Int) -> [Disclosure] {
  entry = @line().get(i) else return []
  order_disclosures(@placed_at(i), entry.orders)
}

// The event's own order, if that finds the line empty.
spec fn Turn.prompt_orders(self) -> [LineOrder] {
  :ordered(given) = @event else return []
  order = line_order(given, @order_count, @countdown) else return []
  if @was.line.size == 0 { [order] } else { [] }
}

spec fn disclose_alike(a: Turn, b: Turn, i: Int) -> Bool {
  a.disclosure_at(i) == b.disclosure_at(i) and a.disclosures_behind(i) == b.disclosures_behind(i)
}

// Both are what `House.apply` claims to do. Their lots and their events differ only in secrets, and
// the bids and orders that they settle give away the same.
spec fn turns_match(a: Turn, b: Turn) -> Bool {
  leads_to(a.was, a.event, a.order_count, a.countdown, a.now, a.told)
    and leads_to(b.was, b.event, b.order_count, b.countdown, b.now, b.told)
    and (a.order_count, a.countdown) == (b.order_count, b.countdown)
    and lots_match(a.was, b.was)
    and events_match(a.event, b.event)
    and order_disclosures(a.was.standing, a.prompt_orders())
      == order_disclosures(b.was.standing, b.prompt_orders())
    and every i in 0..a.answer_count() { disclose_alike(a, b, i) }
}

// Then their notices are the same. The lots still differ only in secrets, so that goes for the next
// event too, and so on for a whole sale.
pub proof fn notices_keep_secrets(a: Turn, b: Turn) {
  require turns_match(a, b)

  claim a.told == b.told
  claim lots_match(a.now, b.now)

  if a.event is :ordered(_) {
    rulings_match(
      a.was.listing.id,
      a.was.standing,
      a.prompt_orders(),
      b.was.standing,
      b.prompt_orders(),
    )
  } else if a.event is not :closed(_) {
    spec first = if a.event is :arrived(_) { 1 } else { 0 }
    settlements_match(a, a.told[first..], b, b.told[first..])
  }
}

proof fn settlements_match(a: Turn, told_a: [Notice], b: Turn, told_b: [Notice]) {
  require is_settlement(a.was, a.line(), a.countdown, a.now, told_a)
  require is_settlement(b.was, b.line(), b.countdown, b.now, told_b), a.countdown == b.countdown
  require lots_match(a.was, b.was), lines_match(a.line(), b.line())
  require every i in 0..a.answer_count() { disclose_alike(a, b, i) }

  claim told_a == told_b
  claim lots_match(a.now, b.now)

  prefixes_match(a, b, min(a.answer_count(), b.answer_count()))
  spec answers_a = a.without_price(told_a)
  spec answers_b = b.without_price(told_b)
  if a.answer_count() < b.answer_count() {
    was_ready(answers_b, b.was, b.line(), b.answer_count(), a.answer_count())
  } else if b.answer_count() < a.answer_count() {
    was_ready(answers_a, a.was, a.line(), a.answer_count(), b.answer_count())
  }

  prove a.answer_count() == b.answer_count()
  answers_match(a, answers_a, b, answers_b, a.answer_count())
}

spec fn Turn.without_price(self, told: [Notice]) -> [Notice] {
  has_price = not @now.is_closed and due_price(@now, @countdown) != due_price(@was, @countdown)
  if has_price and told.size > 0 { told[..told.size - 1] } else { told }
}

// A bid that was answered had its verdict, or was late.
proof fn was_ready(told: [Notice], lot: Lot, line: [Entry], count: Int, i: Int) {
  require 0 <= i < count <= line.size, are_answers(told, lot, line[..count])

  claim line[i].approval is not :pending or lot.standing_after(line[..i]).is_late(line[i].bid.at)

  if i < count - 1 {
    spec rulings = rulings_behind(line[count - 1], lot, lot.standing_after(line[..count - 1]))
    was_ready(told[..told.size - rulings.size - 1], lot, line, count - 1, i)
  }
}

proof fn answers_match(a: Turn, told_a: [Notice], b: Turn, told_b: [Notice], count: Int) {
  require lots_match(a.was, b.was), lines_match(a.line(), b.line()), 0 <= count <= a.line().size
  require every i in 0..count { disclose_alike(a, b, i) }
  require are_answers(told_a, a.was, a.line()[..count]),
    are_answers(told_b, b.was, b.line()[..count])

  claim told_a == told_b

  if count > 0 {
    spec i = count - 1
    prefixes_match(a, b, i)
    next_bids_match(a, b, i)
    spec size = a.rulings_at(i).size + 1
    answers_match(a, told_a[..told_a.size - size], b, told_b[..told_b.size - size], i)
  }
}

spec fn match_after(a: Turn, b: Turn, count: Int) -> Bool {
  0 <= count <= min(a.line().size, b.line().size)
    and standings_match(
      a.was.standing_after(a.line()[..count]),
      b.was.standing_after(b.line()[..count]),
    )
}

proof fn prefixes_match(a: Turn, b: Turn, count: Int) {
  require lots_match(a.was, b.was), lines_match(a.line(), b.line()), 0 <= count <= a.line().size
  require every i in 0..count { disclose_alike(a, b, i) }

  claim match_after(a, b, count)

  if count > 0 {
    prefixes_match(a, b, count - 1)
    next_bids_match(a, b, count - 1)
  }
}

spec fn Turn.rulings_at(self, i: Int) -> [Notice] {
  entry = @line().get(i) else return []
  rulings_behind(entry, @was, @was.standing_after(@line()[..i]))
}

proof fn next_bids_match(a: Turn, b: Turn, i: Int) {
  require lots_match(a.was, b.was), lines_match(a.line(), b.line()), 0 <= i < a.line().size
  require match_after(a, b, i), disclose_alike(a, b, i)

  claim a.was.outcome_at(a.line(), i) == b.was.outcome_at(b.line(), i)
  claim a.rulings_at(i) == b.rulings_at(i)
  claim match_after(a, b, i + 1)

  placings_match(
    a.was.rules,
    a.was.listing,
    a.was.standing_after(a.line()[..i]),
    a.line()[i],
    b.was.listing,
    b.was.standing_after(b.line()[..i]),
    b.line()[i],
  )
  rulings_match(
    a.was.listing.id,
    a.placed_at(i),
    a.line()[i].orders,
    b.placed_at(i),
    b.line()[i].orders,
  )
}

proof fn placings_match(
  rules: Rules,
  listing_a: Listing,
  a: Standing,
  entry_a: Entry,
  listing_b: Listing,
  b: Standing,
  entry_b: Entry,
) {
  require listings_match(listing_a, listing_b), standings_match(a, b)
  require entries_match(entry_a, entry_b)
  require disclosure(rules, listing_a, a, entry_a) == disclosure(rules, listing_b, b, entry_b)

  spec placed_a = entry_a.placed(rules, listing_a, a)
  spec placed_b = entry_b.placed(rules, listing_b, b)
  claim placed_a.1 == placed_b.1
  claim standings_match(placed_a.0, placed_b.0)
}

proof fn rulings_match(
  lot: Str,
  a: Standing,
  orders_a: [LineOrder],
  b: Standing,
  orders_b: [LineOrder],
) {
  require standings_match(a, b), orders_match(orders_a, orders_b)
  require order_disclosures(a, orders_a) == order_disclosures(b, orders_b)

  claim due_rulings(lot, due_orders(a, orders_a)) == due_rulings(lot, due_orders(b, orders_b))
  claim standings_match(after_orders(a, orders_a), after_orders(b, orders_b))

  if orders_a.size > 0 {
    spec i = orders_a.size - 1
    rulings_match(lot, a, orders_a[..i], b, orders_b[..i])
  }
}
