// The spec functions that a lot's claims are written in.
part of lot

// ## The line

// Whether every bid that could be settled has been. Only a timely one's check holds up the line.
pub spec fn Lot.is_caught_up(self) -> Bool {
  front = @line.first() else return true
  not @is_closed and front.approval is :pending and front.bid.at < @standing.closes_at
}

pub spec fn with_order(line: [Entry], order: LineOrder) -> [Entry] {
  last = line.last() else return []
  line.with_item_at(line.size - 1, Entry { ..last, orders: last.orders + [order] })
}

// ## Settling bids

// How the lot stands after this bid, and the bid's outcome, by its own verdict.
pub spec fn Entry.placed(
  self,
  rules: Rules,
  listing: Listing,
  standing: Standing,
) -> (Standing, Outcome) {
  standing.place(rules, listing, @bid, @approval is :approved)
}

spec fn after_entry(rules: Rules, listing: Listing, standing: Standing, entry: Entry) -> Standing {
  after_orders(entry.placed(rules, listing, standing).0, entry.orders)
}

spec fn one_at_a_time(
  rules: Rules,
  listing: Listing,
  start: Standing,
  entries: [Entry],
) -> Standing {
  last = entries.last() else return start
  before = one_at_a_time(rules, listing, start, entries[..entries.size - 1])
  after_entry(rules, listing, before, last)
}

// How the lot would stand if these bids, and the orders behind them, were settled next.
pub spec fn Lot.standing_after(self, entries: [Entry]) -> Standing {
  one_at_a_time(@rules, @listing, @standing, entries)
}

// The outcome of the bid at this place in the line.
pub spec fn Lot.outcome_at(self, line: [Entry], i: Int) -> Outcome? {
  entry = line.get(i) else return none
  entry.placed(@rules, @listing, @standing_after(line[..i])).1
}

spec fn after_moves(rules: Rules, listing: Listing, moves: [Move]) -> Standing {
  last = moves.last() else return Standing(listing)
  before = after_moves(rules, listing, moves[..moves.size - 1])
  match last {
    :bid(entry) => after_entry(rules, listing, before, entry)
    :order(order) => after_order(before, order)
  }
}

spec fn is_priced_to_reserve(standing: Standing) -> Bool {
  if standing.lead is some(lead) and standing.reserve is some(reserve) and reserve <= lead.bid.max {
    lead.price >= reserve
  }
}

// ## Settling orders

pub spec fn after_orders(standing: Standing, orders: [LineOrder]) -> Standing {
  // Orders never change the leader or the closing time, or lower the price.
  claim result.lead?.bid == standing.lead?.bid and result.closes_at == standing.closes_at
  claim (result.lead?.price else 0) >= (standing.lead?.price else 0)
  claim if standing.is_withdrawn { result == standing }
  claim if is_priced_to_reserve(standing) { is_priced_to_reserve(result) }

  last = orders.last() else return standing
  after_order(after_orders(standing, orders[..orders.size - 1]), last)
}

pub spec fn after_order(standing: Standing, order: LineOrder) -> Standing {
  match order.action {
    :withdraw => Standing {
      ..standing,
      is_withdrawn: standing.is_withdrawn or order.at < standing.closes_at,
    }
    :lower_reserve(amount) => standing.with_lower_reserve(amount, order.at) else standing
  }
}

pub spec fn due_orders(standing: Standing, orders: [LineOrder]) -> [SettledOrder] {
  last = orders.last() else return []
  ahead = orders[..orders.size - 1]
  due_orders(standing, ahead) + [due_order(after_orders(standing, ahead), last)]
}

// A withdrawal is done unless a bid in its place would be late.
pub spec fn due_order(standing: Standing, order: LineOrder) -> SettledOrder {
  match order.action {
    :withdraw => SettledOrder {
      order,
      is_done: order.at < standing.closes_at and not standing.is_withdrawn,
    }
    :lower_reserve(amount) => {
      is_done = standing.with_lower_reserve(amount, order.at) is not none
      is_met = is_done and amount <= (standing.lead?.bid.max else 0)
      SettledOrder { order, is_done, met_reserve: if is_met { amount } else { none } }
    }
  }
}

// A lot that has closed stays as it is, and turns orders away as a withdrawn one does.
spec fn are_settled(
  was: Standing,
  was_closed: Bool,
  orders: [LineOrder],
  now: Standing,
  settled: [SettledOrder],
) -> Bool {
  if was_closed {
    now == was and settled == due_orders(Standing { ..was, is_withdrawn: true }, orders)
  } else {
    now == after_orders(was, orders) and settled == due_orders(was, orders)
  }
}
