// The spec functions that a house's claims are written in.
part of house

// ## Waiting bids

// Whether the bid with this number on the question's lot is its bidder's, and has no verdict yet.
pub spec fn House.awaits(self, question: Question, number: Int) -> Bool {
  lot = @lots.get(question.lot) else return false
  i = number - lot.settled_count - 1
  0 <= i < lot.line.size
    and lot.line[i].approval is :pending
    and lot.line[i].bid.bidder == question.bidder
}

// Whether any of these notices answers a bid of the question's bidder on its lot.
pub spec fn has_answer(told: [Notice], question: Question) -> Bool {
  any notice in told {
    notice is :answer(answer) and (answer.lot, answer.bidder) == (question.lot, question.bidder)
  }
}

// ## Events

// The lot that it may change.
spec fn Event.lot(self) -> Text? {
  match self {
    :arrived(Arrival { lot, .. }) | :checked(Verdict { lot, .. }) | :closed(Closing { lot, .. }) =>
      lot
    :ordered(given) => if given.order is :withdraw(LotOrder { lot, .. })
        | :lower_reserve(Lowering { lot, .. }) {
      lot
    } else {
      none
    }
  }
}

// Whether this event can come next. A lot can only close once, at or after its time, with no bid
// waiting, and with the result that its bids lead to.
spec fn House.fits(self, event: Event) -> Bool {
  match event {
    :arrived(arrival) => @lots.has(arrival.lot) and arrival.bid.at >= @latest
    :checked(verdict) => @lots.get(verdict.lot) is some(lot) and lot.awaits(verdict.number)
    :closed(closing) => @lots.get(closing.lot) is some(lot)
      and not lot.is_closed
      and closing.at >= @latest
      and @countdown.time_at(closing.at) >= lot.standing.closes_at
      and lot.line.size == 0
      and closing.ending == due_ending(lot)
    :ordered(given) => given.at >= @latest
      and if given.order is :decide(Decision { lot, .. })
          | :withdraw(LotOrder { lot, .. })
          | :lower_reserve(Lowering { lot, .. }) {
            @lots.has(lot)
          }
  }
}

// What an event does to its lot, and all that's said about it. `number` is the sale's latest
// order's.
spec fn leads_to(
  was: Lot,
  event: Event,
  number: Int,
  countdown: Countdown,
  now: Lot,
  told: [Notice],
) -> Bool {
  line = line_with(was, event, countdown)
  match event {
    :arrived(Arrival { lot, bid }) => told.first() is some(:received(receipt))
      and (receipt.id, receipt.lot, receipt.at) == (bid.id, lot, bid.at)
      and receipt.number == was.settled_count + was.line.size + 1
      and is_settlement(was, line, countdown, now, told[1..])
    :checked(_) => is_settlement(was, line, countdown, now, told)
    :closed(_) => is_closing(was, countdown, now, told)
    :ordered(given) => line_order(given, number, countdown) is some(order)
      and is_line_order(was, order, countdown, now, told)
  }
}

// The lot's line once it has the event's bid or verdict.
spec fn line_with(lot: Lot, event: Event, countdown: Countdown) -> [Entry] {
  line = lot.line.items()
  match event {
    :arrived(Arrival { bid, .. }) => {
      counted = Bid { ..bid, at: countdown.time_at(bid.at) }
      line + [Entry { bid: counted, stamp: bid.at, approval: :pending }]
    }
    :checked(verdict) => {
      i = verdict.number - lot.settled_count - 1
      if i < 0 or i >= line.size { return line }
      line.with_item_at(i, Entry {
        ..line[i],
        approval: if verdict.is_approved { :approved } else { :declined },
      })
    }
    :closed(_) | :ordered(_) => line
  }
}

// ## Settling bids

// The line has been settled as far as it can be. Its notices are followed by the lot's price, if
// that has changed and the lot is still open, and by nothing else.
spec fn is_settlement(
  was: Lot,
  line: [Entry],
  countdown: Countdown,
  now: Lot,
  told: [Notice],
) -> Bool {
  price = due_price(now, countdown)
  now.is_caught_up()
    and if now.is_closed or price == due_price(was, countdown) {
      has_answered(was, line, now, told)
    } else {
      told.last() == Notice.price(price) and has_answered(was, line, now, told[..told.size - 1])
    }
}

// Some bids have left the front of the line, with these notices, and nothing else has happened.
spec fn has_answered(was: Lot, line: [Entry], now: Lot, told: [Notice]) -> Bool {
  count = now.settled_count - was.settled_count
  0 <= count <= line.size
    and (now.rules, now.listing) == (was.rules, was.listing)
    and now.line.items() == line[count..]
    and now.standing == was.standing_after(line[..count])
    and now.is_closed == (was.is_closed or now.standing.is_withdrawn)
    and are_answers(told, was, line[..count])
}

// Each bid gets its answer, and then the orders right behind it get their notices.
spec fn are_answers(told: [Notice], lot: Lot, entries: [Entry]) -> Bool {
  last = entries.last() else return told.size == 0
  ahead = entries[..entries.size - 1]
  standing = lot.standing_after(ahead)
  rulings = rulings_behind(last, lot, standing)
  at = told.size - rulings.size - 1
  at >= 0
    and are_answers(told[..at], lot, ahead)
    and is_answer(told[at], lot, standing, last, lot.settled_count + entries.size)
    and told[at + 1..] == rulings
}

spec fn rulings_behind(entry: Entry, lot: Lot, standing: Standing) -> [Notice] {
  placed = entry.placed(lot.rules, lot.listing, standing).0
  due_rulings(lot.listing.id, due_orders(placed, entry.orders))
}

// The bid has its verdict or is late, and the notice has its outcome against this standing.
spec fn is_answer(notice: Notice, lot: Lot, standing: Standing, entry: Entry, number: Int) -> Bool {
  Entry { bid, approval, .. } = entry
  (approval is not :pending or bid.at >= standing.closes_at or standing.is_withdrawn)
    and notice is :answer(answer)
    and (answer.id, answer.lot, answer.bidder) == (bid.id, lot.listing.id, bid.bidder)
    and answer.number == number
    and answer.outcome == entry.placed(lot.rules, lot.listing, standing).1
}

// ## Orders

// What an order does to the sale as a whole, and all that's said about that.
spec fn is_obeyed(was: House, given: Instruction, now: House, told: [Notice]) -> Bool {
  (number, at) = (now.order_count, given.at)
  match given.order {
    :decide(Decision { id, lot, bidder, approved }) => {
      outcome: Effect = if given.is_awaited { :done } else { :no_effect }
      told == [Notice.order(Ruling { number, id, order: :decide, lot, bidder, approved, outcome })]
        and now.countdown == was.countdown
    }
    :pause(SaleOrder { id }) => if was.countdown.paused_at is none {
      told == [Notice.order(Ruling { number, id, order: :pause, outcome: :done, at })]
        and now.countdown.is_paused_from(was.countdown, at)
    } else {
      told == [Notice.order(Ruling { number, id, order: :pause, outcome: :no_effect })]
        and now.countdown == was.countdown
    }
    :resume(SaleOrder { id }) => if was.countdown.paused_at is none {
      told == [Notice.order(Ruling { number, id, order: :resume, outcome: :no_effect })]
        and now.countdown == was.countdown
    } else {
      told.first() == Notice.order(Ruling { number, id, order: :resume, outcome: :done, at })
        and now.countdown.is_resumed_from(was.countdown, at)
        and if was.countdown.paused_at == at {
          told.size == 1
        } else {
          now.are_prices_closing_after(was.countdown.time_at(at), told[1..])
        }
    }
    :withdraw(_) | :lower_reserve(_) => now.countdown == was.countdown
  }
}

// The order as its lot sees it, if it's one that takes a place in the line.
spec fn line_order(given: Instruction, number: Int, countdown: Countdown) -> LineOrder? {
  at = countdown.time_at(given.at)
  match given.order {
    :withdraw(LotOrder { id, .. }) => LineOrder { number, id, at, action: :withdraw }
    :lower_reserve(Lowering { id, reserve, .. }) => LineOrder {
      number,
      id,
      at,
      action: :lower_reserve(reserve),
    }
    :decide(_) | :pause(_) | :resume(_) => none
  }
}

// It waits in silence behind any bid, and is otherwise settled at once. The lot's price follows, if
// that has changed and the lot is still open.
spec fn is_line_order(
  was: Lot,
  order: LineOrder,
  countdown: Countdown,
  now: Lot,
  told: [Notice],
) -> Bool {
  due: [LineOrder] = if was.line.size == 0 { [order] } else { [] }
  rulings = due_rulings(was.listing.id, due_orders(was.standing, due))
  price = due_price(now, countdown)
  (now.rules, now.listing, now.settled_count) == (was.rules, was.listing, was.settled_count)
    and now.line.items() == with_order(was.line.items(), order)
    and now.standing == after_orders(was.standing, due)
    and now.is_closed == (was.is_closed or now.standing.is_withdrawn)
    and if now.is_closed or price == due_price(was, countdown) {
      told == rulings
    } else {
      told == rulings + [Notice.price(price)]
    }
}

spec fn due_rulings(lot: Str, settled: [SettledOrder]) -> [Notice] {
  last = settled.last() else return []
  due_rulings(lot, settled[..settled.size - 1]) + due_ruling(lot, last)
}

// Each order gets one notice, which the lot's ending follows if it's a withdrawal that's done.
spec fn due_ruling(lot: Str, settled: SettledOrder) -> [Notice] {
  LineOrder { number, id, action, .. } = settled.order
  outcome: Effect = if settled.is_done { :done } else { :no_effect }
  ruling = Ruling { number, id, order: :withdraw, lot, outcome, reserve: settled.met_reserve }
  match action {
    :withdraw if settled.is_done => [Notice.order(ruling), Notice.withdrawn(Withdrawn { lot })]
    :withdraw => [Notice.order(ruling)]
    :lower_reserve(_) => [Notice.order(Ruling { ..ruling, order: :lower_reserve })]
  }
}

// ## Prices and endings

spec fn due_price(lot: Lot, countdown: Countdown) -> Price {
  lead = lot.standing.lead
  Price {
    lot: lot.listing.id,
    leader: lead?.bid.bidder,
    price: lead?.price,
    next_bid: lot.standing.next_bid(lot.rules, lot.listing),
    is_reserve_met: meets_reserve(lot.standing),
    closes_at: countdown.clock_time(lot.standing.closes_at),
  }
}

spec fn meets_reserve(standing: Standing) -> Bool {
  (standing.lead?.bid.max else 0) >= (standing.reserve else 0)
}

// These are the prices of just the open lots that close after this time on the countdown.
spec fn House.are_prices_closing_after(self, time: Moment, told: [Notice]) -> Bool {
  (every notice in told {
    any _, lot in @lots {
      closes_after(lot, time) and notice == :price(due_price(lot, @countdown))
    }
  })
    and every _, lot in @lots {
      if closes_after(lot, time) { told.has(:price(due_price(lot, @countdown))) }
    }
}

spec fn closes_after(lot: Lot, time: Moment) -> Bool {
  not lot.is_closed and lot.standing.closes_at > time
}

// A lot goes to its leader, at the visible price, if their maximum reaches any reserve.
spec fn due_ending(lot: Lot) -> Ending {
  lead = lot.standing.lead else return :no_sale
  if meets_reserve(lot.standing) { :sold(lead.bid.bidder, lead.price) } else { :no_sale }
}

// The lot has closed as it stood, and its ending is the only notice.
spec fn is_closing(was: Lot, countdown: Countdown, now: Lot, told: [Notice]) -> Bool {
  (lot, closed_at) = (was.listing.id, countdown.clock_time(was.standing.closes_at))
  notice: Notice = match due_ending(was) {
    :sold(winner, price) => :sold(Sold { lot, winner, price, closed_at })
    :no_sale => :no_sale(NoSale { lot, closed_at })
  }

  now.is_closed
    and (now.rules, now.listing, now.standing, now.settled_count)
      == (was.rules, was.listing, was.standing, was.settled_count)
    and now.line.size == 0
    and told == [notice]
}
