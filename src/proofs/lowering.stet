// Proofs of what lowering a reserve must never do.
part of lot

// The amount of the last of these that lowered the reserve.
spec fn last_lowering(settled: [SettledOrder]) -> Amount? {
  last = settled.last() else return none
  if last.is_done and last.order.action is :lower_reserve(amount) { return amount }
  last_lowering(settled[..settled.size - 1])
}

// The last reserve that was set, by an order that was done or else by the listing.
spec fn last_reserve(rules: Rules, listing: Listing, moves: [Move]) -> Amount? {
  last = moves.last() else return listing.reserve
  ahead = moves[..moves.size - 1]
  (standing, orders) = turn_of_orders(rules, listing, after_moves(rules, listing, ahead), last)
  last_lowering(due_orders(standing, orders)) else last_reserve(rules, listing, ahead)
}

// A move's orders, and how the lot stands when their turn comes.
spec fn turn_of_orders(
  rules: Rules,
  listing: Listing,
  before: Standing,
  move: Move,
) -> (Standing, [LineOrder]) {
  match move {
    :bid(entry) => (entry.placed(rules, listing, before).0, entry.orders)
    :order(order) => (before, [order])
  }
}

// A seller never gets less than they last agreed to.
pub proof fn sells_for_last_reserve(lot: Lot) {
  claim if lot.ending() is :sold(_, price) {
    price >= (last_reserve(lot.rules, lot.listing, lot.settled) else 0)
  }

  moves_leave_last_reserve(lot.rules, lot.listing, lot.settled)
}

proof fn moves_leave_last_reserve(rules: Rules, listing: Listing, moves: [Move]) {
  claim after_moves(rules, listing, moves).reserve == last_reserve(rules, listing, moves)

  if moves.last() is some(last) {
    spec ahead = moves[..moves.size - 1]
    spec turn = turn_of_orders(rules, listing, after_moves(rules, listing, ahead), last)
    moves_leave_last_reserve(rules, listing, ahead)
    orders_leave_last_reserve(turn.0, turn.1)
  }
}

proof fn orders_leave_last_reserve(standing: Standing, orders: [LineOrder]) {
  claim after_orders(standing, orders).reserve
    == (last_lowering(due_orders(standing, orders)) else standing.reserve)

  if orders.size > 0 {
    orders_leave_last_reserve(standing, orders[..orders.size - 1])
  }
}

// A bid's outcome is the same in two lines that differ only in what came after it, even the orders
// right behind it.
pub proof fn earlier_answers_stand(lot: Lot, a: [Entry], b: [Entry], i: Int) {
  require 0 <= i < min(a.size, b.size), a[..i] == b[..i]
  require Entry { ..a[i], orders: b[i].orders } == b[i]

  claim lot.outcome_at(a, i) == lot.outcome_at(b, i)
}
