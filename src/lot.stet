// One lot, and the line of bids that are waiting for their checks. Verdicts come back in any order,
// but a bid only leaves the line from the front. Its times are the countdown's, and not the
// clock's.
import ./bidding { Bid, Outcome, Standing }
import ./sale { Amount, Listing, Name, Rules }

part specs/lot, proofs/lowering

// Whether a bid has its verdict yet, and which.
pub type Approval = pending | approved | declined

// `stamp` is by the clock, so it shows which of the bids in a pause has waited longest.
// `orders` are those that came after this bid and before the next.
pub data Entry { bid: Bid, stamp: Moment, approval: Approval, orders: List<LineOrder> = [] }

// An order that takes its place in a lot's line. `number` is its place among the sale's orders.
pub data LineOrder { number: Int, id: Text, at: Moment, action: Action }
pub type Action = withdraw | lower_reserve(Amount)

// `met_reserve` is the reserve that the order set, if the leader can meet it. Any other is secret.
pub data SettledOrder { order: LineOrder, is_done: Bool, met_reserve: Amount? = none }

// `number` is the bid's place among its lot's arrivals, counting from 1.
pub data Answer { number: Int, bid: Bid, outcome: Outcome, orders: List<SettledOrder> }

pub type Ending = sold(winner: Name, price: Amount) | no_sale

// A bid with the orders right behind it, or an order that found the line empty.
type Move = bid(Entry) | order(LineOrder)

// `settled` has all that was settled before the close, and `accepted` the bids that counted.
pub type Lot {
  pub readonly rules: Frozen<Rules>,
  pub readonly listing: Listing,
  pub readonly standing: Standing,
  pub readonly is_closed: Bool = false,
  pub readonly line: Deque<Entry> = Deque(),
  pub readonly settled_count: Int = 0,
  settled: ProofOnly<List<Move>> = proof_only([]),
  accepted: ProofOnly<List<Bid>> = proof_only([]),
}
  // The lot stands as it would if each bid had been checked the moment that it arrived.
  claim @standing == after_moves(@rules, @listing, @settled)
  claim if @standing.is_withdrawn { @is_closed }

  // The leader is the first of the accepted bids with the highest maximum.
  claim if @standing.lead is some(lead) {
    any i in 0..@accepted.size {
      @accepted[i] == lead.bid
        and (every earlier in 0..i { @accepted[earlier].max < lead.bid.max })
        and (every later in i..@accepted.size { @accepted[later].max <= lead.bid.max })
    }
  } else {
    @accepted.size == 0
  }

  // The price has reached the opening price, and any reserve that the leader can meet.
  claim if @standing.lead is some(lead) { lead.price >= @listing.opening }
  claim is_priced_to_reserve(@standing)

  // Neither the price nor the closing time ever goes back.
  claim every method {
    @standing.closes_at >= (old @standing).closes_at
      and if (old @standing).lead is some(was) {
        @standing.lead is some(now) and now.price >= was.price
      }
  }

  // It never closes with a bid in the line, unless that's behind a withdrawal.
  claim every method except [settle_next] {
    if @is_closed and not old @is_closed { (old @line).size == 0 }
  }

  // There's no other way to close it, and its terms never change.
  claim every method except [close_if_due] {
    @is_closed == (old @is_closed or @standing.is_withdrawn)
  }
  claim every method except [settle_next, receive_order] { @standing == old @standing }
  claim every method { @rules == old @rules and @listing == old @listing }

  // A closed lot stays as it is.
  claim every method {
    if old @is_closed { @is_closed and @standing == old @standing }
  }

pub fn Lot.new(take rules: Frozen<Rules>, take listing: Listing) -> Lot {
  standing = Standing(listing)
  Lot { rules, listing, standing }
}

pub fn Lot.next_bid(self) -> Int { @standing.next_bid(@rules, @listing) }

// Puts a bid at the back of the line, and returns its number. Even one that looks late has to wait
// its turn, since a bid ahead of it may extend the close.
pub fn Lot.receive(edit self, take bid: Bid, stamp: Moment) -> Int {
  claim @line.size == (old @line).size + 1 and result == @settled_count + @line.size
  claim @line[@line.size - 1] == Entry { bid: old bid, stamp, approval: :pending }
  claim every i in 0..(old @line).size { @line[i] == (old @line)[i] }
  claim @settled == old @settled and @settled_count == old @settled_count

  @line.push_back(Entry { bid, stamp, approval: :pending })
  @settled_count + @line.size
}

// Settles an order at once if no bid is ahead of it. Otherwise it joins the back of the line.
pub fn Lot.receive_order(edit self, order: LineOrder) -> List<SettledOrder> {
  claim @line.items() == with_order((old @line).items(), order)
  claim @settled_count == old @settled_count
  claim @settled
    == if @line.size > 0 or old @is_closed {
      old @settled
    } else {
      old @settled + [Move.order(order)]
    }

  claim if @line.size > 0 {
    @standing == old @standing and result.size == 0
  } else {
    are_settled(old @standing, old @is_closed, [order], @standing, result)
  }

  if not @line.is_empty() {
    @line[@line.size - 1].orders.push(order)
    return []
  }

  if not @is_closed { @settled = proof_only(@settled + [Move.order(order)]) }
  settle_orders(edit @standing, edit @is_closed, [order])
}

fn settle_orders(
  edit standing: Standing,
  edit is_closed: Bool,
  orders: [LineOrder],
) -> List<SettledOrder> {
  proved require if standing.is_withdrawn { is_closed }

  claim are_settled(old standing, old is_closed, orders, standing, result)
  claim is_closed == (old is_closed or standing.is_withdrawn)

  var settled = List<SettledOrder>()
  for order in orders {
    if is_closed {
      settled.push(SettledOrder { order, is_done: false })
    } else {
      settled.push(settle_order(edit standing, order))
      is_closed = standing.is_withdrawn
    }
  }

  settled
}

fn settle_order(edit standing: Standing, order: LineOrder) -> SettledOrder {
  claim standing == after_order(old standing, order) and result == due_order(old standing, order)

  match order.action {
    :withdraw => {
      is_done = not standing.is_late(order.at)
      if is_done { standing.is_withdrawn = true }
      SettledOrder { order, is_done }
    }
    :lower_reserve(amount) => {
      standing = standing.with_lower_reserve(amount, order.at)
        else return SettledOrder { order, is_done: false }
      met_reserve: Amount? = if standing.is_reserve_met() { amount } else { none }
      SettledOrder { order, is_done: true, met_reserve }
    }
  }
}

// Whether the bid with this number is in the line, and has no verdict yet.
pub fn Lot.awaits(self, number: Int) -> Bool {
  claim result == any i in 0..@line.size {
    @settled_count + i + 1 == number and @line[i].approval is :pending
  }

  number > @settled_count and @line.get(number - @settled_count - 1)?.approval == :pending
}

pub fn Lot.waiting_bid(self, number: Int) -> read Bid? {
  if @awaits(number) { @line[number - @settled_count - 1].bid } else { none }
}

// Returns the number of the bid at the back of the line.
pub fn Lot.newest_number(self) -> Int? {
  if @line.is_empty() { none } else { @settled_count + @line.size }
}

// Returns the bids that have no verdict yet, with their numbers.
pub fn Lot.unchecked(self) -> List<(Int, Entry)> {
  claim every i in 0..@line.size {
    if @line[i].approval is :pending {
      any found in result { found.0 == @settled_count + i + 1 and found.1 == @line[i] }
    }
  }

  claim every found in result {
    @awaits(found.0) and found.1 == @line[found.0 - @settled_count - 1]
  }

  var bids = List<(Int, Entry)>()
  for i, entry in @line {
    if entry.approval is :pending { bids.push((@settled_count + i + 1, entry)) }
  }

  bids
}

pub fn Lot.record_verdict(edit self, number: Int, is_approved: Bool) {
  require @awaits(number)

  // The verdict goes to that bid alone, and no bid moves.
  claim @line.size == (old @line).size and every i in 0..@line.size {
    @line[i] == Entry { ..(old @line)[i], approval: @line[i].approval }
      and @line[i].approval
        == if @settled_count + i + 1 == number {
          if is_approved { Approval.approved } else { Approval.declined }
        } else {
          (old @line)[i].approval
        }
  }

  claim @settled == old @settled and @settled_count == old @settled_count

  @line[number - @settled_count - 1].approval = if is_approved { :approved } else { :declined }
}

// Settles the bid at the front of the line, unless it's still being checked, and then the
// orders right behind it. A late bid needs no verdict, so it can't hold the lot open.
pub fn Lot.settle_next(edit self) -> Answer? {
  claim (result is not none)
    == ((old @line).first() is some(front)
      and (front.approval is not :pending
        or front.bid.at >= (old @standing).closes_at
        or old @is_closed))
  claim if result is none { identical(self, old self) }
  claim if result is some(answer) {
    answer.bid == (old @line)[0].bid
      and answer.number == @settled_count
      and @settled_count == old @settled_count + 1
      and @line.size == (old @line).size - 1
      and every i in 0..@line.size { @line[i] == (old @line)[i + 1] }
  }

  // What becomes of the bid is what the rules of bidding say, given that bid's own verdict.
  claim if result is some(answer) {
    (placed, outcome) = if old @is_closed {
      (old @standing, Outcome.late)
    } else {
      (old @line)[0].placed(@rules, @listing, old @standing)
    }

    answer.outcome == outcome
      and are_settled(placed, old @is_closed, (old @line)[0].orders, @standing, answer.orders)
  }

  // Nobody is told that they were declined unless the service said so.
  claim if result is some(answer) and answer.outcome is :declined {
    (old @line)[0].approval is :declined
  }

  // Until the close, every bid joins the history in its turn, with its own verdict.
  claim if result is some(answer) and not old @is_closed {
    @settled == old @settled + [Move.bid((old @line)[0])]
      and @accepted
        == if answer.outcome.is_accepted() { old @accepted + [answer.bid] } else { old @accepted }
  }

  // Only an approved bid, or an order, changes anything.
  claim @standing == old @standing
    or (old @line)[0].approval is :approved
    or @standing == after_orders(old @standing, (old @line)[0].orders)

  front = try @line.first()
  if front.approval is :pending and not @is_closed and not @standing.is_late(front.bid.at) {
    return none
  }

  entry = @line.remove(0)
  @settled_count += 1
  var outcome = Outcome.late
  if not @is_closed {
    (@standing, outcome) = @standing.place(@rules, @listing, entry.bid, entry.approval is :approved)
    @settled = proof_only(@settled + [Move.bid(entry)])
    if outcome.is_accepted() { @accepted = proof_only(@accepted + [entry.bid]) }
  }

  orders = settle_orders(edit @standing, edit @is_closed, entry.orders)
  Answer { number: @settled_count, bid: entry.bid, outcome, orders }
}

// Closes the lot if it's due, and returns how it ended.
pub fn Lot.close_if_due(edit self, now: Moment) -> Ending? {
  claim (result is not none)
    == (not old @is_closed and now >= @standing.closes_at and @line.size == 0)
  claim identical(self, Lot { ..old self, is_closed: old @is_closed or result is not none })

  // It's sold to the leader at the visible price, unless that's under the reserve.
  claim if result is some(ending) {
    if @standing.lead is some(lead) and lead.price >= (@standing.reserve else 1) {
      ending == :sold(lead.bid.bidder, lead.price)
    } else {
      ending is :no_sale
    }
  }

  if not @is_due(now) { return none }
  @is_closed = true
  @ending()
}

pub fn Lot.is_due(self, now: Moment) -> Bool {
  not @is_closed and now >= @standing.closes_at and @line.is_empty()
}

// How the lot would end if it closed as it stands.
pub fn Lot.ending(self) -> Ending {
  lead = @standing.lead else return :no_sale
  if @standing.is_reserve_met() { :sold(lead.bid.bidder, lead.price) } else { :no_sale }
}
