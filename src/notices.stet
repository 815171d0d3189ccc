// What the worker tells the auction house. No notice has a field for a maximum, or for a reserve
// that isn't met.
import json { Json }
import ./bidding { Outcome }
import ./sale { Amount }

pub type Notice =
  | received(Received)
  | answer(Answered)
  | order(Ruling)
  | price(Price)
  | sold(Sold)
  | no_sale(NoSale)
  | withdrawn(Withdrawn)
  | invalid(Invalid)
  | delayed(Delayed)

pub data Received { id: Text, lot: Text, number: Int, at: Moment }
pub data Answered { id: Text, lot: Text, number: Int, bidder: Text, outcome: Outcome }

pub type OrderKind = decide | pause | resume | withdraw | lower_reserve
pub type Effect = done | no_effect

pub fn Effect.of(is_done: Bool) -> Effect {
  if is_done { :done } else { :no_effect }
}

// What became of an order. Only a pause or a resume that's done has `at`, and only a
// `lower_reserve` that's done, and that the leader can meet, has `reserve`.
pub data Ruling {
  number: Int,
  id: Text,
  order: OrderKind,
  lot: Text? = none,
  bidder: Text? = none,
  approved: Bool? = none,
  outcome: Effect,
  at: Moment? = none,
  reserve: Amount? = none,
}

// A lot with no accepted bid has no leader and no price.
pub data Price {
  lot: Text,
  leader: Text?,
  price: Int?,
  next_bid: Int,
  is_reserve_met: Bool,
  closes_at: Moment,
}

pub data Sold { lot: Text, winner: Text, price: Int, closed_at: Moment }
pub data NoSale { lot: Text, closed_at: Moment }
pub data Withdrawn { lot: Text }

// These two change nothing in the sale, so they aren't logged or replayed.
pub data Invalid { id: Text?, line: Int, reason: Text }
pub data Delayed { id: Text, lot: Text, number: Int, reason: Text }

pub Notice is Json { tag = :member("type") }

// Notices that are waiting to be printed. It keeps only the latest price of each lot, and none once
// the lot has ended.
pub type Outbox { others: List<Notice> = [], prices: Map<Text, Price> = Map() }

pub fn Outbox.new() -> Outbox { Outbox {} }

pub fn Outbox.is_empty(self) -> Bool { @others.is_empty() and @prices.is_empty() }

pub fn Outbox.add(edit self, take notice: Notice) {
  match notice {
    :price(price) => {
      @prices[price.lot] = price
      return
    }
    :sold(Sold { lot, .. }) | :no_sale(NoSale { lot, .. }) | :withdrawn(Withdrawn { lot }) =>
      @prices.swap_remove(lot)
    :received(_) | :answer(_) | :order(_) | :invalid(_) | :delayed(_) => {}
  }

  @others.push(notice)
}

// Empties the outbox. The prices come last, after the answers to the bids that led to them.
pub fn Outbox.take_all(edit self) -> List<Notice> {
  var notices = replace(edit @others, [])
  for _, price in @prices { notices.push(:price(price)) }
  @prices.clear()
  notices
}

pub fn Notice.line(self) -> Text { "{json.encode(self)}\n" }
