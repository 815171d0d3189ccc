// A small sale, and a model of it that knows every verdict from the start and so has no waiting.
// The model follows NOTES.md, and shares no logic with the program.
import json
import ./bidding { Outcome }
import ./notices { Answered, NoSale, Notice, Price, Sold }
import ./sale { Increment, Listing, Rules, Sale }

// The sale begins at 09:00 on 2027-03-01, as a scene's clock does.
pub fn at(seconds: Int) -> Moment { Moment.from_seconds(1_803_891_600 + seconds) }

pub table Item | opening: Int | reserve: Int? | closes: Int {
  vase         | 2            | none          | 4
  desk         | 1            | 15            | 9
}

pub fn small_sale() -> Sale {
  increments = [Increment { from: 0, step: 2 }, Increment { from: 10, step: 5 }]
  lots = Item.all.map(item => Listing {
    id: item.name,
    opening: item.opening,
    reserve: item.reserve,
    closes_at: at(item.closes),
  })

  Sale { rules: Rules { increments: copy increments, extension: 3s }, lots }
}

pub type Bidder = ann | bo | cy | barred
pub type Max = Int where 1 <= it <= 30
pub data Sent { id: Text, item: Item, bidder: Bidder, max: Max, at: Moment }

// `prices[n]` is how the lot stands once its first n bids have been answered.
pub data Expected { answers: List<Answered>, prices: List<Price>, ending: Notice }

type ModelLot { item: Item, price: Int, closes_at: Moment, accepted: List<Sent> = [] }

fn one_step_above(amount: Int) -> Int {
  amount + if amount < 10 { 2 } else { 5 }
}

// The first of the highest.
fn ModelLot.leader(self) -> Sent? {
  copy @accepted.first_where(bid => @accepted.all(other => other.max <= bid.max))
}

fn ModelLot.is_reserve_met(self) -> Bool { (@leader()?.max else 0) >= (@item.reserve else 0) }

fn ModelLot.place(edit self, bid: Sent) -> Outcome {
  was = @leader()
  is_raise = was?.bidder == bid.bidder
  least = match was {
    none => @item.opening
    some(leader) => if is_raise { leader.max + 1 } else { one_step_above(@price) }
  }

  if bid.at >= @closes_at { return :late }
  if bid.bidder is :barred { return :declined }
  if bid.max < least { return :too_low }

  @accepted.push(bid)
  leader = @leader() else panic("there's a bid")
  rival = @accepted.filter(other => other.bidder != leader.bidder).map(other => other.max).max()
  if rival is some(most) and not is_raise { @price = min(one_step_above(most), leader.max) }
  if @item.reserve is some(reserve) and leader.max >= reserve { @price = max(@price, reserve) }
  @closes_at = max(@closes_at, bid.at + 3s)
  if leader.bidder == bid.bidder { :leading } else { :outbid }
}

fn ModelLot.shown(self) -> Price {
  leader = @leader()
  Price {
    lot: @item.name,
    leader: leader?.bidder.name,
    price: leader.map(_ => @price),
    next_bid: if leader is none { @item.opening } else { one_step_above(@price) },
    is_reserve_met: @is_reserve_met(),
    closes_at: @closes_at,
  }
}

fn ModelLot.ending(self) -> Notice {
  if @leader() is some(leader) and @is_reserve_met() {
    :sold(Sold {
      lot: @item.name,
      winner: leader.bidder.name,
      price: @price,
      closed_at: @closes_at,
    })
  } else {
    :no_sale(NoSale { lot: @item.name, closed_at: @closes_at })
  }
}

// What should be said of this item, if these are all of the sale's bids.
pub fn expected_for(item: Item, sent: [Sent]) -> Expected {
  var lot = ModelLot { item, price: item.opening, closes_at: at(item.closes) }
  var answers = List<Answered>()
  var prices: List<Price> = [lot.shown()]
  for i, bid in sent.filter(bid => bid.item == item) {
    outcome = lot.place(bid)
    bidder = bid.bidder.name
    answers.push(Answered { id: bid.id, lot: item.name, number: i + 1, bidder, outcome })
    prices.push(lot.shown())
  }

  Expected { answers, prices, ending: lot.ending() }
}

// ## What the program said

pub fn notices_in(output: Str) -> List<Notice> {
  output.lines().map(line => json.decode_strict<Notice>(line))
}

pub fn answers_in(told: [Notice], item: Item) -> List<Answered> {
  told.filter_map(notice => if notice is :answer(it) and it.lot == item.name { it } else { none })
}

pub fn prices_in(told: [Notice], item: Item) -> List<Price> {
  told.filter_map(notice => if notice is :price(it) and it.lot == item.name { it } else { none })
}

pub fn endings_in(told: [Notice], item: Item) -> List<Notice> {
  told.filter(notice => {
    notice is :sold(Sold { lot, .. }) | :no_sale(NoSale { lot, .. }) and lot == item.name
  })
}
