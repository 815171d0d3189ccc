// A small sale, and a model of it that knows every verdict from the start and so has no waiting.
// The model follows NOTES.md, and shares no logic with the program. It has no countdown, and moves
// its closing times at each resume.
import json
import ./bidding { Outcome }
import ./notices { Answered, NoSale, Notice, Price, Ruling, Sold, Withdrawn }
import ./sale { Increment, Listing, Rules, Sale }
import ./samples { at }

pub table Item | opening: Int | reserve: Int? | closes: Int {
  vase         | 2            | none          | 4
  desk         | 1            | 15            | 9
}

pub fn small_sale() -> Sale {
  increments = [Increment { from: 0, step: 2 }, Increment { from: 10, step: 5 }]
  lots = Item.all.map(item => Listing {
    id: item.name,
    opening: item.opening,
    reserve: item.reserve,
    closes_at: at(item.closes),
  })

  Sale { rules: Rules { increments: copy increments, extension: 3s }, lots }
}

pub type Bidder = ann | bo | cy | barred
pub type Max = Int where 1 <= it <= 30
pub data Sent { id: Text, item: Item, bidder: Bidder, max: Max, at: Moment }

// Staff decide as the service would, so that every verdict is still known from the start.
pub type Command = pause | resume | withdraw(Item) | decide(Item, Bidder) | lower_reserve(Item, Max)
pub data Given { id: Text, command: Command, at: Moment }
pub type Act = bid(Sent) | order(Given)

pub fn Given.line(self) -> Text {
  fields = json.object().put("id", @id)
  whole = match @command {
    :pause => fields.put("order", "pause")
    :resume => fields.put("order", "resume")
    :withdraw(item) => fields.put("order", "withdraw").put("lot", item.name)
    :decide(item, bidder) => fields
      .put("order", "decide")
      .put("lot", item.name)
      .put("bidder", bidder.name)
      .put("approved", bidder is not :barred)
    :lower_reserve(item, reserve) =>
      fields.put("order", "lower_reserve").put("lot", item.name).put("reserve", reserve)
  }

  "{whole.finish()}\n"
}

// `rulings` are those of the pauses, the resumes and the lot's own withdrawals and lowerings.
pub data Expected {
  answers: List<Answered>,
  rulings: List<Ruling>,
  price: Price,
  ending: Notice,
  ended_at: Moment,
}

type ModelLot {
  item: Item,
  price: Int,
  reserve: Int?,
  closes_at: Moment,
  accepted: List<Sent> = [],
  paused_at: Moment? = none,
  withdrawn_at: Moment? = none,
}

fn one_step_above(amount: Int) -> Int {
  amount + if amount < 10 { 2 } else { 5 }
}

// The first of the highest.
fn ModelLot.leader(self) -> Sent? {
  copy @accepted.first_where(bid => @accepted.all(other => other.max <= bid.max))
}

fn ModelLot.is_reserve_met(self) -> Bool { (@leader()?.max else 0) >= (@reserve else 0) }

fn ModelLot.is_too_late(self, stamp: Moment) -> Bool {
  @withdrawn_at is not none or (@paused_at else stamp) >= @closes_at
}

fn ModelLot.place(edit self, bid: Sent) -> Outcome {
  was = @leader()
  is_raise = was?.bidder == bid.bidder
  least = match was {
    none => @item.opening
    some(leader) => if is_raise { leader.max + 1 } else { one_step_above(@price) }
  }

  if @is_too_late(bid.at) { return :late }
  if bid.bidder is :barred { return :declined }
  if bid.max < least { return :too_low }

  @accepted.push(bid)
  leader = @leader() else panic("there's a bid")
  rival = @accepted.filter(other => other.bidder != leader.bidder).map(other => other.max).max()
  if rival is some(most) and not is_raise { @price = min(one_step_above(most), leader.max) }
  if @reserve is some(reserve) and leader.max >= reserve { @price = max(@price, reserve) }
  @closes_at = max(@closes_at, (@paused_at else bid.at) + 3s)
  if leader.bidder == bid.bidder { :leading } else { :outbid }
}

fn ModelLot.obey(edit self, number: Int, given: Given) -> Ruling? {
  Given { id, command, at: stamp } = given
  match command {
    :pause => {
      if @paused_at is not none {
        return Ruling { number, id, order: :pause, outcome: :no_effect }
      }

      @paused_at = stamp
      Ruling { number, id, order: :pause, outcome: :done, at: stamp }
    }
    :resume => {
      began = @paused_at.take()
        else return Ruling { number, id, order: :resume, outcome: :no_effect }
      if @closes_at > began { @closes_at += stamp - began }
      Ruling { number, id, order: :resume, outcome: :done, at: stamp }
    }
    :withdraw(item) if item == @item => {
      ruling = Ruling { number, id, order: :withdraw, lot: item.name, outcome: :no_effect }
      if @is_too_late(stamp) { return ruling }
      @withdrawn_at = stamp
      Ruling { ..ruling, outcome: :done }
    }
    :lower_reserve(item, amount) if item == @item => {
      ruling = Ruling { number, id, order: :lower_reserve, lot: item.name, outcome: :no_effect }
      if @is_too_late(stamp) or @is_reserve_met() or amount >= (@reserve else 0) { return ruling }
      @reserve = amount
      if not @is_reserve_met() { return Ruling { ..ruling, outcome: :done } }
      @price = max(@price, amount)
      Ruling { ..ruling, outcome: :done, reserve: amount }
    }
    :withdraw(_) | :decide(_, _) | :lower_reserve(_, _) => none
  }
}

fn ModelLot.shown(self) -> Price {
  leader = @leader()
  Price {
    lot: @item.name,
    leader: leader?.bidder.name,
    price: leader.map(_ => @price),
    next_bid: if leader is none { @item.opening } else { one_step_above(@price) },
    is_reserve_met: @is_reserve_met(),
    closes_at: @closes_at,
  }
}

fn ModelLot.ending(self) -> Notice {
  if @withdrawn_at is not none { return :withdrawn(Withdrawn { lot: @item.name }) }
  if @leader() is some(leader) and @is_reserve_met() {
    :sold(Sold {
      lot: @item.name,
      winner: leader.bidder.name,
      price: @price,
      closed_at: @closes_at,
    })
  } else {
    :no_sale(NoSale { lot: @item.name, closed_at: @closes_at })
  }
}

// What should be said of this item, if these are all of the sale's bids and orders. With
// `bid_count`, it's how the lot stands while only that many of its bids have been answered.
pub fn expected_for(item: Item, acts: [Act], bid_count: Int? = none) -> Expected {
  var lot = ModelLot {
    item,
    price: item.opening,
    reserve: item.reserve,
    closes_at: at(item.closes),
  }

  var answers = List<Answered>(), rulings = List<Ruling>(), order_count = 0
  var is_held_up = false
  for act in acts {
    match act {
      :bid(bid) if bid.item == item and bid_count == answers.size => is_held_up = true
      :bid(bid) => if bid.item == item {
        (number, bidder, outcome) = (answers.size + 1, bid.bidder.name, lot.place(bid))
        answers.push(Answered { id: bid.id, lot: item.name, number, bidder, outcome })
      }
      :order(given) => {
        order_count += 1
        if is_held_up and given.command is :lower_reserve(_, _) { continue }
        if lot.obey(order_count, given) is some(ruling) { rulings.push(ruling) }
      }
    }
  }

  ended_at = lot.withdrawn_at else lot.closes_at
  Expected { answers, rulings, price: lot.shown(), ending: lot.ending(), ended_at }
}

// ## What the program said

pub fn answers_in(told: [Notice], item: Item) -> List<Answered> {
  told.filter_map(notice => if notice is :answer(it) and it.lot == item.name { it } else { none })
}

pub fn rulings_in(told: [Notice], item: Item) -> List<Ruling> {
  told
    .filter_map(notice => if notice is :order(it) { it } else { none })
    .filter(ruling => ruling.order is not :decide and (ruling.lot else item.name) == item.name)
    .sorted_by(ruling => ruling.number)
}

pub fn prices_in(told: [Notice], item: Item) -> List<Price> {
  told.filter_map(notice => if notice is :price(it) and it.lot == item.name { it } else { none })
}

pub fn endings_in(told: [Notice], item: Item) -> List<Notice> {
  told.filter(notice => {
    notice is :sold(Sold { lot, .. }) | :no_sale(NoSale { lot, .. }) | :withdrawn(Withdrawn { lot })
      and lot == item.name
  })
}
