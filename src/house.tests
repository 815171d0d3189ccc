import ./bidding { Outcome }
import ./sale { Increment, Listing, Rules }

fn at(seconds: Int) -> Moment { Moment.from_seconds(seconds) }

table Item | opening: Int | reserve: Int? | closes: Int {
  vase     | 2            | none          | 4
  desk     | 1            | 15            | 9
}

fn two_lots() -> House {
  increments = [Increment { from: 0, step: 2 }, Increment { from: 10, step: 5 }]
  lots = Item.all.map(item => Listing {
    id: item.name,
    opening: item.opening,
    reserve: item.reserve,
    closes_at: at(item.closes),
  })

  House(Sale { rules: Rules { increments: copy increments, extension: 3s }, lots })
}

// ## A model, which knows every verdict from the start and so has no waiting

type Bidder = ann | bo | cy | barred
type Max = Int where 1 <= it <= 30
data Sent { item: Item, bidder: Bidder, max: Max, second: Int }

fn model_step(amount: Int) -> Int {
  if amount < 10 { 2 } else { 5 }
}

// The first of the highest.
fn model_leader(accepted: [Sent]) -> Sent? {
  copy accepted.first_where(bid => accepted.all(other => other.max <= bid.max))
}

// Returns the outcome of each of the item's bids, and how it ends.
fn model(item: Item, sent: [Sent]) -> (List<Outcome>, Notice) {
  var accepted = List<Sent>()
  var outcomes = List<Outcome>()
  var price = item.opening
  var closes = item.closes
  for bid in sent.filter(bid => bid.item == item) {
    was = model_leader(accepted)
    is_raise = was?.bidder == bid.bidder
    least = match was {
      none => item.opening
      some(leader) => if is_raise { leader.max + 1 } else { price + model_step(price) }
    }

    if bid.second >= closes {
      outcomes.push(:late)
      continue
    }

    if bid.bidder is :barred {
      outcomes.push(:declined)
      continue
    }

    if bid.max < least {
      outcomes.push(:too_low)
      continue
    }

    accepted.push(bid)
    leader = model_leader(accepted) else panic("there's a bid")
    rival = accepted.filter(other => other.bidder != leader.bidder).map(other => other.max).max()
    if rival is some(most) and not is_raise { price = min(most + model_step(most), leader.max) }
    if item.reserve is some(reserve) and leader.max >= reserve { price = max(price, reserve) }
    closes = max(closes, bid.second + 3)
    outcomes.push(if leader.bidder == bid.bidder { :leading } else { :outbid })
  }

  if model_leader(accepted) is some(leader) and leader.max >= (item.reserve else 0) {
    sold = Sold { lot: item.name, winner: leader.bidder.name, price, closed_at: at(closes) }
    return (outcomes, :sold(sold))
  }

  (outcomes, :no_sale(NoSale { lot: item.name, closed_at: at(closes) }))
}

// ## The real house, with verdicts in any order and at any time

type Run { house: House = two_lots(), log: List<Text> = [], told: List<Notice> = [] }

fn Run.record(edit self, event: Event) {
  @log.push(json.encode(event))
  @told.append(@house.apply(event))
}

fn Run.answer(edit self, question: Question) {
  is_approved = question.bidder != "barred"
  @record(:checked(Verdict { lot: question.lot, number: question.number, is_approved }))
}

fn Run.tick(edit self, second: Int) {
  for event in @house.closings(at(second)) { @record(event) }
}

fn Run.outcomes(self, item: Item) -> List<Outcome> {
  @told.filter_map(told => if told is :answer(it) and it.lot == item.name {
    it.outcome
  } else {
    none
  })
}

type Step = bid(Item, Bidder, Max) | verdict(u8) | next_second

test "whenever the verdicts come, the results are the model's, and a replay's" (steps: List<Step>) {
  var run = Run {}, sent = List<Sent>(), second = 0
  for step in steps {
    match step {
      :bid(item, bidder, max) => {
        sent.push(Sent { item, bidder, max, second })
        bid = Bid { id: "b{sent.size}", bidder: bidder.name, max, at: at(second) }
        run.record(:arrived(Arrival { lot: item.name, bid }))
      }
      :verdict(choice) => {
        questions = run.house.questions()
        if not questions.is_empty() { run.answer(questions[Int(choice) % questions.size]) }
      }
      :next_second => {
        second += 1
        run.tick(second)
      }
    }
  }

  while run.house.questions().last() is some(question) { run.answer(question) }
  run.tick(second + 10)

  expect run.house.is_over() and run.told.count(told => told is :sold(_) | :no_sale(_)) == 2
  for item in Item.all {
    (outcomes, ending) = model(item, sent)
    expect run.outcomes(item) == outcomes and run.told.has(ending)
  }

  var replayed = two_lots(), retold = List<Notice>()
  for line in run.log {
    retold.append(replayed.apply(json.decode_strict<Event>(line)))
  }

  expect retold == run.told
}

fn arrival(lot: Text, max: Max, moment: Moment) -> Event {
  :arrived(Arrival { lot, bid: Bid { id: "b", bidder: "ann", max, at: moment } })
}

fn approval(number: Int) -> Event { :checked(Verdict { lot: "vase", number, is_approved: true }) }

fn no_sale(lot: Text, second: Int) -> Event {
  :closed(Closing { lot, at: at(second), ending: :no_sale })
}

test "an event that can't have happened is refused" {
  var house = two_lots()
  _ = house.apply(arrival("vase", 9, at(1)))
  expect house.apply(arrival("sofa", 9, at(1))) fails :unknown_lot
  expect house.apply(arrival("vase", 9, at(0))) fails :out_of_order
  expect house.apply(approval(each(Int.min_value(), 0, 2, Int.max_value()))) fails :not_awaited
  expect house.apply(no_sale("vase", 100)) fails :not_due
  expect house.apply(no_sale("desk", 8)) fails :not_due

  _ = house.apply(approval(1))
  expect house.apply(approval(1)) fails :not_awaited
  expect house.apply(no_sale("vase", 100)) fails :other_ending
}

test "a leader's higher maximum causes no price notice" {
  var run = Run {}
  for event in [arrival("vase", 9, at(0)), approval(1), arrival("vase", 20, at(0)), approval(2)] {
    run.record(event)
  }

  expect run.outcomes(:vase) == [:leading, :leading]
  expect run.told.count(told => told is :price(_)) == 1
}

test "a stamp keeps its microseconds in JSON" {
  event = arrival("vase", 9, at(1) + 7us)
  expect json.decode_strict<Event>(json.encode(event)) == event
}
