import ./model {
  Act, Bidder, Command, Given, Item, Max, Sent, answers_in, endings_in, expected_for, prices_in,
  rulings_in, small_sale,
}
import ./samples { at }

fn two_lots() -> House { House(small_sale()) }

// The real house, with verdicts in any order and at any time.
type Run { house: House = two_lots(), log: List<Text> = [], told: List<Notice> = [] }

fn Run.record(edit self, event: Event) {
  @log.push(json.encode(event))
  @told.append(@house.apply(event))
}

fn Run.answer(edit self, waiting: (Question, Int)) {
  (question, number) = waiting
  is_approved = question.bidder != "barred"
  @record(:checked(Verdict { lot: question.lot, number, is_approved }))
}

fn Run.tick(edit self, second: Int) {
  for event in @house.closings(at(second)) { @record(event) }
}

// Whatever has been said so far is the model's, and each lot's latest price is up to date.
fn Run.check_against_model(self, sent: [Act]) {
  for item in Item.all {
    expected = expected_for(item, sent)
    answers = answers_in(@told, item)
    expect expected.answers.starts_with(answers)
    expect rulings_in(@told, item).all(ruling => expected.rulings.has(ruling))

    price = expected_for(item, sent, answers.size).price
    shown = [expected_for(item, []).price] + prices_in(@told, item)
    expect shown.last() == price or endings_in(@told, item) is [:withdrawn(_)]
    for i in 1..shown.size { expect shown[i] != shown[i - 1] }

    // This is the price that a restart would print.
    is_open = endings_in(@told, item).is_empty()
    expect prices_in(@house.open_prices(), item) == if is_open { [price] } else { [] }
  }
}

type Step = bid(Item, Bidder, Max) | verdict(u8) | next_second | order(Command)

// Plays a sale to its end, and checks its notices against the model's and a replay's.
fn play(steps: [Step]) -> List<Notice> {
  var run = Run {}, sent = List<Act>(), second = 0
  for step in steps {
    match step {
      :bid(item, bidder, max) => {
        bid = Bid { id: "b{sent.size}", bidder: bidder.name, max, at: at(second) }
        sent.push(:bid(Sent { id: bid.id, item, bidder, max, at: bid.at }))
        run.record(:arrived(Arrival { lot: item.name, bid }))
      }
      :verdict(choice) => {
        questions = run.house.questions()
        if not questions.is_empty() { run.answer(questions[Int(choice) % questions.size]) }
      }
      :order(command) => {
        given = Given { id: "o{sent.size}", command, at: at(second) }
        sent.push(:order(given))
        run.record(instruction(given.line(), second))
      }
      :next_second => {
        second += 1
        run.tick(second)
      }
    }

    run.check_against_model(sent)
  }

  while run.house.questions().last() is some(waiting) {
    run.answer(waiting)
    run.check_against_model(sent)
  }

  run.tick(second + 10)
  expect run.house.is_over()
    and run.told.count(told => told is :sold(_) | :no_sale(_) | :withdrawn(_)) == 2
  for item in Item.all {
    expected = expected_for(item, sent)
    expect answers_in(run.told, item) == expected.answers
    expect rulings_in(run.told, item) == expected.rulings
    expect endings_in(run.told, item) == [expected.ending]
  }

  var replayed = two_lots(), retold = List<Notice>()
  for line in run.log {
    retold.append(replayed.apply(json.decode_strict<Event>(line)))
  }

  expect retold == run.told
  retold
}

test "whenever the verdicts come, the notices are the model's, and a replay's" (steps: List<Step>) {
  _ = play(steps.filter(step => step is not :order(_)))
  _ = play(steps + [Step.order(:resume)])
}

fn without_pauses(steps: [Step]) -> List<Step> {
  var kept = List<Step>(), is_paused = false
  for step in steps {
    match step {
      :order(:pause) => is_paused = true
      :order(:resume) => is_paused = false
      :next_second if is_paused => {}
      else => kept.push(step)
    }
  }

  kept
}

fn results(told: [Notice], item: Item) -> (List<Outcome>, List<Text>) {
  endings: List<Text> = endings_in(told, item).map(ending => match ending {
    :sold(sold) => "{sold.winner} at {sold.price}"
    :withdrawn(_) => "withdrawn"
    else => "no sale"
  })

  (answers_in(told, item).map(answer => answer.outcome), endings)
}

// Drawn steps seldom put a pause near a close, so each of these has one or ends one.
type Seconds = Int where 0 <= it <= 4
data Spell { is_paused: Bool, seconds: Seconds, steps: List<Step> } where steps.size <= 5
type Spells = List<Spell> where it.size <= 8

test "a sale has the same results with its paused time cut out" (spells: Spells) {
  var steps = List<Step>()
  for spell in spells {
    steps.push(:order(if spell.is_paused { :pause } else { :resume }))
    steps.grow_by(spell.seconds, :next_second)
    steps.extend(spell.steps)
  }

  (paused, cut) = (play(steps + [Step.order(:resume)]), play(without_pauses(steps)))
  for item in Item.all { expect results(paused, item) == results(cut, item) }
}

// Drawn steps seldom lower a reserve that isn't met, so these are all about the desk's.
type Low = Int where 1 <= it <= 16
type Haggle = bid(Bidder, Low) | lower_reserve(Low) | verdict(u8) | next_second
type Haggles = List<Haggle> where it.size <= 16

fn steps_of(haggles: [Haggle]) -> List<Step> {
  haggles.map(haggle => match haggle {
    :bid(bidder, max) => Step.bid(:desk, bidder, max)
    :lower_reserve(amount) => Step.order(:lower_reserve(:desk, amount))
    :verdict(choice) => Step.verdict(choice)
    :next_second => Step.next_second
  })
}

test "a lowering changes no earlier bid's answer, and the lot sells for no less than its reserve" (
  earlier: Haggles,
  amount: Low,
  later: Haggles,
) {
  haggles = earlier + [Haggle.lower_reserve(amount)] + later
  told = play(steps_of(haggles))
  expect answers_in(told, :desk).starts_with(answers_in(play(steps_of(earlier)), :desk))

  amounts = haggles.filter_map(haggle => if haggle is :lower_reserve(it) { it } else { none })
  last_done = rulings_in(told, :desk).last_where(ruling => ruling.outcome is :done)
  reserve = if last_done is some(ruling) { amounts[ruling.number - 1] } else { 15 }
  if endings_in(told, :desk) is [:sold(sold)] { expect sold.price >= reserve }
}

fn instruction(line: Str, second: Int) -> Event {
  :ordered(Instruction { order: json.decode_strict<Order>(line), at: at(second) })
}

fn arrival(lot: Text, max: Max, moment: Moment) -> Event {
  :arrived(Arrival { lot, bid: Bid { id: "b", bidder: "ann", max, at: moment } })
}

fn approval(number: Int) -> Event { :checked(Verdict { lot: "vase", number, is_approved: true }) }

fn no_sale(lot: Text, second: Int) -> Event {
  :closed(Closing { lot, at: at(second), ending: :no_sale })
}

test "an event that can't have happened is refused" {
  var house = two_lots()
  _ = house.apply(arrival("vase", 9, at(1)))
  expect house.apply(arrival("sofa", 9, at(1))) fails :unknown_lot
  expect house.apply(arrival("vase", 9, at(0))) fails :out_of_order
  expect house.apply(approval(each(Int.min_value(), 0, 2, Int.max_value()))) fails :not_awaited
  expect house.apply(no_sale("vase", 100)) fails :not_due
  expect house.apply(no_sale("sofa", 100)) fails :unknown_lot
  expect house.apply(no_sale("desk", 0)) fails :out_of_order
  expect house.apply(no_sale("desk", 8)) fails :not_due
  expect house.apply(instruction(`{"id":"","order":"pause"}`, 0)) fails :out_of_order
  expect house.apply(instruction(`{"id":"","order":"withdraw","lot":"sofa"}`, 1)) fails :unknown_lot

  _ = house.apply(approval(1))
  expect house.apply(approval(1)) fails :not_awaited
  expect house.apply(no_sale("vase", 100)) fails :other_ending
}

test "a leader's higher maximum causes no price notice" {
  var run = Run {}
  for event in [arrival("vase", 9, at(0)), approval(1), arrival("vase", 20, at(0)), approval(2)] {
    run.record(event)
  }

  expect answers_in(run.told, :vase).map(answer => answer.outcome) == [:leading, :leading]
  expect run.told.count(told => told is :price(_)) == 1
}

test "a stamp keeps its microseconds in JSON" {
  event = arrival("vase", 9, at(1) + 7us)
  expect json.decode_strict<Event>(json.encode(event)) == event
}
