import ./model { Bidder, Command, Given, Item, Max, small_sale }
import ./sale { Amount, Listing, Name }
import ./samples { at, sale_of }

fn one_lot() -> House {
  House(sale_of(extension: 30s, lots: [Listing { id: "vase", opening: 50, closes_at: at(60) }]))
}

pub const anns_bid = `{"id":"b1","lot":"vase","bidder":"ann","max":777}`

fn about(bidder: Text, serial: Int) -> CheckId {
  CheckId { question: Question { lot: "vase", bidder }, serial }
}

const about_ann = about("ann", 1)
const anns_check = Attempt { check: about_ann }

pub fn line(text: Str, second: Int) -> Input {
  :line(Line { number: 1, text: text.bytes, at: at(second) })
}

pub fn work_for(inputs: [Input]) -> Work {
  var work = Work {}
  var clerk = work.take_over(one_lot())
  for input in inputs { work.handle(edit clerk, input) }
  work
}

fn Work.has_ending(self) -> Bool { @notices.any(notice => notice is :sold(_) | :no_sale(_)) }

test "a timely bid is checked, and the first tick after its extension closes the lot" {
  inputs: List<Input> = [
    line(anns_bid, 59),
    :tick(at(70)),
    :verdict(about_ann, true),
    :tick(at(88)),
  ]
  work = work_for(inputs)
  expect work.attempts == [anns_check] and not work.has_ending()
  expect work_for(inputs + [Input.tick(at(89))]).has_ending()
}

test "any bid is recorded and checked as it was sent" (id: Text, bidder: Name, max: Amount) {
  text = json.object().put("id", id).put("lot", "vase").put("bidder", bidder).put("max", max)
  work = work_for([line("{text.finish()}", 1)])
  if bidder.size > 1000 {
    expect work.events == [] and work.notices is [:invalid(_)]
    return
  }

  bid = Bid { id, bidder, max, at: at(1) }
  expect work.events == [:arrived(Arrival { lot: "vase", bid })]
  expect work.attempts == [Attempt { check: about(bidder, 1) }]
}

test "a late bid isn't checked, and a verdict that's no longer needed is dropped" {
  work = work_for([line(anns_bid, 60), :verdict(about_ann, true), :no_verdict(about_ann, "down")])
  expect work.attempts == [] and work.events.size == 1
}

test "a check with no verdict is tried again, and reported once" {
  again = Attempt { ..anns_check, is_first: false }
  work =
    work_for([line(anns_bid, 1), :no_verdict(about_ann, "down"), :no_verdict(about_ann, "down")])
  expect work.attempts == [anns_check, again, again]
  expect work.notices.count(notice => notice is :delayed(_)) == 1
}

test "a verdict skips a bid that it has just shown to be late" {
  work = work_for([line(anns_bid, 59), line(anns_bid, 61), :verdict(about_ann, false)])
  expect work.events is [:arrived(_), :arrived(_), :checked(Verdict { number: 1, .. })]
  expect work.notices.last() is some(:answer(answer)) and answer.outcome is :late
}

test "a check isn't tried again once its bids have turned out to be late" {
  about_bo = about("bo", 1)
  work = work_for([
    line(anns_bid.replace("ann", "bo"), 59),
    line(anns_bid, 61),
    :verdict(about_bo, false),
    :no_verdict(about("ann", 2), "down"),
  ])
  expect work.attempts == [Attempt { check: about_bo }, Attempt { check: about("ann", 2) }]
  expect not work.notices.any(notice => notice is :delayed(_))
}

test "a reply to an earlier check doesn't reach the same bidder's next bid" {
  inputs: List<Input> = [line(anns_bid, 1), :verdict(about_ann, false), line(anns_bid, 2)]
  stale = each(Input.verdict(about_ann, true), :no_verdict(about_ann, "down"))
  expect work_for(inputs + [stale]) == work_for(inputs)
}

test "stamps don't go backward when the clock does" {
  work = work_for([line(anns_bid, 20), line(anns_bid, 10)])
  expect work.notices[1] is :received(second) and second.at == at(20)
}

// ## Secrets

fn Work.latest_check(self, question: Question) -> CheckId {
  (@attempts.last_where(attempt => attempt.check.question == question)
    else panic("it was asked")).check
}

type Step = bid(Item, Bidder, Max) | verdict(u8) | no_verdict(u8) | next_second | order(Command)

// Plays a sale in which Ann adds this much to each of her bids, and the desk's reserve is twice as
// much, less whatever staff take off. Returns all that's printed, and all that's asked of the
// approval service.
fn what_leaves(secret: Amount, steps: [Step]) -> (List<Text>, List<Attempt>) {
  var terms = small_sale()
  terms.lots[Int(Item.desk)].reserve = 2 * secret
  var work = Work {}, second = 0
  var clerk = work.take_over(House(terms))
  for number, step in steps {
    input: Input = match step {
      :bid(item, bidder, max) => {
        most = if bidder is :ann { secret + max } else { max }
        sent = SentBid { id: "b{number}", lot: item.name, bidder: bidder.name, max: most }
        :line(Line { number, text: json.encode(sent).bytes, at: at(second) })
      }
      :order(:lower_reserve(item, cut)) => {
        order = Order.lower_reserve(Lowering {
          id: "o{number}",
          lot: item.name,
          reserve: 2 * secret - cut,
        })

        :line(Line { number, text: json.encode(order).bytes, at: at(second) })
      }
      :order(command) => {
        given = Given { id: "o{number}", command, at: at(second) }
        :line(Line { number, text: given.line().bytes, at: given.at })
      }
      :verdict(choice) | :no_verdict(choice) => {
        questions = clerk.house.questions()
        if questions.is_empty() { continue }
        (question, _) = questions[Int(choice) % questions.size]
        is_approved = question.bidder != "barred"
        if step is :verdict(_) {
          :verdict(work.latest_check(question), is_approved)
        } else {
          :no_verdict(work.latest_check(question), "down")
        }
      }
      :next_second => {
        second += 1
        :tick(at(second))
      }
    }

    work.handle(edit clerk, input)
  }

  ((work.notices + clerk.house.open_prices()).map(notice => notice.line()), work.attempts)
}

test "nothing that leaves depends on an unbeaten maximum or an unmet reserve" (steps: List<Step>) {
  expect what_leaves(100, steps) == what_leaves(7_654_321, steps)
}

// ## Shared checks

type Move =
  | bid(Item, Bidder, Max)
  | reply(u8, verdict: Bool?)
  | next_second
  | restart
  | decide(Item, Bidder, is_approved: Bool)
  | withdraw(Item)

// `out` has the attempts that have yet to get a reply, and `delayed` the bids reported in this run.
// `dropped` has the checks that ended with an attempt out, whose replies may still come.
type Trial {
  clerk: Clerk,
  second: Int,
  out: List<CheckId>,
  delayed: List<(Question, Int)> = [],
  dropped: Set<CheckId> = Set(),
}

fn Trial.new(take house: House, second: Int) -> Trial {
  var work = Work {}
  clerk = work.take_over(house)
  expect work.attempts.all(attempt => attempt.is_first)
  Trial { clerk, second, out: work.attempts.map(attempt => attempt.check) }
}

fn Trial.handle(edit self, input: Input) -> Work {
  var work = Work {}
  work.handle(edit @clerk, input)
  for attempt in work.attempts {
    expect attempt.is_first == (input is :line(_))
    @out.push(attempt.check)
  }

  @dropped.add_all(work.dropped)
  work
}

fn Trial.waiting_for(self, question: Question) -> List<Int> {
  @clerk.house.questions().filter(bid => bid.0 == question).map(bid => bid.1)
}

fn Trial.decide(edit self, lot: Text, bidder: Name, is_approved: Bool) {
  question = Question { lot, bidder }
  due = @waiting_for(question).map(number => Event.checked(Verdict { lot, number, is_approved }))
  text = json.encode(Order.decide(Decision { id: "o", lot, bidder, approved: is_approved }))
  work = @handle(:line(Line { number: 1, text: text.bytes, at: at(@second) }))
  expect work.notices[0] is :order(ruling) and (ruling.outcome is :no_effect) == due.is_empty()
  expect due.starts_with(work.events[1..]) and @waiting_for(question) == []
  expect work.dropped.any(check => check.question == question) == not due.is_empty()
}

fn Trial.reply(edit self, check: CheckId, verdict: Bool?) {
  if @dropped.has(check) {
    input: Input = if verdict is some(it) {
      :verdict(check, it)
    } else {
      :no_verdict(check, "down")
    }

    expect @handle(input) == Work {}
    return
  }

  question = check.question
  waiting = @waiting_for(question)
  if verdict is some(is_approved) {
    due = waiting.map(number => Event.checked(Verdict { lot: question.lot, number, is_approved }))
    work = @handle(:verdict(check, is_approved))
    expect due.starts_with(work.events) and @waiting_for(question) == []
    return
  }

  unreported = waiting.filter(number => not @delayed.has((question, number)))
  work = @handle(:no_verdict(check, "down"))
  expect work.notices.filter_map(notice => if notice is :delayed(it) { it.number } else { none })
    == unreported
  expect work.attempts.is_empty() == waiting.is_empty()
  for number in unreported { @delayed.push((question, number)) }
}

test "each waiting bid has one attempt out, whose reply reaches just its own bids" (
  moves: List<Move>,
) {
  var trial = Trial(House(small_sale()), 0)
  for move in moves {
    match move {
      :bid(item, bidder, max) => {
        text = json.encode(SentBid { id: "b", lot: item.name, bidder: bidder.name, max })
        _ = trial.handle(:line(Line { number: 1, text: text.bytes, at: at(trial.second) }))
      }
      :reply(choice, verdict) => if not trial.out.is_empty() {
        check = trial.out.remove(Int(choice) % trial.out.size)
        trial.reply(check, verdict)
      }
      :next_second => trial.second += 1
      :decide(item, bidder, is_approved) => trial.decide(item.name, bidder.name, is_approved)
      :withdraw(item) => {
        given = Given { id: "o", command: :withdraw(item), at: at(trial.second) }
        _ = trial.handle(:line(Line { number: 1, text: given.line().bytes, at: given.at }))
      }
      :restart => trial = Trial(trial.clerk.house, trial.second)
    }

    wanted = trial.out.filter(check => not trial.dropped.has(check))
    asked = Set.of(wanted.map(check => check.question))
    expect asked.size == wanted.size
    expect asked == Set.of(trial.clerk.house.questions().map(bid => bid.0))
  }
}
