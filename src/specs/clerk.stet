// The spec functions that the clerk's claims are written in.
part of clerk

// ## Lines of input

spec fn bid_in(line: Line) -> SentBid? {
  json.decode_strict<SentBid>(line.text) catch _ { none }
}

spec fn order_in(line: Line) -> Order? {
  json.decode_strict<Order>(line.text) catch _ { none }
}

spec fn is_for(house: House, order: Order) -> Bool {
  if order is :decide(Decision { lot, .. })
      | :withdraw(LotOrder { lot, .. })
      | :lower_reserve(Lowering { lot, .. }) {
    house.has_lot(lot)
  }
}

// ## Events

// Only a tick closes a lot, and at its own time. A bid or an order keeps the time that it was read.
// A verdict only reaches the bidder and the lot that were asked about or decided, and a failed try
// is never taken for one.
spec fn stands_for(input: Input, event: Event, house: House) -> Bool {
  match input {
    :line(line) => if event is :arrived(arrival) {
      arrival.bid.at == house.time_at(line.at)
    } else {
      order_in(line) is some(order) and carries_out(order, line.at, event, house)
    }
    :tick(time) => event is :closed(closing) and closing.at == house.time_at(time)
    :verdict(id, is_approved) => is_verdict(event, id.question, is_approved, house)
    :no_verdict(_, _) => false
    :paused_since(time) => event is :ordered(Instruction { order: :pause(order), at, .. })
      and (order.id, at) == ("start", house.time_at(time))
  }
}

spec fn carries_out(order: Order, time: Moment, event: Event, house: House) -> Bool {
  match event {
    :ordered(given) => given.order == order and given.at == house.time_at(time)
    :checked(_) => order is :decide(Decision { lot, bidder, approved, .. })
      and is_verdict(event, Question { lot, bidder }, approved, house)
    :arrived(_) | :closed(_) => false
  }
}

// The event gives this verdict to a bid that's waiting for the answer to this question.
spec fn is_verdict(event: Event, question: Question, is_approved: Bool, house: House) -> Bool {
  event is :checked(verdict)
    and (verdict.lot, verdict.is_approved) == (question.lot, is_approved)
    and house.awaits(question, verdict.number)
}

// The order is recorded first. Only a `decide` that's awaited adds more, and leaves no bid of its
// own waiting.
spec fn Work.has_obeyed(self, earlier: Work, order: Order, was: Clerk, now: Clerk) -> Bool {
  some(:ordered(given)) = @events.get(earlier.events.size) else return false
  rest = @events[earlier.events.size + 1..]
  given.order == order
    and if order is :decide(Decision { lot, bidder, .. }) {
      question = Question { lot, bidder }
      given.is_awaited == (any number: Int { was.house.awaits(question, number) })
        and (every event in rest { event is :checked(_) })
        and every number: Int { not now.house.awaits(question, number) }
    } else {
      rest.size == 0
    }
}

// ## Attempts

spec fn Input.replies_to(self, id: CheckId) -> Bool {
  self is :verdict(asked, _) | :no_verdict(asked, _) and asked == id
}

spec fn Work.attempt_count(self, id: CheckId) -> Int {
  @attempts.count(attempt => attempt.check == id)
}
