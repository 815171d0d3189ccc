// Decides what to log, announce and ask for each thing that reaches the worker.
import json { Json }
import ./bidding { Bid }
import ./house { Arrival, Event, House, Question, Verdict }
import ./notices { Delayed, Invalid, Notice }
import ./sale { Amount, Name }

// Time passes here only by ticks, which wait in the same queue as the bids. So a lot can't close
// ahead of a bid that has been stamped, however far behind the worker is.
pub type Input = line(Line) | tick(Moment) | verdict(Attempt, Bool) | no_verdict(Attempt, Text)

// A line of standard input, and when it was read.
pub data Line { number: Int, text: List<u8>, at: Moment }

pub data Attempt { question: Question, is_first: Bool = true }

// What some inputs led to. The events have to be saved before any of the notices is printed.
pub data Work { events: List<Event> = [], notices: List<Notice> = [], attempts: List<Attempt> = [] }

data Request is Json { id: Text, lot: Text, bidder: Name, max: Amount }

pub fn Work.handle(edit self, edit sale: House, input: Input) {
  // Events are only ever added, and each is what this input stands for.
  claim (old @events).is_prefix_of(@events)
    and every i in (old @events).size..@events.size { stands_for(input, @events[i], old sale) }

  // A bid for a lot in the sale is recorded once, just as it was sent, and no other line is.
  claim if input is :line(line) {
    if request_in(line) is some(sent) and (old sale).has_lot(sent.lot) {
      @events.size == (old @events).size + 1
        and @events.last() is some(:arrived(Arrival { lot, bid }))
        and (bid.id, lot, bid.bidder, bid.max) == (sent.id, sent.lot, sent.bidder, sent.max)
    } else {
      @events == old @events
    }
  }

  // No verdict that a bid is waiting for is dropped, and nor is any closing that's due.
  claim if input is :verdict(attempt, _) and (old sale).awaits(attempt.question) {
    @events.size == (old @events).size + 1
  }

  claim if input is :tick(time) {
    @events == old @events + (old sale).closings((old sale).time_at(time))
  }

  match input {
    :line(line) => @receive(edit sale, line)
    :tick(time) => for closing in sale.closings(sale.time_at(time)) { @record(edit sale, closing) }

    // A bid that turned out to be late was answered without waiting for its check.
    :verdict(attempt, _) | :no_verdict(attempt, _) if not sale.awaits(attempt.question) => {}
    :verdict(Attempt { question, .. }, is_approved) => {
      verdict = Verdict { lot: question.lot, number: question.number, is_approved }
      @record(edit sale, :checked(verdict))
    }
    :no_verdict(Attempt { question, is_first }, reason) => {
      Question { id, lot, number, .. } = question
      if is_first { @notices.push(:delayed(Delayed { id, lot, number, reason })) }
      @attempts.push(Attempt { question, is_first: false })
    }
  }
}

// Only a tick closes a lot, and at its own time. A bid keeps the time that it was read, and a
// failed check is never taken for a verdict.
spec fn stands_for(input: Input, event: Event, sale: House) -> Bool {
  match input {
    :line(line) => event is :arrived(arrival) and arrival.bid.at == sale.time_at(line.at)
    :tick(time) => event is :closed(closing) and closing.at == sale.time_at(time)
    :verdict(Attempt { question, .. }, is_approved) =>
      event == :checked(Verdict { lot: question.lot, number: question.number, is_approved })
    :no_verdict(_, _) => false
  }
}

spec fn request_in(line: Line) -> Request? {
  json.decode_strict<Request>(line.text) catch _ { none }
}

fn Work.receive(edit self, edit sale: House, line: Line) {
  Request { id, lot, bidder, max } = json.decode_strict<Request>(line.text) catch e {
    if line.text.trim().is_empty() { return }
    return @refuse(line, reason_for(e, line.text))
  }

  if not sale.has_lot(lot) { return @refuse(line, "there's no such lot") }
  bid = Bid { id, bidder, max, at: sale.time_at(line.at) }
  @record(edit sale, :arrived(Arrival { lot, bid }))
  if sale.newest_question(lot) is some(question) { @attempts.push(Attempt { question }) }
}

fn Work.refuse(edit self, line: Line, reason: Str) {
  @notices.push(:invalid(Invalid { id: id_in(line.text), line: line.number, reason }))
}

// The library gives the column of a syntax error or an unknown field, which would show how many
// digits the maximum has. So its words are only used for the fields of a bid.
fn reason_for(mistake: json.Error, text: [u8]) -> Text {
  if mistake.cause is :not_json { return "must be JSON" }
  if mistake.path is "id" | "lot" | "bidder" | "max" { return mistake.public_message() }
  if mistake.has_wrong_form() or text.trim() == "null" { return "must be an object" }
  "may only have the fields id, lot, bidder and max"
}

// A line that isn't a valid bid may still say which one it was meant to be.
fn id_in(text: [u8]) -> Text? {
  document = json.parse(text) catch _ { return none }
  copy document.at("id").as_text()
}

fn Work.record(edit self, edit sale: House, take event: Event) {
  told = sale.apply(event) catch misfit {
    panic("the clerk made an event in which {misfit.message}")
  }

  @notices.append(told)
  @events.push(event)
}
