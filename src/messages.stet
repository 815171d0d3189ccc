// Reads a line of input as a bid or an order, or words the reason that it's neither.
import json { Json }
import ./house { House }
import ./orders { Order }
import ./sale { Amount, Name }

pub type Message = bid(SentBid) | order(Order) | invalid(reason: Text) | blank

// A bid as the front end sends it, before it has a stamp.
pub data SentBid { id: Text, lot: Text, bidder: Name, max: Amount }
pub SentBid is Json

const no_such_lot = "there's no such lot"

// A leader's name is in each of the lot's prices, so a long one slows every later bid. Only new
// bids have the limit, since an old log may have a longer name, which staff can still decide.
const max_bidder_bytes = 1000

pub fn read_message(text: [u8], house: House) -> Message {
  message = parse(text)
  match message {
    :bid(bid) if not house.has_lot(bid.lot) => :invalid(no_such_lot)
    :bid(bid) if bid.bidder.size > max_bidder_bytes =>
      :invalid("\"bidder\": can't be longer than {max_bidder_bytes} bytes")
    :order(order) if order.lot() is some(lot) and not house.has_lot(lot) => :invalid(no_such_lot)
    else => message
  }
}

fn parse(text: [u8]) -> Message {
  not_a_bid = { return :bid(json.decode_strict<SentBid>(text)) } catch mistake { mistake }
  not_an_order = { return :order(json.decode_strict<Order>(text)) } catch mistake { mistake }
  if text.trim().is_empty() { return :blank }
  if is_meant_as_order(text) { return :invalid(order_reason_for(not_an_order)) }
  :invalid(bid_reason_for(not_a_bid, text))
}

// The library gives the column of a syntax error or an unknown field, which would show how many
// digits the maximum has. So its words are only used for the fields of a bid.
fn bid_reason_for(mistake: json.Error, text: [u8]) -> Text {
  if mistake.cause is :not_json { return "must be JSON" }
  if mistake.path is "id" | "lot" | "bidder" | "max" { return mistake.public_message() }
  if mistake.has_wrong_form() or text.trim() == "null" { return "must be an object" }
  "may only have the fields id, lot, bidder and max"
}

fn is_meant_as_order(text: [u8]) -> Bool {
  document = parse_with_repeats(text) else return false
  document.root().get("order") is not none and document.root().get("max") is none
}

fn order_reason_for(mistake: json.Error) -> Text {
  if mistake.has_wrong_form() or mistake.has_own_message() { return mistake.public_message() }
  "must have just the fields of its kind of order, each with a valid value"
}

// A line that isn't a valid bid or order may still say which one it was meant to be.
pub fn id_in(text: [u8]) -> Text? {
  document = try parse_with_repeats(text)
  [id] = (try document.root().as_object()).filter(member => member.name == "id") else return none
  copy id.value.as_text()
}

fn parse_with_repeats(text: [u8]) -> json.Doc? {
  options = json.Options { allow_duplicates: true, keep_deeper_raw: true }
  json.parse_with(text, options) catch _ { none }
}
