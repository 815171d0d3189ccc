// These tests give their lines to the clerk, so that they see the whole notice and any event.
import ./clerk { Line, Work, anns_bid, line, work_for }
import ./notices { Invalid }
import ./samples { at }

test "an invalid bid is refused by its id, without showing its maximum" {
  text = each(
    anns_bid.replace("vase", "sofa"),
    anns_bid.replace("ann", ""),
    anns_bid.replace("777", "-777"),
    anns_bid.replace("777", "777.5"),
    anns_bid.replace("777", `"777"`),
    anns_bid.replace("777", "7777777777777777"),
    anns_bid.replace("max", "most"),
  )
  work = work_for([line(text, 1)])
  expect work.events == [] and work.notices is [:invalid(Invalid { id: some("b1"), .. })]
  expect not work.notices[0].line().contains("777")
}

fn refusal_of(text: Str) -> Text? {
  if work_for([line(text, 1)]).notices is [:invalid(invalid)] { invalid.reason } else { none }
}

test refusal_of {
  `{"max":777,7}`           => "must be JSON"
  `{"max":777,"note":1}`    => "may only have the fields id, lot, bidder and max"
  `{"max":777,"":1}`        => "may only have the fields id, lot, bidder and max"
  `{"max":777,"bidder":""}` => `"bidder": can't be empty`
  `{"bidder":"ann\ud83d"}`  => `"bidder": has half of a surrogate pair`
  "null"                    => "must be an object"
  `{"order":"pause"}`       => `"id": is needed`
  `{"order":"pause","x":1}` => "must have just the fields of its kind of order, each with a valid value"
  `{"max":777,"order":1}`   => "may only have the fields id, lot, bidder and max"
  `[777]`                   => "must be an object"
}

test "a name that's too long is only blamed if the bid has no other fault" {
  (right, wrong) = each(("vase", "sofa"), ("777", "0"), ("max", "most"))
  faulty = anns_bid.replace(right, wrong)
  expect refusal_of(faulty.replace("ann", "n".repeat(1001))) == refusal_of(faulty)
}

test "an invalid order is refused by its id, and takes no number" {
  text = each(
    `{"id":"o1","order":"stop"}`,
    `{"id":"o1","order":null}`,
    `{"id":"o1","order":"pause","lot":"vase"}`,
    `{"id":"o1","order":"resume","lot":null}`,
    `{"id":"o1","order":"pause","max":777}`,
    `{"id":"o1","order":"decide","lot":"vase","bidder":"ann"}`,
    `{"id":"o1","order":"decide","lot":"vase","bidder":"ann","approved":"true"}`,
    `{"id":"o1","order":"decide","lot":"vase","bidder":"","approved":true}`,
    `{"id":"o1","order":"decide","lot":"sofa","bidder":"ann","approved":true}`,
    `{"id":"o1","order":"withdraw"}`,
    `{"id":"o1","order":"withdraw","lot":"sofa"}`,
    `{"id":"o1","order":"withdraw","lot":"vase","bidder":"ann"}`,
    `{"id":"o1","order":"withdraw","lot":"vase","reserve":80}`,
    `{"id":"o1","order":"lower_reserve","lot":"vase"}`,
    `{"id":"o1","order":"lower_reserve","reserve":80}`,
    `{"id":"o1","order":"lower_reserve","lot":"sofa","reserve":80}`,
    `{"id":"o1","order":"lower_reserve","lot":"vase","reserve":0}`,
    `{"id":"o1","order":"lower_reserve","lot":"vase","reserve":80.5}`,
    `{"id":"o1","order":"lower_reserve","lot":"vase","reserve":"80"}`,
    `{"id":"o1","order":"lower_reserve","lot":"vase","reserve":null}`,
    `{"id":"o1","order":"lower_reserve","lot":"vase","reserve":1000000000000001}`,
  )
  work = work_for([line(text, 1), line(`{"order":"pause","id":"o2"}`, 1)])
  expect work.events.size == 1 and work.notices[0] is :invalid(Invalid { id: some("o1"), .. })
  expect work.notices[1].line().trim()
    == `{"type":"order","number":1,"id":"o2","order":"pause","outcome":"done","at":"2027-03-01T09:00:01.000Z"}`
}

test "a blank line is skipped, and any other that isn't JSON is refused" {
  expect work_for([line(" ", 1)]) == Work {}
  expect work_for([line(anns_bid.first_bytes(48), 1)]).notices
    is [:invalid(Invalid { id: none, line: 1, .. })]
}

test "any bytes get a notice that can be printed" (text: List<u8>) {
  work = work_for([:line(Line { number: 1, text, at: at(1) })])
  expect work.notices.all(notice => notice.line().lines().size == 1)
}

// ## Secrets

test "however a line is damaged, its notice doesn't depend on its maximum or reserve" {
  template = each(
    `{"id":"b1","max":#,"lot":"vase","bidder":"ann"}`,
    `{"id":"o1","reserve":#,"order":"lower_reserve","lot":"vase"}`,
    `{"order":"lower_reserve","reserve":#,"id":"o1","lot":"vase"}`,
  )
  place = each(0..template.size)
  damaged =
    template[..place] + each("", "x", ",", `"`, "-", "[", `,"note":1,`) + template[place + 1..]
  expect work_for([line(damaged.replace("#", "777"), 1)]).notices
    == work_for([line(damaged.replace("#", "8888888"), 1)]).notices
}

test "whatever field follows a maximum, it's blamed rightly and gives nothing away" (other: Text) {
  name = each("id", "lot", "bidder", "max", other)
  value = each("null", `"\ud83d"`, `{"":1}`)
  template = `{"max":#,` + "{json.encode(name)}:{value}}"
  reason = refusal_of(template.replace("#,", "777,")) else panic("it isn't a bid")
  expect refusal_of(template.replace("#,", "8888888,")) == reason
  is_known = name is "id" | "lot" | "bidder" | "max"
  expect reason.starts_with(if is_known { "\"{name}\": " } else { "may only have the fields" })
}

// ## Repeated fields

// The fields of a valid line, apart from its id. # is its secret amount.
table Kind      | fields: Str {
  bid           | `"lot":"vase","bidder":"ann","max":#`
  decide        | `"order":"decide","lot":"vase","bidder":"ann","approved":true`
  pause         | `"order":"pause"`
  resume        | `"order":"resume"`
  withdraw      | `"order":"withdraw","lot":"vase"`
  lower_reserve | `"order":"lower_reserve","lot":"vase","reserve":#`
}

type Repeat = own_field(u8) | id | escaped_id | unknown_field | nested_id | deep_value
type Repeats = List<(Repeat, u8)> where 1 <= it.size <= 3

test "whatever a line repeats, it's refused as its own kind, by its one id, and keeps its secret" (
  kind: Kind,
  repeats: Repeats,
) {
  own = kind.fields.split(',').list()
  var fields: List<Text> = [`"id":"mine"`] + own.map(field => copy field)
  for (repeat, place) in repeats {
    fields.insert(Int(place) % (fields.size + 1), match repeat {
      :own_field(choice) => own[Int(choice) % own.size]
      :id => `"id":"mine"`
      :escaped_id => `"\u0069d":"other"`
      :unknown_field => `"note":#,"note":#`
      :nested_id => `"note":{"id":"inner","id":"inner"}`
      :deep_value => `"note":#,"note":` + "[".repeat(200) + "]".repeat(200)
    })
  }

  template = "\{{fields.join(",")}}"
  work = work_for([line(template.replace("#", "777"), 1)])
  expect work.events == [] and work == work_for([line(template.replace("#", "8888888"), 1)])

  [:invalid(invalid)] = work.notices else panic("it has one notice")
  has_two_ids = repeats.any(((repeat, _)) => repeat is :id | :escaped_id)
  expect invalid.id == if has_two_ids { none } else { "mine" }
  expect invalid.reason.contains("its kind of order") == (kind is not :bid)
}

test "a repeated field doesn't make an id of what isn't text" {
  text = `{"id":#,"order":"pause","order":"pause"}`.replace(
    "#",
    each("7", "null", `["a"]`, `7,"id":"a"`),
  )
  expect work_for([line(text, 1)]).notices is [:invalid(Invalid { id: none, .. })]
}
