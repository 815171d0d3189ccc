import ./sale { Increment }
import ./samples { at }

const rules = Rules {
  increments: [Increment { from: 0, step: 5 }, Increment { from: 100, step: 10 }],
  extension: 30s,
}

// A lot that opens at 50 and closes after a minute.
type Trial { listing: Listing, standing: Standing }

fn Trial.new(reserve: Amount? = none) -> Trial {
  listing = Listing { id: "vase", opening: 50, reserve, closes_at: at(60) }
  Trial { listing, standing: Standing(listing) }
}

fn Trial.bid(
  edit self,
  bidder: Name,
  max: Amount,
  second: Int = 0,
  is_approved: Bool = true,
) -> Outcome {
  bid = Bid { id: "", bidder, max, at: at(second) }
  (standing, outcome) = @standing.place(rules, @listing, bid, is_approved)
  @standing = standing
  outcome
}

fn Trial.shown(self) -> Text {
  lead = @standing.lead else return "no bids"
  "{lead.bid.bidder} at {lead.price}"
}

test "the first bid has to reach the opening price, and pays only that" {
  var lot = Trial()
  expect lot.bid("ann", 49) == :too_low and lot.shown() == "no bids"
  expect lot.bid("ann", 200) == :leading and lot.shown() == "ann at 50"
}

test "the price beats the runner-up by the increment at the runner-up's maximum" {
  var lot = Trial()
  _ = lot.bid("ann", 200)
  expect lot.bid("bo", 54) == :too_low and lot.shown() == "ann at 50"
  expect lot.bid("bo", 55) == :outbid and lot.shown() == "ann at 60"
  expect lot.bid("bo", 100) == :outbid and lot.shown() == "ann at 110"
  expect lot.bid("bo", 500) == :leading and lot.shown() == "bo at 210"
}

test "the price stops at the leader's maximum" {
  var lot = Trial()
  _ = lot.bid("ann", 200)
  expect lot.bid("bo", 203) == :leading and lot.shown() == "bo at 203"
}

test "a tie stays with the earlier bid" {
  var lot = Trial()
  _ = lot.bid("ann", 200)
  expect lot.bid("bo", 200) == :outbid and lot.shown() == "ann at 200"
}

test "a leader can raise their maximum without bidding against themselves, but can't lower it" {
  var lot = Trial()
  _ = lot.bid("ann", 200)
  expect lot.bid("ann", 200) == :too_low and lot.bid("ann", 100) == :too_low
  expect lot.bid("ann", 201) == :leading and lot.shown() == "ann at 50"
  expect lot.bid("bo", 201) == :outbid and lot.shown() == "ann at 201"
}

test "the price goes to the reserve once the leader's maximum reaches it" {
  var lot = Trial(reserve: 300)
  expect lot.bid("ann", 299) == :leading and lot.shown() == "ann at 50"
  expect lot.bid("ann", 300) == :leading and lot.shown() == "ann at 300"
}

test "only an accepted bid near the close extends it" {
  var lot = Trial()
  expect lot.bid("ann", 200, 29) == :leading and lot.standing.closes_at == at(60)
  expect lot.bid("bo", 51, 59) == :too_low and lot.standing.closes_at == at(60)
  expect lot.bid("cy", 900, 59, false) == :declined and lot.standing.closes_at == at(60)
  expect lot.bid("bo", 90, 59) == :outbid and lot.standing.closes_at == at(89)
  expect lot.bid("bo", 900, 89) == :late and lot.shown() == "ann at 95"
}

test "the largest amounts don't overflow" {
  var lot = Trial()
  most = 1_000_000_000_000_000
  _ = lot.bid("ann", most)
  expect lot.bid("bo", most) == :outbid and lot.shown() == "ann at {most}"
  expect lot.bid("cy", most) == :too_low
}

// ## Lowering the reserve

fn Trial.lower(edit self, amount: Amount, second: Int = 0) -> Bool {
  @standing = @standing.with_lower_reserve(amount, at(second)) else return false
  true
}

test "the price rises to a lower reserve that the leader can meet, and the close stays" {
  amount = each(51, 100)
  var lot = Trial(reserve: 200)
  _ = lot.bid("ann", 100)
  expect lot.lower(amount, 59) and lot.shown() == "ann at {amount}"
  expect lot.standing.is_reserve_met() and lot.standing.closes_at == at(60)
}

test "a price that's above the lower reserve stays" {
  var lot = Trial(reserve: 200)
  _ = lot.bid("ann", 100)
  _ = lot.bid("bo", 150)
  expect lot.lower(80) and lot.shown() == "bo at 110" and lot.standing.is_reserve_met()
}

test "a lower reserve that isn't met yet is the one that later bids have to reach" {
  var lot = Trial(reserve: 200)
  _ = lot.bid("ann", 100)
  expect lot.lower(150) and lot.lower(101) and lot.shown() == "ann at 50"
  expect not lot.standing.is_reserve_met()
  expect lot.bid("ann", 120) == :leading and lot.shown() == "ann at 101"
}

test "a reserve below the opening price doesn't lower that" {
  var lot = Trial(reserve: 200)
  expect lot.lower(1) and not lot.standing.is_reserve_met()
  expect lot.bid("ann", 49) == :too_low
  expect lot.bid("ann", 100) == :leading and lot.shown() == "ann at 50"
}

test "only an unmet reserve can be lowered, in time, and to less than it is" {
  var without = Trial(), lot = Trial(reserve: 200)
  expect not without.lower(80)
  expect not lot.lower(200) and not lot.lower(201) and not lot.lower(80, 60)
  _ = lot.bid("ann", 200)
  expect not lot.lower(80)
}
