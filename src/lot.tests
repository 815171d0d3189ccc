import ./sale { Increment }
import ./samples { at }

// It opens at 50 and closes after a minute, and a bid extends it to 30 seconds from its arrival.
fn new_lot(reserve: Amount? = none) -> Lot {
  rules = Rules { increments: [Increment { from: 0, step: 5 }], extension: 30s }
  Lot(Frozen.of(rules), Listing { id: "vase", opening: 50, reserve, closes_at: at(60) })
}

fn Lot.bid(edit self, bidder: Name, max: Amount, second: Int) -> Int {
  @receive(Bid { id: "", bidder, max, at: at(second) }, at(second))
}

fn Lot.settle(edit self) -> List<Outcome> {
  var outcomes = List<Outcome>()
  while @settle_next() is some(answer) { outcomes.push(answer.outcome) }
  outcomes
}

test "a tie goes to the earlier arrival, though its approval comes back last" {
  var lot = new_lot()
  ann = lot.bid("ann", 200, 1)
  bo = lot.bid("bo", 200, 1)
  lot.record_verdict(bo, true)
  expect lot.settle() == [] and lot.unchecked().map(((number, _)) => number) == [ann]
  lot.record_verdict(ann, true)
  expect lot.settle() == [:leading, :outbid]
  expect lot.close_if_due(at(60)) == :sold("ann", 200)
}

test "a lot waits for a timely bid's check, however long that takes" {
  var lot = new_lot()
  ann = lot.bid("ann", 200, 59)
  expect lot.settle() == [] and lot.close_if_due(at(9000)) is none
  lot.record_verdict(ann, true)
  expect lot.settle() == [:leading] and lot.standing.closes_at == at(89)
  expect lot.close_if_due(at(9000)) == :sold("ann", 50)
}

test "a bid after the listed close is in time only if the one ahead of it is approved" {
  is_approved = each(true, false)
  var lot = new_lot()
  ann = lot.bid("ann", 200, 59)
  lot.record_verdict(lot.bid("bo", 300, 70), true)
  lot.record_verdict(ann, is_approved)
  expect lot.settle() == if is_approved { [:leading, :leading] } else { [:declined, :late] }
  expect lot.close_if_due(at(100)) == if is_approved { :sold("bo", 205) } else { :no_sale }
}

test "a late bid doesn't hold the lot open" {
  var lot = new_lot()
  ann = lot.bid("ann", 200, 60)
  expect lot.settle() == [:late] and not lot.awaits(ann)
  expect lot.close_if_due(at(60)) == :no_sale
}

test "a lot closes once, at its time, and takes no bids afterward" {
  var lot = new_lot()
  expect lot.close_if_due(at(59)) is none
  expect lot.close_if_due(at(60)) == :no_sale and lot.close_if_due(at(61)) is none
  _ = lot.bid("ann", 200, 1)
  expect lot.settle() == [:late]
}

test "a lot only sells if its reserve is met" {
  max = each(299, 300)
  var lot = new_lot(300)
  lot.record_verdict(lot.bid("ann", max, 1), true)
  _ = lot.settle()
  expect lot.close_if_due(at(60)) == if max == 300 { :sold("ann", 300) } else { :no_sale }
}
