fn price(lot: Text, amount: Int) -> Notice {
  :price(Price {
    lot,
    leader: "ann",
    price: amount,
    next_bid: amount + 5,
    is_reserve_met: true,
    closes_at: Moment.epoch(),
  })
}

fn answer(number: Int) -> Notice {
  :answer(Answered { id: "b{number}", lot: "vase", number, bidder: "bo", outcome: :outbid })
}

test "a lot's prices are combined into the latest, and every answer is kept" {
  var outbox = Outbox()
  for notice in [price("vase", 50), answer(1), price("desk", 20), answer(2), price("vase", 70)] {
    outbox.add(notice)
  }

  expect outbox.take_all() == [answer(1), answer(2), price("vase", 70), price("desk", 20)]
  expect outbox.is_empty()
}

test "no price follows a lot's ending" {
  ending = each(
    Notice.sold(Sold { lot: "vase", winner: "ann", price: 50, closed_at: Moment.epoch() }),
    Notice.no_sale(NoSale { lot: "vase", closed_at: Moment.epoch() }),
    Notice.withdrawn(Withdrawn { lot: "vase" }),
  )
  var outbox = Outbox()
  for notice in [price("vase", 50), price("desk", 20), ending] { outbox.add(notice) }
  expect outbox.take_all() == [ending, price("desk", 20)]
}

test "a notice is a line of JSON" {
  expect answer(1).line()
    == `{"type":"answer","id":"b1","lot":"vase","number":1,"bidder":"bo","outcome":"outbid"}` + "\n"
}
