// Logs exactly as workers have written them, which pin the format. Don't edit or regenerate them.
import server/scenarios { CommandResult }
import ./rig { run_alone, run_on_log, text_of, with_machine }

with scenarios

// ## From when each bid had its own check

// Ann's two bids wait together, with Bo's behind them. His is approved, and then her first.
const half_checked_log = text_of([
  `ada1cde5 {"rules":{"increments":[{"from":0,"step":5}],"extension_seconds":1},"lots":[{"id":"vase","opening":50,"closes_at":"2027-01-07T22:07:20.000Z"}]}`,
  `29e1613f {"number":1,"events":[{"type":"arrived","lot":"vase","bid":{"id":"a1","bidder":"ann","max":100,"at":"2027-01-07T22:07:16.745155Z"}}]}`,
  `c15b951d {"number":2,"events":[{"type":"arrived","lot":"vase","bid":{"id":"a2","bidder":"ann","max":300,"at":"2027-01-07T22:07:16.995424Z"}},{"type":"arrived","lot":"vase","bid":{"id":"b1","bidder":"bo","max":200,"at":"2027-01-07T22:07:16.995437Z"}}]}`,
  `6d643628 {"number":3,"events":[{"type":"checked","lot":"vase","number":3,"is_approved":true}]}`,
  `18f9b9d1 {"number":4,"events":[{"type":"checked","lot":"vase","number":1,"is_approved":true}]}`,
])

const half_checked_notices = text_of([
  `{"type":"received","id":"a1","lot":"vase","number":1,"at":"2027-01-07T22:07:16.745155Z"}`,
  `{"type":"received","id":"a2","lot":"vase","number":2,"at":"2027-01-07T22:07:16.995424Z"}`,
  `{"type":"received","id":"b1","lot":"vase","number":3,"at":"2027-01-07T22:07:16.995437Z"}`,
  `{"type":"answer","id":"a1","lot":"vase","number":1,"bidder":"ann","outcome":"leading"}`,
])

test "a verdict in an old log doesn't settle its bidder's other bid" {
  price: Text = `{"type":"price","lot":"vase","leader":"ann","price":50,"next_bid":55,"is_reserve_met":true,"closes_at":"2027-01-07T22:07:20.000Z"}`
  with_machine(() => {
    expect run_on_log("replay log", half_checked_log)
      == CommandResult { stdout: half_checked_notices + text_of([price]) }
  })
}

test "an old log keeps each bid's own verdict" {
  second_bid_declined = text_of([
    `40937da7 {"number":5,"events":[{"type":"checked","lot":"vase","number":2,"is_approved":false}]}`,
    `8f2532a6 {"number":6,"events":[{"type":"closed","lot":"vase","at":"2027-01-07T22:07:20.054141Z","ending":{"sold":["bo",105]}}]}`,
  ])
  told = text_of([
    `{"type":"answer","id":"a2","lot":"vase","number":2,"bidder":"ann","outcome":"declined"}`,
    `{"type":"answer","id":"b1","lot":"vase","number":3,"bidder":"bo","outcome":"leading"}`,
    `{"type":"sold","lot":"vase","winner":"bo","price":105,"closed_at":"2027-01-07T22:07:20.000Z"}`,
  ])
  command: Text = each("replay log", "{run_alone} --checks 1")
  with_machine(() => {
    expect run_on_log(command, half_checked_log + second_bid_declined)
      == CommandResult { stdout: half_checked_notices + told }
  })
}

// ## Orders

test "an old log with every kind of order is replayed" {
  log = text_of([
    `e2c76490 {"rules":{"increments":[{"from":0,"step":5}],"extension_seconds":0},"lots":[{"id":"vase","opening":50,"reserve":200,"closes_at":"2026-06-01T12:00:00.000Z"},{"id":"desk","opening":50,"closes_at":"2026-06-01T12:00:00.000Z"}]}`,
    `1a482832 {"number":1,"events":[{"type":"ordered","order":{"order":"pause","id":"start"},"at":"2026-06-01T11:59:59.000Z"}]}`,
    `7c2f744e {"number":2,"events":[{"type":"arrived","lot":"vase","bid":{"id":"a1","bidder":"ann","max":100,"at":"2027-01-08T02:13:35.609392Z"}}]}`,
    `eca6e09f {"number":3,"events":[{"type":"ordered","order":{"order":"decide","id":"o1","lot":"vase","bidder":"ann","approved":true},"at":"2027-01-08T02:13:35.810606Z","is_awaited":true},{"type":"checked","lot":"vase","number":1,"is_approved":true}]}`,
    `c0be32b1 {"number":4,"events":[{"type":"ordered","order":{"order":"lower_reserve","id":"o2","lot":"vase","reserve":150},"at":"2027-01-08T02:13:36.011974Z"}]}`,
    `7d4cd844 {"number":5,"events":[{"type":"ordered","order":{"order":"withdraw","id":"o3","lot":"desk"},"at":"2027-01-08T02:13:36.213467Z"}]}`,
    `13ffbfcd {"number":6,"events":[{"type":"ordered","order":{"order":"resume","id":"o4"},"at":"2027-01-08T02:13:36.414715Z"}]}`,
    `6d0702d9 {"number":7,"events":[{"type":"closed","lot":"vase","at":"2027-01-08T02:13:37.415003Z","ending":"no_sale"}]}`,
  ])
  told = text_of([
    `{"type":"order","number":1,"id":"start","order":"pause","outcome":"done","at":"2026-06-01T11:59:59.000Z"}`,
    `{"type":"received","id":"a1","lot":"vase","number":1,"at":"2027-01-08T02:13:35.609392Z"}`,
    `{"type":"order","number":2,"id":"o1","order":"decide","lot":"vase","bidder":"ann","approved":true,"outcome":"done"}`,
    `{"type":"answer","id":"a1","lot":"vase","number":1,"bidder":"ann","outcome":"leading"}`,
    `{"type":"order","number":3,"id":"o2","order":"lower_reserve","lot":"vase","outcome":"done"}`,
    `{"type":"order","number":4,"id":"o3","order":"withdraw","lot":"desk","outcome":"done"}`,
    `{"type":"withdrawn","lot":"desk"}`,
    `{"type":"order","number":5,"id":"o4","order":"resume","outcome":"done","at":"2027-01-08T02:13:36.414715Z"}`,
    `{"type":"no_sale","lot":"vase","closed_at":"2027-01-08T02:13:37.414715Z"}`,
  ])
  with_machine(() => {
    expect run_on_log(each("replay log", run_alone), log) == CommandResult { stdout: told }
  })
}

// ## One sale's log, when it's whole, torn or damaged

// Five bids go up through three rows of increments, and their verdicts come in reverse order.
const contest = text_of([
  `f42dae0f {"rules":{"increments":[{"from":0,"step":5},{"from":100,"step":10},{"from":200,"step":25}],"extension_seconds":60},"lots":[{"id":"vase","opening":50,"closes_at":"2026-06-01T12:00:00.000Z"}]}`,
  `949cd756 {"number":1,"events":[{"type":"arrived","lot":"vase","bid":{"id":"a1","bidder":"ann","max":200,"at":"2026-06-01T11:50:00.000Z"}},{"type":"arrived","lot":"vase","bid":{"id":"b1","bidder":"bo","max":100,"at":"2026-06-01T11:51:00.000Z"}},{"type":"arrived","lot":"vase","bid":{"id":"c1","bidder":"cy","max":119,"at":"2026-06-01T11:52:00.000Z"}},{"type":"arrived","lot":"vase","bid":{"id":"b2","bidder":"bo","max":200,"at":"2026-06-01T11:59:30.000Z"}},{"type":"arrived","lot":"vase","bid":{"id":"c2","bidder":"cy","max":900,"at":"2026-06-01T12:00:30.000Z"}}]}`,
  `429bfa95 {"number":2,"events":[{"type":"checked","lot":"vase","number":5,"is_approved":true},{"type":"checked","lot":"vase","number":4,"is_approved":true},{"type":"checked","lot":"vase","number":3,"is_approved":true},{"type":"checked","lot":"vase","number":2,"is_approved":true},{"type":"checked","lot":"vase","number":1,"is_approved":true}]}`,
])

const sold_to_ann = text_of([
  `f791765e {"number":3,"events":[{"type":"closed","lot":"vase","at":"2026-06-01T12:02:00.000Z","ending":{"sold":["ann",200]}}]}`,
])

const contest_notices = text_of([
  `{"type":"received","id":"a1","lot":"vase","number":1,"at":"2026-06-01T11:50:00.000Z"}`,
  `{"type":"received","id":"b1","lot":"vase","number":2,"at":"2026-06-01T11:51:00.000Z"}`,
  `{"type":"received","id":"c1","lot":"vase","number":3,"at":"2026-06-01T11:52:00.000Z"}`,
  `{"type":"received","id":"b2","lot":"vase","number":4,"at":"2026-06-01T11:59:30.000Z"}`,
  `{"type":"received","id":"c2","lot":"vase","number":5,"at":"2026-06-01T12:00:30.000Z"}`,
  `{"type":"answer","id":"a1","lot":"vase","number":1,"bidder":"ann","outcome":"leading"}`,
  `{"type":"answer","id":"b1","lot":"vase","number":2,"bidder":"bo","outcome":"outbid"}`,
  `{"type":"answer","id":"c1","lot":"vase","number":3,"bidder":"cy","outcome":"too_low"}`,
  `{"type":"answer","id":"b2","lot":"vase","number":4,"bidder":"bo","outcome":"outbid"}`,
  `{"type":"answer","id":"c2","lot":"vase","number":5,"bidder":"cy","outcome":"late"}`,
])

test "the bids are answered as they arrived, though their verdicts came in reverse" {
  sold: Text =
    `{"type":"sold","lot":"vase","winner":"ann","price":200,"closed_at":"2026-06-01T12:00:30.000Z"}`
  with_machine(() => {
    expect run_on_log("replay log", contest + sold_to_ann)
      == CommandResult { stdout: contest_notices + text_of([sold]) }
  })
}

test "a torn closing is ignored with a warning, and leaves its lot open" {
  torn = `f791765e {"number":3,"events":[{"type":"`
  price: Text = `{"type":"price","lot":"vase","leader":"ann","price":200,"next_bid":225,"is_reserve_met":true,"closes_at":"2026-06-01T12:00:30.000Z"}`
  with_machine(() => {
    result = run_on_log("replay log", contest + torn)
    expect result.exit_code == 0 and result.stderr.contains("unfinished")
    expect result.stdout == contest_notices + text_of([price])
  })
}

test "a log with a changed maximum is refused, and nothing is printed" {
  with_machine(() => {
    result = run_on_log("replay log", contest.replace(`"max":119`, `"max":919`) + sold_to_ann)
    expect result.exit_code == 1 and result.stdout == "" and result.stderr.contains("checksum")
  })
}

test "a log that records the wrong winner is refused, though its checksums are right" {
  sold_to_bo = text_of([
    `97cb68db {"number":3,"events":[{"type":"closed","lot":"vase","at":"2026-06-01T12:02:00.000Z","ending":{"sold":["bo",200]}}]}`,
  ])
  with_machine(() => {
    result = run_on_log("replay log", contest + sold_to_bo)
    expect result.exit_code == 1 and result.stdout == "" and result.stderr.contains("recorded")
  })
}
