// These tests run the real main on a simulated machine, whose clock starts at 09:00.
import server/scenarios { CommandResult, check_all_or_nothing, read_file, run_command, write_file }

with scenarios

const terms = """
  \{
    "rules": \{"increments": [\{"from": 0, "step": 5}], "extension_seconds": 30},
    "lots": [
      \{"id": "vase", "opening": 50, "closes_at": "2027-03-01T09:01:00Z"},
      \{"id": "desk", "opening": 20, "reserve": 333, "closes_at": "2027-03-01T09:01:00Z"}
    ]
  }
  """

fn with_terms(scene: fn()) {
  scenarios.run(main, autostart: false, files: [("sale.json", terms)], scene)
}

test "a new sale's log replays to its opening prices" {
  with_terms(() => {
    expect run_command("open sale.json log") == CommandResult {}
    expect run_command("replay log").stdout.lines() == [
      `{"type":"price","lot":"vase","next_bid":50,"is_reserve_met":true,"closes_at":"2027-03-01T09:01:00.000Z"}`,
      `{"type":"price","lot":"desk","next_bid":20,"is_reserve_met":false,"closes_at":"2027-03-01T09:01:00.000Z"}`,
    ]
  })
}

test "opening a sale never replaces a file" {
  with_terms(() => {
    write_file("log", "precious")
    expect run_command("open sale.json log").exit_code == 3 and read_file("log") == "precious"
  })
}

test "invalid terms make no log" {
  with_terms(() => {
    write_file("sale.json", terms.replace("50", "0"))
    result = run_command("open sale.json log")
    expect result.exit_code == 1 and result.stderr.contains("lots[0].opening")
    expect read_file("log") is none
  })
}

test "whatever fails, a sale is opened whole or not at all" {
  with_terms(() => {
    result = simulate(() => run_command("open sale.json log"))
    expect (result.exit_code != 0 and read_file("log") is none)
      or run_command("replay log").stdout.lines().size == 2
  })
}

test "replay says what's wrong with a log" {
  with_terms(() => {
    expect run_command("replay sale.json") == CommandResult {
      exit_code: 1,
      stderr: "auction: line 1 of the log: this isn't the log of a sale\n",
    }

    expect run_command("replay log")
      == CommandResult { exit_code: 3, stderr: "auction: \"log\": no such file or folder\n" }
  })
}

// ## A log from when each bid had its own check

// Ann's two bids waited together, and got different verdicts.
const old_log: List<Text> = [
  `ada1cde5 {"rules":{"increments":[{"from":0,"step":5}],"extension_seconds":1},"lots":[{"id":"vase","opening":50,"closes_at":"2027-01-07T22:07:20.000Z"}]}`,
  `29e1613f {"number":1,"events":[{"type":"arrived","lot":"vase","bid":{"id":"a1","bidder":"ann","max":100,"at":"2027-01-07T22:07:16.745155Z"}}]}`,
  `c15b951d {"number":2,"events":[{"type":"arrived","lot":"vase","bid":{"id":"a2","bidder":"ann","max":300,"at":"2027-01-07T22:07:16.995424Z"}},{"type":"arrived","lot":"vase","bid":{"id":"b1","bidder":"bo","max":200,"at":"2027-01-07T22:07:16.995437Z"}}]}`,
  `6d643628 {"number":3,"events":[{"type":"checked","lot":"vase","number":3,"is_approved":true}]}`,
  `18f9b9d1 {"number":4,"events":[{"type":"checked","lot":"vase","number":1,"is_approved":true}]}`,
  `40937da7 {"number":5,"events":[{"type":"checked","lot":"vase","number":2,"is_approved":false}]}`,
  `8f2532a6 {"number":6,"events":[{"type":"closed","lot":"vase","at":"2027-01-07T22:07:20.054141Z","ending":{"sold":["bo",105]}}]}`,
]

const old_notices: List<Text> = [
  `{"type":"received","id":"a1","lot":"vase","number":1,"at":"2027-01-07T22:07:16.745155Z"}`,
  `{"type":"received","id":"a2","lot":"vase","number":2,"at":"2027-01-07T22:07:16.995424Z"}`,
  `{"type":"received","id":"b1","lot":"vase","number":3,"at":"2027-01-07T22:07:16.995437Z"}`,
  `{"type":"answer","id":"a1","lot":"vase","number":1,"bidder":"ann","outcome":"leading"}`,
  `{"type":"answer","id":"a2","lot":"vase","number":2,"bidder":"ann","outcome":"declined"}`,
  `{"type":"answer","id":"b1","lot":"vase","number":3,"bidder":"bo","outcome":"leading"}`,
  `{"type":"sold","lot":"vase","winner":"bo","price":105,"closed_at":"2027-01-07T22:07:20.000Z"}`,
]

fn text_of(lines: [Text]) -> Text { "{lines.join("\n")}\n" }

fn run_on_log(command: Str, lines: [Text], input: Str = "") -> CommandResult {
  write_file("sale.log", text_of(lines))
  run_command(command, input: input)
}

test "an old log keeps each bid's own verdict" {
  command = each("replay sale.log", "run sale.log --approval http://127.0.0.1:9 --checks 1")
  with_terms(() => {
    expect run_on_log(command, old_log) == CommandResult { stdout: text_of(old_notices) }
  })
}

test "a verdict in an old log doesn't settle its bidder's other bid" {
  price: Text = `{"type":"price","lot":"vase","leader":"ann","price":50,"next_bid":55,"is_reserve_met":true,"closes_at":"2027-01-07T22:07:20.000Z"}`
  with_terms(() => {
    expect run_on_log("replay sale.log", old_log[..5])
      == CommandResult { stdout: text_of(old_notices[..4] + [price]) }
  })
}

test "--checks 0 is refused, even for a sale that's over" {
  with_terms(() => {
    result = run_on_log("run sale.log --approval http://127.0.0.1:9 --checks 0", old_log)
    expect result.exit_code == 2 and result.stdout == "" and result.stderr.contains("--checks")
  })
}

// ## Orders, to the letter

const run_alone = "run sale.log --approval http://127.0.0.1:9"

// Ann's bid at 11:50 was approved, and the vase was due at 12:00, months ago.
const overdue_log: List<Text> = [
  `261dab73 {"rules":{"increments":[{"from":0,"step":5}],"extension_seconds":60},"lots":[{"id":"vase","opening":50,"closes_at":"2026-06-01T12:00:00.000Z"}]}`,
  `13c1a37a {"number":1,"events":[{"type":"arrived","lot":"vase","bid":{"id":"a1","bidder":"ann","max":100,"at":"2026-06-01T11:50:00.000Z"}}]}`,
  `7cac225c {"number":2,"events":[{"type":"checked","lot":"vase","number":1,"is_approved":true}]}`,
]

const terms_due_later: Text = `63380428 {"rules":{"increments":[{"from":0,"step":5}],"extension_seconds":60},"lots":[{"id":"vase","opening":50,"closes_at":"2099-06-01T12:00:00.000Z"}]}`

const anns_notices: List<Text> = [
  `{"type":"received","id":"a1","lot":"vase","number":1,"at":"2026-06-01T11:50:00.000Z"}`,
  `{"type":"answer","id":"a1","lot":"vase","number":1,"bidder":"ann","outcome":"leading"}`,
]

// A worker's prices may come later, or be replaced by the lot's ending.
fn lasting_lines(result: CommandResult) -> List<Text> {
  expect result.exit_code == 0 and result.stderr == ""
  result.stdout.lines()
    .filter(line => not line.starts_with(`{"type":"price"`))
    .map(line => copy line)
}

test "each order gets a notice that repeats its fields, also in a replay and a restart" {
  orders: List<Text> = [
    `{"id":"o1","order":"decide","lot":"vase","bidder":"ann","approved":false}`,
    `{"id":"o2","order":"resume"}`,
    `{"id":"o3","order":"withdraw","lot":"vase"}`,
  ]
  told: List<Text> = [
    `{"type":"order","number":1,"id":"o1","order":"decide","lot":"vase","bidder":"ann","approved":false,"outcome":"no_effect"}`,
    `{"type":"order","number":2,"id":"o2","order":"resume","outcome":"no_effect"}`,
    `{"type":"order","number":3,"id":"o3","order":"withdraw","lot":"vase","outcome":"done"}`,
    `{"type":"withdrawn","lot":"vase"}`,
  ]
  with_terms(() => {
    result = run_on_log(run_alone, [terms_due_later] + overdue_log[1..], text_of(orders))
    expect lasting_lines(result) == anns_notices + told
    expect run_command(each("replay sale.log", run_alone))
      == CommandResult { stdout: text_of(anns_notices + told) }
  })
}

test "--paused-since is moved up to the latest bid, and comes before any lot can close" {
  orders: List<Text> = [
    `{"id":"o1","order":"pause"}`,
    `{"id":"o2","order":"withdraw","lot":"vase"}`,
  ]
  told: List<Text> = [
    `{"type":"order","number":1,"id":"start","order":"pause","outcome":"done","at":"2026-06-01T11:50:00.000Z"}`,
    `{"type":"order","number":2,"id":"o1","order":"pause","outcome":"no_effect"}`,
    `{"type":"order","number":3,"id":"o2","order":"withdraw","lot":"vase","outcome":"done"}`,
    `{"type":"withdrawn","lot":"vase"}`,
  ]
  with_terms(() => {
    command = "{run_alone} --paused-since 2026-06-01T11:00:00Z"
    expect lasting_lines(run_on_log(command, overdue_log, text_of(orders))) == anns_notices + told
  })
}

test "a lot that's due exactly as the pause begins ends as usual" {
  told: List<Text> = [
    `{"type":"order","number":1,"id":"start","order":"pause","outcome":"done","at":"2026-06-01T12:00:00.000Z"}`,
    `{"type":"sold","lot":"vase","winner":"ann","price":50,"closed_at":"2026-06-01T12:00:00.000Z"}`,
  ]
  with_terms(() => {
    command = "{run_alone} --paused-since 2026-06-01T12:00:00Z"
    expect lasting_lines(run_on_log(command, overdue_log)) == anns_notices + told
  })
}

test "a malformed or future --paused-since leaves the log alone, even its torn end" {
  since = each("2099-01-01T00:00:00Z", "2027-03-01T09:00:01Z", "2026-06-01T11:00:00", "noon")
  with_terms(() => {
    log = overdue_log + ["torn"]
    result = run_on_log("{run_alone} --paused-since {since}", log)
    expect result.exit_code == 2 and result.stdout == ""
    expect result.stderr.contains("--paused-since") and read_file("sale.log") == text_of(log)
  })
}

test "--paused-since adds nothing to a sale that's over" {
  with_terms(() => {
    result = run_on_log("{run_alone} --paused-since 2027-01-01T00:00:00Z", old_log)
    expect result == CommandResult { stdout: text_of(old_notices) }
    expect read_file("sale.log") == text_of(old_log)
  })
}

test "--paused-since can be given again while its pause lasts" {
  pause: Text = `86bd042c {"number":3,"events":[{"type":"ordered","order":{"order":"pause","id":"start"},"at":"2026-06-01T11:59:00.000Z"}]}`
  told: List<Text> = [
    `{"type":"order","number":1,"id":"start","order":"pause","outcome":"done","at":"2026-06-01T11:59:00.000Z"}`,
    `{"type":"order","number":2,"id":"start","order":"pause","outcome":"no_effect"}`,
    `{"type":"order","number":3,"id":"o1","order":"withdraw","lot":"vase","outcome":"done"}`,
    `{"type":"withdrawn","lot":"vase"}`,
  ]
  with_terms(() => {
    command = "{run_alone} --paused-since 2026-06-01T11:59:00Z"
    input = text_of([`{"id":"o1","order":"withdraw","lot":"vase"}`])
    expect lasting_lines(run_on_log(command, overdue_log + [pause], input)) == anns_notices + told
  })
}

// The vase has a reserve of 200, and closes years from now.
const reserved_vase: Text = `6cfa6673 {"rules":{"increments":[{"from":0,"step":5}],"extension_seconds":60},"lots":[{"id":"vase","opening":50,"reserve":200,"closes_at":"2099-06-01T12:00:00.000Z"}]}`

test "a reserve is lowered only to less than it is, and only until it's met" {
  orders: List<Text> = [
    `{"id":"o1","order":"lower_reserve","lot":"vase","reserve":250}`,
    `{"id":"o2","order":"lower_reserve","lot":"vase","reserve":200}`,
    `{"id":"o3","order":"lower_reserve","lot":"vase","reserve":100}`,
    `{"id":"o4","order":"lower_reserve","lot":"vase","reserve":80}`,
    `{"id":"o5","order":"withdraw","lot":"vase"}`,
  ]
  told: List<Text> = [
    `{"type":"order","number":1,"id":"o1","order":"lower_reserve","lot":"vase","outcome":"no_effect"}`,
    `{"type":"order","number":2,"id":"o2","order":"lower_reserve","lot":"vase","outcome":"no_effect"}`,
    `{"type":"order","number":3,"id":"o3","order":"lower_reserve","lot":"vase","outcome":"done","reserve":100}`,
    `{"type":"order","number":4,"id":"o4","order":"lower_reserve","lot":"vase","outcome":"no_effect"}`,
    `{"type":"order","number":5,"id":"o5","order":"withdraw","lot":"vase","outcome":"done"}`,
    `{"type":"withdrawn","lot":"vase"}`,
  ]
  with_terms(() => {
    result = run_on_log(run_alone, [reserved_vase] + overdue_log[1..], text_of(orders))
    expect lasting_lines(result) == anns_notices + told
    expect run_command(each("replay sale.log", run_alone))
      == CommandResult { stdout: text_of(anns_notices + told) }
  })
}

test "no reserve is lowered on a lot that has ended, is unknown or has none" {
  header: Text = `d7c0348e {"rules":{"increments":[{"from":0,"step":5}],"extension_seconds":60},"lots":[{"id":"vase","opening":50,"reserve":200,"closes_at":"2026-06-01T12:00:00.000Z"},{"id":"desk","opening":50,"closes_at":"2099-06-01T12:00:00.000Z"}]}`
  closing: Text = `73681d02 {"number":3,"events":[{"type":"closed","lot":"vase","at":"2026-06-01T12:00:00.000Z","ending":"no_sale"}]}`
  orders: List<Text> = [
    `{"id":"o1","order":"lower_reserve","lot":"vase","reserve":80}`,
    `{"id":"o2","order":"lower_reserve","lot":"lamp","reserve":80}`,
    `{"id":"o3","order":"lower_reserve","lot":"desk","reserve":80}`,
    `{"id":"o4","order":"withdraw","lot":"desk"}`,
  ]
  told: List<Text> = [
    `{"type":"no_sale","lot":"vase","closed_at":"2026-06-01T12:00:00.000Z"}`,
    `{"type":"order","number":1,"id":"o1","order":"lower_reserve","lot":"vase","outcome":"no_effect"}`,
    `{"type":"invalid","id":"o2","line":2,"reason":"there's no such lot"}`,
    `{"type":"order","number":2,"id":"o3","order":"lower_reserve","lot":"desk","outcome":"no_effect"}`,
    `{"type":"order","number":3,"id":"o4","order":"withdraw","lot":"desk","outcome":"done"}`,
    `{"type":"withdrawn","lot":"desk"}`,
  ]
  with_terms(() => {
    result = run_on_log(run_alone, [header] + overdue_log[1..] + [closing], text_of(orders))
    expect lasting_lines(result) == anns_notices + told
  })
}

test "a reserve that's lowered in a pause counts from when that began" {
  header: Text = `29dfc928 {"rules":{"increments":[{"from":0,"step":5}],"extension_seconds":60},"lots":[{"id":"vase","opening":50,"reserve":200,"closes_at":"2026-06-01T12:00:00.000Z"}]}`
  orders: List<Text> = [
    `{"id":"o1","order":"lower_reserve","lot":"vase","reserve":80}`,
    `{"id":"o2","order":"withdraw","lot":"vase"}`,
  ]
  told: List<Text> = [
    `{"type":"order","number":1,"id":"start","order":"pause","outcome":"done","at":"2026-06-01T11:59:00.000Z"}`,
    `{"type":"order","number":2,"id":"o1","order":"lower_reserve","lot":"vase","outcome":"done","reserve":80}`,
    `{"type":"order","number":3,"id":"o2","order":"withdraw","lot":"vase","outcome":"done"}`,
    `{"type":"withdrawn","lot":"vase"}`,
  ]
  with_terms(() => {
    command = "{run_alone} --paused-since 2026-06-01T11:59:00Z"
    result = run_on_log(command, [header] + overdue_log[1..], text_of(orders))
    expect lasting_lines(result) == anns_notices + told
  })
}

test "a lowered reserve that the leader can't meet is in no notice" {
  order: Text = `{"id":"o1","order":"lower_reserve","lot":"vase","reserve":101}`
  told: List<Text> = [
    `{"type":"order","number":1,"id":"o1","order":"lower_reserve","lot":"vase","outcome":"done"}`,
    `{"type":"order","number":2,"id":"o1","order":"lower_reserve","lot":"vase","outcome":"no_effect"}`,
    `{"type":"order","number":3,"id":"o2","order":"withdraw","lot":"vase","outcome":"done"}`,
    `{"type":"withdrawn","lot":"vase"}`,
  ]
  with_terms(() => {
    input = text_of([order, order, `{"id":"o2","order":"withdraw","lot":"vase"}`])
    result = run_on_log(run_alone, [reserved_vase] + overdue_log[1..], input)
    expect lasting_lines(result) == anns_notices + told and not result.stdout.contains("101")
    expect run_command("replay sale.log") == CommandResult { stdout: text_of(anns_notices + told) }
  })
}

// ## Long names

test "a bidder's name may have 1,000 bytes in a bid, and any number in a decide" {
  log: List<Text> = [
    `be0d86d6 {"rules":{"increments":[{"from":0,"step":5}],"extension_seconds":60},"lots":[{"id":"vase","opening":50,"closes_at":"2099-06-01T12:00:00.000Z"},{"id":"desk","opening":50,"closes_at":"2099-06-01T12:00:00.000Z"}]}`,
    `25eaf3b9 {"number":1,"events":[{"type":"arrived","lot":"vase","bid":{"id":"a1","bidder":"ann","max":100,"at":"2098-01-01T00:00:00.000Z"}}]}`,
    overdue_log[2],
  ]
  (longest, too_long) = ("n".repeat(1000), "n".repeat(1001))
  input: List<Text> = [
    `{"id":"o1","order":"withdraw","lot":"desk"}`,
    `{"id":"b1","lot":"desk","bidder":"#","max":80}`.replace("#", too_long),
    `{"id":"b2","lot":"desk","bidder":"#","max":80}`.replace("#", "é".repeat(501)),
    `{"id":"b3","lot":"desk","bidder":"#","max":80}`.replace(
      "#",
      each(longest, `\u006e`.repeat(1000)),
    ),
    `{"id":"o2","order":"decide","lot":"vase","bidder":"#","approved":false}`.replace(
      "#",
      too_long,
    ),
    `{"id":"o3","order":"withdraw","lot":"vase"}`,
  ]
  told: List<Text> = [
    `{"type":"received","id":"a1","lot":"vase","number":1,"at":"2098-01-01T00:00:00.000Z"}`,
    anns_notices[1],
    `{"type":"order","number":1,"id":"o1","order":"withdraw","lot":"desk","outcome":"done"}`,
    `{"type":"withdrawn","lot":"desk"}`,
    `{"type":"invalid","id":"b1","line":2,"reason":"\"bidder\": can't be longer than 1000 bytes"}`,
    `{"type":"invalid","id":"b2","line":3,"reason":"\"bidder\": can't be longer than 1000 bytes"}`,
    `{"type":"received","id":"b3","lot":"desk","number":1,"at":"2098-01-01T00:00:00.000Z"}`,
    `{"type":"answer","id":"b3","lot":"desk","number":1,"bidder":"#","outcome":"late"}`.replace(
      "#",
      longest,
    ),
    `{"type":"order","number":2,"id":"o2","order":"decide","lot":"vase","bidder":"#","approved":false,"outcome":"no_effect"}`.replace(
      "#",
      too_long,
    ),
    `{"type":"order","number":3,"id":"o3","order":"withdraw","lot":"vase","outcome":"done"}`,
    `{"type":"withdrawn","lot":"vase"}`,
  ]
  with_terms(() => {
    expect lasting_lines(run_on_log(run_alone, log, text_of(input))) == told
  })
}

test "a longer name in an old log still leads, and can be decided" {
  name = "n".repeat(1001)
  arrival = `d4d58154 {"number":1,"events":[{"type":"arrived","lot":"vase","bid":{"id":"a1","bidder":"#","max":100,"at":"2026-06-01T11:50:00.000Z"}}]}`.replace(
    "#",
    name,
  )
  price: Text = `{"type":"price","lot":"vase","leader":"ann","price":50,"next_bid":55,"is_reserve_met":true,"closes_at":"2026-06-01T12:00:00.000Z"}`
  decision = `{"id":"o1","order":"decide","lot":"vase","bidder":"#","approved":true}`
  with_terms(() => {
    expect run_on_log("replay sale.log", [overdue_log[0], arrival, overdue_log[2]])
      == CommandResult { stdout: text_of(anns_notices + [price]).replace("ann", name) }

    result =
      run_on_log(run_alone, [overdue_log[0], arrival], text_of([decision.replace("#", name)]))
    expect lasting_lines(result).last()
      == `{"type":"sold","lot":"vase","winner":"#","price":50,"closed_at":"2026-06-01T12:00:00.000Z"}`.replace(
        "#",
        name,
      )
  })
}

// ## Repeated fields

test "a line with a repeated field keeps its one id, and an order gets an order's reason" {
  input: List<Text> = [
    `{"id":"o1","order":"lower_reserve","lot":"vase","reserve":80,"reserve":70}`,
    `{"lot":"vase","bidder":"bo","max":180,"max":170,"id":"b1"}`,
    `{"id":"o2","order":"pause","order":"pause"}`,
    `{"id":"b2","id":"b3","lot":"vase","bidder":"bo","max":180}`,
    `{"id":"o3","id":"o4","order":"withdraw","lot":"vase"}`,
    `{"id":"o5","order":"withdraw","lot":"vase"}`,
  ]
  told: List<Text> = [
    `{"type":"invalid","id":"o1","line":1,"reason":"must have just the fields of its kind of order, each with a valid value"}`,
    `{"type":"invalid","id":"b1","line":2,"reason":"\"max\": appears twice"}`,
    `{"type":"invalid","id":"o2","line":3,"reason":"must have just the fields of its kind of order, each with a valid value"}`,
    `{"type":"invalid","line":4,"reason":"\"id\": appears twice"}`,
    `{"type":"invalid","line":5,"reason":"must have just the fields of its kind of order, each with a valid value"}`,
    `{"type":"order","number":1,"id":"o5","order":"withdraw","lot":"vase","outcome":"done"}`,
    `{"type":"withdrawn","lot":"vase"}`,
  ]
  with_terms(() => {
    result = run_on_log(run_alone, [terms_due_later] + overdue_log[1..], text_of(input))
    expect lasting_lines(result) == anns_notices + told
  })
}
