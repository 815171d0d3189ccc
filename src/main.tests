// Each command's exact output and exit code. These tests run the real main on a simulated machine,
// with no approval service.
import crc
import server/scenarios { CommandResult, read_file, run_command, write_file }
import ./bidding { Bid }
import ./house { Arrival, Closing, Event, Instruction, Verdict }
import ./lot { Ending }
import ./orders { SaleOrder }
import ./rig { run_alone, run_on_log, text_of, with_machine }
import ./sale { Listing }
import ./samples { sale_of }

with scenarios

// ## Opening a sale

const terms = """
  \{
    "rules": \{"increments": [\{"from": 0, "step": 5}], "extension_seconds": 30},
    "lots": [
      \{"id": "vase", "opening": 50, "closes_at": "2027-03-01T09:01:00Z"},
      \{"id": "desk", "opening": 20, "reserve": 333, "closes_at": "2027-03-01T09:01:00Z"}
    ]
  }
  """

fn with_terms(scene: fn()) {
  scenarios.run(main, autostart: false, files: [("sale.json", terms)], scene)
}

test "a new sale's log replays to its opening prices" {
  with_terms(() => {
    expect run_command("open sale.json log") == CommandResult {}
    expect run_command("replay log").stdout.lines() == [
      `{"type":"price","lot":"vase","next_bid":50,"is_reserve_met":true,"closes_at":"2027-03-01T09:01:00.000Z"}`,
      `{"type":"price","lot":"desk","next_bid":20,"is_reserve_met":false,"closes_at":"2027-03-01T09:01:00.000Z"}`,
    ]
  })
}

test "opening a sale never replaces a file" {
  with_terms(() => {
    write_file("log", "precious")
    expect run_command("open sale.json log").exit_code == 3 and read_file("log") == "precious"
  })
}

test "a sale is only opened once, and its closing times are shown in UTC" {
  with_offset = """
    \{
      "rules": \{
        "increments": [
          \{"from": 0, "step": 5}, \{"from": 100, "step": 10}, \{"from": 200, "step": 25}
        ],
        "extension_seconds": 60
      },
      "lots": [
        \{"id": "vase", "opening": 50, "closes_at": "2099-06-01T14:00:00+02:00"},
        \{"id": "desk", "opening": 120, "reserve": 333, "closes_at": "2099-06-01T12:05:00Z"}
      ]
    }
    """
  told: List<Text> = [
    `{"type":"price","lot":"vase","next_bid":50,"is_reserve_met":true,"closes_at":"2099-06-01T12:00:00.000Z"}`,
    `{"type":"price","lot":"desk","next_bid":120,"is_reserve_met":false,"closes_at":"2099-06-01T12:05:00.000Z"}`,
  ]
  with_machine(() => {
    write_file("sale.json", with_offset)
    expect run_command("open sale.json log") == CommandResult {}
    again = run_command("open sale.json log")
    expect again.exit_code == 3 and again.stdout == "" and again.stderr.contains("exists")
    expect run_command("replay log") == CommandResult { stdout: text_of(told) }
  })
}

test "invalid terms make no log" {
  with_terms(() => {
    write_file("sale.json", terms.replace("50", "0"))
    result = run_command("open sale.json log")
    expect result.exit_code == 1 and result.stderr.contains("lots[0].opening")
    expect read_file("log") is none
  })
}

test "whatever fails, a sale is opened whole or not at all" {
  with_terms(() => {
    result = simulate(() => run_command("open sale.json log"))
    expect (result.exit_code != 0 and read_file("log") is none)
      or run_command("replay log").stdout.lines().size == 2
  })
}

// ## The logs that the later tests start from

fn moment(text: Str) -> Moment { time.parse(text) else panic("it's a valid time") }

const months_ago = moment("2026-06-01T12:00:00Z")
const years_ahead = moment("2099-06-01T12:00:00Z")

const vase = Listing { id: "vase", opening: 50, closes_at: years_ahead }
const desk = Listing { ..vase, id: "desk" }
const overdue_vase = Listing { ..vase, closes_at: months_ago }

// Each event gets a line of its own.
fn log_of(lots: [Listing], events: [Event]) -> Text {
  var lines: List<Text> = [json.encode(sale_of(extension: 60s, lots: lots))]
  for i, event in events {
    lines.push("\{\"number\":{i + 1},\"events\":[{json.encode(event)}]}")
  }

  text_of(lines.map(line => "{Int(crc.crc32(0, line)).hex(8)} {line}"))
}

// These events are all about the vase.
fn arrival(bid: Bid) -> Event { :arrived(Arrival { lot: "vase", bid }) }
const first_approved = Event.checked(Verdict { lot: "vase", number: 1, is_approved: true })
fn closing(ending: Ending) -> Event { :closed(Closing { lot: "vase", at: months_ago, ending }) }

const anns_bid = Bid { id: "a1", bidder: "ann", max: 100, at: moment("2026-06-01T11:50:00Z") }
const ann_leads: List<Event> = [arrival(anns_bid), first_approved]

fn finished_log() -> Text {
  log_of([overdue_vase], ann_leads + [closing(:sold("ann", 50))])
}

const anns_notices: List<Text> = [
  `{"type":"received","id":"a1","lot":"vase","number":1,"at":"2026-06-01T11:50:00.000Z"}`,
  `{"type":"answer","id":"a1","lot":"vase","number":1,"bidder":"ann","outcome":"leading"}`,
]

// A worker's prices may come later, or be replaced by the lot's ending.
fn lasting_lines(result: CommandResult) -> List<Text> {
  expect result.exit_code == 0 and result.stderr == ""
  result.stdout.lines()
    .filter(line => not line.starts_with(`{"type":"price"`))
    .map(line => copy line)
}

// ## The notices of orders

test "each order gets a notice that repeats its fields, also in a replay and a restart" {
  orders: List<Text> = [
    `{"id":"o1","order":"decide","lot":"vase","bidder":"ann","approved":false}`,
    `{"id":"o2","order":"resume"}`,
    `{"id":"o3","order":"withdraw","lot":"vase"}`,
  ]
  told: List<Text> = [
    `{"type":"order","number":1,"id":"o1","order":"decide","lot":"vase","bidder":"ann","approved":false,"outcome":"no_effect"}`,
    `{"type":"order","number":2,"id":"o2","order":"resume","outcome":"no_effect"}`,
    `{"type":"order","number":3,"id":"o3","order":"withdraw","lot":"vase","outcome":"done"}`,
    `{"type":"withdrawn","lot":"vase"}`,
  ]
  with_machine(() => {
    result = run_on_log(run_alone, log_of([vase], ann_leads), text_of(orders))
    expect lasting_lines(result) == anns_notices + told
    expect run_command(each("replay log", run_alone))
      == CommandResult { stdout: text_of(anns_notices + told) }
  })
}

// ## Starting with --paused-since

test "--paused-since is moved up to the latest bid, and comes before any lot can close" {
  orders: List<Text> = [
    `{"id":"o1","order":"pause"}`,
    `{"id":"o2","order":"withdraw","lot":"vase"}`,
  ]
  told: List<Text> = [
    `{"type":"order","number":1,"id":"start","order":"pause","outcome":"done","at":"2026-06-01T11:50:00.000Z"}`,
    `{"type":"order","number":2,"id":"o1","order":"pause","outcome":"no_effect"}`,
    `{"type":"order","number":3,"id":"o2","order":"withdraw","lot":"vase","outcome":"done"}`,
    `{"type":"withdrawn","lot":"vase"}`,
  ]
  with_machine(() => {
    command = "{run_alone} --paused-since 2026-06-01T11:00:00Z"
    log = log_of([overdue_vase], ann_leads)
    expect lasting_lines(run_on_log(command, log, text_of(orders))) == anns_notices + told
  })
}

test "a lot that's due exactly as the pause begins ends as usual" {
  told: List<Text> = [
    `{"type":"order","number":1,"id":"start","order":"pause","outcome":"done","at":"2026-06-01T12:00:00.000Z"}`,
    `{"type":"sold","lot":"vase","winner":"ann","price":50,"closed_at":"2026-06-01T12:00:00.000Z"}`,
  ]
  with_machine(() => {
    command = "{run_alone} --paused-since 2026-06-01T12:00:00Z"
    log = log_of([overdue_vase], ann_leads)
    expect lasting_lines(run_on_log(command, log)) == anns_notices + told
  })
}

test "--paused-since adds nothing to a sale that's over" {
  sold: Text =
    `{"type":"sold","lot":"vase","winner":"ann","price":50,"closed_at":"2026-06-01T12:00:00.000Z"}`
  with_machine(() => {
    result = run_on_log("{run_alone} --paused-since 2027-01-01T00:00:00Z", finished_log())
    expect result == CommandResult { stdout: text_of(anns_notices + [sold]) }
    expect read_file("log") == finished_log()
  })
}

test "--paused-since can be given again while its pause lasts" {
  since = moment("2026-06-01T11:59:00Z")
  pause = Event.ordered(Instruction { order: :pause(SaleOrder { id: "start" }), at: since })
  log = log_of([overdue_vase], ann_leads + [pause])
  told: List<Text> = [
    `{"type":"order","number":1,"id":"start","order":"pause","outcome":"done","at":"2026-06-01T11:59:00.000Z"}`,
    `{"type":"order","number":2,"id":"start","order":"pause","outcome":"no_effect"}`,
    `{"type":"order","number":3,"id":"o1","order":"withdraw","lot":"vase","outcome":"done"}`,
    `{"type":"withdrawn","lot":"vase"}`,
  ]
  with_machine(() => {
    command = "{run_alone} --paused-since 2026-06-01T11:59:00Z"
    input = text_of([`{"id":"o1","order":"withdraw","lot":"vase"}`])
    expect lasting_lines(run_on_log(command, log, input)) == anns_notices + told
  })
}

// ## Lowering a reserve

test "a reserve is lowered only to less than it is, and only until it's met" {
  orders: List<Text> = [
    `{"id":"o1","order":"lower_reserve","lot":"vase","reserve":250}`,
    `{"id":"o2","order":"lower_reserve","lot":"vase","reserve":200}`,
    `{"id":"o3","order":"lower_reserve","lot":"vase","reserve":100}`,
    `{"id":"o4","order":"lower_reserve","lot":"vase","reserve":80}`,
    `{"id":"o5","order":"withdraw","lot":"vase"}`,
  ]
  told: List<Text> = [
    `{"type":"order","number":1,"id":"o1","order":"lower_reserve","lot":"vase","outcome":"no_effect"}`,
    `{"type":"order","number":2,"id":"o2","order":"lower_reserve","lot":"vase","outcome":"no_effect"}`,
    `{"type":"order","number":3,"id":"o3","order":"lower_reserve","lot":"vase","outcome":"done","reserve":100}`,
    `{"type":"order","number":4,"id":"o4","order":"lower_reserve","lot":"vase","outcome":"no_effect"}`,
    `{"type":"order","number":5,"id":"o5","order":"withdraw","lot":"vase","outcome":"done"}`,
    `{"type":"withdrawn","lot":"vase"}`,
  ]
  with_machine(() => {
    log = log_of([Listing { ..vase, reserve: 200 }], ann_leads)
    result = run_on_log(run_alone, log, text_of(orders))
    expect lasting_lines(result) == anns_notices + told
    expect run_command(each("replay log", run_alone))
      == CommandResult { stdout: text_of(anns_notices + told) }
  })
}

test "no reserve is lowered on a lot that has ended, is unknown or has none" {
  log = log_of([Listing { ..overdue_vase, reserve: 200 }, desk], ann_leads + [closing(:no_sale)])
  orders: List<Text> = [
    `{"id":"o1","order":"lower_reserve","lot":"vase","reserve":80}`,
    `{"id":"o2","order":"lower_reserve","lot":"lamp","reserve":80}`,
    `{"id":"o3","order":"lower_reserve","lot":"desk","reserve":80}`,
    `{"id":"o4","order":"withdraw","lot":"desk"}`,
  ]
  told: List<Text> = [
    `{"type":"no_sale","lot":"vase","closed_at":"2026-06-01T12:00:00.000Z"}`,
    `{"type":"order","number":1,"id":"o1","order":"lower_reserve","lot":"vase","outcome":"no_effect"}`,
    `{"type":"invalid","id":"o2","line":2,"reason":"there's no such lot"}`,
    `{"type":"order","number":2,"id":"o3","order":"lower_reserve","lot":"desk","outcome":"no_effect"}`,
    `{"type":"order","number":3,"id":"o4","order":"withdraw","lot":"desk","outcome":"done"}`,
    `{"type":"withdrawn","lot":"desk"}`,
  ]
  with_machine(() => {
    result = run_on_log(run_alone, log, text_of(orders))
    expect lasting_lines(result) == anns_notices + told
  })
}

test "a reserve that's lowered in a pause counts from when that began" {
  log = log_of([Listing { ..overdue_vase, reserve: 200 }], ann_leads)
  orders: List<Text> = [
    `{"id":"o1","order":"lower_reserve","lot":"vase","reserve":80}`,
    `{"id":"o2","order":"withdraw","lot":"vase"}`,
  ]
  told: List<Text> = [
    `{"type":"order","number":1,"id":"start","order":"pause","outcome":"done","at":"2026-06-01T11:59:00.000Z"}`,
    `{"type":"order","number":2,"id":"o1","order":"lower_reserve","lot":"vase","outcome":"done","reserve":80}`,
    `{"type":"order","number":3,"id":"o2","order":"withdraw","lot":"vase","outcome":"done"}`,
    `{"type":"withdrawn","lot":"vase"}`,
  ]
  with_machine(() => {
    command = "{run_alone} --paused-since 2026-06-01T11:59:00Z"
    result = run_on_log(command, log, text_of(orders))
    expect lasting_lines(result) == anns_notices + told
  })
}

test "a lowered reserve that the leader can't meet is in no notice" {
  order: Text = `{"id":"o1","order":"lower_reserve","lot":"vase","reserve":101}`
  told: List<Text> = [
    `{"type":"order","number":1,"id":"o1","order":"lower_reserve","lot":"vase","outcome":"done"}`,
    `{"type":"order","number":2,"id":"o1","order":"lower_reserve","lot":"vase","outcome":"no_effect"}`,
    `{"type":"order","number":3,"id":"o2","order":"withdraw","lot":"vase","outcome":"done"}`,
    `{"type":"withdrawn","lot":"vase"}`,
  ]
  with_machine(() => {
    input = text_of([order, order, `{"id":"o2","order":"withdraw","lot":"vase"}`])
    log = log_of([Listing { ..vase, reserve: 200 }], ann_leads)
    result = run_on_log(run_alone, log, input)
    expect lasting_lines(result) == anns_notices + told and not result.stdout.contains("101")
    expect run_command("replay log") == CommandResult { stdout: text_of(anns_notices + told) }
  })
}

// ## The limit on a bidder's name

test "a bidder's name may have 1,000 bytes in a bid, and any number in a decide" {
  // The log is ahead of the clock, so a new bid's stamp is known.
  future_bid = Bid { ..anns_bid, at: moment("2098-01-01T00:00:00Z") }
  log = log_of([vase, desk], [arrival(future_bid), first_approved])
  (longest, too_long) = ("n".repeat(1000), "n".repeat(1001))
  sent: List<Text> = [
    `{"id":"o1","order":"withdraw","lot":"desk"}`,
    `{"id":"b1","lot":"desk","bidder":"TOO_LONG","max":80}`,
    `{"id":"b2","lot":"desk","bidder":"TOO_MANY_BYTES","max":80}`,
    `{"id":"b3","lot":"desk","bidder":"LONGEST","max":80}`,
    `{"id":"o2","order":"decide","lot":"vase","bidder":"TOO_LONG","approved":false}`,
    `{"id":"o3","order":"withdraw","lot":"vase"}`,
  ]
  input = text_of(sent)
    .replace("TOO_LONG", too_long)
    .replace("TOO_MANY_BYTES", "é".repeat(501))
    .replace("LONGEST", each(longest, `\u006e`.repeat(1000)))
  told: List<Text> = [
    `{"type":"received","id":"a1","lot":"vase","number":1,"at":"2098-01-01T00:00:00.000Z"}`,
    `{"type":"answer","id":"a1","lot":"vase","number":1,"bidder":"ann","outcome":"leading"}`,
    `{"type":"order","number":1,"id":"o1","order":"withdraw","lot":"desk","outcome":"done"}`,
    `{"type":"withdrawn","lot":"desk"}`,
    `{"type":"invalid","id":"b1","line":2,"reason":"\"bidder\": can't be longer than 1000 bytes"}`,
    `{"type":"invalid","id":"b2","line":3,"reason":"\"bidder\": can't be longer than 1000 bytes"}`,
    `{"type":"received","id":"b3","lot":"desk","number":1,"at":"2098-01-01T00:00:00.000Z"}`,
    `{"type":"answer","id":"b3","lot":"desk","number":1,"bidder":"LONGEST","outcome":"late"}`,
    `{"type":"order","number":2,"id":"o2","order":"decide","lot":"vase","bidder":"TOO_LONG","approved":false,"outcome":"no_effect"}`,
    `{"type":"order","number":3,"id":"o3","order":"withdraw","lot":"vase","outcome":"done"}`,
    `{"type":"withdrawn","lot":"vase"}`,
  ]
  with_machine(() => {
    expect lasting_lines(run_on_log(run_alone, log, input))
      == told.map(line => line.replace("TOO_LONG", too_long).replace("LONGEST", longest))
  })
}

test "a longer name in an old log still leads, and can be decided" {
  name = "n".repeat(1001)
  arrived = arrival(Bid { ..anns_bid, bidder: name })
  price: Text = `{"type":"price","lot":"vase","leader":"ann","price":50,"next_bid":55,"is_reserve_met":true,"closes_at":"2026-06-01T12:00:00.000Z"}`
  decision = `{"id":"o1","order":"decide","lot":"vase","bidder":"ann","approved":true}`
  sold =
    `{"type":"sold","lot":"vase","winner":"ann","price":50,"closed_at":"2026-06-01T12:00:00.000Z"}`
  with_machine(() => {
    expect run_on_log("replay log", log_of([overdue_vase], [arrived, first_approved]))
      == CommandResult { stdout: text_of(anns_notices + [price]).replace("ann", name) }

    input = text_of([decision.replace("ann", name)])
    result = run_on_log(run_alone, log_of([overdue_vase], [arrived]), input)
    expect lasting_lines(result).last() == sold.replace("ann", name)
  })
}

// ## Invalid lines

test "a line that's neither a bid nor an order gets its reason, and a blank one is only counted" {
  sent: List<Text> = [
    "",
    `bid 100`,
    `[100]`,
    `{"id":"b1","lot":"lamp","bidder":"TOO_LONG","max":100}`,
    `{"id":"b2","order":"pause","max":100}`,
    `{"id":"o1","order":"pause","lot":"vase"}`,
    `{"id":"o2","order":"decide","lot":"lamp","bidder":"ann","approved":true}`,
    `{"id":"o3","order":"withdraw","lot":"vase"}`,
  ]
  told: List<Text> = [
    `{"type":"invalid","line":2,"reason":"must be JSON"}`,
    `{"type":"invalid","line":3,"reason":"must be an object"}`,
    `{"type":"invalid","id":"b1","line":4,"reason":"there's no such lot"}`,
    `{"type":"invalid","id":"b2","line":5,"reason":"may only have the fields id, lot, bidder and max"}`,
    `{"type":"invalid","id":"o1","line":6,"reason":"must have just the fields of its kind of order, each with a valid value"}`,
    `{"type":"invalid","id":"o2","line":7,"reason":"there's no such lot"}`,
    `{"type":"order","number":1,"id":"o3","order":"withdraw","lot":"vase","outcome":"done"}`,
    `{"type":"withdrawn","lot":"vase"}`,
  ]
  with_machine(() => {
    input = text_of(sent).replace("TOO_LONG", "n".repeat(1001))
    expect lasting_lines(run_on_log(run_alone, log_of([vase], []), input)) == told
  })
}

test "a line with a repeated field keeps its one id, and an order gets an order's reason" {
  input: List<Text> = [
    `{"id":"o1","order":"lower_reserve","lot":"vase","reserve":80,"reserve":70}`,
    `{"lot":"vase","bidder":"bo","max":180,"max":170,"id":"b1"}`,
    `{"id":"o2","order":"pause","order":"pause"}`,
    `{"id":"b2","id":"b3","lot":"vase","bidder":"bo","max":180}`,
    `{"id":"o3","id":"o4","order":"withdraw","lot":"vase"}`,
    `{"id":"o5","order":"withdraw","lot":"vase"}`,
  ]
  told: List<Text> = [
    `{"type":"invalid","id":"o1","line":1,"reason":"must have just the fields of its kind of order, each with a valid value"}`,
    `{"type":"invalid","id":"b1","line":2,"reason":"\"max\": appears twice"}`,
    `{"type":"invalid","id":"o2","line":3,"reason":"must have just the fields of its kind of order, each with a valid value"}`,
    `{"type":"invalid","line":4,"reason":"\"id\": appears twice"}`,
    `{"type":"invalid","line":5,"reason":"must have just the fields of its kind of order, each with a valid value"}`,
    `{"type":"order","number":1,"id":"o5","order":"withdraw","lot":"vase","outcome":"done"}`,
    `{"type":"withdrawn","lot":"vase"}`,
  ]
  with_machine(() => {
    result = run_on_log(run_alone, log_of([vase], ann_leads), text_of(input))
    expect lasting_lines(result) == anns_notices + told
  })
}

// ## Wrong files and options

test "replay says what's wrong with a log" {
  with_terms(() => {
    expect run_command("replay sale.json") == CommandResult {
      exit_code: 1,
      stderr: "auction: line 1 of the log: this isn't the log of a sale\n",
    }

    expect run_command("replay log")
      == CommandResult { exit_code: 3, stderr: "auction: \"log\": no such file or folder\n" }
  })
}

test "--checks 0 is refused, even for a sale that's over" {
  with_machine(() => {
    result = run_on_log("{run_alone} --checks 0", finished_log())
    expect result.exit_code == 2 and result.stdout == "" and result.stderr.contains("--checks")
  })
}

test "a malformed or future --paused-since leaves the log alone, even its torn end" {
  since = each("2099-01-01T00:00:00Z", "2027-03-01T09:00:01Z", "2026-06-01T11:00:00", "noon")
  with_machine(() => {
    log = log_of([overdue_vase], ann_leads) + "torn\n"
    result = run_on_log("{run_alone} --paused-since {since}", log)
    expect result.exit_code == 2 and result.stdout == ""
    expect result.stderr.contains("--paused-since") and read_file("log") == log
  })
}
