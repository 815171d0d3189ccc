import clock { FakeRandom }
import system { FakeDisk, FakeLog }
import ./bidding { Bid }
import ./house { Arrival, Closing, Verdict }
import ./sale { Listing }
import ./samples { at, sale_of }

with Fs, Disk, FileInfo, FileControl = FakeDisk.new(),
  Random = FakeRandom.new(),
  Log = FakeLog.new()

const end = at(60)

fn closing(winner: Text) -> Event {
  :closed(Closing { lot: "vase", at: end, ending: :sold(winner, 50) })
}

// Writes a log of four lines, in which Ann buys a vase, and returns them.
fn write_log(last: Event = closing("ann")) -> List<Text> {
  vase = Listing { id: "vase", opening: 50, closes_at: end }
  create("log", sale_of(extension: 30s, lots: [vase]))

  var log = Journal.lock("log")
  _ = log.recover()
  bid = Bid { id: "b1", bidder: "ann", max: 200, at: at(0) }
  log.save([:arrived(Arrival { lot: "vase", bid })])
  log.save([:checked(Verdict { lot: "vase", number: 1, is_approved: true })])
  log.save([last])
  io.read_text("log").lines().map(line => "{line}\n")
}

fn replay_text(text: Str) -> Replay {
  io.save("other", text)
  replay(io.open("other"))
}

test "what's saved is replayed" {
  replayed = replay_text(write_log().join(""))
  expect replayed.house.is_over() and replayed.batch_count == 3 and not replayed.has_torn_end
}

test "a torn last line is cut off, and the log goes on from there" {
  lines = write_log()
  torn = each(lines[3].first_bytes(20), lines[3].trim_end(), "old\nbytes\n")
  io.save("log", lines[..3].join("") + torn)

  var log = Journal.lock("log")
  replayed = log.recover()
  expect replayed.has_torn_end and not replayed.house.is_over()
  log.save([closing("ann")])
  expect io.read_text("log") == lines.join("")
}

test "damage before the last line is refused" {
  lines = write_log()
  expect replay_text(lines.join("").replace(`"max":200`, `"max":900`)) fails Damage {
    line_number: 2,
    ..,
  }

  expect replay_text(lines[0] + lines[1] + lines[3]) fails Damage { line_number: 3, .. }
  expect replay_text(each("", "notes\n", sealed("[]"))) fails Damage { line_number: 1, .. }
}

test "several damaged lines at the end aren't taken for one torn line" {
  damaged = write_log().join("").replace(`"lot"`, `"lox"`)
  io.save("log", damaged)

  var log = Journal.lock("log")
  expect log.recover() fails Damage { line_number: 2, .. }
  expect io.read_text("log") == damaged
}

test "a line that another follows is never dropped, whichever of its bytes is damaged" {
  lines = write_log()
  place = each(0..lines[2].size)
  damaged = lines[2][..place] + each("#", "#\n#") + lines[2][place + 1..]
  last = each(lines[3], lines[3].first_bytes(30), lines[3].replace("ann", "amy"))
  expect replay_text(lines[0] + lines[1] + damaged + last) fails Damage { line_number: 3, .. }
}

test "wherever a write is torn, and whatever older bytes follow it, only that line is dropped" {
  lines = write_log(closing(`{"number":9,"events":[`))  // A name can't pass for a later line.
  written = lines[3].first_bytes(each(1..lines[3].size))
  replayed = replay_text(lines[..3].join("") + written + each("", "\0\0", "#" + lines[2], lines[3]))
  expect replayed.has_torn_end and replayed.batch_count == 2
}

test "a recorded result that the bids don't lead to is refused" {
  expect replay_text(write_log(closing("bo")).join("")) fails Damage { line_number: 4, .. }
}

test "a missing log isn't created, and one that's in use isn't shared" {
  expect Journal.lock("log") fails io.Error { reason: :missing, .. }
  expect not io.exists("log")

  _ = write_log()
  _first = Journal.lock("log")
  expect Journal.lock("log") fails io.Error { reason: :busy, .. }
}
