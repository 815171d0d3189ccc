// The log of a sale. Its first line has the terms, and each later line has a batch of events that
// were saved together. A line is a checksum, a space and some JSON.
//
// A batch is synced before the next is written, so a crash can only tear the last line.
import crc
import io
import json { Json }
import streams
import system
import tasks
import ./house { Event, House }
import ./notices { Outbox }
import ./sale { Sale }

// Batches are numbered from 1, so that a missing line is noticed.
data Batch { number: Int, events: List<Event> }
Batch is Json { is_saved = true }

pub data Damage { line_number: Int, reason: LogLine }

// What a log's events lead to. The first `intact_size` bytes are whole lines.
pub data Replay {
  house: House,
  outbox: Outbox,
  batch_count: Int = 0,
  intact_size: Size,
  has_torn_end: Bool = false,
}

fn checksum(text: [u8]) -> Text { Int(crc.crc32(0, text)).hex(8) }

fn sealed(text: Str) -> Text { "{checksum(text)} {text}\n" }

// Returns a line's JSON, or none if the line is unfinished or fails its checksum.
fn unsealed(line: [u8]) -> [u8]? {
  (stated, rest) = (try line.strip_suffix("\n")).cut(' ')
  text = try rest
  if stated == checksum(text).bytes { text } else { none }
}

// Fails if the file exists, so that no sale's log is ever replaced.
pub fn create(path: Path, terms: Sale) { io.save_new(path, sealed(json.encode(terms))) }

// Applies all of a log's events. Its outbox has what a worker would have announced.
pub fn replay(file: io.File) -> Replay {
  var lines = streams.LineReader.new(system.no_limit)
  not_a_log = Damage { line_number: 1, reason: "this isn't the log of a sale" }
  if not file.next_line(edit lines) { fail not_a_log }
  header = unsealed(lines.line_with_ending()) else fail not_a_log
  terms = json.decode_strict<Sale>(header) catch _ { fail not_a_log }

  var replayed = Replay { house: House(terms), outbox: Outbox(), intact_size: lines.at }
  while file.next_line(edit lines) {
    // A worker that restarts has to notice a signal while it reads a long log.
    _ = tasks.yield_now()

    text = unsealed(lines.line_with_ending()) else {
      replayed.skip_torn(lines.line_with_ending())
      continue
    }

    replayed.apply_batch(text)
    replayed.intact_size = lines.at
  }

  for price in replayed.house.open_prices() { replayed.outbox.add(price) }
  replayed
}

fn Replay.next_line_number(self) -> Int { @batch_count + 2 }

// A torn write may hold older bytes, even line breaks, but not the start of a later batch. That
// shows that this line had been synced, and so may have been announced.
fn Replay.skip_torn(edit self, bytes: [u8]) {
  if batch_numbers_in(bytes).any(number => number > @batch_count + 1) {
    fail Damage { line_number: @next_line_number(), reason: "the checksum is wrong" }
  }

  @has_torn_end = true
}

// No text in a bid can look like the start of a batch, since its quotes are escaped.
fn batch_numbers_in(bytes: [u8]) -> List<Int> {
  text = bytes.utf8_lossy()
  pieces = text.split_text(`{"number":`).list()
  pieces[1..].filter_map(piece => {
    (digits, some(_)) = piece.cut_text(`,"events":`) else return none
    digits.to_int()
  })
}

fn Replay.apply_batch(edit self, text: [u8]) {
  line_number = @next_line_number()
  if @has_torn_end { fail Damage { line_number, reason: "the checksum is wrong" } }
  batch = json.decode_strict<Batch>(text) catch e { fail Damage { line_number, reason: "{e}" } }
  if batch.number != @batch_count + 1 {
    fail Damage { line_number, reason: "a line is missing or out of order" }
  }

  for event in batch.events {
    told = @house.apply(event) catch misfit { fail Damage { line_number, reason: misfit.message } }
    for notice in take told { @outbox.add(notice) }
  }

  @batch_count += 1
}

// The right to add to a log, which one worker has at a time.
pub type Journal { appender: io.Appender, batch_count: Int? = none }

// Fails with `busy` if another worker has the log.
pub fn Journal.lock(path: Path) -> Journal {
  _ = io.open(path)  // An appender would create a log that's missing.
  Journal { appender: io.open_appender(path, wait: 0s) }
}

// Replays the log, and gets it ready for more.
pub fn Journal.recover(edit self) -> Replay {
  replayed = replay(@appender.file)
  @appender.cut_to(replayed.intact_size)

  // A worker that was killed may not have synced its last line, which is about to be announced.
  @appender.sync()
  @batch_count = replayed.batch_count
  replayed
}

// Returns once the events are on the disk.
pub fn Journal.save(edit self, take events: List<Event>) {
  number = (@batch_count else panic("the log is recovered before it's added to")) + 1
  @appender.add(sealed(json.encode(Batch { number, events })))
  @appender.sync()
  @batch_count = number
}
