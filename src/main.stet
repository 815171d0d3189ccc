// auction open SALE LOG
// auction replay LOG
import cli
import io
import json
import system
import ./journal { Damage }
import ./sale { Sale }

// Closes the lots of an auction.
data Options { command: Command }

type Command =
  | open(sale: cli.File, log: cli.File)  // start a sale's log from its terms
  | replay(log: cli.File)                // print the notices that a log leads to

Options is cli.Cli { command as "COMMAND" }

fn open_sale(terms: Path, log: Path) {
  journal.create(log, json.decode_strict<Sale>(io.read(terms)))
}

fn replay_log(log: Path) {
  var replayed = journal.replay(io.open(log))
  if replayed.has_torn_end { Log.line("auction: ignoring the log's unfinished last line") }
  io.with_stdout(add => for notice in replayed.outbox.take_all() { add(notice.line()) })
}

fn perform(command: Command) {
  match command {
    :open(terms, log) => open_sale(terms.path(), log.path())
    :replay(log) => replay_log(log.path())
  }
}

fn main() -> u8 {
  system.private_file_modes()  // The log has every bidder's maximum.
  options = cli.read<Options>("auction") catch e { return cli.report(e) }
  perform(options.command) catch e {
    return match e {
      json.Error(mistake) => io.report(1, "auction: the sale is invalid: {mistake}")
      Damage(damage) =>
        io.report(1, "auction: line {damage.line_number} of the log: {damage.reason}")
      io.Error(cause) => io.report(3, "auction: {cause}")
    }
  }

  0
}
