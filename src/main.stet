// auction open SALE LOG
// auction run LOG --approval URL [--checks N] [--timeout DURATION] [--paused-since TIME]
// auction replay LOG
import cli
import client
import io
import json
import settings
import sockets
import system
import time
import ./approval { Service }
import ./journal { Damage, Journal }
import ./sale { Sale }
import ./worker

// Closes the lots of an auction.
data Options { command: Command }

type Command =
  | open(sale: cli.File, log: cli.File)  // start a sale's log from its terms
  | run(log: cli.File, RunOptions)       // take bids and orders from standard input until the end
  | replay(log: cli.File)                // print the notices that a log leads to

data RunOptions {
  approval: cli.Setting,          // where to ask whether a bidder is approved
  checks: CallLimit = 64,         // how many calls to the service at once
  timeout: Timeout = 30s,         // how long to wait for a verdict before asking again
  paused_since: time.Timestamp?,  // begin with a pause from this time, as after an outage
}

// Each call has a connection, and a process is often allowed only 1,024 open files.
type CallLimit = Int where 1 <= it <= 1000
type Timeout = Duration where it > 0s, "must be more than 0s"

Options is cli.Cli { command as "COMMAND" }

RunOptions is cli.Cli {
  approval as "--approval URL",
  timeout as "--timeout DURATION",
  paused_since as "--paused-since TIME"
}

// How long a worker has after a signal to log the bids that it has read.
const stop_grace = 30s

data LogInUse {}

fn open_sale(terms: Path, log: Path) {
  journal.create(log, json.decode_strict<Sale>(io.read(terms)))
}

fn run_sale(path: Path, options: RunOptions) {
  not_a_url = cli.invalid("auction", "--approval must be an http or https URL")
  url = settings.parse_url(options.approval.setting()) else fail not_a_url
  service = Service(url, options.timeout) catch _ { fail not_a_url }
  paused_since = options.paused_since?.moment()
  if paused_since is some(since) and since > Clock.now() {
    fail cli.invalid("auction", "--paused-since can't be in the future")
  }

  // A write to a standard error that nobody reads would stop the clerk, so failed checks are
  // reported as notices instead.
  with Http = client.new_pool(max_idle: options.checks, quiet: true) {
    (_, received) = sockets.until_signal([:int, :term, :hup], stop_grace, () => {
      log = Journal.lock(path) catch io.Error { reason: :busy, .. } { fail LogInUse {} }
      worker.run(log, service, options.checks, paused_since)
    })

    if received is some(signal) { Signals.exit_with_signal(signal) }
  }
}

fn replay_log(log: Path) {
  var replayed = journal.replay(io.open(log))
  if replayed.has_torn_end { Log.line("auction: ignoring the log's unfinished last line") }
  io.with_stdout(add => for notice in replayed.outbox.take_all() { add(notice.line()) })
}

fn perform(command: Command) {
  match command {
    :open(terms, log) => open_sale(terms.path(), log.path())
    :run(log, options) => run_sale(log.path(), options)
    :replay(log) => replay_log(log.path())
  }
}

fn main() -> u8 {
  system.private_file_modes()  // The log has every bidder's maximum.
  options = cli.read<Options>("auction") catch e { return cli.report(e) }
  perform(options.command) catch e {
    return match e {
      cli.Error(mistake) => cli.report(mistake)
      json.Error(mistake) => io.report(1, "auction: the sale is invalid: {mistake}")
      Damage(damage) =>
        io.report(1, "auction: line {damage.line_number} of the log: {damage.reason}")
      LogInUse(_) => io.report(3, "auction: another worker is using this log")
      io.Error(cause) => io.report(3, "auction: {cause}")
    }
  }

  0
}
