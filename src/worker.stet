// The tasks of a running sale.
//
//   reader ───┐             ┌─> Outgoing ─> announcer
//   ticker ───┼─> Inbox ─> clerk ─> the log
//   checkers ─┘             └─> Calls ─> dispatcher ─> Attempts ─> checkers
//
// Anything that held up the reader would make a bid late because of the worker's own backlog. So
// no queue has a limit, and the reader shares its core only with the ticker.
import cores
import io
import queue
import system
import tasks
import ./approval { Service }
import ./checks { CheckId }
import ./clerk { Clerk, Input, Line, Work }
import ./journal { Journal }
import ./notices { Notice, Outbox }
import ./schedule { Attempt, Schedule }

const tick_interval = 100ms
const notice_interval = 100ms

// The most inputs that share one write to the log.
pub const max_batch = 4096

locked port Inbox = queue.Queue<Input> { handle }
shared port Calls = Switchboard { request, start, finish, next_retry_at }
shared port Attempts = queue.Queue<Attempt> { handle }
shared port Outgoing = Mailroom { post, collect }
shared port Handover = Tray { take_log }

fn inbox(take request: queue.Request<Input>) -> queue.Response<Input> { Inbox.handle(request) }

fn attempts(take request: queue.Request<Attempt>) -> queue.Response<Attempt> {
  Attempts.handle(request)
}

fn submit(take input: Input) {
  if not queue.try_put(inbox, input) { panic("the inbox has no limit, and is never closed") }
}

// These two run on the same core, and may use no port that waits. So neither interrupts the other,
// and a tick can't get ahead of a line that was stamped before it.
fn submit_line(number: Int, text: [u8]) uses Clock.now, Inbox {
  claim before submit(input) {
    last Clock.now returned now and input is :line(line) and line.at == now
  }

  submit(:line(Line { number, text, at: Clock.now() }))
}

fn submit_tick() uses Clock.now, Inbox {
  claim before submit(input) { last Clock.now returned now and input == :tick(now) }

  submit(:tick(Clock.now()))
}

const rescheduled = tasks.Notify.new()

type Switchboard { schedule: Schedule }

fn Switchboard.request(
  edit self,
  take wanted: List<Attempt>,
  dropped: Set<CheckId>,
  now: MonotonicTime,
) {
  for attempt in take wanted { @schedule.add(attempt, now) }
  @schedule.remove(dropped)
  rescheduled.wake_all()
}

fn Switchboard.start(edit self, now: MonotonicTime) -> Attempt? { @schedule.start(now) }

fn Switchboard.finish(edit self, attempt: Attempt) {
  @schedule.finish(attempt)
  rescheduled.wake_all()
}

fn Switchboard.next_retry_at(self) -> MonotonicTime? { @schedule.next_retry_at() }

const posted = tasks.Notify.new()

type Mailroom { outbox: Outbox = Outbox() }

fn Mailroom.post(edit self, take notices: List<Notice>) {
  for notice in take notices { @outbox.add(notice) }
  posted.wake_all()
}

fn Mailroom.collect(edit self) -> List<Notice>? {
  if @outbox.is_empty() { none } else { @outbox.take_all() }
}

// A task can't take what it captures, so the clerk gets the log from here.
type Tray { log: Journal? }

fn Tray.take_log(edit self) -> Journal { @log.take() else panic("only the clerk takes the log") }

// Runs the sale until every lot has ended, or until it's canceled.
pub fn run(take log: Journal, service: Service, max_calls: Int, paused_since: Moment?) {
  with Inbox = queue.Queue<Input>.new(system.no_limit),
      Calls = Switchboard { schedule: Schedule(max_calls) },
      Attempts = queue.Queue<Attempt>.new(system.no_limit),
      Outgoing = Mailroom {},
      Handover = Tray { log } {
    (input_failure, _) = tasks.all(
      () => {
        failure = conduct_sale(service, max_calls, paused_since)
        tasks.cancel_siblings()
        failure
      },
      () => announce(),
    )
    if Outgoing.collect() is some(last) { print(last) }
    if input_failure is some(failure) { fail failure }
  }
}

// Returns the input's failure, if it had one, so that the last notices can be printed first.
fn conduct_sale(service: Service, max_calls: Int, paused_since: Moment?) -> io.Error? {
  (input_failure, stopped, _, _) = tasks.all(
    () => stamp_on_another_core(),
    () => {
      _ = queue.wait_for_item(inbox)  // A long replay mustn't keep that core from starting.
      var log = Handover.take_log()
      var clerk = tasks.uncanceled(forever, () => recover(edit log))

      // This goes ahead of the inbox, whose first tick would close every lot that's overdue.
      if paused_since is some(time) { process(edit clerk, edit log, [:paused_since(time)]) }
      while not clerk.house.is_over() and queue.pop_many(inbox, max_batch) is :ok(inputs) {
        process(edit clerk, edit log, inputs)
      }

      tasks.cancel_siblings()
      (clerk, log)
    },
    () => dispatch(),
    () => tasks.each_index(max_calls, _ => check_bidders(service)),
  )

  // Unless the log itself has failed, every bid and order that was read gets logged.
  var (clerk, log) = take stopped
  for inputs in queue.drain(inbox).chunks(max_batch) { process(edit clerk, edit log, inputs) }
  input_failure
}

// Picks up where the log ends. Its notices are all repeated, since a worker that crashed may not
// have printed them.
fn recover(edit log: Journal) -> Clerk {
  var replayed = log.recover()
  if replayed.has_torn_end { Log.line("auction: removed the log's unfinished last line") }
  Outgoing.post(replayed.outbox.take_all())
  var work = Work {}
  clerk = work.take_over(take replayed.house)
  Calls.request(take work.attempts, work.dropped, Clock.monotonic())
  clerk
}

// A cancel has to wait for this, or the sale in memory would be ahead of its log.
fn process(edit clerk: Clerk, edit log: Journal, inputs: [Input]) {
  tasks.uncanceled(forever, () => {
    var work = Work {}, told = Outbox()
    for input in inputs {
      work.handle(edit clerk, input)

      // Each resume gives every lot a new price, so those are combined as they come.
      for notice in replace(edit work.notices, []) { told.add(notice) }
      _ = tasks.yield_now()  // Checks and notices go on during a long batch.
    }

    if not work.events.is_empty() { log.save(take work.events) }
    Outgoing.post(told.take_all())
    Calls.request(take work.attempts, work.dropped, Clock.monotonic())
  })
}

// A write, a print or a long computation blocks every task on the clerk's core, which is core 0.
// If the input breaks, this stops the worker, since lots would otherwise close on bids unheard.
fn stamp_on_another_core() -> io.Error? {
  cores.each(2, core => if core == 1 { stamp() }) catch e {
    if e.reason is :canceled { return none }
    tasks.cancel_siblings()
    return e
  }

  none
}

// It may use no port that blocks its core.
fn stamp() uses Stdin, Clock.now, Inbox, tasks {
  _ = tasks.all(
    () => read_lines(),
    () => while tasks.sleep(tick_interval) is :woke { submit_tick() },
  )
}

// It leaves even the parsing to the clerk, so that it's back for the next line as soon as it can
// be.
fn read_lines() {
  var number = 0
  io.each_stdin_line(text => {
    number += 1
    submit_line(number, text)
  })
}

// There's a checker for each call that the schedule allows, so an attempt never waits for one.
fn dispatch() {
  while not tasks.is_canceled() {
    now = Clock.monotonic()
    while Calls.start(now) is some(attempt) {
      if not queue.try_put(attempts, attempt) {
        panic("the queue has no limit, and is never closed")
      }
    }

    _ = rescheduled.wait(if Calls.next_retry_at() is some(time) { time - now } else { forever })
  }
}

fn check_bidders(service: Service) {
  while queue.pop(attempts) is :ok(attempt) {
    question = attempt.check.question
    reply = service.ask(question.lot, question.bidder)
    Calls.finish(attempt)
    match reply {
      :verdict(is_approved) => submit(:verdict(attempt.check, is_approved))
      :no_verdict(_) if tasks.is_canceled() => return  // A stop isn't the service's failure.
      :no_verdict(reason) => submit(:no_verdict(attempt.check, reason))
    }
  }
}

// Prices are combined during the pause, and while a slow reader holds up the output.
fn announce() {
  while posted.wait_for_item(() => Outgoing.collect()) is :ok(notices) {
    print(notices)
    _ = tasks.sleep(notice_interval)
  }
}

// These notices have left the outbox, so a cancel mustn't drop them.
fn print(notices: [Notice]) {
  tasks.uncanceled(
    forever,
    () => for some_notices in notices.chunks(256) {
      io.write_stdout(some_notices.map(notice => notice.line()).join(""))
      _ = tasks.yield_now()
    },
  )
}
