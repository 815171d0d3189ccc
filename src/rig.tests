// Runs the real main on a simulated machine, against a fake approval service.
import json
import server/scenarios {
  CommandResult, FakeResponse, HostProcess, PeerRequest, Peers, checkpoint, peer_address,
  run_command, start_command, wait, write_file,
}
import ./bidding { Outcome }
import ./main
import ./notices { Notice }
import ./sale { Sale }

// ## The approval service

pub data Reply { delay: Duration = 0s, status: Int = 200, is_approved: Bool = true }
pub data Call { lot: Text, bidder: Text, at: Moment, reply: Reply }

// The calls about a bidder get that bidder's `replies` in turn, and the last one from then on.
// Anyone else gets the `usual` one.
pub shared type FakeApproval {
  pub usual: Reply = Reply {},
  pub replies: Map<Text, List<Reply>> = Map(),
  pub calls: List<Call> = [],
}

pub FakeApproval is Peers {
  fn respond(edit self, request: PeerRequest) -> FakeResponse {
    // The service is told the lot and the bidder, and nothing else.
    (lot, bidder) = (request.text_at("lot"), request.text_at("bidder"))
    expect request.route == ["POST", "check"]
    expect request.body == json.object().put("lot", lot).put("bidder", bidder).finish()

    reply = @next_reply(bidder)
    @calls.push(Call { lot, bidder, at: request.at, reply })
    body = json.object().put("approved", reply.is_approved).finish()
    FakeResponse { status: reply.status, body, delay_ms: reply.delay.ms() }
  }
}

fn FakeApproval.next_reply(edit self, bidder: Str) -> Reply {
  edit replies = @replies.get(bidder) else return @usual
  if replies.size > 1 { replies.remove(0) } else { replies[0] }
}

// ## Running a sale

pub fn with_machine(scene: fn()) { scenarios.run(main.main, autostart: false, scene) }

pub fn with_sale(terms: Sale, scene: fn()) {
  with_machine(() => {
    open_sale(terms)
    scene()
  })
}

pub fn open_sale(terms: Sale) {
  write_file("sale.json", json.encode(terms))
  expect run_command("open sale.json log").exit_code == 0
}

pub fn run_on_log(command: Str, log: Str, input: Str = "") -> CommandResult {
  write_file("log", log)
  run_command(command, input: input)
}

// No service answers at this address.
pub const run_alone = "run log --approval http://127.0.0.1:9"

pub fn worker_command() -> Text { "run log --approval {peer_address("approval")}/check" }

pub fn start_worker(options: Str = "") -> HostProcess {
  start_command("{worker_command()} {options}")
}

pub fn scene_time() -> Moment { Moment.from_ms(checkpoint().at) }

pub fn wait_until(time: Moment) { wait(time - scene_time()) }

pub fn kill(worker: HostProcess) {
  worker.signal(:kill)
  expect worker.wait_for_exit(1s) is not none
}

// Waits for the sale to end, and returns the worker's output once the replay has agreed with it.
pub fn finish(worker: HostProcess, time_limit: Duration, stderr: Str = "") -> Text {
  expect worker.wait_for_exit(time_limit) == 0 and worker.stderr() == stderr
  expect notices_in(run_command("replay log").stdout) == lasting(worker.stdout())
  worker.stdout()
}

// ## Lines of input

pub fn text_of(lines: [Text]) -> Text { "{lines.join("\n")}\n" }

pub fn bid(lot: Str, bidder: Str, max: Int, id: Str = "b") -> Text {
  fields = json.object().put("id", id).put("lot", lot).put("bidder", bidder)
  "{fields.put("max", max).finish()}\n"
}

pub const pause: Text = `{"id":"p","order":"pause"}` + "\n"
pub const resume: Text = `{"id":"r","order":"resume"}` + "\n"

pub fn withdraw(lot: Str) -> Text {
  "{json.object().put("id", "w").put("order", "withdraw").put("lot", lot).finish()}\n"
}

pub fn decide(lot: Str, bidder: Str, is_approved: Bool) -> Text {
  fields = json.object().put("id", "d").put("order", "decide").put("lot", lot).put("bidder", bidder)
  "{fields.put("approved", is_approved).finish()}\n"
}

pub fn lower_reserve(lot: Str, reserve: Int) -> Text {
  fields = json.object().put("id", "l").put("order", "lower_reserve").put("lot", lot)
  "{fields.put("reserve", reserve).finish()}\n"
}

// ## Reading the output

pub fn notices_in(output: Str) -> List<Notice> {
  output.lines().map(line => json.decode_strict<Notice>(line))
}

// The notices that come from the log, which are all that a finished sale's replay prints.
pub fn lasting(output: Str) -> List<Notice> {
  notices_in(output).filter(notice => notice is not :price(_) | :invalid(_) | :delayed(_))
}

pub fn outcomes(output: Str) -> List<Outcome> {
  notices_in(output).filter_map(notice => if notice is :answer(it) { it.outcome } else { none })
}
