// How checks share the approval service, and whether one lot's can crowd out another's. These tests
// run the real main on a simulated clock, and see only its notices and its calls.
import json
import server/scenarios {
  FakeResponse, HostProcess, PeerRequest, Peers, checkpoint, peer_address, run_command,
  start_command, wait,
}
import ./main
import ./model { at, notices_in }
import ./sale { Increment, Listing, Rules, Sale }

with scenarios, Peers = FakeApproval {}

data Reply { delay_ms: Int, status: Int = 200, is_approved: Bool = true }

const silence = Reply { delay_ms: 3_600_000 }

data Call { lot: Text, bidder: Text, at: Moment, reply: Reply }

// The calls about a bidder get that bidder's replies in turn, and the last one from then on.
// Anyone else is approved in 50 ms.
shared type FakeApproval { replies: Map<Text, List<Reply>> = Map(), calls: List<Call> = [] }

FakeApproval is Peers {
  fn respond(edit self, request: PeerRequest) -> FakeResponse {
    bidder = request.text_at("bidder")
    edit replies = @replies.get_or_insert(bidder, [Reply { delay_ms: 50 }])
    reply = if replies.size > 1 { replies.remove(0) } else { replies[0] }
    @calls.push(Call { lot: request.text_at("lot"), bidder, at: request.at, reply })
    body = json.object().put("approved", reply.is_approved).finish()
    FakeResponse { status: reply.status, body, delay_ms: reply.delay_ms }
  }
}

fn scene_time() -> Moment { Moment.from_ms(checkpoint().at) }

fn with_sale(closes_at: Moment, scene: fn()) {
  terms = json.encode(Sale {
    rules: Rules { increments: [Increment { from: 0, step: 5 }], extension: 3s },
    lots: ["A", "B"].map(id => Listing { id, opening: 50, closes_at }),
  })

  scenarios.run(main.main, autostart: false, files: [("sale.json", terms)], () => {
    expect run_command("open sale.json log").exit_code == 0
    scene()
  })
}

fn start_worker(options: Str = "") -> HostProcess {
  start_command("run log --approval {peer_address("approval")} {options}")
}

fn bid(lot: Str, bidder: Str, max: Int) -> Text {
  fields = json.object().put("id", "{bidder} {max}").put("lot", lot).put("bidder", bidder)
  "{fields.put("max", max).finish()}\n"
}

fn wait_to_see(worker: HostProcess, text: Str) {
  deadline = scene_time() + 1m
  while not worker.stdout().contains(text) {
    expect scene_time() < deadline
    wait(50ms)
  }
}

// ## Trouble on another lot

// Ann bids on A before the trouble, and Bo outbids her half a second before the close. She has to
// hear of it in time to win.
fn expect_fair_contest(options: Str, make_trouble: fn(HostProcess)) {
  with_sale(at(3), () => {
    worker = start_worker(options)
    worker.type_text(bid("A", "ann", 100))
    wait(500ms)
    make_trouble(worker)
    outbid_at = at(2) + 500ms
    wait(outbid_at - scene_time())
    worker.type_text(bid("A", "bo", 200))
    wait_to_see(worker, `"bidder":"bo"`)
    heard_at = scene_time()
    worker.type_text(bid("A", "ann", 300))
    wait_to_see(worker, `"type":"sold","lot":"A"`)
    sales = notices_in(worker.stdout()).filter_map(notice => {
      if notice is :sold(it) and it.lot == "A" { "{it.winner} at {it.price}" } else { none }
    })

    expect sales == ["ann at 205"]
    expect heard_at - outbid_at < 250ms
  })
}

test "one bidder's unanswered bids don't change who wins another lot" {
  Peers.replies["cy"] = [silence]
  expect_fair_contest("", worker => worker.type_text(bid("B", "cy", 100).repeat(64)))
}

table Pace   | reply: Reply {
  yes        | Reply { delay_ms: 50 }
  slow_no    | Reply { delay_ms: 700, is_approved: false }
  slow_yes   | Reply { delay_ms: 5000 }
  error      | Reply { delay_ms: 0, status: 404 }
  slow_error | Reply { delay_ms: 700, status: 503 }
  silent     | silence
}

type Few = Int where 1 <= it <= 5
type Many = Int where 1 <= it <= 40

data Burst { bidder: Few, size: Many, pace: Pace }
type Bursts = List<Burst> where it.size <= 6

test "whatever fewer bidders than --checks send, it doesn't change who wins another lot" (
  bursts: Bursts,
) {
  bidder_count = Set.of(bursts.map(burst => burst.bidder)).size
  expect_fair_contest(
    "--checks {bidder_count + 1}",
    worker => for burst in bursts {
      Peers.replies["p{burst.bidder}"] = [burst.pace.reply]
      for i in 0..burst.size { worker.type_text(bid("B", "p{burst.bidder}", 100 + i)) }
      wait(300ms)
    },
  )
}
