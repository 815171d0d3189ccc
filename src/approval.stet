// The service that says whether a bidder may bid on a lot. It's never told a maximum.
import json { Json }
import web

pub type Service { api: web.Client }

// Only a clear yes or no is a verdict. Taking an error for a no would let an outage, or a wrong
// address, pick the winner.
pub type Reply = verdict(Bool) | no_verdict(reason: Text)

data Request is Json { lot: Text, bidder: Text }
data Response is Json { approved: Bool }

pub fn Service.new(url: Url, timeout: Duration) -> Service {
  Service { api: web.Client { site: web.site(url), timeout } }
}

pub fn Service.ask(self, lot: Str, bidder: Str) -> Reply {
  body = json.encode(Request { lot, bidder })
  call = web.Request {
    method: "POST",
    headers: [("accept", "application/json")],
    body: :json(body),
    effect: :reads,
    allow_close_delimited: true,
    decompress: true,
  }

  // The library's words for this name its own default timeout, and not ours.
  sent = @api.send("/", call)
  if sent is :truncated(status, :timed_out | :stalled | :out_of_time) and status < 400 {
    return :no_verdict("the response was incomplete, because the time ran out")
  }

  response = sent.require_success(call).parse_json<Response>() catch e {
    return :no_verdict(e.operator_message())
  }

  :verdict(response.approved)
}
