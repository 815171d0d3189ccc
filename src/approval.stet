// The service that says whether a bidder may bid on a lot. It's never told a maximum.
import json { Json }
import web

pub type Service { api: web.Client }

// Only a clear yes or no is a verdict. Taking an error for a no would let an outage, or a wrong
// address, pick the winner.
pub type Reply = verdict(Bool) | no_verdict(reason: Text)

data Request is Json { lot: Text, bidder: Text }
data Response is Json { approved: Bool }

pub fn Service.new(url: Url, timeout: Duration) -> Service {
  Service { api: web.Client { site: web.site(url), timeout } }
}

pub fn Service.ask(self, lot: Str, bidder: Str) -> Reply {
  body = json.encode(Request { lot, bidder })
  response = @api.post_json<Response>("/", body, effect: :reads) catch e {
    return :no_verdict(e.operator_message())
  }

  :verdict(response.approved)
}
