fn reply_to(status: u16, body: Str) -> Reply {
  var http = web.FakeHttp { replies: [web.reply(status, body)] }
  with Http = edit http {
    Service("https://approval.example/check", 10s).ask("vase", "ann")
  }
}

test "a yes and a no are verdicts" {
  expect reply_to(200, `{"approved":true}`) == :verdict(true)
  expect reply_to(200, `{"approved":false,"why":"unpaid"}`) == :verdict(false)
}

test "nothing else is" {
  expect reply_to(each(403, 404, 429, 500), `{"approved":false}`) is :no_verdict(_)
  expect reply_to(200, each("", `{}`, `{"approved":"no"}`, "<html>")) is :no_verdict(_)
}
