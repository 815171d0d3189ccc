fn reply_to(status: u16, body: Str) -> Reply { reply_after(web.reply(status, body)) }

fn reply_after(sent: web.SendResult) -> Reply {
  var http = web.FakeHttp { replies: [sent] }
  with Http = edit http {
    Service("https://approval.example/check", 10s).ask("vase", "ann")
  }
}

test "a yes and a no are verdicts" {
  expect reply_to(200, `{"approved":true}`) == :verdict(true)
  expect reply_to(200, `{"approved":false,"why":"unpaid"}`) == :verdict(false)
}

test "nothing else is" {
  expect reply_to(each(403, 404, 429, 500), `{"approved":false}`) is :no_verdict(_)
  expect reply_to(200, each("", `{}`, `{"approved":"no"}`, "<html>")) is :no_verdict(_)
}

test "wherever a call's time runs out, the reason says so with no figure" {
  sent: web.SendResult = each(
    :not_sent(:timed_out),
    :timed_out,
    :truncated(each(200, 202, 302), each(:timed_out, :stalled, :out_of_time)),
  )
  expect reply_after(sent) is :no_verdict(reason)
    and reason.contains("time")
    and not reason.bytes.any(byte => byte.is_digit())
}

test "however a body breaks off, it's no verdict, and the reason names no default" (
  cause: web.Truncation,
) {
  status: u16 = each(200, 302, 404, 503)
  expect reply_after(:truncated(status, cause)) is :no_verdict(reason)
    and not reason.contains("default")
    and (status < 400 or reason.contains("{status}"))
}
