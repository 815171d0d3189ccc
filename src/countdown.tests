import ./samples { at }

test "the countdown stands still in a pause, and runs on from there" {
  var countdown = Countdown()
  expect not countdown.resume(at(1))
  expect countdown.pause(at(3)) and not countdown.pause(at(5))
  expect countdown.time_at(at(8)) == at(3) and countdown.clock_time(at(4)) == at(4)
  expect countdown.resume(at(10))
  expect countdown.time_at(at(11)) == at(4) and countdown.clock_time(at(4)) == at(11)
}

test "a closing time is moved by just the pauses that began before it" {
  var countdown = Countdown()
  for (began, ended) in [(3, 10), (10, 20), (22, 30)] {
    expect countdown.pause(at(began)) and countdown.resume(at(ended))
  }

  expect [2, 3, 4, 5, 6].map(second => countdown.clock_time(at(second)))
    == [2, 3, 21, 22, 31].map(at)
}
