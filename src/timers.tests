test "each sender's silence is counted from when it was last heard, and only while listening" {
  var now = Clock.monotonic(), timers = Timers.new(now)
  open = Set<RunName>.of(["east", "west"])
  for turn in [1h, 250ms, 250ms, 249ms] {
    expect timers.find_silent(:run, open, 1s) == []
    now += turn
    timers.pass_time(now, 1)
    timers.hear(:run, "west")
  }

  expect timers.find_silent(:run, open, 1s) == []
  timers.pass_time(now + 1ms, 0)
  expect timers.find_silent(:run, open, 1s) == ["east"]
}

test "a silent sender is given up on even if the socket always has a backlog" {
  var now = Clock.monotonic(), timers = Timers.new(now)
  open = Set<RunName>.of(["east"])
  for _ in 0..100 {
    expect timers.find_silent(:run, open, 1s) == []
    now += 2s
    timers.pass_time(now, 64)
  }

  expect timers.find_silent(:run, open, 1s) == ["east"]
}

test "a run's first sender and its fills are timed apart" {
  now = Clock.monotonic()
  (heard, silent) = each((Sender.run, Sender.fill), (Sender.fill, Sender.run))
  var timers = Timers.new(now)
  open = Set<RunName>.of(["east"])
  for sender in Sender.all { timers.start(sender, "east") }

  timers.pass_time(now + 250ms, 1)
  timers.hear(heard, "east")
  expect timers.find_silent(heard, open, 250ms) == []
  expect timers.find_silent(heard, Set(), 250ms) == []
  expect timers.find_silent(silent, open, 250ms) == ["east"]
}
