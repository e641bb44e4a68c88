test "a gap is asked for at once, and then once in each round" {
  start = Clock.monotonic()
  var contacts = Contacts.new(start)
  expect contacts.ask("east", [3], start) == [3]
  expect contacts.ask("east", [3, 7], start + 10ms) == [7]
  expect contacts.ask("east", [3, 7], start + 199ms) == []
  expect contacts.ask("east", [3, 7], start + 200ms) == [3, 7]
}

test "a long gap is asked for in parts, oldest first" {
  now = Clock.monotonic()
  missing = List.filled_by(100, i => PacketNumber(i))
  var contacts = Contacts.new(now)
  expect contacts.ask("east", missing, now) == missing[..64]
  expect contacts.ask("east", missing, now) == missing[64..]
}

test "each sender's silence is counted from when it was last heard, and only while listening" {
  var now = Clock.monotonic(), contacts = Contacts.new(now)
  open = Set<RunName>.of(["east", "west"])
  for turn in [1h, 250ms, 250ms, 249ms] {
    expect contacts.find_silent(open, 1s) == []
    now += turn
    contacts.pass_time(now, 1)
    contacts.hear("west")
  }

  expect contacts.find_silent(open, 1s) == []
  contacts.pass_time(now + 1ms, 0)
  expect contacts.find_silent(open, 1s) == ["east"]
}

test "a silent sender is given up on even if the socket always has a backlog" {
  var now = Clock.monotonic(), contacts = Contacts.new(now)
  open = Set<RunName>.of(["east"])
  for _ in 0..100 {
    expect contacts.find_silent(open, 1s) == []
    now += 2s
    contacts.pass_time(now, 64)
  }

  expect contacts.find_silent(open, 1s) == ["east"]
}
