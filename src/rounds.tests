test "a gap is asked for at once, and then once in each round" {
  start = Clock.monotonic()
  var rounds = Rounds.new()
  expect rounds.ask("east", [3], start) == [3]
  expect rounds.ask("east", [3, 7], start + 10ms) == [7]
  expect rounds.ask("east", [3, 7], start + 199ms) == []
  expect rounds.ask("east", [3, 7], start + 200ms) == [3, 7]
}

test "a long gap is asked for in parts, oldest first" {
  now = Clock.monotonic()
  missing = List.filled_by(100, i => PacketNumber(i))
  var rounds = Rounds.new()
  expect rounds.ask("east", missing, now) == missing[..64]
  expect rounds.ask("east", missing, now) == missing[64..]
}

test "only a round that's over is forgotten" {
  start = Clock.monotonic()
  var rounds = Rounds.new()
  _ = rounds.ask("east", [3], start)
  _ = rounds.ask("west", [3], start + 1ms)
  rounds.forget_finished(start + 200ms)
  expect rounds.by_run.keys() == ["west"] and rounds.ask("west", [3], start + 200ms) == []
}
