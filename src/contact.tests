test "a gap is asked for at once, and then once in each round" {
  start = Clock.monotonic()
  var contact = Contact.new(start)
  expect contact.ask([3], start) == [3]
  expect contact.ask([3, 7], start + 10ms) == [7]
  expect contact.ask([3, 7], start + 199ms) == []
  expect contact.ask([3, 7], start + 200ms) == [3, 7]
}

test "a long gap is asked for in parts, oldest first" {
  now = Clock.monotonic()
  missing = List.filled_by(100, i => PacketNumber(i))
  var contact = Contact.new(now)
  expect contact.ask(missing, now) == missing[..64]
  expect contact.ask(missing, now) == missing[64..]
}
