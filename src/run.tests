import /share/examples

test "a run ends when its last gap leaves the buffer, and a late packet makes its record stale" {
  var run = Run.new(examples.plan(120))
  run.hear(Window { oldest: 0, sent: 2 }, examples.batch(120, 1))
  run.hear(Window { oldest: 0, sent: 3 }, examples.batch(120, 2))
  expect run.phase == :receiving
  run.hear(Window { oldest: 1, sent: 3 }, none)
  expect run.phase == :ended

  written = copy run
  run.hear(Window { oldest: 0, sent: 1 }, examples.batch(120, 0))
  run.mark_recorded(written)
  expect run.phase == :ended and run.samples_received == 120

  run.mark_recorded(copy run)
  run.hear(Window { oldest: 1, sent: 3 }, none)
  expect run.phase == :recorded
}
