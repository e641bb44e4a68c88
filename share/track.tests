import ./examples

test "a packet fits only at its own place and size" {
  plan = examples.plan(120)
  for number in 0..3 {
    expect plan.fits(number, examples.batch(120, number).samples)
  }

  expect not plan.fits(1, examples.batch(120, 0).samples)
  expect not plan.fits(0, examples.batch(120, 1).samples)
  expect not plan.fits(1, examples.batch(120, 1).samples[1..])
  expect not plan.fits(2, examples.batch(120, 1).samples[..20])
  expect not plan.fits(1, List.filled_by(50, i => examples.sample(70 + i)))
  expect not plan.fits(3, [])
}

test "chainage has to move toward the end of the run, whichever way that is" {
  rising = examples.batch(3, 0).samples
  falling = Plan { start: 1002, end: 1000, sample_count: 3, max_spacing: 1 }
  expect falling.fits(0, rising.reversed())
  expect not falling.fits(0, rising)
  expect not examples.plan(3).fits(0, [rising[0], rising[0], rising[2]])
}

test "no sample can be at an end that was skipped" {
  plan = examples.plan_with_skipped_ends(3)
  samples = examples.batch(3, 0).samples
  expect plan.fits(0, samples)
  expect not Plan { ..plan, start: 1000 }.fits(0, samples)
  expect not Plan { ..plan, end: 1002 }.fits(0, samples)
  expect not Plan { ..plan, is_start_skipped: false }.fits(0, samples)
  expect not Plan { ..plan, is_end_skipped: false }.fits(0, samples)
}
