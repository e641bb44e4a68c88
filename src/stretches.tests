import /share/examples
import /share/track { Meters }

fn describe(stretches: [Stretch]) -> Text {
  stretches
    .map(stretch => {
      status = match stretch.status {
        :measured => "measured"
        :uninspected(cause) => cause.name
      }

      "{stretch.from.text().without_trailing_zeros()}-{stretch.to.text().without_trailing_zeros()} {status}"
    })
    .join(", ")
}

// Divides a run of ten samples, whose sender's buffer has moved past the first five.
fn divide_ten(indexes: [Size]) -> Text {
  received = indexes.map(index => Received { index, sample: examples.sample(index) })
  describe(divide(examples.plan(10), received, 5))
}

test divide_ten {
  [0, 1, 2, 3, 4, 5, 6, 7, 8, 9] => "1000-1009 measured"
  []                             => "1000-1009 sender_silent"
  [5, 6, 7, 8, 9]                => "1000-1005 buffer_moved, 1005-1009 measured"
  [6, 7, 8, 9]                   => "1000-1006 sender_silent, 1006-1009 measured"
  [0, 1, 2, 3, 4, 5, 6, 7, 8]    => "1000-1008 measured, 1008-1009 sender_silent"
  [0, 1, 9]                      => "1000-1001 measured, 1001-1009 sender_silent, 1009-1009 measured"
}

test "a hole in the sender's own samples is uninspected, even on a run toward lower chainages" {
  plan = Plan { start: 1, end: -2.001, sample_count: 4, max_spacing: 1 }
  chainages: List<Chainage> = [1, 0, -1.001, -2.001]
  received = List.filled_by(4, index => {
    Received { index, sample: Sample { chainage: chainages[index], gauge: 1435, cant: 0 } }
  })

  expect describe(divide(plan, received, 0))
    == "1-0 measured, 0--1.001 not_sampled, -1.001--2.001 measured"
}

test "a run of one sample has one stretch, whether or not it arrived" {
  received = Received { index: 0, sample: examples.sample(0) }
  expect describe(divide(examples.plan(1), [received], 0)) == "1000-1000 measured"
  expect describe(divide(examples.plan(1), [], 0)) == "1000-1000 sender_silent"
}

test "a gap in which only the last sample was still in the buffer ended in silence" {
  expect divide_ten([0, 5, 6, 7, 8, 9])
    == "1000-1000 measured, 1000-1005 buffer_moved, 1005-1009 measured"
  expect divide_ten([0, 6, 7, 8, 9])
    == "1000-1000 measured, 1000-1006 sender_silent, 1006-1009 measured"
}

// Divides a run of four samples, from 1000 to 1003. Rows were skipped half a meter beyond each end,
// and just before the third sample.
fn divide_with_skips(indexes: [Size]) -> Text {
  received = indexes.map(index => Received {
    index,
    sample: Sample { ..examples.sample(index), follows_skip: index == 2 },
  })

  describe(divide(examples.plan_with_skipped_ends(4), received, 4))
}

test divide_with_skips {
  [0, 1, 2, 3] => "999.5-1000 not_sampled, 1000-1001 measured, 1001-1002 not_sampled, 1002-1003 measured, 1003-1003.5 not_sampled"
  [0, 2, 3]    => "999.5-1000 not_sampled, 1000-1000 measured, 1000-1002 buffer_moved, 1002-1003 measured, 1003-1003.5 not_sampled"
  [2]          => "999.5-1002 buffer_moved, 1002-1002 measured, 1002-1003.5 buffer_moved"
  []           => "999.5-1003.5 buffer_moved"
}
