import system { FakeDisk }
import tasks
import /share/examples

fn disk_with_run() -> FakeDisk {
  var disk = FakeDisk.new()
  disk.files["in.csv"] = examples.file(120).into_bytes()
  disk
}

with Fs, Disk, FileInfo, FileControl = disk_with_run()

fn batches_for(plan: Plan) -> List<Batch> {
  var batches = List<Batch>()
  each_batch(io.open("in.csv"), plan, batch => batches.push(batch))
  batches
}

test "samples that were added after the survey aren't sent" {
  expect batches_for(examples.plan(70)) == [examples.batch(70, 0), examples.batch(70, 1)]
}

test "a file that no longer matches its plan isn't sent to the end" {
  plan = each(
    examples.plan(121),
    Plan { ..examples.plan(120), end: 2000 },
    Plan { ..examples.plan(120), start: 2000 },
  )
  expect batches_for(plan) fails BadFile.changed
}

// The check at the start reads the file this way too.
test "a file that's cut short during any reading has changed" {
  Fs.files["in.csv"] = examples.file(10_000).into_bytes()
  writer = io.open_to_write("in.csv")
  expect each_sample(io.open("in.csv"), (_, _) => writer.resize(0)) fails BadFile.changed
}

test "a read that times out isn't taken for a change" {
  file = io.open("in.csv")
  expect tasks.limit_waits(1ms, () => survey(file, 1)) fails io.Error { reason: :busy, .. }
}
