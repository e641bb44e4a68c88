// The sender: streams a file of track measurements to the receiver.
import backoff
import cli
import codec
import file_details
import io
import net
import settings
import tasks
import /share/track { RunName, Spacing }
import ./buffer { Buffer }
import ./link { Link }
import ./rewrite
import ./source { BadFile, Survey }

// A batch is only sent if it matches the one survey that's made of the file.
claim before Link.stream(_, batch) {
  any source.survey returned survey { survey.has(batch) }
}

claim before source.survey { not source.survey called }

// There's no other way to send a batch, except as a repair of one that was sent.
claim never uses Link.send except [Link.stream, Link.take_turn]
claim never uses Buffer.push except [Link.stream]

// A run's name is this, and a random suffix. So a second run can't be mixed into the first.
type Label = Text
  where 1 <= it.size <= 40 and it.bytes.all(track.is_name_byte),
    "must be 1 to 40 letters, digits, - or _"

// Streams track measurements to a receiver.
data Options {
  file: cli.File,                 // a CSV file with the columns chainage_m, gauge_mm and cant_mm
  to: settings.Peer,              // the receiver
  name: Label = "run",            // what the record's name begins with
  rate: link.Rate = 1000,         // samples a second
  buffer: buffer.Capacity = 256,  // how many packets to keep for repairs, of 50 samples each
  linger: Duration = 30s,         // how long to wait at the end for the record to be confirmed
  max_spacing: Spacing = 1,       // track between samples that are more meters apart is uninspected
}

Options is cli.Cli { file as "FILE" }

data Unreachable {}

// This sends nothing, but it may look up a name, and a car's network is unreliable.
fn connect(receiver: settings.Peer) -> net.Socket {
  backoff.retry_any_failure(() => {
    :ok(socket) = Udp.connect(receiver.host, receiver.port) else fail Unreachable {}
    socket
  })
}

// Sends each batch in turn, or fails with `changed` at the first that the file no longer has.
fn send_batches(edit connection: Link, file: io.File, survey: Survey) {
  var allowance = rewrite.Allowance.new()
  loop {
    first = connection.batches_sent()
    allowance.begin_reading()
    source.each_batch(file, survey, first, batch => {
      // Sending all that fell due meanwhile at once would overrun the receiver, and lose samples.
      if batch.number == first { connection.reschedule() }
      connection.stream(batch)
    }) catch BadFile.changed {
      allowance.see_change(has_sent_more: connection.batches_sent() > first)
      connection.idle(rewrite.reread_interval)
      continue
    }

    return
  }
}

// The exit code is 2 for a bad option or file, when nothing has been sent, and 1 for any other
// failure.
fn main() -> u8 {
  // It only reports success if the receiver has confirmed the record. No failure chooses the exit
  // code, and only `cli.read` can end the program early, which it does for --help.
  claim succeeds and (result != 0 or Link.linger returned some(_))
  claim never uses tasks.Exit except [cli.read]

  options = cli.read<Options>("sender") catch e { return cli.report(e) }
  file = file_details.open_regular_file(options.file.path()) catch e {
    return io.report(2, "sender: {e}")
  }

  survey = source.survey(file, options.max_spacing) catch e { return io.report(2, "sender: {e}") }
  plan = survey.plan
  socket = connect(options.to) catch _ {
    return io.report(1, "sender: couldn't find a way to the receiver")
  }

  run: RunName = "{options.name}-{codec.hex(Random.bytes(8))}"
  Console.print("{run}: sending {plan.sample_count} samples, from {plan.start} m to {plan.end} m")
  var connection =
    Link.new(socket, run, plan, survey.fingerprint(), options.rate, Buffer.new(options.buffer))
  send_batches(edit connection, file, survey) catch e { return io.report(1, "sender: {e}") }

  recorded = connection.linger(options.linger)
    else return io.report(1, "sender: the receiver didn't confirm the run's record")
  Console.print("{run}: {recorded} of {plan.sample_count} samples were recorded")
  0
}
