// The sender: streams a file of track measurements to the receiver.
import backoff
import cli
import codec
import file_details
import io
import net
import settings
import system
import tasks
import /share/track { RunName, Spacing }
import /share/wire
import ./buffer { Buffer }
import ./channel
import ./feed
import ./fill
import ./fill_link { FillLink, Stop }
import ./link { Link }
import ./source { Survey }

// A batch is only sent if it matches the one survey that's made of the file.
claim before Link.stream(_, batch) {
  any source.survey returned survey { survey.has(batch) }
}

claim before source.survey { not source.survey called }

// There's no other way to send a batch, except as a repair of one that was sent.
claim never uses Link.send except [Link.stream, Link.take_turn]
claim never uses Buffer.push except [Link.stream]

// A fill's batch has to match the survey too, and goes with that survey's fingerprint.
claim before wire.encode_fill(sent) {
  any source.survey returned survey {
    (any Survey.fingerprint(of) returned fingerprint {
      identical(of, survey) and sent.fingerprint == fingerprint
    }) and if sent.request is :samples(batch) { survey.has(batch) }
  }
}

// A run's name is this, and a random suffix. So a second run can't be mixed into the first.
type Label = Text
  where 1 <= it.size <= 40 and it.bytes.all(track.is_name_byte),
    "must be 1 to 40 letters, digits, - or _"

// Streams track measurements to a receiver.
data Options {
  file: cli.File,                 // a CSV file with the columns chainage_m, gauge_mm and cant_mm
  to: settings.Peer,              // the receiver
  name: Label?,                   // what the record's name begins with (run by default)
  rate: channel.Rate = 1000,      // samples a second
  buffer: buffer.Capacity = 256,  // how many packets to keep for repairs, of 50 samples each
  linger: Duration = 30s,         // how long to wait for confirmation, or a fill for any answer
  max_spacing: Spacing?,          // a step of more meters than this is uninspected (1 by default)
  fill: cli.AnyText?,             // send only what this earlier run lacks, and complete its record
}
  where fill is none or name is none,
    "--name can't be given with --fill, since the run keeps its own",
    fill is none or max_spacing is none,
    "--max-spacing can't be given with --fill, since the run keeps its own"

Options is cli.Cli { file as "FILE", fill as "--fill RUN" }

data Unreachable {}

// This sends nothing, but it may look up a name, and a car's network is unreliable.
fn connect(receiver: settings.Peer) -> net.Socket {
  backoff.retry_any_failure(() => {
    :ok(socket) = Udp.connect(receiver.host, receiver.port) else fail Unreachable {}
    socket
  })
}

// Sends each batch in turn, or fails with `changed` at the first that the file no longer has.
fn send_batches(edit connection: Link, file: io.File, survey: Survey) {
  feed.batches(file, survey, 0, step => {
    match step {
      :send(batch, is_first_of_reading) => {
        // Sending all that fell due meanwhile at once would overrun the receiver, and lose samples.
        if is_first_of_reading { connection.reschedule() }
        connection.stream(batch)
      }
      // A run sends nothing while the file is read again, until it's back at its place.
      :keep_alive(has_found_place) => if has_found_place { connection.keep_alive() }
      :idle(time) => connection.idle(time)
    }

    connection.next_batch()
  })
}

fn send_run(take socket: net.Socket, file: io.File, survey: Survey, options: Options) -> u8 {
  plan = survey.plan
  run: RunName = "{options.name else "run"}-{codec.hex(Random.bytes(8))}"
  Console.print("{run}: sending {plan.sample_count} samples, from {plan.start} m to {plan.end} m")
  if survey.rows_skipped > 0 {
    rows = if survey.rows_skipped == 1 { "row" } else { "rows" }
    Console.print("{run}: skipped {survey.rows_skipped} {rows} with no reading")
  }

  var connection =
    Link.new(socket, run, plan, survey.fingerprint(), options.rate, Buffer.new(options.buffer))
  send_batches(edit connection, file, survey) catch e { return report_unconfirmed(run, "{e}") }

  recorded = connection.linger(options.linger)
    else return report_unconfirmed(run, "the receiver didn't confirm the run's record")
  Console.print("{run}: {recorded} of {plan.sample_count} samples were recorded")
  lost = plan.sample_count - recorded
  if lost > 0 {
    Console.print("{run}: {lost} samples were lost; send them with --fill {run}")
  }

  0
}

fn report_unconfirmed(run: RunName, reason: LogLine) -> u8 {
  io.report(1, "sender: {reason}; try --fill {system.unquoted_line(run)}")
}

fn fill_run(
  run: RunName,
  take socket: net.Socket,
  file: io.File,
  survey: Survey,
  options: Options,
) -> u8 {
  var connection = FillLink.new(socket, run, survey.fingerprint(), options.rate, options.linger)
  fill.complete_run(edit connection, file, survey) catch e {
    return match e {
      Stop.refused(:no_such_run | :too_old | :other_survey) => io.report(2, "sender: {e}")
      else => io.report(1, "sender: {e}")
    }
  }

  sample_count = survey.plan.sample_count
  Console.print("{run}: {sample_count} of {sample_count} samples were recorded")
  0
}

// The exit code is 2 for a bad option or file, or a run that it can never fill, and 1 for any other
// failure.
fn main() -> u8 {
  // It only reports success if the receiver has confirmed the record, with the whole survey if this
  // is a fill. No failure chooses the exit code, and only `cli.read` can end the program early,
  // which it does for --help.
  claim succeeds
    and (result != 0 or any cli.read<Options>(_, _, _, _, _) returned given {
      if given.fill is none {
        Link.linger returned some(_)
      } else {
        any source.survey returned surveyed {
          any FillLink.confirm(_, confirmed) returned _ { confirmed == surveyed.plan.sample_count }
        }
      }
    })

  claim never uses tasks.Exit except [cli.read]

  options = cli.read<Options>("sender") catch e { return cli.report(e) }
  to_fill = options.fill.map(given => RunName.of(given.text()))
  if to_fill is some(none) {
    return cli.report(
      cli.invalid("sender", "--fill must be a run's name, of 1 to 64 letters, digits, - or _")
    )
  }

  file = file_details.open_regular_file(options.file.path()) catch e {
    return io.report(2, "sender: {e}")
  }

  survey = source.survey(file, options.max_spacing else 1) catch e {
    return io.report(2, "sender: {e}")
  }

  socket = connect(options.to) catch _ {
    return io.report(1, "sender: couldn't find a way to the receiver")
  }

  if to_fill is some(some(run)) { return fill_run(run, socket, file, survey, options) }
  send_run(socket, file, survey, options)
}
