// The command line, the input files and the exit codes.
import cli
import io
import smtp
import ./events
import ./extensions
import ./notices
import ./orbits
import ./replay
import ./report
import ./rows { BadLine }

// Replays an exchange's call log, and reports what became of each parked call.
data Options {
  log: cli.File,         // the exported events, as CSV
  extensions: cli.File,  // each extension's owner and recall timeout, as CSV
  orbits: orbits.Range,  // the park orbits, such as 701-720
  from: Text,            // the address that the notices come from
  dry_run: Bool,         // print the notices instead of sending them
}

Options is cli.Cli {
  log as "LOG",
  extensions as "--extensions FILE",
  orbits as "--orbits RANGE",
  from as "--from ADDRESS"
}

// The ways that a run can stop. Each one holds the message for the user.
type Failure = bad_input(Text) | write_failed(Text)

const program = "call-park-recall"

fn read_csv<T: Owned>(file: cli.File, parse: fn(Str) -> T fails BadLine) -> T {
  text = io.read_text(file.path()) catch e { fail Failure.bad_input("{e.unquoted()}") }
  parse(text) catch e {
    fail Failure.bad_input("{file.text()}: line {e.line}: {e.problem}")
  }
}

fn print(text: Str) {
  io.write_stdout(text) catch e { fail Failure.write_failed("the output is incomplete: {e}") }
}

fn warn(message: Str) { io.print_error("{program}: {message}") }

fn run(options: Options) {
  sender = smtp.Address.parse(options.from)
    else fail Failure.bad_input("--from must be one address, such as pbx@example.com")
  directory = read_csv(options.extensions, text => extensions.parse(text))
  log = read_csv(options.log, text => events.parse(text, directory))
  replayed = replay.run(log, options.orbits)
  for stray in replayed.strays { warn("{options.log.text()}: {report.stray_warning(stray)}") }
  print(report.write(replayed.stays, directory))

  due = notices.for_stays(replayed.stays, directory)
  if options.dry_run {
    for notice in due { print("\n{notices.preview(notice.mail(sender))}") }
    print("\nDry run: {due.size.with_noun("notice", "notices")} would be sent.\n")
  }
}

fn main() -> u8 {
  options = cli.read<Options>(program) catch e { return cli.report(e) }
  run(options) catch failure {
    (code, message) = match failure {
      :bad_input(message) => (u8(2), message)
      :write_failed(message) => (u8(3), message)
    }

    warn(message)
    return code
  }

  0
}
