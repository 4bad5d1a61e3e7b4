// The command line, the input files and the exit codes.
import cli
import io
import settings
import smtp
import server/mail
import ./delivery
import ./events
import ./extensions
import ./notices { Notice }
import ./orbits
import ./replay
import ./report
import ./rows { BadLine }

// Replays an exchange's call log, reports what became of each parked call, and mails a notice to
// whoever parked a call that rang back and was then abandoned.
data Options {
  log: cli.File,          // the exported events, as CSV
  extensions: cli.File,   // each extension's owner and recall timeout, as CSV
  orbits: orbits.Range,   // the park orbits, such as 701-720
  from: Text,             // the address that the notices come from
  relay: settings.Peer?,  // the mail relay, which a dry run doesn't need
  no_tls: Bool,           // talk to the relay without encryption
  dry_run: Bool,          // print the notices instead of sending them
}

Options is cli.Cli {
  log as "LOG",
  extensions as "--extensions FILE",
  orbits as "--orbits RANGE",
  from as "--from ADDRESS"
}

// The ways that a run can stop. Each one holds the message for the user.
type Failure = bad_input(Text) | write_failed(Text)

const program = "call-park-recall"

fn read_csv<T: Owned>(file: cli.File, parse: fn(Str) -> T fails BadLine) -> T {
  text = io.read_text(file.path()) catch e { fail Failure.bad_input("{e.unquoted()}") }
  parse(text) catch e {
    fail Failure.bad_input("{file.text()}: line {e.line}: {e.problem}")
  }
}

fn print(text: Str) {
  io.write_stdout(text) catch e { fail Failure.write_failed("the output is incomplete: {e}") }
}

fn warn(message: Str) { io.print_error("{program}: {message}") }

fn preview_all(due: [Notice], sender: smtp.Address) {
  for notice in due { print("\n{notices.preview(notice.mail(sender))}") }
  print("\nDry run: {due.size.with_noun("notice", "notices")} would be sent.\n")
}

// Returns true if the relay accepted every notice.
fn send_all(due: [Notice], sender: smtp.Address, relay: mail.Relay) -> Bool {
  var sent = 0
  print("\n")
  for notice in due {
    match delivery.deliver(relay, sender, notice) {
      :sent => {
        sent += 1
        print("Sent {notice.label()}\n")
      }
      :refused(why) => warn("couldn't send {notice.label()}: {why}")
      :unconfirmed(why) => warn("the relay didn't confirm {notice.label()}: {why}")
      :relay_down(why) => {
        warn("stopped, because the relay can't be used: {why}")
        break
      }
    }
  }

  print("{sent} of {due.size.with_noun("notice", "notices")} sent.\n")
  sent == due.size
}

// Prints the report, and returns the notices that the log calls for.
fn replay_log(options: Options) -> List<Notice> {
  directory = read_csv(options.extensions, text => extensions.parse(text))
  log = read_csv(options.log, text => events.parse(text, directory))
  replayed = replay.run(log, options.orbits)
  for stray in replayed.strays { warn("{options.log.text()}: {report.stray_warning(stray)}") }
  print(report.write(replayed.stays, directory))
  notices.for_stays(replayed.stays, directory)
}

// Returns false if a notice is still to be sent.
fn run(options: Options) -> Bool {
  claim if options.dry_run { delivery.deliver never called }
  claim never uses network except [delivery.deliver]

  sender = smtp.Address.parse(options.from)
    else fail Failure.bad_input("--from must be one address, such as pbx@example.com")
  if options.dry_run {
    preview_all(replay_log(options), sender)
    return true
  }

  address = options.relay else fail Failure.bad_input("give --relay, or --dry-run")
  relay = mail.any_relay(address, start_tls: if options.no_tls { :never } else { :required })
  send_all(replay_log(options), sender, relay)
}

fn main() -> u8 {
  options = cli.read<Options>(program) catch e { return cli.report(e) }
  is_complete = run(options) catch failure {
    (code, message) = match failure {
      :bad_input(message) => (u8(2), message)
      :write_failed(message) => (u8(3), message)
    }

    warn(message)
    return code
  }

  if is_complete { 0 } else { 1 }
}
