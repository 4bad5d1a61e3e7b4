// The command line, the three kinds of run and the exit codes.
import cli
import io
import settings
import smtp
import server/mail
import ./carry { Carry, Run }
import ./carry/jumps
import ./carry/misfits { Misfit }
import ./carry_file
import ./delivery { Post }
import ./events { Event }
import ./extensions { Directory }
import ./inputs { read_extensions, read_log, reading }
import ./orbits
import ./output { Failure, print, warn }
import ./report
import ./sending { send_all }
import ./sent_file { History }

// Replays an exchange's call log, reports what became of each parked call, and mails a notice to
// whoever parked a call that rang back and was then abandoned.
data Options {
  log: cli.File,             // the exported events, as CSV
  newest_first: Bool,        // the log has its newest row on top, so read it from the bottom up
  extensions: cli.File,      // each extension's owner and recall timeout, as CSV
  orbits: orbits.Range,      // the park orbits, such as 701-720
  from: Text,                // the address that the notices come from
  relay: settings.Peer?,     // the mail relay, which a dry run doesn't need
  no_tls: Bool,              // talk to the relay without encryption
  sent: cli.File?,           // records what has been mailed, so that nothing is mailed twice
  carry: cli.File?,          // keeps waiting calls and unsent notices for the next export's run
  resend_unconfirmed: Bool,  // mail again what the relay may or may not have taken
  dry_run: Bool,             // print the notices instead of sending them
}

Options is cli.Cli {
  log as "LOG",
  extensions as "--extensions FILE",
  orbits as "--orbits RANGE",
  from as "--from ADDRESS",
  sent as "--sent FILE",
  carry as "--carry FILE"
}

fn refusal(misfit: Misfit, options: Options) -> Failure {
  :bad_input(misfit.explain(options.log.text(), options.orbits))
}

fn unwritable(e: io.Error) -> Failure {
  :write_failed("the carry file can't be written: {e.unquoted()}")
}

// Replays the log as the options ask, after what the `earlier` runs left.
fn replay_log(
  options: Options,
  take log: List<Event>,
  directory: Directory,
  earlier: Carry,
  history: History,
) -> Run uses nothing {
  proved require events.is_in_time_order(log) and events.has_known_parkers(log, directory)

  // All the new rows are replayed, with the orbits that were asked for. Each call that they show to
  // be abandoned has one notice, for its parker's owner.
  claim if succeeds {
    earlier.is_replayed_by(result, old log, options.orbits)
      and earlier.has_notices_in(result, directory, history)
      and result.has_known_parkers(directory)
  }

  // With --carry, a row that's too far ahead is refused. Nothing else is, if the run can go on from
  // the carry.
  claim if succeeds and options.carry is not none {
    jumps.has_no_jump(earlier.latest, result.cut.new_rows)
  }

  claim before Carry.resume(_, _, _, _, _, refuses_jumps) {
    refuses_jumps == (options.carry is not none)
  }

  claim if fails { Carry.resume failed _ }

  has_carry = options.carry is not none
  earlier.resume(log, directory, options.orbits, history, refuses_jumps: has_carry) catch misfit {
    fail refusal(misfit, options)
  }
}

fn print_report(options: Options, done: Run, directory: Directory) {
  proved require done.has_known_parkers(directory)

  claim never fails :bad_input(_)

  for stray in done.strays { warn("{options.log.text()}: {report.stray_warning(stray)}") }
  if done.cut.at is some(latest) { print(report.continuation(latest, done.cut.left_out)) }
  print(report.write(done.new_stays, directory, done.carried))
}

// Each of the three kinds of run below stops at the first file that's wrong, so its order decides
// which mistake is named, and whether the report comes before it. The extensions always come just
// before the log, whose parkers are checked against them.

// The order is --sent, the extensions, the log, --carry, and then the report. Reading makes no file
// and waits for no other run, so nothing has to be put off, and every mistake comes before any
// output.
fn dry_run(options: Options, sender: smtp.Address) {
  history = if options.sent is some(file) {
    reading(file, path => sent_file.read(path))
  } else {
    History()
  }

  directory = read_extensions(options.extensions)
  log = read_log(options.log, directory, options.newest_first)
  saved = if options.carry is some(file) {
    reading(file, path => carry_file.read(path))
  } else {
    none
  }

  done = replay_log(options, log, directory, saved else Carry {}, history)
  print_report(options, done, directory)
  sending.preview_all(done.notices, sender, history, options.resend_unconfirmed)
}

// The order is the extensions, the log, the report, and then --sent. Opening that makes the file
// and waits for any other run, so it's put off until the sending needs it.
fn send_without_carry(options: Options, post: Post, sent_name: cli.File) -> Bool {
  directory = read_extensions(options.extensions)
  log = read_log(options.log, directory, options.newest_first)
  done = replay_log(options, log, directory, Carry {}, History())
  print_report(options, done, directory)

  var sent = reading(sent_name, path => sent_file.open(path))
  send_all(done.notices, post, edit sent)
}

// The order is the extensions, the log, --sent, --carry, and then the report. The last two files
// are made and locked, so they wait for a good log, but the replay needs them both. If both options
// name one file, opening --sent first gets it refused, where a second lock would wait forever.
fn send_with_carry(
  options: Options,
  post: Post,
  sent_name: cli.File,
  carry_name: cli.File,
) -> Bool {
  directory = read_extensions(options.extensions)
  log = read_log(options.log, directory, options.newest_first)
  var sent = reading(sent_name, path => sent_file.open(path))
  turn = take_turn(options, carry_name, log)
  earlier = reading(carry_name, _ => turn.read())

  done = replay_log(options, log, directory, earlier, sent.history)
  print_report(options, done, directory)
  is_complete = send_all(done.notices, post, edit sent)

  // The carry moves on last, so a run that stops early is done again in full by the next.
  turn.save(earlier.after(done, sent.history)) catch e { fail unwritable(e) }
  is_complete
}

// A first turn makes the file, which a run that's refused mustn't do. So it checks the dates ahead
// of the replay, since no other misfit is possible with nothing carried.
fn take_turn(options: Options, carry_name: cli.File, log: [Event]) -> carry_file.Turn {
  is_new = reading(carry_name, path => carry_file.read(path)) is none
  if is_new {
    misfits.check_dates(Carry {}, log) catch misfit { fail refusal(misfit, options) }
  }

  carry_file.take_turn(carry_name.path(), is_new) catch e { fail unwritable(e) }
}

// Returns false if a notice is still to be sent.
fn run(options: Options) -> Bool {
  claim if options.dry_run {
    delivery.deliver never called
      and sent_file.open never called
      and carry_file.take_turn never called
      and carry_file.Turn.save never called
  }

  // Any other run that ends without a failure has set about sending all of the log's notices.
  claim if succeeds and not options.dry_run {
    last replay_log returned due and any send_all(given, _, _) returned _ { given == due.notices }
  }

  // With --carry, it has also saved what the next run needs.
  claim if succeeds and not options.dry_run and options.carry is not none {
    carry_file.Turn.save returned _
  }

  claim if fails :bad_input(_) {
    mail.try_send_smtp_if never called and carry_file.Turn.save never called
  }

  claim never uses network except [delivery.deliver]
  claim never uses files except [
    io.read,
    io.read_text,
    io.stat,
    io.File.read_all,
    sent_file.open,
    delivery.deliver,
    carry_file.take_turn,
    carry_file.Turn.save,
  ]

  sender = smtp.Address.parse(options.from)
    else fail Failure.bad_input("--from must be one address, such as pbx@example.com")
  if options.carry is not none and options.sent is none {
    fail Failure.bad_input("--carry needs --sent, even in a dry run")
  }

  if options.dry_run {
    dry_run(options, sender)
    return true
  }

  (some(address), some(sent_name)) = (options.relay, options.sent)
    else fail Failure.bad_input("give --relay and --sent, or else --dry-run")
  relay = mail.any_relay(address, start_tls: if options.no_tls { :never } else { :required })
  post = Post { relay, sender, resend_unconfirmed: options.resend_unconfirmed }
  carry_name = options.carry else return send_without_carry(options, post, sent_name)
  send_with_carry(options, post, sent_name, carry_name)
}

// The only mail is a notice that the log calls for, and it goes to that notice's owner alone.
claim never uses network except [mail.try_send_smtp_if]
claim never uses mail.try_send_smtp_if except [send_all]

claim before mail.try_send_smtp_if(_, id, message) {
  last replay_log returned due and any notice in due.notices {
    id == notice.id()
      and message.to == [notice.owner]
      and message.cc.is_empty()
      and message.bcc.is_empty()
  }
}

// What's replayed is what the files hold, and only --carry brings in anything from an earlier run.
claim before replay_log(options, log, directory, earlier, _) {
  last read_extensions returned owners
    and identical(owners, directory)
    and last read_log(_, _, newest_first) returned rows
    and newest_first == options.newest_first
    and rows == log
    and if options.carry is none {
      earlier == Carry {}
    } else if options.dry_run {
      last carry_file.read returned saved and earlier == (saved else Carry {})
    } else {
      last carry_file.Turn.read returned saved and earlier == saved
    }
}

// The report is of that replay, and so a run that the replay refuses has none.
claim before report.write(stays, _, carried) {
  last replay_log returned done and stays == done.new_stays and carried == done.carried
}

// The carry only moves on once the report is printed and the sending is over. It then has each call
// that's still waiting, and each notice that the relay hasn't accepted.
claim before carry_file.Turn.save(_, next) {
  print_report returned _
    and send_all returned _
    and last replay_log returned done
    and next.calls == done.replayed().filter(stay => stay.end is none)
    and every notice in done.notices {
      (any sent_file.open returned file { file.history.status(notice.id()) is :sent })
        or delivery.was_accepted(notice.id())
        or next.unsent.has(notice.missed)
    }
}

// The sending comes after the report. It starts from what the sent file says, and does what the
// command line asked for.
claim before send_all(_, post, file) {
  print_report returned _
    and last cli.read<Options> returned options
    and not options.dry_run
    and post.resend_unconfirmed == options.resend_unconfirmed
    and any sent_file.open returned opened { identical(opened.history, file.history) }
}

pub fn main() -> u8 {
  // Unless it only asked for help or a dry run, 0 means that the relay has accepted every notice.
  claim if result == 0 {
    (any cli.read<Options> failed e { e.reason is :help })
      or (last cli.read<Options> returned options and options.dry_run)
      or (last replay_log returned due
        and any sent_file.open returned file { sending.are_accepted(due.notices, file.history) })
  }

  claim if result == 2 {
    mail.try_send_smtp_if never called and carry_file.Turn.save never called
  }

  // Nothing gets round the claims on `run` and `send_all`.
  claim never uses files except [run]
  claim sent_file.open.calls.size <= 1 and send_all.calls.size <= 1

  options = cli.read<Options>(output.program) catch e { return cli.report(e) }
  is_complete = run(options) catch failure {
    (code, message) = match failure {
      :bad_input(message) => (u8(2), message)
      :write_failed(message) => (u8(3), message)
    }

    warn(message)
    return code
  }

  if is_complete { 0 } else { 1 }
}
