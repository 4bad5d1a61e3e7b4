// The command line, the input files and the exit codes.
import cli
import io
import settings
import smtp
import server/mail
import ./carry { Carry, Run }
import ./carry/jumps { Jump }
import ./carry/misfits { Misfit }
import ./carry_file { Damaged }
import ./delivery { Post }
import ./direction { WrongOrder }
import ./events { Event }
import ./extensions { Directory }
import ./orbits
import ./output { Failure, print, warn }
import ./report
import ./rows { BadLine }
import ./sending { send_all }
import ./sent_file { History }

// Replays an exchange's call log, reports what became of each parked call, and mails a notice to
// whoever parked a call that rang back and was then abandoned.
data Options {
  log: cli.File,             // the exported events, as CSV
  newest_first: Bool,        // the log has its newest row on top, so read it from the bottom up
  extensions: cli.File,      // each extension's owner and recall timeout, as CSV
  orbits: orbits.Range,      // the park orbits, such as 701-720
  from: Text,                // the address that the notices come from
  relay: settings.Peer?,     // the mail relay, which a dry run doesn't need
  no_tls: Bool,              // talk to the relay without encryption
  sent: cli.File?,           // records what has been mailed, so that nothing is mailed twice
  carry: cli.File?,          // keeps waiting calls and unsent notices for the next export's run
  resend_unconfirmed: Bool,  // mail again what the relay may or may not have taken
  dry_run: Bool,             // print the notices instead of sending them
}

Options is cli.Cli {
  log as "LOG",
  extensions as "--extensions FILE",
  orbits as "--orbits RANGE",
  from as "--from ADDRESS",
  sent as "--sent FILE",
  carry as "--carry FILE"
}

// Runs `read`, and words its failure as one of this file's.
fn reading<T: Owned>(
  file: cli.File,
  read: fn(Path) -> T fails io.Error | BadLine | WrongOrder | Damaged,
) -> T {
  read(file.path()) catch e {
    fail Failure.bad_input(match e {
      io.Error(failed) => "{failed.unquoted()}"
      BadLine(bad) => "{file.text()}: line {bad.line}: {bad.problem}"
      WrongOrder(log) if log.is_newest_first =>
        "{file.text()}: the rows run newest first, so add --newest-first"
      WrongOrder(_) => "{file.text()}: the rows run oldest first, so leave out --newest-first"
      Damaged(_) => "{file.text()}: this isn't a carry file, or it's damaged"
    })
  }
}

fn unwritable(e: io.Error) -> Failure {
  :write_failed("the carry file can't be written: {e.unquoted()}")
}

fn misfit_text(misfit: Misfit, options: Options) -> Text {
  match misfit {
    :older(latest) =>
      "{options.log.text()}: this export is older than the last, which reached {latest}"
    :unlisted_parker(stay) => "carried call {stay.call} was parked by {stay.park.parker}, which isn't in the extensions file"
    :orbit_outside(stay) =>
      "carried call {stay.call} is {stay.place()}, which is outside --orbits {options.orbits}"
    :too_far_ahead(Jump { row, previous }) =>
      "{options.log.text()}: line {row.line}: {row.at} is too far ahead, more than 90 days after "
        + "{previous}. Mend the date, or start a new carry file if the gap is real"
  }
}

fn dry_run(options: Options, sender: smtp.Address) {
  history = if options.sent is some(file) {
    reading(file, path => sent_file.read(path))
  } else {
    History()
  }

  inputs = read_inputs(options)
  saved = if options.carry is some(file) {
    reading(file, path => carry_file.read(path))
  } else {
    none
  }

  all = replay_log(options, inputs, saved else Carry {}, history).notices
  sending.preview_all(all, sender, history, options.resend_unconfirmed)
}

type Inputs { directory: Directory, rows: List<Event> }
  claim events.is_in_time_order(@rows) and events.has_known_parkers(@rows, @directory)

fn read_inputs(options: Options) -> Inputs {
  // The log is read in the direction that was asked for.
  claim before events.parse(_, _, newest_first) { newest_first == options.newest_first }

  claim if succeeds {
    last extensions.parse returned owners
      and last events.parse returned parsed
      and identical(result.directory, owners)
      and result.rows == parsed
  }

  directory = reading(options.extensions, path => extensions.parse(io.read_text(path)))
  log = reading(options.log, path => {
    contents = io.read(path)
    rows.check_ending(contents)
    text = contents.utf8() else fail io.error(path, :not_utf8)
    events.parse(text, directory, options.newest_first)
  })

  Inputs { directory, rows: log }
}

// Prints the report, and returns the run with the notices that it calls for.
fn replay_log(options: Options, take inputs: Inputs, earlier: Carry, history: History) -> Run {
  // The report is of all the new rows, replayed with the orbits that were asked for.
  claim before report.write(stays, _, carried) {
    last Carry.resume returned done
      and earlier.is_replayed_by(done, (old inputs).rows, options.orbits)
      and stays == done.new_stays
      and carried == done.carried
  }

  // Each call that they show to be abandoned has one notice, for its parker's owner.
  claim if succeeds {
    earlier.is_replayed_by(result, (old inputs).rows, options.orbits)
      and earlier.has_notices_in(result, (old inputs).directory, history)
  }

  // With --carry, a row that's too far ahead is refused before the report. Nothing else is, if the
  // run can go on from the carry.
  claim before report.write(_, _, _) {
    options.carry is none
      or (last Carry.resume returned done and jumps.has_no_jump(earlier.latest, done.cut.new_rows))
  }

  claim before Carry.resume(_, _, _, _, _, refuses_jumps) {
    refuses_jumps == (options.carry is not none)
  }

  claim if fails :bad_input(_) { Carry.resume failed _ }

  Inputs { directory, rows: log } = take inputs
  resumed = earlier.resume(
    log,
    directory,
    options.orbits,
    history,
    refuses_jumps: options.carry is not none,
  ) catch misfit {
    fail Failure.bad_input(misfit_text(misfit, options))
  }

  for stray in resumed.strays { warn("{options.log.text()}: {report.stray_warning(stray)}") }

  if earlier.latest is some(latest) { print(report.continuation(latest, resumed.cut.left_out)) }
  print(report.write(resumed.new_stays, directory, resumed.carried))
  resumed
}

// The carry moves on last, so a run that stops early is done again in full by the next.
fn send_and_carry(
  options: Options,
  take inputs: Inputs,
  post: Post,
  sent: cli.File,
  kept: cli.File,
) -> Bool {
  // If both options name one file, this order refuses it, where the second lock would wait forever.
  var file = reading(sent, path => sent_file.open(path))
  is_new = reading(kept, path => carry_file.read(path)) is none

  // Taking a turn makes the file, which a first export that's refused mustn't do.
  if is_new {
    misfits.check_dates(Carry {}, inputs.rows) catch misfit {
      fail Failure.bad_input(misfit_text(misfit, options))
    }
  }

  turn = carry_file.take_turn(kept.path(), is_new) catch e { fail unwritable(e) }
  earlier = reading(kept, _ => turn.read())

  resumed = replay_log(options, inputs, earlier, file.history)
  is_complete = send_all(resumed.notices, post, edit file)
  turn.save(earlier.after(resumed, file.history)) catch e { fail unwritable(e) }
  is_complete
}

// Returns false if a notice is still to be sent.
fn run(options: Options) -> Bool {
  claim if options.dry_run {
    delivery.deliver never called
      and sent_file.open never called
      and carry_file.take_turn never called
      and carry_file.Turn.save never called
  }

  // Any other run that ends without a failure has set about sending all of the log's notices.
  claim if succeeds and not options.dry_run {
    last replay_log returned due and any send_all(given, _, _) returned _ { given == due.notices }
  }

  // With --carry, it has also saved what the next run needs.
  claim if succeeds and not options.dry_run and options.carry is not none {
    carry_file.Turn.save returned _
  }

  claim if fails :bad_input(_) {
    mail.try_send_smtp_if never called and carry_file.Turn.save never called
  }

  claim never uses network except [delivery.deliver]
  claim never uses files except [
    io.read,
    io.read_text,
    io.stat,
    io.File.read_all,
    sent_file.open,
    delivery.deliver,
    carry_file.take_turn,
    carry_file.Turn.save,
  ]

  sender = smtp.Address.parse(options.from)
    else fail Failure.bad_input("--from must be one address, such as pbx@example.com")
  if options.carry is not none and options.sent is none {
    fail Failure.bad_input("--carry needs --sent, even in a dry run")
  }

  if options.dry_run {
    dry_run(options, sender)
    return true
  }

  (some(address), some(sent)) = (options.relay, options.sent)
    else fail Failure.bad_input("give --relay and --sent, or else --dry-run")
  relay = mail.any_relay(address, start_tls: if options.no_tls { :never } else { :required })
  post = Post { relay, sender, resend_unconfirmed: options.resend_unconfirmed }
  inputs = read_inputs(options)
  if options.carry is some(kept) { return send_and_carry(options, inputs, post, sent, kept) }

  all = replay_log(options, inputs, Carry {}, History()).notices
  var file = reading(sent, path => sent_file.open(path))
  send_all(all, post, edit file)
}

// The only mail is a notice that the log calls for, and it goes to that notice's owner alone.
claim never uses network except [mail.try_send_smtp_if]
claim never uses mail.try_send_smtp_if except [send_all]

claim before mail.try_send_smtp_if(_, id, message) {
  last replay_log returned due and any notice in due.notices {
    id == notice.id()
      and message.to == [notice.owner]
      and message.cc.is_empty()
      and message.bcc.is_empty()
  }
}

// What's replayed is what the files hold, and only --carry brings in anything from an earlier run.
claim before replay_log(options, inputs, earlier, _) {
  last read_inputs returned given
    and identical(given, inputs)
    and if options.carry is none {
      earlier == Carry {}
    } else if options.dry_run {
      last carry_file.read returned saved and earlier == (saved else Carry {})
    } else {
      last carry_file.Turn.read returned saved and earlier == saved
    }
}

// The carry only moves on once the report is printed and the sending is over. It then has each call
// that's still waiting, and each notice that the relay hasn't accepted.
claim before carry_file.Turn.save(_, next) {
  send_all returned _
    and last replay_log returned done
    and next.calls == done.replayed().filter(stay => stay.end is none)
    and every notice in done.notices {
      (any sent_file.open returned file { file.history.status(notice.id()) is :sent })
        or delivery.was_accepted(notice.id())
        or next.unsent.has(notice.missed)
    }
}

// The sending starts from what the sent file says, and does what the command line asked for.
claim before send_all(_, post, file) {
  last cli.read<Options> returned options
    and not options.dry_run
    and post.resend_unconfirmed == options.resend_unconfirmed
    and any sent_file.open returned opened { identical(opened.history, file.history) }
}

pub fn main() -> u8 {
  // Unless it only asked for help or a dry run, 0 means that the relay has accepted every notice.
  claim if result == 0 {
    (any cli.read<Options> failed e { e.reason is :help })
      or (last cli.read<Options> returned options and options.dry_run)
      or (last replay_log returned due
        and any sent_file.open returned file { sending.are_accepted(due.notices, file.history) })
  }

  claim if result == 2 {
    mail.try_send_smtp_if never called and carry_file.Turn.save never called
  }

  // Nothing gets round the claims on `run` and `send_all`.
  claim never uses files except [run]
  claim sent_file.open.calls.size <= 1 and send_all.calls.size <= 1

  options = cli.read<Options>(output.program) catch e { return cli.report(e) }
  is_complete = run(options) catch failure {
    (code, message) = match failure {
      :bad_input(message) => (u8(2), message)
      :write_failed(message) => (u8(3), message)
    }

    warn(message)
    return code
  }

  if is_complete { 0 } else { 1 }
}
