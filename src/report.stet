// Tells the administrator what became of each parked call, and why the lost ones were lost.
import time
import ./events { Event, Stamp }
import ./extensions { Directory }
import ./replay { Stay }

table Outcome    | summary: Str {
  picked_up      | "picked up"
  abandoned      | "lost: rang back, and nobody answered"
  hung_up_early  | "lost: hung up before the recall was due"
  never_recalled | "lost: the recall was due, but never rang"
  no_orbit       | "lost: every orbit was busy"
  parked_again   | "parked again, with no pickup in the log"
  still_ringing  | "still ringing back when the log ends"
  still_parked   | "still parked when the log ends"
  given_up       | "given up, with no end in the log"
}

fn outcome(stay: Stay, timeout: Duration) -> Outcome {
  // A call is reported as lost just if it could be named in an `Also lost:` line.
  claim (result is :abandoned | :hung_up_early | :never_recalled | :no_orbit)
    == (stay.end?.how == :hung_up)

  end = stay.end else return if stay.rang is none { :still_parked } else { :still_ringing }
  match end.how {
    :picked_up(_) => :picked_up
    :parked_again => :parked_again
    :given_up => :given_up
    :hung_up if stay.rang is not none => :abandoned
    :hung_up if stay.orbit is none => :no_orbit
    // A log in whole seconds can't show which came first in a tie, so it doesn't blame the
    // exchange.
    :hung_up if end.at.moment - stay.parked.moment > timeout => :never_recalled
    :hung_up => :hung_up_early
  }
}

// What comes before the report of a run that goes on from an earlier one.
pub fn continuation(latest: Stamp, left_out: Int) -> Text {
  "Continuing from {latest}, with {left_out.with_noun("earlier row", "earlier rows")} left out.\n\n"
}

// Returns a paragraph for each carried call and then each other stay, and then the totals.
pub fn write(stays: [Stay], directory: Directory, carried: [Stay] = []) -> Text uses nothing {
  proved require every stay in stays { directory.has(stay.park.parker) }
  proved require every stay in carried { directory.has(stay.park.parker) }

  var text = "", counts = Map<Outcome, Int>()
  for stay in carried {
    counts.increment(add_paragraph(edit text, stay, " (carried over)", directory))
  }

  for stay in stays {
    counts.increment(add_paragraph(edit text, stay, "", directory))
  }

  text.add("{(carried.size + stays.size).with_noun("parked call", "parked calls")}\n")
  for fate in Outcome.all {
    if counts.get(fate) is some(count) { text.add("  {count} {fate.summary}\n") }
  }

  text
}

fn add_paragraph(edit text: Text, stay: Stay, remark: Str, directory: Directory) -> Outcome {
  parker = directory.get(stay.park.parker) else panic("each parker has been checked")
  fate = outcome(stay, parker.recall_timeout)
  text.add("{timeline(stay, remark, parker.recall_timeout)}  => {fate.summary}\n\n")
  fate
}

fn timeline(stay: Stay, remark: Str, timeout: Duration) -> Text {
  var text = "Call {stay.call} from {stay.park.caller_text()}{remark}\n"
  text.add("  {stay.parked}  parked by {stay.park.parker} {stay.place()}, ")
  text.add("recall timeout {time.format_duration(timeout)}\n")
  if stay.rang is some(rang) {
    text.add("  {rang}  rang back after {stay.wait_until(rang)}\n")
  }

  if stay.end is some(end) {
    what = match end.how {
      :picked_up(extension) if extension.is_empty() => "picked up"
      :picked_up(extension) => "picked up by {extension}"
      :hung_up => "hung up"
      :parked_again => "parked again"
      :given_up => return text
    }

    text.add("  {end.at}  {what} after {stay.wait_until(end.at)}\n")
  }

  text
}

pub fn stray_warning(stray: Event) -> Text {
  what = if stray.action is :recall { "recall" } else { "pickup" }
  "line {stray.line}: ignored a {what} of call {stray.call}, which isn't parked"
}
