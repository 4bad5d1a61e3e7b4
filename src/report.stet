// Tells the administrator what became of each parked call, and why the lost ones were lost.
import time
import ./events { Event }
import ./extensions { Directory }
import ./replay { Stay }

table Outcome    | summary: Str {
  picked_up      | "picked up"
  abandoned      | "lost: rang back, and nobody answered"
  hung_up_early  | "lost: hung up before the recall was due"
  never_recalled | "lost: the recall was due, but never rang"
  no_orbit       | "lost: every orbit was busy"
  parked_again   | "parked again, with no pickup in the log"
  still_ringing  | "still ringing back when the log ends"
  still_parked   | "still parked when the log ends"
}

fn outcome(stay: Stay, timeout: Duration) -> Outcome {
  end = stay.end else return if stay.rang is none { :still_parked } else { :still_ringing }
  match end.how {
    :picked_up(_) => :picked_up
    :parked_again => :parked_again
    :hung_up if stay.rang is not none => :abandoned
    :hung_up if stay.orbit is none => :no_orbit
    // A log in whole seconds can't show which came first in a tie, so it doesn't blame the
    // exchange.
    :hung_up if end.at.moment - stay.parked.moment > timeout => :never_recalled
    :hung_up => :hung_up_early
  }
}

// Returns a paragraph for each stay, and then the totals.
pub fn write(stays: [Stay], directory: Directory) -> Text uses nothing {
  proved require every stay in stays { directory.has(stay.park.parker) }

  var text = "", counts = Map<Outcome, Int>()
  for stay in stays {
    parker = directory.get(stay.park.parker) else panic("events.parse has checked each parker")
    fate = outcome(stay, parker.recall_timeout)
    text.add("{timeline(stay, parker.recall_timeout)}  => {fate.summary}\n\n")
    counts.increment(fate)
  }

  text.add("{stays.size.with_noun("parked call", "parked calls")}\n")
  for fate in Outcome.all {
    if counts.get(fate) is some(count) { text.add("  {count} {fate.summary}\n") }
  }

  text
}

fn timeline(stay: Stay, timeout: Duration) -> Text {
  var text = "Call {stay.call} from {stay.park.caller_text()}\n"
  text.add("  {stay.parked}  parked by {stay.park.parker} {stay.place()}, ")
  text.add("recall timeout {time.format_duration(timeout)}\n")
  if stay.rang is some(rang) {
    text.add("  {rang}  rang back after {stay.wait_until(rang)}\n")
  }

  if stay.end is some(end) {
    what = match end.how {
      :picked_up(extension) if extension.is_empty() => "picked up"
      :picked_up(extension) => "picked up by {extension}"
      :hung_up => "hung up"
      :parked_again => "parked again"
    }

    text.add("  {end.at}  {what} after {stay.wait_until(end.at)}\n")
  }

  text
}

pub fn stray_warning(stray: Event) -> Text {
  what = if stray.action is :recall { "recall" } else { "pickup" }
  "line {stray.line}: ignored a {what} of call {stray.call}, which isn't parked"
}
