// Remembers whose calls were lost, so that a notice can say when its caller is lost a second time.
import bytes { Bytes }
import ./events { Park, Stamp }
import ./parks

// A parked call whose caller hung up. That's so of the report's four `lost:` outcomes, and no
// other.
pub data Loss { hung_up: Stamp, parker: Text }

// A park at the very time of a number's `last` loss can't name it, and names `before_it` instead.
data Latest { last: Loss, before_it: Loss? }

// Follows a replay, so it only answers for times from the last hangup that it was given.
pub type Losses { by_caller: Map<Text, Latest> = Map() }

pub Losses is Bytes

const memory = 1h

pub fn Losses.new() -> Losses { Losses {} }

// A caller with no digit, such as an empty one or `anonymous`, could be anyone.
pub fn can_match(caller: Str) -> Bool {
  claim result == parks.is_number(caller)

  caller.bytes.any(byte => byte.is_digit())
}

// The last of this number's calls that was lost in the hour before `moment`.
pub fn Losses.before(self, caller: Str, moment: Moment) -> Loss? {
  if not can_match(caller) { return none }

  Latest { last, before_it } = try @by_caller.get(caller)
  if last.hung_up.moment >= moment { return before_it }
  if moment - last.hung_up.moment <= memory { last } else { none }
}

pub fn Losses.add(edit self, park: Park, hung_up: Stamp) {
  // Only later parks from that number are affected. They name this loss for an hour, and then none.
  claim every caller: Text {
    every moment: Moment {
      if moment >= hung_up.moment {
        @before(caller, moment)
          == if caller != park.caller or not parks.is_number(caller) or moment == hung_up.moment {
            (old self).before(caller, moment)
          } else if moment <= hung_up.moment + 1h {
            Loss { hung_up, parker: park.parker }
          } else {
            none
          }
      }
    }
  }

  before_it = @before(park.caller, hung_up.moment)
  @by_caller[park.caller] = Latest { last: Loss { hung_up, parker: park.parker }, before_it }
}

// Whether both name the same loss, for any park from `now` on.
pub spec fn Losses.agrees_with(self, other: Losses, now: Moment) -> Bool {
  every caller: Text {
    every moment: Moment {
      if moment >= now { @before(caller, moment) == other.before(caller, moment) }
    }
  }
}

// Drops the numbers that no park from `now` on can match.
pub fn Losses.forget_old(edit self, now: Moment) {
  claim @agrees_with(old self, now)

  @by_caller.retain((_, latest) => now - latest.last.hung_up.moment <= memory)
}
