// Why remembering two losses for each number gives each park the one that the whole log calls for.
part of replay

spec fn Exchange.park_of(self, call: Str) -> Park? { @stays.get(try @waiting.get(call))?.park }

// What an event does to the open parks and the losses, and which loss a new stay names.
spec fn is_loss_step(before: Exchange, event: Event, after: Exchange) -> Bool {
  (every call: Text {
    after.park_of(call)
      == if call != event.call or event.action is :recall {
        before.park_of(call)
      } else if event.action is :park(park) {
        park
      } else {
        none
      }
  })
    and (every caller: Text {
      every moment: Moment {
        if moment >= event.at.moment {
          after.losses.before(caller, moment) == loss_after(before, event, caller, moment)
        }
      }
    })
    and (every index, stay in after.stays {
      stay.also_lost
        == if index < before.stays.size {
          before.stays[index].also_lost
        } else {
          before.losses.before(stay.park.caller, event.at.moment)
        }
    })
}

spec fn loss_after(before: Exchange, event: Event, caller: Str, moment: Moment) -> Loss? {
  if event.action is :hangup
      and event.at.moment < moment
      and before.park_of(event.call) is some(park)
      and park.caller == caller
      and parks.is_number(caller) {
    if moment <= event.at.moment + 1h {
      Loss { hung_up: event.at, parker: park.parker }
    } else {
      none
    }
  } else {
    before.losses.before(caller, moment)
  }
}

spec fn Exchange.has_open_parks_of(self, log: [Event]) -> Bool {
  every call: Text { @park_of(call) == parks.open_park(log, call) }
}

proof fn restored_has_open_parks(before: Exchange, after: Exchange, stay: Stay) {
  require before.has_open_parks_of(as_rows(before.stays))
  require after.stays == before.stays + [stay], stay.end is none

  claim after.has_open_parks_of(as_rows(after.stays))
}

proof fn carried_rows_lose_nothing(carried: [Stay], lost: Losses) {
  claim every caller: Text {
    every moment: Moment {
      loss_for(caller, moment, as_rows(carried), lost) == lost.before(caller, moment)
    }
  }

  if carried.size > 0 { carried_rows_lose_nothing(carried[..carried.size - 1], lost) }
}

spec fn Exchange.has_losses_of(self, log: [Event], carried: [Stay], lost: Losses) -> Bool {
  @has_open_parks_of(log)
    and has_last_losses(@stays, log, carried, lost)
    and (every index in carried.size..@stays.size { @stays[index].parked.moment <= @now })
    and every caller: Text {
      every moment: Moment {
        if moment >= @now {
          @losses.before(caller, moment) == loss_for(caller, moment, log, lost)
        }
      }
    }
}

proof fn step_has_losses(
  before: Exchange,
  after: Exchange,
  log: [Event],
  event: Event,
  carried: [Stay],
  lost: Losses,
) {
  require before.has_losses_of(log, carried, lost), carried.size <= before.stays.size
  require is_step(before.stays, event, after.stays), is_loss_step(before, event, after)
  require before.now <= event.at.moment == after.now

  claim after.has_losses_of(log + [event], carried, lost)
}

spec fn is_sound(named: Loss?, stays: [Stay], caller: Str, moment: Moment, lost: Losses) -> Bool {
  if named is some(loss) {
    parks.is_number(caller)
      and (is_real(loss, stays, caller, moment) or loss == lost.before(caller, moment))
  }
}

spec fn Exchange.has_real_losses(self, carried: [Stay], lost: Losses) -> Bool {
  (every index in carried.size..@stays.size {
    is_sound(
      @stays[index].also_lost,
      @stays,
      @stays[index].park.caller,
      @stays[index].parked.moment,
      lost,
    )
  })
    and every caller: Text {
      every moment: Moment {
        if moment >= @now {
          is_sound(@losses.before(caller, moment), @stays, caller, moment, lost)
        }
      }
    }
}

proof fn step_has_real_losses(
  before: Exchange,
  after: Exchange,
  event: Event,
  carried: [Stay],
  lost: Losses,
) {
  require before.has_real_losses(carried, lost)
  require is_step(before.stays, event, after.stays), is_loss_step(before, event, after)
  require before.now <= event.at.moment == after.now

  claim after.has_real_losses(carried, lost)
}
