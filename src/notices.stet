// The missed-pickup notices: who gets one, and what it says.
part proofs/notices

import codec
import sha256
import smtp
import ./events { Event, Park, Stamp }
import ./extensions { Directory }
import ./losses
import ./parks
import ./replay { Stay }
import ./sent_file { Id }

pub data Notice {
  stay: Stay,
  owner: smtp.Mailbox,
  rang: Stamp,
  hung_up: Stamp,
  twins: Int,  // how many earlier notices are about a park that looks just like this one's
}

// Whether the notice is for the owner of the extension that made the park at `at`, and has the
// caller and the times that the log gives that park.
spec fn is_about(notice: Notice, log: [Event], at: Int, directory: Directory) -> Bool {
  0 <= at < log.size
    and log[at].action is :park(park)
    and directory.get(park.parker)?.owner == notice.owner
    and replay.matches_park(notice.stay, log, at)
    and parks.ring(log, at)?.at == notice.rang
    and parks.departure(log, at)?.at == notice.hung_up
}

// Whether each park that the log shows to be abandoned has exactly one notice, and no other has
// any.
pub spec fn match_log(notices: [Notice], log: [Event], directory: Directory) -> Bool {
  notices.size == parks.abandoned(log).size
    and every index, at in parks.abandoned(log) { is_about(notices[index], log, at, directory) }
}

spec fn is_abandoned(stay: Stay) -> Bool {
  stay.rang is not none and stay.end is some(end) and end.how is :hung_up
}

spec fn is_same_park(a: Stay, b: Stay) -> Bool {
  a.parked.moment == b.parked.moment and a.call == b.call and a.park == b.park
}

// Whether each abandoned call has exactly one notice, and no other call has any. It's for the
// parker's owner, and has that call's times.
spec fn match_stays(notices: [Notice], stays: [Stay], directory: Directory) -> Bool {
  notices.map(notice => notice.stay) == stays.filter(stay => is_abandoned(stay))
    and every notice in notices {
      directory.get(notice.stay.park.parker)?.owner == notice.owner
        and notice.stay.rang == notice.rang
        and notice.stay.end?.at == notice.hung_up
    }
}

// So if the stays are a log's, those are the notices that it calls for.
pub proof fn stays_speak_for_log(
  notices: [Notice],
  stays: [Stay],
  log: [Event],
  directory: Directory,
) {
  require match_stays(notices, stays, directory), replay.matches_log(stays, log)

  claim match_log(notices, log, directory)

  abandoned_stays_match(stays, parks.positions(log), log)
}

pub fn for_stays(stays: [Stay], directory: Directory) -> List<Notice> uses nothing {
  proved require every stay in stays { directory.has(stay.park.parker) }

  claim match_stays(result, stays, directory)

  // Only the same call's parks count as twins, so no other call can change a notice's id.
  claim every index, notice in result {
    notice.twins == result[..index].count(earlier => is_same_park(earlier.stay, notice.stay))
  }

  var notices = List<Notice>(), counts = Map<(Moment, Text, Park), Int>()
  for stay in stays {
    invariant every park: (Moment, Text, Park) {
      (counts.get(park) else 0) == notices.count(
        notice => (notice.stay.parked.moment, notice.stay.call, notice.stay.park) == park
      )
    }

    invariant every index, notice in notices {
      notice.twins == notices[..index].count(earlier => is_same_park(earlier.stay, notice.stay))
    }

    if stay.rang is some(rang) and stay.end is some(end) and end.how is :hung_up {
      parker = directory.get(stay.park.parker) else panic("events.parse has checked each parker")
      park = (stay.parked.moment, stay.call, stay.park)
      twins = counts.get(park) else 0
      counts.increment(park)
      notices.push(Notice { stay, owner: parker.owner, rang, hung_up: end.at, twins })
    }
  }

  notices
}

fn park_text(stay: Stay) -> Text {
  "{stay.parked.moment.micros()}\n{stay.call}\n{stay.park.parker}\n{stay.park.caller}"
}

// Names the notice by its park event alone, so that it's the same in any export that has the call,
// and differs when the exchange reuses a call's id.
pub fn Notice.id(self) -> Id { id_of(@stay, @twins) }

pub fn id_of(stay: Stay, twins: Int) -> Id {
  event = if twins == 0 { park_text(stay) } else { "{park_text(stay)}\n{twins}" }
  Id.of(codec.hex(sha256.sha256(event)[..16])) else panic("16 bytes are 32 hex digits")
}

// Nothing else goes into an id: not the orbit, the owner, the offset, the ring or the hangup.
pub proof fn id_goes_by_park_and_twins(a: Notice, b: Notice) {
  require is_same_park(a.stay, b.stay), a.twins == b.twins

  claim a.id() == b.id()
}

pub fn Notice.label(self) -> Text {
  "the notice to {@owner.address.as_str()} about call {@stay.call} parked at {@stay.parked}"
}

pub fn Notice.mail(self, sender: smtp.Address) -> smtp.Mail uses nothing {
  claim result.to == [@owner] and result.cc.is_empty() and result.bcc.is_empty()

  smtp.Mail {
    sender: smtp.Mailbox { name: "Call park", address: sender },
    to: [@owner],
    subject: "Missed parked call from {@stay.park.caller_text()}",
    text: @body(),
    // This keeps out-of-office replies away (RFC 3834).
    headers: [smtp.Header { name: "Auto-Submitted", value: "auto-generated" }],
  }
}

fn Notice.body(self) -> Text {
  text = """
    A call parked from extension {@stay.park.parker} rang back, and the caller
    hung up before anyone answered.

    Caller:     {@stay.park.caller_text()}
    Parked:     {@stay.parked} {@stay.place()}
    Rang back:  {@rang}
    Hung up:    {@hung_up} after waiting {@stay.wait_until(@hung_up)}
    Call id:    {@stay.call}

    """
  loss = @stay.also_lost else return text

  // A carry from an earlier release may hold a loss for a caller who has no number.
  if not losses.can_match(@stay.park.caller) { return text }
  "{text}Also lost:  {loss.hung_up}, parked by {loss.parker}\n"
}

// Shows a mail as its reader would see it, without the encodings that it travels in.
pub fn preview(mail: smtp.Mail) -> Text {
  recipients = mail.to.map(mailbox => mailbox_text(mailbox)).join(", ")
  "From: {mailbox_text(mail.sender)}\nTo: {recipients}\nSubject: {mail.subject}\n\n{mail.text}"
}

fn mailbox_text(mailbox: smtp.Mailbox) -> Text {
  address = mailbox.address.as_str()
  if mailbox.name.is_empty() { address } else { "{mailbox.name} <{address}>" }
}
