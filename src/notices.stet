// The missed-pickup notices: who gets one, and what it says.
import smtp
import ./extensions { Directory }
import ./losses
import ./missed_calls { MissedCall }
import ./sent_file { Id }

// The owner is no part of a missed call, because each run looks that up afresh.
pub data Notice { missed: MissedCall, owner: smtp.Mailbox }

// Whether each call has exactly one notice, in order, and that's for its parker's owner.
pub spec fn are_for(notices: [Notice], calls: [MissedCall], directory: Directory) -> Bool {
  notices.size == calls.size and every index, notice in notices {
    notice.missed == calls[index]
      and directory.get(notice.missed.stay.park.parker)?.owner == notice.owner
  }
}

// The notices of the `carried` calls come first. Joining the two lists here saves building a third.
pub fn for_calls(
  take carried: List<MissedCall>,
  take fresh: List<MissedCall>,
  directory: Directory,
) -> List<Notice> uses nothing {
  proved require every missed in carried + fresh { directory.has(missed.stay.park.parker) }

  claim are_for(result, old carried + old fresh, directory)

  var notices = List<Notice>()
  notices.reserve(carried.size + fresh.size)
  for missed in take carried { notices.push(addressed(missed, directory)) }
  for missed in take fresh { notices.push(addressed(missed, directory)) }
  notices
}

fn addressed(take missed: MissedCall, directory: Directory) -> Notice {
  parker = directory.get(missed.stay.park.parker) else panic("each parker has been checked")
  Notice { missed, owner: parker.owner }
}

pub fn Notice.id(self) -> Id { @missed.id() }

// Nothing else goes into an id: not the orbit, the owner, the offset, the ring or the hangup.
pub proof fn id_goes_by_park_and_twins(a: Notice, b: Notice) {
  require missed_calls.is_same_park(a.missed.stay, b.missed.stay), a.missed.twins == b.missed.twins

  claim a.id() == b.id()
}

pub fn Notice.label(self) -> Text {
  stay = @missed.stay
  "the notice to {@owner.address.as_str()} about call {stay.call} parked at {stay.parked}"
}

pub fn Notice.mail(self, sender: smtp.Address) -> smtp.Mail uses nothing {
  claim result.to == [@owner] and result.cc.is_empty() and result.bcc.is_empty()

  smtp.Mail {
    sender: smtp.Mailbox { name: "Call park", address: sender },
    to: [@owner],
    subject: "Missed parked call from {@missed.stay.park.caller_text()}",
    text: @body(),
    // This keeps out-of-office replies away (RFC 3834).
    headers: [smtp.Header { name: "Auto-Submitted", value: "auto-generated" }],
  }
}

fn Notice.body(self) -> Text {
  MissedCall { stay, rang, hung_up, .. } = @missed
  text = """
    A call parked from extension {stay.park.parker} rang back, and the caller
    hung up before anyone answered.

    Caller:     {stay.park.caller_text()}
    Parked:     {stay.parked} {stay.place()}
    Rang back:  {rang}
    Hung up:    {hung_up} after waiting {stay.wait_until(hung_up)}
    Call id:    {stay.call}

    """
  loss = stay.also_lost else return text

  // A carry from an earlier release may hold a loss for a caller who has no number.
  if not losses.can_match(stay.park.caller) { return text }
  "{text}Also lost:  {loss.hung_up}, parked by {loss.parker}\n"
}

// Shows a mail as its reader would see it, without the encodings that it travels in.
pub fn preview(mail: smtp.Mail) -> Text {
  recipients = mail.to.map(mailbox => mailbox_text(mailbox)).join(", ")
  "From: {mailbox_text(mail.sender)}\nTo: {recipients}\nSubject: {mail.subject}\n\n{mail.text}"
}

fn mailbox_text(mailbox: smtp.Mailbox) -> Text {
  address = mailbox.address.as_str()
  if mailbox.name.is_empty() { address } else { "{mailbox.name} <{address}>" }
}
