// Hands a notice to the office relay, unless it has gone out already.
import error
import io
import smtp
import server/mail
import ./mail_errors { explain, explain_refused_recipient }
import ./notices { Notice }
import ./sent_file { Id, SentFile, Status }

pub data Post { relay: mail.Relay, sender: smtp.Address, resend_unconfirmed: Bool }

// A Text is the reason.
pub type Outcome =
  | sent
  | sent_earlier
  | refused(Text)      // This notice wasn't sent, but another might be.
  | relay_down(Text)   // It wasn't sent, and no other would be.
  | unconfirmed(Text)  // It may have been sent, in this run or an earlier one.

pub table should_send(status: Status, resend_unconfirmed: Bool) -> Bool {
  :unsent  | _    => true
  :sending | true => true
  _        | _    => false
}

// The claims' own statement of `should_send`, so that a slip in one doesn't change the other.
pub spec fn is_due(status: Status, resend_unconfirmed: Bool) -> Bool {
  status is :unsent or (status is :sending and resend_unconfirmed)
}

// Whether the relay has said that it took the mail with this id.
pub spec fn was_accepted(id: Str) -> Bool {
  any mail.try_send_smtp_if(_, key, _) returned :done(_) { key == id }
}

// Whether the relay certainly didn't take the mail.
spec fn is_refusal(verdict: error.Verdict<Text>) -> Bool {
  verdict is :give_up(e, _) | :retry(e) | :busy(e) and e.had_no_effect()
}

// Fails if the sent file can't be written.
pub fn deliver(post: Post, notice: Notice, edit file: SentFile) -> Outcome {
  // A notice that has gone out, or may have, isn't mailed again unasked.
  claim before mail.try_send_smtp_if(_, id, _) {
    is_due((old file).history.status(id), post.resend_unconfirmed)
  }

  // Any other is offered to the relay once, as its own mail and under its own id.
  claim mail.try_send_smtp_if.calls.size <= 1
  claim if is_due((old file).history.status(notice.id()), post.resend_unconfirmed) {
    mail.try_send_smtp_if called
  }

  claim before mail.try_send_smtp_if(_, id, message) {
    id == notice.id() and message == notice.mail(post.sender)
  }

  // It's called sent, to the caller or in the file, just when the relay has accepted it.
  claim if succeeds {
    (result is :sent) == was_accepted(notice.id())
      and (result is :sent_earlier) == ((old file).history.status(notice.id()) is :sent)
  }

  claim before SentFile.record(_, id, status) {
    id == notice.id() and (status is not :sent or was_accepted(id))
  }

  claim if succeeds {
    (file.history.status(notice.id()) is :sent) == (result is :sent | :sent_earlier)
  }

  // Nothing else comes to count as sent.
  claim if succeeds {
    every id: Id {
      (file.history.status(id) is :sent)
        == ((old file).history.status(id) is :sent or was_accepted(id))
    }
  }

  claim every other: Id {
    other == notice.id() or file.history.status(other) == (old file).history.status(other)
  }

  // A mark is only taken back when the relay has certainly not taken the mail.
  claim before SentFile.record(_, _, status) {
    status is not :unsent or (last mail.try_send_smtp_if returned verdict and is_refusal(verdict))
  }

  // A notice that the relay certainly didn't take is left as it was, for the next run to try.
  claim if succeeds and (last mail.try_send_smtp_if returned verdict and is_refusal(verdict)) {
    file.history.status(notice.id()) == (old file).history.status(notice.id())
  }

  // Only a fault of the relay itself, or a failed write, holds up the notices after this one.
  claim if succeeds and result is :relay_down(_) { mail.try_send_smtp_if returned :busy(_) }
  claim if fails { SentFile.record failed _ }

  // That a notice has gone out, or may have, is never forgotten.
  claim every id: Id {
    if (old file).history.status(id) is not :unsent { file.history.status(id) is not :unsent }
  }

  id = notice.id()
  status = file.history.status(id)
  if not should_send(status, post.resend_unconfirmed) {
    return if status is :sent {
      :sent_earlier
    } else {
      :unconfirmed("an earlier run got no answer")
    }
  }

  // The mark is made at the last moment, so that few crashes or outages leave a notice in doubt.
  var is_marked = false, write_error: io.Error? = none
  verdict = mail.try_send_smtp_if(post.relay, id, notice.mail(post.sender), confirm: () => {
    // The relay only gets the line that completes the mail once the mark is on the disk.
    claim if succeeds and result { SentFile.record(id: id, status: Status.sending) returned _ }

    file.record(id, :sending) catch e {
      write_error = e
      return false
    }

    is_marked = true
    true
  })

  if write_error is some(e) { fail e }

  outcome = outcome_of(verdict)
  match outcome {
    :sent => file.record(id, :sent)
    // A refusal says nothing about an earlier attempt, so an unconfirmed notice stays unconfirmed.
    :refused(_) | :relay_down(_) => if is_marked { file.record(id, status) }
    :sent_earlier | :unconfirmed(_) => {}
  }

  outcome
}

fn outcome_of(verdict: error.Verdict<Text>) -> Outcome {
  match verdict {
    :done(_) => :sent
    :outcome_unknown(e) => :unconfirmed(explain(e))
    :give_up(e, _) | :retry(e) | :busy(e) if not e.had_no_effect() => :unconfirmed(explain(e))
    :give_up(e, _) | :retry(e) => :refused(explain(e))
    :busy(e) if explain_refused_recipient(e) is some(why) => :refused(why)
    :busy(e) => :relay_down(explain(e))
  }
}
