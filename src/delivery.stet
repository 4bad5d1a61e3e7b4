// Hands a notice to the office relay, unless it has gone out already.
import error
import io
import smtp
import server/mail
import ./notices { Notice }
import ./sent_file { Id, SentFile, Status }

pub data Post { relay: mail.Relay, sender: smtp.Address, resend_unconfirmed: Bool }

// A Text is the reason.
pub type Outcome =
  | sent
  | sent_earlier
  | refused(Text)      // This notice wasn't sent, but another might be.
  | relay_down(Text)   // It wasn't sent, and no other would be.
  | unconfirmed(Text)  // It may have been sent, in this run or an earlier one.

pub table should_send(status: Status, resend_unconfirmed: Bool) -> Bool {
  :unsent  | _    => true
  :sending | true => true
  _        | _    => false
}

// Fails if the sent file can't be written.
pub fn deliver(post: Post, notice: Notice, edit file: SentFile) -> Outcome {
  // A notice that has gone out, or may have, isn't mailed again unasked.
  claim before mail.try_send_smtp_if(_, id, _) {
    (old file).history.status(id) is :unsent
      or ((old file).history.status(id) is :sending and post.resend_unconfirmed)
  }

  claim mail.try_send_smtp_if.calls.size <= 1

  // That a notice has gone out, or may have, is never forgotten.
  claim every id: Id {
    if (old file).history.status(id) is not :unsent { file.history.status(id) is not :unsent }
  }

  id = notice.id()
  status = file.history.status(id)
  if not should_send(status, post.resend_unconfirmed) {
    return if status is :sent {
      :sent_earlier
    } else {
      :unconfirmed("an earlier run got no answer")
    }
  }

  // The mark is made at the last moment, so that few crashes or outages leave a notice in doubt.
  var is_marked = false, write_error: io.Error? = none
  verdict = mail.try_send_smtp_if(post.relay, id, notice.mail(post.sender), confirm: () => {
    file.record(id, :sending) catch e {
      write_error = e
      return false
    }

    is_marked = true
    true
  })

  if write_error is some(e) { fail e }

  outcome = outcome_of(verdict)
  match outcome {
    :sent => file.record(id, :sent)
    // A refusal says nothing about an earlier attempt, so an unconfirmed notice stays unconfirmed.
    :refused(_) | :relay_down(_) => if is_marked { file.record(id, status) }
    :sent_earlier | :unconfirmed(_) => {}
  }

  outcome
}

fn outcome_of(verdict: error.Verdict<Text>) -> Outcome {
  match verdict {
    :done(_) => :sent
    :outcome_unknown(e) => :unconfirmed(e.operator_message())
    :give_up(e, _) | :retry(e) | :busy(e) if not e.had_no_effect() =>
      :unconfirmed(e.operator_message())
    :give_up(e, _) | :retry(e) => :refused(e.operator_message())
    :busy(e) => :relay_down(e.operator_message())
  }
}
