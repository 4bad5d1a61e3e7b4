// Gives each notice its turn with the relay, or shows what that would send.
import io
import smtp
import server/mail
import ./delivery { Post }
import ./notices { Notice }
import ./output { Failure, print, warn }
import ./sent_file { History, Id, SentFile }

// Prints the mails that `send_all` would offer to the relay.
pub fn preview_all(
  all: [Notice],
  sender: smtp.Address,
  history: History,
  resend_unconfirmed: Bool,
) {
  due = all.filter(notice => delivery.should_send(history.status(notice.id()), resend_unconfirmed))
  for notice in due { print("\n{notices.preview(notice.mail(sender))}") }
  print("\nDry run: {due.size} of {count_text(all)} would be sent.\n")
}

// Whether the relay has accepted each notice, just now or in the runs that `history` records.
pub spec fn are_accepted(all: [Notice], history: History) -> Bool {
  every notice in all {
    history.status(notice.id()) is :sent or delivery.was_accepted(notice.id())
  }
}

// Returns true if the relay has accepted every notice, in this run or an earlier one.
pub fn send_all(all: [Notice], post: Post, edit file: SentFile) -> Bool {
  // Each notice has one turn, in order. Only a relay that can't be used, or a failed write, leaves
  // any without one.
  claim before delivery.deliver(_, notice, _) { all.get(delivery.deliver.calls.size) == notice }
  claim if succeeds {
    delivery.deliver.calls.size == all.size or delivery.deliver returned :relay_down(_)
  }

  claim if fails { io.write_stdout failed _ or delivery.deliver failed _ }

  // The answer is true only if all are accepted, and false only if one's turn went wrong.
  claim if succeeds and result { are_accepted(all, (old file).history) }
  claim if succeeds and not result {
    any delivery.deliver returned outcome { outcome is not :sent | :sent_earlier }
  }

  // A notice that the relay has accepted is never offered to it again.
  claim before mail.try_send_smtp_if(_, id, _) {
    delivery.is_due((old file).history.status(id), post.resend_unconfirmed)
      and not delivery.was_accepted(id)
  }

  // Nothing else comes to count as sent.
  claim if succeeds {
    every id: Id {
      (file.history.status(id) is :sent)
        == ((old file).history.status(id) is :sent or delivery.was_accepted(id))
    }
  }

  claim never fails :bad_input(_)

  var sent = 0, sent_earlier = 0, is_in_doubt = false
  print("\n")
  for at, notice in all {
    invariant delivery.deliver.calls.size == at and sent + sent_earlier <= at
    invariant every id: Id {
      (file.history.status(id) is :sent)
        == ((old file).history.status(id) is :sent or delivery.was_accepted(id))
    }

    invariant every id: Id {
      (old file).history.status(id) is :unsent or file.history.status(id) is not :unsent
    }

    invariant if sent + sent_earlier == at { are_accepted(all[..at], (old file).history) }
    invariant sent + sent_earlier == at
      or any delivery.deliver returned outcome { outcome is not :sent | :sent_earlier }

    outcome = delivery.deliver(post, notice, edit file) catch e {
      fail Failure.write_failed("stopped at {notice.label()}: {e.unquoted()}")
    }

    match outcome {
      :sent => {
        sent += 1
        print("Sent {notice.label()}\n")
      }
      :sent_earlier => sent_earlier += 1
      :refused(why) => warn("couldn't send {notice.label()}: {why}")
      :unconfirmed(why) => {
        is_in_doubt = true
        warn("the relay didn't confirm {notice.label()}: {why}")
      }
      :relay_down(why) => {
        warn("stopped, because the relay can't be used: {why}")
        break
      }
    }
  }

  if is_in_doubt {
    warn("to mail unconfirmed notices again, add --resend-unconfirmed")
  }

  print(totals_text(all, sent, sent_earlier))
  sent + sent_earlier == all.size
}

fn totals_text(all: [Notice], sent: Int, sent_earlier: Int) -> Text {
  earlier = if sent_earlier > 0 { ", and {sent_earlier} sent earlier" } else { "" }
  "{sent} of {count_text(all)} sent{earlier}.\n"
}

fn count_text(all: [Notice]) -> Text { all.size.with_noun("notice", "notices") }
