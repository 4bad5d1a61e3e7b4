// Hands one notice to the office relay.
import error
import smtp
import server/mail
import ./notices { Notice }

// Each case but `sent` holds the reason.
pub type Outcome =
  | sent
  | refused(Text)      // This notice wasn't sent, but another might be.
  | relay_down(Text)   // It wasn't sent, and no other would be.
  | unconfirmed(Text)  // The relay may have it.

pub fn deliver(relay: mail.Relay, sender: smtp.Address, notice: Notice) -> Outcome {
  match mail.try_send_smtp(relay, notice.id(), notice.mail(sender)) {
    :done(_) => :sent
    :outcome_unknown(e) => :unconfirmed(reason(e))
    :give_up(e, _) | :retry(e) | :busy(e) if not e.had_no_effect() => :unconfirmed(reason(e))
    :give_up(e, _) | :retry(e) => :refused(reason(e))
    :busy(e) => :relay_down(reason(e))
  }
}

fn reason(e: error.Error) -> Text { e.operator_message() }
