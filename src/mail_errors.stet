// Puts the mail library's errors in this command's words.
//
// The library gives the relay's code and the step only in an error's message. This is the one
// module that reads those messages, and it assumes that:
// - a refusal has its code and step in the first parentheses, as in "… (530 5.7.0 at recipients)".
// - any advice runs from ". The relay may want " to the parenthesis that ends the message.
// - a `:busy` error that says "(at data)", with no code, follows a 530 for the recipient. That's
//   when a pipelining relay refuses the recipient and then never answers DATA.
//
// The tests in end_to_end/relay_refusals.tests fail if one of those stops being so.
import error

// What a message says. `text` is the message less its advice, which names functions that this
// command doesn't offer.
data Reading { text: Text, has_530: Bool, recipient_code: Text? }

fn read(e: error.Error) -> Reading {
  message = e.operator_message()
  (facts, advice) = message.cut_text(". The relay may want ")
  text: Text = if advice is none { message } else { "{facts})" }

  details = message.cut('(').1 else ""
  (code, rest) = details.cut_text(" at recipients")
  recipient_code: Text? = if details.starts_with("at data)") {
    "530"
  } else if rest is not none {
    code
  } else {
    none
  }

  Reading { text, has_530: text.contains("(530 "), recipient_code }
}

pub fn explain(e: error.Error) -> Text {
  reading = read(e)
  with_advice(reading.text, wants_login: reading.has_530)
}

// The library blames the relay for any 530, even one that's about a single address. Returns the
// explanation if this `:busy` error came in answer to the recipient, and none if it's the relay's.
pub fn explain_refused_recipient(busy: error.Error) -> Text? {
  code = try read(busy).recipient_code
  with_advice("the mail was refused ({code} at recipients)", wants_login: code.cut(' ').0 == "530")
}

fn with_advice(text: Str, wants_login: Bool) -> Text {
  if not wants_login { return text }
  "{text}. This command doesn't sign in, so the relay has to accept its mail without a login"
}
