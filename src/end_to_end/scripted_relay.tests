// A relay whose every reply is chosen by the test. The usual fake can only refuse a recipient.
import server/scenarios { CommandResult, read_file }
import ./tool { Command, sending }

// The steps of a conversation with the relay, and its reply to each when all is well.
pub table Step | reply: Str {
  greeting     | "220 relay.test"
  hello        | "250 hello"
  tls          | "220 go on"
  sender       | "250 sender"
  recipients   | "250 recipient"
  data         | "354 go on"
  end_of_data  | "250 queued"
}

// The relay's side of one connection. It accepts each step before the `last`, gives that one the
// `reply`, and hangs up. Its hello names the extension that it `offers`.
pub data Script { last: Step, reply: Text, offers: Text? = none }

pub const takes_mail = Script { last: :end_of_data, reply: Step.end_of_data.reply }

// Runs the sending command against a relay that plays one script for each connection, and then
// stops listening. The relay can't speak TLS, so that's only asked for if a script refuses it.
pub fn send_through(scripts: [Script], flags: Str = "") -> CommandResult {
  tls_flag = if scripts.any(script => script.last is :tls) { "" } else { "--no-tls" }
  scenarios.listen_at("relay", 2525)
  process = Command { ..sending, relay: :at("127.0.0.1:2525") }.start("{tls_flag} {flags}")
  for index, script in scripts {
    if index > 0 { scenarios.listen_at("relay", 2525) }
    play(script)
  }

  scenarios.close("relay")

  exit_code = process.wait_for_exit(1m) else panic("it ends")
  CommandResult { exit_code, stdout: process.stdout(), stderr: process.stderr() }
}

fn play(script: Script) {
  for step in Step.all[..Int(script.last)] {
    match step {
      :hello if script.offers is some(extension) => say("250-hello\r\n250 {extension}")
      :tls => {}
      else => say(step.reply)
    }
  }

  // A refusal this late finds the notice already marked as `sending`.
  if script.last is :end_of_data and script != takes_mail {
    expect (read_file("sent") else "").lines().last() is some(line) and line.starts_with("sending ")
  }

  say(script.reply)

  // An EHLO that's refused for good is followed by a HELO.
  if script.last is :hello and script.reply.starts_with("5") { say(script.reply) }
}

fn say(reply: Str) { _ = scenarios.write("relay", "{reply}\r\n", 2s) }
