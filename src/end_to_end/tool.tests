// The tests in this folder run the real main on a simulated machine, with these helpers.
import server/scenarios {
  Checkpoint, CommandResult, HostProcess, mail_relay_address, run_command, start_command,
  write_file,
}
import ../main
import ../samples
import ./morning

// Runs `scene` on a machine that has the morning's log in log.csv, and the extensions in ext.csv.
pub fn with_tool(scene: fn()) {
  _ = mail_relay_address("smtp")  // This creates the relay.
  log = morning.log()
  scenarios.run(
    main.main,
    autostart: false,
    files: [("log.csv", log), ("ext.csv", samples.extensions_file)],
    scene,
  )
}

// The usual fake relay is steered by `set_peer("smtp", …)`.
pub type Relay = usual | at(Text)

// A command line for log.csv. An option that's none is left out.
pub data Command {
  extensions: Text = "ext.csv",
  orbits: Text = "701-702",
  from: Text = "pbx@example.com",
  relay: Relay? = none,
  sent: Text? = none,
  carry: Text? = none,
  flags: Text = "",
}

pub const previewing = Command { flags: "--dry-run" }
pub const sending = Command { relay: :usual, sent: "sent" }
pub const carrying = Command { ..sending, orbits: "701-703", carry: "carry", flags: "--no-tls" }

fn Command.line(self, more_flags: Str) -> Text {
  var line = "log.csv --extensions {@extensions} --orbits {@orbits} --from {@from}"
  match @relay {
    some(:usual) => line.add(" --relay {mail_relay_address("smtp")}")
    some(:at(address)) => line.add(" --relay {address}")
    none => {}
  }

  if @sent is some(file) { line.add(" --sent {file}") }
  if @carry is some(file) { line.add(" --carry {file}") }
  "{line} {@flags} {more_flags}"
}

pub fn Command.start(self, flags: Str = "") -> HostProcess { start_command(@line(flags)) }

pub fn Command.run(self, flags: Str = "") -> CommandResult { run_command(@line(flags)) }

// Writes the log, and runs the command on it.
pub fn Command.give(self, log: [u8], flags: Str = "") -> CommandResult {
  write_file("log.csv", log)
  @run(flags)
}

pub fn refusal(message: Str) -> CommandResult {
  CommandResult { exit_code: 2, stderr: "call-park-recall: {message}\n" }
}

// How many mails the usual relay has taken for Ann, and how many for Bo.
pub fn mail_counts() -> (Int, Int) {
  start = Checkpoint {}
  (
    start.outgoing_calls("MAIL ann@example.com").size,
    start.outgoing_calls("MAIL bo@example.com").size,
  )
}

pub fn mailed_bodies() -> List<Text> {
  Checkpoint {}.outgoing_calls("MAIL").map(sent => sent.body.replace("\r\n", "\n"))
}
