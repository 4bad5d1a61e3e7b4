// What the command tells its user, and the ways that it can stop.
import io

pub const program = "call-park-recall"

// The ways that a run can stop. Each one holds the message for the user.
pub type Failure = bad_input(Text) | write_failed(Text)

pub fn print(text: Str) {
  claim never fails :bad_input(_)

  io.write_stdout(text) catch e { fail Failure.write_failed("the output is incomplete: {e}") }
}

pub fn warn(message: Str) { io.print_error("{program}: {message}") }
