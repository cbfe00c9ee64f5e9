// The ways that a command can fail.
import io

pub table Cause | exit_code: u8 {
  refused       | 1
  file_error    | 2
  lost_output   | 101
}

pub data Failure {
  cause: Cause,
  // Each is one line for the user.
  messages: List<Text>,
}

// Ends the messages with the tables that had been saved, if there are any.
pub fn Failure.after_saving(take self, names: [Text]) -> Failure {
  if not names.is_empty() { @messages.push(already_saved(names)) }
  self
}

pub fn already_saved(names: [Text]) -> Text {
  "already saved, so the tables may not agree: {names.join(", ")}"
}

pub fn refusal(take message: Text) -> Failure { Failure { cause: :refused, messages: [message] } }

// Runs every check, and if any refuse, fails with all their messages. A file error ends it at once.
pub fn check_each(count: Size, check: fn(Size) fails Failure) {
  var messages = List<Text>()
  for at in 0..count {
    check(at) catch failure {
      if failure.cause is not :refused { fail failure }
      messages.extend(failure.messages)
    }
  }

  if not messages.is_empty() { fail Failure { cause: :refused, messages } }
}

pub fn file_error(error: io.Error) -> Failure {
  Failure { cause: :file_error, messages: ["{error.unquoted()}"] }
}
