// The ways that a command can fail.
import io

pub table Cause | exit_code: u8 {
  refused       | 1
  file_error    | 2
}

// Each message is one line for the user.
pub data Failure { cause: Cause, messages: List<Text> }

pub fn refusal(take message: Text) -> Failure { Failure { cause: :refused, messages: [message] } }

// Runs every check, and if any refuse, fails with all their messages. A file error ends it at once.
pub fn check_each(count: Size, check: fn(Size) fails Failure) {
  var messages = List<Text>()
  for at in 0..count {
    check(at) catch failure {
      if failure.cause is not :refused { fail failure }
      messages.extend(failure.messages)
    }
  }

  if not messages.is_empty() { fail Failure { cause: :refused, messages } }
}

pub fn file_error(error: io.Error) -> Failure {
  Failure { cause: :file_error, messages: ["{error.unquoted()}"] }
}
