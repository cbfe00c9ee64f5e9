// The ways that a command can fail.
import io

pub table Cause | exit_code: u8 {
  refused       | 1
  file_error    | 2
}

// Each message is one line for the user.
pub data Failure { cause: Cause, messages: List<Text> }

pub fn refusal(take message: Text) -> Failure { Failure { cause: :refused, messages: [message] } }

pub fn file_error(error: io.Error) -> Failure {
  Failure { cause: :file_error, messages: ["{error.unquoted()}"] }
}
