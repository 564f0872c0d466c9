// The ways in which a run can end.

pub table Exit | code: u8 {
  done         | 0
  contradicted | 1
  bad_input    | 2
  unsettled    | 3
  write_failed | 4
}

// Ends the run with a message on standard error.
pub data Failure { exit: Exit, message: Text }

pub fn bad_input(message: Str) -> Failure { Failure { exit: :bad_input, message } }
