// Why a command stops early: the message that the user gets, and the exit code.

pub table Outcome | exit_code: u8 {
  refused         | 1
  bad_input       | 2
  output_lost     | 3
}

pub data Stop { outcome: Outcome, message: Text }

pub fn refused(reason: Str) -> Stop { Stop { outcome: :refused, message: "refused: {reason}" } }

pub fn bad_input(message: Str) -> Stop { Stop { outcome: :bad_input, message } }

pub fn output_lost(message: Str) -> Stop { Stop { outcome: :output_lost, message } }

// `file` is the one whose name the message starts with.
pub fn no_such_board(file: Str, name: Str, known: [Text]) -> Stop {
  choices = if known.is_empty() { "there are none" } else { "the boards are {known.join(", ")}" }
  bad_input("{file}: no board is named \"{name}\": {choices}")
}
