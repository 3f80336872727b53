// Why a run failed. A Text is the message for the user.
pub type Failure =
  | bad_input(Text)
  | wrong_length(Text)  // The header is valid, but the input is shorter or longer than it says.
  | changed
  | lost_output(Text)
