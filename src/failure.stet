// Why a command stops. `main` gives each case its exit code.

// Each Text is the message for the user. There's none if it would be printed into an input.
pub type Failure = refused(Text) | bad_input(Text) | write_failed(Text) | stderr_is_input
