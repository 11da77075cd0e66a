import cli

// The ways that a run can fail, each with its message for the user.
pub type Failure = bad_input(Text) | write_failed(Text)

pub fn bad_file(file: cli.File, problem: Str) -> Failure { :bad_input("{file.text()}: {problem}") }
