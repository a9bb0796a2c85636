// Why the command has no answer to print. The exit codes of answers are in report.Verdict.
pub data Failure { exit_code: u8, message: Text }

pub const bad_input: u8 = 2
pub const broke_down: u8 = 5
