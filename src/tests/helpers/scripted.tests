// What the tests with scripted workers have in common. The workers are in actors.tests.
import server/scenarios { CommandResult, process_with_pid, run_command }
import ./actors { Part, Stage }

pub type Workers = Int where 1 <= it <= 5
pub type FewRetries = Int where 0 <= it <= 2

// What the command prints if this branch's fill wins.
pub fn printed(branch: Size, verdict: Str) -> Text {
  "{branch.zero_pad(2)}\n\n1-Across {branch.zero_pad(2)}\n\n{verdict}\n"
}

pub fn timed_run(options: Str) -> (CommandResult, Duration) {
  start = Clock.monotonic()
  result = run_command("grid words {options}")
  (result, Clock.monotonic() - start)
}

pub fn is_being_searched(branch: Size) -> Bool {
  Stage.attempts_at(branch).any(attempt => process_with_pid(attempt.pid).exit_code() is none)
}

// Works out from SPEC.md which branch wins, and the exit code, if one worker stays healthy.
pub fn expected_answer(parts: [Part], retries: Int) -> (Size?, Int) {
  var is_in_doubt = false
  for branch, part in parts {
    if part.mishaps.size > retries or part.ending is :over_budget {
      is_in_doubt = true
    } else if part.ending is :filled {
      return (branch, if is_in_doubt { 3 } else { 0 })
    }
  }

  (none, if is_in_doubt { 4 } else { 1 })
}
