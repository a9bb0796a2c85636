// Shares the branches among the workers. Each worker has a task that takes the next branch from the
// ledger, sees it through and records how it ended.
import backoff
import tasks
import ./ledger { Answer, Ledger, Outcome }
import ./protocol { Job }
import ./puzzle { Puzzle }
import ./search { Budget, Finding, Opening, is_in_branch }
import ./worker_process { Fault, WorkerProcess }

pub data Settings { workers: Int, budget: Budget, timeout: Duration, retries: Retries }
pub type Retries = Int where it >= 0

// The pause before a first retry, which doubles for each one after it.
const first_pause = 100ms
const longest_pause = 5s

shared port Branches = Ledger { has_next, start_next, is_beaten, record, answer }

// Woken when a fill is found, and when the last branch is taken.
const less_to_do = tasks.Notify.new()

// What all the tasks read.
data Work { puzzle: read Puzzle, job_line: Text, openings: [Opening], settings: Settings }

// Returns none if it was canceled first, or was left with no worker. Either way, all the workers
// are gone when it returns.
pub fn find_answer(puzzle: Puzzle, openings: [Opening], settings: Settings) -> Answer? {
  // Each worker is sent the puzzle and the whole budget, however many workers there are.
  claim before WorkerProcess.start(sent, _) {
    sent == protocol.line(Job { puzzle, budget: settings.budget })
  }

  // No fill is recorded, and so none can cancel a branch, unless it's a real one of that branch.
  claim before Branches.record(branch, outcome) {
    if outcome is :filled(fill) {
      branch < openings.size and is_in_branch(fill, puzzle, openings[branch])
    }
  }

  // The answer is the ledger's, and the ledger has every branch.
  claim last Ledger.answer returned answer and answer == result
  claim before Ledger.new(branch_count) { branch_count == openings.size }

  job_line = protocol.line(Job { puzzle, budget: settings.budget })
  work = Work { puzzle, job_line, openings, settings }
  with Branches = Ledger.new(openings.size) {
    tasks.each_index(min(settings.workers, openings.size), _ => work.keep_a_worker_busy())

    // If branches are left, all the workers were given up. They may have crowded each other out,
    // where one alone can run.
    work.keep_a_worker_busy()
    Branches.answer()
  }
}

fn Work.keep_a_worker_busy(self) {
  claim before Branches.record(branch, outcome) {
    last Work.see_through(_, _, seen) returned some(ended) and seen == branch and ended == outcome
  }

  // No branch is taken on with no worker to give it to.
  claim before Work.see_through(_, held, _) { held is not none }

  var worker: WorkerProcess? = none
  while not tasks.is_canceled() and Branches.has_next() {
    // This comes before taking a branch, so that asking for more workers than the machine can run
    // costs no branch its chance.
    if worker is none {
      worker = tasks.cancel_when(
        () => @start_with_retries(),
        () => {
          _ = less_to_do.wait_until(forever, () => not Branches.has_next())
        },
      )

      if worker is none { return }
    }

    branch = Branches.start_next() else break
    if not Branches.has_next() { less_to_do.wake_all() }
    outcome = tasks.cancel_when(
      () => @see_through(edit worker, branch),
      () => {
        _ = less_to_do.wait_until(forever, () => Branches.is_beaten(branch))
      },
    ) else break

    Branches.record(branch, outcome)
    if outcome is :filled(_) { less_to_do.wake_all() }
  }

  if worker.take() is some(process) { process.stop() }
}

// Returns none if the task is canceled, or runs out of retries.
fn Work.start_with_retries(self) -> WorkerProcess? {
  var retried = 0
  loop {
    return WorkerProcess.start(@job_line, @settings.timeout) catch fault {
      if tasks.is_canceled() { return none }
      if retried == @settings.retries {
        Log.line("gridfill: {fault}, and there are no retries left")
        return none
      }

      retried += 1
      if not pause_before(retried, "{fault}") { return none }
      continue
    }
  }
}

// Returns none if the task is canceled, so that a stopped worker is never counted as a failed one.
fn Work.see_through(self, edit worker: WorkerProcess?, branch: Size) -> Outcome? {
  claim Work.attempt.calls.size <= @settings.retries + 1
  claim if result is some(:out_of_retries) { Work.attempt.calls.size == @settings.retries + 1 }

  // Any other outcome is what a worker said of this branch's opening.
  claim if result is some(outcome) and outcome is not :out_of_retries {
    last WorkerProcess.search(_, opening) returned finding
      and opening == @openings[branch]
      and is_same(outcome, finding)
  }

  var retried = 0
  loop {
    return outcome_of(@attempt(edit worker, @openings[branch])) catch fault {
      if tasks.is_canceled() { return none }
      if retried == @settings.retries {
        Log.line("gridfill: branch {branch + 1}: {fault}, and there are no retries left")
        return :out_of_retries
      }

      // The cause may be a shortage that takes a while to pass. No other branch is taken meanwhile,
      // since it would only use up its own retries.
      retried += 1
      if not pause_before(retried, "branch {branch + 1}: {fault}") { return none }
      continue
    }
  }
}

// Logs the failure that calls for this retry, and waits. Returns false if the task is canceled.
fn pause_before(retry: Int, failure: LogLine) -> Bool {
  pause = backoff.delay_after(retry, first_pause, longest_pause)
  Log.line("gridfill: {failure}, retrying in {pause}")
  tasks.sleep(pause) is :woke
}

spec fn is_same(outcome: Outcome, finding: Finding) -> Bool {
  match finding {
    :filled(fill) => outcome == :filled(fill)
    :no_fill => outcome is :no_fill
    :over_budget => outcome is :over_budget
  }
}

fn outcome_of(take finding: Finding) -> Outcome {
  match finding {
    :filled(fill) => :filled(fill)
    :no_fill => :no_fill
    :over_budget => :over_budget
  }
}

// Starts a worker if there's none, and leaves none if it fails.
fn Work.attempt(self, edit worker: WorkerProcess?, opening: Opening) -> Finding {
  var process = worker.take() else WorkerProcess.start(@job_line, @settings.timeout)
  finding = @checked(opening, process.search(opening)) catch fault {
    process.stop()
    fail fault
  }

  worker = process
  finding
}

// A fill cancels other branches and may be printed, so it isn't taken on trust.
fn Work.checked(self, opening: Opening, take finding: Finding) -> Finding {
  claim fails == (old finding is :filled(fill) and not is_in_branch(fill, @puzzle, opening))
  claim if succeeds { result == old finding }

  if finding is :filled(fill) and (@puzzle.draw(fill) is none or fill[..opening.size] != opening) {
    fail Fault.bad_reply
  }

  finding
}
