// Shares the branches among the workers. Each worker has a task that takes the next branch from the
// ledger, sees it through and records how it ended.
import backoff
import tasks
import ./ledger { Answer, Ledger, Outcome }
import ./protocol { Job }
import ./puzzle { Puzzle }
import ./search { Budget, Finding, Opening, is_in_branch }
import ./worker_process { Fault, WorkerProcess }

pub data Settings { workers: Int, budget: Budget, timeout: Duration, retries: Retries }
pub type Retries = Int where it >= 0

// The pause before a branch's first retry, which doubles for each one after it.
const first_pause = 100ms
const longest_pause = 5s

shared port Branches = Ledger { start_next, is_beaten, record, answer }
const fill_found = tasks.Notify.new()

// What all the tasks read.
data Work { puzzle: read Puzzle, job_line: Text, openings: [Opening], settings: Settings }

// Returns none if it was canceled first, or no worker could be started. Either way, all the workers
// are gone when it returns.
pub fn find_answer(puzzle: Puzzle, openings: [Opening], settings: Settings) -> Answer? {
  // Each worker is sent the puzzle and the whole budget, however many workers there are.
  claim before WorkerProcess.search(_, sent, _) {
    sent == protocol.line(Job { puzzle, budget: settings.budget })
  }

  // No fill is recorded, and so none can cancel a branch, unless it's a real one of that branch.
  claim before Branches.record(branch, outcome) {
    if outcome is :filled(fill) {
      branch < openings.size and is_in_branch(fill, puzzle, openings[branch])
    }
  }

  job_line = protocol.line(Job { puzzle, budget: settings.budget })
  work = Work { puzzle, job_line, openings, settings }
  with Branches = Ledger.new(openings.size) {
    tasks.each_index(min(settings.workers, openings.size), _ => work.keep_a_worker_busy())
    Branches.answer()
  }
}

fn Work.keep_a_worker_busy(self) {
  claim before Branches.record(branch, outcome) {
    last Work.see_through(_, _, seen) returned some(ended) and seen == branch and ended == outcome
  }

  // No branch is taken on with no worker to give it to.
  claim before Work.see_through(_, held, _) { held is not none }

  // This comes before taking a branch, so that asking for more workers than the machine allows
  // costs no branch its chance.
  var worker: WorkerProcess? = WorkerProcess.start(@settings.timeout) catch fault {
    if not tasks.is_canceled() { Log.line("gridfill: {fault}") }
    return
  }

  while not tasks.is_canceled() and Branches.start_next() is some(branch) {
    outcome = tasks.cancel_when(
      () => @see_through(edit worker, branch),
      () => {
        _ = fill_found.wait_until(forever, () => Branches.is_beaten(branch))
      },
    ) else break

    Branches.record(branch, outcome)
    if outcome is :filled(_) { fill_found.wake_all() }
  }

  if worker.take() is some(process) { process.stop() }
}

// Returns none if the task is canceled, so that a stopped worker is never counted as a failed one.
fn Work.see_through(self, edit worker: WorkerProcess?, branch: Size) -> Outcome? {
  claim Work.attempt.calls.size <= @settings.retries + 1
  claim if result is some(:out_of_retries) { Work.attempt.calls.size == @settings.retries + 1 }

  // Any other outcome is what a worker said of this branch's opening.
  claim if result is some(outcome) and outcome is not :out_of_retries {
    last WorkerProcess.search(_, _, opening) returned finding
      and opening == @openings[branch]
      and is_same(outcome, finding)
  }

  var retried = 0
  loop {
    return outcome_of(@attempt(edit worker, @openings[branch])) catch fault {
      if tasks.is_canceled() { return none }
      if retried == @settings.retries {
        Log.line("gridfill: branch {branch + 1}: {fault}, and there are no retries left")
        return :out_of_retries
      }

      // The cause may be a shortage that takes a while to pass. No other branch is taken meanwhile,
      // since it would only use up its own retries.
      retried += 1
      pause = backoff.delay_after(retried, first_pause, longest_pause)
      Log.line("gridfill: branch {branch + 1}: {fault}, retrying in {pause}")
      if tasks.sleep(pause) is not :woke { return none }
      continue
    }
  }
}

spec fn is_same(outcome: Outcome, finding: Finding) -> Bool {
  match finding {
    :filled(fill) => outcome == :filled(fill)
    :no_fill => outcome is :no_fill
    :over_budget => outcome is :over_budget
  }
}

fn outcome_of(take finding: Finding) -> Outcome {
  match finding {
    :filled(fill) => :filled(fill)
    :no_fill => :no_fill
    :over_budget => :over_budget
  }
}

// Starts a worker if there's none, and leaves none if it fails.
fn Work.attempt(self, edit worker: WorkerProcess?, opening: Opening) -> Finding {
  var process = worker.take() else WorkerProcess.start(@settings.timeout)
  finding = @checked(opening, process.search(@job_line, opening)) catch fault {
    process.stop()
    fail fault
  }

  worker = process
  finding
}

// A fill cancels other branches and may be printed, so it isn't taken on trust.
fn Work.checked(self, opening: Opening, take finding: Finding) -> Finding {
  claim fails == (old finding is :filled(fill) and not is_in_branch(fill, @puzzle, opening))
  claim if succeeds { result == old finding }

  if finding is :filled(fill) and (@puzzle.draw(fill) is none or fill[..opening.size] != opening) {
    fail Fault.bad_reply
  }

  finding
}
