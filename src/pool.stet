// Shares the branches among the workers. Each worker has a task that takes the next branch from the
// ledger, and either records how it ended or puts it back to be retried.
import backoff
import tasks
import ./ledger { Answer, Ledger, Outcome, Turn }
import ./protocol { Job }
import ./puzzle { Puzzle }
import ./search { Budget, Finding, Opening, is_in_branch }
import ./worker_process { Fault, WorkerProcess }

pub data Settings { workers: Int, budget: Budget, timeout: Duration, retries: Retries }
pub type Retries = Int where it >= 0

// The pause before a first retry, which doubles for each one after it.
const first_pause = 100ms
const longest_pause = 5s

shared port Branches = Ledger {
  has_next,
  start_next,
  put_back,
  is_beaten,
  record,
  has_answer,
  answer,
}

// Woken when a fill is found, and when there's an answer.
const less_to_do = tasks.Notify.new()

// What all the tasks read.
data Work { puzzle: read Puzzle, job_line: Text, openings: [Opening], settings: Settings }

// Returns none if it was canceled first, or was left with no worker. Either way, all the workers
// are gone when it returns.
pub fn find_answer(puzzle: Puzzle, openings: [Opening], settings: Settings) -> Answer? {
  // Each worker is sent the puzzle and the whole budget, however many workers there are.
  claim before WorkerProcess.start(sent, _) {
    sent == protocol.line(Job { puzzle, budget: settings.budget })
  }

  // No fill is recorded, and so none can cancel a branch, unless it's a real one of that branch.
  claim before Branches.record(branch, outcome) {
    if outcome is :searched(:filled(fill, _)) {
      branch < openings.size and is_in_branch(fill, puzzle, openings[branch])
    }
  }

  // A worker counts as alone only if it's the only one, or all the other tasks have ended.
  claim before Work.keep_a_worker_busy(_, is_alone) {
    not is_alone or min(settings.workers, openings.size) == 1 or Work.share_out returned _
  }

  // A branch is given up with retries left only when all the tasks have ended.
  claim before give_up_on_retries() { Work.share_out returned _ }

  // The answer is the ledger's, and the ledger has every branch.
  claim last Ledger.answer returned answer and answer == result
  claim before Ledger.new(branch_count, budget) {
    branch_count == openings.size and budget == settings.budget
  }

  job_line = protocol.line(Job { puzzle, budget: settings.budget })
  work = Work { puzzle, job_line, openings, settings }
  with Branches = Ledger.new(openings.size, settings.budget) {
    work.share_out(min(settings.workers, openings.size))

    // If branches are left, all the workers were given up. They may have crowded each other out,
    // where one alone can run.
    work.keep_a_worker_busy(is_alone: true)
    give_up_on_retries()
    Branches.answer()
  }
}

// Returns when every task has ended, and its worker is gone.
fn Work.share_out(self, workers: Int) {
  tasks.each_index(workers, _ => @keep_a_worker_busy(is_alone: workers == 1))
}

// With no worker left, the branches that are waiting for a retry will never get it.
fn give_up_on_retries() {
  claim before Branches.record(branch, outcome) {
    outcome is :out_of_retries
      and last Branches.start_next returned some(given)
      and given.branch == branch
      and given.failures > 0
  }

  while not tasks.is_canceled() and Branches.start_next() is some(turn) and turn.failures > 0 {
    Log.line("gridfill: branch {turn.branch + 1}: there's no worker left to retry it")
    Branches.record(turn.branch, :out_of_retries)
  }
}

// `is_alone` says that no other task has a worker, or ever will while this one runs.
fn Work.keep_a_worker_busy(self, is_alone: Bool) {
  claim before Branches.record(branch, outcome) {
    last Work.see_through(_, _, seen, _) returned some(ended)
      and seen.branch == branch
      and ended == outcome
  }

  // No branch is taken on with no worker to give it to, and each comes with the ledger's count.
  claim before Work.see_through(_, held, turn, alone) {
    held is not none
      and alone == is_alone
      and last Branches.start_next returned some(given)
      and given == turn
  }

  var worker: WorkerProcess? = none
  while not tasks.is_canceled() {
    // This comes before taking a branch, so that a worker that the machine can't run costs no
    // branch its chance.
    if worker is none {
      if not Branches.has_next() { return }
      worker = tasks.cancel_when(() => @start_with_retries(), wait_for_answer)
      if worker is none { return }
    }

    turn = Branches.start_next() else {
      if worker.take() is some(process) { worker = stand_by(process) }
      continue
    }

    outcome = tasks.cancel_when(
      () => @see_through(edit worker, turn, is_alone),
      () => {
        _ = less_to_do.wait_until(forever, () => Branches.is_beaten(turn.branch))
      },
    ) else continue

    Branches.record(turn.branch, outcome)
    if outcome is :searched(:filled(_, _)) or Branches.has_answer() { less_to_do.wake_all() }
  }

  if worker.take() is some(process) { process.stop() }
}

fn wait_for_answer() {
  _ = less_to_do.wait_until(forever, () => Branches.has_answer())
}

// Keeps an idle worker until a branch is put back. It looks for one only after a heartbeat, so a
// worker that has died or frozen meanwhile costs that branch nothing. Stops the worker and returns
// none if it fails, the task is canceled or there's an answer.
fn stand_by(take process: WorkerProcess) -> WorkerProcess? {
  is_needed = tasks.cancel_when(() => {
    while not Branches.has_next() {
      process.await_heartbeat() catch fault {
        if not tasks.is_canceled() { Log.line("gridfill: {fault} while it had no branch") }
        return false
      }
    }

    true
  }, wait_for_answer)

  if is_needed { return process }
  process.stop()
  none
}

// Returns none if the task is canceled, or runs out of retries.
fn Work.start_with_retries(self) -> WorkerProcess? {
  var retried = 0
  loop {
    return WorkerProcess.start(@job_line, @settings.timeout) catch fault {
      if tasks.is_canceled() { return none }
      if retried == @settings.retries {
        Log.line("gridfill: {fault}, and there are no retries left")
        return none
      }

      retried += 1
      if not pause_before(retried, "{fault}") { return none }
      continue
    }
  }
}

// Returns none if the branch is put back to be retried, or if the task is canceled, so that a
// stopped worker is never counted as a failed one.
fn Work.see_through(self, edit worker: WorkerProcess?, turn: Turn, is_alone: Bool) -> Outcome? {
  require turn.failures <= @settings.retries
  claim turn.failures + Work.attempt.calls.size <= @settings.retries + 1
  claim if result is some(:out_of_retries) {
    turn.failures + Work.attempt.calls.size == @settings.retries + 1
  }

  // The count follows the branch, which is put back only with a retry left.
  claim Branches.put_back.calls.size <= 1
  claim before Branches.put_back(left) {
    left.branch == turn.branch
      and left.failures == turn.failures + Work.attempt.calls.size
      and left.failures <= @settings.retries
  }

  // Unless the worker is alone, each attempt that's counted is a worker's search of this branch.
  claim before WorkerProcess.search(_, opening) { opening == @openings[turn.branch] }
  claim if not is_alone and old worker is not none {
    WorkerProcess.search.calls.size == Work.attempt.calls.size
  }

  // Any other outcome is what a worker said of this branch's opening.
  claim if result is some(:searched(found)) {
    last WorkerProcess.search(_, opening) returned finding
      and opening == @openings[turn.branch]
      and finding == found
  }

  branch = turn.branch
  var failures = turn.failures
  loop {
    return Outcome.searched(@attempt(edit worker, @openings[branch])) catch fault {
      if tasks.is_canceled() { return none }
      if failures == @settings.retries {
        Log.line("gridfill: branch {branch + 1}: {fault}, and there are no retries left")
        return :out_of_retries
      }

      // The cause may be a shortage that takes a while to pass. This task takes no other branch
      // meanwhile, since it would only use up its own retries.
      failures += 1
      if not pause_before(failures, "branch {branch + 1}: {fault}") { return none }
      if is_alone { continue }

      // The replacement may never start, so the retry goes to whichever worker is free first.
      Branches.put_back(Turn { branch, failures })
      return none
    }
  }
}

// Logs the failure that calls for this retry, and waits. Returns false if the task is canceled.
fn pause_before(retry: Int, failure: LogLine) -> Bool {
  pause = backoff.delay_after(retry, first_pause, longest_pause)
  Log.line("gridfill: {failure}, retrying in {pause}")
  tasks.sleep(pause) is :woke
}

// Starts a worker if there's none, and leaves none if it fails.
fn Work.attempt(self, edit worker: WorkerProcess?, opening: Opening) -> Finding {
  var process = worker.take() else WorkerProcess.start(@job_line, @settings.timeout)
  finding = @checked(opening, process.search(opening)) catch fault {
    process.stop()
    fail fault
  }

  worker = process
  finding
}

// A fill cancels other branches and may be printed, so it isn't taken on trust. Nor is a count of
// words that the budget rules out.
fn Work.checked(self, opening: Opening, take finding: Finding) -> Finding {
  claim fails
    == ((old finding).placed(@settings.budget) > @settings.budget
      or (old finding is :filled(fill, _) and not is_in_branch(fill, @puzzle, opening)))
  claim if succeeds { result == old finding }

  if finding.placed(@settings.budget) > @settings.budget { fail Fault.bad_reply }
  if finding is :filled(fill, _)
      and (@puzzle.draw(fill) is none or fill[..opening.size] != opening) {
    fail Fault.bad_reply
  }

  finding
}
