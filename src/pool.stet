// Shares the branches among the workers. In a team, each worker has a task that takes the next
// branch from the ledger, and either records how it ended or puts it back for any of them to retry.
// A lone worker has nobody to leave a branch to, so it retries its own.
import backoff
import tasks
import ./ledger { Answer, Ledger, Outcome, Turn }
import ./protocol { Job }
import ./puzzle { Puzzle }
import ./search { Budget, Finding, Opening, is_in_branch }
import ./worker_process { Fault, WorkerProcess }

pub data Settings { workers: Int, budget: Budget, timeout: Duration, retries: Retries }
pub type Retries = Int where it >= 0

// The pause before a first retry, which doubles for each one after it.
const first_pause = 100ms
const longest_pause = 5s

shared port Branches = Ledger {
  has_next,
  start_next,
  put_back,
  is_beaten,
  record,
  has_answer,
  answer,
}

// Woken when a fill is found, and when there's an answer.
const less_to_do = tasks.Notify.new()

// What all the tasks read.
data Work { puzzle: read Puzzle, job_line: Text, openings: [Opening], settings: Settings }

// Returns none if it was canceled first, or was left with no worker. Either way, all the workers
// are gone when it returns.
pub fn find_answer(puzzle: Puzzle, openings: [Opening], settings: Settings) -> Answer? {
  // Each worker is sent the puzzle and the whole budget, however many workers there are.
  claim before WorkerProcess.start(sent, _) {
    sent == protocol.line(Job { puzzle, budget: settings.budget })
  }

  // No fill is recorded, and so none can cancel a branch, unless it's a real one of that branch.
  claim before Branches.record(branch, outcome) {
    if outcome is :searched(:filled(fill, _)) {
      branch < openings.size and is_in_branch(fill, puzzle, openings[branch])
    }
  }

  // A worker counts as alone only if it's the only one, or the team's tasks have all ended.
  claim before Work.search_alone(_) {
    min(settings.workers, openings.size) == 1 or Work.search_as_team returned _
  }

  // A branch is given up with retries left only when all the tasks have ended.
  claim before give_up_on_retries() {
    (min(settings.workers, openings.size) == 1 or Work.search_as_team returned _)
      and Work.search_alone returned _
  }

  // The answer is the ledger's, and the ledger has every branch.
  claim last Ledger.answer returned answer and answer == result
  claim before Ledger.new(branch_count, budget) {
    branch_count == openings.size and budget == settings.budget
  }

  job_line = protocol.line(Job { puzzle, budget: settings.budget })
  work = Work { puzzle, job_line, openings, settings }
  workers = min(settings.workers, openings.size)
  with Branches = Ledger.new(openings.size, settings.budget) {
    if workers == 1 { work.search_alone() } else { work.search_as_team(workers) }

    // If branches are left, all the workers were given up. They may have crowded each other out,
    // where one alone can run.
    work.search_alone()
    give_up_on_retries()
    Branches.answer()
  }
}

// With no worker left, the branches that are waiting for a retry will never get it.
fn give_up_on_retries() {
  claim before Branches.record(branch, outcome) {
    outcome is :out_of_retries
      and last Branches.start_next returned some(given)
      and given.branch == branch
      and given.failures > 0
  }

  while not tasks.is_canceled() and Branches.start_next() is some(turn) and turn.failures > 0 {
    Log.line("gridfill: branch {turn.branch + 1}: there's no worker left to retry it")
    Branches.record(turn.branch, :out_of_retries)
  }
}

// Returns when every task has ended, and its worker is gone.
fn Work.search_as_team(self, workers: Int) { tasks.each_index(workers, _ => @keep_a_worker_busy()) }

// One of a team's tasks.
fn Work.keep_a_worker_busy(self) {
  claim before Branches.record(branch, outcome) {
    last Work.search_or_put_back(_, _, seen) returned some(ended)
      and seen.branch == branch
      and ended == outcome
  }

  // No branch is taken on with no worker to give it to, and each comes with the ledger's count.
  claim before Work.search_or_put_back(_, held, turn) {
    held is not none and last Branches.start_next returned some(given) and given == turn
  }

  var worker: WorkerProcess? = none
  while not tasks.is_canceled() {
    // This comes before taking a branch, so that a worker that the machine can't run costs no
    // branch its chance.
    if worker is none {
      if not Branches.has_next() { return }
      worker = tasks.cancel_when(() => @start_with_retries(), wait_for_answer)
      if worker is none { return }
    }

    turn = Branches.start_next() else {
      if worker.take() is some(process) { worker = stand_by(process) }
      continue
    }

    outcome = tasks.cancel_when(
      () => @search_or_put_back(edit worker, turn),
      () => wait_until_beaten(turn.branch),
    ) else continue

    Branches.record(turn.branch, outcome)
    if outcome is :searched(:filled(_, _)) or Branches.has_answer() { less_to_do.wake_all() }
  }

  if worker.take() is some(process) { process.stop() }
}

// Makes one attempt at the branch. Returns none if it's put back to be retried, or if the task is
// canceled.
fn Work.search_or_put_back(self, edit worker: WorkerProcess?, turn: Turn) -> Outcome? {
  require turn.failures <= @settings.retries, worker is not none

  // The attempt that's counted is a worker's search of this branch.
  claim WorkerProcess.search.calls.size == 1
  claim before WorkerProcess.search(_, opening) { opening == @openings[turn.branch] }
  claim if result is some(:out_of_retries) { turn.failures == @settings.retries }
  claim if result is some(:searched(found)) {
    last WorkerProcess.search returned finding and finding == found
  }

  // The count follows the branch, which is put back only with a retry left.
  claim Branches.put_back.calls.size <= 1
  claim before Branches.put_back(left) {
    left.branch == turn.branch
      and left.failures == turn.failures + 1
      and left.failures <= @settings.retries
  }

  Outcome.searched(@attempt(edit worker, @openings[turn.branch])) catch fault {
    // This task takes no other branch during the pause. The cause may be a shortage that takes a
    // while to pass, and that branch would only use up its own retries.
    match @after_failure(turn.failures, "branch {turn.branch + 1}: {fault}") {
      :canceled => return none
      :give_up => return :out_of_retries
      :retry => {
        // The replacement may never start, so the retry goes to whichever worker is free first.
        Branches.put_back(Turn { branch: turn.branch, failures: turn.failures + 1 })
        return none
      }
    }
  }
}

fn wait_until_beaten(branch: Size) {
  _ = less_to_do.wait_until(forever, () => Branches.is_beaten(branch))
}

fn wait_for_answer() {
  _ = less_to_do.wait_until(forever, () => Branches.has_answer())
}

// Keeps an idle worker until a branch is put back. It looks for one only after a heartbeat, so a
// worker that has died or frozen meanwhile costs that branch nothing. Stops the worker and returns
// none if it fails, the task is canceled or there's an answer.
fn stand_by(take process: WorkerProcess) -> WorkerProcess? {
  is_needed = tasks.cancel_when(() => {
    while not Branches.has_next() {
      process.await_heartbeat() catch fault {
        if not tasks.is_canceled() { Log.line("gridfill: {fault} while it had no branch") }
        return false
      }
    }

    true
  }, wait_for_answer)

  if is_needed { return process }
  process.stop()
  none
}

// Searches the branches that are left, while no other task has a worker. So no fill can beat the
// branch in hand, and there's nothing to stand by for.
fn Work.search_alone(self) {
  claim before Branches.record(branch, outcome) {
    last Work.search_with_retries(_, _, seen) returned some(ended)
      and seen.branch == branch
      and ended == outcome
  }

  // No branch is taken on with no worker to give it to, and each comes with the ledger's count.
  claim before Work.search_with_retries(_, held, turn) {
    held is not none and last Branches.start_next returned some(given) and given == turn
  }

  var worker: WorkerProcess? = none
  while not tasks.is_canceled() and Branches.has_next() {
    if worker is none { worker = @start_with_retries() else return }
    turn = Branches.start_next() else panic("no other task takes a branch")
    outcome = @search_with_retries(edit worker, turn) else break
    Branches.record(turn.branch, outcome)
  }

  if worker.take() is some(process) { process.stop() }
}

// Keeps the branch until it ends, so a replacement that can't be started costs it a retry too.
// Returns none if the task is canceled.
fn Work.search_with_retries(self, edit worker: WorkerProcess?, turn: Turn) -> Outcome? {
  require turn.failures <= @settings.retries
  claim turn.failures + Work.replace_and_attempt.calls.size <= @settings.retries + 1
  claim if result is some(:out_of_retries) {
    turn.failures + Work.replace_and_attempt.calls.size == @settings.retries + 1
  }

  claim Branches.put_back never called

  // Any other outcome is what a worker said of this branch's opening.
  claim before WorkerProcess.search(_, opening) { opening == @openings[turn.branch] }
  claim if result is some(:searched(found)) {
    last WorkerProcess.search returned finding and finding == found
  }

  var failures = turn.failures
  loop {
    return Outcome.searched(@replace_and_attempt(edit worker, @openings[turn.branch])) catch fault {
      match @after_failure(failures, "branch {turn.branch + 1}: {fault}") {
        :canceled => return none
        :give_up => return :out_of_retries
        :retry => failures += 1
      }

      continue
    }
  }
}

// An attempt that begins by starting a worker, if the last one was lost.
fn Work.replace_and_attempt(self, edit worker: WorkerProcess?, opening: Opening) -> Finding {
  if worker is none { worker = WorkerProcess.start(@job_line, @settings.timeout) }
  @attempt(edit worker, opening)
}

// Returns none if the task is canceled, or runs out of retries.
fn Work.start_with_retries(self) -> WorkerProcess? {
  var failures = 0
  loop {
    return WorkerProcess.start(@job_line, @settings.timeout) catch fault {
      if @after_failure(failures, "{fault}") is not :retry { return none }
      failures += 1
      continue
    }
  }
}

type Next = retry | give_up | canceled

// The one rule for retrying, whether it's a start or a branch. It logs the failure, and pauses if
// there's to be a retry. A worker that was stopped because the task is canceled hasn't failed.
fn Work.after_failure(self, earlier_failures: Size, failure: LogLine) -> Next {
  if tasks.is_canceled() { return :canceled }
  if earlier_failures == @settings.retries {
    Log.line("gridfill: {failure}, and there are no retries left")
    return :give_up
  }

  pause = backoff.delay_after(earlier_failures + 1, first_pause, longest_pause)
  Log.line("gridfill: {failure}, retrying in {pause}")
  if tasks.sleep(pause) is :woke { :retry } else { :canceled }
}

// Has the worker search a branch. If that fails, the worker is stopped, and none is left.
fn Work.attempt(self, edit worker: WorkerProcess?, opening: Opening) -> Finding {
  var process = worker.take() else panic("a branch is only given to a worker")
  finding = @checked(opening, process.search(opening)) catch fault {
    process.stop()
    fail fault
  }

  worker = process
  finding
}

// A fill cancels other branches and may be printed, so it isn't taken on trust. Nor is a count of
// words that the budget rules out.
fn Work.checked(self, opening: Opening, take finding: Finding) -> Finding {
  claim fails
    == ((old finding).placed(@settings.budget) > @settings.budget
      or (old finding is :filled(fill, _) and not is_in_branch(fill, @puzzle, opening)))
  claim if succeeds { result == old finding }

  if finding.placed(@settings.budget) > @settings.budget { fail Fault.bad_reply }
  if finding is :filled(fill, _)
      and (@puzzle.draw(fill) is none or fill[..opening.size] != opening) {
    fail Fault.bad_reply
  }

  finding
}
