// Records how each branch ended, and decides from that which branches still matter and what the
// answer is. Branches are numbered so that a lower one's fills all beat a higher one's.
part proofs/ledger

import ./puzzle { Fill }
import ./search { Budget, Finding, Placed, cut_short }

// How a branch ended: with what a worker's search of it found, or with no search that got that far.
pub type Outcome = searched(Finding) | out_of_retries

// How much searching an answer took.
pub data Stats {
  branches: Int = 0,
  searched: Int = 0,
  placed: i128 = 0,         // a few of the largest budgets would overflow an Int
  longest: Placed? = none,  // the most words that a finished branch placed
}

pub fn Stats.plus(self, other: Stats) -> Stats {
  claim (result.longest else -1) == max(@longest else -1, other.longest else -1)

  Stats {
    branches: @branches + other.branches,
    searched: @searched + other.searched,
    placed: @placed + other.placed,
    longest: if (@longest, other.longest) is (some(a), some(b)) {
      max(a, b)
    } else {
      @longest else other.longest
    },
  }
}

// The best fill found, and how many branches before it weren't searched to their end. If there's no
// fill, the counts are of all the branches.
pub data Answer { fill: Fill?, over_budget: Size, out_of_retries: Size, stats: Stats }

// A branch that's been handed out, and how many attempts at it have failed so far.
pub data Turn { branch: Size, failures: Size }

pub type Ledger {
  pub readonly budget: Budget,  // of each branch
  pub readonly outcomes: List<Outcome?>,
  pub readonly started: Size,                     // how many branches have been handed out
  pub readonly waiting: Map<Size, Size> = Map(),  // the failures of each that's been put back
  first_filled: Size,                             // the number of branches, if none has a fill yet
}
  claim @started <= @outcomes.size and @first_filled <= @outcomes.size
  claim every branch in @started..@outcomes.size { @outcomes[branch] is none }
  claim every branch, _ in @waiting { branch < @started and @outcomes[branch] is none }
  claim every branch in 0..@first_filled { not has_fill(@outcomes[branch]) }
  claim @first_filled == @outcomes.size or has_fill(@outcomes[@first_filled])

spec fn has_fill(outcome: Outcome?) -> Bool { outcome is some(:searched(:filled(_, _))) }

spec fn has_fill_before(outcomes: [Outcome?], branch: Int) -> Bool {
  any earlier in 0..outcomes.size { earlier < branch and has_fill(outcomes[earlier]) }
}

pub fn Ledger.new(branch_count: Size, budget: Budget) -> Ledger {
  claim result.outcomes.size == branch_count and result.started == 0 and result.waiting.is_empty()
  claim result.budget == budget

  Ledger {
    budget,
    outcomes: List.filled(branch_count, none),
    started: 0,
    first_filled: branch_count,
  }
}

// Says whether the branch may be cancelled.
pub fn Ledger.is_beaten(self, branch: Size) -> Bool {
  require branch < @outcomes.size
  claim result == has_fill_before(@outcomes, branch)

  @first_filled < branch
}

// The branch has never been handed out, or has been put back.
spec fn Ledger.needs_worker(self, branch: Size) -> Bool {
  @started <= branch < @outcomes.size or @waiting.has(branch)
}

// Returns the earliest branch that needs a worker, or the number of branches if none does.
fn Ledger.first_in_line(self) -> Size {
  claim result == @outcomes.size or @needs_worker(result)
  claim result <= @started and every earlier in 0..result { not @needs_worker(earlier) }

  @waiting.keys().min() else @started
}

// Says whether a branch that isn't beaten needs a worker.
pub fn Ledger.has_next(self) -> Bool {
  claim result == any branch in 0..@outcomes.size {
    @needs_worker(branch) and not has_fill_before(@outcomes, branch)
  }

  first = @first_in_line()
  first < @outcomes.size and not @is_beaten(first)
}

// Hands out the earliest branch that needs a worker, unless it's beaten.
pub fn Ledger.start_next(edit self) -> Turn? {
  claim (result is not none) == (old self).has_next()
  claim if result is some(turn) {
    (old self).needs_worker(turn.branch)
      and not has_fill_before(@outcomes, turn.branch)
      and (every earlier in 0..turn.branch { not (old self).needs_worker(earlier) })
      and turn.failures == ((old @waiting).get(turn.branch) else 0)
  }

  // It isn't handed out again unless it's put back, and no other branch loses its place or count.
  claim every branch in 0..@outcomes.size {
    if result?.branch == branch {
      not @needs_worker(branch)
    } else {
      @needs_worker(branch) == (old self).needs_worker(branch)
        and @waiting.get(branch) == (old @waiting).get(branch)
    }
  }

  claim @outcomes == old @outcomes and @budget == old @budget

  if not @has_next() { return none }
  branch = @first_in_line()
  if branch == @started { @started += 1 }
  Turn { branch, failures: @waiting.swap_remove(branch) else 0 }
}

// Leaves a branch for the next worker that's free.
pub fn Ledger.put_back(edit self, turn: Turn) {
  require turn.branch < @started, @outcomes[turn.branch] is none, not @waiting.has(turn.branch)
  claim @outcomes == old @outcomes and @started == old @started and @budget == old @budget
  claim every branch in 0..@outcomes.size {
    @waiting.get(branch)
      == if branch == turn.branch { some(turn.failures) } else { (old @waiting).get(branch) }
  }

  @waiting[turn.branch] = turn.failures
}

pub fn Ledger.record(edit self, branch: Size, take outcome: Outcome) {
  require branch < @started, @outcomes[branch] is none, not @waiting.has(branch)
  claim @outcomes.size == old @outcomes.size and @started == old @started and @budget == old @budget
  claim identical(@waiting, old @waiting)
  claim every other in 0..@outcomes.size {
    @outcomes[other] == if other == branch { some(old outcome) } else { (old @outcomes)[other] }
  }

  if outcome is :searched(:filled(_, _)) { @first_filled = min(@first_filled, branch) }
  @outcomes[branch] = outcome
}

// Says whether every branch has ended or is beaten.
pub fn Ledger.has_answer(self) -> Bool {
  claim result == every branch in 0..@outcomes.size {
    @outcomes[branch] is not none or has_fill_before(@outcomes, branch)
  }

  // It's asked after every branch, and until the last few the first test saves a pass over them
  // all.
  not @has_next() and @outcomes[..@first_filled].all(outcome => outcome is not none)
}

// Returns none while a branch that isn't beaten has yet to end.
pub fn Ledger.answer(self) -> Answer? {
  claim (result is not none) == every branch in 0..@outcomes.size {
    @outcomes[branch] is not none or has_fill_before(@outcomes, branch)
  }

  // The fill is the earliest branch's that has one, and only the branches before it are counted.
  claim if result is some(answer) {
    every branch in 0..@outcomes.size {
      if @outcomes[branch] is some(:searched(:filled(fill, _)))
          and not has_fill_before(@outcomes, branch) {
        answer.fill == fill and counts_match(answer, @outcomes[..branch])
      }
    }
  }

  claim if result is some(answer) and not has_fill_before(@outcomes, @outcomes.size) {
    answer.fill is none and counts_match(answer, @outcomes)
  }

  // The stats count the fill's own branch too, and none after it.
  claim if result is some(answer) {
    answer.stats.branches == @outcomes.size
      and (has_fill_before(@outcomes, @outcomes.size)
        or stats_match(answer.stats, @outcomes, @budget))
      and every branch in 0..@outcomes.size {
        if has_fill(@outcomes[branch]) and not has_fill_before(@outcomes, branch) {
          stats_match(answer.stats, @outcomes[..branch + 1], @budget)
        }
      }
  }

  if not @has_answer() { return none }
  earlier = @outcomes[..@first_filled]
  winner = @outcomes.get(@first_filled)
  Answer {
    fill: if winner is some(some(:searched(:filled(fill, _)))) { fill } else { none },
    over_budget: earlier.count(outcome => outcome is some(:searched(:over_budget))),
    out_of_retries: earlier.count(outcome => outcome is some(:out_of_retries)),
    stats: @stats(),
  }
}

// A beaten branch isn't counted even if it has ended, since that depends on the workers' timing.
fn Ledger.stats(self) -> Stats {
  counted = @outcomes.first_items(@first_filled + 1)
  Stats {
    branches: @outcomes.size,
    searched: counted.count(outcome => outcome is not some(:out_of_retries)),
    placed: counted.sum(outcome => {
      if outcome is some(:searched(finding)) { i128(finding.placed(@budget)) } else { 0 }
    }),
    longest: counted.filter_map(placed_to_finish).max(),
  }
}

// Returns none unless the branch found a fill, or found that it has none.
fn placed_to_finish(outcome: Outcome?) -> Placed? {
  if outcome is some(:searched(:filled(_, placed) | :no_fill(placed))) { placed } else { none }
}

spec fn counts_match(answer: Answer, outcomes: [Outcome?]) -> Bool {
  answer.over_budget == outcomes.count(outcome => outcome is some(:searched(:over_budget)))
    and answer.out_of_retries == outcomes.count(outcome => outcome is some(:out_of_retries))
}

spec fn stats_match(stats: Stats, outcomes: [Outcome?], budget: Budget) -> Bool {
  stats.searched == outcomes.count(outcome => outcome is some(:searched(_)))
    and stats.placed == outcomes.sum(outcome => {
      match outcome {
        some(:searched(:filled(_, words) | :no_fill(words))) => words
        some(:searched(:over_budget)) => budget
        some(:out_of_retries) | none => 0
      }
    })
    and (stats.longest is none or any outcome in outcomes {
      outcome is some(:searched(:filled(_, words) | :no_fill(words))) and stats.longest == words
    })
    and every outcome in outcomes {
      if outcome is some(:searched(:filled(_, words) | :no_fill(words))) {
        stats.longest is some(most) and words <= most
      }
    }
}

// Says whether the fill is known to be the earliest, or if there's none, that none exists.
pub fn Answer.is_certain(self) -> Bool { @over_budget == 0 and @out_of_retries == 0 }
