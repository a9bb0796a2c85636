// Records how each branch ended, and decides from that which branches still matter and what the
// answer is. Branches are numbered so that a lower one's fills all beat a higher one's.
import ./puzzle { Fill }

pub type Outcome = filled(Fill) | no_fill | over_budget | out_of_retries

// The best fill found, and how many branches before it weren't searched to their end. If there's no
// fill, the counts are of all the branches.
pub data Answer { fill: Fill?, over_budget: Size, out_of_retries: Size }

pub type Ledger {
  pub readonly outcomes: List<Outcome?>,
  pub readonly started: Size,  // how many branches have been handed out
  first_filled: Size,          // the number of branches, if none has a fill yet
}
  claim @started <= @outcomes.size and @first_filled <= @outcomes.size
  claim every branch in @started..@outcomes.size { @outcomes[branch] is none }
  claim every branch in 0..@first_filled { not has_fill(@outcomes[branch]) }
  claim @first_filled == @outcomes.size or has_fill(@outcomes[@first_filled])

spec fn has_fill(outcome: Outcome?) -> Bool { outcome is some(:filled(_)) }

spec fn has_fill_before(outcomes: [Outcome?], branch: Int) -> Bool {
  any earlier in 0..outcomes.size { earlier < branch and has_fill(outcomes[earlier]) }
}

pub fn Ledger.new(branch_count: Size) -> Ledger {
  claim result.outcomes.size == branch_count and result.started == 0

  Ledger { outcomes: List.filled(branch_count, none), started: 0, first_filled: branch_count }
}

// Says whether the branch may be cancelled.
pub fn Ledger.is_beaten(self, branch: Size) -> Bool {
  require branch < @outcomes.size
  claim result == has_fill_before(@outcomes, branch)

  @first_filled < branch
}

// Says whether a branch that isn't beaten has yet to be handed out.
pub fn Ledger.has_next(self) -> Bool {
  claim result == (@started < @outcomes.size and not has_fill_before(@outcomes, @started))

  @started < @outcomes.size and not @is_beaten(@started)
}

// Hands out each branch once, in order, until the rest are beaten.
pub fn Ledger.start_next(edit self) -> Size? {
  claim (result is none) == old (@started == @outcomes.size or has_fill_before(@outcomes, @started))
  claim if result is some(branch) {
    branch == old @started and @started == branch + 1
  } else {
    @started == old @started
  }

  claim @outcomes == old @outcomes

  if not @has_next() { return none }
  @started += 1
  @started - 1
}

pub fn Ledger.record(edit self, branch: Size, take outcome: Outcome) {
  require branch < @started, @outcomes[branch] is none
  claim @outcomes.size == old @outcomes.size and @started == old @started
  claim every other in 0..@outcomes.size {
    @outcomes[other] == if other == branch { some(old outcome) } else { (old @outcomes)[other] }
  }

  if outcome is :filled(_) { @first_filled = min(@first_filled, branch) }
  @outcomes[branch] = outcome
}

// Returns none while a branch that isn't beaten has yet to end.
pub fn Ledger.answer(self) -> Answer? {
  claim (result is not none) == every branch in 0..@outcomes.size {
    @outcomes[branch] is not none or has_fill_before(@outcomes, branch)
  }

  // The fill is the earliest branch's that has one, and only the branches before it are counted.
  claim if result is some(answer) {
    every branch in 0..@outcomes.size {
      if @outcomes[branch] is some(:filled(fill)) and not has_fill_before(@outcomes, branch) {
        answer.fill == fill and counts_match(answer, @outcomes[..branch])
      }
    }
  }

  claim if result is some(answer) and not has_fill_before(@outcomes, @outcomes.size) {
    answer.fill is none and counts_match(answer, @outcomes)
  }

  earlier = @outcomes[..@first_filled]
  if earlier.any(outcome => outcome is none) { return none }
  Answer {
    fill: if @outcomes.get(@first_filled) is some(some(:filled(fill))) { fill } else { none },
    over_budget: earlier.count(outcome => outcome is some(:over_budget)),
    out_of_retries: earlier.count(outcome => outcome is some(:out_of_retries)),
  }
}

spec fn counts_match(answer: Answer, outcomes: [Outcome?]) -> Bool {
  answer.over_budget == outcomes.count(outcome => outcome is some(:over_budget))
    and answer.out_of_retries == outcomes.count(outcome => outcome is some(:out_of_retries))
}

// Says whether the fill is known to be the earliest, or if there's none, that none exists.
pub fn Answer.is_certain(self) -> Bool { @over_budget == 0 and @out_of_retries == 0 }

// Two runs give the same answer, whatever order their branches ended in and whichever were
// cancelled, as long as a branch that ended in both ended the same way.
pub proof fn order_makes_no_difference(a: Ledger, b: Ledger) {
  require a.outcomes.size == b.outcomes.size
  require every branch in 0..a.outcomes.size {
    a.outcomes[branch] is none
      or b.outcomes[branch] is none
      or a.outcomes[branch] == b.outcomes[branch]
  }

  claim if a.answer() is some(first) and b.answer() is some(second) { first == second }
}

// The constructor is never told that an answer is certain while a better fill could be hiding:
// each branch was searched and found empty, or has the printed fill, or comes after that one.
pub proof fn certain_answers_hide_nothing(ledger: Ledger, branch: Size) {
  require branch < ledger.outcomes.size
  claim if ledger.answer() is some(answer) and answer.is_certain() {
    ledger.outcomes[branch] is some(:no_fill)
      or (answer.fill is some(fill)
        and any winner in 0..=branch { ledger.outcomes[winner] == :filled(fill) })
  }
}
