// What the answer can be relied on for, and what a smaller budget does to it.
part of ledger

// Two runs give the same answer, whatever order their branches ended in and whichever were
// cancelled, as long as a branch that ended in both ended the same way.
pub proof fn order_makes_no_difference(a: Ledger, b: Ledger) {
  require a.outcomes.size == b.outcomes.size, a.budget == b.budget
  require every branch in 0..a.outcomes.size {
    a.outcomes[branch] is none
      or b.outcomes[branch] is none
      or a.outcomes[branch] == b.outcomes[branch]
  }

  claim if a.answer() is some(first) and b.answer() is some(second) { first == second }
}

// The constructor is never told that an answer is certain while a better fill could be hiding:
// each branch was searched and found empty, or has the printed fill, or comes after that one.
pub proof fn certain_answers_hide_nothing(ledger: Ledger, branch: Size) {
  require branch < ledger.outcomes.size
  claim if ledger.answer() is some(answer) and answer.is_certain() {
    ledger.outcomes[branch] is some(:searched(:no_fill(_)))
      or (answer.fill is some(fill) and any winner in 0..=branch {
        ledger.outcomes[winner] is some(:searched(:filled(found, _))) and found == fill
      })
  }
}

// What an outcome becomes on a smaller budget.
pub spec fn on_budget(outcome: Outcome, smaller: Budget) -> Outcome {
  if outcome is :searched(finding) { :searched(cut_short(finding, smaller)) } else { outcome }
}

// The fill and its mark stay, as long as the budget covers the finished branches that the stats
// count.
pub proof fn finished_branches_decide(first: Ledger, again: Ledger, smaller: Budget) {
  require first.outcomes.size == again.outcomes.size
  require every branch in 0..first.outcomes.size {
    if first.outcomes[branch] is some(outcome) and again.outcomes[branch] is some(second) {
      second == on_budget(outcome, smaller)
    }
  }

  claim if first.answer() is some(a)
      and again.answer() is some(b)
      and (a.stats.longest else 0) <= smaller {
    a.fill == b.fill and a.over_budget == b.over_budget and a.out_of_retries == b.out_of_retries
  }

  a = first.answer() else return
  if again.answer() is none or (a.stats.longest else 0) > smaller { return }
  prove first.first_filled == again.first_filled
  prove every end in 0..=first.first_filled {
    first.outcomes[..end].count(outcome => outcome is some(:searched(:over_budget)))
      == again.outcomes[..end].count(outcome => outcome is some(:searched(:over_budget)))
  }

  prove every end in 0..=first.first_filled {
    first.outcomes[..end].count(outcome => outcome is some(:out_of_retries))
      == again.outcomes[..end].count(outcome => outcome is some(:out_of_retries))
  }
}
