// What a smaller budget does to the answer.
part of ledger

// What an outcome becomes on a smaller budget.
pub spec fn on_budget(outcome: Outcome, smaller: Budget) -> Outcome {
  if outcome is :searched(finding) { :searched(cut_short(finding, smaller)) } else { outcome }
}

// The fill and its mark stay, as long as the budget covers the finished branches that the stats
// count.
pub proof fn finished_branches_decide(first: Ledger, again: Ledger, smaller: Budget) {
  require first.outcomes.size == again.outcomes.size
  require every branch in 0..first.outcomes.size {
    if first.outcomes[branch] is some(outcome) and again.outcomes[branch] is some(second) {
      second == on_budget(outcome, smaller)
    }
  }

  claim if first.answer() is some(a)
      and again.answer() is some(b)
      and (a.stats.longest else 0) <= smaller {
    a.fill == b.fill and a.over_budget == b.over_budget and a.out_of_retries == b.out_of_retries
  }

  a = first.answer() else return
  if again.answer() is none or (a.stats.longest else 0) > smaller { return }
  prove first.first_filled == again.first_filled
  prove every end in 0..=first.first_filled {
    first.outcomes[..end].count(outcome => outcome is some(:searched(:over_budget)))
      == again.outcomes[..end].count(outcome => outcome is some(:searched(:over_budget)))
  }

  prove every end in 0..=first.first_filled {
    first.outcomes[..end].count(outcome => outcome is some(:out_of_retries))
      == again.outcomes[..end].count(outcome => outcome is some(:out_of_retries))
  }
}
