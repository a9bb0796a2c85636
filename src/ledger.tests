import random

// Returns a ledger in which every branch has been handed out.
fn all_started(branch_count: Size, budget: Budget = 10) -> Ledger {
  var ledger = Ledger.new(branch_count, budget)
  for branch in 0..branch_count { expect ledger.start_next()?.branch == branch }
  ledger
}

test "a fill beats only later branches, and waits for the earlier ones" {
  var ledger = all_started(3)
  ledger.record(1, :searched(:filled([7], 9)))
  expect not ledger.is_beaten(0) and not ledger.is_beaten(1) and ledger.is_beaten(2)
  expect ledger.answer() is none
  ledger.record(0, :searched(:filled([3], 4)))
  stats = Stats { branches: 3, searched: 1, placed: 4, longest: 4 }
  expect ledger.answer() == Answer { fill: [3], over_budget: 0, out_of_retries: 0, stats }
}

test "no branch is started once it's beaten" {
  var ledger = Ledger.new(3, 10)
  expect ledger.start_next()?.branch == 0
  ledger.record(0, :searched(:filled([3], 4)))
  expect ledger.start_next() is none
}

test "branches that are put back come first, earliest first, with their failures" {
  var ledger = Ledger.new(3, 10)
  for branch in 0..2 { expect ledger.start_next() == Turn { branch, failures: 0 } }
  ledger.put_back(Turn { branch: 1, failures: 1 })
  ledger.put_back(Turn { branch: 0, failures: 2 })
  expect ledger.start_next() == Turn { branch: 0, failures: 2 }
  expect ledger.start_next() == Turn { branch: 1, failures: 1 }
  expect ledger.start_next() == Turn { branch: 2, failures: 0 }
}

test "only branches before the fill put it in doubt" {
  var ledger = all_started(4)
  ledger.record(3, :searched(:over_budget))
  ledger.record(2, :out_of_retries)
  ledger.record(1, :searched(:filled([7], 9)))
  ledger.record(0, :out_of_retries)
  stats = Stats { branches: 4, searched: 1, placed: 9, longest: 9 }
  expect ledger.answer() == Answer { fill: [7], over_budget: 0, out_of_retries: 1, stats }
}

test "with no branches, there's certainly no fill" {
  expect Ledger.new(0, 10).answer()
    == Answer { fill: none, over_budget: 0, out_of_retries: 0, stats: Stats {} }
}

test "branches that end in any order give the answer of one worker" (
  outcomes: List<Outcome>,
  budget: Budget,
  seed: u32,
) {
  var alone = Ledger.new(outcomes.size, budget)
  while alone.start_next() is some(turn) { alone.record(turn.branch, outcomes[turn.branch]) }

  var together = all_started(outcomes.size, budget), order = List.filled_by(outcomes.size, i => i)
  var rng = random.new(seed)
  rng.shuffle(edit order)
  for branch in order {
    if not together.is_beaten(branch) { together.record(branch, outcomes[branch]) }
  }

  expect alone.answer() is not none and together.answer() == alone.answer()
}

test "two searches add up, and the longest branch is the longest in either" {
  (first, second, longest): (Placed?, Placed?, Placed?) =
    each((none, none, none), (0, none, 0), (none, 0, 0), (3, 5, 5), (5, 3, 5))
  a = Stats { branches: 4, searched: 2, placed: 10, longest: first }
  b = Stats { branches: 3, searched: 1, placed: 20, longest: second }
  expect a.plus(b) == Stats { branches: 7, searched: 3, placed: 30, longest }
}

test "the words are added up exactly, however large the budget is" {
  var ledger = all_started(2, budget: Int.max_value() - 1)
  ledger.record(0, :searched(:no_fill(2)))
  ledger.record(1, :searched(:over_budget))
  expect ledger.answer()?.stats.placed == i128(Int.max_value()) + 1
}
