// One whole search, from the split to the answer. A run has one, or with --cleanest several.
import cores
import sockets
import ./branches
import ./failure { Failure, broke_down }
import ./ledger { Answer }
import ./options { Options }
import ./pool
import ./scores { ScoredPuzzle }

// A search of the list as it was cut at some score.
pub data Round { scored: ScoredPuzzle, answer: Answer }

// Fails if it's interrupted or left with no worker.
pub fn search_round(take scored: ScoredPuzzle, options: Options) -> Round {
  // The number of workers has no say in the branches or their limits, which decide the answer.
  claim before pool.find_answer(searched, openings, settings) {
    identical(searched, scored.puzzle)
      and openings == branches.split(searched, options.branches)
      and settings.budget == options.budget
      and settings.retries == options.retries
      and settings.timeout == options.timeout
  }

  claim if succeeds {
    identical(result.scored, old scored)
      and last pool.find_answer returned some(answer)
      and answer == result.answer
  }

  // There's no answer after an interrupt, even one that came just as the answer was found.
  claim if succeeds { last sockets.until_signal<Answer?> returned (_, none) }

  openings = branches.split(scored.puzzle, options.branches)
  settings = pool.Settings {
    workers: options.workers else cores.count(),
    budget: options.budget,
    timeout: options.timeout,
    retries: options.retries,
  }

  // Outside this there are no workers, so a signal can simply end the program.
  (found, received) = sockets.until_signal([:int, :term, :hup], 5s, () => {
    pool.find_answer(scored.puzzle, openings, settings)
  })

  if received is some(signal) {
    Signals.exit_with_signal(signal)
    fail Failure { exit_code: signal.exit_code(), message: "interrupted" }
  }

  answer = found
    else fail Failure { exit_code: broke_down, message: "there's no worker to search with" }
  Round { scored, answer }
}
