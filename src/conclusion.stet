// What a run's searches come to. It's all that the report needs.
import ./ledger { Answer, Stats }
import ./rounds { Round }

// `round` has the answer that's printed, and `stats` adds up all the searches.
pub data Conclusion { round: Round, cleaner: Cleaner, stats: Stats }

// What's known of a fill that's cleaner than the round's.
pub type Cleaner =
  | not_sought
  | ruled_out
  | in_doubt(Answer)  // the search that found none, but ran out of budget or retries

// The conclusion of a run that has only this search.
pub fn Conclusion.of(take round: Round) -> Conclusion {
  Conclusion { stats: round.answer.stats, round, cleaner: :not_sought }
}

// Takes the answer of a search above the floor that found no fill.
pub fn Cleaner.after(take final_search: Answer) -> Cleaner {
  claim (result is :ruled_out)
    == ((old final_search).over_budget + (old final_search).out_of_retries == 0)
  claim result is :ruled_out or result == :in_doubt(old final_search)

  if final_search.is_certain() { :ruled_out } else { :in_doubt(final_search) }
}
