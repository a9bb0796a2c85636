// Looks for the fill whose lowest score is highest, by searching above each fill's floor in turn.
import ./conclusion { Cleaner, Conclusion }
import ./ledger { Stats }
import ./options { Options }
import ./rounds { Round, search_round }
import ./scores { Floor, Inputs, MinScore, ScoredPuzzle }

// The round has a fill, whose floor is one less than this.
spec fn is_just_below(round: Round, min_score: MinScore?) -> Bool {
  round.answer.fill is some(fill) and any floor: Floor {
    round.scored.is_floor(floor, fill, fill.size)
      and min_score is some(least)
      and least == floor.score + 1
  }
}

// It's a cut of whatever list the first was cut from.
spec fn is_cut_alike(scored: ScoredPuzzle, first: ScoredPuzzle) -> Bool {
  every inputs: Inputs {
    if first.is_cut_from(inputs) { scored.is_cut_from(inputs) }
  }
}

// It's the total of the first search and all the later ones so far.
spec fn adds_up_searches(total: Stats, first: Stats) -> Bool {
  later = search_round.calls.filter_map(call => call.result?.answer.stats)
  total.branches == first.branches + later.sum(stats => stats.branches)
    and total.searched == first.searched + later.sum(stats => stats.searched)
    and total.placed == first.placed + later.sum(stats => stats.placed)
    and (total.longest == first.longest or any stats in later { total.longest == stats.longest })
    and (total.longest else -1) >= (first.longest else -1)
    and every stats in later { (total.longest else -1) >= (stats.longest else -1) }
}

// Searches above each fill's floor in turn, until a search finds no fill.
pub fn raise_floor(take first: Round, options: Options) -> Conclusion {
  require first.answer.fill is not none

  // Each search is of a cut of the first one's list, has all its limits, and starts just above the
  // latest floor.
  claim before search_round(searched, limits) {
    is_cut_alike(searched, (old first).scored)
      and identical(limits, options)
      and if search_round.calls.size == 0 {
        is_just_below(old first, searched.min_score)
      } else {
        last search_round returned latest and is_just_below(latest, searched.min_score)
      }
  }

  // The round that's printed is one of the searches, and isn't below the first one's minimum.
  claim if succeeds {
    (result.round.scored.min_score else 0) >= ((old first).scored.min_score else 0)
      and (identical(result.round, old first)
        or any search_round(_, _) returned round { identical(round, result.round) })
  }

  // Unless it has no floor, the final search was just above that and found no fill, and that's what
  // says whether any fill is cleaner.
  claim if succeeds {
    (last search_round returned final
        and final.answer.fill is none
        and is_just_below(result.round, final.scored.min_score)
        and result.cleaner == Cleaner.after(final.answer))
      or (result.round.answer.fill is some(fill)
        and result.round.scored.is_floor(none, fill, fill.size)
        and result.cleaner is :ruled_out)
  }

  // Every search counts once in the stats.
  claim if succeeds { adds_up_searches(result.stats, (old first).answer.stats) }

  var stats = first.answer.stats, best = first
  while best.answer.fill is some(fill) and best.scored.floor(fill) is some(floor) {
    invariant if search_round.calls.size == 0 {
      identical(best, old first)
    } else {
      last search_round returned latest and identical(latest, best)
    }

    invariant is_cut_alike(best.scored, (old first).scored)
    invariant adds_up_searches(stats, (old first).answer.stats)

    prove is_just_below(best, floor.score + 1)
    Log.line("gridfill: found a fill with lowest score {floor.score}")
    next = search_round(best.scored.cut_again(floor.score + 1), options)
    stats = stats.plus(next.answer.stats)
    if next.answer.fill is none {
      return Conclusion { round: best, cleaner: Cleaner.after(next.answer), stats }
    }

    best = next
  }

  // Every entry is written, so there's no floor to raise.
  Conclusion { round: best, cleaner: :ruled_out, stats }
}
