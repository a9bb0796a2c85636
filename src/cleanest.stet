// Looks for the fill whose lowest score is highest, by searching above each fill's floor in turn.
import ./ledger { Answer, Stats }
import ./options { Options }
import ./rounds { Round, search_from }
import ./scores { Floor, Inputs, MinScore }

// `best` is the last round with a fill. `final_search` is the answer of the one after it, or none
// if every entry is written. `stats` adds up all the searches.
pub data Cleanest { best: Round, final_search: Answer?, stats: Stats }

// The round has a fill, whose floor is one less than this.
spec fn is_just_below(round: Round, min_score: MinScore?) -> Bool {
  round.answer.fill is some(fill) and any floor: Floor {
    round.scored.is_floor(floor, fill, fill.size)
      and min_score is some(least)
      and least == floor.score + 1
  }
}

// It's the total of the first search and all the later ones so far.
spec fn adds_up_searches(total: Stats, first: Stats) -> Bool {
  later = search_from.calls.filter_map(call => call.result?.answer.stats)
  total.branches == first.branches + later.sum(stats => stats.branches)
    and total.searched == first.searched + later.sum(stats => stats.searched)
    and total.placed == first.placed + later.sum(stats => stats.placed)
    and (total.longest == first.longest or any stats in later { total.longest == stats.longest })
    and (total.longest else -1) >= (first.longest else -1)
    and every stats in later { (total.longest else -1) >= (stats.longest else -1) }
}

// Searches above each fill's floor in turn, until a search finds no fill.
pub fn raise_floor(take first: Round, inputs: Inputs, options: Options) -> Cleanest {
  require first.answer.fill is not none

  // Each search has the whole list and all its limits, and starts just above the latest floor.
  claim before search_from(min_score, searched, limits) {
    identical(searched, inputs)
      and identical(limits, options)
      and if search_from.calls.size == 0 {
        is_just_below(old first, min_score)
      } else {
        last search_from returned latest and is_just_below(latest, min_score)
      }
  }

  // The best round is one of the searches, and isn't below the first one's minimum.
  claim if succeeds {
    (result.best.scored.min_score else 0) >= ((old first).scored.min_score else 0)
      and (identical(result.best, old first)
        or any search_from(_, _, _) returned round { identical(round, result.best) })
  }

  // The final search was just above its floor and found no fill, unless it has no floor.
  claim if succeeds {
    if result.final_search is some(answer) {
      last search_from(min_score, _, _) returned round
        and round.answer == answer
        and answer.fill is none
        and is_just_below(result.best, min_score)
    } else {
      result.best.answer.fill is some(fill) and result.best.scored.is_floor(none, fill, fill.size)
    }
  }

  // Every search counts once in the stats.
  claim if succeeds { adds_up_searches(result.stats, (old first).answer.stats) }

  var stats = first.answer.stats, best = first
  while best.answer.fill is some(fill) and best.scored.floor(fill) is some(floor) {
    invariant if search_from.calls.size == 0 {
      identical(best, old first)
    } else {
      last search_from returned latest and identical(latest, best)
    }

    invariant adds_up_searches(stats, (old first).answer.stats)

    prove is_just_below(best, floor.score + 1)
    Log.line("gridfill: found a fill with lowest score {floor.score}")
    next = search_from(floor.score + 1, inputs, options)
    stats = stats.plus(next.answer.stats)
    if next.answer.fill is none { return Cleanest { best, final_search: next.answer, stats } }
    best = next
  }

  Cleanest { best, final_search: none, stats }
}
