// gridfill GRID WORDS
//
// Prints the earliest fill of a crossword grid, in the order of a ranked word list.
import cli
import cores
import io
import sockets
import system
import ./branches
import ./failure { Failure, broke_down }
import ./input { read_puzzle, read_with_scores }
import ./ledger { Answer, Stats }
import ./options { Options }
import ./pool
import ./puzzle { Puzzle }
import ./report
import ./scores { Inputs, MinScore, ScoredPuzzle }
import ./worker

// Makes one whole search. It fails if it's interrupted or left with no worker.
fn find_answer(puzzle: Puzzle, options: Options) -> Answer {
  // The number of workers has no say in the branches or their limits, which decide the answer.
  claim before pool.find_answer(searched, openings, settings) {
    identical(searched, puzzle)
      and openings == branches.split(searched, options.branches)
      and settings.budget == options.budget
      and settings.retries == options.retries
      and settings.timeout == options.timeout
  }

  claim if succeeds {
    last pool.find_answer returned some(answer) and answer == result
  }

  // There's no answer after an interrupt, even one that came just as the answer was found.
  claim if succeeds { last sockets.until_signal<Answer?> returned (_, none) }

  openings = branches.split(puzzle, options.branches)
  settings = pool.Settings {
    workers: options.workers else cores.count(),
    budget: options.budget,
    timeout: options.timeout,
    retries: options.retries,
  }

  // Outside this there are no workers, so a signal can simply end the program.
  (found, received) = sockets.until_signal([:int, :term, :hup], 5s, () => {
    pool.find_answer(puzzle, openings, settings)
  })

  if received is some(signal) {
    Signals.exit_with_signal(signal)
    fail Failure { exit_code: signal.exit_code(), message: "interrupted" }
  }

  found else fail Failure { exit_code: broke_down, message: "there's no worker to search with" }
}

fn with_stats(text: Str, stats: Stats, options: Options) -> Text {
  claim result.starts_with(text) and (options.stats or result == text)

  if options.stats { text + report.stats_line(stats) } else { text }
}

fn print(text: Str) {
  io.write_stdout(text) catch e {
    fail Failure { exit_code: broke_down, message: "the output is incomplete: {e}" }
  }
}

fn run_without_scores(options: Options) -> u8 {
  claim before find_answer(searched, limits) {
    (last read_puzzle returned given and identical(given, searched)) and identical(limits, options)
  }

  // It prints the search's answer, and exits with that answer's code.
  claim before io.write_stdout(printed) {
    any find_answer(searched, _) returned answer {
      printed == with_stats(report.text(searched, answer), answer.stats, options)
    }
  }

  claim if succeeds {
    any find_answer(_, _) returned answer { result == report.verdict(answer).exit_code }
  }

  puzzle = read_puzzle(options)
  answer = find_answer(puzzle, options)
  print(with_stats(report.text(puzzle, answer), answer.stats, options))
  report.verdict(answer).exit_code
}

// A search of the list as it was cut at some score.
data Round { scored: ScoredPuzzle, answer: Answer }

// It has a fill, whose floor is one less than this.
spec fn Round.is_just_below(self, min_score: MinScore?) -> Bool {
  @answer.fill is some(fill) and any floor: scores.Floor {
    @scored.is_floor(floor, fill, fill.size)
      and min_score is some(least)
      and least == floor.score + 1
  }
}

fn search_from(min_score: MinScore?, inputs: Inputs, options: Options) -> Round {
  claim if succeeds {
    result.scored.min_score == min_score and result.scored.is_cut_from(inputs)
  }

  claim if succeeds {
    last find_answer(searched, limits) returned answer
      and identical(searched, result.scored.puzzle)
      and identical(limits, options)
      and answer == result.answer
  }

  scored = ScoredPuzzle.new(inputs, min_score)
  Round { answer: find_answer(scored.puzzle, options), scored }
}

// `best` is the last round with a fill. `final_search` is the answer of the one after it, or none
// if every entry is written. `stats` adds up all the searches.
data Cleanest { best: Round, final_search: Answer?, stats: Stats }

// It's the total of the first search and all the later ones so far.
spec fn adds_up_searches(total: Stats, first: Stats) -> Bool {
  later = search_from.calls.filter_map(call => call.result?.answer.stats)
  total.branches == first.branches + later.sum(stats => stats.branches)
    and total.searched == first.searched + later.sum(stats => stats.searched)
    and total.placed == first.placed + later.sum(stats => stats.placed)
    and (total.longest == first.longest or any stats in later { total.longest == stats.longest })
    and (total.longest else -1) >= (first.longest else -1)
    and every stats in later { (total.longest else -1) >= (stats.longest else -1) }
}

// Searches above each fill's floor in turn, until a search finds no fill.
fn raise_floor(take first: Round, inputs: Inputs, options: Options) -> Cleanest {
  require first.answer.fill is not none

  // Each search has the whole list and all its limits, and starts just above the latest floor.
  claim before search_from(min_score, searched, limits) {
    identical(searched, inputs)
      and identical(limits, options)
      and if search_from.calls.size == 0 {
        (old first).is_just_below(min_score)
      } else {
        last search_from returned latest and latest.is_just_below(min_score)
      }
  }

  // The best round is one of the searches, and isn't below the first one's minimum.
  claim if succeeds {
    (result.best.scored.min_score else 0) >= ((old first).scored.min_score else 0)
      and (identical(result.best, old first)
        or any search_from(_, _, _) returned round { identical(round, result.best) })
  }

  // The final search was just above its floor and found no fill, unless it has no floor.
  claim if succeeds {
    if result.final_search is some(answer) {
      last search_from(min_score, _, _) returned round
        and round.answer == answer
        and answer.fill is none
        and result.best.is_just_below(min_score)
    } else {
      result.best.answer.fill is some(fill) and result.best.scored.is_floor(none, fill, fill.size)
    }
  }

  // Every search counts once in the stats.
  claim if succeeds { adds_up_searches(result.stats, (old first).answer.stats) }

  var stats = first.answer.stats, best = first
  while best.answer.fill is some(fill) and best.scored.floor(fill) is some(floor) {
    invariant if search_from.calls.size == 0 {
      identical(best, old first)
    } else {
      last search_from returned latest and identical(latest, best)
    }

    invariant adds_up_searches(stats, (old first).answer.stats)

    prove best.is_just_below(floor.score + 1)
    Log.line("gridfill: found a fill with lowest score {floor.score}")
    next = search_from(floor.score + 1, inputs, options)
    stats = stats.plus(next.answer.stats)
    if next.answer.fill is none { return Cleanest { best, final_search: next.answer, stats } }
    best = next
  }

  Cleanest { best, final_search: none, stats }
}

fn run_with_scores(options: Options) -> u8 {
  // Every search is of the list that was read, and the first has the minimum that was given.
  claim before search_from(min_score, searched, limits) {
    (last read_with_scores returned given and identical(given, searched))
      and identical(limits, options)
      and (search_from.calls.size > 0 or min_score == options.min_score)
  }

  claim before raise_floor(first, _, _) {
    options.cleanest and last search_from returned round and identical(round, first)
  }

  // It prints the cleanest fill, or else the only search's answer, and exits with its code.
  claim before io.write_stdout(printed) {
    (last raise_floor returned found
        and printed == with_stats(
          report.cleanest_text(found.best.scored, found.best.answer, found.final_search),
          found.stats,
          options,
        ))
      or (search_from.calls.size == 1
        and last search_from returned only
        and (not options.cleanest or only.answer.fill is none)
        and printed
          == with_stats(report.scored_text(only.scored, only.answer), only.answer.stats, options))
  }

  claim if succeeds {
    if raise_floor called {
      last raise_floor returned found
        and result == report.cleanest_exit_code(found.best.answer, found.final_search)
    } else {
      last search_from returned only and result == report.verdict(only.answer).exit_code
    }
  }

  inputs = read_with_scores(options)
  round = search_from(options.min_score, inputs, options)
  if not options.cleanest or round.answer.fill is none {
    print(with_stats(report.scored_text(round.scored, round.answer), round.answer.stats, options))
    return report.verdict(round.answer).exit_code
  }

  Cleanest { best, final_search, stats } = raise_floor(round, inputs, options)
  print(with_stats(report.cleanest_text(best.scored, best.answer, final_search), stats, options))
  report.cleanest_exit_code(best.answer, final_search)
}

fn run(options: Options) -> u8 {
  // It prints once at most, and never after an interrupt.
  claim never uses Stdout except [io.write_stdout]
  claim io.write_stdout.calls.size <= 1
  claim before io.write_stdout(_) { last sockets.until_signal<Answer?> returned (_, none) }

  // The scores are used just when an option asks for them, and the exit code is that run's.
  claim if succeeds {
    if options.by_score or options.min_score is not none or options.cleanest {
      last run_with_scores(given) returned code and identical(given, options) and code == result
    } else {
      last run_without_scores(given) returned code and identical(given, options) and code == result
    }
  }

  needs_scores = options.by_score or options.min_score is not none or options.cleanest
  if needs_scores { run_with_scores(options) } else { run_without_scores(options) }
}

fn run_as_worker() -> u8 {
  worker.serve() catch e {
    return io.report(broke_down, "gridfill: a worker gave up: {e}")
  }

  0
}

pub fn main() -> u8 {
  if Env.args() is ["--worker"] { return run_as_worker() }

  options = cli.read<Options>("gridfill") catch e { return cli.report(e) }
  run(options) catch failure {
    io.report(failure.exit_code, "gridfill: {system.unquoted_line(failure.message)}")
  }
}
