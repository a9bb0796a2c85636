// gridfill GRID WORDS
//
// Prints the earliest fill of a crossword grid, in the order of a ranked word list.
import cli
import io
import sockets
import system
import ./cleanest { Cleanest, raise_floor }
import ./failure { Failure, broke_down }
import ./input { read_puzzle, read_with_scores }
import ./ledger { Answer, Stats }
import ./options { Options }
import ./report
import ./rounds { search_from, search_or_fail }
import ./worker

fn with_stats(text: Str, stats: Stats, options: Options) -> Text {
  claim result.starts_with(text) and (options.stats or result == text)

  if options.stats { text + report.stats_line(stats) } else { text }
}

fn print(text: Str) {
  io.write_stdout(text) catch e {
    fail Failure { exit_code: broke_down, message: "the output is incomplete: {e}" }
  }
}

fn run_without_scores(options: Options) -> u8 {
  claim before search_or_fail(searched, limits) {
    (last read_puzzle returned given and identical(given, searched)) and identical(limits, options)
  }

  // It prints the search's answer, and exits with that answer's code.
  claim before io.write_stdout(printed) {
    any search_or_fail(searched, _) returned answer {
      printed == with_stats(report.text(searched, answer), answer.stats, options)
    }
  }

  claim if succeeds {
    any search_or_fail(_, _) returned answer { result == report.verdict(answer).exit_code }
  }

  puzzle = read_puzzle(options)
  answer = search_or_fail(puzzle, options)
  print(with_stats(report.text(puzzle, answer), answer.stats, options))
  report.verdict(answer).exit_code
}

fn run_with_scores(options: Options) -> u8 {
  // Every search is of the list that was read, and the first has the minimum that was given.
  claim before search_from(min_score, searched, limits) {
    (last read_with_scores returned given and identical(given, searched))
      and identical(limits, options)
      and (search_from.calls.size > 0 or min_score == options.min_score)
  }

  claim before raise_floor(first, _, _) {
    options.cleanest and last search_from returned round and identical(round, first)
  }

  // It prints the cleanest fill, or else the only search's answer, and exits with its code.
  claim before io.write_stdout(printed) {
    (last raise_floor returned found
        and printed == with_stats(
          report.cleanest_text(found.best.scored, found.best.answer, found.final_search),
          found.stats,
          options,
        ))
      or (search_from.calls.size == 1
        and last search_from returned only
        and (not options.cleanest or only.answer.fill is none)
        and printed
          == with_stats(report.scored_text(only.scored, only.answer), only.answer.stats, options))
  }

  claim if succeeds {
    if raise_floor called {
      last raise_floor returned found
        and result == report.cleanest_exit_code(found.best.answer, found.final_search)
    } else {
      last search_from returned only and result == report.verdict(only.answer).exit_code
    }
  }

  inputs = read_with_scores(options)
  round = search_from(options.min_score, inputs, options)
  if not options.cleanest or round.answer.fill is none {
    print(with_stats(report.scored_text(round.scored, round.answer), round.answer.stats, options))
    return report.verdict(round.answer).exit_code
  }

  Cleanest { best, final_search, stats } = raise_floor(round, inputs, options)
  print(with_stats(report.cleanest_text(best.scored, best.answer, final_search), stats, options))
  report.cleanest_exit_code(best.answer, final_search)
}

fn run(options: Options) -> u8 {
  // It prints once at most, and never after an interrupt.
  claim never uses Stdout except [io.write_stdout]
  claim io.write_stdout.calls.size <= 1
  claim before io.write_stdout(_) { last sockets.until_signal<Answer?> returned (_, none) }

  // The scores are used just when an option asks for them, and the exit code is that run's.
  claim if succeeds {
    if options.by_score or options.min_score is not none or options.cleanest {
      last run_with_scores(given) returned code and identical(given, options) and code == result
    } else {
      last run_without_scores(given) returned code and identical(given, options) and code == result
    }
  }

  needs_scores = options.by_score or options.min_score is not none or options.cleanest
  if needs_scores { run_with_scores(options) } else { run_without_scores(options) }
}

fn run_as_worker() -> u8 {
  worker.serve() catch e {
    return io.report(broke_down, "gridfill: a worker gave up: {e}")
  }

  0
}

pub fn main() -> u8 {
  if Env.args() is ["--worker"] { return run_as_worker() }

  options = cli.read<Options>("gridfill") catch e { return cli.report(e) }
  run(options) catch failure {
    io.report(failure.exit_code, "gridfill: {system.unquoted_line(failure.message)}")
  }
}
