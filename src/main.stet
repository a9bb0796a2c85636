// gridfill GRID WORDS
//
// Prints the earliest fill of a crossword grid, in the order of a ranked word list.
import cli
import io
import sockets
import system
import ./cleanest { Cleanest, raise_floor }
import ./failure { Failure, broke_down }
import ./input { read_inputs }
import ./ledger { Answer, Stats }
import ./options { Options }
import ./report
import ./rounds { search_round }
import ./scores { ScoredPuzzle }
import ./worker

fn with_stats(text: Str, stats: Stats, options: Options) -> Text {
  claim result.starts_with(text) and (options.stats or result == text)

  if options.stats { text + report.stats_line(stats) } else { text }
}

fn print(text: Str) {
  io.write_stdout(text) catch e {
    fail Failure { exit_code: broke_down, message: "the output is incomplete: {e}" }
  }
}

fn run(options: Options) -> u8 {
  // It prints once at most, and never after an interrupt.
  claim never uses Stdout except [io.write_stdout]
  claim io.write_stdout.calls.size <= 1
  claim before io.write_stdout(_) { last sockets.until_signal<Answer?> returned (_, none) }

  // Every search is of the list that was read, and the first has the minimum that was given.
  claim before search_round(searched, limits) {
    (last read_inputs returned given and searched.is_cut_from(given))
      and identical(limits, options)
      and (search_round.calls.size > 0 or searched.min_score == options.min_score)
  }

  claim before raise_floor(first, _) {
    options.cleanest and last search_round returned round and identical(round, first)
  }

  // It prints the cleanest fill, or else the only search's answer, and exits with its code.
  claim before io.write_stdout(printed) {
    (last raise_floor returned found
        and printed == with_stats(
          report.cleanest_text(found.best.scored, found.best.answer, found.final_search),
          found.stats,
          options,
        ))
      or (search_round.calls.size == 1
        and last search_round returned only
        and (not options.cleanest or only.answer.fill is none)
        and printed == with_stats(
          report.text(only.scored, only.answer, options.has_score_option()),
          only.answer.stats,
          options,
        ))
  }

  claim if succeeds {
    if raise_floor called {
      last raise_floor returned found
        and result == report.cleanest_exit_code(found.best.answer, found.final_search)
    } else {
      last search_round returned only and result == report.verdict(only.answer).exit_code
    }
  }

  round = search_round(ScoredPuzzle.new(read_inputs(options), options.min_score), options)
  if not options.cleanest or round.answer.fill is none {
    text = report.text(round.scored, round.answer, options.has_score_option())
    print(with_stats(text, round.answer.stats, options))
    return report.verdict(round.answer).exit_code
  }

  Cleanest { best, final_search, stats } = raise_floor(round, options)
  print(with_stats(report.cleanest_text(best.scored, best.answer, final_search), stats, options))
  report.cleanest_exit_code(best.answer, final_search)
}

fn run_as_worker() -> u8 {
  worker.serve() catch e {
    return io.report(broke_down, "gridfill: a worker gave up: {e}")
  }

  0
}

pub fn main() -> u8 {
  if Env.args() is ["--worker"] { return run_as_worker() }

  options = cli.read<Options>("gridfill") catch e { return cli.report(e) }
  run(options) catch failure {
    io.report(failure.exit_code, "gridfill: {system.unquoted_line(failure.message)}")
  }
}
