// gridfill GRID WORDS
//
// Prints the earliest fill of a crossword grid, in the order of a ranked word list.
import cli
import io
import sockets
import system
import ./cleanest { raise_floor }
import ./conclusion { Conclusion }
import ./failure { Failure, broke_down }
import ./input { read_inputs }
import ./ledger { Answer }
import ./options { Options }
import ./report { Extras }
import ./rounds { search_round }
import ./scores { ScoredPuzzle }
import ./worker

fn conclude(options: Options) -> Conclusion {
  // Every search is of the list that was read, and the first has the minimum that was given.
  claim before search_round(searched, limits) {
    (last read_inputs returned given and searched.is_cut_from(given))
      and identical(limits, options)
      and (search_round.calls.size > 0 or searched.min_score == options.min_score)
  }

  claim before raise_floor(first, _) {
    options.cleanest and last search_round returned round and identical(round, first)
  }

  // It's the cleanest fill, or else the only search's answer.
  claim if succeeds {
    if raise_floor called {
      last raise_floor returned found and identical(found, result)
    } else {
      search_round.calls.size == 1
        and last search_round returned only
        and (not options.cleanest or only.answer.fill is none)
        and identical(result.round, only)
        and result.cleaner is :not_sought
        and result.stats == only.answer.stats
    }
  }

  first = search_round(ScoredPuzzle.new(read_inputs(options), options.min_score), options)
  if options.cleanest and first.answer.fill is not none { return raise_floor(first, options) }
  Conclusion.of(first)
}

fn run(options: Options) -> u8 {
  // It prints once at most, and never after an interrupt.
  claim never uses Stdout except [io.write_stdout]
  claim io.write_stdout.calls.size <= 1
  claim before io.write_stdout(_) { last sockets.until_signal<Answer?> returned (_, none) }

  // It prints the conclusion, with what the options ask for, and exits with its code.
  claim before conclude(given) { identical(given, options) }
  claim before io.write_stdout(printed) {
    scores = options.by_score or options.min_score is not none or options.cleanest
    last conclude returned found
      and printed == report.text(found, Extras { scores, stats: options.stats })
  }

  claim if succeeds {
    last conclude returned found and result == report.exit_code(found)
  }

  conclusion = conclude(options)
  extras = Extras { scores: options.has_score_option(), stats: options.stats }
  io.write_stdout(report.text(conclusion, extras)) catch e {
    fail Failure { exit_code: broke_down, message: "the output is incomplete: {e}" }
  }

  report.exit_code(conclusion)
}

fn run_as_worker() -> u8 {
  worker.serve() catch e {
    return io.report(broke_down, "gridfill: a worker gave up: {e}")
  }

  0
}

pub fn main() -> u8 {
  if Env.args() is ["--worker"] { return run_as_worker() }

  options = cli.read<Options>("gridfill") catch e { return cli.report(e) }
  run(options) catch failure {
    io.report(failure.exit_code, "gridfill: {system.unquoted_line(failure.message)}")
  }
}
