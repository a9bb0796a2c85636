// Reads the grid and the word list from the files that the command line names.
import cli
import io
import ./failure { Failure, bad_input }
import ./grid { Grid }
import ./options { Options }
import ./puzzle { Puzzle }
import ./scores { Inputs }
import ./word_list

// Reads a file that an editor may have begun with a byte-order mark.
fn read_text(file: cli.File) -> Text {
  bytes = io.read(file.path()) catch e { fail Failure { exit_code: bad_input, message: "{e}" } }
  text = bytes.utf8() else {
    index = bytes.split('\n').list().find_where(line => line.utf8() is none)
      else panic("no character spans two lines")
    fail Failure { exit_code: bad_input, message: "{file}: line {index + 1}: it isn't UTF-8 text" }
  }

  text.trim_prefix("\u{feff}")
}

// Returns the grid, and the text of the list.
fn read_files(options: Options) -> (Grid, Text) {
  claim if succeeds { grid.only_cross(result.0.slots) }

  grid_text = read_text(options.grid)
  words_text = read_text(options.words)
  given = grid.parse(grid_text) catch e {
    fail Failure { exit_code: bad_input, message: "{options.grid}: {e}" }
  }

  (given, words_text)
}

pub fn read_puzzle(options: Options) -> Puzzle {
  claim if succeeds {
    grid.only_cross(result.grid.slots) and result.words.all_distinct(word => word)
  }

  claim if succeeds { result.allows_repeats == options.allow_repeats }
  claim if succeeds {
    last word_list.parse returned parsed
      and result.words[..result.listed] == parsed.map(entry => entry.word)
  }

  (given, words_text) = read_files(options)
  list = word_list.parse(words_text, :ignored) catch e {
    fail Failure { exit_code: bad_input, message: "{options.words}: {e}" }
  }

  Puzzle.new(given, list.map(entry => entry.word), options.allow_repeats)
}

pub fn read_with_scores(options: Options) -> Inputs {
  claim if succeeds {
    grid.only_cross(result.grid.slots) and result.list.all_distinct(entry => entry.word)
  }

  claim if succeeds { result.allows_repeats == options.allow_repeats }
  claim if succeeds {
    last word_list.parse returned parsed
      and if options.by_score {
        scores.is_ranked_from(result.list, parsed)
      } else {
        result.list == parsed
      }
  }

  (given, words_text) = read_files(options)
  var list = word_list.parse(words_text, :required) catch e {
    fail Failure { exit_code: bad_input, message: "{options.words}: {e}" }
  }

  if options.by_score { scores.rank_by_score(edit list) }
  Inputs { grid: given, list, allows_repeats: options.allow_repeats }
}
