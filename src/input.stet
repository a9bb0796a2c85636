// Reads the grid and the word list from the files that the command line names.
import cli
import io
import ./failure { Failure, bad_input }
import ./grid
import ./options { Options }
import ./scores { Inputs }
import ./word_list { Scoring }

pub fn read_inputs(options: Options) -> Inputs {
  claim if succeeds {
    grid.only_cross(result.grid.slots) and result.list.all_distinct(entry => entry.word)
  }

  claim if succeeds { result.allows_repeats == options.allow_repeats }

  // The scores are used just when an option asks for them.
  claim before word_list.parse(_, used) {
    (used is :required) == (options.by_score or options.min_score is not none or options.cleanest)
  }

  claim if succeeds {
    last word_list.parse returned parsed
      and if options.by_score {
        scores.is_ranked_from(result.list, parsed)
      } else {
        result.list == parsed
      }
  }

  grid_text = read_text(options.grid)
  words_text = read_text(options.words)
  given = grid.parse(grid_text) catch e { fail refusal("{options.grid}: {e}") }
  scoring: Scoring = if options.has_score_option() { :required } else { :ignored }
  var list = word_list.parse(words_text, scoring) catch e { fail refusal("{options.words}: {e}") }
  if options.by_score { scores.rank_by_score(edit list) }
  Inputs { grid: given, list, allows_repeats: options.allow_repeats }
}

// Reads a file that an editor may have begun with a byte-order mark.
fn read_text(file: cli.File) -> Text {
  bytes = io.read(file.path()) catch e { fail refusal("{e}") }
  text = bytes.utf8() else {
    index = bytes.split('\n').list().find_where(line => line.utf8() is none)
      else panic("no character spans two lines")
    fail refusal("{file}: line {index + 1}: it isn't UTF-8 text")
  }

  text.trim_prefix("\u{feff}")
}

fn refusal(take message: Text) -> Failure { Failure { exit_code: bad_input, message } }
