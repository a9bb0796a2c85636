// The command line. The comments on Options are the text of --help.
import cli
import ./pool { Retries }
import ./scores { MinScore }
import ./search { Budget }

// Fills a crossword grid, and prints the earliest fill in word-list order.
pub data Options {
  grid: cli.File,            // a row on each line, with # for a block and . for a blank
  words: cli.File,           // a word on each line, best first
  workers: Count?,           // how many workers to run at once (default: one for each CPU)
  budget: Budget = 100_000,  // how many words each branch may place
  branches: Count = 64,      // split the search into at least this many branches, if it can be
  timeout: Timeout = 10s,    // how long a worker may be silent
  retries: Retries = 3,      // how often to retry a branch whose worker fails
  allow_repeats: Bool,       // let one word fill several slots
  by_score: Bool,            // rank the words by their scores, as in OREO;50, highest first
  min_score: MinScore?,      // leave out the words that score less than this
  cleanest: Bool,            // look for the fill whose lowest score is highest
  stats: Bool,               // end the answer with how much searching it took
}

Options is cli.Cli { grid as "GRID", words as "WORDS", workers as "-j --workers" }

type Count = Int where it >= 1

// It has to leave room for a few heartbeats.
type Timeout = Duration where it >= 1s, "has to be at least 1s"

// A score option has the list's scores read, and shown with the fill.
pub fn Options.has_score_option(self) -> Bool { @by_score or @min_score is not none or @cleanest }
