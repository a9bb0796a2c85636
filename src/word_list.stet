// The ranked word list: one word on each line, best first.
import ./grid

// A word's position in the list, from 0.
pub type Rank = Size

pub type Word = Text where it.bytes.all(grid.is_letter)

const max_score_digits = 9
pub type Score = Size where it <= 999_999_999

pub data ScoredWord { word: Word, score: Score }

// If scores are required, every line needs one. If they're ignored, all the words tie at 0.
pub type Scoring = required | ignored

pub table Problem    | message: LogLine {
  bad_word           | "a word can only have A-Z and 0-9"
  may_hide_a_word    | "expected one word on a line, as in OREO;50 or OREO;50;a note"
  note_is_a_number   | "a note can't be only a number, as if two lines had run together"
  score_not_a_number | "expected a number for the score, as in OREO;50"
  score_not_digits   | "expected a score of one to nine digits, as in OREO;50"
}

pub data BadLine { number: Int, problem: Problem }

BadLine is Shown {
  fn text(self) -> LogLine { "line {@number}: {@problem.message}" }
}

spec fn word_on(line: Str) -> [u8] { line.cut(';').0.trim().upper_ascii() }

// The words on these lines, each in its first place.
spec fn words_on(lines: [Str]) -> [[u8]] {
  line = lines.last() else return []
  earlier = words_on(lines[..lines.size - 1])
  if line.is_blank() or earlier.has(word_on(line)) { earlier } else { earlier + [word_on(line)] }
}

spec fn digits_on(line: Str) -> Str { (line.cut(';').1 else "").cut(';').0.trim() }

// The scores on the lines where those words are first.
spec fn scores_on(lines: [Str]) -> [Int] {
  line = lines.last() else return []
  before = lines[..lines.size - 1]
  if line.is_blank() or words_on(before).has(word_on(line)) { return scores_on(before) }
  scores_on(before) + [value_of_digits(digits_on(line).bytes, 10)]
}

// Returns the words in capitals. One that's listed twice keeps its first place and score.
pub fn parse(text: Str, scoring: Scoring) -> List<ScoredWord> {
  claim if succeeds {
    result.map(entry => entry.word.bytes) == words_on(text.lines())
  }

  claim if succeeds and scoring is :required {
    result.map(entry => Int(entry.score)) == scores_on(text.lines())
  }

  // So two different ranks are never the same word.
  claim if succeeds { result.all_distinct(entry => entry.word) }

  var scores = Map<Word, Score>()
  for index, line in text.lines() {
    invariant scores.entry_list().map(entry => entry.key.bytes) == words_on(text.lines()[..index])
    invariant if scoring is :required {
      scores.entry_list().map(entry => Int(entry.value)) == scores_on(text.lines()[..index])
    }

    if line.is_blank() { continue }
    ScoredWord { word, score } = parse_line(line, scoring) catch problem {
      fail BadLine { number: index + 1, problem }
    }

    _ = scores.get_or_insert(word, score)
  }

  var list = List<ScoredWord>()
  list.reserve(scores.size)
  for (word, score) in scores.into_list() { list.push(ScoredWord { word, score }) }
  list
}

// Says what a good line is: "OREO", "OREO;50" or "OREO;50;a note". A line with several problems
// fails with the first that's tested here.
fn parse_line(line: Str, scoring: Scoring) -> ScoredWord {
  claim if succeeds { result.word.bytes == word_on(line) }
  claim if succeeds and scoring is :required {
    result.score == value_of_digits(digits_on(line).bytes, 10)
  }

  (first, rest) = line.cut(';')
  (second, third) = (rest else "").cut(';')
  word = first.trim().upper_ascii()
  score = second.trim()
  note = (third else "").trim_end()

  if word.is_empty() or not word.bytes.all(grid.is_letter) { fail Problem.bad_word }

  // The score and the note may be ignored, so they mustn't be able to hide the next entry.
  if score.bytes.any(byte => byte is not '0'..='9' | '+' | '-' | '.')
      or note.bytes.any(byte => byte is ';' | '\r') {
    fail Problem.may_hide_a_word
  }

  // OREO;50 and 007;30 make OREO;50007;30 if the line break between them is missing.
  if is_number(note.trim_start()) { fail Problem.note_is_a_number }

  match scoring {
    :required => ScoredWord { word, score: parse_score(score) else fail Problem.score_not_digits }
    :ignored if score.is_empty() or is_number(score) => ScoredWord { word, score: 0 }
    :ignored => fail Problem.score_not_a_number
  }
}

fn parse_score(digits: Str) -> Score? {
  if digits.size > max_score_digits { return none }
  Score.of(try digits.parse_digits(10))
}

// An optional sign, and then one or more digits with at most one decimal point.
fn is_number(text: Str) -> Bool {
  unsigned = text.strip_prefix("+") else text.trim_prefix("-")
  (whole, fraction) = unsigned.cut('.')
  digits = whole + (fraction else "")
  not digits.is_empty() and digits.bytes.all(byte => byte.is_digit())
}
