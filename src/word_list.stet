// The ranked word list: one word on each line, best first.
import ./grid

// A word's position in the list, from 0.
pub type Rank = Size

pub type Word = Text where it.bytes.all(grid.is_letter)

const max_score_digits = 9
pub type Score = Size where it <= 999_999_999

pub data ScoredWord { word: Word, score: Score }

pub type ListError =
  | bad_word(line: Int)
  | bad_score(line: Int)
  | not_a_number(line: Int)
  | number_for_note(line: Int)
  | no_score(line: Int)

ListError is Shown {
  fn text(self) -> LogLine {
    match self {
      :bad_word(line) => "line {line}: a word can only have A-Z and 0-9"
      :bad_score(line) =>
        "line {line}: expected one word on a line, as in OREO;50 or OREO;50;a note"
      :not_a_number(line) => "line {line}: expected a number for the score, as in OREO;50"
      :number_for_note(line) =>
        "line {line}: a note can't be only a number, as if two lines had run together"
      :no_score(line) => "line {line}: expected a score of one to nine digits, as in OREO;50"
    }
  }
}

spec fn word_on(line: Str) -> [u8] { line.cut(';').0.trim().upper_ascii() }

// The words on these lines, each in its first place.
spec fn words_on(lines: [Str]) -> [[u8]] {
  line = lines.last() else return []
  earlier = words_on(lines[..lines.size - 1])
  if line.is_blank() or earlier.has(word_on(line)) { earlier } else { earlier + [word_on(line)] }
}

spec fn digits_on(line: Str) -> Str { (line.cut(';').1 else "").cut(';').0.trim() }

// The scores on the lines where those words are first.
spec fn scores_on(lines: [Str]) -> [Int] {
  line = lines.last() else return []
  before = lines[..lines.size - 1]
  if line.is_blank() or words_on(before).has(word_on(line)) { return scores_on(before) }
  scores_on(before) + [value_of_digits(digits_on(line).bytes, 10)]
}

// Returns the words in capitals. One that's listed twice keeps its first place.
pub fn parse(text: Str) -> List<Word> {
  claim if succeeds { result.map(word => word.bytes) == words_on(text.lines()) }

  // So two different ranks are never the same word.
  claim if succeeds { result.all_distinct(word => word) }

  var words = Set<Word>()
  for index, line in text.lines() {
    invariant words.items().map(entry => entry.key.bytes) == words_on(text.lines()[..index])

    if line.is_blank() { continue }
    (word, score) = split_line(line, index + 1)
    if not score.is_empty() and not is_number(score) { fail ListError.not_a_number(index + 1) }
    words.add(word)
  }

  words.keys()
}

// Like `parse`, but every line needs a score. A word that's listed twice keeps its first one.
pub fn parse_scored(text: Str) -> List<ScoredWord> {
  claim if succeeds {
    result.map(entry => entry.word.bytes) == words_on(text.lines())
  }

  claim if succeeds {
    result.map(entry => Int(entry.score)) == scores_on(text.lines())
  }

  claim if succeeds { result.all_distinct(entry => entry.word) }

  var seen = Set<Word>(), list = List<ScoredWord>()
  for index, line in text.lines() {
    invariant seen.items().map(entry => entry.key.bytes) == words_on(text.lines()[..index])
    invariant list.size == seen.size
      and every at, entry in list { entry.word == seen.items()[at].key }
    invariant list.map(entry => Int(entry.score)) == scores_on(text.lines()[..index])

    if line.is_blank() { continue }
    (word, digits) = split_line(line, index + 1)
    score = parse_score(digits) else fail ListError.no_score(index + 1)
    if seen.add(word) { list.push(ScoredWord { word, score }) }
  }

  list
}

// Returns the word and the text of the score, from a line such as "OREO", "OREO;50" or
// "OREO;50;a note".
fn split_line(line: Str, line_number: Int) -> (Word, Str) {
  claim if succeeds {
    result.0.bytes == word_on(line) and result.1 == digits_on(line)
  }

  (before_score, rest) = line.cut(';')
  word = before_score.trim().upper_ascii()
  if word.is_empty() or not word.bytes.all(grid.is_letter) { fail ListError.bad_word(line_number) }
  if not is_score_and_note(rest else "") { fail ListError.bad_score(line_number) }

  // OREO;50 and 007;30 make OREO;50007;30 if the line break between them is missing.
  (score, note) = (rest else "").cut(';')
  if is_number((note else "").trim()) { fail ListError.number_for_note(line_number) }
  (word, score.trim())
}

fn parse_score(digits: Str) -> Score? {
  if digits.size > max_score_digits { return none }
  Score.of(try digits.parse_digits(10))
}

// An optional sign, and then one or more digits with at most one decimal point.
fn is_number(text: Str) -> Bool {
  unsigned = text.strip_prefix("+") else text.trim_prefix("-")
  (whole, fraction) = unsigned.cut('.')
  digits = whole + (fraction else "")
  not digits.is_empty() and digits.bytes.all(byte => byte.is_digit())
}

// What follows a word may be ignored, so it mustn't be able to hide the next entry.
fn is_score_and_note(text: Str) -> Bool {
  (score, note) = text.trim().cut(';')
  score.trim().bytes.all(byte => byte is '0'..='9' | '+' | '-' | '.')
    and not (note else "").bytes.any(byte => byte is ';' | '\r')
}

expect parse("") == []
expect parse("tea\r\n\n  Ale ;60\nTEA\nr2d2") == ["TEA", "ALE", "R2D2"]
expect parse("tea\n\nice cream") fails :bad_word(3)
expect parse("café") fails :bad_word(1)
expect parse(";50") fails :bad_word(1)
expect parse("tea;\nale;ipa") fails :bad_score(2)
expect parse("tea;50;hot\rale") fails :bad_score(1)
