// The ranked word list: one word on each line, best first.
import ./grid

// A word's position in the list, from 0.
pub type Rank = Size

pub type Word = Text where it.bytes.all(grid.is_letter)

pub type ListError = bad_word(line: Int) | bad_score(line: Int)

ListError is Shown {
  fn text(self) -> LogLine {
    match self {
      :bad_word(line) => "line {line}: a word can only have A-Z and 0-9"
      :bad_score(line) =>
        "line {line}: expected one word on a line, as in OREO;50 or OREO;50;a note"
    }
  }
}

spec fn word_on(line: Str) -> [u8] { line.cut(';').0.trim().upper_ascii() }

// The words on these lines, each in its first place.
spec fn words_on(lines: [Str]) -> [[u8]] {
  line = lines.last() else return []
  earlier = words_on(lines[..lines.size - 1])
  if line.is_blank() or earlier.has(word_on(line)) { earlier } else { earlier + [word_on(line)] }
}

// Returns the words in capitals. One that's listed twice keeps its first place.
pub fn parse(text: Str) -> List<Word> {
  claim if succeeds { result.map(word => word.bytes) == words_on(text.lines()) }

  // So two different ranks are never the same word.
  claim if succeeds { result.all_distinct(word => word) }

  var words = Set<Word>()
  for index, line in text.lines() {
    invariant words.items().map(entry => entry.key.bytes) == words_on(text.lines()[..index])

    if line.is_blank() { continue }

    // Published lists have lines such as "OREO;50". Only the order of the lines ranks the words.
    (before_score, rest) = line.cut(';')
    word = before_score.trim().upper_ascii()
    if word.is_empty() or not word.bytes.all(grid.is_letter) { fail ListError.bad_word(index + 1) }
    if not is_score_and_note(rest else "") { fail ListError.bad_score(index + 1) }
    words.add(word)
  }

  words.keys()
}

// What follows a word is ignored, so it mustn't be able to hide the next entry.
fn is_score_and_note(text: Str) -> Bool {
  (score, note) = text.trim().cut(';')
  score.trim().bytes.all(byte => byte is '0'..='9' | '+' | '-' | '.')
    and not (note else "").bytes.any(byte => byte is ';' | '\r')
}

expect parse("") == []
expect parse("tea\r\n\n  Ale ;60\nTEA\nr2d2") == ["TEA", "ALE", "R2D2"]
expect parse("tea\n\nice cream") fails :bad_word(3)
expect parse("café") fails :bad_word(1)
expect parse(";50") fails :bad_word(1)
expect parse("tea;\nale;ipa") fails :bad_score(2)
expect parse("tea;50;hot\rale") fails :bad_score(1)
