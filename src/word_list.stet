// The ranked word list: one word on each line, best first.
import ./grid

// A word's position in the list, from 0.
pub type Rank = Size

pub type Word = Text where it.bytes.all(grid.is_letter)

pub data BadWord { line: Int }

BadWord is Shown {
  fn text(self) -> LogLine { "line {@line}: a word can only have A-Z and 0-9" }
}

spec fn word_on(line: Str) -> [u8] { line.cut(';').0.trim().upper_ascii() }

// The words on these lines, each in its first place.
spec fn words_on(lines: [Str]) -> [[u8]] {
  line = lines.last() else return []
  earlier = words_on(lines[..lines.size - 1])
  if line.is_blank() or earlier.has(word_on(line)) { earlier } else { earlier + [word_on(line)] }
}

// Returns the words in capitals. One that's listed twice keeps its first place.
pub fn parse(text: Str) -> List<Word> {
  claim if succeeds { result.map(word => word.bytes) == words_on(text.lines()) }

  // So two different ranks are never the same word.
  claim if succeeds { result.all_distinct(word => word) }

  var words = Set<Word>()
  for index, line in text.lines() {
    invariant words.items().map(entry => entry.key.bytes) == words_on(text.lines()[..index])

    if line.is_blank() { continue }

    // Published lists have lines such as "OREO;50". Only the order of the lines ranks the words.
    (before_score, _) = line.cut(';')
    word = before_score.trim().upper_ascii()
    if word.is_empty() or not word.bytes.all(grid.is_letter) { fail BadWord { line: index + 1 } }
    words.add(word)
  }

  words.keys()
}

expect parse("") == []
expect parse("tea\r\n\n  Ale ;60\nTEA\nr2d2") == ["TEA", "ALE", "R2D2"]
expect parse("tea\n\nice cream") fails BadWord { line: 3 }
expect parse("café") fails BadWord { line: 1 }
expect parse(";50") fails BadWord { line: 1 }
