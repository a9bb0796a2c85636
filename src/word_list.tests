fn words(text: Str) -> List<Word> { parse(text, :ignored).map(entry => entry.word) }

fn scored(text: Str) -> List<Text> {
  parse(text, :required).map(entry => "{entry.word} {entry.score}")
}

test "words are read in capitals, each in its first place" {
  expect words("") == []
  expect words("tea\r\n\n  Ale ;60\nTEA\nr2d2") == ["TEA", "ALE", "R2D2"]
}

test "a bad line is refused, with its number and its problem" {
  expect words("tea\n\nice cream") fails BadLine { number: 3, problem: :bad_word }
  expect words("café") fails BadLine { number: 1, problem: :bad_word }
  expect words(";50") fails BadLine { number: 1, problem: :bad_word }
  expect words("tea;\nale;ipa") fails BadLine { number: 2, problem: :may_hide_a_word }
  expect words("tea;50;hot\rale") fails BadLine { number: 1, problem: :may_hide_a_word }
}

test "a line with several problems is refused for the first" {
  (line, problem): (Str, Problem) = each(
    ("it's;x;7", :bad_word),
    ("at;x;7", :may_hide_a_word),
    ("at;--;\r7", :may_hide_a_word),
    ("at;--;7", :note_is_a_number),
  )

  expect parse(line, each(Scoring.all)) fails BadLine { number: 1, problem }
}

const entries: List<(Text, Text)> = [("AT", "50"), ("R2D2", "-7"), ("OREO", "2.5")]

// The entries with their scores, and with this text in place of each line break.
fn list_with(between: Str, note: Str) -> Text {
  entries.map(((word, score)) => "{word};{score}{note}").join(between)
}

test "a list with scores and notes is read" {
  text = list_with(each("\n", "\r\n", " \n\n"), each("", ";", "; A café's name?"))
  expect words(text) == ["AT", "R2D2", "OREO"]
}

test "whatever comes between its entries, a list is refused or loses no word" (odd: Text) {
  between = each("", "\r", " ", "\t", ",", ";", "\u{2028}", odd)
  found = words(list_with(between, each("", ";", ";a note"))) catch _ { return }
  for (listed, _) in entries { expect found.any(word => word.ends_with(listed)) }
}

test "a score has one to nine digits, and may have spaces around it and a note after it" {
  expect scored("") == []
  expect scored("at;0\r\n \n an ; 045 \nto;999999999;a note\nno;000000007;")
    == ["AT 0", "AN 45", "TO 999999999", "NO 7"]
}

test "a word that's listed twice has its first line's place and score" {
  expect scored("at;10\nan;20\nAT;30\nto;5\nan;1") == ["AT 10", "AN 20", "TO 5"]
}

test "a line with no such score is refused, even if its word is a repeat" {
  rest = each("", ";", "; ", ";;a", ";-7", ";+7", ";2.5", ";5.", ";1000000000", ";0000000001")
  text = "at;50\n\n{each("an", "at")}{rest}\nit's;50"
  expect scored(text) fails BadLine { number: 3, problem: :score_not_digits }
  expect words(text) fails BadLine { number: 4, problem: :bad_word }
}

test "what's refused without scores is refused with them" {
  expect scored("at;50\nit's;50") fails BadLine { number: 2, problem: :bad_word }
  expect scored("at;50\nat;;50") fails BadLine { number: 2, problem: :note_is_a_number }
  expect scored(each("at;50an;40", "at;5 0", "at;50;hot\ran", "at;50;a;40")) fails BadLine {
    number: 1,
    problem: :may_hide_a_word,
  }
}

// Every text of up to `most` of these characters.
fn texts_of(characters: Str, most: Size) -> List<Text> {
  if most == 0 { return [""] }
  shorter = texts_of(characters, most - 1)
  [""] + characters.char_list().flat_map(first => shorter.map(rest => "{first}{rest}"))
}

// Writes out the numbers of up to four characters that have no digits but 0 and 9.
fn short_numbers() -> Set<Text> {
  var numbers = Set<Text>()
  for digits in texts_of("09", 4) {
    if digits.is_empty() { continue }
    for sign in ["", "+", "-"] {
      numbers.put("{sign}{digits}")
      for point in 0..=digits.size { numbers.put("{sign}{digits[..point]}.{digits[point..]}") }
    }
  }

  numbers
}

fn is_accepted(text: Str) -> Bool {
  _ = words(text) catch _ { return false }
  true
}

test "without a score option, a score is accepted just if it's a number or empty" {
  numbers = short_numbers()
  misjudged = texts_of("+-.09e ", 4).first_where(score => {
    is_accepted("at;{score}") != (score.is_blank() or numbers.has(score.trim()))
  })

  expect misjudged == none
}

test "two scored lines that have run together are refused, whatever their words" {
  first = "{each("oreo", "1912")};50{each("", ";", ";a note")}"
  word = each("at", "r2d2", "2at", "7", "007")
  ending = each("", " \r\n", ";", ";a note")
  for score in short_numbers() {
    joined = "{first}{word};{score}{ending}"
    expect words(joined) fails
    expect scored(joined) fails
  }
}

test "a note is refused just if it's only a number" {
  numbers = short_numbers()
  misjudged = texts_of("+-.09e ", 4)
    .first_where(note => { is_accepted("at;50;{note}") == numbers.has(note.trim()) })

  expect misjudged == none
}
