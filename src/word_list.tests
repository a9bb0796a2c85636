const entries: List<(Text, Text)> = [("AT", "50"), ("R2D2", "-7"), ("OREO", "2.5")]

// The entries with their scores, and with this text in place of each line break.
fn list_with(between: Str, note: Str) -> Text {
  entries.map(((word, score)) => "{word};{score}{note}").join(between)
}

test "a list with scores and notes is read" {
  text = list_with(each("\n", "\r\n", " \n\n"), each("", ";", "; A café's name?"))
  expect parse(text) == ["AT", "R2D2", "OREO"]
}

test "whatever comes between its entries, a list is refused or loses no word" (odd: Text) {
  between = each("", "\r", " ", "\t", ",", ";", "\u{2028}", odd)
  words = parse(list_with(between, each("", ";", ";a note"))) catch _ { return }
  for (listed, _) in entries { expect words.any(word => word.ends_with(listed)) }
}
