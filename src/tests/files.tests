// Which grids and lists are accepted, and what the others are told.
import server/scenarios { run_command, write_file }
import ./helpers/outputs { earliest_fill, refusal }
import ./helpers/scenes { with_files }

test "a byte-order mark is skipped" with scenarios {
  with_files("\u{feff}..", "\u{feff}at", () => { expect run_command("grid words").exit_code == 0 })
}

test "bad input is refused, with its place" with scenarios {
  with_files(".. ..", "at it's", () => {
    expect run_command("grid words") == refusal("words: line 2: a word can only have A-Z and 0-9")
    expect run_command("words grid")
      == refusal("words: line 2, column 3: expected #, ., A-Z or 0-9")
    expect run_command("grid x") == refusal("\"x\": no such file or folder")
  })
}

test "a byte that isn't UTF-8 is refused with its line" with scenarios {
  with_files(".. ..", "at", () => {
    file = each("grid", "words")
    write_file(file, concat(["AT\r\n\nN", [u8(0xe9)], "\nTO\n"]))  // é in Latin-1
    expect run_command("grid words") == refusal("{file}: line 3: it isn't UTF-8 text")
  })
}

test "every byte that a file can't have is refused with its line" with scenarios {
  byte = u8(each(0..256))
  (file, allowed) = each(("grid", "\n#."), ("words", "\n"))
  if byte.is_letter() or byte.is_digit() or allowed.bytes.has(byte) { return }
  with_files("...", "ant", () => {
    write_file(file, concat(["ANT\nA", [byte], "T\n"]))
    result = run_command("grid words")
    expect result.exit_code == 2 and result.stderr.starts_with("gridfill: {file}: line 2")
  })
}

test "words that have run together on one line are refused, and not dropped" with scenarios {
  // Lines that end in CR alone, and two lists that were joined with no line break between them.
  with_files(".. ..", each("at;50\ran;40\rto;30\rno;20\r", "at;50an;40 to;30 no;20"), () => {
    result = run_command("grid words")
    expect result.exit_code == 2 and result.stderr.starts_with("gridfill: words: line 1: ")
  })
}

test "a bad score is refused with what was expected there" with scenarios {
  (words, options, expected) = each(
    ("to;30 at;50an;40", "", "one word on a line, as in OREO;50 or OREO;50;a note"),
    ("at;50 an;1.2.3", "--by-score", "a score of one to nine digits, as in OREO;50"),
  )

  with_files("..", words, () => {
    expect run_command("grid words {options}") == refusal("words: line 2: expected {expected}")
  })
}

test "a word of digits isn't lost in the score before it" with scenarios {
  with_files("...", "at;40 oreo;50007;30", () => {
    expect run_command("grid words {each("", "--by-score", "--min-score 0", "--cleanest")}")
      == refusal("words: line 2: a note can't be only a number, as if two lines had run together")
  })
}

test "a score that isn't a number is refused without a score option" with scenarios {
  with_files("..", "at;50  an;{each("1.2.3", "--", ".", "2027-01-06", "-")}", () => {
    expect run_command("grid words")
      == refusal("words: line 3: expected a number for the score, as in OREO;50")
  })
}

test "scores that are numbers or empty, and notes, are ignored without a score option"
    with scenarios {
  with_files("", "", () => {
    write_file("grid", "\n \n..\r\n..\r\n\r\n\n")
    write_file("words", "at;-7;since 1912\n\nas; .5 ;1.2.3\nso;\nto;+5.;\nif;;-\n")
    expect run_command("grid words")
      == earliest_fill("AT SO", ["1-Across AT", "1-Down AS", "2-Down TO", "3-Across SO"])
  })
}

test "a grid that can't be filled is refused, with the reason" with scenarios {
  (rows, reason) = each(
    ("#", "the grid has no slots"),
    (".. ...", "line 2: this row isn't as long as the first"),
    ("..## ###.", "row 2, column 4: no slot goes through this square"),
  )

  with_files(rows, "at", () => {
    expect run_command("grid words") == refusal("grid: {reason}")
  })
}

test "two drafts in one file are refused, and not searched as one tall grid" with scenarios {
  with_files(".. ..  .. ..", "at as so to is in no", () => {
    expect run_command("grid words --allow-repeats")
      == refusal("grid: line 3: a grid can't have an empty line between its rows")
  })
}
