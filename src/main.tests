// These tests run the real main on a simulated machine.
import server/scenarios { CommandResult, run_command, start_command, write_file }
import ./tests/helpers/model
import ./puzzle { Puzzle }
import ./tests/helpers/samples { each_puzzle, random_puzzle, scored_lines }

// Runs a test's commands on a machine with the files `grid` and `words`, whose lines are given here
// with spaces between them.
fn with_files(rows: Str, words: Str, scene: fn()) {
  scenarios.run(main, autostart: false, other_programs: _ => main(), () => {
    write_file("grid", rows.replace(" ", "\n"))
    write_file("words", words.replace(" ", "\n"))
    scene()
  })
}

test "it prints the grid, its words and the verdict" with scenarios {
  with_files("#.. ... ..#", "at he to ton how ow en", () => {
    expect run_command("grid words") == CommandResult {
      stdout: """
        #HE
        TON
        OW#

        1-Across HE
        1-Down HOW
        2-Down EN
        3-Across TON
        3-Down TO
        4-Across OW

        This is the earliest fill.

        """,
    }
  })
}

test "a word is repeated only if that's allowed" with scenarios {
  with_files("..#..", "at", () => {
    expect run_command("grid words")
      == CommandResult { exit_code: 1, stdout: "There is no fill.\n" }
    expect run_command("grid words --allow-repeats").stdout.starts_with("AT#AT\n")
  })
}

// What the command prints for a fill. Its rows have spaces between them here.
fn fill_text(rows: Str, entries: [Str], last_lines: [Str]) -> Text {
  "{rows.replace(" ", "\n")}\n\n{entries.join("\n")}\n\n{last_lines.join("\n")}\n"
}

const is_earliest = "This is the earliest fill."

fn earliest_fill(rows: Str, entries: [Str]) -> CommandResult {
  CommandResult { stdout: fill_text(rows, entries, [is_earliest]) }
}

fn no_fill(line: Str) -> CommandResult { CommandResult { exit_code: 1, stdout: "{line}\n" } }

test "a written entry stands, though it isn't in the list" with scenarios {
  with_files("#.. TON ..#", "at he to how ow en", () => {
    expect run_command("grid words -j 3") == earliest_fill("#HE TON OW#", [
      "1-Across HE", "1-Down HOW", "2-Down EN", "3-Across TON", "3-Down TO", "4-Across OW",
    ])
  })
}

test "written entries may cross, and have digits and small letters" with scenarios {
  with_files("r2d 2.. x..", "2at 2to 2an dno xoo doe xte xoe 2ao 2tt", () => {
    expect run_command("grid words -j 2") == earliest_fill("R2D 2AO XTE", [
      "1-Across R2D", "1-Down R2X", "2-Down 2AT", "3-Down DOE", "4-Across 2AO", "5-Across XTE",
    ])
  })
}

test "a slot with a blank needs a listed word, even if its crossings complete it" with scenarios {
  with_files("#.. T.N ..#", "at he to how ow en", () => {
    expect run_command("grid words")
      == no_fill("There is no fill: no word in the list fits 3-Across.")
  })
}

test "writing an entry doesn't add it to the list" with scenarios {
  with_files("ZQ#Z.", "at", () => {
    expect run_command("grid words {each("--allow-repeats", "")}")
      == no_fill("There is no fill: no word in the list fits 2-Across.")
  })
}

test "a written entry can't fill another slot" with scenarios {
  with_files("..#AT", "at an", () => {
    expect run_command("grid words") == earliest_fill("AN#AT", ["1-Across AN", "2-Across AT"])
  })
}

test "an entry that's written twice has no fill, and isn't blamed" with scenarios {
  with_files("ZQ#ZQ#..", "at", () => {
    expect run_command("grid words") == no_fill("There is no fill.")
  })
}

test "a branch's search goes on past a written entry" with scenarios {
  with_files("..#ZQ#..", "at an", () => {
    expect run_command("grid words --allow-repeats --branches 1")
      == earliest_fill("AT#ZQ#AT", ["1-Across AT", "2-Across ZQ", "3-Across AT"])
  })
}

test "a grid with no blanks is its own fill on any budget, whatever the list has" with scenarios {
  with_files("ZQ QZ", each("", "zq", "qz zq"), () => {
    expect run_command("grid words --allow-repeats {each("", "--branches 1 --budget 1")}")
      == earliest_fill("ZQ QZ", ["1-Across ZQ", "1-Down ZQ", "2-Down QZ", "3-Across QZ"])
  })
}

test "a grid with no blanks places no words, even if its entries are listed" with scenarios {
  with_files("AT SO", "as at so to", () => {
    expect run_command("grid words --branches 1 --budget 1 --stats") == CommandResult {
      stdout: fill_text(
        "AT SO",
        ["1-Across AT", "1-Down AS", "2-Down TO", "3-Across SO"],
        [is_earliest, "Searched 1 of 1 branch and placed 0 words. {longest_placed} 0."],
      ),
    }
  })
}

test "a written entry that's in the list counts toward the budget" with scenarios {
  with_files("..#AT", "at an", () => {
    expect run_command("grid words --branches 1 --budget 2").exit_code == 0
    expect run_command("grid words --branches 1 --budget 1").exit_code == 4
  })
}

test "running out of budget isn't mistaken for having no fill" with scenarios {
  with_files(".. ..", "at an to no", () => {
    expect run_command("grid words --branches 2 --budget 3").exit_code == 0
    expect run_command("grid words --branches 2 --budget 2") == CommandResult {
      exit_code: 4,
      stdout: "No fill was found, but there may be one: 2 branches ran out of budget.\n",
    }
  })
}

test "a fill is marked with how many earlier branches ran out of budget" with scenarios {
  with_files("..#..#A.#A.#A.", "no ah as an be", () => {
    expect run_command("grid words --branches 2 --budget 5 -j 3") == CommandResult {
      exit_code: 3,
      stdout: fill_text(
        "BE#NO#AH#AS#AN",
        ["1-Across BE", "2-Across NO", "3-Across AH", "4-Across AS", "5-Across AN"],
        ["Possibly not the earliest fill: 4 earlier branches ran out of budget."],
      ),
    }
  })
}

test "having more workers than branches doesn't split the search further" with scenarios {
  with_files(".. ..", "at an to no", () => {
    expect run_command("grid words --branches 1 --budget 3 {each("-j 1", "-j 2", "-j 100", "")}")
      == CommandResult {
        exit_code: 4,
        stdout: "No fill was found, but there may be one: 1 branch ran out of budget.\n",
      }
  })
}

test "given letters are kept when their word is far down the list" with scenarios {
  words = List.filled_by(3 * 26, n => "{Char(u8('A' + n / 26))}{Char(u8('A' + n % 26))}")
  with_files("ZA", "{words.join(" ")} ZA", () => {
    expect run_command("grid words")
      == CommandResult { stdout: "ZA\n\n1-Across ZA\n\nThis is the earliest fill.\n" }
  })
}

test "a fill of hundreds of slots gets back from its worker" with scenarios {
  words = List.filled_by(200, n => n.zero_pad(3))
  with_files(List.filled(200, "...").join("#"), words.join(" "), () => {
    result = run_command("grid words --branches 1")
    expect result.exit_code == 0 and result.stdout.lines()[0] == words.join("#")
  })
}

test "a byte-order mark is skipped" with scenarios {
  with_files("\u{feff}..", "\u{feff}at", () => { expect run_command("grid words").exit_code == 0 })
}

fn refusal(message: Str) -> CommandResult {
  CommandResult { exit_code: 2, stderr: "gridfill: {message}\n" }
}

test "bad input is refused, with its place" with scenarios {
  with_files(".. ..", "at it's", () => {
    expect run_command("grid words") == refusal("words: line 2: a word can only have A-Z and 0-9")
    expect run_command("words grid")
      == refusal("words: line 2, column 3: expected #, ., A-Z or 0-9")
    expect run_command("grid x") == refusal("\"x\": no such file or folder")
  })
}

test "a byte that isn't UTF-8 is refused with its line" with scenarios {
  with_files(".. ..", "at", () => {
    file = each("grid", "words")
    write_file(file, concat(["AT\r\n\nN", [u8(0xe9)], "\nTO\n"]))  // é in Latin-1
    expect run_command("grid words") == refusal("{file}: line 3: it isn't UTF-8 text")
  })
}

test "every byte that a file can't have is refused with its line" with scenarios {
  byte = u8(each(0..256))
  (file, allowed) = each(("grid", "\n#."), ("words", "\n"))
  if byte.is_letter() or byte.is_digit() or allowed.bytes.has(byte) { return }
  with_files("...", "ant", () => {
    write_file(file, concat(["ANT\nA", [byte], "T\n"]))
    result = run_command("grid words")
    expect result.exit_code == 2 and result.stderr.starts_with("gridfill: {file}: line 2")
  })
}

test "words that have run together on one line are refused, and not dropped" with scenarios {
  // Lines that end in CR alone, and two lists that were joined with no line break between them.
  with_files(".. ..", each("at;50\ran;40\rto;30\rno;20\r", "at;50an;40 to;30 no;20"), () => {
    result = run_command("grid words")
    expect result.exit_code == 2 and result.stderr.starts_with("gridfill: words: line 1: ")
  })
}

test "a bad score is refused with what was expected there" with scenarios {
  (words, options, expected) = each(
    ("to;30 at;50an;40", "", "one word on a line, as in OREO;50 or OREO;50;a note"),
    ("at;50 an;1.2.3", "--by-score", "a score of one to nine digits, as in OREO;50"),
  )

  with_files("..", words, () => {
    expect run_command("grid words {options}") == refusal("words: line 2: expected {expected}")
  })
}

test "a word of digits isn't lost in the score before it" with scenarios {
  with_files("...", "at;40 oreo;50007;30", () => {
    expect run_command("grid words {each("", "--by-score", "--min-score 0", "--cleanest")}")
      == refusal("words: line 2: a note can't be only a number, as if two lines had run together")
  })
}

test "a score that isn't a number is refused without a score option" with scenarios {
  with_files("..", "at;50  an;{each("1.2.3", "--", ".", "2027-01-06", "-")}", () => {
    expect run_command("grid words")
      == refusal("words: line 3: expected a number for the score, as in OREO;50")
  })
}

test "scores that are numbers or empty, and notes, are ignored without a score option"
    with scenarios {
  with_files("", "", () => {
    write_file("grid", "\n \n..\r\n..\r\n\r\n\n")
    write_file("words", "at;-7;since 1912\n\nas; .5 ;1.2.3\nso;\nto;+5.;\nif;;-\n")
    expect run_command("grid words")
      == earliest_fill("AT SO", ["1-Across AT", "1-Down AS", "2-Down TO", "3-Across SO"])
  })
}

test "a grid that can't be filled is refused, with the reason" with scenarios {
  (rows, reason) = each(
    ("#", "the grid has no slots"),
    (".. ...", "line 2: this row isn't as long as the first"),
    ("..## ###.", "row 2, column 4: no slot goes through this square"),
  )

  with_files(rows, "at", () => {
    expect run_command("grid words") == refusal("grid: {reason}")
  })
}

test "two drafts in one file are refused, and not searched as one tall grid" with scenarios {
  with_files(".. ..  .. ..", "at as so to is in no", () => {
    expect run_command("grid words --allow-repeats")
      == refusal("grid: line 3: a grid can't have an empty line between its rows")
  })
}

test "the defaults are the ones in README.md" with scenarios {
  (option, default) =
    each(("--budget", "100000"), ("--branches", "64"), ("--timeout", "10s"), ("--retries", "3"))
  with_files("..", "at", () => {
    expect run_command("--help").stdout.lines().any(line => {
      line.trim().starts_with(option) and line.ends_with("({default} by default)")
    })
  })
}

test "bad options are refused" with scenarios {
  with_files("..", "at", () => {
    option =
      each("--budget 0", "--branches 0", "--workers 0", "--retries=-1", "--timeout 999ms", "extra")
    result = run_command("grid words {option}")
    expect result.exit_code == 2 and result.stdout == ""
  })
}

test "output that's lost is reported" with scenarios {
  with_files("..", "at", () => {
    process = start_command("grid words")
    process.close_output()
    expect process.wait_for_exit(1m) == 5
  })
}

test "--by-score ranks by each word's first score, and then by its line" with scenarios {
  with_files(".. ..", "ah;30 am;40 as;60 at;60 ha;50 ma;50 so;045 to;50 ah;99", () => {
    expect run_command("grid words --by-score -j 3") == CommandResult {
      stdout: fill_text(
        "AS TO",
        ["1-Across AS 60", "1-Down AT 60", "2-Down SO 45", "3-Across TO 50"],
        ["Lowest score 45 at 2-Down, average 53.8.", is_earliest],
      ),
    }

    expect run_command("grid words")
      == earliest_fill("AH MA", ["1-Across AH", "1-Down AM", "2-Down HA", "3-Across MA"])
  })
}

test "a score option needs a score on every line" with scenarios {
  with_files("..", "at;50  at an;50", () => {
    expect run_command("grid words {each("--by-score", "--min-score 0", "--cleanest")}")
      == refusal("words: line 3: expected a score of one to nine digits, as in OREO;50")
    expect run_command("grid words") == earliest_fill("AT", ["1-Across AT"])
  })
}

test "--min-score keeps the list's order, and goes by each word's first score" with scenarios {
  with_files(".. ..", "to;0 as;50 at;50 is;40 in;40 so;50 no;40 to;60 ah;39", () => {
    expect run_command("grid words --min-score 40") == CommandResult {
      stdout: fill_text(
        "IS NO",
        ["1-Across IS 40", "1-Down IN 40", "2-Down SO 50", "3-Across NO 40"],
        ["Lowest score 40 at 1-Across, average 42.5.", is_earliest],
      ),
    }
  })
}

test "a written entry stands whatever it scores" with scenarios {
  with_files("#.. TON ..#", "", () => {
    write_file("words", "at;10\nen;40\nhe;61\nhow;50;a question\now;40\nto;55\nton;5\n")
    entries = [
      "1-Across HE 61",
      "1-Down HOW 50",
      "2-Down EN 40",
      "3-Across TON written",
      "3-Down TO 55",
      "4-Across OW 40",
    ]

    summary = "Lowest score 40 at 2-Down, average 49.2."
    expect run_command("grid words --by-score --min-score 40")
      == CommandResult { stdout: fill_text("#HE TON OW#", entries, [summary, is_earliest]) }
  })
}

test "a written entry that scores too little fills no other slot, and still counts as a repeat"
    with scenarios {
  with_files("AT#A.", "at;10", () => {
    expect run_command("grid words --min-score 11 --allow-repeats")
      == no_fill("There is no fill: no word scoring 11 or more fits 2-Across.")
    write_file("grid", "AT#AT")
    expect run_command("grid words --min-score 11") == no_fill("There is no fill.")
  })
}

test "a slot is blamed with the minimum score, if one is given" with scenarios {
  (options, allowed) = each(
    ("--by-score", "in the list"),
    ("--cleanest", "in the list"),
    ("--min-score 0", "scoring 0 or more"),
    ("--min-score 050", "scoring 50 or more"),
    ("--min-score 10000000000", "scoring 10000000000 or more"),
  )

  with_files("...", "at;60", () => {
    expect run_command("grid words {options}")
      == no_fill("There is no fill: no word {allowed} fits 1-Across.")
  })
}

test "the slot that's blamed needn't be the first" with scenarios {
  with_files("..#...", "at;50", () => {
    expect run_command("grid words --min-score 0")
      == no_fill("There is no fill: no word scoring 0 or more fits 2-Across.")
  })
}

test "a score of 0 is shown, after a byte-order mark and before a note of two numbers"
    with scenarios {
  with_files("\u{feff}A.#..#..#..", "", () => {
    write_file("words", "\u{feff}to;0;19 12\nat;1\n")
    expect run_command("grid words --min-score 0 --allow-repeats") == CommandResult {
      stdout: fill_text(
        "AT#TO#TO#TO",
        ["1-Across AT 1", "2-Across TO 0", "3-Across TO 0", "4-Across TO 0"],
        ["Lowest score 0 at 2-Across, average 0.3.", is_earliest],
      ),
    }
  })
}

test "a minimum score has to be a whole number from 0" with scenarios {
  with_files("..", "at;50", () => {
    result = run_command("grid words --min-score{each("=-1", " 2.5", " high", "")}")
    expect result.exit_code == 2 and result.stdout == ""
  })
}

const is_cleanest = "No fill is cleaner."

// What --cleanest logs if its fills have these floors.
fn progress(floors: [Int]) -> Text {
  floors.map(floor => "gridfill: found a fill with lowest score {floor}\n").join("")
}

test "--cleanest raises the floor until there's no fill" with scenarios {
  words = "ah;20 am;1000 ha;1000 ma;1000 is;35 in;90 so;51 no;90 at;50 as;50 to;50"
  with_files(".. ..", words, () => {
    expect run_command("grid words --cleanest -j 2") == CommandResult {
      stdout: fill_text(
        "AT SO",
        ["1-Across AT 50", "1-Down AS 50", "2-Down TO 50", "3-Across SO 51"],
        ["Lowest score 50 at 1-Across, average 50.3.", is_earliest, is_cleanest],
      ),
      stderr: progress([20, 35, 50]),
    }
  })
}

test "there may be a cleaner fill if the final search runs out of budget" with scenarios {
  with_files(".. ..", "is;30 so;50 in;50 on;50 it;30 no;50 to;50 at;50 as;50 if;50", () => {
    expect run_command("grid words --cleanest --branches 1 --budget 4") == CommandResult {
      exit_code: 3,
      stdout: fill_text(
        "IS NO",
        ["1-Across IS 30", "1-Down IN 50", "2-Down SO 50", "3-Across NO 50"],
        [
          "Lowest score 30 at 1-Across, average 45.0.",
          is_earliest,
          "There may be a cleaner fill: 1 branch ran out of budget.",
        ],
      ),
      stderr: progress([30]),
    }
  })
}

test "a fill that may not be the earliest can still be the cleanest" with scenarios {
  with_files("..#..#A.#A.#A.", "an;50 as;50 ah;50 am;30 to;30", () => {
    expect run_command("grid words --cleanest --branches 2 --budget 5 --stats") == CommandResult {
      exit_code: 3,
      stdout: fill_text(
        "TO#AN#AS#AH#AM",
        ["1-Across TO 30", "2-Across AN 50", "3-Across AS 50", "4-Across AH 50", "5-Across AM 30"],
        [
          "Lowest score 30 at 1-Across, average 42.0.",
          "Possibly not the earliest fill: 4 earlier branches ran out of budget.",
          is_cleanest,
          "Searched 8 of 8 branches and placed 30 words. {longest_placed} 4.",
        ],
      ),
      stderr: progress([30]),
    }
  })
}

test "if the first search of --cleanest finds no fill, that's the answer" with scenarios {
  with_files("ZQ#A.#Q.", "at;60 qi;49 zq;1", () => {
    expect run_command("grid words --min-score 50 --cleanest")
      == no_fill("There is no fill: no word scoring 50 or more fits 3-Across.")
    expect run_command("grid words --cleanest --branches 1 --budget 1") == CommandResult {
      exit_code: 4,
      stdout: "No fill was found, but there may be one: 1 branch ran out of budget.\n",
    }
  })
}

test "no fill is cleaner than one that's all written" with scenarios {
  with_files("AT SO", "as;10 at;20 so;30 to;40", () => {
    entries = ["1-Across AT", "1-Down AS", "2-Down TO", "3-Across SO"].map(it => "{it} written")
    expect run_command("grid words --min-score 25 --cleanest --branches 1 --budget 1")
      == CommandResult { stdout: fill_text("AT SO", entries, [is_earliest, is_cleanest]) }
  })
}

test "a floor can go from the lowest score to the highest" with scenarios {
  with_files("..", "at;0 an;1000 to;999999999", () => {
    summary = "Lowest score 999999999 at 1-Across, average 999999999.0."
    expect run_command("grid words --cleanest") == CommandResult {
      stdout: fill_text("TO", ["1-Across TO 999999999"], [summary, is_earliest, is_cleanest]),
      stderr: progress([0, 1000, 999_999_999]),
    }
  })
}

const longest_placed = "The longest finished branch placed"

test "--stats ends the answer with how much searching it took" with scenarios {
  with_files("#.. TON ..#", "at he to how ow en", () => {
    expect run_command("grid words --stats --branches 1") == CommandResult {
      stdout: fill_text(
        "#HE TON OW#",
        ["1-Across HE", "1-Down HOW", "2-Down EN", "3-Across TON", "3-Down TO", "4-Across OW"],
        [is_earliest, "Searched 1 of 1 branch and placed 6 words. {longest_placed} 6."],
      ),
    }
  })
}

test "--stats counts neither an opening's words nor the branches after the fill" with scenarios {
  (words, options, line) = each(
    (
      "so in on no to at as if",
      "--branches 2",
      "Searched 6 of 7 branches and placed 3 words. {longest_placed} 3.",
    ),
    ("at as so to", "", "Searched 1 of 2 branches and placed 0 words. {longest_placed} 0."),
  )

  with_files(".. ..", words, () => {
    entries = ["1-Across AT", "1-Down AS", "2-Down TO", "3-Across SO"]
    expect run_command("grid words --stats {options} -j {each(1, 7)}")
      == CommandResult { stdout: fill_text("AT SO", entries, [is_earliest, line]) }
  })
}

test "with no fill, --stats counts every branch" with scenarios {
  with_files("..#..#..#..#..#..#..#..", "ah am an as at be by", () => {
    expect run_command("grid words --stats --branches 2 -j 3") == no_fill(
      "There is no fill.\nSearched 7 of 7 branches and placed 8,652 words. {longest_placed} 1,236."
    )
  })
}

test "a branch that runs out of budget is searched with all of it, but isn't finished"
    with scenarios {
  (rows, words, options, lost, line) = each(
    (
      ".. ..",
      "so in on no to at as if",
      "--branches 1 --budget 1",
      "1 branch",
      "Searched 1 of 1 branch and placed 1 word.",
    ),
    (
      "..#..#..#..#..",
      "ah am an as",
      "--branches 5 --budget 5 -j 2",
      "3 branches",
      "Searched 6 of 6 branches and placed 21 words. The longest finished branch placed 2.",
    ),
  )

  with_files(rows, words, () => {
    expect run_command("grid words --stats {options}") == CommandResult {
      exit_code: 4,
      stdout: "No fill was found, but there may be one: {lost} ran out of budget.\n{line}\n",
    }
  })
}

test "--stats has its line even if the split leaves no branches" with scenarios {
  with_files("Q.", "at", () => {
    blame = "There is no fill: no word in the list fits 1-Across."
    expected = no_fill("{blame}\nSearched 0 of 0 branches and placed 0 words.")
    expect run_command("grid words --stats") == expected
    write_file("words", "at;50")
    expect run_command("grid words --stats {each("--by-score", "--cleanest")}") == expected
  })
}

test "--stats adds up all the searches of --cleanest" with scenarios {
  with_files(".. ..", "is;35 in;90 so;51 no;90 at;50 as;50 to;50", () => {
    expect run_command("grid words --stats --branches 1 --cleanest") == CommandResult {
      stdout: fill_text(
        "AT SO",
        ["1-Across AT 50", "1-Down AS 50", "2-Down TO 50", "3-Across SO 51"],
        [
          "Lowest score 50 at 1-Across, average 50.3.",
          is_earliest,
          is_cleanest,
          "Searched 2 of 2 branches and placed 9 words. {longest_placed} 5.",
        ],
      ),
      stderr: progress([35, 50]),
    }
  })
}

const nothing_searched = "There is no fill.\nSearched 0 of 0 branches and placed 0 words."

test "a last corner with a dead slot is noticed, whatever the budget and branches" with scenarios {
  words = List.filled_by(4.pow(5), n => n.to_radix(4, 5).bytes.map(digit => digit - '0' + 'a'))
  rows = "..... ..... ..... ..... ..... ##### 1.#1. ##### 1.###"
  with_files(rows, "{words.map(word => word.utf8_lossy()).join(" ")} 1a 1b", () => {
    options = each("--budget 1 --branches 1", "", "--branches 1000000000000")
    expect run_command("grid words --stats {options}") == no_fill(nothing_searched)
  })
}

test "a slot can be dead by its crossings alone" with scenarios {
  words = "aaa aab aba abb baa bab bba bbb aaac12 bbbc12 c34 1aa 1bb 2aa 2bb 3aa 3bb 4ab 4ba"
  with_files("...### ...### ....12 ###3.. ###4..", words, () => {
    expect run_command("grid words --allow-repeats --branches 1 --budget 5 --stats")
      == no_fill(nothing_searched)
  })
}

test "each search of --cleanest notices a dead slot" with scenarios {
  words = "at an as ah am be by do go 1aa 1bb 2aa 2bb 3aa 3bb 4ab 4ba ".replace(" ", ";50 ")
  with_files("..#.. ##### #12## 3..## 4..##", "{words}4aa;10", () => {
    entries = [
      "1-Across AT 50",
      "2-Across AN 50",
      "3-Across 12 written",
      "3-Down 1AA 50",
      "4-Down 2AA 50",
      "5-Across 3AA 50",
      "5-Down 34 written",
      "6-Across 4AA 10",
    ]

    last_lines = ["Lowest score 10 at 6-Across, average 43.3.", is_earliest, is_cleanest]
    expect run_command("grid words --cleanest --branches 2 --budget 8 -j 3") == CommandResult {
      stdout: fill_text("AT#AN ##### #12## 3AA## 4AA##", entries, last_lines),
      stderr: progress([10]),
    }
  })
}

test "--stats prints nothing for bad input" with scenarios {
  with_files("#", "at", () => {
    expect run_command("grid words --stats") == refusal("grid: the grid has no slots")
  })
}

// Runs a test's commands on a machine that has the puzzle's files. `scene` gets the command line.
fn with_puzzle(puzzle: Puzzle, scene: fn(Str)) {
  rows = puzzle.grid.squares.chunks(puzzle.grid.width).map(row => row.utf8_lossy())
  command = "grid words {if puzzle.allows_repeats { "--allow-repeats" } else { "" }}"
  with_files(rows.join(" "), model.list_of(puzzle).join(" "), () => scene(command))
}

test "any number of workers print the same, and it's the model's earliest fill" (seed: u32)
    with scenarios {
  puzzle = each_puzzle(seed)
  with_puzzle(puzzle, command => {
    result = run_command("{command} --branches 4 -j 3")
    expect result == run_command("{command} --branches 4 -j 1")
    exit_code = if model.all_solutions(puzzle).is_empty() { 1 } else { 0 }
    expect result == CommandResult { exit_code, stdout: model.output(puzzle) }
  })
}

type Few = Int where 1 <= it <= 6

// With a budget this tight, a change in the branches or in their budget shows in the answer.
test "any number of workers print the same on a tight budget" (seed: u32, wanted: Few, budget: Few)
    with scenarios {
  with_puzzle(random_puzzle(seed), command => {
    tight = "{command} --branches {wanted} --budget {budget}"
    alone = run_command("{tight} -j 1")
    for workers in [2, 4, 9] { expect run_command("{tight} -j {workers}") == alone }
  })
}

// What the command prints for a list that's been sorted and cut by hand, with the scores written
// in.
fn run_by_hand(
  command: Str,
  puzzle: Puzzle,
  lines: [model.Line],
  by_score: Bool,
  min_score: Int?,
) -> CommandResult {
  write_file("words", model.by_hand(lines, by_score, min_score else 0).join("\n"))
  plain = run_command("{command} -j 1")
  CommandResult { ..plain, stdout: model.with_scores(plain.stdout, puzzle, lines, min_score) }
}

fn write_scored(lines: [model.Line]) {
  write_file("words", lines.map(line => "{line.word};{line.score}").join("\n"))
}

test "--by-score and --min-score give what sorting and cutting by hand does, on any budget" (
  seed: u32,
  wanted: Few,
  budget: Few?,
  least: Few,
) with scenarios {
  puzzle = each_puzzle(seed)
  lines = scored_lines(puzzle, seed)
  with_puzzle(puzzle, command => {
    limited = "{command} --branches {wanted} --budget {budget else 100_000}"
    (options, by_score, min_score): (Text, Bool, Int?) = each(
      ("--by-score", true, none),
      ("--min-score {least}", false, least),
      ("--by-score --min-score {least}", true, least),
    )

    expected = run_by_hand(limited, puzzle, lines, by_score, min_score)
    write_scored(lines)
    expect run_command("{limited} {options} -j 3") == expected
  })
}

// Searches with no score option, and then cuts the list one above the fill's floor and searches
// again, until a search finds no fill.
fn cleanest_by_hand(
  command: Str,
  puzzle: Puzzle,
  lines: [model.Line],
  by_score: Bool,
  min_score: Int?,
) -> CommandResult {
  var best = run_by_hand(command, puzzle, lines, by_score, min_score)
  if best.exit_code is 1 | 4 { return best }
  var floors = List<Int>(), last_line = "{is_cleanest}\n"
  while model.floor_in(best.stdout, puzzle, lines) is some(floor) {
    floors.push(floor)
    next = run_by_hand(command, puzzle, lines, by_score, floor + 1)
    if next.exit_code == 4 {
      last_line = next.stdout.replace("No fill was found, but there may be one", may_be_cleaner)
      best.exit_code = 3
    }

    if next.exit_code is 1 | 4 { break }
    best = next
  }

  CommandResult { ..best, stdout: best.stdout + last_line, stderr: progress(floors) }
}

const may_be_cleaner = "There may be a cleaner fill"

test "--cleanest gives what raising the minimum by hand does, on any budget and workers" (
  seed: u32,
  wanted: Few,
  budget: Few?,
  by_score: Bool,
  min_score: Few?,
  workers: Few,
) with scenarios {
  puzzle = each_puzzle(seed)
  lines = scored_lines(puzzle, seed)
  with_puzzle(puzzle, command => {
    limited = "{command} --branches {wanted} --budget {budget else 100_000}"
    expected = cleanest_by_hand(limited, puzzle, lines, by_score, min_score.map(it => Int(it)))
    var options = "--cleanest -j {workers}"
    if by_score { options += " --by-score" }
    if min_score is some(least) { options += " --min-score {least}" }
    write_scored(lines)
    expect run_command("{limited} {options}") == expected
  })
}

test "--cleanest prints the earliest of the model's fills with the highest floor" (seed: u32)
    with scenarios {
  puzzle = each_puzzle(seed)
  lines = scored_lines(puzzle, seed)
  with_puzzle(puzzle, command => {
    write_scored(lines)
    result = run_command("{command} --cleanest --branches 4 -j 2")
    expect result.stdout == model.cleanest_output(puzzle, lines)
    expect result.exit_code == if model.all_solutions(puzzle).is_empty() { 1 } else { 0 }
  })
}

// Runs a test's commands on a random puzzle with a scored list. `scene` gets the command line.
fn with_any_score_option(seed: u32, wanted: Few, scene: fn(Str)) {
  puzzle = each_puzzle(seed)
  with_puzzle(puzzle, command => {
    write_scored(scored_lines(puzzle, seed))
    scene("{command} --branches {wanted} {each("", "--by-score --min-score 2", "--cleanest")}")
  })
}

test "--stats adds one line and changes nothing else, on any budget and workers" (
  seed: u32,
  wanted: Few,
  budget: Few?,
) with scenarios {
  with_any_score_option(seed, wanted, command => {
    limited = "{command} --budget {budget else 100_000}"
    plain = run_command("{limited} -j 1")
    result = run_command("{limited} -j 1 --stats")
    line = result.stdout.lines().last() else panic("there's always a verdict")
    expect line.starts_with("Searched ")
    expect result == CommandResult { ..plain, stdout: "{plain.stdout}{line}\n" }
    expect run_command("{limited} -j 4 --stats") == result
  })
}

test "a budget of the longest finished branch gives the same fill and verdict" (
  seed: u32,
  wanted: Few,
  budget: Few?,
) with scenarios {
  with_any_score_option(seed, wanted, command => {
    first = run_command("{command} --budget {budget else 100_000} -j 2 --stats")
    (answer, some(line)) = first.stdout.cut_text("Searched ") else panic("it has no stats")
    (_, number) = line.cut_text("{longest_placed} ")
    longest = (number else "0").trim_suffix(".\n").replace(",", "").to_int() else panic("{line}")
    expect run_command("{command} --budget {max(longest, 1)} -j 1")
      == CommandResult { ..first, stdout: answer }
  })
}

test "in many of the random puzzles, the cleanest fill isn't the earliest" {
  differing = List.filled_by(100, seed => u32(seed)).count(seed => {
    puzzle = random_puzzle(seed)
    lines = scored_lines(puzzle, seed)
    model.floor_in(model.cleanest_output(puzzle, lines), puzzle, lines)
      != model.floor_in(model.output(puzzle), puzzle, lines)
  })

  expect differing >= 20
}

test "the answer survives any order of events, and the loss of any one worker" with scenarios {
  with_files(".. ..", "no an to at on", () => {
    command = "grid words -j 2 --branches 4"
    undisturbed = run_command(command)
    result = simulate(only: [:process_crash], () => run_command(command))

    // Some runs kill the command itself. `current_failure` can't pick those out, since it names a
    // worker if the command was killed while it was signalling one.
    if result.exit_code == 137 {
      expect result.stdout == "" or result.stdout == undisturbed.stdout
      return
    }

    expect result.exit_code == 0 and result.stdout == undisturbed.stdout
  })
}
