// A search with a dead slot has no fill, and no branches.
import server/scenarios { CommandResult, run_command }
import ./helpers/outputs { fill_text, is_cleanest, is_earliest, no_fill, progress }
import ./helpers/scenes { with_files }

const nothing_searched = "There is no fill.\nSearched 0 of 0 branches and placed 0 words."

test "a last corner with a dead slot is noticed, whatever the budget and branches" with scenarios {
  words = List.filled_by(4.pow(5), n => n.to_radix(4, 5).bytes.map(digit => digit - '0' + 'a'))
  rows = "..... ..... ..... ..... ..... ##### 1.#1. ##### 1.###"
  with_files(rows, "{words.map(word => word.utf8_lossy()).join(" ")} 1a 1b", () => {
    options = each("--budget 1 --branches 1", "", "--branches 1000000000000")
    expect run_command("grid words --stats {options}") == no_fill(nothing_searched)
  })
}

test "a slot can be dead by its crossings alone" with scenarios {
  words = "aaa aab aba abb baa bab bba bbb aaac12 bbbc12 c34 1aa 1bb 2aa 2bb 3aa 3bb 4ab 4ba"
  with_files("...### ...### ....12 ###3.. ###4..", words, () => {
    expect run_command("grid words --allow-repeats --branches 1 --budget 5 --stats")
      == no_fill(nothing_searched)
  })
}

test "each search of --cleanest notices a dead slot" with scenarios {
  words = "at an as ah am be by do go 1aa 1bb 2aa 2bb 3aa 3bb 4ab 4ba ".replace(" ", ";50 ")
  with_files("..#.. ##### #12## 3..## 4..##", "{words}4aa;10", () => {
    entries = [
      "1-Across AT 50",
      "2-Across AN 50",
      "3-Across 12 written",
      "3-Down 1AA 50",
      "4-Down 2AA 50",
      "5-Across 3AA 50",
      "5-Down 34 written",
      "6-Across 4AA 10",
    ]

    last_lines = ["Lowest score 10 at 6-Across, average 43.3.", is_earliest, is_cleanest]
    expect run_command("grid words --cleanest --branches 2 --budget 8 -j 3") == CommandResult {
      stdout: fill_text("AT#AN ##### #12## 3AA## 4AA##", entries, last_lines),
      stderr: progress([10]),
    }
  })
}
