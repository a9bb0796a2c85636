// An entry that the grid gives in whole stands, whatever the list has.
import server/scenarios { CommandResult, run_command }
import ./helpers/outputs { earliest_fill, fill_text, is_earliest, longest_placed, no_fill }
import ./helpers/scenes { with_files }

test "a written entry stands, though it isn't in the list" with scenarios {
  with_files("#.. TON ..#", "at he to how ow en", () => {
    expect run_command("grid words -j 3") == earliest_fill("#HE TON OW#", [
      "1-Across HE", "1-Down HOW", "2-Down EN", "3-Across TON", "3-Down TO", "4-Across OW",
    ])
  })
}

test "written entries may cross, and have digits and small letters" with scenarios {
  with_files("r2d 2.. x..", "2at 2to 2an dno xoo doe xte xoe 2ao 2tt", () => {
    expect run_command("grid words -j 2") == earliest_fill("R2D 2AO XTE", [
      "1-Across R2D", "1-Down R2X", "2-Down 2AT", "3-Down DOE", "4-Across 2AO", "5-Across XTE",
    ])
  })
}

test "a slot with a blank needs a listed word, even if its crossings complete it" with scenarios {
  with_files("#.. T.N ..#", "at he to how ow en", () => {
    expect run_command("grid words")
      == no_fill("There is no fill: no word in the list fits 3-Across.")
  })
}

test "writing an entry doesn't add it to the list" with scenarios {
  with_files("ZQ#Z.", "at", () => {
    expect run_command("grid words {each("--allow-repeats", "")}")
      == no_fill("There is no fill: no word in the list fits 2-Across.")
  })
}

test "a written entry can't fill another slot" with scenarios {
  with_files("..#AT", "at an", () => {
    expect run_command("grid words") == earliest_fill("AN#AT", ["1-Across AN", "2-Across AT"])
  })
}

test "an entry that's written twice has no fill, and isn't blamed" with scenarios {
  with_files("ZQ#ZQ#..", "at", () => {
    expect run_command("grid words") == no_fill("There is no fill.")
  })
}

test "a branch's search goes on past a written entry" with scenarios {
  with_files("..#ZQ#..", "at an", () => {
    expect run_command("grid words --allow-repeats --branches 1")
      == earliest_fill("AT#ZQ#AT", ["1-Across AT", "2-Across ZQ", "3-Across AT"])
  })
}

test "a grid with no blanks is its own fill on any budget, whatever the list has" with scenarios {
  with_files("ZQ QZ", each("", "zq", "qz zq"), () => {
    expect run_command("grid words --allow-repeats {each("", "--branches 1 --budget 1")}")
      == earliest_fill("ZQ QZ", ["1-Across ZQ", "1-Down ZQ", "2-Down QZ", "3-Across QZ"])
  })
}

test "a grid with no blanks places no words, even if its entries are listed" with scenarios {
  with_files("AT SO", "as at so to", () => {
    expect run_command("grid words --branches 1 --budget 1 --stats") == CommandResult {
      stdout: fill_text(
        "AT SO",
        ["1-Across AT", "1-Down AS", "2-Down TO", "3-Across SO"],
        [is_earliest, "Searched 1 of 1 branch and placed 0 words. {longest_placed} 0."],
      ),
    }
  })
}

test "a written entry that's in the list counts toward the budget" with scenarios {
  with_files("..#AT", "at an", () => {
    expect run_command("grid words --branches 1 --budget 2").exit_code == 0
    expect run_command("grid words --branches 1 --budget 1").exit_code == 4
  })
}
