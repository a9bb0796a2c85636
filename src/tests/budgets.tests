// A branch that runs out of budget puts the answer in doubt.
import server/scenarios { CommandResult, run_command }
import ./helpers/actors { AttemptLog, Part, Stage, with_parts }
import ./helpers/outputs { fill_text }
import ./helpers/samples { random_puzzle }
import ./helpers/scenes { Few, with_files, with_puzzle }
import ./helpers/scripted { printed }

with Stage = AttemptLog.new()

test "running out of budget isn't mistaken for having no fill" with scenarios {
  with_files(".. ..", "at an to no", () => {
    expect run_command("grid words --branches 2 --budget 3").exit_code == 0
    expect run_command("grid words --branches 2 --budget 2") == CommandResult {
      exit_code: 4,
      stdout: "No fill was found, but there may be one: 2 branches ran out of budget.\n",
    }
  })
}

test "a fill is marked with how many earlier branches ran out of budget" with scenarios {
  with_files("..#..#A.#A.#A.", "no ah as an be", () => {
    expect run_command("grid words --branches 2 --budget 5 -j 3") == CommandResult {
      exit_code: 3,
      stdout: fill_text(
        "BE#NO#AH#AS#AN",
        ["1-Across BE", "2-Across NO", "3-Across AH", "4-Across AS", "5-Across AN"],
        ["Possibly not the earliest fill: 4 earlier branches ran out of budget."],
      ),
    }
  })
}

test "having more workers than branches doesn't split the search further" with scenarios {
  with_files(".. ..", "at an to no", () => {
    expect run_command("grid words --branches 1 --budget 3 {each("-j 1", "-j 2", "-j 100", "")}")
      == CommandResult {
        exit_code: 4,
        stdout: "No fill was found, but there may be one: 1 branch ran out of budget.\n",
      }
  })
}

// With a budget this tight, a change in the branches or in their budget shows in the answer.
test "any number of workers print the same on a tight budget" (seed: u32, wanted: Few, budget: Few)
    with scenarios {
  with_puzzle(random_puzzle(seed), command => {
    tight = "{command} --branches {wanted} --budget {budget}"
    alone = run_command("{tight} -j 1")
    for workers in [2, 4, 9] { expect run_command("{tight} -j {workers}") == alone }
  })
}

test "a fill is marked for an earlier branch that's over budget, and not for a later one"
    with scenarios {
  over_budget = Part { ending: :over_budget }
  with_parts([over_budget, Part { ending: :filled, time: 2s }, over_budget], () => {
    expect run_command("grid words -j {each(1, 3)}") == CommandResult {
      exit_code: 3,
      stdout: printed(1, "Possibly not the earliest fill: 1 earlier branch ran out of budget."),
    }
  })
}
