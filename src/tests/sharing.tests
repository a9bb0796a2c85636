// The workers share the branches, and the order in which they end doesn't matter.
import cores
import server/scenarios { CommandResult, run_command }
import ./helpers/actors { AttemptLog, Part, Script, Stage, parts_of, with_parts }
import ./helpers/outputs { is_earliest }
import ./helpers/scenes { with_files }
import ./helpers/scripted { Workers, expected_answer, is_being_searched, printed, timed_run }

with Stage = AttemptLog.new()

test "as many branches run at once as there are workers" with scenarios {
  with_parts(List.filled(6, Part { ending: :no_fill, time: 5s }), () => {
    (workers, rounds) = each((1, 6), (2, 3), (3, 2), (50, 1))
    (result, time) = timed_run("-j {workers}")
    expect result == CommandResult { exit_code: 1, stdout: "There is no fill.\n" }
    expect 5s * rounds <= time < 5s * rounds + 1s
    expect Exec.calls.size == min(workers, 6)
  })
}

test "by default there's a worker for each CPU" with scenarios {
  with_parts(List.filled(cores.count() + 1, Part { ending: :no_fill, time: 5s }), () => {
    expect run_command("grid words").exit_code == 1 and Exec.calls.size == cores.count()
  })
}

test "a slow worker's fill wins over a later one that was found first" with scenarios {
  with_parts([Part { ending: :filled, time: 1m }, Part { ending: :filled }], () => {
    expect run_command("grid words -j 2 --timeout 1s")
      == CommandResult { stdout: printed(0, is_earliest) }
  })
}

test "a fill cancels the branches after it, and none before it" with scenarios {
  parts = [
    Part { ending: :no_fill, time: 9s },
    Part { ending: :filled, time: 2s },
    Part { ending: :filled, time: 5s },
    Part { ending: :filled, mishaps: [:freeze] },
    Part { ending: :filled },
  ]

  with_parts(parts, () => {
    (result, time) = timed_run("-j 4")
    expect result == CommandResult { stdout: printed(1, is_earliest) } and time < 10s
    expect List.filled_by(
      5,
      branch => Stage.attempts_at(branch).map(attempt => attempt.has_replied),
    ) == [[true], [true], [false], [false], []]
  })
}

test "whatever the workers do, the answer is the model's" (script: Script, workers: Workers)
    with scenarios {
  parts = parts_of(script)
  with_parts(parts, () => {
    result = run_command("grid words -j {workers} --retries 1 --timeout 1s")
    (winner, exit_code) = expected_answer(parts, 1)
    expect result.exit_code == exit_code and result.stdout.lines()[0].to_int() == winner

    // Every branch that could matter ran to its end, and no more often than it had to.
    for branch in 0..=(winner else parts.size - 1) {
      expect Stage.attempts_at(branch).size == min(parts[branch].mishaps.size + 1, 2)
    }

    expect every branch in 0..parts.size { not is_being_searched(branch) }
  })
}

test "the answer survives any order of events, and the loss of any one worker" with scenarios {
  with_files(".. ..", "no an to at on", () => {
    command = "grid words -j 2 --branches 4"
    undisturbed = run_command(command)
    result = simulate(only: [:process_crash], () => run_command(command))

    // Some runs kill the command itself. `current_failure` can't pick those out, since it names a
    // worker if the command was killed while it was signalling one.
    if result.exit_code == 137 {
      expect result.stdout == "" or result.stdout == undisturbed.stdout
      return
    }

    expect result.exit_code == 0 and result.stdout == undisturbed.stdout
  })
}
