// Workers that the machine has no room for are left out, and the rest do the work.
import exec
import server/scenarios { CommandResult, run_command }
import ./helpers/actors {
  AttemptLog, Dud, Ending, Machine, Part, Script, Stage, parts_of, with_parts, with_parts_on,
}
import ./helpers/outputs { is_earliest }
import ./helpers/scripted { FewRetries, Workers, expected_answer, printed, timed_run }

with Stage = AttemptLog.new()

test "if some workers can't be started, the rest do the work" with scenarios {
  with_parts([Part { ending: :no_fill }, Part { ending: :filled }], () => {
    Exec.register_once("/proc/self/exe", exec.Script { runnable: false })
    result = run_command("grid words -j 2")
    expect result.stdout == printed(1, is_earliest)
      and result.stderr.contains("couldn't be started")
  })
}

// Under a limit on processes, a worker can be started and then die for want of a thread.
test "workers that the machine has no room for don't change the answer" with scenarios {
  parts = [Part { ending: :no_fill, time: 5s }, Part { ending: :filled }]
  with_parts_on(Machine { room: 1, dud: :dies_at_once }, parts, () => {
    result = run_command("grid words -j {each(1, 2)}")
    expect result.exit_code == 0 and result.stdout == printed(1, is_earliest)
  })
}

test "with no worker left, the answer is in doubt, or there's none if a branch wasn't begun"
    with scenarios {
  workers = each(1, 2)
  (branches, exit_code) = each((workers, 4), (workers + 1, 5))
  parts = List.filled(branches, Part { ending: :filled, time: 1s, mishaps: [:crash] })
  with_parts_on(Machine { room: workers, dud: each(Dud.all) }, parts, () => {
    result = run_command("grid words -j {workers} --timeout 1s")
    lost = workers.with_noun("branch", "branches")
    in_doubt = "No fill was found, but there may be one: {lost} ran out of retries.\n"
    expect result.exit_code == exit_code
    expect result.stdout == if exit_code == 4 { in_doubt } else { "" }
  })
}

test "if the workers crowd each other out, one alone does the work" with scenarios {
  with_parts([Part { ending: :no_fill }, Part { ending: :filled }], () => {
    for _ in 0..2 {
      Exec.register_once("/proc/self/exe", exec.Script { code: 102 })
    }

    expect run_command("grid words -j 2 --retries 0") == CommandResult {
      stdout: printed(1, is_earliest),
      stderr: "gridfill: a worker crashed, and there are no retries left\n".repeat(2),
    }
  })
}

test "the answer doesn't wait for a worker that hangs before it has a branch" with scenarios {
  // Either the last branch ends, or a fill beats it.
  parts = [Part { ending: each(Ending.no_fill, :filled), time: 1s }, Part { ending: :no_fill }]
  with_parts_on(Machine { room: 1, dud: :hangs }, parts, () => {
    (result, time) = timed_run("-j 2 --timeout 1h")
    expect result.stderr == "" and 1s <= time < 2s
    expect Exec.calls.size == 2
  })
}

test "if every worker dies before it's ready, the command soon gives up" with scenarios {
  with_parts_on(
    Machine { room: 0, dud: each(Dud.all) },
    List.filled(50, Part { ending: :filled }),
    () => {
      (result, time) = timed_run("-j 2 --timeout 1s")
      expect result.exit_code == 5 and result.stdout == "" and time < 10s
      expect Exec.calls.size == (2 + 1) * 4
    },
  )
}

test "if none can be started, there's no answer" with scenarios {
  with_parts([Part { ending: :filled }], () => {
    Exec.only_scripts = true
    result = run_command("grid words")
    expect result.exit_code == 5 and result.stdout == ""
  })
}

test "however few of the workers the machine can run, the answer is the model's" (
  script: Script,
  workers: Workers,
  room: Workers,
  dud: Dud,
  retries: FewRetries,
) with scenarios {
  // Only the machine is at fault here, since a worker that's lost on a branch may be its last.
  parts = parts_of(script).map(part => Part { ..part, mishaps: [] })
  with_parts_on(Machine { room, dud }, parts, () => {
    result = run_command("grid words -j {workers} --retries {retries} --timeout 1s")
    (winner, exit_code) = expected_answer(parts, retries)
    expect result.exit_code == exit_code and result.stdout.lines()[0].to_int() == winner
    expect not result.stdout.contains("retries")
  })
}
