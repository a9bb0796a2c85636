// A branch whose worker fails is retried, until its retries run out.
import exec
import unix
import server/scenarios { CommandResult, process_with_pid, run_command, start_command, wait }
import ./helpers/actors {
  AttemptLog, Dud, Ending, Machine, Mishap, Mishaps, Pace, Part, Stage, with_parts, with_parts_on,
}
import ./helpers/outputs { is_earliest }
import ./helpers/scripted { FewRetries, expected_answer, is_being_searched, printed, timed_run }

with Stage = AttemptLog.new()

table complaint(mishap: Mishap) -> Str {
  :crash or :crash_mid_reply                      => "a worker crashed"
  :freeze                                         => "a worker went silent"
  :garbage or :unreal_fill or :other_branchs_fill => "a worker sent a bad reply"
  :too_many_words or :negative_words              => "a worker sent a bad reply"
}

fn began(branch: Size, attempt: Size) -> MonotonicTime { Stage.attempts_at(branch)[attempt].began }

type Troubles = List<(Pace, Mishaps)> where 1 <= it.size <= 3
type Replacements = Size where it <= 2

test "a branch whose worker fails is retried, and the answer shows no sign of it" with scenarios {
  mishap = each(Mishap.all)
  with_parts([Part { ending: :filled, mishaps: [mishap] }, Part { ending: :filled }], () => {
    expect run_command("grid words -j {each(1, 2)}") == CommandResult {
      stdout: printed(0, is_earliest),
      stderr: "gridfill: branch 1: {complaint(mishap)}, retrying in 100ms\n",
    }
  })
}

test "with no retries, a worker that fails is replaced and the fill is marked" with scenarios {
  mishap = each(Mishap.all)
  with_parts([Part { ending: :filled, mishaps: [mishap] }, Part { ending: :filled }], () => {
    expect run_command("grid words -j 1 --retries 0") == CommandResult {
      exit_code: 3,
      stdout: printed(1, "Possibly not the earliest fill: 1 earlier branch ran out of retries."),
      stderr: "gridfill: branch 1: {complaint(mishap)}, and there are no retries left\n",
    }
  })
}

test "each branch has its own retries, and the last of them counts" with scenarios {
  parts = [
    Part { ending: :filled, mishaps: [:crash, :freeze, :crash] },
    Part { ending: :filled, mishaps: [:freeze, :crash] },
  ]

  with_parts(parts, () => {
    expect run_command("grid words -j 1 --retries 2").stdout
      == printed(1, "Possibly not the earliest fill: 1 earlier branch ran out of retries.")
    expect Stage.attempts_at(0).size == 3 and Stage.attempts_at(1).size == 3
  })
}

test "the pause between retries doubles, up to five seconds" with scenarios {
  with_parts([Part { ending: :filled, mishaps: List.filled(8, :crash) }], () => {
    expect run_command("grid words --retries 8").exit_code == 0
    attempts = Stage.attempts_at(0)
    for retry, pause in [100ms, 200ms, 400ms, 800ms, 1600ms, 3200ms, 5s, 5s] {
      expect pause <= attempts[retry + 1].began - attempts[retry].began < pause + 100ms
    }
  })
}

test "a branch that's waiting for a retry is cancelled if it's beaten, and only then"
    with scenarios {
  unlucky = Part { ending: :no_fill, mishaps: List.filled(4, :crash) }
  with_parts([unlucky, Part { ending: :filled, time: 500ms }, unlucky], () => {
    expect run_command("grid words -j 3 --retries 4").stdout == printed(1, is_earliest)
    expect Stage.attempts_at(0).size == 5 and Stage.attempts_at(2).size == 3
  })
}

test "a branch whose worker can't be replaced is retried by a healthy one" with scenarios {
  parts = [
    Part { ending: :no_fill, time: 5s },
    Part { ending: :no_fill, mishaps: [:crash] },
    Part { ending: :filled },
  ]

  with_parts_on(Machine { room: 2, dud: :dies_at_once }, parts, () => {
    expect run_command("grid words -j 2").stdout == printed(2, is_earliest)
  })
}

test "the next worker to be free retries a branch, ahead of any later one" with scenarios {
  parts = [
    Part { ending: :no_fill, time: 5s },
    Part { ending: :no_fill, time: 2s, mishaps: [:crash] },
    Part { ending: :no_fill, time: 1s, mishaps: [:crash] },
    Part { ending: :filled },
  ]

  with_parts_on(Machine { room: 3, dud: each(Dud.all) }, parts, () => {
    (result, time) = timed_run("-j 3 --retries 1 --timeout 1h")
    expect result.stdout == printed(3, is_earliest) and time < 9s
    expect began(1, 1) < began(2, 1) < began(3, 0)
  })
}

test "a worker that has run out of branches stays to retry one" with scenarios {
  parts = [
    Part { ending: :filled, time: 1m, mishaps: [each(Mishap.all)] },
    Part { ending: each(Ending.all) },
  ]

  with_parts_on(Machine { room: 2, dud: each(Dud.all) }, parts, () => {
    expect run_command("grid words -j 2 --retries 1").stdout == printed(0, is_earliest)
  })
}

test "a worker that's lost while it has no branch costs none a retry" with scenarios {
  idle = Part { ending: :no_fill, time: 100ms }
  parts = [Part { ending: :filled, time: 2s, mishaps: [:crash] }, idle, idle]
  with_parts_on(Machine { room: 3, dud: :dies_at_once }, parts, () => {
    process = start_command("grid words -j 3 --retries 1")
    wait(1s)
    process_with_pid(Stage.attempts_at(each(1, 2))[0].pid).signal(each(unix.SignalKind.kill, :stop))
    expect process.wait_for_exit(5s) == 0 and process.stdout() == printed(0, is_earliest)
  })
}

test "the count of retries and the pauses follow a branch from worker to worker" with scenarios {
  idle = Part { ending: :no_fill, time: 1s }
  parts = [Part { ending: :filled, time: 2s, mishaps: List.filled(3, :crash) }, idle, idle, idle]
  with_parts_on(Machine { room: 4, dud: :dies_at_once }, parts, () => {
    result = run_command("grid words -j 4 --retries 2")
    expect result.stdout
      == "No fill was found, but there may be one: 1 branch ran out of retries.\n"
    expect result.stderr.lines().filter(line => line.contains("branch")) == [
      "gridfill: branch 1: a worker crashed, retrying in 100ms",
      "gridfill: branch 1: a worker crashed, retrying in 200ms",
      "gridfill: branch 1: a worker crashed, and there are no retries left",
    ]

    expect began(0, 1) - began(0, 0) >= 2100ms and began(0, 2) - began(0, 1) >= 2200ms
  })
}

test "a branch that's waiting for a worker is dropped if a fill beats it" with scenarios {
  parts = [Part { ending: :filled, time: 5s }, Part { ending: :filled, mishaps: [:crash] }]
  with_parts_on(Machine { room: 2, dud: each(Dud.all) }, parts, () => {
    (result, time) = timed_run("-j 2")
    expect result.stdout == printed(0, is_earliest) and time < 6s
    expect Stage.attempts_at(1).size == 1
  })
}

test "a lone worker's replacement that can't be started counts as a failed attempt" with scenarios {
  with_parts(
    [Part { ending: :filled, time: 1s, mishaps: [:crash] }, Part { ending: :filled }],
    () => {
      (retries, expected) = each(
        (1, printed(1, "Possibly not the earliest fill: 1 earlier branch ran out of retries.")),
        (2, printed(0, is_earliest)),
      )

      process = start_command("grid words -j 1 --retries {retries}")
      wait(500ms)
      Exec.register_once("/proc/self/exe", exec.Script { runnable: false })
      _ = process.wait_for_exit(1m)
      expect process.stdout() == expected and process.stderr().contains("couldn't be started")
    },
  )
}

test "a lone worker's failed starts cost a branch only while it's being retried" with scenarios {
  parts = [Part { ending: :filled, mishaps: [:crash] }, Part { ending: :filled }]
  with_parts_on(Machine { room: 1, dud: :dies_at_once }, parts, () => {
    on_the_branch = "gridfill: branch 1: a worker crashed, retrying in 100ms\n"
      + "gridfill: branch 1: a worker crashed, and there are no retries left\n"
    on_no_branch = "gridfill: a worker crashed, retrying in 100ms\n"
      + "gridfill: a worker crashed, and there are no retries left\n"
    expect run_command("grid words -j 1 --retries 1").stderr
      == on_the_branch + on_no_branch.repeat(2) + "gridfill: there's no worker to search with\n"
  })
}

test "while one worker is healthy, only failures on a branch use up its retries" (
  troubles: Troubles,
  others: Pace,
  replacements: Replacements,
  dud: Dud,
  retries: FewRetries,
) with scenarios {
  // There's one more worker than will be lost. Only the last branch fills, so none is cancelled.
  workers = troubles.sum(((_, mishaps)) => min(mishaps.size, retries + 1)) + 1
  parts = troubles.map(((pace, mishaps)) => Part { ending: :no_fill, time: pace.time, mishaps })
    + List.filled(workers, Part { ending: :no_fill, time: others.time })
    + [Part { ending: :filled }]

  with_parts_on(Machine { room: workers + replacements, dud }, parts, () => {
    result = run_command("grid words -j {workers} --retries {retries} --timeout 1s")
    (winner, exit_code) = expected_answer(parts, retries)
    expect result.exit_code == exit_code and result.stdout.lines()[0].to_int() == winner
    for branch, part in parts {
      expect Stage.attempts_at(branch).size == min(part.mishaps.size, retries) + 1
      expect not is_being_searched(branch)
    }
  })
}
