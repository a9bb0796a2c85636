// The real command, with workers that are slow or fail.
import cores
import exec
import unix
import server/scenarios {
  CommandResult, process_with_pid, run_command, start_command, wait, write_file,
}
import ./tests/helpers/actors {
  AttemptLog, Dud, Ending, Machine, Mishap, Mishaps, Pace, Part, Script, Stage, parts_of,
  with_parts, with_parts_on, with_slow_reader,
}

with Stage = AttemptLog.new()

const is_earliest = "This is the earliest fill."

// What the command prints if this branch's fill wins.
fn printed(branch: Size, verdict: Str) -> Text {
  "{branch.zero_pad(2)}\n\n1-Across {branch.zero_pad(2)}\n\n{verdict}\n"
}

fn timed_run(options: Str) -> (CommandResult, Duration) {
  start = Clock.monotonic()
  result = run_command("grid words {options}")
  (result, Clock.monotonic() - start)
}

test "as many branches run at once as there are workers" with scenarios {
  with_parts(List.filled(6, Part { ending: :no_fill, time: 5s }), () => {
    (workers, rounds) = each((1, 6), (2, 3), (3, 2), (50, 1))
    (result, time) = timed_run("-j {workers}")
    expect result == CommandResult { exit_code: 1, stdout: "There is no fill.\n" }
    expect 5s * rounds <= time < 5s * rounds + 1s
    expect Exec.calls.size == min(workers, 6)
  })
}

test "by default there's a worker for each CPU" with scenarios {
  with_parts(List.filled(cores.count() + 1, Part { ending: :no_fill, time: 5s }), () => {
    expect run_command("grid words").exit_code == 1 and Exec.calls.size == cores.count()
  })
}

test "a slow worker's fill wins over a later one that was found first" with scenarios {
  with_parts([Part { ending: :filled, time: 1m }, Part { ending: :filled }], () => {
    expect run_command("grid words -j 2 --timeout 1s")
      == CommandResult { stdout: printed(0, is_earliest) }
  })
}

test "a fill is marked for an earlier branch that's over budget, and not for a later one"
    with scenarios {
  over_budget = Part { ending: :over_budget }
  with_parts([over_budget, Part { ending: :filled, time: 2s }, over_budget], () => {
    expect run_command("grid words -j {each(1, 3)}") == CommandResult {
      exit_code: 3,
      stdout: printed(1, "Possibly not the earliest fill: 1 earlier branch ran out of budget."),
    }
  })
}

table complaint(mishap: Mishap) -> Str {
  :crash or :crash_mid_reply                      => "a worker crashed"
  :freeze                                         => "a worker went silent"
  :garbage or :unreal_fill or :other_branchs_fill => "a worker sent a bad reply"
  :too_many_words or :negative_words              => "a worker sent a bad reply"
}

test "with no retries, a worker that fails is replaced and the fill is marked" with scenarios {
  mishap = each(Mishap.all)
  with_parts([Part { ending: :filled, mishaps: [mishap] }, Part { ending: :filled }], () => {
    expect run_command("grid words -j 1 --retries 0") == CommandResult {
      exit_code: 3,
      stdout: printed(1, "Possibly not the earliest fill: 1 earlier branch ran out of retries."),
      stderr: "gridfill: branch 1: {complaint(mishap)}, and there are no retries left\n",
    }
  })
}

test "if some workers can't be started, the rest do the work" with scenarios {
  with_parts([Part { ending: :no_fill }, Part { ending: :filled }], () => {
    Exec.register_once("/proc/self/exe", exec.Script { runnable: false })
    result = run_command("grid words -j 2")
    expect result.stdout == printed(1, is_earliest)
      and result.stderr.contains("couldn't be started")
  })
}

// Under a limit on processes, a worker can be started and then die for want of a thread.
test "workers that the machine has no room for don't change the answer" with scenarios {
  parts = [Part { ending: :no_fill, time: 5s }, Part { ending: :filled }]
  with_parts_on(Machine { room: 1, dud: :dies_at_once }, parts, () => {
    result = run_command("grid words -j {each(1, 2)}")
    expect result.exit_code == 0 and result.stdout == printed(1, is_earliest)
  })
}

test "a branch whose worker can't be replaced is retried by a healthy one" with scenarios {
  parts = [
    Part { ending: :no_fill, time: 5s },
    Part { ending: :no_fill, mishaps: [:crash] },
    Part { ending: :filled },
  ]

  with_parts_on(Machine { room: 2, dud: :dies_at_once }, parts, () => {
    expect run_command("grid words -j 2").stdout == printed(2, is_earliest)
  })
}

fn began(branch: Size, attempt: Size) -> MonotonicTime { Stage.attempts_at(branch)[attempt].began }

test "the next worker to be free retries a branch, ahead of any later one" with scenarios {
  parts = [
    Part { ending: :no_fill, time: 5s },
    Part { ending: :no_fill, time: 2s, mishaps: [:crash] },
    Part { ending: :no_fill, time: 1s, mishaps: [:crash] },
    Part { ending: :filled },
  ]

  with_parts_on(Machine { room: 3, dud: each(Dud.all) }, parts, () => {
    (result, time) = timed_run("-j 3 --retries 1 --timeout 1h")
    expect result.stdout == printed(3, is_earliest) and time < 9s
    expect began(1, 1) < began(2, 1) < began(3, 0)
  })
}

test "a worker that has run out of branches stays to retry one" with scenarios {
  parts = [
    Part { ending: :filled, time: 1m, mishaps: [each(Mishap.all)] },
    Part { ending: each(Ending.all) },
  ]

  with_parts_on(Machine { room: 2, dud: each(Dud.all) }, parts, () => {
    expect run_command("grid words -j 2 --retries 1").stdout == printed(0, is_earliest)
  })
}

test "a worker that's lost while it has no branch costs none a retry" with scenarios {
  idle = Part { ending: :no_fill, time: 100ms }
  parts = [Part { ending: :filled, time: 2s, mishaps: [:crash] }, idle, idle]
  with_parts_on(Machine { room: 3, dud: :dies_at_once }, parts, () => {
    process = start_command("grid words -j 3 --retries 1")
    wait(1s)
    process_with_pid(Stage.attempts_at(each(1, 2))[0].pid).signal(each(unix.SignalKind.kill, :stop))
    expect process.wait_for_exit(5s) == 0 and process.stdout() == printed(0, is_earliest)
  })
}

test "the count of retries and the pauses follow a branch from worker to worker" with scenarios {
  idle = Part { ending: :no_fill, time: 1s }
  parts = [Part { ending: :filled, time: 2s, mishaps: List.filled(3, :crash) }, idle, idle, idle]
  with_parts_on(Machine { room: 4, dud: :dies_at_once }, parts, () => {
    result = run_command("grid words -j 4 --retries 2")
    expect result.stdout
      == "No fill was found, but there may be one: 1 branch ran out of retries.\n"
    expect result.stderr.lines().filter(line => line.contains("branch")) == [
      "gridfill: branch 1: a worker crashed, retrying in 100ms",
      "gridfill: branch 1: a worker crashed, retrying in 200ms",
      "gridfill: branch 1: a worker crashed, and there are no retries left",
    ]

    expect began(0, 1) - began(0, 0) >= 2100ms and began(0, 2) - began(0, 1) >= 2200ms
  })
}

test "a branch that's waiting for a worker is dropped if a fill beats it" with scenarios {
  parts = [Part { ending: :filled, time: 5s }, Part { ending: :filled, mishaps: [:crash] }]
  with_parts_on(Machine { room: 2, dud: each(Dud.all) }, parts, () => {
    (result, time) = timed_run("-j 2")
    expect result.stdout == printed(0, is_earliest) and time < 6s
    expect Stage.attempts_at(1).size == 1
  })
}

test "an interrupt ends a branch's wait for a worker, and a worker's for a branch" with scenarios {
  parts = [
    Part { ending: :filled, time: 1h },
    Part { ending: :no_fill, time: 1s, mishaps: List.filled(each(0, 1), :crash) },
  ]

  with_parts_on(Machine { room: 2, dud: each(Dud.all) }, parts, () => {
    process = start_command("grid words -j 2")
    wait(5s)
    logged = process.stderr()
    process.signal(:int)
    expect process.wait_for_exit(500ms) == 130
    expect process.stdout() == "" and process.stderr() == logged + "gridfill: interrupted\n"
    expect not is_being_searched(0) and not is_being_searched(1)
  })
}

test "with no worker left, the answer is in doubt, or there's none if a branch wasn't begun"
    with scenarios {
  workers = each(1, 2)
  (branches, exit_code) = each((workers, 4), (workers + 1, 5))
  parts = List.filled(branches, Part { ending: :filled, time: 1s, mishaps: [:crash] })
  with_parts_on(Machine { room: workers, dud: each(Dud.all) }, parts, () => {
    result = run_command("grid words -j {workers} --timeout 1s")
    lost = workers.with_noun("branch", "branches")
    in_doubt = "No fill was found, but there may be one: {lost} ran out of retries.\n"
    expect result.exit_code == exit_code
    expect result.stdout == if exit_code == 4 { in_doubt } else { "" }
  })
}

test "if the workers crowd each other out, one alone does the work" with scenarios {
  with_parts([Part { ending: :no_fill }, Part { ending: :filled }], () => {
    for _ in 0..2 {
      Exec.register_once("/proc/self/exe", exec.Script { code: 102 })
    }

    expect run_command("grid words -j 2 --retries 0") == CommandResult {
      stdout: printed(1, is_earliest),
      stderr: "gridfill: a worker crashed, and there are no retries left\n".repeat(2),
    }
  })
}

test "the answer doesn't wait for a worker that hangs before it has a branch" with scenarios {
  // Either the last branch ends, or a fill beats it.
  parts = [Part { ending: each(Ending.no_fill, :filled), time: 1s }, Part { ending: :no_fill }]
  with_parts_on(Machine { room: 1, dud: :hangs }, parts, () => {
    (result, time) = timed_run("-j 2 --timeout 1h")
    expect result.stderr == "" and 1s <= time < 2s
    expect Exec.calls.size == 2
  })
}

test "if every worker dies before it's ready, the command soon gives up" with scenarios {
  with_parts_on(
    Machine { room: 0, dud: each(Dud.all) },
    List.filled(50, Part { ending: :filled }),
    () => {
      (result, time) = timed_run("-j 2 --timeout 1s")
      expect result.exit_code == 5 and result.stdout == "" and time < 10s
      expect Exec.calls.size == (2 + 1) * 4
    },
  )
}

test "if none can be started, there's no answer" with scenarios {
  with_parts([Part { ending: :filled }], () => {
    Exec.only_scripts = true
    result = run_command("grid words")
    expect result.exit_code == 5 and result.stdout == ""
  })
}

test "a worker that never reads its job is timed out" with scenarios {
  with_parts([Part { ending: :filled }], () => {
    Exec.register_once("/proc/self/exe", exec.Script { steps: [:sleep(1000h)] })
    (result, time) = timed_run("--timeout 3s")
    expect result.stderr == "gridfill: a worker went silent, retrying in 100ms\n"
    expect result.stdout == printed(0, is_earliest) and 3s <= time < 4s
  })
}

// A list whose job is several times what a pipe holds. Only its first word fits the grid.
fn write_long_list() {
  write_file("words", "00\n" + List.filled_by(500, n => n.zero_pad(1000)).join("\n"))
}

test "a worker that never reads a long job is timed out, though it ignores SIGTERM" with scenarios {
  with_parts([Part { ending: :filled }], () => {
    write_long_list()
    Exec.register_once("/proc/self/exe", exec.Script {
      steps: [:sleep(1000h)],
      ignores_signals: true,
    })

    (result, time) = timed_run("--timeout 3s")
    expect result.stderr == "gridfill: a worker went silent, retrying in 100ms\n"
    expect result.stdout == printed(0, is_earliest) and 3s <= time < 4s
  })
}

test "a worker that takes longer than the timeout to read its job is left to finish"
    with scenarios {
  with_slow_reader(() => {
    write_long_list()
    (result, time) = timed_run("--timeout 1s")
    expect result == CommandResult { stdout: printed(0, is_earliest) } and time > 2s
  })
}

// Returns as the command starts its first worker. Before then it reads its files, which in a
// simulation times out after a pause of 30 s, though a real read has no limit.
fn start_search(options: Str) -> scenarios.HostProcess {
  process = start_command("grid words {options}")
  wait(4500us)
  process
}

fn pause(process: scenarios.HostProcess, time: Duration) {
  process.signal(:stop)
  wait(time)
  process.signal(:cont)
}

test "pausing the command while a worker reads its job isn't silence" with scenarios {
  with_slow_reader(() => {
    write_long_list()
    process = start_command("grid words --timeout 1s --retries 0")
    wait(2s)
    pause(process, 2s)
    expect process.wait_for_exit(1m) == 0
    expect process.stdout() == printed(0, is_earliest) and process.stderr() == ""
  })
}

// How many milliseconds the command runs before each pause, and how long that lasts.
type Pauses = List<(u8, PauseLength)> where it.size <= 12

table PauseLength | time: Duration {
  brief           | 300ms
  past_timeout    | 1100ms
  long            | 35s
}

fn pause_repeatedly(process: scenarios.HostProcess, pauses: Pauses) {
  for (running, length) in pauses {
    wait(1ms * Int(running))
    pause(process, length.time)
  }
}

test "however the command is paused, a worker that's loading doesn't fail" (pauses: Pauses)
    with scenarios {
  with_slow_reader(() => {
    write_long_list()
    process = start_search("--timeout 1s --retries 0")
    pause_repeatedly(process, pauses)
    expect process.wait_for_exit(1m) == 0
    expect process.stdout() == printed(0, is_earliest) and process.stderr() == ""
  })
}

test "whenever the command is paused, no worker that's starting, busy or idle fails"
    with scenarios {
  parts = [Part { ending: :no_fill, time: 40s }, Part { ending: :filled }]
  with_parts(parts, () => {
    process = start_search("-j 2 --timeout 1s --retries 0")
    wait(each(500us * each(0..40), 1s))
    pause(process, each(PauseLength.all).time)
    expect process.wait_for_exit(1m) == 0
    expect process.stdout() == printed(1, is_earliest) and process.stderr() == ""
  })
}

test "however the command is paused, a frozen worker is timed out, and only that one" (
  pauses: Pauses,
) with scenarios {
  is_loading = each(true, false)
  with_parts([Part { ending: :filled, mishaps: if is_loading { [] } else { [:freeze] } }], () => {
    write_long_list()
    if is_loading {
      Exec.register_once("/proc/self/exe", exec.Script { steps: [:sleep(1000h)] })
    }

    process = start_search("--timeout 1s")
    pause_repeatedly(process, pauses)
    expect process.wait_for_exit(2s) == 0 and process.stdout() == printed(0, is_earliest)
    expect process.stderr().lines().size == 1 and process.stderr().contains("went silent")
  })
}

test "a replacement is timed out as soon as the first worker was" with scenarios {
  with_parts([Part { ending: :filled, mishaps: [:freeze, :freeze] }], () => {
    (result, time) = timed_run("--timeout 3s")
    expect result.stdout == printed(0, is_earliest) and 6s <= time < 7s
  })
}

test "a lone worker's replacement that can't be started counts as a failed attempt" with scenarios {
  with_parts(
    [Part { ending: :filled, time: 1s, mishaps: [:crash] }, Part { ending: :filled }],
    () => {
      (retries, expected) = each(
        (1, printed(1, "Possibly not the earliest fill: 1 earlier branch ran out of retries.")),
        (2, printed(0, is_earliest)),
      )

      process = start_command("grid words -j 1 --retries {retries}")
      wait(500ms)
      Exec.register_once("/proc/self/exe", exec.Script { runnable: false })
      _ = process.wait_for_exit(1m)
      expect process.stdout() == expected and process.stderr().contains("couldn't be started")
    },
  )
}

test "a lone worker's failed starts cost a branch only while it's being retried" with scenarios {
  parts = [Part { ending: :filled, mishaps: [:crash] }, Part { ending: :filled }]
  with_parts_on(Machine { room: 1, dud: :dies_at_once }, parts, () => {
    on_the_branch = "gridfill: branch 1: a worker crashed, retrying in 100ms\n"
      + "gridfill: branch 1: a worker crashed, and there are no retries left\n"
    on_no_branch = "gridfill: a worker crashed, retrying in 100ms\n"
      + "gridfill: a worker crashed, and there are no retries left\n"
    expect run_command("grid words -j 1 --retries 1").stderr
      == on_the_branch + on_no_branch.repeat(2) + "gridfill: there's no worker to search with\n"
  })
}

test "a branch whose worker fails is retried, and the answer shows no sign of it" with scenarios {
  mishap = each(Mishap.all)
  with_parts([Part { ending: :filled, mishaps: [mishap] }, Part { ending: :filled }], () => {
    expect run_command("grid words -j {each(1, 2)}") == CommandResult {
      stdout: printed(0, is_earliest),
      stderr: "gridfill: branch 1: {complaint(mishap)}, retrying in 100ms\n",
    }
  })
}

test "each branch has its own retries, and the last of them counts" with scenarios {
  parts = [
    Part { ending: :filled, mishaps: [:crash, :freeze, :crash] },
    Part { ending: :filled, mishaps: [:freeze, :crash] },
  ]

  with_parts(parts, () => {
    expect run_command("grid words -j 1 --retries 2").stdout
      == printed(1, "Possibly not the earliest fill: 1 earlier branch ran out of retries.")
    expect Stage.attempts_at(0).size == 3 and Stage.attempts_at(1).size == 3
  })
}

test "the pause between retries doubles, up to five seconds" with scenarios {
  with_parts([Part { ending: :filled, mishaps: List.filled(8, :crash) }], () => {
    expect run_command("grid words --retries 8").exit_code == 0
    attempts = Stage.attempts_at(0)
    for retry, pause in [100ms, 200ms, 400ms, 800ms, 1600ms, 3200ms, 5s, 5s] {
      expect pause <= attempts[retry + 1].began - attempts[retry].began < pause + 100ms
    }
  })
}

test "a fill cancels the branches after it, and none before it" with scenarios {
  parts = [
    Part { ending: :no_fill, time: 9s },
    Part { ending: :filled, time: 2s },
    Part { ending: :filled, time: 5s },
    Part { ending: :filled, mishaps: [:freeze] },
    Part { ending: :filled },
  ]

  with_parts(parts, () => {
    (result, time) = timed_run("-j 4")
    expect result == CommandResult { stdout: printed(1, is_earliest) } and time < 10s
    expect List.filled_by(
      5,
      branch => Stage.attempts_at(branch).map(attempt => attempt.has_replied),
    ) == [[true], [true], [false], [false], []]
  })
}

test "a branch that's waiting for a retry is cancelled if it's beaten, and only then"
    with scenarios {
  unlucky = Part { ending: :no_fill, mishaps: List.filled(4, :crash) }
  with_parts([unlucky, Part { ending: :filled, time: 500ms }, unlucky], () => {
    expect run_command("grid words -j 3 --retries 4").stdout == printed(1, is_earliest)
    expect Stage.attempts_at(0).size == 5 and Stage.attempts_at(2).size == 3
  })
}

type Workers = Int where 1 <= it <= 5

// Works out from SPEC.md which branch wins, and the exit code, if one worker stays healthy.
fn expected_answer(parts: [Part], retries: Int) -> (Size?, Int) {
  var is_in_doubt = false
  for branch, part in parts {
    if part.mishaps.size > retries or part.ending is :over_budget {
      is_in_doubt = true
    } else if part.ending is :filled {
      return (branch, if is_in_doubt { 3 } else { 0 })
    }
  }

  (none, if is_in_doubt { 4 } else { 1 })
}

test "whatever the workers do, the answer is the model's" (script: Script, workers: Workers)
    with scenarios {
  parts = parts_of(script)
  with_parts(parts, () => {
    result = run_command("grid words -j {workers} --retries 1 --timeout 1s")
    (winner, exit_code) = expected_answer(parts, 1)
    expect result.exit_code == exit_code and result.stdout.lines()[0].to_int() == winner

    // Every branch that could matter ran to its end, and no more often than it had to.
    for branch in 0..=(winner else parts.size - 1) {
      expect Stage.attempts_at(branch).size == min(parts[branch].mishaps.size + 1, 2)
    }

    expect every branch in 0..parts.size { not is_being_searched(branch) }
  })
}

type FewRetries = Int where 0 <= it <= 2

test "however few of the workers the machine can run, the answer is the model's" (
  script: Script,
  workers: Workers,
  room: Workers,
  dud: Dud,
  retries: FewRetries,
) with scenarios {
  // Only the machine is at fault here, since a worker that's lost on a branch may be its last.
  parts = parts_of(script).map(part => Part { ..part, mishaps: [] })
  with_parts_on(Machine { room, dud }, parts, () => {
    result = run_command("grid words -j {workers} --retries {retries} --timeout 1s")
    (winner, exit_code) = expected_answer(parts, retries)
    expect result.exit_code == exit_code and result.stdout.lines()[0].to_int() == winner
    expect not result.stdout.contains("retries")
  })
}

type Troubles = List<(Pace, Mishaps)> where 1 <= it.size <= 3
type Replacements = Size where it <= 2

test "while one worker is healthy, only failures on a branch use up its retries" (
  troubles: Troubles,
  others: Pace,
  replacements: Replacements,
  dud: Dud,
  retries: FewRetries,
) with scenarios {
  // There's one more worker than will be lost. Only the last branch fills, so none is cancelled.
  workers = troubles.sum(((_, mishaps)) => min(mishaps.size, retries + 1)) + 1
  parts = troubles.map(((pace, mishaps)) => Part { ending: :no_fill, time: pace.time, mishaps })
    + List.filled(workers, Part { ending: :no_fill, time: others.time })
    + [Part { ending: :filled }]

  with_parts_on(Machine { room: workers + replacements, dud }, parts, () => {
    result = run_command("grid words -j {workers} --retries {retries} --timeout 1s")
    (winner, exit_code) = expected_answer(parts, retries)
    expect result.exit_code == exit_code and result.stdout.lines()[0].to_int() == winner
    for branch, part in parts {
      expect Stage.attempts_at(branch).size == min(part.mishaps.size, retries) + 1
      expect not is_being_searched(branch)
    }
  })
}

fn is_being_searched(branch: Size) -> Bool {
  Stage.attempts_at(branch).any(attempt => process_with_pid(attempt.pid).exit_code() is none)
}

test "an interrupt stops workers that are busy, frozen or waiting to retry" with scenarios {
  parts = [
    Part { ending: :filled, time: 1h },
    Part { ending: :filled, mishaps: [:freeze] },
    Part { ending: :filled, mishaps: List.filled(9, :crash) },
    Part { ending: :filled, time: 1s },
  ]

  with_parts(parts, () => {
    signal = each(unix.SignalKind.int, :term, :hup)
    process = start_command("grid words -j 4 --retries 9 {each("", "--stats")}")
    wait(2s)
    expect is_being_searched(0) and is_being_searched(1)
    logged = process.stderr()
    process.signal(signal)
    expect process.wait_for_exit(500ms) == Int(signal.exit_code())
    expect process.stdout() == "" and process.stderr() == logged + "gridfill: interrupted\n"
    expect [0, 1, 2, 3].all(branch => not is_being_searched(branch))
  })
}

test "an interrupt at any moment never turns into a wrong answer" with scenarios {
  with_parts([Part { ending: :filled, time: 1s }, Part { ending: :filled }], () => {
    process = start_command("grid words -j 2 --retries 0")
    wait(1ms * each(0..60))
    process.signal(:int)
    expect process.wait_for_exit(500ms) == 130 and process.stdout() == ""
    expect not process.stderr().contains("worker")
  })
}

// With these scores, --cleanest first has two branches, and then only branch 0.
fn write_scores() { write_file("words", "00;50\n01;10") }

const found_a_fill = "gridfill: found a fill with lowest score 10\n"

test "each search of --cleanest has the whole retries" with scenarios {
  marked = "Possibly not the earliest fill: 1 earlier branch ran out of retries."
  (failures, attempts, exit_code, last_lines) = each(
    (1, 3, 0, [is_earliest, "No fill is cleaner."]),
    (3, 4, 3, [marked, "No fill is cleaner."]),
    (4, 4, 3, [marked, "There may be a cleaner fill: 1 branch ran out of retries."]),
  )

  mishaps = List.filled(failures, each(Mishap.crash, :freeze))
  with_parts([Part { ending: :no_fill, mishaps }, Part { ending: :filled }], () => {
    write_scores()
    result = run_command("grid words --cleanest --retries 1 -j {each(1, 3)}")
    expect result.exit_code == exit_code and result.stdout.lines()[2] == "1-Across 01 10"
    expect result.stdout.lines().last_items(2) == last_lines
    expect Stage.attempts_at(0).size == attempts
    expect not is_being_searched(0) and not is_being_searched(1)
  })
}

test "an interrupt in a later search of --cleanest prints no fill" with scenarios {
  with_parts([Part { ending: :no_fill, time: 5s }, Part { ending: :filled }], () => {
    write_scores()
    signal = each(unix.SignalKind.int, :term, :hup)
    process = start_command("grid words --cleanest -j 2 {each("", "--stats")}")
    wait(7s)
    expect process.stderr() == found_a_fill and is_being_searched(0) and not is_being_searched(1)
    process.signal(signal)
    expect process.wait_for_exit(500ms) == Int(signal.exit_code())
    expect process.stdout() == "" and process.stderr() == found_a_fill + "gridfill: interrupted\n"
    expect not is_being_searched(0)
  })
}

test "a later search of --cleanest that's left with no worker prints no fill" with scenarios {
  parts = [Part { ending: :no_fill }, Part { ending: :filled }]
  with_parts_on(Machine { room: 1, dud: each(Dud.all) }, parts, () => {
    write_scores()
    result = run_command("grid words --cleanest -j 1 {each("", "--stats")}")
    expect result.exit_code == 5 and result.stdout == ""
    expect result.stderr.starts_with(found_a_fill)
    expect result.stderr.ends_with("gridfill: there's no worker to search with\n")
  })
}

test "--stats leaves out failed attempts, lost branches and those that a fill beats"
    with scenarios {
  parts = [
    Part { ending: :no_fill, placed: 20, mishaps: [:crash] },
    Part { ending: :no_fill, placed: 300, mishaps: [:crash, :freeze] },
    Part { ending: :over_budget },
    Part { ending: :filled, placed: 1, time: 5s },
    Part { ending: each(Ending.all), placed: 4000 },
  ]

  with_parts(parts, () => {
    expect run_command("grid words --stats --retries 1 -j {each(1, 5)}").stdout.lines().last()
      == "Searched 3 of 5 branches and placed 100,021 words. The longest finished branch placed 20."
  })
}

// Works out the line of --stats, for a budget of 9 and one retry. It counts the branches up to the
// first with a fill, apart from those that run out of retries.
fn expected_stats(parts: [Part]) -> Text {
  var searched = 0, placed = 0, finished = List<Int>()
  for part in parts {
    if part.mishaps.size > 1 { continue }
    searched += 1
    placed += if part.ending is :over_budget { 9 } else { part.placed }
    if part.ending is not :over_budget { finished.push(part.placed) }
    if part.ending is :filled { break }
  }

  longest = finished.max().map(most => " The longest finished branch placed {most}.") else ""
  "Searched {searched} of {parts.size} branches and placed {placed.with_noun("word")}.{longest}"
}

test "whatever the workers do, the stats are the model's" (script: Script, workers: Workers)
    with scenarios {
  parts = parts_of(script)
  with_parts(parts, () => {
    result = run_command("grid words --stats -j {workers} --budget 9 --retries 1 --timeout 1s")
    expect result.stdout.lines().last() == expected_stats(parts)
  })
}
