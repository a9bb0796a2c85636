// A silent worker is timed out, but not a slow one, nor one whose command was paused.
import exec
import server/scenarios { CommandResult, start_command, wait, write_file }
import ./helpers/actors { AttemptLog, Part, Stage, with_parts, with_slow_reader }
import ./helpers/outputs { is_earliest }
import ./helpers/scripted { printed, timed_run }

with Stage = AttemptLog.new()

// How many milliseconds the command runs before each pause, and how long that lasts.
type Pauses = List<(u8, PauseLength)> where it.size <= 12

table PauseLength | time: Duration {
  brief           | 300ms
  past_timeout    | 1100ms
  long            | 35s
}

// A list whose job is several times what a pipe holds. Only its first word fits the grid.
fn write_long_list() {
  write_file("words", "00\n" + List.filled_by(500, n => n.zero_pad(1000)).join("\n"))
}

// Returns as the command starts its first worker. Before then it reads its files, which in a
// simulation times out after a pause of 30 s, though a real read has no limit.
fn start_search(options: Str) -> scenarios.HostProcess {
  process = start_command("grid words {options}")
  wait(4500us)
  process
}

fn pause(process: scenarios.HostProcess, time: Duration) {
  process.signal(:stop)
  wait(time)
  process.signal(:cont)
}

fn pause_repeatedly(process: scenarios.HostProcess, pauses: Pauses) {
  for (running, length) in pauses {
    wait(1ms * Int(running))
    pause(process, length.time)
  }
}

test "a worker that never reads its job is timed out" with scenarios {
  with_parts([Part { ending: :filled }], () => {
    Exec.register_once("/proc/self/exe", exec.Script { steps: [:sleep(1000h)] })
    (result, time) = timed_run("--timeout 3s")
    expect result.stderr == "gridfill: a worker went silent, retrying in 100ms\n"
    expect result.stdout == printed(0, is_earliest) and 3s <= time < 4s
  })
}

test "a worker that never reads a long job is timed out, though it ignores SIGTERM" with scenarios {
  with_parts([Part { ending: :filled }], () => {
    write_long_list()
    Exec.register_once("/proc/self/exe", exec.Script {
      steps: [:sleep(1000h)],
      ignores_signals: true,
    })

    (result, time) = timed_run("--timeout 3s")
    expect result.stderr == "gridfill: a worker went silent, retrying in 100ms\n"
    expect result.stdout == printed(0, is_earliest) and 3s <= time < 4s
  })
}

test "a worker that takes longer than the timeout to read its job is left to finish"
    with scenarios {
  with_slow_reader(() => {
    write_long_list()
    (result, time) = timed_run("--timeout 1s")
    expect result == CommandResult { stdout: printed(0, is_earliest) } and time > 2s
  })
}

test "a replacement is timed out as soon as the first worker was" with scenarios {
  with_parts([Part { ending: :filled, mishaps: [:freeze, :freeze] }], () => {
    (result, time) = timed_run("--timeout 3s")
    expect result.stdout == printed(0, is_earliest) and 6s <= time < 7s
  })
}

test "pausing the command while a worker reads its job isn't silence" with scenarios {
  with_slow_reader(() => {
    write_long_list()
    process = start_command("grid words --timeout 1s --retries 0")
    wait(2s)
    pause(process, 2s)
    expect process.wait_for_exit(1m) == 0
    expect process.stdout() == printed(0, is_earliest) and process.stderr() == ""
  })
}

test "however the command is paused, a worker that's loading doesn't fail" (pauses: Pauses)
    with scenarios {
  with_slow_reader(() => {
    write_long_list()
    process = start_search("--timeout 1s --retries 0")
    pause_repeatedly(process, pauses)
    expect process.wait_for_exit(1m) == 0
    expect process.stdout() == printed(0, is_earliest) and process.stderr() == ""
  })
}

test "whenever the command is paused, no worker that's starting, busy or idle fails"
    with scenarios {
  parts = [Part { ending: :no_fill, time: 40s }, Part { ending: :filled }]
  with_parts(parts, () => {
    process = start_search("-j 2 --timeout 1s --retries 0")
    wait(each(500us * each(0..40), 1s))
    pause(process, each(PauseLength.all).time)
    expect process.wait_for_exit(1m) == 0
    expect process.stdout() == printed(1, is_earliest) and process.stderr() == ""
  })
}

test "however the command is paused, a frozen worker is timed out, and only that one" (
  pauses: Pauses,
) with scenarios {
  is_loading = each(true, false)
  with_parts([Part { ending: :filled, mishaps: if is_loading { [] } else { [:freeze] } }], () => {
    write_long_list()
    if is_loading {
      Exec.register_once("/proc/self/exe", exec.Script { steps: [:sleep(1000h)] })
    }

    process = start_search("--timeout 1s")
    pause_repeatedly(process, pauses)
    expect process.wait_for_exit(2s) == 0 and process.stdout() == printed(0, is_earliest)
    expect process.stderr().lines().size == 1 and process.stderr().contains("went silent")
  })
}
