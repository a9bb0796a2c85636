// An interrupt stops every worker, and prints no answer. See cleanest.tests too.
import unix
import server/scenarios { start_command, wait }
import ./helpers/actors { AttemptLog, Dud, Machine, Part, Stage, with_parts, with_parts_on }
import ./helpers/scripted { is_being_searched }

with Stage = AttemptLog.new()

test "an interrupt stops workers that are busy, frozen or waiting to retry" with scenarios {
  parts = [
    Part { ending: :filled, time: 1h },
    Part { ending: :filled, mishaps: [:freeze] },
    Part { ending: :filled, mishaps: List.filled(9, :crash) },
    Part { ending: :filled, time: 1s },
  ]

  with_parts(parts, () => {
    signal = each(unix.SignalKind.int, :term, :hup)
    process = start_command("grid words -j 4 --retries 9 {each("", "--stats")}")
    wait(2s)
    expect is_being_searched(0) and is_being_searched(1)
    logged = process.stderr()
    process.signal(signal)
    expect process.wait_for_exit(500ms) == Int(signal.exit_code())
    expect process.stdout() == "" and process.stderr() == logged + "gridfill: interrupted\n"
    expect [0, 1, 2, 3].all(branch => not is_being_searched(branch))
  })
}

test "an interrupt ends a branch's wait for a worker, and a worker's for a branch" with scenarios {
  parts = [
    Part { ending: :filled, time: 1h },
    Part { ending: :no_fill, time: 1s, mishaps: List.filled(each(0, 1), :crash) },
  ]

  with_parts_on(Machine { room: 2, dud: each(Dud.all) }, parts, () => {
    process = start_command("grid words -j 2")
    wait(5s)
    logged = process.stderr()
    process.signal(:int)
    expect process.wait_for_exit(500ms) == 130
    expect process.stdout() == "" and process.stderr() == logged + "gridfill: interrupted\n"
    expect not is_being_searched(0) and not is_being_searched(1)
  })
}

test "an interrupt at any moment never turns into a wrong answer" with scenarios {
  with_parts([Part { ending: :filled, time: 1s }, Part { ending: :filled }], () => {
    process = start_command("grid words -j 2 --retries 0")
    wait(1ms * each(0..60))
    process.signal(:int)
    expect process.wait_for_exit(500ms) == 130 and process.stdout() == ""
    expect not process.stderr().contains("worker")
  })
}
