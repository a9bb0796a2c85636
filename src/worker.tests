import server/scenarios { CommandResult, run_command, start_command, wait }
import ./tests/helpers/samples { puzzle_of }

fn with_worker(scene: fn()) {
  scenarios.run(() => {
    serve() catch _ { return 1 }
    0
  }, autostart: false, scene)
}

fn job_line() -> Text {
  protocol.line(Job { puzzle: puzzle_of(".. ..", "at an to no"), budget: 3 })
}

test "it answers each assignment in turn, with a fresh budget" with scenarios {
  openings: List<search.Opening> = [[0], [2], [], [0]]
  input = job_line() + openings.map(opening => protocol.line(Assignment { opening })).join("")
  with_worker(() => {
    result = run_command("", input: input)
    replies = result.stdout.lines().filter_map(line => json.try_decode<Reply>(line))
    expect result.exit_code == 0
    expect replies == [
      :ready,
      :done(:filled([0, 1, 2, 3], 3)),
      :done(:no_fill(0)),
      :done(:over_budget),
      :done(:filled([0, 1, 2, 3], 3)),
    ]
  })
}

test "it sends heartbeats until its input ends" with scenarios {
  with_worker(() => {
    process = start_command("")
    process.type_text(job_line())
    wait(1100ms)
    expect process.stdout() == protocol.line(Reply.ready) + protocol.line(Reply.heartbeat).repeat(4)
    process.close_input()
    expect process.wait_for_exit(1s) == 0
  })
}

test "it ends once nobody is listening" with scenarios {
  with_worker(() => {
    process = start_command("")
    process.close_output()
    expect process.wait_for_exit(1s) == 1
  })
}
