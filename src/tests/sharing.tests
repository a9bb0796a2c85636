// The workers share the branches, and the order in which they end doesn't matter.
import server/scenarios { run_command }
import ./helpers/scenes { with_files }

test "the answer survives any order of events, and the loss of any one worker" with scenarios {
  with_files(".. ..", "no an to at on", () => {
    command = "grid words -j 2 --branches 4"
    undisturbed = run_command(command)
    result = simulate(only: [:process_crash], () => run_command(command))

    // Some runs kill the command itself. `current_failure` can't pick those out, since it names a
    // worker if the command was killed while it was signalling one.
    if result.exit_code == 137 {
      expect result.stdout == "" or result.stdout == undisturbed.stdout
      return
    }

    expect result.exit_code == 0 and result.stdout == undisturbed.stdout
  })
}
