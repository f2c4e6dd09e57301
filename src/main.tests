// These tests run the real main on a simulated machine.
import server/scenarios { CommandResult, run_command }

fn on_machine(scene: fn()) { scenarios.run(main, autostart: false, scene) }

test "messages come from the command line" with scenarios {
  on_machine(() => {
    expect run_command("'no vacancy' nancy") == CommandResult { stdout: "Par 9\n" }
    expect run_command("pool 66").exit_code == 2
  })
}
