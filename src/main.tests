// These tests run the real main on a simulated machine.
import server/scenarios { CommandResult, run_command, write_file }

test "each exit code" with scenarios {
  scenarios.run(main, autostart: false, () => {
    expect run_command("").exit_code == 2
    expect run_command("plan tree")
      == CommandResult { exit_code: 3, stderr: "variants: plan: no such file or folder\n" }
    write_file("plan", "base base")
    expect run_command("plan tree")
      == CommandResult { exit_code: 1, stderr: "variants: the plan has no `option`\n" }
    write_file("base/car.ini", "")
    write_file("plan", "base base\noption tires=soft")
    expect run_command("plan tree") == CommandResult { stdout: "tires=soft\n" }
  })
}
