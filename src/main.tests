// These tests run the real main on a simulated machine.
import server/scenarios { run_command }

test "it explains itself, and takes no arguments" with scenarios {
  scenarios.run(main, autostart: false, () => {
    expect run_command("--help").stdout.contains("test viewer")
    expect run_command("reel.txt").exit_code == 2
  })
}
