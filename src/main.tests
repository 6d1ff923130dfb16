// The tests in scenes/ run the real main on this simulated machine. Each file there has one
// subject, and scenes/helpers/ has what they share.
import exec { Script }
import server/scenarios { run_command }

with scenarios

// The solvers' programs only pass time, and a test runs their commands for them.
pub fn with_machine(scene: fn()) {
  scenarios.run(main, autostart: false, () => {
    Exec.register("idle", Script { steps: [:sleep(24h)] })
    Exec.register("brief", Script { steps: [:sleep(10s)] })
    Exec.register("broken", Script { steps: [:sleep(10s)], code: 9 })
    Exec.register("stubborn", Script { steps: [:sleep(24h)], ignores_signals: true })
    scene()
  })
}

test "the help lists --peek" {
  with_machine(() => expect run_command("receive --help").stdout.contains("--peek"))
}
