// The command line and the exit codes. These tests, and those in scenes/, run the real main on a
// simulated machine.
import server/scenarios { run_command }
import ./scenes/actions { submit }
import ./scenes/fake_lab { FakeLab, Lab, events, lab_program, set_log }
import ./scenes/results { has_record }

with Lab = FakeLab {}

pub fn in_lab(scene: fn()) {
  scenarios.run(
    main,
    autostart: false,
    files: [("/proc/sys/kernel/random/boot_id", "one\n")],
    other_programs: lab_program,
    scene,
  )
}

test "a test runs once the chamber is set, and its exit code is passed on" with scenarios {
  in_lab(() => {
    process = submit("a", "-25..-15", 2, exit_code: 3)
    expect process.wait_for_exit(1m) == 3
    expect events() == "set -20.0, +a, -a"
  })
}

table Mistake | options: Str                                 | message: Str {
  backward    | "--temperature 30..20 --humidity 50 --settle 0s --duration 1s" | "lowest first"
  too_cold    | "--temperature -300..0 --humidity 50 --settle 0s --duration 1s" | "absolute zero"
  too_damp    | "--temperature 20 --humidity 50..100.1 --settle 0s --duration 1s" | "within 0..100"
  negative    | "--temperature 20 --humidity 50 --settle=-1s --duration 1s" | "--settle"
  instant     | "--temperature 20 --humidity 50 --settle 0s --duration 0s" | "more than 0s"
  undeclared  | "--temperature 20 --humidity 50 --settle 0s" | "--duration"
}

test "a bad declaration is refused" with scenarios {
  in_lab(
    () => for mistake in Mistake.all {
      result = run_command("run --dir lab --set set {mistake.options} meter")
      expect result.exit_code == 125 and result.stderr.contains(mistake.message)
    }
  )
}

table BadOption     | options: Str                   | message: Str {
  wide_margin       | "--margin 2.6,0"               | "leaves no setting"
  negative_margin   | "--margin -1,0"                | "--margin"
  short_interval    | "--probe probe --every 0.5s"   | "at least 1s"
  lone_interval     | "--every 1m"                   | "need --probe"
  lone_patience     | "--patience 1h"                | "need --probe"
  negative_patience | "--probe probe --patience=-1s" | "--patience"
  zero_reuse        | "--reuse 0s"                   | "more than 0s"
  negative_reuse    | "--reuse -1s"                  | "--reuse"
  vague_reuse       | "--reuse soon"                 | "--reuse"
}

test "a bad option is refused on arrival, with no record" with scenarios {
  in_lab(() => {
    bad = each(BadOption.all)
    process = submit("a", "20..25", 2, options: bad.options)
    expect process.exit_code() == 125 and process.stderr().contains(bad.message)
    expect not has_record("a") and set_log() == ""
  })
}
