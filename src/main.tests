// These tests run the real main, several at a time, on a simulated machine.
import exec { Exec }
import tasks
import unix { SignalKind }
import server/scenarios { becomes_true, read_file, remove_file, run_command, wait, write_file }
import ./scenes/actions { probed, start_of, step, submit, wait_until }
import ./scenes/fake_lab { FakeLab, Lab, events, lab_program, set_log }
import ./scenes/results {
  all_pass, companions_of, expect_companions_agree, extent_of, has_field, has_record, record_of,
}

with Lab = FakeLab {}

pub fn in_lab(scene: fn()) {
  scenarios.run(
    main,
    autostart: false,
    files: [("/proc/sys/kernel/random/boot_id", "one\n")],
    other_programs: lab_program,
    scene,
  )
}

test "a test runs once the chamber is set, and its exit code is passed on" with scenarios {
  in_lab(() => {
    process = submit("a", "-25..-15", 2, exit_code: 3)
    expect process.wait_for_exit(1m) == 3
    expect events() == "set -20.0, +a, -a"
  })
}

test "a waiting test that's stopped no longer holds latecomers back" with scenarios {
  in_lab(() => {
    first = submit("a", "25", 10)
    wait(7s)
    hot = submit("hot", "70", 1)
    long = submit("long", "25", 20)
    hot.signal(each(:term, :kill))
    expect all_pass([first, long])
    expect events() == "set 25.0, +a, +long, -a, -long"
  })
}

test "if the member that's setting the chamber is stopped, another starts over" with scenarios {
  in_lab(() => {
    first = submit("a", "25", 1, set: each("set", "polite-set"))
    wait(2s)
    second = submit("b", "25", 1)
    first.signal(:term)
    expect all_pass([second]) and first.exit_code() == 143
    expect record_of("a").at("problem").text() == "interrupted while setting the chamber"
    expect events() == "set failed, set 25.0, +b, -b"
  })
}

test "a running test that's stopped ends before the conditions change" with scenarios {
  in_lab(() => {
    first = submit("a", "25", 1000)
    wait(7s)
    hot = submit("hot", "70", 1)
    (signal, exit_code) =
      each<(SignalKind, Int)>((:int, 130), (:term, 143), (:hup, 129), (:quit, 131))
    first.signal(signal)
    expect all_pass([hot]) and first.exit_code() == exit_code
    expect record_of("a").at("status").text() == "interrupted"
    expect events() == "set 25.0, +a, -a, set 70.0, +hot, -hot"
  })
}

// As somebody who is clearing out lock files would. Tickets then start again from 1.
fn empty_the_folder() {
  for name in ["schedule.json", "tickets/1", "tickets/2"] { remove_file("lab/{name}") }
}

test "a waiting test fails if the folder is emptied, even if its ticket is reused" with scenarios {
  in_lab(() => {
    hot = submit("hot", "55", 2)
    cold = submit("cold", "-25", 1)
    wait(6s)

    // It's kept from looking until the newcomers have taken tickets 1 and 2.
    cold.signal(:stop)
    empty_the_folder()
    newcomers = List.filled_by(each(0, 2), i => submit("t{i}", "0", 5 + i))
    wait(each(0s, 7s))
    cold.signal(:cont)

    expect cold.wait_for_exit(1s) == 125 and not events().contains("cold")
    expect record_of("cold").at("status").text() == "not_run"
    expect record_of("cold").at("problem").text().contains("no longer has this test")
    expect all_pass(newcomers) and hot.wait_for_exit(1m) == 125
  })
}

test "a running test's record says if the folder was emptied under it" with scenarios {
  in_lab(() => {
    hot = submit("hot", "55", 4)
    expect all_pass([submit("brief", "55", 1)])

    // The newcomer takes ticket 1. It's setting the chamber when `hot` ends.
    empty_the_folder()
    newcomer = submit("new", "0", 1)
    Lab.disown()
    expect hot.wait_for_exit(1m) == 125 and newcomer.exit_code() is none

    record = record_of("hot")
    expect record.at("status").text() == "ended" and record.at("exit_code").int() == 0
    expect record.at("problem").text().contains("may have been changed")
    expect companions_of("hot") == "brief"
  })
}

test "a running test's record says if an older schedule was put back under it" with scenarios {
  in_lab(() => {
    process = submit("a", "25", 10)
    older = read_file("lab/schedule.json") else panic("the test has joined")
    wait(9s)
    write_file("lab/schedule.json", older)
    expect process.wait_for_exit(1m) == 125
    expect record_of("a").at("problem").text().contains("may have been changed")
  })
}

test "whatever fails, no rule is broken and the chamber can be used again" with scenarios {
  set_time_limit(120s)
  in_lab(() => {
    simulate(() => {
      tests = [submit("a", "20..30", 1), submit("hot", "70", 1), submit("b", "25", 1)]
      for process in tests { _ = process.wait_for_exit(20s) }

      // The simulation may have made a command hang for hours.
      for process in tests { process.signal(:term) }
    })

    expect all_pass([submit("next", "-10", 1)])
    names: List<Text> = ["a", "b"]
    expect_companions_agree(
      names.filter(name => has_record(name) and not has_field(name, "problem"))
    )
  })
}

test "a request to stop is passed on even if the first signal can't be sent" with scenarios {
  in_lab(() => {
    process = submit("a", "25", 1000)
    wait(7s)
    Exec.signal.answer_next(:failed(:other))
    process.signal(:term)
    expect process.wait_for_exit(10s) == 143 and events() == "set 25.0, +a, -a"
  })
}

table Mistake | options: Str                                 | message: Str {
  backward    | "--temperature 30..20 --humidity 50 --settle 0s --duration 1s" | "lowest first"
  too_cold    | "--temperature -300..0 --humidity 50 --settle 0s --duration 1s" | "absolute zero"
  too_damp    | "--temperature 20 --humidity 50..100.1 --settle 0s --duration 1s" | "within 0..100"
  negative    | "--temperature 20 --humidity 50 --settle=-1s --duration 1s" | "--settle"
  instant     | "--temperature 20 --humidity 50 --settle 0s --duration 0s" | "more than 0s"
  undeclared  | "--temperature 20 --humidity 50 --settle 0s" | "--duration"
}

test "a bad declaration is refused" with scenarios {
  in_lab(
    () => for mistake in Mistake.all {
      result = run_command("run --dir lab --set set {mistake.options} meter")
      expect result.exit_code == 125 and result.stderr.contains(mistake.message)
    }
  )
}

table BadOption     | options: Str                   | message: Str {
  wide_margin       | "--margin 2.6,0"               | "leaves no setting"
  negative_margin   | "--margin -1,0"                | "--margin"
  short_interval    | "--probe probe --every 0.5s"   | "at least 1s"
  lone_interval     | "--every 1m"                   | "need --probe"
  lone_patience     | "--patience 1h"                | "need --probe"
  negative_patience | "--probe probe --patience=-1s" | "--patience"
  zero_reuse        | "--reuse 0s"                   | "more than 0s"
  negative_reuse    | "--reuse -1s"                  | "--reuse"
  vague_reuse       | "--reuse soon"                 | "--reuse"
}

test "a bad option is refused on arrival, with no record" with scenarios {
  in_lab(() => {
    bad = each(BadOption.all)
    process = submit("a", "20..25", 2, options: bad.options)
    expect process.exit_code() == 125 and process.stderr().contains(bad.message)
    expect not has_record("a") and set_log() == ""
  })
}

test "a test whose folder is emptied runs on, and keeps what was measured" with scenarios {
  in_lab(() => {
    tests = [submit("a", "25", 10, options: probed), submit("hot", "70", 1)]
    Lab.air = "25 50"
    wait_until(start_of("a") + 2.5s)
    empty_the_folder()
    expect tests[0].wait_for_exit(1m) == 125 and tests[0].stderr().count("can't follow") == 1
    record = record_of("a")
    expect record.at("ran_seconds").float().floor() == 10.0
    expect record.at("problem").text().contains("may have been changed")
    expect record.at("measured").at("readings").int() == 3
  })
}

test "whatever fails, probes are kept apart and an open door never gives a clean result"
    with scenarios {
  set_time_limit(120s)
  in_lab(() => {
    simulate(() => {
      options = "--probe slow-probe --every 1s --patience 3s"
      tests = [
        submit("a", "20..25", 2, settle: 0, options: options),
        submit("b", "15..30", 2, settle: 0, options: options),
        submit("hot", "70", 1),
      ]
      _ = becomes_true(20s, () => Lab.events.has("+a"))
      Lab.air = "26 50"
      for process in tests { _ = process.wait_for_exit(20s) }

      // It only gets by if it never saw the open door, and then its last try failed.
      expect tests[0].exit_code() != 0
        or (extent_of("a", "temperature").1 == 22.47 and tests[0].stderr().contains("no reading"))
      for process in tests { process.signal(:term) }
    })

    Lab.air = "-10 50"
    expect all_pass([submit("next", "-10", 1, options: probed)])
  })
}

test "whatever fails, scripts that share the chamber never trust it for too long" with scenarios {
  set_time_limit(120s)
  in_lab(() => {
    simulate(() => {
      _ = tasks.map_index(
        2,
        script => for at in 0..2 {
          process =
            step("t{script}{at}", range: if script == 1 and at == 1 { "70" } else { "20..25" })
          _ = process.wait_for_exit(20s)
          process.signal(:term)
        },
      )
    })

    wait(1m)
    changes = Lab.set_log.size
    expect all_pass([step("next", range: "20..70")]) and Lab.set_log.size == changes + 1
  })
}

test "the user's files in the shared folder are left alone, and are in nobody's way"
    with scenarios {
  in_lab(() => {
    files: List<Text> = [
      "probes/pt100", "probes/offsets.csv", "probes/old/pt100", "tickets/0007", "tickets/notes.txt",
    ]
    for file in files { write_file("lab/{file}", "my {file}") }
    for options in ["--probe probe --patience 3s", "--probe probe --patience 3s", ""] {
      expect all_pass([step("a", options, settle: 0)])
    }

    expect run_command("status --dir lab").exit_code == 0
    for file in files { expect read_file("lab/{file}") == "my {file}" }
  })
}
