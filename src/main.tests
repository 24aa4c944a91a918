// These tests run the real main, several at a time, on a simulated machine.
import exec { Exec }
import tasks
import unix { SignalKind }
import server/scenarios {
  HostProcess, becomes_true, read_file, remove_file, run_command, wait, write_file,
}
import ./scenes/actions {
  Seconds, Tenths, disturb, first_set, probed, start_of, step, submit, suspend, wait_until,
}
import ./scenes/fake_lab { FakeLab, Lab, events, lab_program, set_log }
import ./scenes/results {
  all_pass, companions_of, excursions_of, expect_companions_agree, extent_of, has_field, has_record,
  is_end_untold, record_of,
}

with Lab = FakeLab {}

pub fn in_lab(scene: fn()) {
  scenarios.run(
    main,
    autostart: false,
    files: [("/proc/sys/kernel/random/boot_id", "one\n")],
    other_programs: lab_program,
    scene,
  )
}

test "a test runs once the chamber is set, and its exit code is passed on" with scenarios {
  in_lab(() => {
    process = submit("a", "-25..-15", 2, exit_code: 3)
    expect process.wait_for_exit(1m) == 3
    expect events() == "set -20.0, +a, -a"
  })
}

test "a waiting test that's stopped no longer holds latecomers back" with scenarios {
  in_lab(() => {
    first = submit("a", "25", 10)
    wait(7s)
    hot = submit("hot", "70", 1)
    long = submit("long", "25", 20)
    hot.signal(each(:term, :kill))
    expect all_pass([first, long])
    expect events() == "set 25.0, +a, +long, -a, -long"
  })
}

test "if the member that's setting the chamber is stopped, another starts over" with scenarios {
  in_lab(() => {
    first = submit("a", "25", 1, set: each("set", "polite-set"))
    wait(2s)
    second = submit("b", "25", 1)
    first.signal(:term)
    expect all_pass([second]) and first.exit_code() == 143
    expect record_of("a").at("problem").text() == "interrupted while setting the chamber"
    expect events() == "set failed, set 25.0, +b, -b"
  })
}

test "a running test that's stopped ends before the conditions change" with scenarios {
  in_lab(() => {
    first = submit("a", "25", 1000)
    wait(7s)
    hot = submit("hot", "70", 1)
    (signal, exit_code) =
      each<(SignalKind, Int)>((:int, 130), (:term, 143), (:hup, 129), (:quit, 131))
    first.signal(signal)
    expect all_pass([hot]) and first.exit_code() == exit_code
    expect record_of("a").at("status").text() == "interrupted"
    expect events() == "set 25.0, +a, -a, set 70.0, +hot, -hot"
  })
}

test "a record has the test's conditions, companions and wait" with scenarios {
  in_lab(() => {
    first = submit("a", "20..30", 4, runs: 5, exit_code: 3)
    expect all_pass([submit("b", "24..40", 1)])
    expect record_of("a").at("status").text() == "running" and companions_of("a") == "b"
    expect first.wait_for_exit(1m) == 3

    record = record_of("a")
    expect record.at("status").text() == "ended" and record.at("exit_code").int() == 3
    expect record.at("group").int() == 1 and record_of("b").at("group").int() == 1
    expect record.at("conditions").at("temperature").float() == 27.0
    expect record.at("conditions").at("humidity").float() == 50.0
    expect record.at("declared").at("temperature").text() == "20.0..30.0"

    // It gathered for 2 s, the chamber took 3 s, and it settled for 1 s.
    expect record.at("waited_seconds").float().floor() == 6.0
    expect record.at("settled_seconds").float().floor() == 1.0
    expect record.at("ran_seconds").float().floor() == 5.0 and record.at("overran").bool()
  })
}

test "a record names latecomers, but not those who had already left" with scenarios {
  in_lab(() => {
    first = submit("a", "25", 10)
    expect all_pass([submit("early", "25", 1)])
    expect all_pass([submit("late", "25", 1), submit("hot", "70", 1), first])
    expect companions_of("a") == "early late" and companions_of("hot") == ""
    expect record_of("late").at("group").int() == 1 and record_of("hot").at("group").int() == 2
    expect companions_of("early") == "a" and companions_of("late") == "a"
  })
}

test "a record says if its test was interrupted, or never ran" with scenarios {
  in_lab(() => {
    wait(1h)  // A wait counts from the test's arrival, and not from the machine's start.
    running = submit("a", "25", 100)
    waiting = submit("hot", "70", 1)
    wait(9700ms)
    expect record_of("hot").at("status").text() == "waiting"
    for process in [waiting, running] { process.signal(:term) }
    wait(1s)
    expect record_of("a").at("status").text() == "interrupted"
    expect record_of("hot").at("status").text() == "not_run"
    expect record_of("hot").at("problem").text() == "interrupted while waiting"
    expect record_of("hot").at("waited_seconds").float().round() == 10.0
  })
}

test "an earlier record is replaced on arrival, even by a test that never runs" with scenarios {
  in_lab(() => {
    expect all_pass([submit("a", "20..25", 5)])
    repeat = submit("a", "20..25", 5)
    wait(1s)
    expect record_of("a").at("ticket").int() == 2
    expect record_of("a").at("status").text() == "waiting"
    expect run_command("status --dir lab").stdout == """
      The chamber is free.
      TICKET  NAME  °C          %RH         DURATION  STATE
      2       a     20.0..25.0  40.0..60.0  0:00:05   waiting for 0:00:01

      """
    repeat.signal(:term)
    expect repeat.wait_for_exit(1s) == 143 and set_log() == "22.5 50.0"
    expect record_of("a").at("status").text() == "not_run"
  })
}

test "a test whose record can't be written is refused at once" with scenarios {
  in_lab(() => {
    expect submit("nowhere/a", "25", 1).exit_code() == 125
    expect all_pass([submit("hot", "70", 1)]) and events() == "set 70.0, +hot, -hot"
  })
}

// As somebody who is clearing out lock files would. Tickets then start again from 1.
fn empty_the_folder() {
  for name in ["schedule.json", "tickets/1", "tickets/2"] { remove_file("lab/{name}") }
}

test "a waiting test fails if the folder is emptied, even if its ticket is reused" with scenarios {
  in_lab(() => {
    hot = submit("hot", "55", 2)
    cold = submit("cold", "-25", 1)
    wait(6s)

    // It's kept from looking until the newcomers have taken tickets 1 and 2.
    cold.signal(:stop)
    empty_the_folder()
    newcomers = List.filled_by(each(0, 2), i => submit("t{i}", "0", 5 + i))
    wait(each(0s, 7s))
    cold.signal(:cont)

    expect cold.wait_for_exit(1s) == 125 and not events().contains("cold")
    expect record_of("cold").at("status").text() == "not_run"
    expect record_of("cold").at("problem").text().contains("no longer has this test")
    expect all_pass(newcomers) and hot.wait_for_exit(1m) == 125
  })
}

test "a running test's record says if the folder was emptied under it" with scenarios {
  in_lab(() => {
    hot = submit("hot", "55", 4)
    expect all_pass([submit("brief", "55", 1)])

    // The newcomer takes ticket 1. It's setting the chamber when `hot` ends.
    empty_the_folder()
    newcomer = submit("new", "0", 1)
    Lab.disown()
    expect hot.wait_for_exit(1m) == 125 and newcomer.exit_code() is none

    record = record_of("hot")
    expect record.at("status").text() == "ended" and record.at("exit_code").int() == 0
    expect record.at("problem").text().contains("may have been changed")
    expect companions_of("hot") == "brief"
  })
}

test "a running test's record says if an older schedule was put back under it" with scenarios {
  in_lab(() => {
    process = submit("a", "25", 10)
    older = read_file("lab/schedule.json") else panic("the test has joined")
    wait(9s)
    write_file("lab/schedule.json", older)
    expect process.wait_for_exit(1m) == 125
    expect record_of("a").at("problem").text().contains("may have been changed")
  })
}

test "status shows the group and the queue, and leaves out those who have gone" with scenarios {
  in_lab(() => {
    expect run_command("status --dir lab").exit_code == 125
    tests = [
      submit("a", "20..30", 5, runs: 8),
      submit("b", "25", 9, settle: 5),
      submit("hot", "70", 1),
    ]
    wait(2s)
    expect run_command("status --dir lab").stdout.contains("setting the chamber")
    wait(4500ms)
    expect run_command("status --dir lab").stdout == """
      Group 1: at 25.0 °C and 50.0 %RH for 0:00:02.
      TICKET  NAME  °C          %RH         DURATION  STATE
      1       a     20.0..30.0  40.0..60.0  0:00:05   running, 0:00:03 left
      2       b     25.0..25.0  40.0..60.0  0:00:09   settling, 0:00:02 left
      3       hot   70.0..70.0  40.0..60.0  0:00:01   waiting for 0:00:06

      """
    wait(5s)
    expect run_command("status --dir lab").stdout.contains("running, 0:00:01 over")
    expect all_pass(tests) and run_command("status --dir lab").stdout == "The chamber is free.\n"
  })
}

test "whatever fails, no rule is broken and the chamber can be used again" with scenarios {
  set_time_limit(120s)
  in_lab(() => {
    simulate(() => {
      tests = [submit("a", "20..30", 1), submit("hot", "70", 1), submit("b", "25", 1)]
      for process in tests { _ = process.wait_for_exit(20s) }

      // The simulation may have made a command hang for hours.
      for process in tests { process.signal(:term) }
    })

    expect all_pass([submit("next", "-10", 1)])
    names: List<Text> = ["a", "b"]
    expect_companions_agree(
      names.filter(name => has_record(name) and not has_field(name, "problem"))
    )
  })
}

test "a request to stop is passed on even if the first signal can't be sent" with scenarios {
  in_lab(() => {
    process = submit("a", "25", 1000)
    wait(7s)
    Exec.signal.answer_next(:failed(:other))
    process.signal(:term)
    expect process.wait_for_exit(10s) == 143 and events() == "set 25.0, +a, -a"
  })
}

table Mistake | options: Str                                 | message: Str {
  backward    | "--temperature 30..20 --humidity 50 --settle 0s --duration 1s" | "lowest first"
  too_cold    | "--temperature -300..0 --humidity 50 --settle 0s --duration 1s" | "absolute zero"
  too_damp    | "--temperature 20 --humidity 50..100.1 --settle 0s --duration 1s" | "within 0..100"
  negative    | "--temperature 20 --humidity 50 --settle=-1s --duration 1s" | "--settle"
  instant     | "--temperature 20 --humidity 50 --settle 0s --duration 0s" | "more than 0s"
  undeclared  | "--temperature 20 --humidity 50 --settle 0s" | "--duration"
}

test "a bad declaration is refused" with scenarios {
  in_lab(
    () => for mistake in Mistake.all {
      result = run_command("run --dir lab --set set {mistake.options} meter")
      expect result.exit_code == 125 and result.stderr.contains(mistake.message)
    }
  )
}

table BadOption     | options: Str                   | message: Str {
  wide_margin       | "--margin 2.6,0"               | "leaves no setting"
  negative_margin   | "--margin -1,0"                | "--margin"
  short_interval    | "--probe probe --every 0.5s"   | "at least 1s"
  lone_interval     | "--every 1m"                   | "need --probe"
  lone_patience     | "--patience 1h"                | "need --probe"
  negative_patience | "--probe probe --patience=-1s" | "--patience"
  zero_reuse        | "--reuse 0s"                   | "more than 0s"
  negative_reuse    | "--reuse -1s"                  | "--reuse"
  vague_reuse       | "--reuse soon"                 | "--reuse"
}

test "a bad option is refused on arrival, with no record" with scenarios {
  in_lab(() => {
    bad = each(BadOption.all)
    process = submit("a", "20..25", 2, options: bad.options)
    expect process.exit_code() == 125 and process.stderr().contains(bad.message)
    expect not has_record("a") and set_log() == ""
  })
}

test "a suspended test misses none of its companion's readings" with scenarios {
  in_lab(() => {
    tests = [
      submit("a", "20..25", 30, options: "--probe probe"),
      submit("b", "15..30", 30, options: probed),
    ]
    start = start_of("a")
    wait(2s)
    tests[0].signal(:stop)
    for from in [5s, 15s] { disturb("26 50", start + from, start + from + 2s) }
    wait(5s)
    tests[0].signal(:cont)
    expect tests[0].wait_for_exit(1m) == 125 and all_pass(tests[1..])
    expect excursions_of("a").size == 2 and tests[0].stderr().count("there's a break") == 2
  })
}

test "a test whose folder is emptied runs on, and keeps what was measured" with scenarios {
  in_lab(() => {
    tests = [submit("a", "25", 10, options: probed), submit("hot", "70", 1)]
    Lab.air = "25 50"
    wait_until(start_of("a") + 2.5s)
    empty_the_folder()
    expect tests[0].wait_for_exit(1m) == 125 and tests[0].stderr().count("can't follow") == 1
    record = record_of("a")
    expect record.at("ran_seconds").float().floor() == 10.0
    expect record.at("problem").text().contains("may have been changed")
    expect record.at("measured").at("readings").int() == 3
  })
}

test "status shows the latest reading, and counts a test's settling by its series" with scenarios {
  in_lab(() => {
    tests = [
      submit("a", "20..25", 2, settle: 4, options: probed),
      submit("b", "20..25", 9, settle: 4),
    ]
    set = first_set()
    disturb("31.0 50.0", set + 1.5s, set + 3.5s)
    expect run_command("status --dir lab").stdout.contains("settling, needs a good reading")
    wait_until(set + 6.5s)
    expect run_command("status --dir lab").stdout == """
      Group 1: at 22.5 °C and 50.0 %RH for 0:00:06.
      The latest reading was 22.47 °C and 50.2 %RH, 0:00:00 ago.
      TICKET  NAME  °C          %RH         DURATION  STATE
      1       a     20.0..25.0  40.0..60.0  0:00:02   settling, 0:00:01 left
      2       b     20.0..25.0  40.0..60.0  0:00:09   running, 0:00:06 left

      """
    expect all_pass(tests[..1])
    wait(2s)
    expect run_command("status --dir lab").stdout.contains("50.2 %RH, 0:00:02 ago")
  })
}

test "whatever fails, probes are kept apart and an open door never gives a clean result"
    with scenarios {
  set_time_limit(120s)
  in_lab(() => {
    simulate(() => {
      options = "--probe slow-probe --every 1s --patience 3s"
      tests = [
        submit("a", "20..25", 2, settle: 0, options: options),
        submit("b", "15..30", 2, settle: 0, options: options),
        submit("hot", "70", 1),
      ]
      _ = becomes_true(20s, () => Lab.events.has("+a"))
      Lab.air = "26 50"
      for process in tests { _ = process.wait_for_exit(20s) }

      // It only gets by if it never saw the open door, and then its last try failed.
      expect tests[0].exit_code() != 0
        or (extent_of("a", "temperature").1 == 22.47 and tests[0].stderr().contains("no reading"))
      for process in tests { process.signal(:term) }
    })

    Lab.air = "-10 50"
    expect all_pass([submit("next", "-10", 1, options: probed)])
  })
}

test "a record has reuse_seconds only if the option was given" with scenarios {
  in_lab(() => {
    expect all_pass([submit("a", "25", 1, options: "--reuse 1m30s"), submit("b", "25", 1)])
    expect record_of("a").at("declared").at("reuse_seconds").int() == 90
    expect not has_field("b", "reuse_seconds")
  })
}

test "whatever fails, scripts that share the chamber never trust it for too long" with scenarios {
  set_time_limit(120s)
  in_lab(() => {
    simulate(() => {
      _ = tasks.map_index(
        2,
        script => for at in 0..2 {
          process =
            step("t{script}{at}", range: if script == 1 and at == 1 { "70" } else { "20..25" })
          _ = process.wait_for_exit(20s)
          process.signal(:term)
        },
      )
    })

    wait(1m)
    changes = Lab.set_log.size
    expect all_pass([step("next", range: "20..70")]) and Lab.set_log.size == changes + 1
  })
}

test "the user's files in the shared folder are left alone, and are in nobody's way"
    with scenarios {
  in_lab(() => {
    files: List<Text> = [
      "probes/pt100", "probes/offsets.csv", "probes/old/pt100", "tickets/0007", "tickets/notes.txt",
    ]
    for file in files { write_file("lab/{file}", "my {file}") }
    for options in ["--probe probe --patience 3s", "--probe probe --patience 3s", ""] {
      expect all_pass([step("a", options, settle: 0)])
    }

    expect run_command("status --dir lab").exit_code == 0
    for file in files { expect read_file("lab/{file}") == "my {file}" }
  })
}

test "the record doesn't guess when a command ended while chamber was suspended" with scenarios {
  in_lab(() => {
    process = submit("a", "20..25", 5, settle: 0, runs: 2)
    start = start_of("a")
    suspend(process, start + 1s, start + 9s)
    expect all_pass([process]) and is_end_untold("a")
  })
}

test "a suspension that's over before the command's end leaves the record whole" with scenarios {
  in_lab(() => {
    process = submit("a", "20..25", 5, settle: 0, runs: 6)
    start = start_of("a")
    suspend(process, start + 1s, start + 3s)
    expect all_pass([process]) and not has_field("a", "problem")
    record = record_of("a")
    expect record.at("ran_seconds").float().floor() == 6.0 and record.at("overran").bool()
  })
}

test "a break that may have come during a suspended test's run fails it, and the record says so"
    with scenarios {
  in_lab(() => {
    tests = [
      submit("a", "20..25", each(2, 8), settle: 0, options: probed),
      submit("b", "20..25", 12, settle: 0, options: probed),
    ]
    start = start_of("a")
    _ = tasks.all(
      () => suspend(tests[0], start + 1.5s, start + 9.5s),
      () => disturb("31 50", start + 4.5s, start + 6.5s),
    )

    expect tests.all(process => process.wait_for_exit(1m) == 125) and excursions_of("a").size == 1
    expect is_end_untold("a") and record_of("a").at("problem").text().contains("31 °C")
  })
}

test "whenever chamber is suspended, the record has the true running time or says why it has none" (
  runs: Seconds,
  from: Tenths,
  lasts: Tenths,
) with scenarios {
  set_time_limit(120s)
  in_lab(() => {
    process = submit("a", "20..25", 3, settle: 0, runs: runs, exit_code: 7)
    start = start_of("a")
    (stop, resume, end) = (start + 100ms * from, start + 100ms * (from + lasts), start + 1s * runs)
    suspend(process, stop, resume)
    expect process.wait_for_exit(1m) == 7

    // It only has an excuse if it was away for about a second, and just around the end.
    if resume - stop >= 700ms and stop <= end + 200ms and resume >= end - 200ms {
      if is_end_untold("a") { return }
    }

    record = record_of("a")
    ran = record.at("ran_seconds").float()
    expect (ran - F64(runs)).abs() <= 1.0 and record.at("overran").bool() == (ran > 3.0)
    expect not has_field("a", "problem")
  })
}

test "whenever chamber is suspended, a test whose end is known isn't blamed for a later open door" (
  runs: Seconds,
  from: Tenths,
) with scenarios {
  set_time_limit(120s)
  in_lab(() => {
    // The companion has the sensor for 5 s in every 6, so the last reading is often waited for.
    process = submit("a", "20..25", 3, settle: 0, runs: runs, options: "--probe probe")
    companion = submit("b", "0..50", 60, settle: 0, options: "--probe stubborn-probe --every 1s")
    start = start_of("a")
    end = start + 1s * runs
    _ = tasks.all(
      () => suspend(process, start + 100ms * from, end + 25s),
      () => disturb("31 50", end + 8s, end + 16s),
    )

    exit_code = process.wait_for_exit(1m)
    expect is_end_untold("a") or (exit_code == 0 and extent_of("a", "temperature").1 == 22.47)
    expect exit_code == if excursions_of("a").is_empty() { 0 } else { 125 }
    companion.signal(:term)
  })
}

test "a test that's suspended while it waits for its last reading isn't judged by later ones"
    with scenarios {
  in_lab(() => {
    process = submit("a", "20..25", 2, settle: 0, options: "--probe probe")
    companion = submit("b", "0..50", 60, settle: 0, options: "--probe stubborn-probe --every 1s")
    start = start_of("a")
    _ = tasks.all(
      () => suspend(process, start + 3s, start + 30s),
      () => disturb("31 50", start + 10s, start + 20s),
    )

    expect all_pass([process]) and not has_field("a", "problem")
    expect record_of("a").at("ran_seconds").float().floor() == 2.0
    expect extent_of("a", "temperature") == (22.47, 22.47) and excursions_of("a") == []
    companion.signal(:term)
  })
}

test "a test that's suspended in the very moment of its end passes, or says why it may not have"
    with scenarios {
  set_time_limit(120s)
  in_lab(() => {
    process = submit("a", "20..25", 2, settle: 0, options: "--probe probe")
    companion = submit("b", "0..50", 60, settle: 0, options: "--probe slow-probe --every 1s")
    wait_until(start_of("a") + 1.9s)
    while not Lab.events.has("-a") { wait(1ms) }
    end = Clock.monotonic()
    _ = tasks.all(
      () => suspend(process, end + 2ms * each(0..12), end + 8s),
      () => disturb("31 50", end + 3s, end + 5s),
    )

    expect all_pass([process])
      or is_end_untold("a")
      or record_of("a").at("problem").text().contains("later readings may have counted")
    companion.signal(:term)
  })
}

test "a test that joins during another's last reading is its companion, both ways" with scenarios {
  in_lab(() => {
    first = submit("a", "20..25", 1, settle: 0, options: "--probe stubborn-probe")
    wait_until(start_of("a") + 2s)
    expect all_pass([submit("b", "20..25", 1, settle: 0), first])
    expect record_of("a").at("group").int() == 1 and record_of("b").at("group").int() == 1
    expect companions_of("a") == "b" and companions_of("b") == "a"
  })
}

test "a returned test that joins its group again lists those it met before, as they list it"
    with scenarios {
  in_lab(() => {
    expect all_pass([submit("earlier", "24", 1)])  // So the next setting isn't a's own middle.
    first = submit("a", "20..25", 30, settle: 0, set: "broken-set")
    wait(2s)
    (brief, long) = (submit("brief", "24", 1), submit("long", "24", 15))

    // This keeps `a` from joining again until `brief` has left.
    hot = submit("hot", "70", 1)
    expect all_pass([brief]) and not Lab.events.has("+a")
    wait(1s)
    hot.signal(:term)
    expect all_pass([first, long]) and record_of("a").at("group").int() == 2
    expect companions_of("brief") == "a long" and companions_of("a") == "brief long"
  })
}

table Visitor | range: Str | duration: Int | set: Str     | options: Str {
  brief       | "24"       | 1             | "set"        | ""
  long        | "24"       | 12            | "set"        | ""
  probing     | "20..25"   | 1             | "set"        | "--probe stubborn-probe"
  broken      | "20..25"   | 14            | "broken-set" | ""
  rival       | "70"       | 1             | "set"        | ""
}

type Visits = List<(Visitor, Tenths, Bool)> where it.size <= 5

test "whoever comes or is interrupted, and when, two records agree on being companions" (
  visits: Visits,
) with scenarios {
  set_time_limit(120s)
  in_lab(() => {
    var tests = List<HostProcess>()
    for at, (it, pause, _) in visits {
      tests.push(submit("t{at}", it.range, it.duration, 0, set: it.set, options: it.options))
      wait(100ms * pause)
    }

    for at, (_, pause, is_interrupted) in visits {
      wait(100ms * pause)
      if is_interrupted { tests[at].signal(:term) }
    }

    expect tests.all(process => process.wait_for_exit(5m) is not none)
    expect_companions_agree(List.filled_by(tests.size, at => "t{at}"))
  })
}

test "two records agree on being companions, however close one's arrival is to the other's end"
    with scenarios {
  set_time_limit(120s)
  in_lab(() => {
    first = submit("a", "20..25", 1, settle: 0, options: each<Str>("", "--probe probe"))
    wait_until(start_of("a") + 960ms + 4ms * each(0..25))
    expect all_pass([submit("b", "20..25", 1, settle: 0), first])
    expect_companions_agree(["a", "b"])
  })
}
