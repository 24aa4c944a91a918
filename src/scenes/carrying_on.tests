// When a group carries on from the last one, under --reuse, and what it's credited with.
import tasks
import unix { SignalKind }
import server/scenarios { HostProcess, run_command, wait, write_file }
import /src/main { in_lab }
import ./actions { disturb, probed, start_of, step, wait_until }
import ./fake_lab { FakeLab, Lab, events, set_log }
import ./results { all_pass, companions_of, excursions_of, record_of, timing_of }

with Lab = FakeLab {}

test "steps with --reuse settle just once, whether or not the first had it" with scenarios {
  in_lab(() => {
    expect all_pass([step("a", each<Str>("--reuse 10s", ""))])
    expect all_pass([step("b")]) and all_pass([step("c")]) and set_log() == "22.5 50.0"
    expect timing_of("a") == (1, 6.0, 4.0)
    expect timing_of("b") == (2, 2.0, 7.0)
    expect timing_of("c") == (3, 2.0, 10.0)
    expect ["a", "b", "c"].all(name => companions_of(name) == "")
    expect record_of("c").at("declared").at("reuse_seconds").int() == 10
  })
}

test "a group settles afresh if any test that it forms with has no --reuse" with scenarios {
  in_lab(() => {
    expect all_pass([step("a")])
    tests: List<HostProcess> = match each(0..3) {
      0 => [step("b", "")]
      1 => [step("b", ""), step("c")]
      else => [step("b"), step("c", "")]
    }

    expect all_pass(tests) and set_log() == "22.5 50.0, 22.5 50.0"
    expect timing_of("b") == (2, 6.0, 4.0)
  })
}

test "a group carries on only if it gets the same setting" with scenarios {
  in_lab(() => {
    expect all_pass([step("a")])
    (range, humidity, waited, settings) = each<(Str, Str, F64, Str)>(
      ("22..30", "40..60", 2.0, "22.5 50.0"),
      ("20..25", "60..80", 6.0, "22.5 50.0, 22.5 70.0"),
    )

    expect all_pass([step("b", range: range, humidity: humidity)])
    expect timing_of("b").1 == waited and set_log() == settings
    expect record_of("b").at("conditions").at("temperature").float() == 22.5
  })
}

test "a group settles afresh if the chamber has been empty for too long" with scenarios {
  in_lab(() => {
    expect all_pass([step("a")])
    is_late = each(false, true)
    if is_late { wait(3s) }
    expect all_pass([step("b", "--reuse 4s")])
    expect timing_of("b") == if is_late { (2, 6.0, 4.0) } else { (2, 2.0, 7.0) }
    expect Lab.set_log.size == if is_late { 2 } else { 1 }
  })
}

test "an interrupted test hands on its settling, but a killed one only if that's sure to be recent"
    with scenarios {
  in_lab(() => {
    first = step("a", settle: each(4, 100), duration: 100)
    wait(1m)
    (signal, options, waited) = each<(SignalKind, Str, F64)>(
      (:term, "--reuse 10s", 2.0),
      (:kill, "--reuse 10s", 6.0),
      (:kill, "--reuse 2m", 2.0),
    )

    first.signal(signal)
    wait(1s)
    expect all_pass([step("b", options)]) and timing_of("b").0 == 2 and timing_of("b").1 == waited
  })
}

test "the time empty doesn't count from when a test's going was noticed" with scenarios {
  in_lab(() => {
    first = step("a")
    _ = start_of("a")
    if each(false, true) { first.signal(:kill) }
    wait(1m)
    scenarios.move_clock(each(0s, -1m))
    expect all_pass([step("b")]) and timing_of("b") == (2, 6.0, 4.0)
  })
}

test "no group carries on across a restart" with scenarios {
  in_lab(() => {
    expect all_pass([step("a")])
    write_file("/proc/sys/kernel/random/boot_id", "two\n")
    expect all_pass([step("b", "--reuse 1000h")]) and timing_of("b") == (2, 6.0, 4.0)
  })
}

test "a test that needs more than the credit settles for the rest" with scenarios {
  in_lab(() => {
    expect all_pass([step("a")])
    process = step("b", settle: 9)
    wait(2.7s)
    expect run_command("status --dir lab").stdout == """
      Group 2: at 22.5 °C and 50.0 %RH for 0:00:08.
      TICKET  NAME  °C          %RH         DURATION  STATE
      2       b     20.0..25.0  40.0..60.0  0:00:01   settling, 0:00:00 left

      """
    expect 9s <= start_of("b") - Lab.set_at <= 9.5s
    expect all_pass([process]) and timing_of("b").2 == 9.0 and set_log() == "22.5 50.0"
  })
}

test "a latecomer gets the credit too, without --reuse" with scenarios {
  in_lab(() => {
    expect all_pass([step("a")])
    second = step("b", duration: 4)
    wait_until(start_of("b") + 1s)
    expect all_pass([step("c", "", settle: 6), second]) and set_log() == "22.5 50.0"
    expect timing_of("c") == (2, 0.0, 8.0) and companions_of("c") == "b"
  })
}

test "the credit doesn't let a long latecomer delay an incompatible test" with scenarios {
  in_lab(() => {
    expect all_pass([step("a")])
    expect all_pass([step("b"), step("cold", range: "-20"), step("long", settle: 0, duration: 4)])
    expect events() == "set 22.5, +a, -a, +b, -b, set -20.0, +cold, -cold, set 22.5, +long, -long"
  })
}

test "patience counts from when a credited test is due to start" with scenarios {
  in_lab(() => {
    expect all_pass([step("a", "--probe probe", duration: 30)])
    Lab.air = "31 50"
    expect step("b", "--reuse 10s --probe probe --patience 3s").wait_for_exit(1m) == 125
    expect record_of("b").at("waited_seconds").float().floor() == 5.0 and set_log() == "22.5 50.0"
  })
}

test "the last group's readings count toward a series" with scenarios {
  in_lab(() => {
    for name in ["a", "b"] {
      expect all_pass([step(name, "--reuse 10s --probe probe --every 2s")])
    }

    expect timing_of("b") == (2, 2.0, 7.0) and set_log() == "22.5 50.0"
    expect record_of("b").at("measured").at("readings").int() == 2 and excursions_of("b") == []
  })
}

test "a gap or an open door between steps ends a series, though the group carries on"
    with scenarios {
  in_lab(() => {
    options = "--reuse 10s {probed} --patience 9s"
    expect all_pass([step("a", options)])
    is_gap = each(true, false)
    if is_gap { wait(2s) }
    second = step("b", options)
    if not is_gap {
      disturb("31 50", Clock.monotonic(), Clock.monotonic() + 2.5s)
    }

    expect all_pass([second]) and set_log() == "22.5 50.0"
    expect timing_of("b") == (2, if is_gap { 6.0 } else { 7.0 }, 4.0)
  })
}

// A step with a probe, which says `air` from a second after the start until `until`, if that comes
// before the step's last reading. Returns the step's exit code.
fn disturbed_step(air: Str, until: Duration? = none) -> Int? {
  process = step("a", probed, settle: 0, duration: 3)
  start = start_of("a")
  if until is some(time) {
    disturb(air, start + 1s, start + time)
  } else {
    wait_until(start + 1s)
    Lab.air = air
  }

  process.wait_for_exit(1m)
}

test "a step doesn't carry on from a reading outside its ranges, with or without a probe"
    with scenarios {
  in_lab(() => {
    expect disturbed_step(each<Str>("31 50", "25.001 50", "22.47 60.1")) == 125
    Lab.air_once_set = "22.47 50.2"
    second = step("b", each<Str>("--reuse 10s", "--reuse 10s --probe probe --every 2s"))
    expect all_pass([second]) and set_log() == "22.5 50.0, 22.5 50.0"
    expect timing_of("b") == (2, 6.0, 4.0)
  })
}

test "a step carries on if the latest reading is within its full ranges" with scenarios {
  in_lab(() => {
    (air, until, exit_code, range, margin) = each<(Str, Duration?, Int, Str, Str)>(
      ("31 50", none, 125, "20..35", ""),
      ("25 60", none, 0, "20..25", "--margin 1,5"),
      ("31 50", 2.5s, 125, "20..25", ""),
    )

    expect disturbed_step(air, until) == exit_code
    expect all_pass([step("b", "--reuse 10s {margin}", range)]) and set_log() == "22.5 50.0"
    expect timing_of("b").1 == 2.0
  })
}

test "the latest reading still counts after a step that took none" with scenarios {
  in_lab(() => {
    expect disturbed_step("31 50") == 125
    expect all_pass([step("b", range: "20..35", settle: 0)])
    expect timing_of("b").1 == 2.0 and set_log() == "22.5 50.0"
    expect all_pass([step("c")]) and timing_of("c").1 == 6.0 and set_log() == "22.5 50.0, 22.5 50.0"
  })
}

test "the latest reading has to suit every test that a group forms with" with scenarios {
  in_lab(() => {
    expect disturbed_step("31 50") == 125
    tests =
      tasks.map_index(2, at => step("t{at}", range: if at == 0 { "20..35" } else { "20..25" }))
    expect all_pass(tests) and set_log() == "22.5 50.0, 22.5 50.0"
    expect timing_of("t0") == (2, 6.0, 4.0) and timing_of("t1") == (2, 6.0, 4.0)
  })
}
