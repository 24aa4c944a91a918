// Tests with a probe: settling by the readings, sharing the sensor, and breaks during a run.
import tasks
import server/scenarios { wait }
import /src/main { in_lab }
import ./actions { disturb, first_set, probed, start_of, submit, wait_until }
import ./fake_lab { FakeLab, Lab, events, set_log }
import ./results { all_pass, excursions_of, extent_of, has_field, record_of }

with Lab = FakeLab {}

test "a test with a probe starts once the readings have suited it for its settling time"
    with scenarios {
  in_lab(() => {
    (air, options) = each<(Str, Str)>(
      ("22.47 50.2", probed),
      ("25 60", probed),
      ("24.9 59.0", "{probed} --margin 0.5,3"),
      ("22.47 50.2", "--probe probe"),
    )

    Lab.air = air
    process = submit("a", "20..25", 2, settle: 2, options: options)
    set = first_set()
    expect 2s <= start_of("a") - set <= 2.5s
    expect all_pass([process]) and set_log() == "22.5 50.0"

    (temperature, humidity) = air.cut(' ')
    expect extent_of("a", "temperature") == (temperature.to_float(), temperature.to_float())
    expect extent_of("a", "humidity") == (humidity?.to_float(), humidity?.to_float())
    expect excursions_of("a") == []
    readings = record_of("a").at("measured").at("readings").int()
    expect if options.contains("--every") { readings >= 3 } else { readings == 2 }
  })
}

test "an open door starts the settling again, but only for a test with a probe" with scenarios {
  in_lab(() => {
    tests = [
      submit("a", "20..25", 2, settle: 4, options: probed),
      submit("b", "20..25", 2, settle: 4),
    ]
    set = first_set()
    disturb("31.0 50.0", set + 1.5s, set + 3.5s)
    expect 4s <= start_of("b") - set <= 4.5s
    expect 7.5s <= start_of("a") - set <= 9.5s
    expect all_pass(tests) and 4.0 <= record_of("a").at("settled_seconds").float() <= 5.0
    expect not has_field("b", "measured")
  })
}

test "a test gives up when its patience ends, and says what it last read" with scenarios {
  in_lab(() => {
    (air, probe, problem, complaint) = each<(Str, Str, Str, Str)>(
      ("25.001 60", "probe", "25.001", "25.001"),
      ("ERR", "probe", "no reading", "the probe printed ERR"),
      ("FAIL", "probe", "no reading", "the probe exited with 1"),
      ("22 50", "hung-probe", "no reading", "the probe was stopped early"),
    )

    Lab.air = air
    options = "--probe {probe} --every 1s --patience 3s"
    process = submit("a", "20..25", 2, settle: 2, options: options)
    other = submit("b", "24..30", 9)  // The setting isn't a's own middle.
    wait_until(first_set() + 4.9s)
    expect process.exit_code() is none and process.wait_for_exit(400ms) == 125
    expect record_of("a").at("status").text() == "not_run" and not events().contains("+a")
    expect record_of("a").at("problem").text().contains(problem)
    expect process.stderr().contains(complaint)
    expect all_pass([other]) and set_log() == "24.5 50.0"
  })
}

test "a test with no patience sets the chamber, and never starts" with scenarios {
  in_lab(() => {
    process = submit("a", "20..25", 5, settle: 0, options: "--probe probe --patience 0s")
    expect process.wait_for_exit(1m) == 125 and events() == "set 22.5"
    expect record_of("a").at("status").text() == "not_run"
    expect record_of("a").at("problem").text() == "it ran out of patience, with no reading"
    expect not has_field("a", "group") and not has_field("a", "measured")
  })
}

test "a probe is stopped after 10 s, and is tried again" with scenarios {
  in_lab(() => {
    process = submit("a", "20..25", 2, options: "--probe hung-probe --every 1s")
    wait_until(first_set() + 9.9s)
    expect not process.stderr().contains("no reading")
    wait(2s)
    expect process.stderr().contains("no reading: the probe had to be stopped after 10s")
    expect Lab.probe_count == 2

    process.signal(:term)
    expect process.wait_for_exit(2s) == 143
    expect record_of("a").at("problem").text() == "interrupted while waiting"
  })
}

test "members share their readings, even with one whose own probe doesn't answer" with scenarios {
  in_lab(() => {
    first = submit("a", "20..25", 30, settle: 20, options: probed)
    _ = first_set()
    wait(1s)
    second = submit("b", "20..25", 30, settle: 10, options: "--probe hung-probe --every 5s")
    _ = start_of("b")
    expect Lab.probe_count <= 12
    for process in [first, second] { process.signal(:term) }
  })
}

test "five tests take turns with the sensor, and share its readings" with scenarios {
  set_time_limit(120s)
  in_lab(() => {
    options = "--probe slow-probe --every 1s"
    tests = tasks.map_index(5, i => submit("t{i}", "20..25", 4, settle: 2, options: options))
    expect all_pass(tests) and Lab.probe_count <= 10
  })
}

test "after a kill, no set command or probe runs until the probe has gone" with scenarios {
  in_lab(() => {
    first = submit("a", "20..25", 2, options: "--probe stubborn-probe --every 1s")
    wait_until(first_set() + 1s)
    first.signal(:kill)
    (range, options) = each<(Str, Str)>(("-25..-20", ""), ("20..25", probed))
    expect all_pass([submit("next", range, 2, options: options)])
  })
}

test "an open door fails just the tests whose ranges it breaks, and stops none" with scenarios {
  in_lab(() => {
    narrow = submit("a", "20..25", 8, settle: 2, options: probed)
    wide = submit("b", "15..30", 8, settle: 2, options: probed)
    start = start_of("a")
    disturb("26.3 48.0", start + 2.5s, start + 4.5s)
    expect narrow.stderr().count("26.3 °C and 48 %RH was outside its ranges") == 1
    expect all_pass([wide]) and narrow.wait_for_exit(1m) == 125
    for name in ["a", "b"] {
      expect extent_of(name, "temperature") == (22.47, 26.3)
      expect extent_of(name, "humidity") == (48.0, 50.2)
      expect record_of(name).at("ran_seconds").float().floor() == 8.0
    }

    record = record_of("a")
    expect record.at("status").text() == "ended" and record.at("exit_code").int() == 0
    expect record.at("problem").text().contains("26.3") and excursions_of("b") == []
    expect excursions_of("a") is [(from, to)] and 1.0 <= from <= 3.0 and 4.5 <= to <= 6.5
  })
}

test "going without readings is a break, but one failed try isn't" with scenarios {
  in_lab(() => {
    process = submit("a", "20..25", 10, settle: 2, options: probed)
    start = start_of("a")
    is_brief = each(false, true)
    disturb("FAIL", start + 2.5s, start + if is_brief { 3.5s } else { 7s })
    expect (process.stderr().count("there's no reading") == 1) == is_brief
    expect process.stderr().contains("there's a break") == not is_brief
    expect process.wait_for_exit(1m) == if is_brief { 0 } else { 125 }
    expect excursions_of("a").size == if is_brief { 0 } else { 1 }
    expect extent_of("a", "temperature") == (22.47, 22.47)
  })
}

test "the reading after the command's end counts, and an excursion that's open ends there"
    with scenarios {
  in_lab(() => {
    process = submit("a", "20..25", 5, exit_code: 3, options: "--probe probe")
    _ = start_of("a")
    is_warm = each(true, false)
    Lab.air = if is_warm { "26 50" } else { "FAIL" }
    expect process.wait_for_exit(6s) == if is_warm { 125 } else { 3 }
    expect record_of("a").at("exit_code").int() == 3 and Lab.probe_count == 3
    expect excursions_of("a").map(((from, to)) => (from, to.floor()))
      == if is_warm { [(0.0, 5.0)][..] } else { [] }
  })
}

test "an interrupted test keeps what was measured" with scenarios {
  in_lab(() => {
    process = submit("a", "20..25", 100, options: probed)
    start = start_of("a")
    disturb("26 50", start + 1.5s, start + 4.5s)
    process.signal(:term)
    expect process.wait_for_exit(1s) == 143 and record_of("a").at("status").text() == "interrupted"
    expect extent_of("a", "temperature") == (22.47, 26.0) and excursions_of("a").size == 1
  })
}
