// What a test is told if chamber was suspended, as by Ctrl-Z, while its command went on.
import tasks
import server/scenarios { wait }
import /src/main { in_lab }
import ./actions { Seconds, Tenths, disturb, probed, start_of, submit, suspend, wait_until }
import ./fake_lab { FakeLab, Lab }
import ./results { all_pass, excursions_of, extent_of, has_field, is_end_untold, record_of }

with Lab = FakeLab {}

test "the record doesn't guess when a command ended while chamber was suspended" with scenarios {
  in_lab(() => {
    process = submit("a", "20..25", 5, settle: 0, runs: 2)
    start = start_of("a")
    suspend(process, start + 1s, start + 9s)
    expect all_pass([process]) and is_end_untold("a")
  })
}

test "a suspension that's over before the command's end leaves the record whole" with scenarios {
  in_lab(() => {
    process = submit("a", "20..25", 5, settle: 0, runs: 6)
    start = start_of("a")
    suspend(process, start + 1s, start + 3s)
    expect all_pass([process]) and not has_field("a", "problem")
    record = record_of("a")
    expect record.at("ran_seconds").float().floor() == 6.0 and record.at("overran").bool()
  })
}

test "whenever chamber is suspended, the record has the true running time or says why it has none" (
  runs: Seconds,
  from: Tenths,
  lasts: Tenths,
) with scenarios {
  set_time_limit(120s)
  in_lab(() => {
    process = submit("a", "20..25", 3, settle: 0, runs: runs, exit_code: 7)
    start = start_of("a")
    (stop, resume, end) = (start + 100ms * from, start + 100ms * (from + lasts), start + 1s * runs)
    suspend(process, stop, resume)
    expect process.wait_for_exit(1m) == 7

    // It only has an excuse if it was away for about a second, and just around the end.
    if resume - stop >= 700ms and stop <= end + 200ms and resume >= end - 200ms {
      if is_end_untold("a") { return }
    }

    record = record_of("a")
    ran = record.at("ran_seconds").float()
    expect (ran - F64(runs)).abs() <= 1.0 and record.at("overran").bool() == (ran > 3.0)
    expect not has_field("a", "problem")
  })
}

test "a suspended test misses none of its companion's readings" with scenarios {
  in_lab(() => {
    tests = [
      submit("a", "20..25", 30, options: "--probe probe"),
      submit("b", "15..30", 30, options: probed),
    ]
    start = start_of("a")
    wait(2s)
    tests[0].signal(:stop)
    for from in [5s, 15s] { disturb("26 50", start + from, start + from + 2s) }
    wait(5s)
    tests[0].signal(:cont)
    expect tests[0].wait_for_exit(1m) == 125 and all_pass(tests[1..])
    expect excursions_of("a").size == 2 and tests[0].stderr().count("there's a break") == 2
  })
}

test "a break that may have come during a suspended test's run fails it, and the record says so"
    with scenarios {
  in_lab(() => {
    tests = [
      submit("a", "20..25", each(2, 8), settle: 0, options: probed),
      submit("b", "20..25", 12, settle: 0, options: probed),
    ]
    start = start_of("a")
    _ = tasks.all(
      () => suspend(tests[0], start + 1.5s, start + 9.5s),
      () => disturb("31 50", start + 4.5s, start + 6.5s),
    )

    expect tests.all(process => process.wait_for_exit(1m) == 125) and excursions_of("a").size == 1
    expect is_end_untold("a") and record_of("a").at("problem").text().contains("31 °C")
  })
}

test "a test that's suspended while it waits for its last reading isn't judged by later ones"
    with scenarios {
  in_lab(() => {
    process = submit("a", "20..25", 2, settle: 0, options: "--probe probe")
    companion = submit("b", "0..50", 60, settle: 0, options: "--probe stubborn-probe --every 1s")
    start = start_of("a")
    _ = tasks.all(
      () => suspend(process, start + 3s, start + 30s),
      () => disturb("31 50", start + 10s, start + 20s),
    )

    expect all_pass([process]) and not has_field("a", "problem")
    expect record_of("a").at("ran_seconds").float().floor() == 2.0
    expect extent_of("a", "temperature") == (22.47, 22.47) and excursions_of("a") == []
    companion.signal(:term)
  })
}

test "a test that's suspended in the very moment of its end passes, or says why it may not have"
    with scenarios {
  set_time_limit(120s)
  in_lab(() => {
    process = submit("a", "20..25", 2, settle: 0, options: "--probe probe")
    companion = submit("b", "0..50", 60, settle: 0, options: "--probe slow-probe --every 1s")
    wait_until(start_of("a") + 1.9s)
    while not Lab.events.has("-a") { wait(1ms) }
    end = Clock.monotonic()
    _ = tasks.all(
      () => suspend(process, end + 2ms * each(0..12), end + 8s),
      () => disturb("31 50", end + 3s, end + 5s),
    )

    expect all_pass([process])
      or is_end_untold("a")
      or record_of("a").at("problem").text().contains("later readings may have counted")
    companion.signal(:term)
  })
}

test "whenever chamber is suspended, a test whose end is known isn't blamed for a later open door" (
  runs: Seconds,
  from: Tenths,
) with scenarios {
  set_time_limit(120s)
  in_lab(() => {
    // The companion has the sensor for 5 s in every 6, so the last reading is often waited for.
    process = submit("a", "20..25", 3, settle: 0, runs: runs, options: "--probe probe")
    companion = submit("b", "0..50", 60, settle: 0, options: "--probe stubborn-probe --every 1s")
    start = start_of("a")
    end = start + 1s * runs
    _ = tasks.all(
      () => suspend(process, start + 100ms * from, end + 25s),
      () => disturb("31 50", end + 8s, end + 16s),
    )

    exit_code = process.wait_for_exit(1m)
    expect is_end_untold("a") or (exit_code == 0 and extent_of("a", "temperature").1 == 22.47)
    expect exit_code == if excursions_of("a").is_empty() { 0 } else { 125 }
    companion.signal(:term)
  })
}
