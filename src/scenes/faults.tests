// The rules hold through simulated kills, power cuts and disk faults.
import tasks
import server/scenarios { becomes_true, wait }
import /src/main { in_lab }
import ./actions { probed, step, submit }
import ./fake_lab { FakeLab, Lab }
import ./results { all_pass, expect_companions_agree, extent_of, has_field, has_record }

with Lab = FakeLab {}

test "whatever fails, no rule is broken and the chamber can be used again" with scenarios {
  set_time_limit(120s)
  in_lab(() => {
    simulate(() => {
      tests = [submit("a", "20..30", 1), submit("hot", "70", 1), submit("b", "25", 1)]
      for process in tests { _ = process.wait_for_exit(20s) }

      // The simulation may have made a command hang for hours.
      for process in tests { process.signal(:term) }
    })

    expect all_pass([submit("next", "-10", 1)])
    names: List<Text> = ["a", "b"]
    expect_companions_agree(
      names.filter(name => has_record(name) and not has_field(name, "problem"))
    )
  })
}

test "whatever fails, probes are kept apart and an open door never gives a clean result"
    with scenarios {
  set_time_limit(120s)
  in_lab(() => {
    simulate(() => {
      options = "--probe slow-probe --every 1s --patience 3s"
      tests = [
        submit("a", "20..25", 2, settle: 0, options: options),
        submit("b", "15..30", 2, settle: 0, options: options),
        submit("hot", "70", 1),
      ]
      _ = becomes_true(20s, () => Lab.events.has("+a"))
      Lab.air = "26 50"
      for process in tests { _ = process.wait_for_exit(20s) }

      // It only gets by if it never saw the open door, and then its last try failed.
      expect tests[0].exit_code() != 0
        or (extent_of("a", "temperature").1 == 22.47 and tests[0].stderr().contains("no reading"))
      for process in tests { process.signal(:term) }
    })

    Lab.air = "-10 50"
    expect all_pass([submit("next", "-10", 1, options: probed)])
  })
}

test "whatever fails, scripts that share the chamber never trust it for too long" with scenarios {
  set_time_limit(120s)
  in_lab(() => {
    simulate(() => {
      _ = tasks.map_index(
        2,
        script => for at in 0..2 {
          process =
            step("t{script}{at}", range: if script == 1 and at == 1 { "70" } else { "20..25" })
          _ = process.wait_for_exit(20s)
          process.signal(:term)
        },
      )
    })

    wait(1m)
    changes = Lab.set_log.size
    expect all_pass([step("next", range: "20..70")]) and Lab.set_log.size == changes + 1
  })
}
