// Which tests share the chamber, at what setting, and who has to wait.
import tasks
import server/scenarios { run_command, wait }
import /src/main { in_lab }
import ./actions { first_set, probed, start_of, submit, wait_until }
import ./fake_lab { FakeLab, Lab, events, set_log }
import ./results { all_pass, has_field, record_of }

with Lab = FakeLab {}

test "compatible tests share one setting, and each has its own settling time" with scenarios {
  in_lab(() => {
    expect all_pass([submit("a", "20..30", 4, settle: 3), submit("b", "0..25", 4, settle: 1)])
    expect events() == "set 22.5, +b, +a, -b, -a"
  })
}

test "a middle that falls between two tenths is rounded toward zero" with scenarios {
  in_lab(() => {
    expect all_pass([submit("a", "20..25.1", 1, humidity: "40..60.1")])
    expect all_pass([submit("b", "-25..-20.1", 1)]) and set_log() == "22.5 50.0, -22.5 50.0"
  })
}

test "setting the date neither shortens the settling nor changes the wait" with scenarios {
  in_lab(() => {
    process = submit("a", "25", 1, settle: 10)
    wait(7s)
    scenarios.move_clock(each(1h, -1h))
    expect all_pass([process]) and record_of("a").at("waited_seconds").float().floor() == 15.0
  })
}

test "a test that overruns keeps its conditions" with scenarios {
  in_lab(() => {
    expect all_pass([submit("a", "25", 1, runs: 11), submit("hot", "70", 1)])
    expect events() == "set 25.0, +a, -a, set 70.0, +hot, -hot"
  })
}

test "a short latecomer overtakes an incompatible test, and a long one doesn't" with scenarios {
  in_lab(() => {
    first = submit("a", "20..30", 10)
    wait(9s)
    expect all_pass([
      first,
      submit("hot", "70", 1),
      submit("long", "25", 9),
      submit("short", "25", 2),
    ])
    expect events()
      == "set 25.0, +a, +short, -short, -a, set 70.0, +hot, -hot, set 25.0, +long, -long"
  })
}

test "a latecomer with a probe is admitted or refused by its series" with scenarios {
  in_lab(() => {
    (was_warm, has_probe) = (each(false, true), each(true, false))
    if was_warm { Lab.air = "27.0 50.0" }
    long = submit("long", "15..30", 20, settle: 0, options: probed)
    set = first_set()
    wait_until(set + 1s)
    cold = submit("cold", "-25..-20", 2, settle: 2)
    wait_until(set + 9s)
    Lab.air = "22.47 50.2"
    wait_until(set + 10s)
    late = submit("late", "20..25", 6, settle: 8, options: if has_probe { probed } else { "" })
    is_refused = was_warm and has_probe
    expect is_refused or start_of("late") <= set + 12s
    expect all_pass([long, cold, late])
    expect set_log() == "22.5 50.0, -22.5 50.0" + if is_refused { ", 22.5 50.0" } else { "" }
  })
}

test "tests that arrive in the same instant all run, whoever is held up" with scenarios {
  set_time_limit(120s)
  in_lab(() => {
    ranges: List<Text> = ["20..30", "70", "25"]
    expect simulate(only: [], () => all_pass(tasks.map_index(3, i => submit("t{i}", ranges[i], 1))))
  })
}

test "tests whose ranges only touch run apart if one has a margin" with scenarios {
  in_lab(() => {
    (options, settings) =
      each<(Str, Str)>(("", "25.0 50.0"), ("--margin 0.5,3", "22.5 50.0, 27.5 50.0"))
    expect all_pass([submit("a", "20..25", 2, options: options), submit("b", "25..30", 2)])
    expect set_log() == settings
  })
}

test "the last group's setting is kept only if it's inside the margin" with scenarios {
  in_lab(() => {
    expect all_pass([submit("exact", "25", 1)])
    (options, setting) = each<(Str, Str)>(("", "25.0"), ("--margin 0.5,3", "22.5"))
    expect all_pass([submit("a", "20..25", 2, options: options)])
    expect set_log() == "25.0 50.0, {setting} 50.0"
  })
}

test "a latecomer doesn't join at a setting that's within its margin of an end" with scenarios {
  in_lab(() => {
    first = submit("first", "24.6", 10)
    wait(7s)
    late = submit("late", "20..25", 1, options: "--margin 0.5,0")
    expect run_command("status --dir lab").stdout.contains("20.0..25.0")
    expect all_pass([first, late]) and set_log() == "24.6 50.0, 22.5 50.0"
  })
}

test "a margin may leave just one setting, and the record has it beside the full ranges"
    with scenarios {
  in_lab(() => {
    expect all_pass([submit("a", "20..25", 2, options: "--margin 2.5,10")])
    expect set_log() == "22.5 50.0"
    record = record_of("a")
    declared = record.at("declared")
    expect declared.at("temperature").text() == "20.0..25.0"
    expect declared.at("humidity").text() == "40.0..60.0"
    expect declared.at("margin").at("temperature").float() == 2.5
    expect declared.at("margin").at("humidity").float() == 10.0
  })
}

test "a margin of 0,0 changes nothing, and isn't in the record" with scenarios {
  in_lab(() => {
    expect all_pass([submit("a", "20..25", 1, options: "--margin 0,0")])
    expect set_log() == "22.5 50.0" and has_field("a", "declared") and not has_field("a", "margin")
  })
}
