// What a test's record says, and what `chamber status` shows.
import server/scenarios { run_command, wait }
import /src/main { in_lab }
import ./actions { disturb, first_set, probed, submit, wait_until }
import ./fake_lab { FakeLab, Lab, events, set_log }
import ./results { all_pass, companions_of, has_field, record_of }

with Lab = FakeLab {}

test "a record has the test's conditions, companions and wait" with scenarios {
  in_lab(() => {
    first = submit("a", "20..30", 4, runs: 5, exit_code: 3)
    expect all_pass([submit("b", "24..40", 1)])
    expect record_of("a").at("status").text() == "running" and companions_of("a") == "b"
    expect first.wait_for_exit(1m) == 3

    record = record_of("a")
    expect record.at("status").text() == "ended" and record.at("exit_code").int() == 3
    expect record.at("group").int() == 1 and record_of("b").at("group").int() == 1
    expect record.at("conditions").at("temperature").float() == 27.0
    expect record.at("conditions").at("humidity").float() == 50.0
    expect record.at("declared").at("temperature").text() == "20.0..30.0"

    // It gathered for 2 s, the chamber took 3 s, and it settled for 1 s.
    expect record.at("waited_seconds").float().floor() == 6.0
    expect record.at("settled_seconds").float().floor() == 1.0
    expect record.at("ran_seconds").float().floor() == 5.0 and record.at("overran").bool()
  })
}

test "a record has reuse_seconds only if the option was given" with scenarios {
  in_lab(() => {
    expect all_pass([submit("a", "25", 1, options: "--reuse 1m30s"), submit("b", "25", 1)])
    expect record_of("a").at("declared").at("reuse_seconds").int() == 90
    expect not has_field("b", "reuse_seconds")
  })
}

test "a record says if its test was interrupted, or never ran" with scenarios {
  in_lab(() => {
    wait(1h)  // A wait counts from the test's arrival, and not from the machine's start.
    running = submit("a", "25", 100)
    waiting = submit("hot", "70", 1)
    wait(9700ms)
    expect record_of("hot").at("status").text() == "waiting"
    for process in [waiting, running] { process.signal(:term) }
    wait(1s)
    expect record_of("a").at("status").text() == "interrupted"
    expect record_of("hot").at("status").text() == "not_run"
    expect record_of("hot").at("problem").text() == "interrupted while waiting"
    expect record_of("hot").at("waited_seconds").float().round() == 10.0
  })
}

test "an earlier record is replaced on arrival, even by a test that never runs" with scenarios {
  in_lab(() => {
    expect all_pass([submit("a", "20..25", 5)])
    repeat = submit("a", "20..25", 5)
    wait(1s)
    expect record_of("a").at("ticket").int() == 2
    expect record_of("a").at("status").text() == "waiting"
    expect run_command("status --dir lab").stdout == """
      The chamber is free.
      TICKET  NAME  °C          %RH         DURATION  STATE
      2       a     20.0..25.0  40.0..60.0  0:00:05   waiting for 0:00:01

      """
    repeat.signal(:term)
    expect repeat.wait_for_exit(1s) == 143 and set_log() == "22.5 50.0"
    expect record_of("a").at("status").text() == "not_run"
  })
}

test "a test whose record can't be written is refused at once" with scenarios {
  in_lab(() => {
    expect submit("nowhere/a", "25", 1).exit_code() == 125
    expect all_pass([submit("hot", "70", 1)]) and events() == "set 70.0, +hot, -hot"
  })
}

test "status shows the group and the queue, and leaves out those who have gone" with scenarios {
  in_lab(() => {
    expect run_command("status --dir lab").exit_code == 125
    tests = [
      submit("a", "20..30", 5, runs: 8),
      submit("b", "25", 9, settle: 5),
      submit("hot", "70", 1),
    ]
    wait(2s)
    expect run_command("status --dir lab").stdout.contains("setting the chamber")
    wait(4500ms)
    expect run_command("status --dir lab").stdout == """
      Group 1: at 25.0 °C and 50.0 %RH for 0:00:02.
      TICKET  NAME  °C          %RH         DURATION  STATE
      1       a     20.0..30.0  40.0..60.0  0:00:05   running, 0:00:03 left
      2       b     25.0..25.0  40.0..60.0  0:00:09   settling, 0:00:02 left
      3       hot   70.0..70.0  40.0..60.0  0:00:01   waiting for 0:00:06

      """
    wait(5s)
    expect run_command("status --dir lab").stdout.contains("running, 0:00:01 over")
    expect all_pass(tests) and run_command("status --dir lab").stdout == "The chamber is free.\n"
  })
}

test "status shows the latest reading, and counts a test's settling by its series" with scenarios {
  in_lab(() => {
    tests = [
      submit("a", "20..25", 2, settle: 4, options: probed),
      submit("b", "20..25", 9, settle: 4),
    ]
    set = first_set()
    disturb("31.0 50.0", set + 1.5s, set + 3.5s)
    expect run_command("status --dir lab").stdout.contains("settling, needs a good reading")
    wait_until(set + 6.5s)
    expect run_command("status --dir lab").stdout == """
      Group 1: at 22.5 °C and 50.0 %RH for 0:00:06.
      The latest reading was 22.47 °C and 50.2 %RH, 0:00:00 ago.
      TICKET  NAME  °C          %RH         DURATION  STATE
      1       a     20.0..25.0  40.0..60.0  0:00:02   settling, 0:00:01 left
      2       b     20.0..25.0  40.0..60.0  0:00:09   running, 0:00:06 left

      """
    expect all_pass(tests[..1])
    wait(2s)
    expect run_command("status --dir lab").stdout.contains("50.2 %RH, 0:00:02 ago")
  })
}
