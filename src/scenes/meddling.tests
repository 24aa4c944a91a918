// Somebody adds files to the shared folder, empties it, or puts an old schedule back.
import server/scenarios { read_file, remove_file, run_command, wait, write_file }
import /src/main { in_lab }
import ./actions { probed, start_of, step, submit, wait_until }
import ./fake_lab { FakeLab, Lab, events }
import ./results { all_pass, companions_of, record_of }

with Lab = FakeLab {}

test "the user's files in the shared folder are left alone, and are in nobody's way"
    with scenarios {
  in_lab(() => {
    files: List<Text> = [
      "probes/pt100", "probes/offsets.csv", "probes/old/pt100", "tickets/0007", "tickets/notes.txt",
    ]
    for file in files { write_file("lab/{file}", "my {file}") }
    for options in ["--probe probe --patience 3s", "--probe probe --patience 3s", ""] {
      expect all_pass([step("a", options, settle: 0)])
    }

    expect run_command("status --dir lab").exit_code == 0
    for file in files { expect read_file("lab/{file}") == "my {file}" }
  })
}

// As somebody who is clearing out lock files would. Tickets then start again from 1.
fn empty_the_folder() {
  for name in ["schedule.json", "tickets/1", "tickets/2"] { remove_file("lab/{name}") }
}

test "a waiting test fails if the folder is emptied, even if its ticket is reused" with scenarios {
  in_lab(() => {
    hot = submit("hot", "55", 2)
    cold = submit("cold", "-25", 1)
    wait(6s)

    // It's kept from looking until the newcomers have taken tickets 1 and 2.
    cold.signal(:stop)
    empty_the_folder()
    newcomers = List.filled_by(each(0, 2), i => submit("t{i}", "0", 5 + i))
    wait(each(0s, 7s))
    cold.signal(:cont)

    expect cold.wait_for_exit(1s) == 125 and not events().contains("cold")
    expect record_of("cold").at("status").text() == "not_run"
    expect record_of("cold").at("problem").text().contains("no longer has this test")
    expect all_pass(newcomers) and hot.wait_for_exit(1m) == 125
  })
}

test "a running test's record says if the folder was emptied under it" with scenarios {
  in_lab(() => {
    hot = submit("hot", "55", 4)
    expect all_pass([submit("brief", "55", 1)])

    // The newcomer takes ticket 1. It's setting the chamber when `hot` ends.
    empty_the_folder()
    newcomer = submit("new", "0", 1)
    Lab.disown()
    expect hot.wait_for_exit(1m) == 125 and newcomer.exit_code() is none

    record = record_of("hot")
    expect record.at("status").text() == "ended" and record.at("exit_code").int() == 0
    expect record.at("problem").text().contains("may have been changed")
    expect companions_of("hot") == "brief"
  })
}

test "a test whose folder is emptied runs on, and keeps what was measured" with scenarios {
  in_lab(() => {
    tests = [submit("a", "25", 10, options: probed), submit("hot", "70", 1)]
    Lab.air = "25 50"
    wait_until(start_of("a") + 2.5s)
    empty_the_folder()
    expect tests[0].wait_for_exit(1m) == 125 and tests[0].stderr().count("can't follow") == 1
    record = record_of("a")
    expect record.at("ran_seconds").float().floor() == 10.0
    expect record.at("problem").text().contains("may have been changed")
    expect record.at("measured").at("readings").int() == 3
  })
}

test "a running test's record says if an older schedule was put back under it" with scenarios {
  in_lab(() => {
    process = submit("a", "25", 10)
    older = read_file("lab/schedule.json") else panic("the test has joined")
    wait(9s)
    write_file("lab/schedule.json", older)
    expect process.wait_for_exit(1m) == 125
    expect record_of("a").at("problem").text().contains("may have been changed")
  })
}
