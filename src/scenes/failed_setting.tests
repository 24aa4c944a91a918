// What becomes of a group's members when a set command fails.
import server/scenarios { HostProcess, wait }
import /src/main { in_lab }
import ./actions { Seconds, submit }
import ./fake_lab { FakeLab, Lab, events, set_log }
import ./results { all_pass, companions_of, has_field, record_of }

with Lab = FakeLab {}

test "a test whose set command fails doesn't run, and another member tries" with scenarios {
  in_lab(() => {
    first = submit("a", "25", 1, set: "broken-set")
    wait(3s)
    expect all_pass([submit("b", "25", 1)])
    expect first.exit_code() == 125 and first.stderr().contains("the set command exited with 1")
    expect events() == "set failed, set 25.0, +b, -b"
  })
}

test "a setting that the chamber couldn't reach isn't tried again for the next test"
    with scenarios {
  in_lab(() => {
    expect submit("too-hot", "190", 1).wait_for_exit(1m) == 125
    expect all_pass([submit("warm", "100..200", 1)])
    expect events() == "set failed, set 150.0, +warm, -warm"
  })
}

test "a colleague's impossible range doesn't fail my test" with scenarios {
  in_lab(() => {
    plain_at = each(0, 1)
    tests = List.filled_by(2, at => {
      (name, humidity) = if at == plain_at { ("plain", "0..100") } else { ("damp", "99..100") }
      submit(name, "20..25", 2, settle: 0, humidity: humidity)
    })

    expect tests[plain_at].wait_for_exit(1m) == 0 and tests[1 - plain_at].exit_code() == 125
    expect set_log() == "22.5 99.5, 22.5 99.5, 22.5 50.0"
    expect tests[plain_at].stderr().contains("exited with 1, so the test returns to the queue")
    expect record_of("damp").at("status").text() == "not_run"

    record = record_of("plain")
    expect record.at("ticket").int() == plain_at + 1 and companions_of("plain") == ""
    expect record.at("conditions").at("temperature").float() == 22.5
    expect record.at("conditions").at("humidity").float() == 50.0
    expect not has_field("plain", "problem")

    // The group gathered for 2 s, and each of the three set commands took 3 s.
    expect record.at("waited_seconds").float() >= 11.0 - 0.3 * F64(plain_at)
  })
}

test "a test that returns to the queue goes before those who arrived after it" with scenarios {
  in_lab(() => {
    plain = submit("plain", "20..25", 2, settle: 0, humidity: "0..100")
    damp = submit("damp", "20..25", 2, settle: 0, humidity: "99..100")
    expect all_pass([plain, submit("cold", "-25..-20", 2, settle: 0)]) and damp.exit_code() == 125
    expect set_log() == "22.5 99.5, 22.5 99.5, 22.5 50.0, -22.5 50.0"
    expect events().ends_with("+plain, -plain, set -22.5, +cold, -cold")
  })
}

test "a returned test joins its group again once another member has set it" with scenarios {
  in_lab(() => {
    expect all_pass([
      submit("a", "20..25", 2, settle: 0, set: "flaky-set"),
      submit("b", "22..30", 2, settle: 0, set: "flaky-set"),
    ])

    expect set_log() == "23.5 50.0, 23.5 50.0"
    expect record_of("a").at("group").int() == 1 and record_of("b").at("group").int() == 1
    expect companions_of("a") == "b" and companions_of("b") == "a"
  })
}

test "a test fails once its set command has failed at its own middle" with scenarios {
  in_lab(() => {
    var tests: List<HostProcess> = [submit("a", "20..25", 2, settle: 0, set: "broken-set")]
    is_alone = each(false, true)
    if not is_alone {
      tests.push(submit("b", "22..30", 2, settle: 0, set: "broken-set"))
    }

    expect tests.all(process => process.wait_for_exit(1m) == 125)
    expect set_log()
      == if is_alone { "22.5 50.0" } else { "23.5 50.0, 23.5 50.0, 22.5 50.0, 26.0 50.0" }
    expect record_of("a").at("status").text() == "not_run"
    expect is_alone or record_of("b").at("status").text() == "not_run"
  })
}

// The chamber can reach the middle of some of these, and the overlaps of fewer.
table Wish | range: Str | has_reachable_middle: Bool {
  any_heat | "0..200"   | true
  warm     | "150..200" | true
  at_limit | "170..190" | true
  hot      | "170..200" | false
  too_hot  | "190"      | false
  cold     | "-25"      | true
}

type Arrivals = List<(Wish, Seconds)> where it.size <= 4

test "whoever else comes, a test runs if the chamber can reach its own middle" (arrivals: Arrivals)
    with scenarios {
  set_time_limit(120s)
  in_lab(() => {
    var tests = List<(Wish, HostProcess)>()
    for at, (wish, pause) in arrivals {
      tests.push((wish, submit("t{at}", wish.range, 1 + at % 2, settle: 0)))
      wait(1s * pause)
    }

    for at, (wish, process) in tests {
      exit_code = process.wait_for_exit(2m)
      expect exit_code == 0 or (exit_code == 125 and not wish.has_reachable_middle)
      expect process.stderr().count("setting the chamber to") <= 2
      expect has_field("t{at}", "problem") == (exit_code != 0)
      companions = companions_of("t{at}").words().list()
      expect Set.of(companions).size == companions.size and not companions.has("t{at}")
    }
  })
}
