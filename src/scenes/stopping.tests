// Tests that are asked to stop, whether they're waiting, setting the chamber or running.
import exec { Exec }
import unix { SignalKind }
import server/scenarios { wait }
import /src/main { in_lab }
import ./actions { submit }
import ./fake_lab { FakeLab, Lab, events }
import ./results { all_pass, record_of }

with Lab = FakeLab {}

test "a waiting test that's stopped no longer holds latecomers back" with scenarios {
  in_lab(() => {
    first = submit("a", "25", 10)
    wait(7s)
    hot = submit("hot", "70", 1)
    long = submit("long", "25", 20)
    hot.signal(each(:term, :kill))
    expect all_pass([first, long])
    expect events() == "set 25.0, +a, +long, -a, -long"
  })
}

test "if the member that's setting the chamber is stopped, another starts over" with scenarios {
  in_lab(() => {
    first = submit("a", "25", 1, set: each("set", "polite-set"))
    wait(2s)
    second = submit("b", "25", 1)
    first.signal(:term)
    expect all_pass([second]) and first.exit_code() == 143
    expect record_of("a").at("problem").text() == "interrupted while setting the chamber"
    expect events() == "set failed, set 25.0, +b, -b"
  })
}

test "a running test that's stopped ends before the conditions change" with scenarios {
  in_lab(() => {
    first = submit("a", "25", 1000)
    wait(7s)
    hot = submit("hot", "70", 1)
    (signal, exit_code) =
      each<(SignalKind, Int)>((:int, 130), (:term, 143), (:hup, 129), (:quit, 131))
    first.signal(signal)
    expect all_pass([hot]) and first.exit_code() == exit_code
    expect record_of("a").at("status").text() == "interrupted"
    expect events() == "set 25.0, +a, -a, set 70.0, +hot, -hot"
  })
}

test "a request to stop is passed on even if the first signal can't be sent" with scenarios {
  in_lab(() => {
    process = submit("a", "25", 1000)
    wait(7s)
    Exec.signal.answer_next(:failed(:other))
    process.signal(:term)
    expect process.wait_for_exit(10s) == 143 and events() == "set 25.0, +a, -a"
  })
}
