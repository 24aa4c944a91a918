// Whom a test's record lists as its companions.
import server/scenarios { HostProcess, wait }
import /src/main { in_lab }
import ./actions { Tenths, start_of, submit, wait_until }
import ./fake_lab { FakeLab, Lab }
import ./results { all_pass, companions_of, expect_companions_agree, record_of }

with Lab = FakeLab {}

test "a record names latecomers, but not those who had already left" with scenarios {
  in_lab(() => {
    first = submit("a", "25", 10)
    expect all_pass([submit("early", "25", 1)])
    expect all_pass([submit("late", "25", 1), submit("hot", "70", 1), first])
    expect companions_of("a") == "early late" and companions_of("hot") == ""
    expect record_of("late").at("group").int() == 1 and record_of("hot").at("group").int() == 2
    expect companions_of("early") == "a" and companions_of("late") == "a"
  })
}

test "a test that joins during another's last reading is its companion, both ways" with scenarios {
  in_lab(() => {
    first = submit("a", "20..25", 1, settle: 0, options: "--probe stubborn-probe")
    wait_until(start_of("a") + 2s)
    expect all_pass([submit("b", "20..25", 1, settle: 0), first])
    expect record_of("a").at("group").int() == 1 and record_of("b").at("group").int() == 1
    expect companions_of("a") == "b" and companions_of("b") == "a"
  })
}

test "a returned test that joins its group again lists those it met before, as they list it"
    with scenarios {
  in_lab(() => {
    expect all_pass([submit("earlier", "24", 1)])  // So the next setting isn't a's own middle.
    first = submit("a", "20..25", 30, settle: 0, set: "broken-set")
    wait(2s)
    (brief, long) = (submit("brief", "24", 1), submit("long", "24", 15))

    // This keeps `a` from joining again until `brief` has left.
    hot = submit("hot", "70", 1)
    expect all_pass([brief]) and not Lab.events.has("+a")
    wait(1s)
    hot.signal(:term)
    expect all_pass([first, long]) and record_of("a").at("group").int() == 2
    expect companions_of("brief") == "a long" and companions_of("a") == "brief long"
  })
}

test "two records agree on being companions, however close one's arrival is to the other's end"
    with scenarios {
  set_time_limit(120s)
  in_lab(() => {
    first = submit("a", "20..25", 1, settle: 0, options: each<Str>("", "--probe probe"))
    wait_until(start_of("a") + 960ms + 4ms * each(0..25))
    expect all_pass([submit("b", "20..25", 1, settle: 0), first])
    expect_companions_agree(["a", "b"])
  })
}

table Visitor | range: Str | duration: Int | set: Str     | options: Str {
  brief       | "24"       | 1             | "set"        | ""
  long        | "24"       | 12            | "set"        | ""
  probing     | "20..25"   | 1             | "set"        | "--probe stubborn-probe"
  broken      | "20..25"   | 14            | "broken-set" | ""
  rival       | "70"       | 1             | "set"        | ""
}

type Visits = List<(Visitor, Tenths, Bool)> where it.size <= 5

test "whoever comes or is interrupted, and when, two records agree on being companions" (
  visits: Visits,
) with scenarios {
  set_time_limit(120s)
  in_lab(() => {
    var tests = List<HostProcess>()
    for at, (it, pause, _) in visits {
      tests.push(submit("t{at}", it.range, it.duration, 0, set: it.set, options: it.options))
      wait(100ms * pause)
    }

    for at, (_, pause, is_interrupted) in visits {
      wait(100ms * pause)
      if is_interrupted { tests[at].signal(:term) }
    }

    expect tests.all(process => process.wait_for_exit(5m) is not none)
    expect_companions_agree(List.filled_by(tests.size, at => "t{at}"))
  })
}
