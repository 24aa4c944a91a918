import ./samples { reading, tolerance }

const mild = tolerance("20..25", "40..60")

// The readings come a second apart, from time 0. An empty line is a try that failed.
fn measure(lines: [Str]) -> Measured {
  var measured = Measured.new(reading("22 50", 0s))
  for at, line in lines {
    now = 1s * (at + 1)
    if line.is_empty() {
      measured.note_time(3s, now)
    } else {
      measured.note_reading(reading(line, now), mild, 3s)
    }
  }

  measured
}

fn Measured.spans(self) -> List<(Uptime, Uptime?)> { @excursions.map(it => (it.from, it.to)) }

test "an excursion runs from the last good reading to the next, and the extents have every one" {
  measured = measure(["25 60", "26.3 48", "", "22 39.999", "20 40", "19 50"])
  expect measured.spans() == [(1s, 5s), (5s, none)] and measured.readings == 6
  expect measured.temperature == Extent { low: 19.0, high: 26.3 }
  expect measured.humidity == Extent { low: 39.999, high: 60.0 }
}

test "a gap is a break only if it's over the limit, and it's seen before the next reading" {
  expect not measure(["", "", "22 50"]).has_break()
  expect measure(["", "", "", "22 50"]).spans() == [(0s, 4s)]
  expect measure(["", "", "", ""]).spans() == [(0s, none)]
}

test "a gap and a bad reading with no good one between them are one excursion" {
  expect measure(["30 50", "", "", "", "", "30 50", "22 50"]).spans() == [(0s, 7s)]
}

type Second = good | bad | silent

test "the test's own copy has every excursion, however seldom it looks" (
  seconds: List<(Second, Bool)>,
) {
  var shared = Measured.new(reading("22 50", 0s))
  var own = copy shared
  var expected = List<(Uptime, Uptime?)>(), last_good = 0s, was_bad = false, now = 0s
  for (second, looks) in seconds + [(:good, true)] {
    now += 1s
    if second is not :silent {
      shared.note_reading(reading(if second is :good { "22 50" } else { "26 50" }, now), mild, 2s)
    }

    if looks {
      shared.note_time(2s, now)
      shared.forget_known(own)
      own.catch_up(shared)
    }

    if second is :good {
      if was_bad or now - last_good > 2s { expected.push((last_good, now)) }
      (last_good, was_bad) = (now, false)
    } else if second is :bad {
      was_bad = true
    }
  }

  expect own.spans() == expected
  expect own.readings == 2 + seconds.count(((second, _)) => second is not :silent)
  shared.forget_known(own)
  expect shared.excursions.size <= 1
}

test "a week on the very end of a range doesn't fill the schedule" {
  set_time_limit(120s)
  var shared = Measured.new(reading("22 50", 0s))
  var own = copy shared
  airs = [reading("25 50", 0s).air, reading("25.001 50", 0s).air]
  for second in 1..=7 * 24 * 3600 {
    shared.note_reading(Reading { air: airs[second % 2], began: 0s, at: 1s * second }, mild, 3s)
    shared.forget_known(own)
    own.catch_up(shared)
    expect shared.excursions.size <= 2
  }

  expect own.excursions.size == 7 * 24 * 1800
}
