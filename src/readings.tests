import random
import ./samples { reading, tolerance }

test "a probe prints two numbers on one line" {
  output = each("23.47 -51.2\n", "23.47 -51.2", "+23.470\t-51.2\r\n", " 23.47  -51.200 \n")
  expect Air.parse(output) == Air { temperature: 23.47, humidity: -51.2 }
}

test "anything else is no reading, and nothing is rounded" {
  expect Air.parse(each("", "\n", "ERR", "23", "23 50 1", "23\n50", "23 50\n23 50", "23 50\n\n"))
    is none
  expect Air.parse(
    each("23.4701 50", "23 50.0000", "2e1 50", "nan 50", "23,5 50", "23C 50%", "- .")
  ) is none
  expect Air.parse("99999999999999999999 50") is none
}

test "both ends of a range count, and a thousandth beyond doesn't" {
  ranges = tolerance("-25..-20", "40..60")
  expect reading(each("-25 40", "-20 60"), 0s).air.is_within(ranges)
  expect not reading(each("-25.001 50", "-19.999 50", "-22 39.999", "-22 60.001"), 0s).air
    .is_within(ranges)
}

test "a series is broken by a gap of more than its limit, and only by that" {
  var history = no_readings
  for at in [0s, 3s] { history.add(reading("22 50", at)) }
  mild = tolerance("20..25")
  expect history.series_start(mild, 3s, 6s) == 0s
  expect history.series_start(mild, 3s, 6s + 1us) is none

  history.add(reading("22 50", 6s + 1us))
  expect history.series_start(mild, 3s, 7s) == 6s + 1us
  expect history.series_start(mild, 4s, 7s) == 0s
}

// In twentieths, so that a reading is often on the end of a range, or just beyond it.
type Drift = Int where -5 <= it <= 5
type Pause = Int where 0 <= it <= 4

test "a series is the one that looking back through every reading finds" (
  moves: List<(Drift, Drift, Pause)>,
) {
  ranges = tolerance(each("-0.1..0.2", "-0.2..0"), each("-0.3..0.1", "0..0.3"))
  max_gap = each(2s, 3s)
  var history = no_readings, all = List<Reading>(), now = 0s
  for (temperature, humidity, pause) in moves {
    now += 1s * pause
    air = Air {
      temperature: FineLevel.units(temperature * 50),
      humidity: FineLevel.units(humidity * 50),
    }

    all.push(Reading { air, began: now, at: now })
    history.add(Reading { air, began: now, at: now })

    var start: Uptime? = none
    for past in reverse all {
      (t, h) = (past.air.temperature.units, past.air.humidity.units)
      if t < ranges.temperature.low.units * 100 or t > ranges.temperature.high.units * 100 { break }
      if h < ranges.humidity.low.units * 100 or h > ranges.humidity.high.units * 100 { break }
      if (start else now) - past.at > max_gap { break }
      start = past.at
    }

    expect history.series_start(ranges, max_gap, now) == start
  }
}

test "a week of readings, one a second, stays small and loses no series" {
  set_time_limit(120s)
  var history = no_readings, rng = random.new(1), most = 0
  for second in 0..7 * 24 * 3600 {
    // It ripples, and sinks by two degrees. The door is opened once.
    temperature = if second == 1000 { 31_000 } else { 24_000 - second / 300 + rng.below(300) }
    air = Air {
      temperature: FineLevel.units(temperature),
      humidity: FineLevel.units(49_000 + rng.below(2000)),
    }

    at = 1s * second + 1us * (if second == 1001 { 0 } else { rng.below(200_000) })
    history.add(Reading { air, began: at, at })
    most = max(most, history.stretches.size)
  }

  expect most < 100
  expect history.series_start(tolerance("20..25"), 3s, 168h) == 1001s
}
