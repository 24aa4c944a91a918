// What the sensor has read, and since when the readings have suited a test.
import json { Json }
import system
import time
import ./boot { Uptime }
import ./climate { Level, Range, Tolerance }

// Degrees Celsius or percent relative humidity, in thousandths.
pub type FineLevel = Decimal(3)

// What a probe printed.
pub data Air is Json { temperature: FineLevel, humidity: FineLevel }

pub Air is Shown {
  fn text(self) -> LogLine {
    temperature = @temperature.text().without_trailing_zeros()
    humidity = @humidity.text().without_trailing_zeros()
    system.unquoted_line("{temperature} °C and {humidity} %RH")
  }
}

// Reads a probe's whole output, which is one line such as "23.47 51.2".
pub fn Air.parse(output: [u8]) -> Air? {
  [line] = (try output.utf8()).lines() else return none
  [temperature, humidity] = line.words().list() else return none
  Air { temperature: try parse_level(temperature), humidity: try parse_level(humidity) }
}

fn parse_level(word: Str) -> FineLevel? {
  has_exponent = word.bytes.any(byte => byte.is_letter())
  if has_exponent or word.cut('.').1 is some(decimals) and decimals.size > 3 { return none }
  FineLevel.read(word)
}

pub fn Air.is_within(self, ranges: Tolerance) -> Bool {
  claim result == suits(self, ranges)

  covers(ranges, @bounds())
}

// Nothing is rounded, and both ends count.
pub spec fn suits(air: Air, ranges: Tolerance) -> Bool {
  Tolerance { temperature, humidity } = ranges
  temperature.low.units * 100 <= air.temperature.units <= temperature.high.units * 100
    and humidity.low.units * 100 <= air.humidity.units <= humidity.high.units * 100
}

// The narrowest ranges that a test could declare and still have it within them.
fn Air.bounds(self) -> Tolerance {
  Tolerance { temperature: tenths_around(@temperature), humidity: tenths_around(@humidity) }
}

fn tenths_around(level: FineLevel) -> Range {
  Range {
    low: Level.units(level.units.floor_div(100)),
    high: Level.units(level.units.ceil_div(100)),
  }
}

fn covers(outer: Tolerance, inner: Tolerance) -> Bool {
  outer.temperature.low <= inner.temperature.low
    and inner.temperature.high <= outer.temperature.high
    and outer.humidity.low <= inner.humidity.low
    and inner.humidity.high <= outer.humidity.high
}

fn hull(a: Range, b: Range) -> Range {
  Range {
    low: if a.low < b.low { a.low } else { b.low },
    high: if a.high > b.high { a.high } else { b.high },
  }
}

// Its probe ran from `began` until `at`, which is the time that the reading counts for.
pub data Reading is Json { air: Air, began: Uptime, at: Uptime }

// The readings from the one at `since` to the latest.
data Stretch { since: Uptime, bounds: Tolerance, longest_gap: time.Seconds }

fn Stretch.is_unbroken(self, ranges: Tolerance, max_gap: Duration) -> Bool {
  covers(ranges, @bounds) and @longest_gap <= max_gap
}

fn Stretch.extended(self, bounds: Tolerance, gap: Duration) -> Stretch {
  Stretch {
    since: @since,
    bounds: Tolerance {
      temperature: hull(@bounds.temperature, bounds.temperature),
      humidity: hull(@bounds.humidity, bounds.humidity),
    },
    longest_gap: max(@longest_gap, gap),
  }
}

// Enough about a group's readings to find the series of any test, even one that has yet to arrive.
// A week has too many to keep, so of the stretches that no test could tell apart, just the longest
// stays. That leaves about one for each tenth that the readings have drifted by.
pub type History {
  pub readonly latest: Reading? = none,
  stretches: List<Stretch> = [],  // longest first
}

pub History is Json

pub const no_readings = History {}

// A test's last reading is the first that's begun after its command's end.
pub fn History.has_last_reading(self, command_end: Uptime?) -> Bool {
  command_end is some(end) and @latest is some(latest) and latest.began >= end
}

// When the latest unbroken run of readings within the ranges began, unless it's broken by now.
pub fn History.series_start(self, ranges: Tolerance, max_gap: Duration, now: Uptime) -> Uptime? {
  claim if result is not none { @latest is some(latest) and now - latest.at <= max_gap }

  if now - (try @latest).at > max_gap { return none }
  @stretches.first_where(stretch => stretch.is_unbroken(ranges, max_gap))?.since
}

// Of the stretches that no test could tell apart, keeps the longest.
fn without_repeats(stretches: [Stretch]) -> List<Stretch> {
  claim gives_same_series(result, stretches)

  var kept = List<Stretch>()
  for stretch in stretches {
    is_repeat = kept.last() is some(last)
      and last.bounds == stretch.bounds
      and last.longest_gap == stretch.longest_gap
    if not is_repeat { kept.push(stretch) }
  }

  kept
}

spec fn gives_same_series(a: [Stretch], b: [Stretch]) -> Bool {
  every ranges: Tolerance {
    every max_gap: Duration {
      a.first_where(it => it.is_unbroken(ranges, max_gap))?.since
        == b.first_where(it => it.is_unbroken(ranges, max_gap))?.since
    }
  }
}

pub fn History.add(edit self, reading: Reading) {
  claim @latest == reading

  // For any test, a reading outside its ranges ends its series. One within them continues the
  // series if it's still unbroken, and otherwise begins a new one.
  claim every ranges: Tolerance {
    every max_gap: Duration {
      if max_gap >= 0s {
        @series_start(ranges, max_gap, reading.at)
          == if suits(reading.air, ranges) {
            some((old self).series_start(ranges, max_gap, reading.at) else reading.at)
          } else {
            none
          }
      }
    }
  }

  bounds = reading.air.bounds()
  var stretches = List<Stretch>()
  if @latest is some(latest) {
    stretches = @stretches.map(stretch => stretch.extended(bounds, reading.at - latest.at))
  }

  stretches.push(Stretch { since: reading.at, bounds, longest_gap: 0s })
  @stretches = without_repeats(stretches)
  @latest = reading
}
