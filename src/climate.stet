// Temperatures and humidities: the ranges that a test accepts, and the point that the chamber is
// set to.
import json { Json }

// Degrees Celsius or percent relative humidity, in tenths.
pub type Level = Decimal(1)

// Both ends are included.
pub data Range { low: Level, high: Level } where low <= high

pub Range is Shown {
  fn text(self) -> Text { "{@low}..{@high}" }
}

// Reads "LOW..HIGH", or a single value that has to be met exactly.
pub Range is FromText {
  misfit = "must be LOW..HIGH, lowest first, with at most one decimal, as in -10..22.5"

  fn read(text: Str) -> Range? {
    if text.contains("...") { return none }  // "0...5" could end at 5 or at .5.
    (first, second) = text.cut_text("..")
    low = try Level.read(first)
    high = try Level.read(second else first)
    if low <= high { Range { low, high } } else { none }
  }
}

pub fn Range.has(self, level: Level) -> Bool { @low <= level <= @high }

fn Range.overlap(self, other: Range) -> Range? {
  low = if @low > other.low { @low } else { other.low }
  high = if @high < other.high { @high } else { other.high }
  if low <= high { Range { low, high } } else { none }
}

fn Range.narrowed(self, margin: Level) -> Range? {
  low = try @low.checked_add(margin)
  high = try @high.checked_sub(margin)
  if low <= high { Range { low, high } } else { none }
}

// The chamber is slow, so it stays where it is if it can. Otherwise the middle leaves the most room
// for drift.
fn Range.choose(self, previous: Level?) -> Level {
  if previous is some(level) and @has(level) { return level }
  Level.units(Int((i128(@low.units) + i128(@high.units)) / 2))
}

// One setting of the chamber.
pub data Conditions is Json { temperature: Level, humidity: Level }

pub Conditions is Shown {
  fn text(self) -> LogLine { "{@temperature} °C and {@humidity} %RH" }
}

// How far inside both ends of its ranges a test wants the setting.
pub data Margin { temperature: Level, humidity: Level } where temperature >= 0.0 and humidity >= 0.0

pub const no_margin = Margin { temperature: 0.0, humidity: 0.0 }

pub Margin is Shown {
  fn text(self) -> Text { "{@temperature},{@humidity}" }
}

pub Margin is FromText {
  misfit = "must be T,H, with neither negative and at most one decimal, as in 0.5,3"

  fn read(text: Str) -> Margin? {
    (first, second) = text.cut(',')
    temperature = try Level.read(first)
    humidity = try Level.read(try second)
    if temperature >= 0.0 and humidity >= 0.0 { Margin { temperature, humidity } } else { none }
  }
}

// The conditions that a test accepts, or that several all do.
pub data Tolerance is Json { temperature: Range, humidity: Range }

pub fn Tolerance.allows(self, setting: Conditions) -> Bool {
  claim result
    == (@temperature.low <= setting.temperature <= @temperature.high
      and @humidity.low <= setting.humidity <= @humidity.high)

  @temperature.has(setting.temperature) and @humidity.has(setting.humidity)
}

// Returns the conditions that both accept, or none if there aren't any.
pub fn Tolerance.overlap(self, other: Tolerance) -> Tolerance? {
  claim every setting: Conditions {
    (result is some(common) and common.allows(setting))
      == (@allows(setting) and other.allows(setting))
  }

  Tolerance {
    temperature: try @temperature.overlap(other.temperature),
    humidity: try @humidity.overlap(other.humidity),
  }
}

// Returns the settings that are at least the margin inside both ranges, or none if there aren't
// any.
pub fn Tolerance.narrowed(self, margin: Margin) -> Tolerance? {
  claim every setting: Conditions {
    (result is some(inner) and inner.allows(setting)) == is_inside(setting, self, margin)
  }

  Tolerance {
    temperature: try @temperature.narrowed(margin.temperature),
    humidity: try @humidity.narrowed(margin.humidity),
  }
}

pub spec fn is_inside(setting: Conditions, ranges: Tolerance, margin: Margin) -> Bool {
  setting.temperature.units - ranges.temperature.low.units >= margin.temperature.units
    and ranges.temperature.high.units - setting.temperature.units >= margin.temperature.units
    and setting.humidity.units - ranges.humidity.low.units >= margin.humidity.units
    and ranges.humidity.high.units - setting.humidity.units >= margin.humidity.units
}

// The setting that a test gets when nothing else has a say.
pub fn Tolerance.middle(self) -> Conditions {
  claim @allows(result)
  claim result.temperature.units == (@temperature.low.units + @temperature.high.units) / 2
  claim result.humidity.units == (@humidity.low.units + @humidity.high.units) / 2

  @choose(none)
}

// Picks the setting for a group, given the one that the chamber is at, if that's known.
pub fn Tolerance.choose(self, previous: Conditions?) -> Conditions {
  claim @allows(result)
  claim if previous is some(setting) and @allows(setting) { result == setting }

  Conditions {
    temperature: @temperature.choose(previous?.temperature),
    humidity: @humidity.choose(previous?.humidity),
  }
}
