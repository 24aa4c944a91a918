// What the readings were during one test's run.
import json { Json }
import ./boot { Uptime }
import ./climate { Tolerance }
import ./readings { Air, FineLevel, Reading, suits }

pub data Extent is Json { low: FineLevel, high: FineLevel }

fn Extent.include(edit self, level: FineLevel) {
  if level < @low { @low = level }
  if level > @high { @high = level }
}

// From the last good reading before a break to the first good one after it, if there has been one.
// `cause` is the reading that broke it, or none for a gap.
pub data Excursion { from: Uptime, to: Uptime? = none, cause: Air? }

// Every reading is added to the copy in the schedule, whoever took it. A week may have very many
// excursions, so that copy forgets the ones that the test has added to a copy of its own.
pub type Measured {
  pub readonly first: Uptime,
  pub readonly latest: Uptime,
  pub readonly readings: Int,
  pub readonly temperature: Extent,
  pub readonly humidity: Extent,
  pub readonly excursions: List<Excursion> = [],
  pub readonly command_end: Uptime? = none,
}

pub Measured is Json

// Begins with the reading that the test starts on.
pub fn Measured.new(reading: Reading) -> Measured {
  Air { temperature, humidity } = reading.air
  Measured {
    first: reading.at,
    latest: reading.at,
    readings: 1,
    temperature: Extent { low: temperature, high: temperature },
    humidity: Extent { low: humidity, high: humidity },
  }
}

pub fn Measured.has_break(self) -> Bool { not @excursions.is_empty() }

pub fn Measured.note_end(edit self, command_end: Uptime) { @command_end = command_end }

// Notes that there has been no other reading by now.
pub fn Measured.note_time(edit self, max_gap: Duration, now: Uptime) {
  claim @has_break() == ((old self).has_break() or now - old @latest > max_gap)
  claim self == Measured { ..old self, excursions: @excursions }

  if now - @latest > max_gap { @note_break(none) }
}

pub fn Measured.note_reading(edit self, reading: Reading, ranges: Tolerance, max_gap: Duration) {
  claim @has_break()
    == ((old self).has_break()
      or reading.at - old @latest > max_gap
      or not suits(reading.air, ranges))
  claim @latest == reading.at and @readings == old @readings + 1

  @note_time(max_gap, reading.at)
  if not reading.air.is_within(ranges) {
    @note_break(reading.air)
  } else if @is_in_excursion() {
    @excursions[@excursions.size - 1].to = reading.at
  }

  @latest = reading.at
  @readings += 1
  @temperature.include(reading.air.temperature)
  @humidity.include(reading.air.humidity)
}

fn Measured.is_in_excursion(self) -> Bool { @excursions.last() is some(last) and last.to is none }

// Outside an excursion, the latest reading is a good one.
fn Measured.note_break(edit self, cause: Air?) {
  if not @is_in_excursion() { @excursions.push(Excursion { from: @latest, cause }) }
}

// Forgets the excursions before the last one that the test's own copy has.
pub fn Measured.forget_known(edit self, own: Measured) {
  claim own.has_break() or self == old self
  claim self == Measured { ..old self, excursions: @excursions }

  known = own.excursions.last() else return
  @excursions.retain(excursion => excursion.from >= known.from)
}

// Brings the test's own copy up to date with the schedule's.
pub fn Measured.catch_up(edit self, shared: Measured) {
  // Even an older schedule can't take a break back.
  claim @has_break() == ((old self).has_break() or shared.has_break())

  var excursions = replace(edit @excursions, [])
  if shared.excursions.first() is some(first) {
    excursions.truncate(excursions.partition_point(excursion => excursion.from < first.from))
  }

  excursions.extend(shared.excursions)
  self = Measured { ..shared, excursions }
}
