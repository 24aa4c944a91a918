// What a test is told about its visit: its conditions, its companions and its wait.
import json { Json }
import time { Seconds }
import ./boot { Uptime }
import ./climate { Conditions, Level, Range }
import ./declaration { Test, Ticket }
import ./group { Companion, Group, Stay, merge_companions }
import ./measured { Extent, Measured }
import ./outcome { Ending }

pub type Status =
  | waiting
  | running
  | ended        // by itself, with any exit code
  | interrupted  // because this program was asked to stop
  | not_run

// A Margin would be written as one text, and not as two numbers.
data DeclaredMargin { temperature: Level, humidity: Level }

data Declared {
  temperature: Range,
  humidity: Range,
  margin: DeclaredMargin?,
  settle_seconds: Seconds,
  duration_seconds: Seconds,
  reuse_seconds: Seconds?,
}

// The times are counted from the first reading.
data Measurements { readings: Int, temperature: Extent, humidity: Extent, excursions: List<Span> }
data Span { from_seconds: Seconds, to_seconds: Seconds }

// A field that doesn't apply yet is left out of the JSON.
pub type Record {
  name: Text,
  ticket: Ticket,
  status: Status = :waiting,
  problem: Text? = none,
  declared: Declared,
  arrived: Moment,
  waited_seconds: Seconds? = none,
  group: Int? = none,
  conditions: Conditions? = none,
  settled_seconds: Seconds? = none,
  measured: Measurements? = none,
  companions: List<Companion> = [],
  started: Moment? = none,
  ran_seconds: Seconds? = none,
  overran: Bool? = none,
  exit_code: Int? = none,
  killed_by_signal: Int? = none,
}

Record is Json

pub fn Record.new(test: Test, date: Moment) -> Record {
  declared = Declared {
    temperature: test.ranges().temperature,
    humidity: test.ranges().humidity,
    margin: test.narrowing.map(it => DeclaredMargin {
      temperature: it.margin.temperature,
      humidity: it.margin.humidity,
    }),
    settle_seconds: test.settle,
    duration_seconds: test.duration,
    reuse_seconds: test.reuse,
  }

  Record { name: test.name, ticket: test.ticket, declared, arrived: date }
}

pub fn Record.to_json(self) -> Text { json.pretty(json.encode(self)) + "\n" }

// Sorts by date, and isn't used again even if the tickets start over.
pub fn Record.file_name(self) -> Text { "{time.format(@arrived).replace(":", "")}-{@ticket}.json" }

// `group` has just told this test to start.
pub fn Record.note_start(edit self, test: Test, group: Group, date: Moment) {
  proved require group.member(test)?.started is not none

  // The conditions are the group's, and the wait runs from the test's arrival to its start.
  claim @status == :running and @conditions == group.setting and @group == group.number
  claim group.member(test) is some(member)
    and member.started is some(started)
    and group.phase is :set(at)
    and @waited_seconds == started - test.arrived
    and @settled_seconds == (member.series_span else (started - at))
    and @companions == group.companions(member)

  member = group.member(test) else panic("a test that starts is a member")
  started = member.started else panic("the group has noted the start")
  :set(set_at) = group.phase else panic("no test starts before the chamber is set")

  @status = :running
  @waited_seconds = started - member.test.arrived
  @group = group.number
  @conditions = group.setting
  @settled_seconds = member.series_span else (started - set_at)
  @companions = group.companions(member)
  @started = date
}

// `ran` is none if it couldn't be told.
pub fn Record.note_end(edit self, ending: Ending, ran: Duration?, was_interrupted: Bool) {
  claim @ran_seconds == ran and (@overran is none) == (ran is none)
  claim @conditions == old @conditions and @waited_seconds == old @waited_seconds

  @status = if was_interrupted { :interrupted } else { :ended }
  @ran_seconds = ran
  @overran = ran.map(it => it > @declared.duration_seconds)
  match ending {
    :exited(code) => @exit_code = code
    :killed(signal) => @killed_by_signal = signal
  }
}

// An excursion that's still going on lasts until `end`.
pub fn Record.note_measured(edit self, measured: Measured, end: Uptime) {
  claim @measured is some(noted)
    and noted.excursions.size == measured.excursions.size
    and self == Record { ..old self, measured: noted }

  @measured = Measurements {
    readings: measured.readings,
    temperature: measured.temperature,
    humidity: measured.humidity,
    excursions: measured.excursions.map(excursion => Span {
      from_seconds: excursion.from - measured.first,
      to_seconds: (excursion.to else end) - measured.first,
    }),
  }
}

// Adds those whom the test met in that stay, if it was in the group that the test started in.
pub fn Record.note_companions(edit self, stay: Stay?) {
  claim self == Record { ..old self, companions: @companions }
  claim every other: Companion {
    @companions.has(other)
      == ((old @companions).has(other)
        or (stay is some(own) and own.group == @group and own.companions.has(other)))
  }

  if stay is some(own) and own.group == @group {
    @companions = merge_companions(@companions, own.companions)
  }
}

// The latest problem comes first, since it may be the one that ended the visit.
pub fn Record.note_problem(edit self, problem: Str) {
  @problem = if @problem is some(earlier) { "{problem}. Also, {earlier}" } else { "{problem}" }
}

// For the problem that ends a visit. If the test's command has no end by then, it never ran.
pub fn Record.close_with_failure(edit self, problem: Str, since_arrival: Duration) {
  @note_problem(problem)
  if @status is :waiting { @waited_seconds = since_arrival }
  if @status is :waiting | :running { (@status, @started) = (:not_run, none) }
}
