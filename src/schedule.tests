import ./climate { Level, Range, Tolerance }
import ./samples { reading, sample_test }

fn Schedule.add(edit self, temperature: Str, duration: Duration, settle: Duration = 0s) {
  test = sample_test(@next_ticket, temperature, settle, duration)
  @enqueue(Test { ..test, arrived: -gathering_time })
}

// Admits whoever may go in, and returns the members' tickets.
fn Schedule.admitted(edit self, now: Uptime) -> List<Ticket> {
  @admit(now)
  @members().map(member => member.test.ticket)
}

// Test 1 has the chamber at 22.5 °C from time 0 for an hour.
fn occupied() -> Schedule {
  var schedule = Schedule.new()
  schedule.add("20..25", 1h)
  schedule.admit(0s)
  setter = schedule.members()[0].test
  _ = schedule.next_step(setter, 0s)
  schedule.confirm_setting(setter, 0s)
  schedule
}

test "tests whose ranges overlap form one group, in the middle of the overlap" {
  var schedule = Schedule.new()
  for temperature in ["20..30", "24..40", "0..26"] { schedule.add(temperature, 1h) }
  expect schedule.admitted(0s) == [1, 2, 3] and schedule.group?.setting.temperature == 25.0
}

test "overlapping with one member isn't enough" {
  var schedule = Schedule.new()
  for temperature in ["20..30", "20..22", "28..30"] { schedule.add(temperature, 1h) }
  expect schedule.admitted(0s) == [1, 2]
}

test "a latecomer of any length joins while nobody else waits" {
  var schedule = occupied()
  schedule.add("22..23", 100h)
  expect schedule.admitted(59m) == [1, 2]
}

test "a latecomer that overlaps the members but not their setting waits for the next group" {
  var schedule = occupied()
  schedule.add("24..25", 1m)
  expect schedule.admitted(1m) == [1]
}

test "only latecomers that end in time overtake an incompatible test" {
  var schedule = occupied()
  schedule.add("70", 1h)
  schedule.add("20..25", 41m)
  schedule.add("20..25", 40m)
  schedule.add("20..25", 40m, settle: 21m)
  expect schedule.admitted(20m) == [1, 4]

  for ticket in [1, 4] { schedule.remove(ticket, 1h) }
  expect schedule.admitted(1h) == [2]
  schedule.remove(2, 2h)
  expect schedule.admitted(2h) == [3, 5]
}

test "a refused latecomer joins when the incompatible test gives up" {
  var schedule = occupied()
  schedule.add("70", 1h)
  schedule.add("20..25", 5h)
  expect schedule.admitted(1m) == [1]
  schedule.remove(2, 2m)
  expect schedule.admitted(2m) == [1, 3]
}

test "a new group's setting suits the short tests behind an incompatible one, and not the long" {
  var schedule = Schedule.new()
  schedule.add("20..30", 1h)
  schedule.add("70", 1h)
  schedule.add("20..21", 2h)
  schedule.add("29..30", 1h)
  expect schedule.admitted(0s) == [1, 4]
}

test "a long test behind an incompatible one stays out of a new group, though it suits the setting" {
  var schedule = Schedule.new()
  schedule.add("20..30", 1h)
  schedule.add("70", 1h)
  schedule.add("20..30", each(1h + 1us, 9h))
  expect schedule.admitted(0s) == [1]
}

test "a test that takes too long to settle has no say in a new group's setting" {
  var schedule = Schedule.new()
  schedule.add("20..30", 1h)
  schedule.add("70", 1h)
  schedule.add("20..21", 30m, settle: 31m)
  schedule.add("29..30", 1h)
  expect schedule.admitted(0s) == [1, 4] and schedule.group?.setting.temperature == 29.5
}

test "a founder's settling time leaves room for a latecomer" {
  var schedule = Schedule.new()
  schedule.add("20..30", 1h, settle: 1h)
  schedule.add("70", 1h)
  schedule.add("29..30", 2h)
  expect schedule.admitted(0s) == [1, 3]
}

test "the next group keeps an acceptable setting, but still sets the chamber" {
  var schedule = occupied()
  schedule.remove(1, 1m)
  schedule.add("0..23", 1h)
  schedule.admit(1m)
  expect schedule.next_step(schedule.members()[0].test, 1m)
    == :set_chamber(Conditions { temperature: 22.5, humidity: 50.0 })
}

test "an empty chamber waits a moment for tests that were launched together" {
  var schedule = Schedule.new()
  schedule.add("20..30", 1h)
  expect schedule.admitted(-1us) == []
  schedule.add("28..40", 1h)
  expect schedule.admitted(0s) == [1, 2] and schedule.group?.setting.temperature == 29.0
}

test "an empty queue forms no group" {
  var schedule = Schedule.new()
  expect schedule.admitted(0s) == [] and schedule.group is none
}

// That member is told to set the chamber, and its set command fails.
fn Schedule.fail_to_set(edit self, ticket: Ticket) {
  test = copy (@members().first_where(it => it.test.ticket == ticket) else panic("a member")).test
  expect @next_step(test, 0s) is :set_chamber(_)
  @return_to_queue(test, 0s)
}

fn Schedule.set_by_first_member(edit self) {
  setter = copy @members()[0].test
  expect @next_step(setter, 0s) is :set_chamber(_)
  @confirm_setting(setter, 0s)
}

test "a returned test joins only a group that has been set, and only as a latecomer" {
  var schedule = Schedule.new()
  duration = each(1h, 2h)
  schedule.add("20..30", duration)
  schedule.add("28..40", 1h)
  schedule.add("70", 1h)
  schedule.admit(0s)
  schedule.fail_to_set(1)
  expect schedule.admitted(0s) == [2] and schedule.waiting.map(test => test.ticket) == [1, 3]

  schedule.set_by_first_member()
  expect schedule.admitted(0s) == if duration == 1h { [2, 1][..] } else { [2][..] }
}

test "a returned test leads at its own middle, though the chamber is at a setting that suits it" {
  var schedule = Schedule.new()
  schedule.add("20..30", 2h)
  schedule.add("28..40", 1h)
  schedule.add("70", 1h)
  schedule.admit(0s)
  schedule.fail_to_set(1)
  schedule.set_by_first_member()
  schedule.remove(2, 0s)

  // The first of these has no say in the setting, and the second joins as a latecomer.
  schedule.add("26..30", 1h)
  schedule.add("0..25", 1h)
  expect schedule.admitted(0s) == [1] and schedule.group?.setting.temperature == 25.0
  expect schedule.admitted(0s) == [1, 5]
}

test "a returned test has no say in an earlier test's group, and later ones don't delay it" {
  var schedule = Schedule.new()
  schedule.add("20", 1h)
  schedule.admit(0s)
  schedule.add("21..31", 1h)
  schedule.add("20..22", 1h)
  expect schedule.admitted(0s) == [1, 3]
  schedule.fail_to_set(3)
  schedule.remove(1, 0s)

  schedule.add("21..31", 2h)
  expect schedule.admitted(0s) == [2] and schedule.group?.setting.temperature == 26.0
  expect schedule.admitted(0s) == [2]
  schedule.remove(2, 1h)
  expect schedule.admitted(1h) == [3]
}

// Test 1 has left after its hour.
fn vacated() -> Schedule {
  var schedule = occupied()
  schedule.note_occupancy(1h)
  schedule.remove(1, 1h)
  schedule
}

// A test of 20 minutes, after 30 of settling.
fn Schedule.add_step(edit self, reuse: Duration, temperature: Str = "20..25") {
  @enqueue(Test { ..sample_test(@next_ticket, temperature, 30m, 20m), reuse })
}

fn Schedule.has_carried_on(self) -> Bool { @group?.phase == :set(0s) }

test "a group carries on until the shortest of its founders' times is over" {
  var schedule = vacated()
  for reuse in each([5m, 9m], [9m, 5m]) { schedule.add_step(reuse) }
  excess = each(0us, 1us)
  expect schedule.admitted(65m + excess) == [2, 3] and schedule.has_carried_on() == (excess == 0s)
}

test "a group doesn't carry on from one that never set the chamber" {
  var schedule = vacated()
  schedule.add("20..25", 1h)
  schedule.admit(1h)
  if each(false, true) { _ = schedule.next_step(schedule.members()[0].test, 1h) }
  schedule.remove(2, 1h)
  schedule.add_step(1h)
  expect schedule.admitted(1h) == [3] and schedule.group?.phase == :unset
}

test "a test behind an incompatible one needs no reuse, but has to end in time with the credit" {
  var schedule = vacated()
  schedule.add_step(5m)
  schedule.add("70", 1h)
  schedule.add("20..25", 20m + 1us)
  schedule.add("20..25", 20m, settle: 1h)
  schedule.add("20..25", 20m, settle: 1h + 1us)
  expect schedule.admitted(1h) == [2, 5] and schedule.has_carried_on()
}

test "a latecomer has no say in whether the latest reading will do" {
  var schedule = occupied()
  schedule.note_reading(copy schedule.members()[0].test, reading("31 50", 1h))
  schedule.note_occupancy(1h)
  schedule.remove(1, 1h)
  for temperature in ["20..35", "70", "20..25"] { schedule.add_step(5m, temperature) }
  expect schedule.admitted(1h) == [2, 4] and schedule.has_carried_on()
}

test "a test behind an incompatible one has its usual say in the setting" {
  var schedule = vacated()
  for temperature in ["20..25", "70", "24..25"] { schedule.add_step(5m, temperature) }
  expect schedule.admitted(1h) == [2, 4] and schedule.group?.setting.temperature == 24.5
  expect schedule.group?.phase == :unset
}

test "a returned test carries on at its own middle, as the sole founder" {
  var schedule = Schedule.new()
  schedule.add("22.5", 1h)
  schedule.add_step(5m)
  schedule.admit(0s)
  schedule.fail_to_set(2)
  schedule.set_by_first_member()
  schedule.note_occupancy(1m)
  schedule.remove(1, 1m)
  schedule.add("20..25", 1h)
  expect schedule.admitted(1m) == [2, 3] and schedule.has_carried_on()
}

type Few = Int where 0 <= it <= 4

// A test in whole minutes and degrees, which are few so that ties and overlaps are common.
data Plan {
  after: Few,
  low: Few,
  width: Few,
  is_damp: Bool,
  settle: Few,
  duration: Few,
  reuse: Few,  // 0 for none
}

fn Plan.test(self, ticket: Ticket, now: Uptime) -> Test {
  temperature = Range { low: Level.units(@low * 10), high: Level.units((@low + @width) * 10) }
  humidity = Range { low: if @is_damp { 70.0 } else { 0.0 }, high: 90.0 }
  Test {
    ticket,
    name: "t{ticket}",
    tolerance: Tolerance { temperature, humidity },
    settle: 1m * @settle,
    duration: 1m * (@duration + 1),
    arrived: now - gathering_time,
    reuse: if @reuse == 0 { none } else { 1m * @reuse },
  }
}

// Every setting that could tell one Plan from another.
fn plan_settings() -> List<Conditions> {
  var settings = List<Conditions>()
  for degrees in 0..=8 {
    for humidity in [Level.units(0), 70.0, 90.0] {
      settings.push(Conditions { temperature: Level.units(degrees * 10), humidity })
    }
  }

  settings
}

test "a new group is the one that trying every setting finds" (first: Plan, others: List<Plan>) {
  var schedule = Schedule.new()
  for plan in [first] + others { schedule.enqueue(plan.test(schedule.next_ticket, 0s)) }

  // Each test in turn goes in if a setting is left for it, and it holds up nobody who came before.
  var settings = plan_settings(), members = List<Test>(), is_anyone_left = false
  for test in schedule.waiting {
    suitable = settings.filter(setting => test.tolerance.allows(setting))
    ends_last = members.all(member => test.settle + test.duration > member.settle + member.duration)
    if suitable.is_empty() or (is_anyone_left and ends_last) {
      is_anyone_left = true
    } else {
      settings = suitable
      members.push(test)
    }
  }

  expect schedule.admitted(0s) == members.map(member => member.ticket)
  (low, high) = (settings[0], settings[settings.size - 1])
  expect schedule.group?.setting == Conditions {
    temperature: Level.units((low.temperature.units + high.temperature.units) / 2),
    humidity: Level.units((low.humidity.units + high.humidity.units) / 2),
  }
}

test "a group carries on just when the plain rule says, and otherwise forms as without reuse" (
  plans: List<Plan>,
  first: Plan,
  used: Few,
  empty: Few,
  degrees_read: List<Few>,
) {
  // The last group was like the next one's leader, so that they often get the same setting.
  var schedule = Schedule.new()
  schedule.enqueue(first.test(1, 0s))
  schedule.admit(0s)
  schedule.set_by_first_member()
  last_setting = schedule.group?.setting else panic("there's a group")
  for at, degrees in degrees_read {
    schedule.note_reading(first.test(1, 0s), reading("{degrees} 80", 1us * at))
  }

  schedule.note_occupancy(1m * used)
  now = 1m * (used + empty)
  schedule.remove(1, now)

  var plain = copy schedule
  for plan in [first] + plans {
    schedule.enqueue(plan.test(schedule.next_ticket, now))
    plain.enqueue(Plan { ..plan, reuse: 0 }.test(plain.next_ticket, now))
  }

  queue = copy schedule.waiting
  var settings = plan_settings(), founders = List<Test>()
  for test in queue {
    settings.retain(setting => test.tolerance.allows(setting))
    if settings.is_empty() { break }
    founders.push(test)
  }

  (members, plain_members) = (schedule.admitted(now), plain.admitted(now))
  expect schedule.group?.setting == plain.group?.setting and schedule.group?.number == 2
  expect plain.group?.phase == :unset
  is_known_wrong = degrees_read.last() is some(degrees)
    and founders.any(test => not test.tolerance.temperature.has(Level.units(degrees * 10)))
  if plain.group?.setting != last_setting
      or is_known_wrong
      or founders.any(test => test.reuse is none or (test.reuse else 0s) < 1m * empty) {
    expect members == plain_members and schedule.group?.phase == :unset
    return
  }

  end = founders.map(test => max(now, test.settle) + test.duration).max() else panic("a founder")
  in_time = queue.filter(test => max(now, test.settle) + test.duration <= end)
  expect schedule.has_carried_on()
  expect members == in_time.filter(test => test.tolerance.allows(last_setting)).map(it => it.ticket)
}

// How far a group's set command got before its last member left.
type Progress = not_begun | unfinished | succeeded

test "a setting is kept only if the chamber got there, and is otherwise the middle" (
  history: List<(Plan, Progress)>,
) {
  var schedule = Schedule.new(), reached: Conditions? = none
  for (plan, progress) in history {
    test = plan.test(schedule.next_ticket, 0s)
    schedule.enqueue(test)
    schedule.admit(0s)
    setting = Conditions {
      temperature: expected_level(test.tolerance.temperature, reached?.temperature),
      humidity: expected_level(test.tolerance.humidity, reached?.humidity),
    }

    expect schedule.group?.setting == setting

    if progress is not :not_begun { _ = schedule.next_step(test, 0s) }
    if progress is :succeeded { schedule.confirm_setting(test, 0s) }
    reached = if progress is :succeeded { setting } else { none }
    schedule.remove(test.ticket, 0s)
  }
}

fn expected_level(range: Range, reached: Level?) -> Level {
  if reached is some(level) and range.low <= level <= range.high { return level }
  Level.units((range.low.units + range.high.units) / 2)
}

// A chamber and honest tests, which know only what they're told to do.
data Lab {
  schedule: Schedule = Schedule.new(),
  setting: Conditions? = none,
  set_at: Uptime = 0s,  // This is in the future while the chamber is changing.
  setter: Test? = none,
  present: List<Test> = [],
  ends: Map<Ticket, Uptime> = Map(),  // of the running tests
  finished: Int = 0,
  dampest: Level = 100.0,           // A set command fails for anything above this.
  tries: Map<Ticket, Int> = Map(),  // how often each test has run its set command
  failed: List<Test> = [],
}

fn Lab.end_set_command(edit self, setter: Test, now: Uptime) {
  setting = @setting else panic("the setter was given one")
  if setting.humidity <= @dampest { return @schedule.confirm_setting(setter, now) }

  @setting = none
  Tolerance { temperature, humidity } = setter.tolerance
  if setting.temperature != expected_level(temperature, none)
      or setting.humidity != expected_level(humidity, none) {
    return @schedule.return_to_queue(setter, now)
  }

  @present.retain(other => other != setter)
  @schedule.remove(setter.ticket, now)
  @failed.push(setter)
}

fn Lab.play_minute(edit self, now: Uptime) {
  for test in copy @present {
    if @ends.get(test.ticket) == now {
      @ends.swap_remove(test.ticket)
      @present.retain(other => other.ticket != test.ticket)
      @schedule.note_occupancy(now)
      @schedule.remove(test.ticket, now)
      @finished += 1
    }
  }

  if @set_at == now and @setter.take() is some(setter) { @end_set_command(setter, now) }
  @schedule.admit(now)
  for test in copy @present {
    if @ends.has(test.ticket) or @setter == test { continue }
    match @schedule.next_step(test, now) {
      :wait => {}
      :give_up => panic("no test loses its place")
      :await_readings(_) | :out_of_patience(_) => panic("these tests have no probes")
      :set_chamber(setting) => {
        expect @ends.is_empty() and @setter is none
        (@setting, @set_at, @setter) = (setting, now + 2m, test)
        @tries.increment(test.ticket)
      }
      :start(setting) => {
        expect @setting == setting and test.tolerance.allows(setting)
        expect @setter is none and now >= @set_at + test.settle
        @ends[test.ticket] = now + test.duration
      }
    }
  }
}

// When the test at the front of the queue is admitted, if nobody else arrives.
fn admission_of_first(take lab: Lab, from: Uptime) -> Uptime {
  ticket = lab.schedule.waiting[0].ticket
  var future = lab, now = from
  while future.schedule.waiting.any(test => test.ticket == ticket) {
    now += 1m
    future.play_minute(now)
  }

  now
}

test "every test runs in its conditions, and no arrival delays the front of the queue" (
  plans: List<Plan>,
) {
  var lab = Lab {}, now = 0s
  for plan in plans {
    for _ in 0..plan.after {
      now += 1m
      lab.play_minute(now)
    }

    promised = if lab.schedule.waiting.is_empty() { none } else { admission_of_first(lab, now) }
    test = plan.test(lab.schedule.next_ticket, now)
    lab.schedule.enqueue(test)
    lab.present.push(test)
    lab.play_minute(now)
    if promised is some(time) { expect admission_of_first(lab, now) == time }
  }

  // No group takes over 11 minutes.
  for _ in 0..(plans.size + 1) * 11 {
    now += 1m
    lab.play_minute(now)
  }

  expect lab.finished == plans.size
}

test "if the chamber can't be made damp, just the damp tests fail, after two tries at most" (
  plans: List<Plan>,
) {
  var lab = Lab { dampest: 60.0 }, now = 0s
  for plan in plans {
    for _ in 0..plan.after {
      now += 1m
      lab.play_minute(now)
    }

    test = plan.test(lab.schedule.next_ticket, now)
    lab.schedule.enqueue(test)
    lab.present.push(test)
  }

  // No test adds over 15 minutes.
  for _ in 0..(plans.size + 1) * 15 {
    now += 1m
    lab.play_minute(now)
  }

  expect lab.failed.all(test => test.tolerance.humidity.low > 60.0)
  expect lab.finished == plans.count(plan => not plan.is_damp) and lab.present.is_empty()
  expect lab.tries.all((_, tries) => tries <= 2) and lab.schedule.returned.is_empty()
}
