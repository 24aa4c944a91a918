// One test's tries at a reading. Only the readings themselves are shared with the other tests.
import ./boot { Uptime, uptime }
import ./commands { Commands, probe_time_limit }
import ./declaration { Test }
import ./group { Group }
import ./readings { Air, Reading }
import ./schedule { Schedule }
import ./shared_folder { Sensor, SharedFolder }

data Try { began: Uptime, ended: Uptime }

pub type Prober {
  test: Test,
  latest_try: Try? = none,
  // It keeps the sensor until its reading has been saved, so that the readings stay in order, and
  // nobody else probes for want of that one.
  sensor: Sensor? = none,
  air: Air? = none,
}

pub fn Prober.new(test: Test) -> Prober { Prober { test } }

// Call it at the start of a turn.
pub fn Prober.hand_in(self, edit schedule: Schedule, now: Uptime) {
  air = @air else return
  began = (@latest_try else panic("a reading comes from a try")).began

  // If this process has been held up, as by Ctrl-Z, the reading mustn't pass for a new one.
  schedule.note_reading(@test, Reading { air, began, at: min(now, began + probe_time_limit) })
}

// Call it at the end of a turn, and pass its result to `end_turn` once that has been saved.
// `ended` is when the test's command ended, if it has.
pub fn Prober.sensor_if_due(
  self,
  schedule: Schedule,
  folder: SharedFolder,
  ended: Uptime?,
  now: Uptime,
) -> Sensor? {
  // Only a member of a group that has been set asks for it, so no set command is running.
  claim before SharedFolder.take_sensor(_, ticket, _) {
    ticket == @test.ticket
      and schedule.group is some(group)
      and group.phase is :set(_)
      and group.member(@test) is not none
  }

  if schedule.group is some(group) and @is_due(group, ended, now) {
    folder.take_sensor(@test.ticket, now)
  } else {
    none
  }
}

pub fn Prober.end_turn(edit self, take sensor: Sensor?) { (@sensor, @air) = (sensor, none) }

// It has been given the sensor, which the others may be waiting for.
pub fn Prober.must_probe(self) -> Bool { @sensor is not none and @air is none }

// Fails if there's no reading.
pub fn Prober.probe(edit self, commands: Commands) {
  sensor = @sensor.take() else panic("it's only called when it must probe")
  began = uptime()
  air = commands.probe(sensor) catch e {
    @latest_try = Try { began, ended: uptime() }
    fail e
  }

  (@latest_try, @sensor, @air) = (Try { began, ended: uptime() }, sensor, air)
}

fn Prober.is_due(self, group: Group, ended: Uptime?, now: Uptime) -> Bool {
  probing = @test.probing else return false
  member = group.member(@test) else return false
  :set(set_at) = group.phase else return false
  recent = [group.history.latest?.at, @latest_try?.ended]
  if not recent.any(it => it is some(time) and now - time < probing.interval) { return true }

  // Between those, it tries once when its settling is due to end, and once after its command.
  due = if member.started is not none {
    ended else return false
  } else if group.series_start(@test, now) is some(start) {
    start + @test.settle
  } else {
    set_at + member.due_to_start()
  }

  now >= due and not @has_tried_since(due)
}

// Where the test's measurements end, or none if it still has a reading to wait for.
pub fn Prober.end_of_measuring(self, schedule: Schedule, ended: Uptime?, now: Uptime) -> Uptime? {
  command_end = try ended
  group = try schedule.group
  if group.history.has_last_reading(command_end) { return group.member(@test)?.measured?.latest }

  // It has a break by then, so a sensor that's never freed needn't keep it for ever.
  latest = try group.history.latest
  is_overdue = now - max(latest.at, command_end) > (try @test.probing).max_gap()
  if @has_tried_since(command_end) or is_overdue { now } else { none }
}

fn Prober.has_tried_since(self, time: Uptime) -> Bool {
  @latest_try is some(latest) and latest.began >= time
}
