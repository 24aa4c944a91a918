// A chamber, its sensor and the meter tests that use it, for the scenes beside this file. They know
// nothing of the schedule, and fail as soon as anyone breaks a rule.
import sockets
import tasks
import unix { Process }
import server/scenarios { process_with_pid }
import /src/climate { Level, Range }

const ramp_time = 3s

// The set command fails for anything above these.
const hottest: Level = 180.0
const dampest: Level = 98.0

pub port Lab {
  begin_change(pid: Int, setting: Str) -> Size  // Returns how many there have been.
  end_change(pid: Int, temperature: Level?, now: MonotonicTime)
  begin_test(pid: Int, name: Str, range: Range, settle: Duration, now: MonotonicTime)
  end_test(pid: Int, name: Str)
  users() -> List<Int>
  disown()
  begin_probe(pid: Int) -> Text  // Returns what the sensor has to say.
  end_probe(pid: Int)
  sensor_users() -> List<Int>
}

pub shared data FakeLab {
  temperature: Level? = none,  // It's none during a change, and after one that failed.
  set_at: MonotonicTime = MonotonicTime.distant_past(),
  // The set commands and the tests that have begun and not ended. Some may have been killed.
  pids: Set<Int> = Set(),
  events: List<Text> = [],
  set_log: List<Text> = [],  // each set command's arguments
  air: Text = "22.47 50.2",
  air_once_set: Text? = none,     // The next set command brings the sensor to this.
  sensor_pids: Set<Int> = Set(),  // Like `pids`, but of the probes and the set commands.
  probe_count: Int = 0,
}

pub FakeLab is Lab {
  fn begin_change(edit self, pid: Int, setting: Str) -> Size {
    @temperature = none
    @pids.add(pid)
    @sensor_pids.add(pid)
    @set_log.push(setting)
    @set_log.size
  }

  fn end_change(edit self, pid: Int, temperature: Level?, now: MonotonicTime) {
    (@temperature, @set_at) = (temperature, now)
    if @air_once_set.take() is some(air) { @air = air }
    @pids.swap_remove(pid)
    @sensor_pids.swap_remove(pid)
    @events.push(if temperature is some(reached) { "set {reached}" } else { "set failed" })
  }

  fn begin_test(
    edit self,
    pid: Int,
    name: Str,
    range: Range,
    settle: Duration,
    now: MonotonicTime,
  ) {
    expect @temperature is some(reached) and range.has(reached)
    expect now - @set_at >= settle
    @pids.add(pid)
    @events.push("+{name}")
  }

  fn end_test(edit self, pid: Int, name: Str) {
    @pids.swap_remove(pid)
    @events.push("-{name}")
  }

  fn users(self) -> List<Int> { @pids.keys() }

  // Nothing protects the present users once their lock files have been removed.
  fn disown(edit self) { @pids.clear() }

  fn begin_probe(edit self, pid: Int) -> Text {
    @sensor_pids.add(pid)
    @probe_count += 1
    @air
  }

  fn end_probe(edit self, pid: Int) { @sensor_pids.swap_remove(pid) }

  fn sensor_users(self) -> List<Int> { @sensor_pids.keys() }
}

with Lab = FakeLab {}

pub fn events() -> Text { Lab.events.join(", ") }

pub fn set_log() -> Text { Lab.set_log.join(", ") }

fn seconds(argument: Str) -> Duration { 1s * (argument.to_int() else panic("that's a number")) }

// `set`, `quick-set`, which takes no time, `broken-set`, `flaky-set`, which fails if it's the first
// to run, and `polite-set`, which exits with 0 even if it's stopped, take a setting.
// `meter` takes NAME RANGE SETTLE DURATION EXIT_CODE.
// `probe` prints the lab's air, or fails if that's "FAIL". `slow-probe` takes 0.2 s over it,
// `stubborn-probe` takes 5 s even if it's asked to stop, and `hung-probe` never answers.
pub fn lab_program(program: Str) -> u8 {
  sockets.until_signal([:term], forever, () => play(program)).0
}

fn play(program: Str) -> u8 {
  arguments = Env.args()
  pid = Process.pid()
  if program == "meter" {
    range = Range.read(arguments[1]) else panic("that's a range")
    Lab.begin_test(pid, arguments[0], range, seconds(arguments[2]), Clock.monotonic())
    _ = tasks.sleep(seconds(arguments[3]))
    Lab.end_test(pid, arguments[0])
    return u8(seconds(arguments[4]).seconds())
  }

  expect Lab.sensor_users().all(user => process_with_pid(user).exit_code() is not none)
  if program.ends_with("probe") { return play_probe(program, pid) }

  expect Lab.users().all(user => process_with_pid(user).exit_code() is not none)
  count = Lab.begin_change(pid, "{arguments[0]} {arguments[1]}")
  target = Level.read(arguments[0]) else panic("that's a temperature")
  humidity = Level.read(arguments[1]) else panic("that's a humidity")
  is_broken = program == "broken-set" or (program == "flaky-set" and count == 1)
  can_reach = target <= hottest and humidity <= dampest
  has_ramped = program == "quick-set" or tasks.sleep(ramp_time) is :woke
  works = has_ramped and not is_broken and can_reach
  Lab.end_change(pid, if works { target } else { none }, Clock.monotonic())
  if works or program == "polite-set" { 0 } else { 1 }
}

fn play_probe(program: Str, pid: Int) -> u8 {
  air = Lab.begin_probe(pid)
  if program == "slow-probe" { _ = tasks.sleep(200ms) }
  if program == "stubborn-probe" { _ = tasks.uncanceled(forever, () => tasks.sleep(5s)) }
  if program == "hung-probe" { _ = tasks.sleep(24h) }
  Lab.end_probe(pid)
  Console.print(if air == "FAIL" { "22.47 50.2" } else { air })
  if air == "FAIL" { 1 } else { 0 }
}
