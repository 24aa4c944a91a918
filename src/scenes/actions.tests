// What the scenes do in the lab: start tests, wait for things to happen, and interfere.
import server/scenarios { HostProcess, start_command, wait }
import ./fake_lab { FakeLab, Lab, events }

with Lab = FakeLab {}

pub const probed = "--probe probe --every 1s"

// These keep a generated time short.
pub type Seconds = Int where 0 <= it <= 6
pub type Tenths = Int where 0 <= it <= 60

// Starts a test, and lets it join the queue. The times are in seconds. `runs` is how long its
// command takes, if that isn't the duration that it declares.
pub fn submit(
  name: Str,
  range: Str,
  duration: Int,
  settle: Int = 1,
  runs: Int? = none,
  set: Str = "set",
  exit_code: Int = 0,
  humidity: Str = "40..60",
  options: Str = "",
) -> HostProcess {
  process = start_command(
    "run --dir lab --set {set} --name {name} --temperature {range} --humidity {humidity} "
      + "--record {name}.json --settle {settle}s --duration {duration}s {options} "
      + "meter {name} {range} {settle} {runs else duration} {exit_code}"
  )

  wait(300ms)
  process
}

// One step of a script.
pub fn step(
  name: Str,
  options: Str = "--reuse 10s",
  range: Str = "20..25",
  humidity: Str = "40..60",
  settle: Int = 4,
  duration: Int = 1,
) -> HostProcess {
  submit(name, range, duration, settle, set: "quick-set", humidity: humidity, options: options)
}

pub fn wait_until(time: MonotonicTime) { wait(time - Clock.monotonic()) }

// Waits for the first set command to end, and returns when it did.
pub fn first_set() -> MonotonicTime {
  while not events().contains("set ") { wait(10ms) }
  Lab.set_at
}

// Waits for the test to start, and returns when it did.
pub fn start_of(name: Str) -> MonotonicTime {
  deadline = Clock.monotonic() + 5m
  while not Lab.events.has("+{name}") {
    expect Clock.monotonic() < deadline
    wait(10ms)
  }

  Clock.monotonic()
}

// Has the sensor say that for a while.
pub fn disturb(air: Str, from: MonotonicTime, to: MonotonicTime) {
  wait_until(from)
  Lab.air = air
  wait_until(to)
  Lab.air = "22.47 50.2"
}

pub fn suspend(process: HostProcess, from: MonotonicTime, to: MonotonicTime) {
  wait_until(from)
  process.signal(:stop)
  wait_until(to)
  process.signal(:cont)
}
