// Runs the set command, the probe and the test's own command, so that none can outlive the test's
// place.
import error
import exec
import io
import net { Net }
import system
import tasks
import unix { Terminal }
import ./boot { Uptime, uptime }
import ./climate { Conditions }
import ./descriptors
import ./first_line
import ./footprint { Footprint }
import ./readings { Air }
import ./shared_folder { Sensor }

pub data Commands {
  set_program: Setting,
  probe_program: Setting?,
  test_program: Setting,
  test_arguments: List<Text>,
}

// How a command ended.
pub type Ending = exited(Int) | killed(by_signal: Int)

pub Ending is Shown {
  fn text(self) -> LogLine {
    match self {
      :exited(code) => "exited with {code}"
      :killed(signal) => "was killed by signal {signal}"
    }
  }
}

// Why this program had to stop a command's processes.
pub table Trouble | message: LogLine {
  leftovers       | "left processes running, which were stopped"
  terminal        | "tried to use the terminal, and was stopped"
}

// Linux doesn't keep the time that a process ended, so all that's known is that it came between two
// sightings. Those are far apart if this program was suspended, as by Ctrl-Z, and the command
// wasn't.
pub data Timing { began: Uptime, seen_running: Uptime, seen_ended: Uptime }

// A command's end counts as known if it can be placed to within this long.
pub const end_precision = 1s

// Returns none if the command's end isn't known.
pub fn Timing.ran(self) -> Duration? {
  claim if result is some(ran) {
    every end: Uptime {
      if @seen_running <= end <= @seen_ended { 0s <= ran - (end - @began) <= 1s }
    }
  }

  if @seen_ended - @seen_running <= end_precision { @seen_ended - @began } else { none }
}

pub data Outcome { ending: Ending, trouble: Trouble?, timing: Timing }

// How often a command is seen to be still running.
const sighting_interval = 100ms

// The processes that a command leaves behind, such as a `tee` of its output, have this long to end
// by themselves. Then they get SIGTERM, and after the grace period, SIGKILL.
const linger = 2s
const grace = 10s

// Then a probe gets SIGTERM. Others may be waiting for the sensor, so SIGKILL soon follows.
pub const probe_time_limit = 10s
const probe_grace = 1s

// Output that's this long isn't a line of two numbers.
const max_probe_output = 4096

// Finds a command that can't start now, and not after hours in the queue.
pub fn Commands.check(self) {
  check_program(@set_program)
  check_program(@test_program)
  if @probe_program is some(program) { check_program(program) }
}

fn check_program(program: Setting) {
  exec.check_exists(exec.any_program(program)) catch e {
    fail error.other("can't run {program}: {e}")
  }

  if script_fault(program) is some(fault) { fail error.other("can't run {program}: {fault}") }
}

// A file that can't be read or judged is left to its turn, since it may well run.
fn script_fault(program: Setting) -> LogLine? {
  path = try exec.which(program)
  var start = [u8(0); first_line.max_bytes]
  size = io.open(path).read_at(0, edit start) catch _ { return none }
  match first_line.read(start[..size]) {
    :unknown => none
    :no_interpreter => "it doesn't begin with a #! line that names a program"
    :needs(programs) => {
      for needed in programs {
        exec.check_exists(exec.any_program(needed)) catch e {
          if e is not :missing | :not_folder | :denied { continue }
          hint: LogLine = if needed.ends_with("\r") { ". It has Windows line endings" } else { "" }
          return "its #! line names {needed}: {e}{hint}"
        }
      }

      none
    }
  }
}

// Returns the set command's exit code, which is 0 if the chamber has reached the setting. Fails if
// the command was interrupted, was killed or had to be stopped.
pub fn Commands.set_chamber(self, setting: Conditions, place_lock: io.File) -> Int {
  claim if succeeds {
    last wait_for returned Outcome { ending: :exited(code), trouble: none, .. } and code == result
  }

  claim if succeeds { Exec.killed_leftovers called }

  // Standard output belongs to the test, so this prints on standard error, if there is one.
  output: exec.Stdio = if Exec.standard_stream(:error) is :ok(errors) {
    :conn(errors)
  } else {
    :discard
  }

  arguments: List<Text> = ["{setting.temperature}", "{setting.humidity}"]
  outcome = run(@set_program, arguments, exec.Start { output }, place_lock)
  if tasks.is_canceled() { fail error.other("interrupted while setting the chamber") }
  match (outcome.ending, outcome.trouble) {
    (:exited(code), none) => code
    // What was stopped may have been in the middle of changing the conditions.
    (:exited(0), some(trouble)) => fail error.other("the set command {trouble.message}")
    (_, some(:terminal)) => fail error.other("the set command {Trouble.terminal.message}")
    (ending, _) => fail error.other("the set command {ending}")
  }
}

pub fn Commands.run_test(self, setting: Conditions, record: Str, place_lock: io.File) -> Outcome {
  // It always finds out whether any of the test's processes had to be stopped.
  claim if succeeds { Exec.killed_leftovers called }

  options = exec.Start {
    // The test is in the terminal's background, where a read would suspend it.
    input: if Terminal.is_terminal(:input) { :discard } else { :inherit },
    output: :inherit,
    passes_inherited_fds: true,
    env: [
      exec.Variable { name: "CHAMBER_TEMPERATURE", value: "{setting.temperature}" },
      exec.Variable { name: "CHAMBER_HUMIDITY", value: "{setting.humidity}" },
      exec.Variable { name: "CHAMBER_RECORD", value: record },
    ],
  }

  run(@test_program, @test_arguments, options, place_lock)
}

// Fails if there's no reading.
pub fn Commands.probe(self, sensor: Sensor) -> Air {
  claim before launch(_, _, _, lock) { identical(lock, sensor.lock) }
  claim before read_output(_) { Footprint.follow returned _ }

  program = @probe_program else panic("only a test with a probe takes the sensor")
  options = exec.Start { output: :pipe }
  (child, footprint) = tasks.uncanceled(forever, () => launch(program, [], options, sensor.lock))
  (output, ending) =
    tasks.limit_waits(probe_time_limit, () => (read_output(child), exec.wait_for_end(child)))
  if ending is :timed_out { _ = exec.stop(child, :term, probe_grace) }
  erase(footprint, sensor.lock)
  match ending {
    :exited(0) => {}
    :exited(code) => fail error.other("the probe {Ending.exited(code)}")
    :killed(signal) => fail error.other("the probe {Ending.killed(signal)}")
    :timed_out if tasks.is_canceled() => fail error.other("the probe was stopped early")
    :timed_out => fail error.other("the probe had to be stopped after {probe_time_limit}")
    :gone => panic("a child is collected only once")
  }

  printed = output else fail error.other("the probe's output is too long, or was cut short")
  Air.parse(printed) else fail error.other(
    "the probe printed {printed.utf8_lossy().trim()}, and not one line such as 23.47 51.2"
  )
}

// Returns none unless it gets to the end.
fn read_output(child: exec.Child) -> List<u8>? {
  stream = try Exec.stream(child, :output)
  var output = List<u8>()
  while output.size < max_probe_output {
    match Net.read(stream, edit output, max_probe_output) {
      :ok(_) => {}
      :closed => return output
      :timed_out | :canceled | :malformed => break
    }
  }

  none
}

fn run(program: Setting, arguments: [Text], options: exec.Start, lock: io.File) -> Outcome {
  claim before wait_for(_, _) { Footprint.follow returned _ }

  (child, footprint) = launch(program, arguments, options, lock)
  outcome = wait_for(child, footprint.start_time())
  erase(footprint, lock)
  outcome
}

fn launch(
  program: Setting,
  arguments: [Text],
  options: exec.Start,
  lock: io.File,
) -> (exec.Child, Footprint) {
  // The lock's file says so before a command starts, and names its group before it's left to run.
  claim before start(_, _, _, _) { Footprint.begin returned _ }
  claim if succeeds { Footprint.follow returned _ }

  var footprint = Footprint.begin(lock)
  child = start(program, arguments, options, lock) catch e {
    erase(footprint, lock)
    fail e
  }

  tasks.uncanceled(forever, () => footprint.follow(Exec.pid(child), lock))
  (child, footprint)
}

// A footprint that stays is checked by the next test, so this isn't worth losing a result for.
fn erase(footprint: Footprint, lock: io.File) {
  tasks.uncanceled(forever, () => footprint.end(lock)) catch e {
    Log.line("chamber: can't note that the command has ended: {e}")
  }
}

// A tree ends only when all of the command's descendants have, and keeps its copy of the lock until
// then, even if this process is killed. It gets none if that would cost it a caller's descriptor.
fn start(program: Setting, arguments: [Text], options: exec.Start, lock: io.File) -> exec.Child {
  :ok(lock_copy) = Exec.from_file(lock.handle, 0) else fail error.other("can't pass on the lock")
  to_pass = if options.passes_inherited_fds { descriptors.inherited() } else { [] }
  lock_number = descriptors.room_for_lock(to_pass)
  in_tree = exec.Start {
    ..options,
    error: :inherit,
    group: :tree(linger),
    ends_group: :after(grace),
    parent_death_signal: :term,
    extra_fds: if lock_number is none { [] } else { [lock_copy.id()] },
    first_extra_fd: lock_number else options.first_extra_fd,
  }

  match exec.start(exec.any_program(program, arguments), in_tree) {
    :started(child) => child
    :not_runnable => fail error.other("can't run {program}: it isn't a program")
    :failed(cause) => fail error.other("can't run {program}: {cause}")
  }
}

// If this program is asked to stop, it asks the child to, and gives it as long as it needs: a test
// may have to ramp down a load. A child that needs the terminal is asked to stop too, since it can
// never go on, and would keep the chamber for ever.
fn wait_for(child: exec.Child, began: Uptime) -> Outcome {
  Exec.defer_reaping(child, true)  // Leftovers can only be asked about until it's collected.
  var seen_running: Uptime = began
  event = watch(child, edit seen_running)
  tasks.uncanceled(forever, () => {
    var needs_terminal = event is :needs_terminal
    if event is not :ended {
      // A suspended child has to go on to see the signal.
      for signal in [unix.SignalKind.term, :cont] { send(child, signal) }
      while watch(child, edit seen_running) is :needs_terminal {
        needs_terminal = true
        send(child, :kill)
      }
    }

    timing = Timing { began, seen_running, seen_ended: uptime() }
    leftovers: Trouble? = if Exec.killed_leftovers(child) { :leftovers } else { none }
    trouble: Trouble? = if needs_terminal { :terminal } else { leftovers }
    Outcome { ending: collect(child), trouble, timing }
  })
}

type Event = ended | needs_terminal | interrupted

// A command is in the terminal's background, so the kernel suspends it if it uses the terminal.
// One that a person has suspended may still be resumed.
fn watch(child: exec.Child, edit seen_running: Uptime) -> Event {
  loop {
    // The clock comes first, since this program may be suspended at any point.
    now = uptime()
    match tasks.limit_waits(sighting_interval, () => Exec.wait(child)) {
      :exited(_) | :killed(_) | :closed => return :ended
      :stopped(signal) => if unix.SignalKind.of_number(signal) is some(:ttin | :ttou) {
        return :needs_terminal
      }
      :timed_out | :canceled if not tasks.is_canceled() => if not Exec.has_ended(child) {
        seen_running = now
      }
      :timed_out | :canceled | :malformed => return :interrupted
    }
  }
}

fn send(child: exec.Child, signal: unix.SignalKind) {
  while Exec.signal(child, signal, group: true) is :failed(cause) and not Exec.has_ended(child) {
    Log.line("chamber: can't signal the command, and will try again: {cause}")
    _ = tasks.sleep(5s)
  }
}

fn collect(child: exec.Child) -> Ending {
  Exec.defer_reaping(child, false)
  match exec.wait_for_end(child) {
    :exited(code) => :exited(code)
    :killed(signal) => :killed(signal)
    :timed_out => panic("nothing cuts this wait short")
    :gone => panic("a child is collected only once")
  }
}
