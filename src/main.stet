// The command line and the exit codes.
import cli
import error
import exec
import io
import sockets
import ./boot { uptime }
import ./climate { Margin, Range, Tolerance, is_inside, no_margin }
import ./commands { Commands }
import ./declaration { Narrowing, Probing }
import ./prober
import ./schedule { Schedule }
import ./session { Request }
import ./shared_folder { SharedFolder }
import ./status

// The schedule goes by the latest reading of the clock.
claim before Schedule.next_step(_, _, now) inside SharedFolder.take_turn {
  last uptime() returned time and time == now
}

claim before Schedule.confirm_setting(_, _, now) inside SharedFolder.take_turn {
  last uptime() returned time and time == now
}

claim before Schedule.return_to_queue(_, _, now) inside SharedFolder.take_turn {
  last uptime() returned time and time == now
}

claim before Schedule.admit(_, now) inside SharedFolder.take_turn {
  last uptime() returned time and time == now
}

claim before Schedule.note_occupancy(_, now) inside SharedFolder.take_turn {
  last uptime() returned time and time == now
}

// Settling starts only where a session's visit says that it may.
claim never uses Schedule.confirm_setting except [session.Session.confirm_setting]

// A test leaves the schedule only when its own lock has just been found free, with nothing left of
// its command.
claim before Schedule.remove(_, ticket, _) {
  last SharedFolder.is_held(_, ticket, _, _) returned false
}

// Nothing in the shared folder is removed or opened for writing, unless it's named as a lock file.
claim before io.Folder.remove(_, path, _) { shared_folder.is_lock_file(path) }
claim before io.Folder.open_to_write(_, path, _, _, _) { shared_folder.is_lock_file(path) }

// The only other ways that it changes a file are to save the schedule or the record.
claim before io.Folder.save(_, path, _, _, _) { path == "schedule.json" }

claim never uses files except [
  files.read,
  io.Folder.remove,
  io.Folder.open_to_write,
  io.Folder.save,
  io.Folder.open_or_create,
  io.Folder.make_folders,
  io.Folder.lock,
  io.File.lock,
  io.File.write_at,
  io.File.resize,
  io.File.sync,
  session.Session.save_record,
  exec.start,
]

// The sensor is only asked for where a prober says that it may be.
claim never uses SharedFolder.take_sensor except [prober.Prober.sensor_if_due]

// Only a session's visit runs anything, so its claims cover every command.
claim never uses programs except [session.Session.visit, Commands.check]

// Shares one climate chamber among independent meter tests.
type Chamber =
  | run(command: cli.Setting, arguments: cli.Rest, Run)  // run a test once the chamber suits it
  | status(Status)  // show who is in the chamber, and who is waiting

data Run {
  dir: cli.File,              // the folder that all of this chamber's tests share
  set: cli.Setting,           // sets the chamber: it's run as PROGRAM TEMPERATURE HUMIDITY
  temperature: Temperatures,  // the acceptable range, in °C
  humidity: Humidities,       // the acceptable range, in percent relative humidity
  settle: SettlingTime,       // how long the chamber must have been set before the test starts
  duration: TestDuration,     // how long the test will take
  margin: Margin?,            // how far inside both ranges the setting must be, in °C and %RH
  probe: cli.Setting?,        // reads the sensor: it prints °C and %RH, such as 23.47 51.2
  interval: Interval?,        // how often to take a reading, if not every 1m
  patience: Patience?,        // how long past its due time to wait for good readings, if not 2h
  reuse: ReuseTime?,          // how long the chamber keeps its conditions while it stands empty
  name: Text?,                // what to call the test, if not by its command
  record: cli.File?,          // where to write the test's record, if not in the folder's records/
}
  where probe is not none or (interval is none and patience is none),
    "--every and --patience need --probe"

data Status {
  dir: cli.File,  // the folder that all of this chamber's tests share
}

Chamber is cli.Cli
Status is cli.Cli { dir as "--dir FOLDER" }

Run is cli.Cli {
  dir as "--dir FOLDER"
  set as "--set PROGRAM"
  temperature as "--temperature LOW..HIGH"
  humidity as "--humidity LOW..HIGH"
  margin as "--margin T,H"
  probe as "--probe PROGRAM"
  interval as "--every"
}

type Temperatures = Range where it.low >= -273.1, "can't be below absolute zero"
type Humidities = Range where it.low >= 0.0 and it.high <= 100.0, "must be within 0..100"
type SettlingTime = Duration where it >= 0s, "can't be negative"
type TestDuration = Duration where it > 0s, "must be more than 0s"
type Interval = Duration where it >= 1s, "must be at least 1s"
type Patience = Duration where it >= 0s, "can't be negative"
type ReuseTime = Duration where it > 0s, "must be more than 0s"

// As with env and timeout, this stands apart from the codes that a test is likely to exit with.
const own_failure: u8 = 125

fn Run.ranges(self) -> Tolerance { Tolerance { temperature: @temperature, humidity: @humidity } }

fn Run.probing(self) -> Probing? {
  if @probe is none { return none }
  Probing { interval: @interval else 1m, patience: @patience else 2h }
}

fn run(command: cli.Setting, arguments: cli.Rest, options: Run) -> u8 {
  // The test runs only within the ranges on its own command line.
  claim before Commands.run_test(_, setting, _, _) {
    options.temperature.low <= setting.temperature <= options.temperature.high
      and options.humidity.low <= setting.humidity <= options.humidity.high
  }

  // And the setting is at least its margin inside them.
  claim before Commands.run_test(_, setting, _, _) {
    is_inside(setting, options.ranges(), options.margin else no_margin)
  }

  // The schedule has just found that the settling time on its own command line is over.
  claim before Commands.run_test(_, _, _, _) {
    last Schedule.next_step(_, test, _) returned :start(_)
      and test.settle == options.settle
      and test.ranges() == options.ranges()
      and test.probing == options.probing()
  }

  // Its place in the queue is decided by what it declared.
  claim before Schedule.enqueue(_, test) {
    test.ranges().temperature == options.temperature
      and test.ranges().humidity == options.humidity
      and test.tolerance == options.ranges().narrowed(options.margin else no_margin)
      and test.settle == options.settle
      and test.duration == options.duration
      and test.probing == options.probing()
      and test.reuse == options.reuse
  }

  // The test's exit code never hides a problem with its visit.
  claim if succeeds { session.Session.visit returned _ }

  commands = Commands {
    set_program: options.set.setting(),
    probe_program: options.probe?.setting(),
    test_program: command.setting(),
    test_arguments: arguments.texts(),
  }

  ranges = options.ranges()
  margin = options.margin else no_margin
  request = Request {
    name: options.name else command.text(),
    tolerance: ranges.narrowed(margin) else fail error.other("--margin leaves no setting"),
    settle: options.settle,
    duration: options.duration,
    narrowing: if margin == no_margin { none } else { Narrowing { ranges, margin } },
    probing: options.probing(),
    reuse: options.reuse,
  }

  commands.check()
  match session.run(options.dir.path(), options.record?.path(), request, commands) {
    :exited(code) => u8(code)
    :killed(signal) => u8(128 + signal)
  }
}

fn show_status(options: Status) -> u8 {
  (schedule, now) = shared_folder.look(options.dir.path())
  io.write_stdout(status.describe(schedule, now))
  0
}

fn dispatch(chamber: Chamber) -> u8 {
  match chamber {
    :run(command, arguments, options) => run(command, arguments, options)
    :status(options) => show_status(options)
  }
}

fn main() -> u8 {
  chamber = cli.read<Chamber>("chamber") catch e {
    return if cli.report(e) == 0 { 0 } else { own_failure }
  }

  (exit_code, received) = sockets.until_signal([:int, :term, :hup, :quit], forever, () => {
    dispatch(chamber) catch e { io.report(own_failure, "chamber: {e}") }
  })

  if received is some(signal) { Signals.exit_with_signal(signal) }
  exit_code
}
