// Runs the probe once, and reads what it prints. A Prober decides when.
part of commands

// Then a probe gets SIGTERM. Others may be waiting for the sensor, so SIGKILL soon follows.
pub const probe_time_limit = 10s
const probe_grace = 1s

// Output that's this long isn't a line of two numbers.
const max_probe_output = 4096

// Fails if there's no reading.
pub fn Commands.probe(self, sensor: Sensor) -> Air {
  claim before launch(_, _, _, lock) { identical(lock, sensor.lock) }
  claim before read_output(_) { Footprint.follow returned _ }

  program = @probe_program else panic("only a test with a probe takes the sensor")
  options = exec.Start { output: :pipe }
  (child, footprint) = tasks.uncanceled(forever, () => launch(program, [], options, sensor.lock))
  (output, ending) =
    tasks.limit_waits(probe_time_limit, () => (read_output(child), exec.wait_for_end(child)))
  if ending is :timed_out { _ = exec.stop(child, :term, probe_grace) }
  erase(footprint, sensor.lock)
  match ending {
    :exited(0) => {}
    :exited(code) => fail error.other("the probe {Ending.exited(code)}")
    :killed(signal) => fail error.other("the probe {Ending.killed(signal)}")
    :timed_out if tasks.is_canceled() => fail error.other("the probe was stopped early")
    :timed_out => fail error.other("the probe had to be stopped after {probe_time_limit}")
    :gone => panic("a child is collected only once")
  }

  printed = output else fail error.other("the probe's output is too long, or was cut short")
  Air.parse(printed) else fail error.other(
    "the probe printed {printed.utf8_lossy().trim()}, and not one line such as 23.47 51.2"
  )
}

// Returns none unless it gets to the end.
fn read_output(child: exec.Child) -> List<u8>? {
  stream = try Exec.stream(child, :output)
  var output = List<u8>()
  while output.size < max_probe_output {
    match Net.read(stream, edit output, max_probe_output) {
      :ok(_) => {}
      :closed => return output
      :timed_out | :canceled | :malformed => break
    }
  }

  none
}
