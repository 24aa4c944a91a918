// How and when a command ended.
import ./boot { Uptime }

pub type Ending = exited(Int) | killed(by_signal: Int)

pub Ending is Shown {
  fn text(self) -> LogLine {
    match self {
      :exited(code) => "exited with {code}"
      :killed(signal) => "was killed by signal {signal}"
    }
  }
}

// Why this program had to stop a command's processes.
pub table Trouble | message: LogLine {
  leftovers       | "left processes running, which were stopped"
  terminal        | "tried to use the terminal, and was stopped"
}

// Linux doesn't keep the time that a process ended, so all that's known is that it came between two
// sightings. Those are far apart if this program was suspended, as by Ctrl-Z, and the command
// wasn't.
pub data Timing { began: Uptime, seen_running: Uptime, seen_ended: Uptime }

// A command's end counts as known if it can be placed to within this long.
pub const end_precision = 1s

// Returns none if the command's end isn't known.
pub fn Timing.ran(self) -> Duration? {
  claim if result is some(ran) {
    every end: Uptime {
      if @seen_running <= end <= @seen_ended { 0s <= ran - (end - @began) <= 1s }
    }
  }

  if @seen_ended - @seen_running <= end_precision { @seen_ended - @began } else { none }
}

pub data Outcome { ending: Ending, trouble: Trouble?, timing: Timing }
