// What a test asks of the chamber. None of it changes once the test has arrived.
import time
import ./boot { Uptime }
import ./climate { Margin, Tolerance }

// Tests are numbered in order of arrival. The numbers start again if the shared folder is emptied,
// so a test that asks about itself is looked up by its whole declaration, and not by its ticket.
pub type Ticket = Int

// A test, as its script declared it.
pub data Test {
  ticket: Ticket,
  name: Text,
  tolerance: Tolerance,  // the settings that it accepts
  settle: time.Seconds,
  duration: time.Seconds,
  arrived: Uptime,
  narrowing: Narrowing? = none,
  probing: Probing? = none,
  reuse: time.Seconds? = none,  // how long it trusts an empty chamber to keep its conditions
} where settle >= 0s, duration > 0s

// What a test's tolerance was made from, if it has a margin.
pub data Narrowing { ranges: Tolerance, margin: Margin }

// Its full ranges, with no margin taken off.
pub fn Test.ranges(self) -> Tolerance { @narrowing?.ranges else @tolerance }

// How a test with a probe uses it.
pub data Probing { interval: time.Seconds, patience: time.Seconds }
  where interval >= 1s, patience >= 0s

// Going without a reading for longer than this is a break.
pub fn Probing.max_gap(self) -> Duration { @interval * 3 }
