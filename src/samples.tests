// Short ways to write the values that tests need.
import system { FakeDisk }
import ./boot { Uptime }
import ./climate { Range, Tolerance }
import ./declaration { Probing, Test, Ticket }
import ./readings { Air, Reading }

pub fn range(text: Str) -> Range { Range.read(text) else panic("that's a range") }

pub fn tolerance(temperature: Str, humidity: Str = "40..60") -> Tolerance {
  Tolerance { temperature: range(temperature), humidity: range(humidity) }
}

pub fn sample_test(ticket: Ticket, temperature: Str, settle: Duration, duration: Duration) -> Test {
  Test {
    ticket,
    name: "t{ticket}",
    tolerance: tolerance(temperature),
    settle,
    duration,
    arrived: 0s,
  }
}

// From a probe that took no time.
pub fn reading(line: Str, at: Uptime) -> Reading {
  Reading { air: Air.parse(line) else panic("that's a reading"), began: at, at }
}

pub fn with_probe(test: Test, interval: Duration = 1m, patience: Duration = 2h) -> Test {
  Test { ..test, probing: Probing { interval, patience } }
}

pub const boot_id_file = "/proc/sys/kernel/random/boot_id"

pub fn booted_disk() -> FakeDisk {
  var disk = FakeDisk.new()
  disk.files[boot_id_file] = copy "first\n".bytes
  disk
}
