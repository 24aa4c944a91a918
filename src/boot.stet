// Times and process numbers only have a meaning during one boot of one machine.
import io
import time
import unix { Process }

// A time, counted from when the machine started. All processes agree on it, and setting the date
// doesn't move it.
pub type Uptime = time.Seconds

pub fn read_boot_id() -> Text { io.read_text("/proc/sys/kernel/random/boot_id").trim() }

pub fn uptime() -> Uptime { 1us * (Process.read_clock(:since_boot) / 1000) }
