// Times and process numbers only have a meaning during one boot of one machine.
import io
import unix { Process }
import ./group { Uptime }

pub fn read_boot_id() -> Text { io.read_text("/proc/sys/kernel/random/boot_id").trim() }

pub fn uptime() -> Uptime { 1us * (Process.read_clock(:since_boot) / 1000) }
