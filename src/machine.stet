// The clocks that every process on this machine has in common.
import io
import unix { Process }
import ./usage { Instant, Micros }

// Returns a name that changes each time the machine starts.
pub fn boot_id() -> Text { io.read_text("/proc/sys/kernel/random/boot_id").trim() }

pub fn uptime() -> Micros { Process.read_clock(:since_boot) / 1000 }

pub fn now(boot: Str) -> Instant { Instant { boot, uptime: uptime(), date: Clock.now() } }
