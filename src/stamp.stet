// Tells how much time has passed, even across a restart, a suspend, a reboot or a change of date.
import io
import unix { Process }
import ./units { Span }

// Linux draws a new id at each boot. Its uptime counts suspends, and isn't moved with the date.
pub data Stamp { boot: Text, uptime: Span, date: Moment }

// If the time isn't known, it's the least that can have passed.
pub data Elapsed { time: Span, is_known: Bool = true }

pub fn now() -> Stamp {
  claim before Process.read_clock(clock) { clock is :since_boot }

  boot = io.read_text("/proc/sys/kernel/random/boot_id")
  uptime = Process.read_clock(:since_boot) / 1000 * 1us
  Stamp { boot: boot.trim(), uptime, date: Clock.now() }
}

pub fn Stamp.since(self, earlier: Stamp) -> Elapsed {
  // Within one boot, the date doesn't matter.
  claim if @boot == earlier.boot and @uptime >= earlier.uptime {
    result == Elapsed { time: @uptime - earlier.uptime, is_known: true }
  }

  claim if @boot == earlier.boot and @uptime < earlier.uptime { not result.is_known }

  // After a reboot the date is trusted, unless it puts the earlier stamp after the boot.
  claim if @boot != earlier.boot {
    result.is_known == (@date - earlier.date >= @uptime)
      and result.time == max(@date - earlier.date, @uptime)
  }

  if @boot == earlier.boot {
    // An uptime only goes back if the runner was moved to a container with a clock of its own.
    if @uptime < earlier.uptime { return Elapsed { time: 0s, is_known: false } }
    return Elapsed { time: @uptime - earlier.uptime }
  }

  // The earlier stamp is from before this boot, so a date that says otherwise is wrong.
  by_date = @date - earlier.date
  if by_date < @uptime { return Elapsed { time: @uptime, is_known: false } }
  Elapsed { time: by_date }
}
