// The time on this device's clock.
import locale
import ./rules/clock { Minute }

pub var minute = read_clock()
pub live today = clock.day_of(@minute)

pub fn read_clock() -> Minute {
  at = Clock.now()
  local = at + (locale.utc_offset(at) else 0s)
  Minute.of(local.ms() / 60_000) else panic("the device's clock is set before 1970")
}

task tick {
  loop {
    await sleep(20s)
    @minute = read_clock()
  }
}
