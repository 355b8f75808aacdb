// The time on this device's clock.
import locale
import ./rules/clock { Minute }

pub var minute = read_clock()
pub live today = clock.day_of(@minute)

pub fn read_clock() -> Minute {
  at = Clock.now()
  local = at + (locale.utc_offset(at) else 0s)
  Minute.of(local.ms() / 60_000) else panic("the device's clock is set before 1970")
}

const tick_ms = 20_000

// It keeps in step with the clock, so that a new day is seen as soon as it begins.
task tick {
  loop {
    await sleep(Duration.from_ms(tick_ms - Clock.now().ms() % tick_ms))
    @minute = read_clock()
  }
}
