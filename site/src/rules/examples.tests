// Small logs for the tests of the rules.
import ./clock { Minute }
import ./delay { Delay, Fault, Minutes }
import ./log { Log }

pub fn delay_at(
  start: Minute,
  minutes: Minutes,
  fault: Fault? = none,
  place: Str = "Mill",
  train: Str = "1",
) -> Delay {
  Delay { start, minutes, fault, place, train }
}

// Each link is a cause and then its effect.
pub fn log_of(delays: [(Str, Delay)], links: [(Str, Str)] = []) -> Log {
  var log = Log()
  for (id, delay) in delays { log.record(id, delay) }
  for (cause, effect) in links { log.link(cause, effect) }
  log
}
