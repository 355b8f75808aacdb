import ./examples { Drawn, days, drawn_log }
import ./incidents { incidents_in }

// What the ranking would charge to the chosen origins in a period.
fn charged(ledger: Ledger, period: Period, is_chosen: [Bool]) -> List<Incident> {
  incidents_in(ledger, period).filter(it => is_chosen[it.id.to_int() else panic("a drawn id")])
}

test "each bar of a history is what the ranking would have for just its days" (
  drawn: [Drawn; 6],
  is_chosen: [Bool; 6],
) {
  ledger = Ledger.of(drawn_log(drawn))
  for (first, last) in [(0, 0), (0, 1), (0, 2), (1, 1)] {
    period = days(first, last)
    for days_each in [1, 2] {
      bars = history_of(charged(ledger, period, is_chosen), ledger, period, days_each)
      expect bars.size == period.days().ceil_div(days_each)
      for i, bar in bars {
        from = first + i * days_each
        run = days(from, min(last, from + days_each - 1))
        expect bar.minutes == charged(ledger, run, is_chosen).sum(it => it.total)
      }
    }
  }
}
