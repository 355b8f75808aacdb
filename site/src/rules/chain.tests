import ./examples { two_days }

test "a chain has the other causes of a delay's effects, and nothing that isn't linked" {
  log = two_days()
  chain = Chain.around(log, log.entries["mystery"])
  expect chain.entries.map(entry => entry.id) == ["door", "mystery", "held"]
  expect chain.wires() == [Wire { cause: 0, effect: 2 }, Wire { cause: 1, effect: 2 }]
  expect chain.ticks() == [480, 485, 490, 495]
  expect chain.wake_of(Ledger.of(log), "mystery") == Wake { minutes: 6, delays: 1 }
}

test "a chain of any length has only a few ticks" (span: u32) { expect span / step_for(span) <= 5 }
