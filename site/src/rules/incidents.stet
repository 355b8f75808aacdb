// Adds up what each origin cost. A minute counts in the period in which its own delay began, so a
// period's figures add up to just what was logged in it.
import ./delay { Delay }
import ./log { Entry, Id }
import ./period { Period }
import ./trace { Ledger }

// An origin, with all the harm that was traced to it.
pub data Incident {
  key id: Id,
  delay: Delay,
  // The minutes that it began with, even if that was before the period.
  size: Int,
  total: Int = 0,
  own: Int = 0,
  // The later delays that it had a part in.
  reached: Int = 0,
}

pub fn Incident.knock_on(self) -> Int { @total - @own }

pub fn incidents_in(ledger: Ledger, period: Period) -> List<Incident> {
  claim every incident in result {
    incident.total
        == ledger.log.entries.values().sum(entry => traced_to(incident.id, ledger, entry, period))
      and ledger.log.entries.get(incident.id)?.delay == incident.delay
  }

  claim result.sum(it => it.total)
    == ledger.log.entries.values().sum(entry => logged(entry, period))

  // Each origin that cost a minute is listed once, and no other is.
  claim result.all_distinct(it => it.id) and every it in result { it.total > 0 }
  claim every it in result {
    ledger.log.entries.get(it.id) is some(origin)
      and it.size == origin.own_minutes()
      and it.own == kept(origin, period)
      and it.reached
        == ledger.log.entries.values().count(entry => reaches(it.id, ledger, entry, period))
  }

  // The direct minutes are just those that the period's faulty delays kept for themselves.
  claim result.sum(direct_part)
    == ledger.log.entries.values().sum(entry => kept_by_fault(entry, period))

  var found = Map<Id, Incident>()
  entries = ledger.log.entries.values()
  for at, entry in entries {
    invariant found.values().sum(it => it.total) == entries[..at].sum(it => logged(it, period))

    invariant every id: Id {
      charged(found, id) == entries[..at].sum(it => traced_to(id, ledger, it, period))
    }

    invariant found.values().sum(direct_part) == entries[..at].sum(it => kept_by_fault(it, period))
    invariant every id: Id {
      (found.get(id)?.reached else 0) == entries[..at].count(it => reaches(id, ledger, it, period))
    }

    invariant every i, it in entries {
      (found.get(it.id)?.own else 0) == if i < at { kept(it, period) } else { 0 }
    }

    if period.has(entry.delay.start) { charge(edit found, ledger, entry) }
  }

  found.values()
}

spec fn logged(entry: Entry, period: Period) -> Int {
  if period.has(entry.delay.start) { entry.delay.minutes } else { 0 }
}

spec fn kept(entry: Entry, period: Period) -> Int {
  if period.has(entry.delay.start) { entry.own_minutes() } else { 0 }
}

spec fn kept_by_fault(entry: Entry, period: Period) -> Int {
  if entry.delay.fault is none { 0 } else { kept(entry, period) }
}

spec fn reaches(origin: Id, ledger: Ledger, entry: Entry, period: Period) -> Bool {
  entry.id != origin and traced_to(origin, ledger, entry, period) > 0
}

spec fn traced_to(origin: Id, ledger: Ledger, entry: Entry, period: Period) -> Int {
  if period.has(entry.delay.start) { ledger.origins.get(entry.id)?.get(origin) else 0 } else { 0 }
}

spec fn are_origins(found: Map<Id, Incident>, ledger: Ledger) -> Bool {
  every id, it in found {
    it.id == id
      and it.total > 0
      and ledger.log.entries.get(id) is some(origin)
      and origin.delay == it.delay
      and origin.own_minutes() == it.size
  }
}

spec fn charged(found: Map<Id, Incident>, id: Id) -> Int { found.get(id)?.total else 0 }

// Adds each of a delay's minutes to its origin's incident.
fn charge(edit found: Map<Id, Incident>, ledger: Ledger, entry: Entry) {
  proved require ledger.log.entries.get(entry.id) == entry and are_origins(found, ledger)
  claim are_origins(found, ledger)
  claim every id: Id {
    charged(found, id) == charged(old found, id) + (ledger.origins[entry.id].get(id) else 0)
  }

  claim found.values().sum(it => it.total)
    == (old found).values().sum(it => it.total) + entry.delay.minutes

  claim every id: Id {
    (found.get(id)?.own else 0)
      == ((old found).get(id)?.own else 0) + if id == entry.id { entry.own_minutes() } else { 0 }
  }

  claim every id: Id {
    (found.get(id)?.reached else 0)
      == ((old found).get(id)?.reached else 0)
        + Int(id != entry.id and ledger.origins[entry.id].has(id))
  }

  claim found.values().sum(direct_part)
    == (old found).values().sum(direct_part)
      + if entry.delay.fault is none { 0 } else { entry.own_minutes() }

  origins = ledger.origins[entry.id]
  for id, minutes in origins {
    invariant are_origins(found, ledger)
    invariant every other: Id {
      (found.get(other)?.own else 0)
        == ((old found).get(other)?.own else 0)
          + if other == entry.id and not _rest.has(other) { entry.own_minutes() } else { 0 }
    }

    invariant every other: Id {
      (found.get(other)?.reached else 0)
        == ((old found).get(other)?.reached else 0)
          + Int(other != entry.id and origins.has(other) and not _rest.has(other))
    }

    invariant found.values().sum(direct_part)
      == (old found).values().sum(direct_part)
        + if entry.delay.fault is none or _rest.has(entry.id) { 0 } else { entry.own_minutes() }

    invariant every other: Id {
      charged(found, other)
        == charged(old found, other)
          + (if _rest.has(other) { 0 } else { origins.get(other) else 0 })
    }

    invariant found.values().sum(it => it.total)
      == (old found).values().sum(it => it.total)
        + origins.values().sum()
        - _rest.entry_list().sum(it => it.value)

    origin = ledger.log.entries[id]
    prove if id == entry.id {
      minutes == entry.own_minutes() and origin.delay == entry.delay
    }

    prove if found.get(id) is some(it) { it.delay == origin.delay }
    spec direct_before = found.values().sum(direct_part)
    edit incident =
      found.get_or_insert(id, Incident { id, delay: origin.delay, size: origin.own_minutes() })
    incident.total += minutes
    if id == entry.id { incident.own += minutes } else { incident.reached += 1 }
    prove found.values().sum(direct_part)
      == direct_before + if id == entry.id and origin.delay.fault is not none { minutes } else { 0 }
  }
}

// Where the minutes ended up: with a fault directly, with a fault through links, or with none.
pub data Totals { direct: Int = 0, knock_on: Int = 0, unexplained: Int = 0 }

pub fn Totals.all(self) -> Int { @direct + @knock_on + @unexplained }

spec fn direct_part(incident: Incident) -> Int {
  if incident.delay.fault is none { 0 } else { incident.own }
}

pub spec fn unexplained_part(incident: Incident) -> Int {
  if incident.delay.fault is none { incident.total } else { 0 }
}

pub fn Totals.of(incidents: [Incident]) -> Totals {
  claim result.direct + result.knock_on + result.unexplained == incidents.sum(it => it.total)
  claim result.direct == incidents.sum(direct_part)
  claim result.unexplained == incidents.sum(unexplained_part)

  var totals = Totals {}
  for incident in incidents {
    if incident.delay.fault is none {
      totals.unexplained += incident.total
    } else {
      totals.direct += incident.own
      totals.knock_on += incident.knock_on()
    }
  }

  totals
}
