// Adds up what each origin cost. A minute counts in the period in which its own delay began, so a
// period's figures add up to just what was logged in it.
import ./delay { Delay }
import ./log { Entry, Id }
import ./period { Period }
import ./trace { Ledger }

// An origin, with all the harm that was traced to it.
pub data Incident {
  key id: Id,
  delay: Delay,
  // The minutes that it began with, even if that was before the period.
  size: Int,
  total: Int = 0,
  own: Int = 0,
  // The later delays that it had a part in.
  reached: Int = 0,
}

pub fn Incident.knock_on(self) -> Int { @total - @own }

pub fn incidents_in(ledger: Ledger, period: Period) -> List<Incident> {
  claim every incident in result {
    incident.total
        == ledger.log.entries.values().sum(entry => traced_to(incident.id, ledger, entry, period))
      and ledger.log.entries.get(incident.id)?.delay == incident.delay
  }

  claim result.sum(it => it.total)
    == ledger.log.entries.values().sum(entry => logged(entry, period))

  var found = Map<Id, Incident>()
  entries = ledger.log.entries.values()
  for at, entry in entries {
    invariant found.values().sum(it => it.total) == entries[..at].sum(it => logged(it, period))

    invariant every id: Id {
      charged(found, id) == entries[..at].sum(it => traced_to(id, ledger, it, period))
    }

    if period.has(entry.delay.start) { charge(edit found, ledger, entry) }
  }

  found.values()
}

spec fn logged(entry: Entry, period: Period) -> Int {
  if period.has(entry.delay.start) { entry.delay.minutes } else { 0 }
}

spec fn traced_to(origin: Id, ledger: Ledger, entry: Entry, period: Period) -> Int {
  if period.has(entry.delay.start) { ledger.origins.get(entry.id)?.get(origin) else 0 } else { 0 }
}

spec fn are_origins(found: Map<Id, Incident>, ledger: Ledger) -> Bool {
  every id, it in found {
    it.id == id and ledger.log.entries.get(id)?.delay == it.delay
  }
}

spec fn charged(found: Map<Id, Incident>, id: Id) -> Int { found.get(id)?.total else 0 }

// Adds each of a delay's minutes to its origin's incident.
fn charge(edit found: Map<Id, Incident>, ledger: Ledger, entry: Entry) {
  proved require ledger.log.entries.get(entry.id) == entry and are_origins(found, ledger)
  claim are_origins(found, ledger)
  claim every id: Id {
    charged(found, id) == charged(old found, id) + (ledger.origins[entry.id].get(id) else 0)
  }

  claim found.values().sum(it => it.total)
    == (old found).values().sum(it => it.total) + entry.delay.minutes

  origins = ledger.origins[entry.id]
  for id, minutes in origins {
    invariant every other: Id {
      charged(found, other)
        == charged(old found, other)
          + (if _rest.has(other) { 0 } else { origins.get(other) else 0 })
    }

    invariant found.values().sum(it => it.total)
      == (old found).values().sum(it => it.total)
        + origins.values().sum()
        - _rest.entry_list().sum(it => it.value)

    origin = ledger.log.entries[id]
    edit incident =
      found.get_or_insert(id, Incident { id, delay: origin.delay, size: origin.own_minutes() })
    incident.total += minutes
    if id == entry.id { incident.own += minutes } else { incident.reached += 1 }
  }
}

// Where the minutes ended up: with a fault directly, with a fault through links, or with none.
pub data Totals { direct: Int = 0, knock_on: Int = 0, unexplained: Int = 0 }

pub fn Totals.all(self) -> Int { @direct + @knock_on + @unexplained }

pub spec fn unexplained_part(incident: Incident) -> Int {
  if incident.delay.fault is none { incident.total } else { 0 }
}

pub fn Totals.of(incidents: [Incident]) -> Totals {
  claim result.direct + result.knock_on + result.unexplained == incidents.sum(it => it.total)
  claim result.unexplained == incidents.sum(unexplained_part)

  var totals = Totals {}
  for incident in incidents {
    if incident.delay.fault is none {
      totals.unexplained += incident.total
    } else {
      totals.direct += incident.own
      totals.knock_on += incident.knock_on()
    }
  }

  totals
}
