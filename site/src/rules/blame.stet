// One delay's minutes, origin by origin, as the page shows them.
import ./delay { Fault }
import ./log { Entry, in_order }
import ./shares { began_first }
import ./trace { Ledger }

pub data Portion { origin: Entry, minutes: Int, is_own: Bool }

// The earliest origin comes first, so any minutes of the delay's own come last.
pub fn portions_of(ledger: Ledger, entry: Entry) -> List<Portion> {
  claim if ledger.origins.get(entry.id) is some(found) {
    result.size == found.size and every it in result {
      found.get(it.origin.id) == it.minutes
        and ledger.log.entries.get(it.origin.id) == it.origin
        and it.is_own == (it.origin.id == entry.id)
    }
  }

  // They're listed in the order that settles a tie, and so none is listed twice.
  claim every j in 0..result.size {
    every i in 0..j {
      began_first(ledger.log, result[i].origin.id, result[j].origin.id)
    }
  }

  origins = ledger.origins.get(entry.id) else return []
  in_order(origins.map((id, _) => ledger.log.entries[id])).map(origin => {
    Portion { origin, minutes: origins[origin.id], is_own: origin.id == entry.id }
  })
}

pub fn blame_label(fault: Fault?) -> Str { fault?.label else "Unexplained" }

pub table Standing | label: Str {
  original         | "Original fault"
  knock_on         | "Knock-on"
  unexplained      | "Unexplained"
}

// A delay that keeps any minutes of its own is an origin, even if it passes the rest back.
pub fn standing_of(entry: Entry) -> Standing {
  if entry.own_minutes() == 0 { return :knock_on }
  if entry.delay.fault is none { :unexplained } else { :original }
}
