// Passes each delay's minutes back through the accepted links, to the delays where they began.
import ./divide { divide, is_fair }
import ./log { Entry, Id, Log }

pub data Share { key id: Id, minutes: Int }

// How many of one delay's minutes belong to each origin. An origin is a delay that has minutes of
// its own. If it has a fault it's an original cause, and otherwise those minutes are unexplained.
pub type Origins = Map<Id, Int>

pub type Ledger { pub readonly log: Log, pub readonly origins: Map<Id, Origins> }
  claim every id, entry in @log.entries {
    @origins.get(id) is some(found) and is_traced(@log, entry, found)
  }

// Every minute has exactly one origin, from which accepted links lead to the delay.
spec fn is_traced(log: Log, entry: Entry, origins: Origins) -> Bool {
  origins.values().sum() == entry.delay.minutes
    and (origins.get(entry.id) else 0) == entry.own_minutes()
    and every origin, minutes in origins { minutes > 0 and is_origin_of(log, origin, entry) }
}

spec fn is_origin_of(log: Log, origin: Id, entry: Entry) -> Bool {
  decreases entry.delay.start
  claim if result {
    log.entries.get(origin) is some(first) and first.delay.start <= entry.delay.start
      or origin == entry.id
  }

  (origin == entry.id and entry.own_minutes() > 0) or any id in entry.causes {
    log.entries.get(id) is some(cause)
      and cause.delay.start < entry.delay.start
      and is_origin_of(log, origin, cause)
  }
}

pub fn Ledger.of(log: Log) -> Ledger {
  claim identical(result.log, log)

  // A cause begins before its effects, so it has been traced by the time that they need it.
  var origins = Map<Id, Origins>()
  for entry in log.timeline() { origins[entry.id] = trace(log, entry, origins) }
  Ledger { log, origins }
}

// What a cause is given goes to the cause's own origins, in the proportions that its minutes did.
fn trace(log: Log, entry: Entry, earlier: Map<Id, Origins>) -> Origins {
  proved require log.entries.get(entry.id) == entry
  proved require every id, found in earlier {
    log.entries.get(id) is some(it) and is_traced(log, it, found)
  }

  claim is_traced(log, entry, result)

  var origins = Origins()
  if entry.own_minutes() > 0 { origins[entry.id] = entry.own_minutes() }
  shares = passed_back(log, entry)
  for at, passed in shares {
    invariant origins.values().sum() == entry.own_minutes() + shares[..at].sum(it => it.minutes)
    invariant (origins.get(entry.id) else 0) == entry.own_minutes()
    invariant every origin, minutes in origins { minutes > 0 and is_origin_of(log, origin, entry) }

    weights = earlier[passed.id]
    prove every id, _ in weights {
      log.entries.get(id) is some(it) and it.delay.start < entry.delay.start
    }

    spread(log, edit origins, passed.minutes, weights)
  }

  origins
}

// Adds minutes to the origins that are in `weights`, in those proportions.
fn spread(log: Log, edit origins: Origins, minutes: Int, weights: Origins) {
  proved require every _, had in origins { had > 0 }
  proved require every id, _ in weights { log.entries.has(id) }
  claim origins.values().sum() == (old origins).values().sum() + minutes
  claim every id, has in origins { has > 0 and (weights.has(id) or (old origins).has(id)) }
  claim every id: Id { weights.has(id) or origins.get(id) == (old origins).get(id) }

  for share in shared_among(log, weights, minutes) {
    if share.minutes > 0 { origins.get_or_insert(share.id, 0) += share.minutes }
  }
}

// The minutes that a delay passes to each of its causes, earliest first. Where causes meet, a
// longer one takes more.
pub fn passed_back(log: Log, entry: Entry) -> List<Share> {
  claim result.sum(share => share.minutes) + entry.own_minutes() == entry.delay.minutes
  claim every share in result { share.minutes >= 0 and entry.causes.has(share.id) }

  if entry.causes.is_empty() { return [] }
  lengths = Map.of(entry.causes.keys(), id => (id, Int(log.entries[id].delay.minutes)))
  shared_among(log, lengths, entry.delay.minutes - entry.own_minutes())
}

// Every step back along a chain divides its minutes here. The shares come earliest first.
fn shared_among(log: Log, weights: Map<Id, Int>, minutes: Int) -> List<Share> {
  proved require every id, _ in weights { log.entries.has(id) }
  claim result.size == weights.size and result.sum(share => share.minutes) == minutes
  claim every share in result { weights.has(share.id) and share.minutes >= 0 }
  claim every id, _ in weights {
    any share in result { share.id == id }
  }

  // A spare minute goes to the share that rounding cost most, or in a tie to the one that began
  // first.
  claim every one in result {
    every other in result {
      is_fair(
        minutes,
        weights.values().sum(),
        (weights[one.id], one.minutes),
        (weights[other.id], other.minutes),
        began_first(log.entries[one.id], log.entries[other.id]),
      )
    }
  }

  ordered = weights
    .map((id, weight) => Share { id, minutes: weight })
    .sorted_by(weight => log.entries[weight.id].sort_key())
  prove ordered.sum(it => it.minutes) == weights.values().sum()
  prove every it in ordered { weights.get(it.id) == it.minutes }
  prove ordered.all_distinct(it => it.id)
  prove every j in 0..ordered.size {
    every i in 0..j {
      began_first(log.entries[ordered[i].id], log.entries[ordered[j].id])
    }
  }

  parts = divide(minutes, ordered.map(weight => weight.minutes))
  List.filled_by(parts.size, i => Share { id: ordered[i].id, minutes: parts[i] })
}

// Within one minute, delays are listed by their ids.
spec fn began_first(one: Entry, other: Entry) -> Bool {
  one.delay.start < other.delay.start
    or (one.delay.start == other.delay.start and one.id < other.id)
}
