// Passes each delay's minutes back through the accepted links, to the delays where they began.
import ./log { Entry, Id, Log }
import ./shares { Share, began_first, share_of, shared_among }

// How many of one delay's minutes belong to each origin. An origin is a delay that has minutes of
// its own. If it has a fault it's an original cause, and otherwise those minutes are unexplained.
pub type Origins = Map<Id, Int>

pub type Ledger { pub readonly log: Log, pub readonly origins: Map<Id, Origins> }
  claim every id, entry in @log.entries {
    @origins.get(id) is some(found) and is_traced(@log, entry, found)
  }
  claim every id, entry in @log.entries {
    @origins.get(id) is some(found) and is_shared(@log, @origins, entry, found)
  }

// Every minute has exactly one origin, from which accepted links lead to the delay.
spec fn is_traced(log: Log, entry: Entry, origins: Origins) -> Bool {
  origins.values().sum() == entry.delay.minutes
    and (origins.get(entry.id) else 0) == entry.own_minutes()
    and every origin, minutes in origins { minutes > 0 and is_origin_of(log, origin, entry) }
}

spec fn is_origin_of(log: Log, origin: Id, entry: Entry) -> Bool {
  decreases entry.delay.start
  claim if result {
    log.entries.get(origin) is some(first) and first.delay.start <= entry.delay.start
      or origin == entry.id
  }

  (origin == entry.id and entry.own_minutes() > 0) or any id in entry.causes {
    log.entries.get(id) is some(cause)
      and cause.delay.start < entry.delay.start
      and is_origin_of(log, origin, cause)
  }
}

// Each origin has just its share: what the delay keeps if it's the delay itself, and what comes to
// it by way of each cause. As causes begin earlier, that leaves only one possible ledger.
spec fn is_shared(log: Log, traced: Map<Id, Origins>, entry: Entry, origins: Origins) -> Bool {
  every origin: Id {
    (origins.get(origin) else 0)
      == kept_by(entry, origin)
        + entry.causes.keys().sum(cause => by_way_of(log, traced, entry, cause, origin))
  }
}

spec fn kept_by(entry: Entry, origin: Id) -> Int {
  if origin == entry.id { entry.own_minutes() } else { 0 }
}

spec fn by_way_of(log: Log, traced: Map<Id, Origins>, entry: Entry, cause: Id, origin: Id) -> Int {
  origins = traced.get(cause) else return 0
  passed_on(log, passed_to(log, entry, cause), origins, origin)
}

// Causes divide the minutes that a delay doesn't keep, in proportion to their own lengths.
spec fn passed_to(log: Log, entry: Entry, cause: Id) -> Int {
  lengths = entry.causes.keys().map(id => length_of(log, id))
  share_of(log, entry.delay.minutes - entry.own_minutes(), lengths, length_of(log, cause))
}

spec fn length_of(log: Log, id: Id) -> Share {
  Share { id, minutes: log.entries.get(id)?.delay.minutes else 0 }
}

// What a cause gets goes on to its origins, in the proportions that its own minutes did.
spec fn passed_on(log: Log, minutes: Int, origins: Origins, origin: Id) -> Int {
  had = origins.get(origin) else return 0
  weights = origins.entry_list().map(it => Share { id: it.key, minutes: it.value })
  share_of(log, minutes, weights, Share { id: origin, minutes: had })
}

pub fn Ledger.of(log: Log) -> Ledger {
  claim identical(result.log, log)

  // A cause begins before its effects, so it has been traced by the time that they need it.
  var origins = Map<Id, Origins>()
  timeline = log.timeline()
  prove timeline.all_distinct(it => it.id)
  for at, entry in timeline {
    invariant every id, _ in origins {
      any it in timeline[..at] { it.id == id }
    }

    invariant every it in timeline[..at] { origins.has(it.id) }
    invariant every id, found in origins {
      log.entries.get(id) is some(it) and is_traced(log, it, found)
    }

    invariant every id, _ in origins {
      every cause in log.entries[id].causes { origins.has(cause) }
    }

    invariant every id, found in origins { is_shared(log, origins, log.entries[id], found) }

    spec earlier = origins
    prove not origins.has(entry.id)
    prove identical(log.entries[entry.id], entry)
    origins[entry.id] = trace(log, entry, origins)
    prove every id, found in origins { is_shared(log, origins, log.entries[id], found) } by {
      stays_shared(log, earlier, origins, log.entries[id], found)
    }
  }

  Ledger { log, origins }
}

// Tracing a later delay changes nothing for one whose causes have been traced.
proof fn stays_shared(
  log: Log,
  earlier: Map<Id, Origins>,
  later: Map<Id, Origins>,
  entry: Entry,
  origins: Origins,
) {
  require is_shared(log, earlier, entry, origins)
  require every cause in entry.causes { identical(later.get(cause), earlier.get(cause)) }
  claim is_shared(log, later, entry, origins)
}

fn trace(log: Log, entry: Entry, earlier: Map<Id, Origins>) -> Origins {
  proved require log.entries.get(entry.id) == entry
  proved require every id, found in earlier {
    log.entries.get(id) is some(it) and is_traced(log, it, found)
  }

  claim is_traced(log, entry, result)
  claim is_shared(log, earlier, entry, result)
  claim every cause in entry.causes { earlier.has(cause) }

  var origins = Origins()
  if entry.own_minutes() > 0 { origins[entry.id] = entry.own_minutes() }
  shares = passed_back(log, entry)
  for at, passed in shares {
    invariant origins.values().sum() == entry.own_minutes() + shares[..at].sum(it => it.minutes)
    invariant (origins.get(entry.id) else 0) == entry.own_minutes()
    invariant every origin, minutes in origins { minutes > 0 and is_origin_of(log, origin, entry) }
    invariant every it in shares[..at] { earlier.has(it.id) }
    invariant every origin: Id {
      (origins.get(origin) else 0)
        == kept_by(entry, origin)
          + shares[..at].sum(it => by_way_of(log, earlier, entry, it.id, origin))
    }

    weights = earlier[passed.id]
    proof origins_carry_over(log, entry, passed.id, weights)
    spread(log, edit origins, passed.minutes, weights)
  }

  prove every origin: Id {
    shares.sum(it => by_way_of(log, earlier, entry, it.id, origin))
      == entry.causes.keys().sum(cause => by_way_of(log, earlier, entry, cause, origin))
  } by {
    permutation_sum(
      shares.map(it => it.id),
      entry.causes.keys(),
      cause => by_way_of(log, earlier, entry, cause, origin),
    )
  }

  origins
}

// A cause's origins are its effect's too, and none of them is the effect itself.
proof fn origins_carry_over(log: Log, effect: Entry, cause: Id, origins: Origins) {
  require log.entries.get(effect.id) == effect and effect.causes.has(cause)
  require log.entries.get(cause) is some(it) and is_traced(log, it, origins)
  claim not origins.has(effect.id)
  claim every id, _ in origins { log.entries.has(id) and is_origin_of(log, id, effect) }
}

// Adds minutes to the origins that are in `weights`, in those proportions.
fn spread(log: Log, edit origins: Origins, minutes: Int, weights: Origins) {
  proved require every _, had in origins { had > 0 }
  proved require every id, weight in weights { log.entries.has(id) and weight > 0 }
  claim origins.values().sum() == (old origins).values().sum() + minutes
  claim every id, has in origins { has > 0 and (weights.has(id) or (old origins).has(id)) }
  claim every id: Id { weights.has(id) or origins.get(id) == (old origins).get(id) }
  claim every id: Id {
    (origins.get(id) else 0)
      == ((old origins).get(id) else 0) + passed_on(log, minutes, weights, id)
  }

  listed = weights.map((id, weight) => Share { id, minutes: weight })
  shares = shared_among(log, listed, minutes)
  prove shares.all_distinct(it => it.id)
  prove every it in shares {
    weights.has(it.id) and it.minutes == passed_on(log, minutes, weights, it.id)
  }

  prove every id, _ in weights {
    any it in shares { it.id == id }
  }

  for at, share in shares {
    invariant every id: Id {
      (origins.get(id) else 0)
        == ((old origins).get(id) else 0)
          + if shares[..at].any(it => it.id == id) {
            passed_on(log, minutes, weights, id)
          } else {
            0
          }
    }

    if share.minutes > 0 { origins.get_or_insert(share.id, 0) += share.minutes }
  }
}

// The minutes that a delay passes to each of its causes, earliest first. Where causes meet, a
// longer one takes more.
pub fn passed_back(log: Log, entry: Entry) -> List<Share> {
  claim result.sum(share => share.minutes) + entry.own_minutes() == entry.delay.minutes
  claim every share in result { share.minutes >= 0 and entry.causes.has(share.id) }
  claim is_permutation(result.map(share => share.id), entry.causes.keys())
  claim every share in result { share.minutes == passed_to(log, entry, share.id) }
  claim every j in 0..result.size {
    every i in 0..j { began_first(log, result[i].id, result[j].id) }
  }

  if entry.causes.is_empty() { return [] }
  lengths = entry.causes.keys().map(id => Share { id, minutes: log.entries[id].delay.minutes })
  prove lengths == entry.causes.keys().map(id => length_of(log, id))
  prove lengths.map(it => it.id) == entry.causes.keys()
  shared_among(log, lengths, entry.delay.minutes - entry.own_minutes())
}
