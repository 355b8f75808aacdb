// Merges a delay that was logged twice into the one that stays.
part of log

// Removes a delay that was logged twice, and gives its links to the one that stays. A link between
// those two goes, since a delay can't cause itself.
pub fn Log.merge(edit self, duplicate: Id, original: Id) {
  claim succeeds == can_merge(old self, duplicate, original)
  claim if fails { identical(self, old self) }
  claim if succeeds {
    every id: Id {
      @entries.has(id) == ((old @entries).has(id) and id != duplicate)
    }
  }

  claim if succeeds {
    every a: Id {
      every b: Id {
        @has_link(a, b) == is_linked_once_merged(old self, duplicate, original, a, b)
      }
    }
  }

  claim if succeeds {
    @entries[original] == Entry {
      ..(old @entries)[original],
      delay: (old @entries)[original].delay.filled_from((old @entries)[duplicate].delay),
      causes: @entries[original].causes,
      kept: kept_with(@entries[original].causes, (old @entries)[original].kept),
    }
  }

  // Only the duplicate's minutes leave the total.
  claim if succeeds {
    minutes_in(@entries) == minutes_in(old @entries) - (old @entries)[duplicate].delay.minutes
  }

  claim first_causes_take_all(old self, self)

  // No third delay's details change, and none is left with minutes that it used to pass back.
  claim every id, entry in @entries {
    id == original
      or ((old @entries).get(id) is some(was)
        and entry == Entry { ..was, causes: entry.causes }
        and entry.own_minutes() == was.own_minutes())
  }

  if @refusal_to_merge(duplicate, original) is some(refusal) { fail refusal }
  proof merged_links_go_forward(self, duplicate, original)
  removed = @entries.swap_remove(duplicate) else panic("a missing delay is refused")
  spec left = @entries
  for _, edit entry in @entries {
    invariant minutes_in(@entries) == minutes_in(left)
    invariant every id: Id { @entries.has(id) == left.has(id) }
    invariant every id, now in @entries {
      if _rest.has(id) { now == left[id] } else { follows_merge(now, left[id], removed, original) }
    }

    entry.follow_merge(removed, original)
  }

  prove every id, now in @entries {
    id != duplicate
      and (old @entries).get(id) is some(was)
      and follows_merge(now, was, removed, original)
  }

  prove every id, now in @entries {
    now.id == id and now.delay.start == (old @entries)[id].delay.start
  }

  prove every id, now in @entries {
    every a: Id {
      now.causes.has(a) == is_linked_once_merged(old self, duplicate, original, a, id)
    }
  }
}

proof fn merged_links_go_forward(log: Log, duplicate: Id, original: Id) {
  require can_merge(log, duplicate, original)
  claim every b, later in log.entries {
    every a: Id {
      not is_linked_once_merged(log, duplicate, original, a, b)
        or begins_before(log.entries, a, later.delay.start)
    }
  }
}

// Makes this entry's part of a merge, whether it's the one that stays or a third.
fn Entry.follow_merge(edit self, removed: Entry, original: Id) {
  claim follows_merge(self, old self, removed, original)

  if @id == original {
    @delay = @delay.filled_from(removed.delay)
    @causes.add_all(removed.causes)
    @causes.swap_remove(removed.id)
    @causes.swap_remove(original)
    @forget_kept_if_uncaused()
  } else if @causes.has(removed.id) {
    @causes.swap_remove(removed.id)
    @causes.add(original)
  }
}

spec fn follows_merge(now: Entry, was: Entry, removed: Entry, original: Id) -> Bool {
  if was.id == original {
    now == Entry {
      ..was,
      delay: was.delay.filled_from(removed.delay),
      causes: now.causes,
      kept: kept_with(now.causes, was.kept),
    }
      and every id: Id {
        now.causes.has(id)
          == ((was.causes.has(id) or removed.causes.has(id))
            and id != removed.id
            and id != original)
      }
  } else {
    now == Entry { ..was, causes: now.causes }
      and now.causes.is_empty() == was.causes.is_empty()
      and every id: Id {
        now.causes.has(id)
          == ((was.causes.has(id) and id != removed.id)
            or (id == original and was.causes.has(removed.id)))
      }
  }
}

// Like a correction, a merge is refused if a cause would no longer begin before its effect.
pub fn Log.refusal_to_merge(self, duplicate: Id, original: Id) -> Refusal? {
  claim (result is none) == can_merge(self, duplicate, original)

  if duplicate == original or not @entries.has(duplicate) { return :missing }
  start = @entries.get(original)?.delay.start else return :missing
  for cause in @entries[duplicate].causes {
    earlier = @entries[cause].delay
    if cause != original and earlier.start >= start { return :before_cause(earlier) }
  }

  for id, later in @entries {
    if later.causes.has(duplicate) and id != original and later.delay.start <= start {
      return :after_effect(later.delay)
    }
  }

  none
}

spec fn can_merge(log: Log, duplicate: Id, original: Id) -> Bool {
  duplicate != original
    and log.entries.has(duplicate)
    and log.entries.get(original) is some(stays)
    and every id, third in log.entries {
      id == original
        or ((not log.has_link(id, duplicate) or third.delay.start < stays.delay.start)
          and (not log.has_link(duplicate, id) or stays.delay.start < third.delay.start))
    }
}

spec fn is_linked_once_merged(was: Log, duplicate: Id, original: Id, a: Id, b: Id) -> Bool {
  a != duplicate
    and b != duplicate
    and a != b
    and (was.has_link(a, b)
      or (a == original and was.has_link(duplicate, b))
      or (b == original and was.has_link(a, duplicate)))
}

spec fn minutes_in(entries: Map<Id, Entry>) -> Int {
  entries.values().sum(entry => entry.delay.minutes)
}
