// A controller's answers about a delay's causes: links, dismissals and the minutes that it keeps.
part of log

// Accepts one delay as a cause of another. No other method adds a link, though a merge moves some.
pub fn Log.link(edit self, cause: Id, effect: Id) {
  claim succeeds
    == (old @entries.get(effect) is some(later)
      and begins_before(old @entries, cause, later.delay.start))
  claim if fails { identical(self, old self) }
  claim has_same_minutes(old self, self)
  claim first_causes_take_all(old self, self)
  claim if succeeds {
    every a: Id {
      every b: Id {
        @has_link(a, b) == ((old self).has_link(a, b) or (a, b) == (cause, effect))
      }
    }
  }

  if not @entries.has(cause) or not @entries.has(effect) { fail Refusal.missing }
  if @entries[cause].delay.start >= @entries[effect].delay.start { fail Refusal.not_earlier }
  @entries[effect].causes.add(cause)
}

// If one is refused, those before it have still been made.
pub fn Log.link_all(edit self, links: [Link]) {
  claim succeeds == every it in links {
    old @entries.get(it.effect) is some(later)
      and begins_before(old @entries, it.cause, later.delay.start)
  }

  claim has_same_minutes(old self, self)
  claim first_causes_take_all(old self, self)
  claim if succeeds {
    every cause: Id {
      every effect: Id {
        @has_link(cause, effect)
          == ((old self).has_link(cause, effect) or links.has(Link { cause, effect }))
      }
    }
  }

  for it in links { @link(it.cause, it.effect) }
}

pub fn Log.unlink(edit self, cause: Id, effect: Id) {
  claim has_same_minutes(old self, self)
  claim every a: Id {
    every b: Id {
      @has_link(a, b) == ((old self).has_link(a, b) and (a, b) != (cause, effect))
    }
  }

  if edit @entries.get(effect) is some(entry) {
    entry.causes.swap_remove(cause)
    entry.forget_kept_if_uncaused()
  }
}

// Stops a delay from being suggested as a cause of another.
pub fn Log.dismiss(edit self, cause: Id, effect: Id) {
  claim has_same_minutes(old self, self)
  claim if @entries.get(effect) is some(entry) { entry.dismissed.has(cause) }
  claim has_same_links(old self, self)

  if edit @entries.get(effect) is some(entry) { entry.dismissed.add(cause) }
}

// It does nothing to a delay that has no cause, which keeps all its minutes as it is.
pub fn Log.keep(edit self, id: Id, minutes: KeptMinutes) {
  claim differs_only_at(old self, self, id)
  claim @entries.get(id)
    == (old @entries).get(id).map(was => Entry { ..was, kept: kept_with(was.causes, minutes) })
  claim has_same_links(old self, self)

  if edit @entries.get(id) is some(entry) and not entry.causes.is_empty() { entry.kept = minutes }
}

// Whether two logs have the same delays, which keep the same minutes unless they've no cause left.
spec fn has_same_minutes(was: Log, now: Log) -> Bool {
  every id: Id {
    now.entries.get(id)?.delay == was.entries.get(id)?.delay
      and if now.entries.get(id) is some(entry) {
        entry.kept == kept_with(entry.causes, was.entries[id].kept)
      }
  }
}
