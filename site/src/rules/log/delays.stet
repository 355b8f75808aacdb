// Logs, corrects and deletes delays.
part of log

// Adds a delay, or corrects the one that has this id. A correction is refused if it would move the
// delay past one that it's linked to.
pub fn Log.record(edit self, id: Id, delay: Delay) {
  claim if fails { identical(self, old self) } else { @entries.get(id)?.delay == delay }
  claim if not (old @entries).has(id) { succeeds and @entries.get(id) == Entry { id, delay } }
  claim fails == any other, it in old @entries {
    ((old self).has_link(other, id) and it.delay.start >= delay.start)
      or ((old self).has_link(id, other) and it.delay.start <= delay.start)
  }

  claim differs_only_at(old self, self, id)
  claim if succeeds and (old @entries).get(id) is some(was) {
    @entries.get(id) == Entry { ..was, delay }
  }

  claim has_same_links(old self, self)

  entry = copy @entries.get(id) else {
    @entries[id] = Entry { id, delay }
    return
  }

  for cause in entry.causes {
    earlier = @entries[cause].delay
    if earlier.start >= delay.start { fail Refusal.before_cause(earlier) }
  }

  for _, later in @entries {
    if later.causes.has(id) and later.delay.start <= delay.start {
      fail Refusal.after_effect(later.delay)
    }
  }

  @entries[id].delay = delay
}

// Adds each of these as a new delay. Their ids begin with `batch`, and sort in the order given.
pub fn Log.add_all(edit self, delays: [Delay], batch: Str) {
  claim every id, entry in old @entries { @entries.get(id) == entry }
  claim every id, entry in @entries {
    (old @entries).has(id)
      or (delays.has(entry.delay) and entry == Entry { id, delay: entry.delay })
  }

  claim @entries.size == (old @entries).size + delays.size
  claim every delay in delays {
    any _, entry in @entries { entry.delay == delay }
  }

  claim has_same_links(old self, self)

  for at, delay in delays {
    var id = "{batch}-{at.zero_pad(6)}"
    while @entries.has(id) { id.add("x") }
    @entries[id] = Entry { id, delay }
  }
}

// Removes a delay, and the links to and from it. An effect that has no cause left loses its setting
// for kept minutes.
pub fn Log.remove(edit self, id: Id) {
  claim not @entries.has(id)
  claim every other, entry in old @entries {
    other == id or (@entries.get(other) is some(left) and is_mended(left, entry, @entries))
  }

  claim every other, _ in @entries { (old @entries).has(other) }

  claim every a: Id {
    every b: Id {
      @has_link(a, b) == ((old self).has_link(a, b) and a != id and b != id)
    }
  }

  @entries.swap_remove(id)
  @entries = all_mended(@entries)
}
