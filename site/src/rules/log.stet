// The delays, and the links that controllers have accepted between them.
import json { Json }
import ./delay { Delay }

pub type Id = Text
pub type KeptMinutes = Int where 0 <= it <= 1440

pub data Entry {
  key id: Id,
  delay: Delay,
  // The earlier delays that a controller has accepted as its causes. A suggestion isn't stored.
  causes: Set<Id> = Set(),
  // The earlier delays that shouldn't be suggested again.
  dismissed: Set<Id> = Set(),
  // How many of its minutes it would have lost even without those causes. It goes with the last
  // one.
  kept: KeptMinutes = 0,
}

pub Entry is Json

// The minutes that aren't passed back to any cause.
pub fn Entry.own_minutes(self) -> Int {
  claim 0 <= result <= @delay.minutes
  claim if @causes.is_empty() { result == @delay.minutes }
  claim if not @causes.is_empty() {
    result <= @kept and (result == @kept or result == @delay.minutes)
  }

  if @causes.is_empty() { @delay.minutes } else { min(@kept, @delay.minutes) }
}

fn Entry.forget_kept_if_uncaused(edit self) {
  if @causes.is_empty() { @kept = 0 }
}

// What's left of a setting of `kept` minutes, once a delay has these causes.
spec fn kept_with(causes: Set<Id>, kept: KeptMinutes) -> KeptMinutes {
  if causes.is_empty() { 0 } else { kept }
}

pub data Link { cause: Id, effect: Id }

pub type Refusal = missing | not_earlier | before_cause(Delay) | after_effect(Delay)

pub type Log { pub readonly entries: Map<Id, Entry> = Map() }
  claim every id, entry in @entries { entry.id == id }
  // A cause is in the log, and begins before its effect.
  claim every _, entry in @entries {
    every cause in entry.causes { begins_before(@entries, cause, entry.delay.start) }
  }
  // A delay with no cause has no setting that could hold minutes back from its next one.
  claim every _, entry in @entries { not entry.causes.is_empty() or entry.kept == 0 }

fn begins_before(entries: Map<Id, Entry>, id: Id, start: Int) -> Bool {
  entries.get(id) is some(entry) and entry.delay.start < start
}

// Following links from any delay never leads back to it. Each id in the path is a cause of the
// next.
pub proof fn links_never_loop(log: Log, path: [Id]) {
  require path.size >= 2 and log.entries.has(path[0])
  require every i in 1..path.size { log.has_link(path[i - 1], path[i]) }
  claim path[0] != path[path.size - 1]

  prove every i in 1..path.size {
    log.entries[path[0]].delay.start < log.entries[path[i]].delay.start
  }
}

pub fn Log.new() -> Log { Log {} }

// Makes a log of saved entries. Two tabs that save at once, or a hand that edits a file, can leave
// a link whose cause is gone or no longer earlier. Such a link is left out, and so are the kept
// minutes of a delay that has no cause.
pub fn Log.of(saved: [Entry]) -> Log {
  claim every entry in saved { result.entries.has(entry.id) }
  claim every _, entry in result.entries {
    any given in saved { is_mended(entry, given, result.entries) }
  }

  Log { entries: without_broken_links(Map.of(saved, entry => (entry.id, entry))) }
}

fn without_broken_links(given: Map<Id, Entry>) -> Map<Id, Entry> {
  claim every id, _ in result { given.has(id) }
  claim every _, entry in result {
    every cause in entry.causes { begins_before(result, cause, entry.delay.start) }
  }

  claim every id, entry in given {
    result.get(id) is some(mended) and is_mended(mended, entry, result)
  }

  var entries = Map<Id, Entry>()
  for id, entry in given {
    invariant every done, _ in entries { given.has(done) }
    invariant every done, was in given {
      _rest.has(done) or (entries.get(done) is some(mended) and is_mended(mended, was, given))
    }

    entries[id] = entry.mended_for(given)
  }

  entries
}

// The entry as it would be loaded beside these others.
pub fn Entry.mended_for(self, others: Map<Id, Entry>) -> Entry {
  claim is_mended(result, self, others)

  var mended = copy self

  // Nearly every entry is sound, and needs no new set.
  if not @causes.all(cause => begins_before(others, cause, @delay.start)) {
    mended.causes = @causes.filter(cause => begins_before(others, cause, @delay.start))
  }

  mended.forget_kept_if_uncaused()
  mended
}

// Whether `mended` is `entry` with just those causes that exist and begin earlier.
pub spec fn is_mended(mended: Entry, entry: Entry, entries: Map<Id, Entry>) -> Bool {
  mended.id == entry.id
    and mended.delay == entry.delay
    and mended.kept == kept_with(mended.causes, entry.kept)
    and mended.dismissed == entry.dismissed
    and every cause: Id {
      mended.causes.has(cause)
        == (entry.causes.has(cause) and begins_before(entries, cause, entry.delay.start))
    }
}

pub fn Log.has_link(self, cause: Id, effect: Id) -> Bool {
  @entries.get(effect) is some(entry) and entry.causes.has(cause)
}

// The entries in the order that they began.
pub fn Log.timeline(self) -> List<Entry> {
  claim is_permutation(result, @entries.values())
  claim every i in 1..result.size { result[i - 1].delay.start <= result[i].delay.start }

  in_order(@entries.values())
}

pub fn is_in_order(entries: [Entry]) -> Bool {
  every at in 1..entries.size { entries[at - 1].delay.start <= entries[at].delay.start }
}

pub fn in_order(entries: [Entry]) -> List<Entry> { entries.sorted_by(entry => entry.sort_key()) }

// What entries are sorted by. The id settles a tie, so that the order doesn't depend on how they
// were loaded.
pub fn Entry.sort_key(self) -> (Int, Id) { (@delay.start, @id) }

// Adds a delay, or corrects the one that has this id. A correction is refused if it would move the
// delay past one that it's linked to.
pub fn Log.record(edit self, id: Id, delay: Delay) {
  claim if fails { identical(self, old self) } else { @entries.get(id)?.delay == delay }
  claim if not (old @entries).has(id) { succeeds and @entries.get(id) == Entry { id, delay } }
  claim fails == any other, it in old @entries {
    ((old self).has_link(other, id) and it.delay.start >= delay.start)
      or ((old self).has_link(id, other) and it.delay.start <= delay.start)
  }

  claim differs_only_at(old self, self, id)
  claim if succeeds and (old @entries).get(id) is some(was) {
    @entries.get(id) == Entry { ..was, delay }
  }

  claim every a: Id {
    every b: Id { @has_link(a, b) == (old self).has_link(a, b) }
  }

  entry = copy @entries.get(id) else {
    @entries[id] = Entry { id, delay }
    return
  }

  for cause in entry.causes {
    earlier = @entries[cause].delay
    if earlier.start >= delay.start { fail Refusal.before_cause(earlier) }
  }

  for _, later in @entries {
    if later.causes.has(id) and later.delay.start <= delay.start {
      fail Refusal.after_effect(later.delay)
    }
  }

  @entries[id].delay = delay
}

// Adds each of these as a new delay. Their ids begin with `batch`, and sort in the order given.
pub fn Log.add_all(edit self, delays: [Delay], batch: Str) {
  claim every id, entry in old @entries { @entries.get(id) == entry }
  claim every id, entry in @entries {
    (old @entries).has(id)
      or (delays.has(entry.delay) and entry == Entry { id, delay: entry.delay })
  }

  claim @entries.size == (old @entries).size + delays.size
  claim every delay in delays {
    any _, entry in @entries { entry.delay == delay }
  }

  claim every a: Id {
    every b: Id { @has_link(a, b) == (old self).has_link(a, b) }
  }

  for at, delay in delays {
    var id = "{batch}-{at.zero_pad(6)}"
    while @entries.has(id) { id.add("x") }
    @entries[id] = Entry { id, delay }
  }
}

// Removes a delay, and the links to and from it.
pub fn Log.remove(edit self, id: Id) {
  claim not @entries.has(id)
  claim every other, entry in old @entries {
    other == id or (@entries.get(other) is some(left) and is_mended(left, entry, @entries))
  }

  claim every other, _ in @entries { (old @entries).has(other) }

  claim every a: Id {
    every b: Id {
      @has_link(a, b) == ((old self).has_link(a, b) and a != id and b != id)
    }
  }

  @entries.swap_remove(id)
  @entries = without_broken_links(@entries)
}

// Removes a delay that was logged twice, and gives its links to the one that stays. A link between
// those two goes, since a delay can't cause itself.
pub fn Log.merge(edit self, duplicate: Id, original: Id) {
  claim succeeds == can_merge(old self, duplicate, original)
  claim if fails { identical(self, old self) }
  claim if succeeds {
    every id: Id {
      @entries.has(id) == ((old @entries).has(id) and id != duplicate)
    }
  }

  claim if succeeds {
    every a: Id {
      every b: Id {
        @has_link(a, b) == is_linked_once_merged(old self, duplicate, original, a, b)
      }
    }
  }

  claim if succeeds {
    @entries[original] == Entry {
      ..(old @entries)[original],
      delay: (old @entries)[original].delay.filled_from((old @entries)[duplicate].delay),
      causes: @entries[original].causes,
      kept: kept_with(@entries[original].causes, (old @entries)[original].kept),
    }
  }

  // Only the duplicate's minutes leave the total.
  claim if succeeds {
    minutes_in(@entries) == minutes_in(old @entries) - (old @entries)[duplicate].delay.minutes
  }

  claim first_causes_take_all(old self, self)

  // No third delay's details change, and none is left with minutes that it used to pass back.
  claim every id, entry in @entries {
    id == original
      or ((old @entries).get(id) is some(was)
        and entry == Entry { ..was, causes: entry.causes }
        and entry.own_minutes() == was.own_minutes())
  }

  if @refusal_to_merge(duplicate, original) is some(refusal) { fail refusal }
  proof merged_links_go_forward(self, duplicate, original)
  removed = @entries.swap_remove(duplicate) else panic("a missing delay is refused")
  spec left = @entries
  for _, edit entry in @entries {
    invariant minutes_in(@entries) == minutes_in(left)
    invariant every id: Id { @entries.has(id) == left.has(id) }
    invariant every id, now in @entries {
      if _rest.has(id) { now == left[id] } else { follows_merge(now, left[id], removed, original) }
    }

    entry.follow_merge(removed, original)
  }

  prove every id, now in @entries {
    id != duplicate
      and (old @entries).get(id) is some(was)
      and follows_merge(now, was, removed, original)
  }

  prove every id, now in @entries {
    now.id == id and now.delay.start == (old @entries)[id].delay.start
  }

  prove every id, now in @entries {
    every a: Id {
      now.causes.has(a) == is_linked_once_merged(old self, duplicate, original, a, id)
    }
  }
}

proof fn merged_links_go_forward(log: Log, duplicate: Id, original: Id) {
  require can_merge(log, duplicate, original)
  claim every b, later in log.entries {
    every a: Id {
      not is_linked_once_merged(log, duplicate, original, a, b)
        or begins_before(log.entries, a, later.delay.start)
    }
  }
}

// Makes this entry's part of a merge, whether it's the one that stays or a third.
fn Entry.follow_merge(edit self, removed: Entry, original: Id) {
  claim follows_merge(self, old self, removed, original)

  if @id == original {
    @delay = @delay.filled_from(removed.delay)
    @causes.add_all(removed.causes)
    @causes.swap_remove(removed.id)
    @causes.swap_remove(original)
    @forget_kept_if_uncaused()
  } else if @causes.has(removed.id) {
    @causes.swap_remove(removed.id)
    @causes.add(original)
  }
}

spec fn follows_merge(now: Entry, was: Entry, removed: Entry, original: Id) -> Bool {
  if was.id == original {
    now == Entry {
      ..was,
      delay: was.delay.filled_from(removed.delay),
      causes: now.causes,
      kept: kept_with(now.causes, was.kept),
    }
      and every id: Id {
        now.causes.has(id)
          == ((was.causes.has(id) or removed.causes.has(id))
            and id != removed.id
            and id != original)
      }
  } else {
    now == Entry { ..was, causes: now.causes }
      and now.causes.is_empty() == was.causes.is_empty()
      and every id: Id {
        now.causes.has(id)
          == ((was.causes.has(id) and id != removed.id)
            or (id == original and was.causes.has(removed.id)))
      }
  }
}

// Like a correction, a merge is refused if a cause would no longer begin before its effect.
pub fn Log.refusal_to_merge(self, duplicate: Id, original: Id) -> Refusal? {
  claim (result is none) == can_merge(self, duplicate, original)

  if duplicate == original or not @entries.has(duplicate) { return :missing }
  start = @entries.get(original)?.delay.start else return :missing
  for cause in @entries[duplicate].causes {
    earlier = @entries[cause].delay
    if cause != original and earlier.start >= start { return :before_cause(earlier) }
  }

  for id, later in @entries {
    if later.causes.has(duplicate) and id != original and later.delay.start <= start {
      return :after_effect(later.delay)
    }
  }

  none
}

spec fn can_merge(log: Log, duplicate: Id, original: Id) -> Bool {
  duplicate != original
    and log.entries.has(duplicate)
    and log.entries.get(original) is some(stays)
    and every id, third in log.entries {
      id == original
        or ((not log.has_link(id, duplicate) or third.delay.start < stays.delay.start)
          and (not log.has_link(duplicate, id) or stays.delay.start < third.delay.start))
    }
}

spec fn is_linked_once_merged(was: Log, duplicate: Id, original: Id, a: Id, b: Id) -> Bool {
  a != duplicate
    and b != duplicate
    and a != b
    and (was.has_link(a, b)
      or (a == original and was.has_link(duplicate, b))
      or (b == original and was.has_link(a, duplicate)))
}

spec fn minutes_in(entries: Map<Id, Entry>) -> Int {
  entries.values().sum(entry => entry.delay.minutes)
}

// Accepts one delay as a cause of another. No other method adds a link, though a merge moves some.
pub fn Log.link(edit self, cause: Id, effect: Id) {
  claim succeeds
    == (old @entries.get(effect) is some(later)
      and begins_before(old @entries, cause, later.delay.start))
  claim if fails { identical(self, old self) }
  claim has_same_minutes(old self, self)
  claim first_causes_take_all(old self, self)
  claim if succeeds {
    every a: Id {
      every b: Id {
        @has_link(a, b) == ((old self).has_link(a, b) or (a, b) == (cause, effect))
      }
    }
  }

  if not @entries.has(cause) or not @entries.has(effect) { fail Refusal.missing }
  if @entries[cause].delay.start >= @entries[effect].delay.start { fail Refusal.not_earlier }
  @entries[effect].causes.add(cause)
}

// If one is refused, those before it have still been made.
pub fn Log.link_all(edit self, links: [Link]) {
  claim succeeds == every it in links {
    old @entries.get(it.effect) is some(later)
      and begins_before(old @entries, it.cause, later.delay.start)
  }

  claim has_same_minutes(old self, self)
  claim first_causes_take_all(old self, self)
  claim if succeeds {
    every cause: Id {
      every effect: Id {
        @has_link(cause, effect)
          == ((old self).has_link(cause, effect) or links.has(Link { cause, effect }))
      }
    }
  }

  for it in links { @link(it.cause, it.effect) }
}

pub fn Log.unlink(edit self, cause: Id, effect: Id) {
  claim has_same_minutes(old self, self)
  claim every a: Id {
    every b: Id {
      @has_link(a, b) == ((old self).has_link(a, b) and (a, b) != (cause, effect))
    }
  }

  if edit @entries.get(effect) is some(entry) {
    entry.causes.swap_remove(cause)
    entry.forget_kept_if_uncaused()
  }
}

// Stops a delay from being suggested as a cause of another.
pub fn Log.dismiss(edit self, cause: Id, effect: Id) {
  claim has_same_minutes(old self, self)
  claim if @entries.get(effect) is some(entry) { entry.dismissed.has(cause) }
  claim every a: Id {
    every b: Id { @has_link(a, b) == (old self).has_link(a, b) }
  }

  if edit @entries.get(effect) is some(entry) { entry.dismissed.add(cause) }
}

// It does nothing to a delay that has no cause, which keeps all its minutes as it is.
pub fn Log.keep(edit self, id: Id, minutes: KeptMinutes) {
  claim differs_only_at(old self, self, id)
  claim @entries.get(id)
    == (old @entries).get(id).map(was => Entry { ..was, kept: kept_with(was.causes, minutes) })
  claim every a: Id {
    every b: Id { @has_link(a, b) == (old self).has_link(a, b) }
  }

  if edit @entries.get(id) is some(entry) and not entry.causes.is_empty() { entry.kept = minutes }
}

spec fn differs_only_at(was: Log, now: Log, id: Id) -> Bool {
  every other: Id {
    other == id or now.entries.get(other) == was.entries.get(other)
  }
}

// Whether two logs have the same delays, which keep the same minutes unless they've no cause left.
spec fn has_same_minutes(was: Log, now: Log) -> Bool {
  every id: Id {
    now.entries.get(id)?.delay == was.entries.get(id)?.delay
      and if now.entries.get(id) is some(entry) {
        entry.kept == kept_with(entry.causes, was.entries[id].kept)
      }
  }
}

// Whether each delay that has gained its first cause passes all its minutes back.
spec fn first_causes_take_all(was: Log, now: Log) -> Bool {
  every id, entry in now.entries {
    entry.causes.is_empty()
      or (was.entries.get(id) is some(before) and not before.causes.is_empty())
      or entry.own_minutes() == 0
  }
}
