// Finds the delays that may be the same one, logged twice.
import ./log { Entry }
import ./names { key_of }

pub const most_minutes_apart = 30

// The nearest in time comes first, and in a tie, the earlier.
pub fn possible_originals(duplicate: Entry, entries: [Entry]) -> List<Entry> {
  claim is_permutation(result, entries.filter(it => could_stay(it, duplicate)))
  claim every at in 1..result.size { is_as_near(result[at - 1], result[at], duplicate) }

  start = duplicate.delay.start
  train = key_of(duplicate.delay.train)
  var found = entries.filter(it => {
    (it.delay.start - start).abs() <= most_minutes_apart
      and it.id != duplicate.id
      and key_of(it.delay.train) == train
  })

  found.sort_by(it => ((it.delay.start - start).abs(), it.delay.start))
  found
}

spec fn could_stay(other: Entry, duplicate: Entry) -> Bool {
  other.id != duplicate.id
    and key_of(other.delay.train) == key_of(duplicate.delay.train)
    and duplicate.delay.start - 30 <= other.delay.start <= duplicate.delay.start + 30
}

spec fn is_as_near(first: Entry, second: Entry, duplicate: Entry) -> Bool {
  near = (first.delay.start - duplicate.delay.start).abs()
  far = (second.delay.start - duplicate.delay.start).abs()
  near < far or (near == far and first.delay.start <= second.delay.start)
}
