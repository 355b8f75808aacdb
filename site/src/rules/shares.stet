// One division of minutes among delays, such as a delay's causes or a cause's origins.
import ./divide { divide, is_fair }
import ./log { Entry, Id, Log }

pub data Share { key id: Id, minutes: Int }

// What README.md's rules give to one of the weights: its exact share rounded down, and a spare
// minute if there's one left when its turn comes.
pub spec fn share_of(log: Log, minutes: Int, weights: [Share], one: Share) -> Int {
  whole = weights.sum(it => it.minutes)
  spare = minutes - weights.sum(it => rounded_down(minutes, whole, it))
  turn = weights.count(other => comes_first(log, minutes, whole, other, one))
  rounded_down(minutes, whole, one) + if turn < spare { 1 } else { 0 }
}

spec fn rounded_down(minutes: Int, whole: Int, weight: Share) -> Int {
  if whole > 0 { minutes * weight.minutes / whole } else { 0 }
}

spec fn lost_by_rounding(minutes: Int, whole: Int, weight: Share) -> Int {
  minutes * weight.minutes - rounded_down(minutes, whole, weight) * whole
}

// A spare minute goes to the share that rounding cost most, or in a tie to the one that began
// first.
spec fn comes_first(log: Log, minutes: Int, whole: Int, one: Share, other: Share) -> Bool {
  (ours, theirs) = (lost_by_rounding(minutes, whole, one), lost_by_rounding(minutes, whole, other))
  ours > theirs or (ours == theirs and began_first(log, one.id, other.id))
}

// Within one minute, delays are listed by their ids.
pub spec fn began_first(log: Log, one: Id, other: Id) -> Bool {
  (ours, theirs) =
    (log.entries.get(one)?.delay.start else 0, log.entries.get(other)?.delay.start else 0)
  ours < theirs or (ours == theirs and one < other)
}

// Every step back along a chain divides its minutes here. The shares come earliest first.
pub fn shared_among(log: Log, weights: [Share], minutes: Int) -> List<Share> {
  proved require every it in weights { log.entries.has(it.id) and it.minutes > 0 }
  proved require weights.all_distinct(it => it.id)
  claim result.sum(share => share.minutes) == minutes
  claim every share in result { share.minutes >= 0 }
  claim is_permutation(result.map(share => share.id), weights.map(weight => weight.id))
  claim every share in result {
    any weight in weights {
      weight.id == share.id and share.minutes == share_of(log, minutes, weights, weight)
    }
  }

  claim every j in 0..result.size {
    every i in 0..j { began_first(log, result[i].id, result[j].id) }
  }

  ordered = weights.sorted_by(weight => log.entries[weight.id].sort_key())
  parts = divide(minutes, ordered.map(weight => weight.minutes))
  shares = List.filled_by(parts.size, i => Share { id: ordered[i].id, minutes: parts[i] })
  proof fair_parts_are_shares(log, minutes, ordered, parts)
  prove every it in ordered {
    share_of(log, minutes, ordered, it) == share_of(log, minutes, weights, it)
  } by {
    order_is_ignored(log, minutes, ordered, weights, it)
  }

  prove shares.map(it => it.id) == ordered.map(it => it.id)
  shares
}

proof fn order_is_ignored(log: Log, minutes: Int, a: [Share], b: [Share], one: Share) {
  require is_permutation(a, b)
  claim share_of(log, minutes, a, one) == share_of(log, minutes, b, one)
}

// Only one division is fair.
proof fn fair_parts_are_shares(log: Log, minutes: Int, weights: [Share], parts: [Int]) {
  spec whole = weights.sum(it => it.minutes)

  require minutes >= 0 and whole > 0 and parts.size == weights.size and parts.sum() == minutes
  require every it in weights { it.minutes > 0 }
  require every j in 0..weights.size {
    every i in 0..j { began_first(log, weights[i].id, weights[j].id) }
  }

  require every i in 0..weights.size {
    (parts[i] * whole - minutes * weights[i].minutes).abs() < whole
  }

  require every i in 0..weights.size {
    every j in 0..weights.size {
      is_fair(minutes, whole, (weights[i].minutes, parts[i]), (weights[j].minutes, parts[j]), i < j)
    }
  }

  claim every i in 0..weights.size { parts[i] == share_of(log, minutes, weights, weights[i]) }

  // Each part is its exact share rounded down, with at most one spare minute.
  prove every i in 0..weights.size {
    0 <= parts[i] - rounded_down(minutes, whole, weights[i]) <= 1
  }

  prove every i in 0..weights.size { parts[i] == share_of(log, minutes, weights, weights[i]) } by {
    turn_and_spare(log, minutes, whole, weights, parts, i, weights.size)
  }
}

spec fn has_spare(minutes: Int, whole: Int, weight: Share, part: Int) -> Bool {
  part > rounded_down(minutes, whole, weight)
}

// Among the first `size` shares, all that come before one with a spare minute have one too, and all
// that have one come before any that hasn't.
proof fn turn_and_spare(
  log: Log,
  minutes: Int,
  whole: Int,
  weights: [Share],
  parts: [Int],
  at: Int,
  size: Int,
) {
  require parts.size == weights.size and 0 <= at < weights.size and 0 <= size <= weights.size
  require every i in 0..weights.size {
    0 <= parts[i] - rounded_down(minutes, whole, weights[i]) <= 1
  }

  require every i in 0..weights.size {
    every j in 0..weights.size {
      if has_spare(minutes, whole, weights[i], parts[i])
          and not has_spare(minutes, whole, weights[j], parts[j]) {
        comes_first(log, minutes, whole, weights[i], weights[j])
      }
    }
  }

  spec spare = parts[..size].sum() - weights[..size].sum(it => rounded_down(minutes, whole, it))
  spec turn = weights[..size].count(other => comes_first(log, minutes, whole, other, weights[at]))
  claim if has_spare(minutes, whole, weights[at], parts[at]) {
    turn + Int(at < size) <= spare
  } else {
    turn >= spare
  }

  if size > 0 {
    turn_and_spare(log, minutes, whole, weights, parts, at, size - 1)
  }
}
