// Divides whole minutes in proportion, without losing or inventing one.

// Each part is first rounded down. The minutes left over then go to the parts that lost most by
// that, and a tie goes to the earlier part.
pub fn divide(minutes: Int, weights: [Int]) -> List<Int> {
  require minutes >= 0 and not weights.is_empty() and weights.all(weight => weight > 0)
  claim result.size == weights.size and result.sum() == minutes
  claim every part in result { part >= 0 }

  // Every part is less than a minute from its exact share.
  claim every i in 0..weights.size {
    (result[i] * weights.sum() - minutes * weights[i]).abs() < weights.sum()
  }

  // No spare minute should have gone to another part.
  claim every i in 0..weights.size {
    every j in 0..weights.size {
      is_fair(minutes, weights.sum(), (weights[i], result[i]), (weights[j], result[j]), i < j)
    }
  }

  whole = weights.sum()
  var parts = List<Int>(), owed = List<Int>()
  for at, weight in weights {
    invariant parts.size == at and owed.size == at
    invariant parts.sum() * whole + owed.sum() == minutes * weights[..at].sum()
    invariant every i in 0..at {
      parts[i] >= 0 and 0 <= owed[i] < whole and parts[i] * whole + owed[i] == minutes * weights[i]
    }

    parts.push(minutes * weight / whole)
    owed.push(minutes * weight % whole)
  }

  var left = minutes - parts.sum()
  while left > 0 {
    invariant parts.size == weights.size and owed.size == weights.size
    invariant left >= 0 and parts.sum() + left == minutes and owed.sum() == left * whole
    invariant every i in 0..weights.size {
      parts[i] >= 0
        and -whole < owed[i] < whole
        and parts[i] * whole + owed[i] == minutes * weights[i]
    }

    invariant every i in 0..weights.size {
      every j in 0..weights.size {
        owed[j] - owed[i] < whole or (owed[j] - owed[i] == whole and i < j)
      }
    }

    neediest = first_largest(owed)
    parts[neediest] += 1
    owed[neediest] -= whole
    left -= 1
  }

  parts
}

// Whether one part has no minute that should have gone to another. Each is a weight and the minutes
// that it got. Handing a minute over mustn't bring the two nearer to their exact shares, and if it
// would leave them just as near, the one that has it must come first.
pub spec fn is_fair(
  minutes: Int,
  whole: Int,
  one: (Int, Int),
  other: (Int, Int),
  is_first: Bool,
) -> Bool {
  gap = (minutes * other.0 - other.1 * whole) - (minutes * one.0 - one.1 * whole)
  gap < whole or (gap == whole and is_first)
}

fn first_largest(numbers: [Int]) -> Int {
  require not numbers.is_empty()
  claim 0 <= result < numbers.size
  claim every number in numbers { number <= numbers[result] }
  claim every i in 0..result { numbers[i] < numbers[result] }

  var best = 0
  for at, number in numbers {
    if number > numbers[best] { best = at }
  }

  best
}
