// The weighted mean minutes of some diaries. The sums are exact, so only the results are rounded.
import big { Integer }
import ./minutes { DayMinutes, Minutes }

// A diary's minutes and its weight. Only the ratios between the weights matter.
pub data Member { weight: Integer, minutes: read DayMinutes }

pub data Mean { minutes: Minutes, filled: Minutes }

// As in a diary's own minutes, those that were left blank for review belong to no activity.
pub data Means { by_activity: List<Mean>, for_review: Mean }

// A true mean, in hundredths of a minute, is one of these three sums divided by the total weight.
spec fn expected_sum(members: [Member], activity: Int) -> Int {
  members.sum(member => member.weight.value() * expected_in(member.minutes, activity))
}

spec fn filled_sum(members: [Member], activity: Int) -> Int {
  members.sum(member => member.weight.value() * filled_in(member.minutes, activity))
}

spec fn review_sum(members: [Member]) -> Int {
  members.sum(member => member.weight.value() * member.minutes.for_review.units)
}

spec fn expected_in(minutes: DayMinutes, activity: Int) -> Int {
  minutes.expected.get(activity)?.units else 0
}

spec fn filled_in(minutes: DayMinutes, activity: Int) -> Int {
  expected_in(minutes, activity) - 100 * (minutes.recorded.get(activity) else 0)
}

spec fn total_weight(members: [Member]) -> Int { members.sum(member => member.weight.value()) }

// The share is less than 1 from sum / whole.
spec fn is_rounded(share: Int, sum: Int, whole: Int) -> Bool {
  -whole < share * whole - sum < whole
}

// The share is the nearest whole number to sum / whole, or the limit if that's less.
spec fn is_nearest_up_to(limit: Int, share: Int, sum: Int, whole: Int) -> Bool {
  excess = 2 * (share * whole - sum)
  share <= limit and excess <= whole and (excess >= -whole or share == limit)
}

pub fn weighted_means(members: [Member], activities: Size) -> Means {
  require every member in members { member.minutes.expected.size == activities }
  require members.all(member => member.weight.sign() >= 0)
  require members.any(member => member.weight.sign() > 0)
  claim result.by_activity.size == activities
  claim result.by_activity.sum(mean => mean.minutes.units) + result.for_review.minutes.units
    == 100 * 24 * 60
  claim every activity, mean in result.by_activity {
    is_rounded(mean.minutes.units, expected_sum(members, activity), total_weight(members))
  }

  claim every activity, mean in result.by_activity {
    is_nearest_up_to(
      mean.minutes.units,
      mean.filled.units,
      filled_sum(members, activity),
      total_weight(members),
    )
  }

  claim is_rounded(result.for_review.minutes.units, review_sum(members), total_weight(members))
  claim result.for_review.filled.units == 0

  zero = Integer.from_int(0)
  var whole = copy zero, for_review = copy zero
  var expected = List.filled(activities, zero), filled = List.filled(activities, zero)
  for done, member in members {
    invariant whole.value() == total_weight(members[..done])
    invariant expected.size == activities and filled.size == activities
    invariant expected.sum(sum => sum.value()) + for_review.value() == 100 * 24 * 60 * whole.value()
    invariant every id, sum in expected { sum.value() == expected_sum(members[..done], id) }
    invariant every id, sum in filled { sum.value() == filled_sum(members[..done], id) }
    invariant for_review.value() == review_sum(members[..done])

    whole = whole.add(member.weight)
    add_weighted(edit expected, member.weight, member.minutes.expected.map(each => each.units))
    add_weighted(edit filled, member.weight, filled_hundredths(member.minutes))
    for_review = for_review.add(member.weight.mul_int(member.minutes.for_review.units))
  }

  // The minutes for review are part of the day, so they're rounded together with the activities'.
  var shares = divide_to_a_day(expected + [for_review], whole)
  review_share = shares.pop() else panic("each sum has a share")
  Means {
    by_activity: List.filled_by(activities, activity => Mean {
      minutes: Minutes.units(shares[activity]),
      filled: Minutes.units(min(divide_to_nearest(filled[activity], whole), shares[activity])),
    }),
    for_review: Mean { minutes: Minutes.units(review_share), filled: Minutes.units(0) },
  }
}

fn filled_hundredths(minutes: DayMinutes) -> List<Int> {
  claim result.size == minutes.expected.size
  claim every activity, amount in result { amount == filled_in(minutes, activity) }

  List.filled_by(minutes.expected.size, activity => {
    minutes.expected[activity].units - 100 * minutes.recorded[activity]
  })
}

fn add_weighted(edit sums: List<Integer>, weight: Integer, amounts: [Int]) {
  require amounts.size == sums.size
  claim sums.size == amounts.size
  claim every row, sum in sums {
    sum.value() == (old sums)[row].value() + weight.value() * amounts[row]
  }

  claim sums.sum(sum => sum.value())
    == (old sums).sum(sum => sum.value()) + weight.value() * amounts.sum()

  for row, amount in amounts {
    invariant sums.sum(sum => sum.value())
      == (old sums).sum(sum => sum.value()) + weight.value() * amounts[..row].sum()

    // Most are zero, and skipping those saves most of the time.
    if amount != 0 { sums[row] = sums[row].add(weight.mul_int(amount)) }
  }
}

// Rounds each quotient down, and then rounds up those that lost the most until they total a day.
// `Decimal.split_by_weights` does the same, but these sums may not fit in its Ints.
fn divide_to_a_day(sums: [Integer], whole: Integer) -> List<Int> {
  proved require whole.value() > 0 and sums.sum(sum => sum.value()) == 100 * 24 * 60 * whole.value()
  claim result.size == sums.size and result.sum() == 100 * 24 * 60
  claim every row, share in result { is_rounded(share, sums[row].value(), whole.value()) }

  var shares = List<Int>(), losses = List<Integer>()
  for done, sum in sums {
    invariant are_divided(sums[..done], whole, shares, losses)
    invariant every loss in losses { loss.value() >= 0 }

    division = sum.div_rem_floor(whole) else panic("some weight isn't zero")
    shares.push(division.quotient.to_int() else panic("a mean is at most a day"))
    losses.push(division.remainder)
  }

  for total in shares.sum()..100 * 24 * 60 {
    invariant are_divided(sums, whole, shares, losses) and shares.sum() == total

    row = find_largest(losses)

    // Some of the day is still to be shared out, so this row did lose something.
    prove losses.sum(loss => loss.value()) == (100 * 24 * 60 - total) * whole.value()
    prove losses[row].value() > 0
    shares[row] += 1
    losses[row] = losses[row].sub(whole)
  }

  shares
}

// Each loss is what's left of a sum after its share of wholes, and is less than a whole either way.
spec fn are_divided(sums: [Integer], whole: Integer, shares: [Int], losses: [Integer]) -> Bool {
  shares.size == sums.size
    and losses.size == sums.size
    and shares.sum() * whole.value() + losses.sum(loss => loss.value())
      == sums.sum(sum => sum.value())
    and every row, loss in losses {
      shares[row] * whole.value() + loss.value() == sums[row].value()
        and -whole.value() < loss.value() < whole.value()
    }
}

fn find_largest(numbers: [Integer]) -> Size {
  require not numbers.is_empty()
  claim result < numbers.size
    and every number in numbers { number.value() <= numbers[result].value() }

  var largest = 0
  for position, number in numbers {
    if number.compare(numbers[largest]) > 0 { largest = position }
  }

  largest
}

fn divide_to_nearest(sum: Integer, whole: Integer) -> Int {
  quotient = sum.div_rounded(whole, :half_even) else panic("some weight isn't zero")
  quotient.to_int() else panic("a mean is at most a day")
}
