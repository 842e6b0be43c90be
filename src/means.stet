// The weighted mean minutes of some diaries. The sums are exact, so only the results are rounded.
import big { Integer }
import ./minutes { DayMinutes, Minutes }

// A diary's minutes and its weight. Only the ratios between the weights matter.
pub data Member { weight: Integer, minutes: read DayMinutes }

pub data Mean { minutes: Minutes, filled: Minutes }

// Returns a mean for each activity, and then one for the minutes that were left blank for review.
pub fn weighted_means(members: [Member], activities: Size) -> List<Mean> {
  require every member in members { member.minutes.expected.size == activities }
  require members.all(member => member.weight.sign() >= 0)
  require members.any(member => member.weight.sign() > 0)

  var whole = Integer.from_int(0)
  var expected = List.filled(activities + 1, whole), filled = List.filled(activities + 1, whole)
  for member in members {
    whole = whole.add(member.weight)
    add_weighted(edit expected, member.weight, expected_hundredths(member.minutes))
    add_weighted(edit filled, member.weight, filled_hundredths(member.minutes))
  }

  shares = divide_to_a_day(expected, whole)
  List.filled_by(shares.size, row => Mean {
    minutes: Minutes.units(shares[row]),
    filled: Minutes.units(min(divide_to_nearest(filled[row], whole), shares[row])),
  })
}

fn expected_hundredths(minutes: DayMinutes) -> List<Int> {
  minutes.expected.map(each => each.units) + [100 * minutes.unexplained]
}

fn filled_hundredths(minutes: DayMinutes) -> List<Int> {
  List.filled_by(minutes.expected.size, activity => {
    minutes.expected[activity].units - 100 * minutes.recorded[activity]
  }) + [0]
}

fn add_weighted(edit sums: List<Integer>, weight: Integer, amounts: [Int]) {
  for row, amount in amounts {
    // Most are zero, and skipping those saves most of the time.
    if amount != 0 { sums[row] = sums[row].add(weight.mul_int(amount)) }
  }
}

// Rounds each quotient down, and then rounds up those that lost the most until they total a day.
// `Decimal.split_by_weights` does the same, but these sums may not fit in its Ints.
fn divide_to_a_day(sums: [Integer], whole: Integer) -> List<Int> {
  var shares = List<Int>(), losses = List<Integer>()
  for sum in sums {
    division = sum.div_rem_floor(whole) else panic("some weight isn't zero")
    shares.push(division.quotient.to_int() else panic("a mean is at most a day"))
    losses.push(division.remainder)
  }

  for _ in shares.sum()..100 * 24 * 60 {
    row = find_largest(losses)
    shares[row] += 1
    losses[row] = losses[row].sub(whole)
  }

  shares
}

fn find_largest(numbers: [Integer]) -> Size {
  var largest = 0
  for position, number in numbers {
    if number.compare(numbers[largest]) > 0 { largest = position }
  }

  largest
}

fn divide_to_nearest(sum: Integer, whole: Integer) -> Int {
  quotient = sum.div_rounded(whole, :half_even) else panic("some weight isn't zero")
  quotient.to_int() else panic("a mean is at most a day")
}
