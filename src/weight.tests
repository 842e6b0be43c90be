type Halvings = Int where 0 <= it <= 3000

fn halved(times: Int) -> Weight {
  var weight = Weight.one()
  for _ in 0..times { weight = weight.times(Weight.of_chance(0.5)) }
  weight
}

test "weights too small for a float still multiply and compare" (a: Halvings, b: Halvings) {
  expect halved(a).times(halved(b)) == halved(a + b)
  expect halved(a).is_above(halved(b)) == (a < b)
}

test "sums and shares are right at every scale" {
  for start in 0..1300 by 3 {
    whole = halved(start).plus(halved(start + 2))
    expect halved(start).share_of(whole) == 0.8 and halved(start + 2).share_of(whole) == 0.2
    expect halved(start + 1).plus(halved(start + 1)) == halved(start)
    expect halved(start + 600).plus(halved(start)) == halved(start)
  }
}

test "zero is below every other weight" (times: Halvings) {
  weight = halved(times)
  zero = Weight.zero()
  expect weight.is_above(zero) and not zero.is_above(weight) and not zero.is_above(zero)
  expect weight.plus(zero) == weight and zero.plus(weight) == weight
  expect weight.times(zero) == zero and zero.share_of(weight) == 0.0
}
