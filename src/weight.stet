// A number that's zero or more, with a float's precision and a far wider range. An unusual day's
// weight is a product of hundreds of small chances, which a float would round to zero.

const unit = F64(2).powi(256)
const least_mantissa = F64(2).powi(-128)
const mantissa_limit = F64(2).powi(128)

// The value is mantissa * unit^scale. The mantissa is zero, or else between the two limits above.
pub type Weight { mantissa: F64, scale: Int }

pub fn Weight.zero() -> Weight { Weight { mantissa: 0.0, scale: 0 } }

pub fn Weight.one() -> Weight { Weight { mantissa: 1.0, scale: 0 } }

pub fn Weight.of_chance(chance: F64) -> Weight {
  require least_mantissa <= chance <= 1.0

  Weight { mantissa: chance, scale: 0 }
}

// One step is enough for the sum or the product of two mantissas.
fn normalized(mantissa: F64, scale: Int) -> Weight {
  if mantissa >= mantissa_limit {
    return Weight { mantissa: mantissa / unit, scale: scale + 1 }
  }

  if mantissa >= least_mantissa { return Weight { mantissa, scale } }
  if mantissa == 0.0 {
    Weight.zero()
  } else {
    Weight { mantissa: mantissa * unit, scale: scale - 1 }
  }
}

pub fn Weight.is_zero(self) -> Bool { @mantissa == 0.0 }

pub fn Weight.is_above(self, other: Weight) -> Bool {
  if @scale == other.scale or @is_zero() or other.is_zero() { return @mantissa > other.mantissa }
  @scale > other.scale
}

pub fn Weight.times(self, other: Weight) -> Weight {
  normalized(@mantissa * other.mantissa, @scale + other.scale)
}

pub fn Weight.plus(self, other: Weight) -> Weight {
  if @scale == other.scale { return normalized(@mantissa + other.mantissa, @scale) }
  (large, small) = if @is_above(other) { (self, other) } else { (other, self) }
  if large.scale - small.scale != 1 { return large }  // The small one is beyond a float's digits.
  normalized(large.mantissa + small.mantissa / unit, large.scale)
}

// Returns the fraction that this is of a whole that includes it.
pub fn Weight.share_of(self, whole: Weight) -> F64 {
  require not whole.is_zero()

  if @is_zero() { return 0.0 }
  var share = @mantissa / whole.mantissa
  for _ in @scale..whole.scale { share /= unit }
  share
}
