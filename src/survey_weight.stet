// How much a diary counts toward the means. It's kept exactly, however many digits it has.
import big { Integer }

pub const max_survey_weight = 1_000_000_000_000

// The value is units / 10^places. It has no more places than it needs, so `==` compares values.
pub type SurveyWeight { units: Integer, places: Size }

pub fn SurveyWeight.one() -> SurveyWeight { SurveyWeight { units: Integer.from_int(1), places: 0 } }

// Returns none unless the text is digits with an optional fraction, and is within the limit.
pub fn SurveyWeight.parse(text: Str) -> SurveyWeight? {
  (whole, fraction) = text.cut('.')
  if not is_digits(whole) or not is_digits(fraction else "0") { return none }
  decimals = (fraction else "").trim_end_chars("0")
  units =
    Integer.parse_decimal(whole + decimals, max_digits: text.size) else panic("they're digits")
  if units.compare(power_of_ten(decimals.size).mul_int(max_survey_weight)) > 0 { return none }
  SurveyWeight { units, places: decimals.size }
}

fn is_digits(text: Str) -> Bool {
  not text.is_empty() and text.bytes.all(byte => byte.is_digit())
}

fn power_of_ten(exponent: Size) -> Integer { Integer.from_int(10).pow(exponent) }

pub fn SurveyWeight.is_zero(self) -> Bool { @units.is_zero() }

// Returns whole numbers that have the same ratios as the weights.
pub fn as_whole_numbers(weights: [SurveyWeight]) -> List<Integer> {
  places = weights.map(weight => weight.places).max() else return []
  weights.map(weight => weight.units.mul(power_of_ten(places - weight.places)))
}
