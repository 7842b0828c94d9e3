// Rounds rates, bounds and slopes for print.
import printf
import ./bounds { Bounds }
import ./code { Code, word_bits }
import ./trials { Tally }

pub fn page_failure_rate(tally: Tally) -> Text? {
  proved require tally.pages > 0

  estimate(tally.failures, F64(tally.pages))
}

pub fn bit_error_rate(code: Code, tally: Tally) -> Text? {
  proved require tally.pages > 0

  estimate(tally.wrong_bits, F64(tally.pages) * F64(code.data_words() * word_bits))
}

// What was never observed has no estimate. Printing 0 would claim too much.
fn estimate(count: Int, out_of: F64) -> Text? {
  proved require count >= 0, 0.5 <= out_of <= 1e40

  if count == 0 { none } else { scientific(F64(count) / out_of, :nearest) }
}

pub fn bounds_text(limits: Bounds) -> Text {
  proved require limits.low >= 0.0, limits.high > 0.0

  if limits.low == 0.0 { return "under {scientific(limits.high, :up)}" }
  "{scientific(limits.low, :down)} to {scientific(limits.high, :up)}"
}

// Bounds are rounded outward, so that they never claim more than was shown.
pub type Rounding = nearest | up | down | exact

// Every rate and bound is written by this, so none is ever reported as zero.
pub fn scientific(number: F64, rounding: Rounding) -> Text {
  proved require number > 0.0

  var places = 2
  while rounding is :exact and value_of(printf.format_double(number, 'e', places)) != number {
    places += 1
  }

  // With this many places, nothing is rounded up to the next power of ten.
  (_, some(exponent)) = printf.format_double(number, 'e', 20).cut('e') else panic("it has an e")
  last_place = value_of("0.01e{exponent}")
  nearest = value_of(printf.format_double(number, 'e', places))
  printf.format_double(nearest + last_place * correction(number, nearest, rounding), 'e', places)
}

pub fn slope_text(slope: F64, rounding: Rounding) -> Text {
  nearest = value_of(slope.to_fixed(2))
  (nearest + 0.01 * correction(slope, nearest, rounding)).to_fixed(2)
}

// What to add to the last digit of `nearest`, if it's on the wrong side of the number.
fn correction(number: F64, nearest: F64, rounding: Rounding) -> F64 {
  match rounding {
    :up if nearest < number => 1.0
    :down if nearest > number => -1.0
    else => 0.0
  }
}

fn value_of(digits: Str) -> F64 { digits.to_float() else panic("a finite number reads back") }
