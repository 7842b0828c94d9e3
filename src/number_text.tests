import ./bounds { usual_risk }
import ./report_helpers { numbers_in }

fn is_shown_above_zero(number: F64) -> Bool {
  Rounding.all.all(rounding => scientific(number, rounding)[0] is '1'..='9')
}

type AboveZero = F64 where 0.0 < it <= 1.0

test "a rate that's above zero is never rounded to it" (rate: AboveZero) {
  expect is_shown_above_zero(rate)
}

test "and nor is the least float, or the bound after the most pages" {
  expect is_shown_above_zero(F64.from_bits(1))
  expect bounds_text(bounds.of(Tally { pages: Int.max_value() }, usual_risk)) == "under 4.00e-19"
}

fn expect_enclosed(rate: AboveZero) {
  [low, high] = numbers_in(bounds_text(Bounds { low: rate, high: rate })) else panic("not a pair")
  expect 0.99 * rate <= low <= rate <= high <= 1.0101 * rate
  expect numbers_in(bounds_text(Bounds { low: 0.0, high: rate })) == [high]
}

test "printed bounds enclose the true ones, and are about 1% wider at most" (rate: AboveZero) {
  expect_enclosed(rate)
}

test "and so do those around a power of ten" {
  power = F64(10).powi(-each(1, 4, 19, 300))
  expect_enclosed(
    power * each(0.9989, 0.9996, 1.0 - F64.epsilon(), 1.0, 1.0 + F64.epsilon(), 1.006)
  )
}
