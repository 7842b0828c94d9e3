import random
import ./plain_detector

// The crystal as the top of crystal.stet describes it, with no tables.
fn plain_shade(page: [u64], row: Int, x: Int, snr_db: F64, blur: F64, edit rng: random.Rng) -> Int {
  neighbors = [(row - 1, x), (row + 1, x), (row, x - 1), (row, x + 1)]
  leak = blur * F64(neighbors.count(((r, c)) => is_lit(page, r, c)))
  amplitude = leak + if is_lit(page, row, x) { 1.0 } else { 0.0 }
  sigma = (F64(10).pow(-snr_db / 10.0) / 2.0).sqrt()
  magnitude = (amplitude + sigma * rng.normal()).hypot(sigma * rng.normal())
  (magnitude * 24.0).floor().to_int_clamped(0, 31)
}

fn is_lit(page: [u64], row: Int, x: Int) -> Bool {
  0 <= row < page.size and 0 <= x < 64 and (page[row] >> x) & 1 == 1
}

test "each pixel reads as it would by simulating the light" {
  (snr, snr_db, blur) = each((Decibels.units(600), 6.0, 0.05), (Decibels.units(1400), 14.0, 0.15))
  crystal = Crystal.new(snr, blur)
  var rng = random.new(1)
  page = List.filled_by(3, _ => rng.next())
  var soft = List.filled(3, [i8(0); 64])

  // For each pixel, the differences between the two have to add up to no more than chance allows.
  var sums = [0; 3 * 64], squares = [0; 3 * 64]
  for _ in 0..1000 {
    plain_detector.read(crystal, page, edit rng, edit soft)
    for at in 0..3 * 64 {
      shade = plain_shade(page, at / 64, at % 64, snr_db, blur, edit rng)
      difference = Int(soft[at / 64][at % 64]) - crystal.soft_of_shade[shade]
      sums[at] += difference
      squares[at] += difference * difference
    }
  }

  for at in 0..3 * 64 { expect sums[at] * sums[at] <= 16 * squares[at] }
}

test "soft values are honest odds, and the raw error rate is what's seen" {
  crystal = Crystal.new(7, 0.0)
  var rng = random.new(2), soft = List.filled(2000, [i8(0); 64])
  page = List.filled_by(soft.size, _ => rng.next())
  plain_detector.read(crystal, page, edit rng, edit soft)

  var right = [0; max_soft + 1], wrong = [0; max_soft + 1]
  for row, word in soft {
    for x, value in word {
      if (value < 0) == is_lit(page, row, x) {
        right[value.abs()] += 1
      } else {
        wrong[value.abs()] += 1
      }
    }
  }

  for strength in 0..=max_soft {
    if wrong[strength] < 100 { continue }
    odds = F64(right[strength]) / F64(wrong[strength])
    expect (2.0 * odds.ln() - F64(strength)).abs() < 0.8  // Rounding alone can make 0.5.
  }

  expect (F64(wrong.sum()) / F64(64 * soft.size) / crystal.raw_error_rate - 1.0).abs() < 0.04
}

test "the integral agrees with closed forms, at both ends of the range of noise" {
  sigma = scatter_sigma(each(0, 10, 30))
  radius = each(1.0 / 24.0, 0.5, 31.0 / 24.0)
  rayleigh = 1.0 - (-(radius / sigma).powi(2) / 2.0).exp()
  expect (rice_cdf(radius, 0.0, sigma) - rayleigh).abs() < 1e-13

  // Marcum's Q(1, 2), from tables.
  expect (1.0 - rice_cdf(2.0 * sigma, sigma, sigma) - 0.269012).abs() < 1e-6
}

test "every crystal in range can be made" (snr: Snr, blur: Blur) {
  expect 0.0 <= Crystal.new(snr, blur).raw_error_rate < 0.5
}

test "the cleanest crystal reads every bit right, and is sure of it" (page: [u64; 3]) {
  var rng = random.new(3), soft = List.filled(3, [i8(0); 64])
  plain_detector.read(Crystal.new(30, 0.0), page, edit rng, edit soft)
  for row, word in soft {
    for x, value in word {
      expect value == if is_lit(page, row, x) { -15 } else { 15 }
    }
  }
}
