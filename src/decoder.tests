import random
import ./builder { Shape }
import ./crystal { Crystal, Decibels }
import ./matrix
import ./plain_detector
import ./plain_encoder

// Layered min-sum, one check and one bit at a time. Returns its verdict and its page.
fn plain_decode(code: Code, soft: [SoftWord], max_iterations: Int) -> (Bool, List<u64>) {
  checks = matrix.checks_of(code.layers)
  var totals = List.filled_by(64 * soft.size, bit => Int(soft[bit / 64][bit % 64]))
  var messages = checks.map(check => List.filled(check.size, 0))
  for _ in 0..max_iterations {
    if matrix.satisfies(checks, signs_of(totals)) { break }
    for c, check in checks {
      rest = List.filled_by(check.size, i => (totals[check[i]] - messages[c][i]).clamp(-128, 127))
      for i, bit in check {
        var least = 128, sign = 1
        for j, other in rest {
          if j == i { continue }
          least = min(least, other.abs())
          if other < 0 { sign = -sign }
        }

        messages[c][i] = sign * (least - 1).clamp(0, 31)
        totals[bit] = (rest[i] + messages[c][i]).clamp(-128, 127)
      }
    }
  }

  (matrix.satisfies(checks, signs_of(totals)), signs_of(totals))
}

fn signs_of(totals: [Int]) -> List<u64> {
  var page = List.filled(totals.size / 64, u64(0))
  for bit, total in totals {
    if total < 0 { page[bit / 64] |= u64(1) << (bit % 64) }
  }

  page
}

const small = builder.build(Shape { words: 8, layers: 4, weight: 4 }, 1) else panic("no code")

fn decoded(
  edit decoder: Decoder,
  soft: [SoftWord],
  max_iterations: Size,
  code: Code = small,
) -> (Bool, List<u64>) {
  blank = List.filled(code.words, u64(0))
  var totals = copy soft, page = List.filled(code.words, u64(0))
  is_good = decoder.decode(code, edit totals, max_iterations, blank, edit page)
  (is_good, page)
}

fn soft_of(page: [u64], strength: i8) -> List<SoftWord> {
  page.map(word => {
    var soft = [strength; 64]
    for k in 0..64 {
      if matrix.bit_at([word], k) { soft[k] = -strength }
    }

    soft
  })
}

type Iterations = Int where 0 <= it <= 8
type NearThreshold = Int where 500 <= it <= 900

test "noisy pages decode as in the plain version, one after another" (
  units: NearThreshold,
  iterations: Iterations,
  seed: u64,
) {
  crystal = Crystal.new(Decibels.units(units), 0.05)
  var rng = random.new(seed), decoder = Decoder.new(small), soft = List.filled(8, [i8(0); 64])
  for _ in 0..2 {
    plain_detector.read(
      crystal,
      plain_encoder.encode(small, List.filled_by(4, _ => rng.next())),
      edit rng,
      edit soft,
    )
    expect decoded(edit decoder, soft, iterations) == plain_decode(small, soft, iterations)
  }
}

test "totals saturate as in the plain version" (iterations: Iterations, seed: u64) {
  set_time_limit(120s)
  var rng = random.new(seed), decoder = Decoder.new(small)
  var soft = soft_of(plain_encoder.encode(small, List.filled_by(4, _ => rng.next())), 127)
  for _ in 0..40 {
    soft[rng.below(8)][rng.below(64)] = rng.choice([i8(-128), -1, 0, 127]) else 0
  }

  expect decoded(edit decoder, soft, iterations) == plain_decode(small, soft, iterations)
}

// These codes' layers have from 2 to 18 blocks, and each short length has its own code.
test "layers of every length decode as in the plain version" {
  (data_words, weight) = each((1, 1), (2, 3), (4, 3), (6, 3), (8, 3), (10, 3), (12, 3), (15, 3))
  code = builder.build(Shape { words: 3 + data_words, layers: 3, weight }, 1) else panic("no code")
  var rng = random.new(data_words), decoder = Decoder.new(code)
  page = plain_encoder.encode(code, List.filled_by(data_words, _ => rng.next()))
  var soft = soft_of(page, each(6, 127))
  for _ in 0..4 * code.words {
    soft[rng.below(code.words)][rng.below(64)] = i8.wrap(rng.next())
  }

  expect decoded(edit decoder, soft, 3, code) == plain_decode(code, soft, 3)
}

test "knowing the page that was written doesn't change the answer" (
  units: NearThreshold,
  iterations: Iterations,
  seed: u64,
) {
  var rng = random.new(seed), decoder = Decoder.new(small), soft = List.filled(8, [i8(0); 64])
  written = plain_encoder.encode(small, List.filled_by(4, _ => rng.next()))
  plain_detector.read(Crystal.new(Decibels.units(units), 0.05), written, edit rng, edit soft)
  unaided = decoded(edit decoder, soft, iterations)

  var page = List.filled(8, u64(0))
  is_good = decoder.decode(small, edit soft, iterations, written, edit page)
  expect (is_good, page) == unaided
}

test "a few flipped bits are corrected, but not without an iteration" {
  page = plain_encoder.encode(small, [1, 2, 3, 4])
  var damaged = copy page, decoder = Decoder.new(small)
  for word in 0..8 { damaged[word] ^= u64(1) << (7 * word) }
  expect decoded(edit decoder, soft_of(damaged, 6), 20) == (true, page)
  expect decoded(edit decoder, soft_of(damaged, 6), 0) == (false, damaged)
}

test "every turn rotates a word the same way, by either method" {
  turn = u8(each(0..64))
  var word = [i8(0); 64], expected = [i8(0); 64]
  for k in 0..64 { (word[k], expected[k]) = (i8(k), i8((k + turn) % 64)) }
  expect rotated_by_shuffle(word, turn) == expected and rotated_by_quarters(word, turn) == expected
}
