import random
import ./builder { Shape }
import ./crystal { Decibels }
import ./plain_detector
import ./plain_encoder

const small = builder.build(Shape { words: 8, layers: 4, weight: 3 }, 1) else panic("no code")

// Tries one page at a time, with no waves or batches, and nothing kept from page to page.
fn plain_measure(code: Code, crystal: Crystal, effort: Effort, seed: u64) -> Tally {
  var pages = 0, failures = 0, wrong_codewords = 0, wrong_bits = 0
  blank = List.filled(code.words, u64(0))
  while pages < effort.pages and failures < effort.failures {
    var rng = random.stream(seed, pages), decoder = Decoder.new(code)
    var soft = List.filled(code.words, [i8(0); 64]), decoded = List.filled(code.words, u64(0))
    written = plain_encoder.encode(code, List.filled_by(code.data_words(), _ => rng.next()))
    plain_detector.read(crystal, written, edit rng, edit soft)
    is_good = decoder.decode(code, edit soft, effort.iterations, blank, edit decoded)
    pages += 1
    if decoded != written { failures += 1 }
    if decoded != written and is_good { wrong_codewords += 1 }
    for at in code.parity_words()..code.words {
      wrong_bits += (written[at] ^ decoded[at]).count_ones()
    }
  }

  Tally { pages, failures, wrong_codewords, wrong_bits }
}

test "batches and waves count as a plain loop does, wherever it stops" {
  crystal = Crystal.new(Decibels.units(700), 0.05)
  effort = Effort { pages: each(1, 64, 65, 513, 1100), failures: each(1, 40, 2000), iterations: 5 }
  expect measure(small, crystal, effort, 9) == plain_measure(small, crystal, effort, 9)
}

test "limits too high to reach don't get in the way" {
  crystal = Crystal.new(Decibels.units(700), 0.05)
  (pages, failures) = each((Int.max_value(), 9), (300, Int.max_value()))
  effort = Effort { pages, failures, iterations: 5 }
  expect measure(small, crystal, effort, 9) == plain_measure(small, crystal, effort, 9)
}

test "a hopeless crystal stops at the limit on failures, and a clean one at that on pages" {
  effort = Effort { pages: 200, failures: 10, iterations: 5 }
  hopeless = measure(small, Crystal.new(0, 0.05), effort, 1)
  expect hopeless.pages == 10 and hopeless.failures == 10
  expect measure(small, Crystal.new(20, 0.05), effort, 1) == Tally { pages: 200 }
}

test "landing on the wrong codeword counts as a failure" {
  // With one check for each bit of data, this code has codewords that are only a few bits apart.
  weak = builder.build(Shape { words: 6, layers: 3, weight: 1 }, 1) else panic("no code")
  crystal = Crystal.new(8, 0.05)
  effort = Effort { pages: 300, failures: 300, iterations: 10 }
  tally = measure(weak, crystal, effort, 1)
  expect tally.wrong_codewords > 0
  expect tally == plain_measure(weak, crystal, effort, 1)
}
