// For tests: a code's parity-check matrix, written out a bit at a time.
import ./code { Layer }

// Returns, for each check, the positions in the page of the bits that it covers.
pub fn checks_of(layers: [Layer]) -> List<List<Int>> {
  var checks = List<List<Int>>()
  for layer in layers {
    for i in 0..64 {
      checks.push(layer.map(block => 64 * block.column + (i + block.shift) % 64))
    }
  }

  checks
}

pub fn bit_at(page: [u64], position: Int) -> Bool {
  (page[position / 64] >> (position % 64)) & 1 == 1
}

pub fn satisfies(checks: [List<Int>], page: [u64]) -> Bool {
  checks.all(check => check.count(position => bit_at(page, position)) % 2 == 0)
}

// A cycle of length four is a pair of bits that two checks both cover.
pub fn repeats_a_pair(checks: [List<Int>]) -> Bool {
  var pairs = Set<(Int, Int)>()
  for check in checks {
    for j, second in check {
      for first in check[..j] {
        if pairs.has((first, second)) { return true }
        pairs.add((first, second))
      }
    }
  }

  false
}
