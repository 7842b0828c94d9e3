// For tests: a detector that reads one page at a time, and looks up every pixel's whole entry.
import random
import ./alias
import ./code { word_bits }
import ./crystal { Crystal, SoftWord, shades, neighbor_counts }

// Reads the page through fresh noise. Beyond its edges everything is dark.
pub fn read(crystal: Crystal, page: [u64], edit rng: random.Rng, edit soft: [SoftWord]) {
  require soft.size == page.size

  var draws = [u32(0); word_bits], seen = [u8(0); word_bits]
  for row, word in page {
    for pair in 0..word_bits / 2 {
      bits = rng.next()
      draws[2 * pair] = u32.wrap(bits)
      draws[2 * pair + 1] = u32(bits >> 32)
    }

    scene = scenes_of(page.get(row - 1) else 0, word, page.get(row + 1) else 0)
    for k in 0..word_bits {
      entry = crystal.slots[Int(u32(scene[k]) * shades + alias.slot_of(draws[k]))]
      seen[k] = u8(alias.outcome(draws[k], entry))
    }

    for k in 0..word_bits {
      soft[row][k] = crystal.soft_of_shade[Int(seen[k] & (shades - 1))]
    }
  }
}

fn scenes_of(above: u64, word: u64, below: u64) -> [u8; word_bits] {
  var scene = [u8(0); word_bits]
  add_where_lit(edit scene, word, neighbor_counts)
  add_where_lit(edit scene, above, 1)
  add_where_lit(edit scene, below, 1)
  add_where_lit(edit scene, word <<% 1, 1)
  add_where_lit(edit scene, word >> 1, 1)
  scene
}

fn add_where_lit(edit sums: [u8; word_bits], word: u64, amount: u8) {
  for k in 0..word_bits {
    sums[k] += if (word >> k) & 1 == 1 { amount } else { 0 }
  }
}
