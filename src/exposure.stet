// How one page reads through the crystal, defined a pixel at a time. This is what the detector is
// proved to work out, and none of it is built into the program.
import ./alias
import ./code { bit_of, word_bits }
import ./crystal { Crystal, SoftWord, shades, neighbor_counts }
import ./stream { Stream }

// All that a page's readings depend on.
pub spec data Exposure { crystal: Crystal, page: List<u64>, noise: Stream }

pub spec fn Exposure.readings(self) -> List<SoftWord> {
  opaque

  claim result.size == @page.size
  claim every row in 0..@page.size {
    every x in 0..word_bits { result[row][x] == @reading(row, x) }
  }

  range_list(0, @page.size).map(row => @readings_in(row))
}

spec fn Exposure.readings_in(self, row: Int) -> SoftWord {
  claim every x in 0..word_bits { result[x] == @reading(row, x) }

  var word = [i8(0); word_bits]
  for x in 0..word_bits { word[x] = @reading(row, x) }
  word
}

pub spec fn Exposure.reading(self, row: Int, x: Int) -> i8 {
  reading_of(@crystal, @is_lit(row, x), @lit_neighbors(row, x), @draw(row, x))
}

// Beyond the page's edges everything is dark.
pub spec fn Exposure.is_lit(self, row: Int, x: Int) -> Bool { bit_of(@page.get(row) else 0, x) }

pub spec fn Exposure.lit_neighbors(self, row: Int, x: Int) -> Int {
  lit_around(@page.get(row - 1) else 0, @page.get(row) else 0, @page.get(row + 1) else 0, x)
}

pub spec fn lit_around(above: u64, word: u64, below: u64, x: Int) -> Int {
  opaque

  claim 0 <= result < neighbor_counts

  Int(bit_of(above, x))
    + Int(bit_of(below, x))
    + Int(bit_of(word, x - 1))
    + Int(bit_of(word, x + 1))
}

// The pixels take half of a number each, in order.
pub spec fn Exposure.draw(self, row: Int, x: Int) -> u32 {
  half_of(@noise.number((row * word_bits + x) / 2), x % 2)
}

pub spec fn half_of(number: u64, half: Int) -> u32 {
  u32.wrap(if half == 0 { number } else { number >> 32 })
}

pub spec fn reading_of(crystal: Crystal, is_lit: Bool, lit_neighbors: Int, draw: u32) -> i8 {
  opaque

  require 0 <= lit_neighbors < neighbor_counts

  scene = Int(is_lit) * neighbor_counts + lit_neighbors
  entry = crystal.slots[scene * shades + alias.slot_of(draw)]
  crystal.soft_of_shade[alias.outcome(draw, entry)]
}
