// Reads eight pages at a time through the crystal, each with noise from its own stream.
//
// A pixel's 32 random bits choose a slot of its scene's alias table, and are compared with that
// slot's entry. The top bytes of the two settle that 255 times in 256, so the tables are cut down
// to bytes that a vector can look up by shuffles. The pixels that tie are then read one by one.
import masks
import cpu/simd512
import ./alias
import ./code { Shift, word_bits }
import ./crystal { Crystal, SoftWord, levels, neighbor_counts }
import ./streams { Streams, Words, lanes }

// A patch is eight adjacent pixels of a row, in each of the eight pages.
const patch_width = 8
const patches = word_bits / patch_width
const patch_pixels = lanes * patch_width
type Patch = [u8; patch_pixels]

// A byte for each slot of a dark pixel, and then for each slot of a lit one.
type Table = [u8; 2 * levels]

pub type Detector {
  crystal: Crystal,
  tops: [Table; neighbor_counts],            // each entry's top byte, by the count of lit neighbors
  alias_readings: [Table; neighbor_counts],  // for a draw that's above the entry
  own_readings: Table,                       // for one that's below it
}

pub fn Detector.new(crystal: Crystal) -> Detector {
  blank = [u8(0); 2 * levels]
  var tops = [blank; neighbor_counts], alias_readings = [blank; neighbor_counts]
  var own_readings = blank
  for index in 0..2 * levels {
    (bit, slot) = (index / levels, index % levels)
    own_readings[index] = u8.wrap(crystal.soft_of_level[slot])
    for count in 0..neighbor_counts {
      entry = crystal.slots[(bit * neighbor_counts + count) * levels + slot]
      tops[count][index] = u8(entry >> 24)
      alias_readings[count][index] = u8.wrap(crystal.soft_of_level[alias.slot_of(entry)])
    }
  }

  Detector { crystal, tops, alias_readings, own_readings }
}

// Each number from a stream is two pixels' draws.
type Draws = [Words; patch_width / 2]

// A patch in which some pixels tied. They're put aside, as a branch on each would be unpredictable.
data Ties { draws: Draws, pixels: u64, row: Size, patch: PatchNumber }
type PatchNumber = Int where 0 <= it < patches

const max_ties = 4 * patches

// Reads the pages through fresh noise, and leaves their readings in `soft`, one page after another.
pub simd fn Detector.read(self, pages: [Words], streams: Streams, edit soft: [SoftWord]) {
  require soft.size == lanes * pages.size

  simd512.enable()

  dark = [u64(0); lanes]
  var noise = copy streams, tie_count: Size = 0
  var ties = [Ties { draws: [dark; patch_width / 2], pixels: 0, row: 0, patch: 0 }; max_ties]
  for row, words in pages {
    above = if row > 0 { copy pages[row - 1] } else { dark }
    below = if row + 1 < pages.size { copy pages[row + 1] } else { dark }
    scenes = scenes_of(above, words, below)
    var readings = [dark; patches]
    for patch in 0..patches {
      draws = [noise.next(), noise.next(), noise.next(), noise.next()]
      (reading, tied) = @read_patch(scenes, patch, draws)
      readings[patch] = words_of(reading)

      edit next = ties[tie_count]
      for pair in 0..patch_width / 2 { next.draws[pair] = draws[pair] }
      (next.pixels, next.row, next.patch) = (tied, row, patch)
      tie_count += Int(tied != 0)
    }

    for page in 0..lanes {
      var own = [u64(0); patches]
      for patch in 0..patches { own[patch] = readings[patch][page] }
      bytes = bytes_of(own)
      for x in 0..word_bits { soft[page * pages.size + row][x] = i8.wrap(bytes[x]) }
    }

    if tie_count > max_ties - patches or row + 1 == pages.size {
      for each in ties[..tie_count] { @settle(each, pages, edit soft) }
      tie_count = 0
    }
  }
}

// For each patch of a row, masks of the pixels that are lit, and then of those that have at least
// one, two, three and four lit neighbors.
type Scenes = [[u64; patches]; neighbor_counts]

inline fn scenes_of(above: Words, words: Words, below: Words) -> Scenes {
  var scenes = [words; neighbor_counts]
  for k in 0..lanes {
    (left, right) = (words[k] <<% 1, words[k] >> 1)
    (one_across, two_across) = (left | right, left & right)
    (one_down, two_down) = (above[k] | below[k], above[k] & below[k])
    scenes[1][k] = one_across | one_down
    scenes[2][k] = two_across | two_down | (one_across & one_down)
    scenes[3][k] = (two_across & one_down) | (one_across & two_down)
    scenes[4][k] = two_across & two_down
  }

  for at in 0..neighbor_counts {
    by_page = bytes_of(scenes[at])
    var by_patch = [u8(0); patches * lanes]
    for k in 0..patches * lanes { by_patch[k] = by_page[k % lanes * patches + k / lanes] }
    scenes[at] = words_of(by_patch)
  }

  scenes
}

// Returns the patch's readings, and a mask of the pixels that tied, whose readings may be wrong.
inline fn Detector.read_patch(
  self,
  scenes: Scenes,
  patch: PatchNumber,
  draws: Draws,
) -> (Patch, u64) {
  (low_bytes, top_bytes) = ends_of(draws)
  var index = [u8(0); patch_pixels]
  lit = scenes[0][patch]
  for k in 0..patch_pixels {
    slot = low_bytes[k] & (levels - 1)
    index[k] = if (lit >> k) & 1 == 1 { slot + levels } else { slot }
  }

  var tops = look_up(@tops[0], index), readings = look_up(@alias_readings[0], index)
  for count in 1..neighbor_counts {
    tops = choose(scenes[count][patch], look_up(@tops[count], index), tops)
    readings = choose(scenes[count][patch], look_up(@alias_readings[count], index), readings)
  }

  own_readings = look_up(@own_readings, index)
  for k in 0..patch_pixels {
    readings[k] = if top_bytes[k] < tops[k] { own_readings[k] } else { readings[k] }
  }

  (readings, masks.bitmask_x64(k => top_bytes[k] == tops[k]))
}

// Returns the lowest and the highest byte of each pixel's draw.
inline fn ends_of(draws: Draws) -> (Patch, Patch) {
  early = with_ends_inside(bytes_of(draws[0]), bytes_of(draws[1]))
  late = with_ends_inside(bytes_of(draws[2]), bytes_of(draws[3]))
  var low_bytes = [u8(0); patch_pixels], top_bytes = [u8(0); patch_pixels]
  for k in 0..patch_pixels {
    at = k / 8 * 8 + k % 2 * 4 + k % 4 / 2
    low_bytes[k] = if k % 8 < 4 { early[at] } else { late[at] }
    top_bytes[k] = if k % 8 < 4 { early[at ^ 3] } else { late[at ^ 3] }
  }

  (low_bytes, top_bytes)
}

// Replaces the middle two bytes of each of `outer`'s draws with the ends of one of `inner`'s.
inline fn with_ends_inside(outer: [u8; 64], inner: [u8; 64]) -> [u8; 64] {
  var ends = [u8(0); 64]
  for k in 0..64 {
    ends[k] = if k % 4 == 0 or k % 4 == 3 { outer[k] } else { inner[k ^ 1] }
  }

  ends
}

// Reads the pixels that tied, by the whole of their draws.
inline fn Detector.settle(self, ties: Ties, pages: [Words], edit soft: [SoftWord]) {
  row = ties.row
  var pixels = ties.pixels
  while pixels != 0 {
    at = masks.first_set_bit(pixels)
    pixels = masks.clear_first_set_bit(pixels)
    (page, x) = (at / patch_width, ties.patch * patch_width + at % patch_width)
    word = pages[row][page]
    var neighbors = bit_at(word <<% 1, x) + bit_at(word >> 1, x)
    if row > 0 { neighbors += bit_at(pages[row - 1][page], x) }
    if row + 1 < pages.size { neighbors += bit_at(pages[row + 1][page], x) }

    draw = u32.wrap(ties.draws[at % patch_width / 2][page] >> (at % 2 * 32))
    scene = bit_at(word, x) * neighbor_counts + neighbors
    entry = @crystal.slots[scene * levels + alias.slot_of(draw)]
    soft[page * pages.size + row][x] = @crystal.soft_of_level[alias.outcome(draw, entry)]
  }
}

inline fn bit_at(word: u64, x: Shift) -> Int { Int((word >> x) & 1) }

inline fn look_up(table: Table, index: Patch) -> Patch {
  entries = copy table
  var found = [u8(0); patch_pixels]
  for k in 0..patch_pixels { found[k] = entries[Int(index[k] & (2 * levels - 1))] }
  found
}

inline fn choose(mask: u64, if_set: Patch, if_clear: Patch) -> Patch {
  var chosen = [u8(0); patch_pixels]
  for k in 0..patch_pixels {
    chosen[k] = if (mask >> k) & 1 == 1 { if_set[k] } else { if_clear[k] }
  }

  chosen
}

inline fn bytes_of(words: [u64; 8]) -> [u8; 64] {
  var bytes = [u8(0); 64]
  for k in 0..8 { bytes.store_le64(8 * k, words[k]) }
  bytes
}

inline fn words_of(bytes: [u8; 64]) -> [u64; 8] {
  var words = [u64(0); 8]
  for k in 0..8 { words[k] = bytes.load_le64(8 * k) }
  words
}
