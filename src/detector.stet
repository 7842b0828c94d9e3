// Reads eight pages at a time through the crystal, each with noise from its own stream.
//
// A pixel's 32 random bits choose a slot of its scene's alias table, and are compared with that
// slot's entry. The top bytes of the two settle that 255 times in 256, so the tables are cut down
// to bytes that a vector can look up by shuffles. The pixels that tie are then read one by one.
part proofs/patch, proofs/scan

import masks
import cpu/simd
import cpu/simd512
import ./alias
import ./code { Shift, bit_of, word_bits }
import ./crystal { Crystal, SoftWord, shades, neighbor_counts }
import ./exposure { Exposure, half_of, lit_around, reading_of }
import ./lane_streams { Lane, LaneStreams, Words, lanes, page_of }

// A patch is eight adjacent pixels of a row, in each of the eight pages.
const patch_width = 8
const patches = word_bits / patch_width
const patch_pixels = lanes * patch_width
type Patch = [u8; patch_pixels]

// A byte for each slot of a dark pixel, and then for each slot of a lit one.
type Table = [u8; 2 * shades]

// By the count of lit neighbors: each entry's top byte, and the reading for a draw above the entry.
// `pairs` has the two together, for vectors that are too narrow to shuffle a table.
type Tables {
  tops: [Table; neighbor_counts],
  alias_readings: [Table; neighbor_counts],
  pairs: [u32; neighbor_counts * 2 * shades],
}
  where every count in 0..neighbor_counts {
    every index in 0..2 * shades {
      u8.wrap(pairs[count * 2 * shades + index]) == tops[count][index]
        and u8.wrap(pairs[count * 2 * shades + index] >> 8) == alias_readings[count][index]
    }
  }

pub type Detector {
  pub readonly crystal: Crystal,
  tables: Tables,
  own_readings: Table,  // for a draw that's below the entry
}
  claim every index in 0..2 * shades {
    @own_readings[index] == u8.wrap(@crystal.soft_of_shade[index % shades])
  }
  claim every count in 0..neighbor_counts {
    every index in 0..2 * shades {
      has_entry(
        @crystal,
        count,
        index,
        @tables.tops[count][index],
        @tables.alias_readings[count][index],
      )
    }
  }

pub fn Detector.new(crystal: Crystal) -> Detector {
  claim identical(result.crystal, crystal)

  blank = [u8(0); 2 * shades]
  var tops = [blank; neighbor_counts], alias_readings = [blank; neighbor_counts]
  var pairs = [u32(0); neighbor_counts * 2 * shades], own_readings = blank
  for index in 0..2 * shades {
    (bit, slot) = (index / shades, index % shades)
    own_readings[index] = u8.wrap(crystal.soft_of_shade[slot])
    for count in 0..neighbor_counts {
      entry = crystal.slots[(bit * neighbor_counts + count) * shades + slot]
      (top, reading) = (u8(entry >> 24), u8.wrap(crystal.soft_of_shade[alias.slot_of(entry)]))
      tops[count][index] = top
      alias_readings[count][index] = reading
      pairs[count * 2 * shades + index] = u32(top) | (u32(reading) << 8)
    }
  }

  Detector { crystal, tables: Tables { tops, alias_readings, pairs }, own_readings }
}

// Each number from a stream is two pixels' draws, the first in its low half. So a patch takes this
// many numbers from each page's stream.
const numbers_per_patch = patch_width / 2
type Draws = [Words; numbers_per_patch]

// A patch's scenes are kept as masks. Mask 0 has the pixels that are lit, and mask n, from 1 on,
// has those with at least n lit neighbors.
const lit_mask = 0
const max_neighbors = neighbor_counts - 1
const scene_masks = 1 + max_neighbors

// Each mask, for each patch of a row.
type Scenes = [[u64; patches]; scene_masks]

// A branch on each tie would be unpredictable, so ties are put aside until a band of rows is read.
const band_rows = 8
const band_patches = band_rows * patches
type BandPatch = Int where 0 <= it < band_patches
type BandScenes = [[u64; band_patches]; scene_masks]  // as in Scenes

// The working memory for reading, which can be reused.
pub type Band {
  scenes: BandScenes,

  // For each patch that has ties: its number, its draws, and in `ties` the pixels that tied.
  patches: [BandPatch; band_patches],
  draws: [Draws; band_patches],

  // `settle` loads the next entry before it knows whether there is one, so the last is a spare.
  ties: [u64; band_patches + 1],
}

pub fn Band.new() -> Band {
  Band {
    scenes: [[0; band_patches]; scene_masks],
    patches: [0; band_patches],
    draws: [[[0; lanes]; numbers_per_patch]; band_patches],
    ties: [0; band_patches + 1],
  }
}

// Reads the pages through fresh noise, and leaves their readings in `soft`, one page after another.
pub simd fn Detector.read(
  self,
  pages: [Words],
  streams: LaneStreams,
  edit band: Band,
  edit soft: [SoftWord],
) {
  spec scan = Scan { crystal: @crystal, pages, streams }
  require soft.size == lanes * pages.size

  // A page's readings don't depend on the pages beside it, or on what was in `band` or `soft`.
  claim every lane in 0..lanes {
    soft.chunk(lane, pages.size)
      == Exposure {
        crystal: @crystal,
        page: page_of(pages, lane),
        noise: streams.lane(lane),
      }.readings()
  } by {
    scan.page_is_read(soft, lane)
  }

  simd512.enable()
  simd.enable_gathers()

  dark = [u64(0); lanes]
  var noise = copy streams, tie_count: Size = 0
  for row in 0..pages.size {
    invariant tie_count <= row % band_rows * patches
    invariant row < pages.size or tie_count == 0
    invariant noise.are_after(streams, numbers_per_patch * row * patches)
    invariant scan.has_scenes(band.scenes, band_start(row), row % band_rows * patches)
    invariant scan.has_ties(band, band_start(row), tie_count, row % band_rows * patches)
    invariant scan.is_read(soft, band, band_start(row), tie_count, row * patches)

    spec base = band_start(row)
    above = if row > 0 { copy pages[row - 1] } else { dark }
    below = if row + 1 < pages.size { copy pages[row + 1] } else { dark }
    first = row % band_rows * patches
    prove above == scan.row(row - 1) and pages[row] == scan.row(row) and below == scan.row(row + 1)
    store_scenes(scenes_of(above, pages[row], below), first, edit band.scenes)
    prove scan.has_scenes(band.scenes, base, first + patches)

    var readings = [dark; patches]
    for patch in 0..patches {
      invariant tie_count <= first + patch
      invariant noise.are_after(streams, numbers_per_patch * (row * patches + patch))
      invariant scan.has_ties(band, base, tie_count, first + patch)
      invariant scan.is_read(soft, band, base, tie_count, row * patches)
      invariant every done in 0..patch {
        every k in 0..patch_pixels {
          scan.is_in_patch(readings[done], row * patches + done, k)
            or is_tied(band.patches, band.ties, tie_count, first + done, k)
        }
      }

      draws = next_draws(edit noise, proof_only(scan), proof_only(row * patches + patch))
      (reading, ties) = @read_patch(band, first + patch, draws)
      readings[patch] = words_of(reading)
      prove every k in 0..patch_pixels {
        bit_of(ties, k) or scan.is_in_patch(readings[patch], row * patches + patch, k)
      } by {
        scan.band_gives_the_reading(band, base, first + patch, draws, k)
      }

      band.put_aside(edit tie_count, first + patch, draws, ties)
    }

    spec before = soft
    store_row(readings, pages.size, row, edit soft)
    prove every patch in 0..(row + 1) * patches {
      every k in 0..patch_pixels {
        scan.is_right(soft, patch, k)
          or is_tied(band.patches, band.ties, tie_count, patch - base, k)
      }
    } by {
      scan.row_is_stored(readings, row, before, soft, patch, k)
    }

    if row % band_rows == band_rows - 1 or row + 1 == pages.size {
      @settle(band, tie_count, pages.size, row, edit soft, proof_only(scan))
      tie_count = 0
    }
  }
}

inline fn next_draws(
  edit noise: LaneStreams,
  scan: ProofOnly<Scan>,
  patch: ProofOnly<Size>,
) -> Draws {
  proved require noise.are_after(scan.streams, numbers_per_patch * patch)
  claim noise.are_after(scan.streams, numbers_per_patch * (patch + 1))
    and scan.has_draws(patch, result)

  var draws = [[u64(0); lanes]; numbers_per_patch]
  for pair in 0..numbers_per_patch {
    invariant noise.are_after(scan.streams, numbers_per_patch * patch + pair)

    draws[pair] = noise.next()
  }

  draws
}

// The next patch overwrites this entry, unless something tied.
inline fn Band.put_aside(edit self, edit count: Size, patch: BandPatch, draws: Draws, ties: u64) {
  require count < band_patches
  claim every other: Int {
    every k in 0..patch_pixels {
      if is_tied(old @patches, old @ties, old count, other, k)
          or (other == patch and bit_of(ties, k)) {
        is_tied(@patches, @ties, count, other, k)
      }
    }
  }

  claim every at in 0..count {
    @draws[at] == if at < old count { (old @draws)[at] } else { draws }
  }

  @patches[count] = patch
  for pair in 0..numbers_per_patch { @draws[count][pair] = draws[pair] }
  @ties[count] = ties
  count += Int(ties != 0)
}

inline fn store_scenes(scenes: Scenes, first: Size, edit stored: BandScenes) {
  require first + patches <= band_patches
  claim every mask in 0..scene_masks {
    every patch in 0..first + patches {
      stored[mask][patch]
        == if patch < first { (old stored)[mask][patch] } else { scenes[mask][patch - first] }
    }
  }

  for at in 0..scene_masks {
    for patch in 0..patches { stored[at][first + patch] = scenes[at][patch] }
  }
}

inline fn store_row(readings: [Words; patches], rows: Size, row: Size, edit soft: [SoftWord]) {
  require soft.size == lanes * rows, row < rows
  claim is_stored(readings, rows, row, old soft, soft, lanes)

  for page in 0..lanes {
    var own = [u64(0); patches]
    for patch in 0..patches { own[patch] = readings[patch][page] }
    bytes = bytes_of(own)
    for x in 0..word_bits { soft[page * rows + row][x] = i8.wrap(bytes[x]) }
  }
}

inline fn scenes_of(above: Words, words: Words, below: Words) -> Scenes {
  claim every mask in 0..scene_masks {
    every patch in 0..patches {
      is_mask(above, words, below, mask, patch, result[mask][patch])
    }
  }

  var scenes = [words; scene_masks]
  for k in 0..lanes {
    invariant every done in 0..k {
      every mask in 1..scene_masks {
        scenes[mask][done] == crowding_of(above[done], words[done], below[done])[mask - 1]
      }
    }

    [one, two, three, four] = crowding_of(above[k], words[k], below[k])
    (scenes[1][k], scenes[2][k], scenes[3][k], scenes[4][k]) = (one, two, three, four)
  }

  spec by_page = scenes
  for at in 0..scene_masks {
    invariant every later in at..scene_masks { scenes[later] == by_page[later] }
    invariant every mask in 0..at {
      every patch in 0..patches {
        is_mask(above, words, below, mask, patch, scenes[mask][patch])
      }
    }

    prove every k in 0..lanes {
      every x in 0..word_bits {
        bit_of(scenes[at][k], x) == is_in_mask(above[k], words[k], below[k], at, x)
      }
    }

    scenes[at] = by_patch(scenes[at])
  }

  scenes
}

inline fn crowding_of(above: u64, word: u64, below: u64) -> [u64; 4] {
  claim every x in 0..word_bits {
    every at in 0..4 {
      bit_of(result[at], x) == (lit_around(above, word, below, x) > at)
    }
  }

  (left, right) = (word <<% 1, word >> 1)
  (one_across, two_across) = (left | right, left & right)
  (one_down, two_down) = (above | below, above & below)
  [
    one_across | one_down,
    two_across | two_down | (one_across & one_down),
    (two_across & one_down) | (one_across & two_down),
    two_across & two_down,
  ]
}

// Turns a mask for each page into one for each patch.
inline fn by_patch(by_page: Words) -> [u64; patches] {
  claim every patch in 0..patches {
    every k in 0..patch_pixels {
      bit_of(result[patch], k)
        == bit_of(by_page[k / patch_width], patch * patch_width + k % patch_width)
    }
  }

  bytes = bytes_of(by_page)
  var moved = [u8(0); patches * lanes]
  for k in 0..patches * lanes { moved[k] = bytes[k % lanes * patches + k / lanes] }
  words = words_of(moved)
  prove every patch in 0..patches {
    every lane in 0..lanes { byte_of(words[patch], lane) == byte_of(by_page[lane], patch) }
  } by {
    prove moved[patch * lanes + lane] == bytes[lane * patches + patch]
  }

  words
}

// Returns the patch's readings, and a mask of the pixels that tied, whose readings may be wrong.
inline fn Detector.read_patch(self, band: Band, patch: BandPatch, draws: Draws) -> (Patch, u64) {
  spec lit_pixels = band.scenes[lit_mask][patch]
  claim every k in 0..patch_pixels {
    bit_of(result.1, k)
      or i8.wrap(result.0[k]) == reading_of(
        @crystal,
        bit_of(lit_pixels, k),
        lit_neighbors(band.crowding(patch), k),
        draw_of(draws, k),
      )
  }

  (low_bytes, top_bytes) = ends_of(draws)
  var index = [u8(0); patch_pixels]
  lit = band.scenes[lit_mask][patch]
  for k in 0..patch_pixels {
    slot = low_bytes[k] & (shades - 1)
    index[k] = if (lit >> k) & 1 == 1 { slot + shades } else { slot }
  }

  prove every k in 0..patch_pixels {
    index[k] & (2 * shades - 1) == index_of(bit_of(lit, k), draw_of(draws, k))
  }

  crowding = [
    band.scenes[1][patch],
    band.scenes[2][patch],
    band.scenes[3][patch],
    band.scenes[4][patch],
  ]
  (tops, alias_readings) = entries_of(@tables, crowding, index)
  var readings = [u8(0); patch_pixels]
  own_readings = look_up(@own_readings, index)
  for k in 0..patch_pixels {
    readings[k] = if top_bytes[k] < tops[k] { own_readings[k] } else { alias_readings[k] }
  }

  prove every k in 0..patch_pixels {
    top_bytes[k] == tops[k]
      or i8.wrap(readings[k])
        == reading_of(@crystal, bit_of(lit, k), lit_neighbors(crowding, k), draw_of(draws, k))
  } by {
    @bytes_are_enough(bit_of(lit, k), lit_neighbors(crowding, k), draw_of(draws, k))
  }

  (readings, masks.bitmask_x64(k => top_bytes[k] == tops[k]))
}

// Returns each pixel's `tops` and `alias_readings`. `crowding` has masks of the pixels with at
// least one, two, three and four lit neighbors.
inline fn entries_of(tables: Tables, crowding: [u64; 4], index: Patch) -> (Patch, Patch) {
  claim same as entries_by_shuffles

  if has_avx512() {
    entries_by_shuffles(tables, crowding, index)
  } else {
    entries_by_gathers(tables, crowding, index)
  }
}

inline fn entries_by_shuffles(tables: Tables, crowding: [u64; 4], index: Patch) -> (Patch, Patch) {
  claim are_entries(result, tables, crowding, index)

  var tops = look_up(tables.tops[0], index), readings = look_up(tables.alias_readings[0], index)
  for count in 1..neighbor_counts {
    tops = choose(crowding[count - 1], look_up(tables.tops[count], index), tops)
    readings = choose(crowding[count - 1], look_up(tables.alias_readings[count], index), readings)
  }

  (tops, readings)
}

inline fn entries_by_gathers(tables: Tables, crowding: [u64; 4], index: Patch) -> (Patch, Patch) {
  claim are_entries(result, tables, crowding, index)

  counts = counts_of(crowding)
  var pairs = [u32(0); patch_pixels], tops = [u8(0); patch_pixels], readings = [u8(0); patch_pixels]
  for k in 0..patch_pixels {
    pairs[k] = tables.pairs[Int(u32(counts[k]) * 2 * shades + u32(index[k] & (2 * shades - 1)))]
  }

  for k in 0..patch_pixels { tops[k] = u8.wrap(pairs[k]) }
  for k in 0..patch_pixels { readings[k] = u8.wrap(pairs[k] >> 8) }
  (tops, readings)
}

inline fn counts_of(crowding: [u64; 4]) -> Patch {
  claim every k in 0..patch_pixels { result[k] == lit_neighbors(crowding, k) }

  var counts = [u8(0); patch_pixels]
  for count in 1..neighbor_counts {
    counts = choose(crowding[count - 1], [u8(count); patch_pixels], counts)
  }

  counts
}

spec fn are_entries(
  entries: (Patch, Patch),
  tables: Tables,
  crowding: [u64; 4],
  index: Patch,
) -> Bool {
  every k in 0..patch_pixels {
    (count, at) = (lit_neighbors(crowding, k), Int(index[k] & (2 * shades - 1)))
    entries.0[k] == tables.tops[count][at] and entries.1[k] == tables.alias_readings[count][at]
  }
}

spec fn lit_neighbors(crowding: [u64; 4], k: Shift) -> Int {
  if (crowding[3] >> k) & 1 == 1 {
    4
  } else if (crowding[2] >> k) & 1 == 1 {
    3
  } else if (crowding[1] >> k) & 1 == 1 {
    2
  } else if (crowding[0] >> k) & 1 == 1 {
    1
  } else {
    0
  }
}

// Returns the lowest and the highest byte of each pixel's draw.
inline fn ends_of(draws: Draws) -> (Patch, Patch) {
  claim every k in 0..patch_pixels {
    result.0[k] == u8.wrap(draw_of(draws, k)) and result.1[k] == draw_of(draws, k) >> 24
  }

  early = with_ends_inside(bytes_of(draws[0]), bytes_of(draws[1]))
  late = with_ends_inside(bytes_of(draws[2]), bytes_of(draws[3]))
  (in_pixel_order(early, late, 0), in_pixel_order(early, late, 3))
}

// Replaces the middle two bytes of each of `outer`'s draws with the ends of one of `inner`'s, so
// that one vector has the ends of both. Each four bytes become outer's lowest, inner's lowest,
// inner's highest and outer's highest. `k ^ 1` is what takes byte 1 from inner's 0, and byte 2 from
// its 3.
inline fn with_ends_inside(outer: [u8; 64], inner: [u8; 64]) -> [u8; 64] {
  var ends = [u8(0); 64]
  for k in 0..64 {
    ends[k] = if k % 4 == 0 or k % 4 == 3 { outer[k] } else { inner[k ^ 1] }
  }

  ends
}

// The mask has a byte for each page, and picks the last four of its eight pixels, whose ends are in
// `late`. The first four's are in `early`.
const late_pixels: u64 = 0xf0f0_f0f0_f0f0_f0f0

// Picks each pixel's lowest byte, or with a `flip` of 3 its highest, which is the mirror image
// among its four. Two shuffles of one vector each are quicker than one of both.
inline fn in_pixel_order(early: [u8; 64], late: [u8; 64], flip: Int) -> Patch {
  var left = [u8(0); patch_pixels], right = [u8(0); patch_pixels]
  for k in 0..patch_pixels { left[k] = early[low_byte_of(k) ^ flip] }
  for k in 0..patch_pixels { right[k] = late[low_byte_of(k) ^ flip] }
  choose(late_pixels, right, left)
}

// Where `with_ends_inside` leaves a pixel's lowest byte. Each page has eight bytes. An odd pixel's
// draw is its number's high half, four bytes on, and the inner number's pixels are one byte on. So
// a page's first four pixels are at its bytes 0, 4, 1 and 5, and so are its last four.
inline fn low_byte_of(pixel: Int) -> Int { pixel / 8 * 8 + pixel % 2 * 4 + pixel % 4 / 2 }

// Reads the pixels that tied, by the whole of their draws. The band ends with `row`.
inline fn Detector.settle(
  self,
  band: Band,
  tie_count: Size,
  rows: Size,
  row: Size,
  edit soft: [SoftWord],
  scan: ProofOnly<Scan>,
) {
  spec base = band_start(row)
  spec end = (row + 1) * patches
  require tie_count <= band_patches
  proved require identical(scan.crystal, @crystal), row < rows, rows == scan.pages.size
  proved require scan.has_scenes(band.scenes, base, end - base)
  proved require scan.has_ties(band, base, tie_count, end - base)
  proved require scan.is_read(soft, band, base, tie_count, end)
  claim every patch in 0..end {
    every k in 0..patch_pixels { scan.is_right(soft, patch, k) }
  }

  top = row - row % band_rows
  var next: Size = 0, ties = band.ties[0]
  while next < tie_count {
    invariant next >= tie_count or ties != 0
    invariant every other in 0..end {
      every k in 0..patch_pixels {
        if scan.is_right(old soft, other, k) { scan.is_right(soft, other, k) }
      }
    }

    invariant every done in 0..min(next + 1, tie_count) {
      every k in 0..patch_pixels {
        if bit_of(band.ties[done], k) {
          scan.is_right(soft, base + band.patches[done], k) or (done == next and bit_of(ties, k))
        }
      }
    }

    (at, patch) = (masks.first_set_bit(ties), band.patches[next])
    proof scan.band_gives_the_reading(band, base, patch, band.draws[next], at)
    reading = @read_pixel(band, patch, band.draws[next], at)
    x = patch % patches * patch_width + at % patch_width
    spec before = soft
    soft[at / patch_width * rows + top + patch / patches][x] = reading
    proof scan.pixel_is_stored(before, soft, base + patch, at)

    // This moves on without a branch, since it's hard to predict which patches have a second tie.
    (left, later) = (masks.clear_first_set_bit(ties), band.ties[next + 1])
    ties = if left == 0 { later } else { left }
    next += Int(left == 0)
  }
}

inline fn Detector.read_pixel(self, band: Band, patch: BandPatch, draws: Draws, at: Shift) -> i8 {
  spec is_lit = bit_of(band.scenes[lit_mask][patch], at)
  spec neighbors = lit_neighbors(band.crowding(patch), at)
  proved require every mask in 1..scene_masks {
    bit_of(band.scenes[mask][patch], at) == (neighbors >= mask)
  }

  claim result == reading_of(@crystal, is_lit, neighbors, draw_of(draws, at))

  var scene = bit_at(band.scenes[lit_mask][patch], at) * neighbor_counts
  for mask in 1..scene_masks {
    invariant scene == Int(is_lit) * neighbor_counts + min(neighbors, mask - 1)

    scene += bit_at(band.scenes[mask][patch], at)
  }

  draw = u32.wrap(draws[at % patch_width / 2][at / patch_width] >> (at % 2 * 32))
  entry = @crystal.slots[scene * shades + alias.slot_of(draw)]
  @crystal.soft_of_shade[alias.outcome(draw, entry)]
}

inline fn bit_at(word: u64, x: Shift) -> Int {
  claim result == Int(bit_of(word, x))

  Int((word >> x) & 1)
}

inline fn look_up(table: Table, index: Patch) -> Patch {
  claim every k in 0..patch_pixels { result[k] == table[index[k] & (2 * shades - 1)] }

  entries = copy table
  var found = [u8(0); patch_pixels]
  for k in 0..patch_pixels { found[k] = entries[Int(index[k] & (2 * shades - 1))] }
  found
}

inline fn choose(mask: u64, if_set: Patch, if_clear: Patch) -> Patch {
  claim every k in 0..patch_pixels {
    result[k] == if (mask >> k) & 1 == 1 { if_set[k] } else { if_clear[k] }
  }

  var chosen = [u8(0); patch_pixels]
  for k in 0..patch_pixels {
    chosen[k] = if (mask >> k) & 1 == 1 { if_set[k] } else { if_clear[k] }
  }

  chosen
}

inline fn bytes_of(words: [u64; 8]) -> [u8; 64] {
  claim every k in 0..64 { result[k] == byte_of(words[k / 8], k % 8) }

  var bytes = [u8(0); 64]
  for k in 0..8 { bytes.store_le64(8 * k, words[k]) }
  bytes
}

inline fn words_of(bytes: [u8; 64]) -> [u64; 8] {
  claim every k in 0..64 { bytes[k] == byte_of(result[k / 8], k % 8) }

  var words = [u64(0); 8]
  for k in 0..8 { words[k] = bytes.load_le64(8 * k) }
  words
}
