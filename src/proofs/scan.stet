// How the detector's patches, bands and ties add up to every pixel of eight pages.
part of detector

// One call of `read`. Here patches are numbered from the top of the pages.
spec data Scan { crystal: Crystal, pages: List<Words>, streams: LaneStreams }

spec fn Scan.exposure(self, lane: Lane) -> Exposure {
  Exposure { crystal: @crystal, page: page_of(@pages, lane), noise: @streams.lane(lane) }
}

// The first patch of the band that this row is in.
spec fn band_start(row: Int) -> Int { (row - row % band_rows) * patches }

spec fn x_of(patch: Int, pixel: Shift) -> Shift {
  patch.floor_mod(patches) * patch_width + pixel % patch_width
}

// A pixel's bit in one of the masks of Scenes.
spec fn is_in_mask(above: u64, word: u64, below: u64, mask: Int, x: Int) -> Bool {
  opaque

  if mask == lit_mask { bit_of(word, x) } else { lit_around(above, word, below, x) >= mask }
}

spec fn Scan.row(self, row: Int) -> Words { @pages.get(row) else [0; lanes] }

spec fn is_mask(
  above: Words,
  words: Words,
  below: Words,
  mask: Int,
  patch: Int,
  bits: u64,
) -> Bool {
  opaque

  every k in 0..patch_pixels {
    lane = k / patch_width
    bit_of(bits, k) == is_in_mask(
      above[lane],
      words[lane],
      below[lane],
      mask,
      patch * patch_width + k % patch_width,
    )
  }
}

spec fn Scan.has_mask(self, mask: Int, patch: Int, bits: u64) -> Bool {
  row = patch / patches
  is_mask(@row(row - 1), @row(row), @row(row + 1), mask, patch % patches, bits)
}

// Whether a band that starts at patch `base` has the scenes of its first `count` patches.
spec fn Scan.has_scenes(self, scenes: BandScenes, base: Int, count: Int) -> Bool {
  count <= band_patches and every mask in 0..scene_masks {
    every patch in 0..count { @has_mask(mask, base + patch, scenes[mask][patch]) }
  }
}

spec fn Scan.has_draws(self, patch: Int, draws: Draws) -> Bool {
  opaque

  every pair in 0..numbers_per_patch {
    every lane in 0..lanes {
      draws[pair][lane] == @streams.lane(lane).number(numbers_per_patch * patch + pair)
    }
  }
}

spec fn Scan.reading(self, patch: Int, pixel: Shift) -> i8 {
  opaque

  @exposure(pixel / patch_width).reading(patch / patches, x_of(patch, pixel))
}

proof fn Scan.band_gives_the_reading(
  self,
  band: Band,
  base: Size,
  patch: BandPatch,
  draws: Draws,
  k: Shift,
) {
  require every mask in 0..scene_masks { @has_mask(mask, base + patch, band.scenes[mask][patch]) }

  require @has_draws(base + patch, draws)

  spec count = lit_neighbors(band.crowding(patch), k)
  claim @reading(base + patch, k)
    == reading_of(@crystal, bit_of(band.scenes[lit_mask][patch], k), count, draw_of(draws, k))
  claim every mask in 1..scene_masks { bit_of(band.scenes[mask][patch], k) == (count >= mask) }

  (row, x, lane) = ((base + patch) / patches, x_of(base + patch, k), k / patch_width)
  (above, word, below) = (@row(row - 1)[lane], @row(row)[lane], @row(row + 1)[lane])
  prove every mask in 0..scene_masks {
    bit_of(band.scenes[mask][patch], k)
      == if mask == lit_mask { bit_of(word, x) } else { lit_around(above, word, below, x) >= mask }
  } by {
    unfold is_mask(
      @row(row - 1),
      @row(row),
      @row(row + 1),
      mask,
      (base + patch) % patches,
      band.scenes[mask][patch],
    )
  }

  prove @exposure(lane).lit_neighbors(row, x) == lit_around(above, word, below, x)
}

// Where a row of one of the pages is, among the readings of them all.
spec fn place_of(rows: Int, lane: Int, row: Int) -> Int {
  opaque

  lane * rows + row
}

proof fn places_differ(rows: Size, lane: Lane, row: Int, other_lane: Lane, other_row: Int) {
  about place_of(rows, lane, row), place_of(rows, other_lane, other_row)

  require 0 <= row < rows, 0 <= other_row < rows

  claim if place_of(rows, lane, row) == place_of(rows, other_lane, other_row) {
    lane == other_lane and row == other_row
  }
}

spec fn Scan.is_right(self, soft: [SoftWord], patch: Int, pixel: Shift) -> Bool {
  opaque

  soft.get(place_of(@pages.size, pixel / patch_width, patch / patches)) is some(word)
    and word[x_of(patch, pixel)] == @reading(patch, pixel)
}

// Whether the pixel is among the ties that the band's first `count` entries have put aside.
spec fn is_tied(
  tied_patches: [BandPatch],
  ties: [u64],
  count: Int,
  patch: Int,
  pixel: Int,
) -> Bool {
  any at in 0..count {
    tied_patches.get(at) == patch and bit_of(ties.get(at) else 0, pixel)
  }
}

// Whether the band's first `count` entries are ties in patches before `end`, with their draws.
spec fn Scan.has_ties(self, band: Band, base: Int, count: Int, end: Int) -> Bool {
  count <= band_patches and every at in 0..count {
    band.patches[at] < end
      and band.ties[at] != 0
      and @has_draws(base + band.patches[at], band.draws[at])
  }
}

// Whether each pixel before patch `end` has its reading, or has been put aside.
spec fn Scan.is_read(
  self,
  soft: [SoftWord],
  band: Band,
  base: Int,
  tie_count: Int,
  end: Int,
) -> Bool {
  every patch in 0..end {
    every k in 0..patch_pixels {
      @is_right(soft, patch, k) or is_tied(band.patches, band.ties, tie_count, patch - base, k)
    }
  }
}

proof fn Scan.pixel_is_stored(
  self,
  before: [SoftWord],
  after: [SoftWord],
  patch: Size,
  pixel: Shift,
) {
  spec place = pixel / patch_width * @pages.size + patch / patches

  require patch / patches < @pages.size, after.size == before.size, place < after.size
  require after[place][x_of(patch, pixel)] == @reading(patch, pixel)
  require every at in 0..after.size {
    every x in 0..word_bits {
      (at == place and x == x_of(patch, pixel)) or after[at][x] == before[at][x]
    }
  }

  claim @is_right(after, patch, pixel)
  claim every other in 0..@pages.size * patches {
    every k in 0..patch_pixels {
      if @is_right(before, other, k) { @is_right(after, other, k) }
    }
  }
}

// Whether a row's readings have gone to each of the pages, and no other row has changed.
spec fn is_stored(
  readings: [Words; patches],
  rows: Int,
  row: Int,
  before: [SoftWord],
  after: [SoftWord],
  pages: Int,
) -> Bool {
  pages <= lanes
    and (every lane in 0..pages {
      after.get(place_of(rows, lane, row)) is some(word) and every x in 0..word_bits {
        word[x] == i8.wrap(byte_of(readings[x / patch_width][lane], x % patch_width))
      }
    })
    and every lane in 0..lanes {
      every earlier in 0..row {
        identical(
          after.get(place_of(rows, lane, earlier)),
          before.get(place_of(rows, lane, earlier)),
        )
      }
    }
}

spec fn Scan.is_in_patch(self, readings: Words, patch: Int, k: Shift) -> Bool {
  i8.wrap(byte_of(readings[k / patch_width], k % patch_width)) == @reading(patch, k)
}

proof fn Scan.row_is_stored(
  self,
  readings: [Words; patches],
  row: Size,
  before: [SoftWord],
  after: [SoftWord],
  patch: Size,
  k: Shift,
) {
  require is_stored(readings, @pages.size, row, before, after, lanes), patch / patches <= row
  claim @is_right(after, patch, k)
    == if patch / patches < row {
      @is_right(before, patch, k)
    } else {
      @is_in_patch(readings[patch % patches], patch, k)
    }
}

proof fn Scan.page_is_read(self, soft: [SoftWord], lane: Lane) {
  spec rows = @pages.size

  require soft.size == lanes * rows
  require every patch in 0..rows * patches {
    every k in 0..patch_pixels { @is_right(soft, patch, k) }
  }

  claim soft[lane * rows..lane * rows + rows] == @exposure(lane).readings()

  prove every row in 0..rows {
    every x in 0..word_bits {
      soft[lane * rows + row][x] == @exposure(lane).readings()[row][x]
    }
  } by {
    (patch, k) = (row * patches + x / patch_width, lane * patch_width + x % patch_width)
    prove patch / patches == row and k / patch_width == lane and x_of(patch, k) == x
    prove @is_right(soft, patch, k)
    unfold @is_right(soft, patch, k)
    unfold place_of(rows, lane, row)
  }
}
