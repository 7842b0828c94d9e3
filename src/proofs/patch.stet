// Why the byte tables and the shuffles give a patch's pixels their own readings.
part of detector

// Whether the tables have the crystal's entry for this count of neighbors, at this index.
spec fn has_entry(crystal: Crystal, count: Int, index: Int, top: u8, alias_reading: u8) -> Bool {
  opaque

  require 0 <= count < neighbor_counts, 0 <= index < 2 * shades

  entry = crystal.slots[(index / shades * neighbor_counts + count) * shades + index % shades]
  top == entry >> 24 and alias_reading == u8.wrap(crystal.soft_of_shade[alias.slot_of(entry)])
}

spec fn draw_of(draws: Draws, pixel: Shift) -> u32 {
  half_of(draws[pixel % patch_width / 2][pixel / patch_width], pixel % 2)
}

spec fn Band.crowding(self, patch: BandPatch) -> [u64; 4] {
  [@scenes[1][patch], @scenes[2][patch], @scenes[3][patch], @scenes[4][patch]]
}

spec fn index_of(is_lit: Bool, draw: u32) -> Int { Int(is_lit) * shades + alias.slot_of(draw) }

proof fn Detector.bytes_are_enough(self, is_lit: Bool, count: Size, draw: u32) {
  require count < neighbor_counts

  spec index = index_of(is_lit, draw)
  spec top = @tables.tops[count][index]
  claim if draw >> 24 != top {
    reading_of(@crystal, is_lit, count, draw) == i8.wrap(
      if draw >> 24 < top { @own_readings[index] } else { @tables.alias_readings[count][index] }
    )
  }

  prove has_entry(@crystal, count, index, top, @tables.alias_readings[count][index])
}
