// One page's random numbers: xoshiro256**, seeded by SplitMix64. This is what each lane of
// `LaneStreams` is proved to give, and none of it is built into the program.

pub spec data Stream { a: u64, b: u64, c: u64, d: u64 }

// Each stream starts from the next four of SplitMix64's numbers.
pub spec fn Stream.numbered(seed: u64, index: Int) -> Stream {
  opaque

  before = u64.wrap(index) *% 4
  Stream {
    a: splitmix(seed, before +% 1),
    b: splitmix(seed, before +% 2),
    c: splitmix(seed, before +% 3),
    d: splitmix(seed, before +% 4),
  }
}

spec fn splitmix(seed: u64, steps: u64) -> u64 {
  state = seed +% steps *% 0x9e37_79b9_7f4a_7c15
  once = (state ^ (state >> 30)) *% 0xbf58_476d_1ce4_e5b9
  twice = (once ^ (once >> 27)) *% 0x94d0_49bb_1331_11eb
  twice ^ (twice >> 31)
}

pub spec fn Stream.first(self) -> u64 { (@b *% 5).rotate_left(7) *% 9 }

pub spec fn Stream.rest(self) -> Stream {
  opaque

  Stream {
    a: @a ^ @b ^ @d,
    b: @a ^ @b ^ @c,
    c: @a ^ @c ^ (@b <<% 17),
    d: (@b ^ @d).rotate_left(45),
  }
}

// What's left once `count` numbers have been drawn.
pub spec fn Stream.after(self, count: Int) -> Stream {
  decreases count

  if count <= 0 { self } else { @after(count - 1).rest() }
}

pub spec fn Stream.number(self, at: Int) -> u64 { @after(at).first() }
