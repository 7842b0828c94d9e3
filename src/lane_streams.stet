// Eight of `random`'s streams side by side, one in each vector lane. They give exactly the numbers
// that `random.stream` does, which are xoshiro256**'s, seeded by SplitMix64. This is the tuned code
// for the definition in stream.stet.
import cpu/simd512
import ./stream { Stream }

pub const lanes = 8
pub type Lane = Int where 0 <= it < lanes

// One number from each stream, or one word from each of the pages that they're for.
pub type Words = [u64; lanes]

pub spec fn page_of(pages: [Words], lane: Lane) -> List<u64> { pages.map(words => words[lane]) }

// The usual state (a, b, c, d) is kept as b, and the next step's b, a and b ^ d. That gives the
// same numbers, and a step takes one instruction less.
pub type LaneStreams { b: Words, next_b: Words, next_a: Words, next_mix: Words }

pub spec fn LaneStreams.lane(self, k: Lane) -> Stream {
  usual_state(@b[k], @next_b[k], @next_a[k], @next_mix[k])
}

spec fn usual_state(b: u64, next_b: u64, next_a: u64, next_mix: u64) -> Stream {
  opaque

  mix = (next_mix ^ next_b).rotate_right(45)
  Stream { a: next_a ^ mix, b, c: next_b ^ next_a ^ mix ^ b, d: mix ^ b }
}

const splitmix_step: u64 = 0x9e37_79b9_7f4a_7c15

// Returns the seed's streams from number `first` on.
pub simd fn LaneStreams.new(seed: u64, first: Int) -> LaneStreams {
  claim every k in 0..lanes { result.lane(k) == Stream.numbered(seed, first + k) }

  simd512.enable()

  var streams = LaneStreams {
    b: [0; lanes],
    next_b: [0; lanes],
    next_a: [0; lanes],
    next_mix: [0; lanes],
  }

  for k in 0..lanes {
    invariant every done in 0..k { streams.lane(done) == Stream.numbered(seed, first + done) }

    start = seed +% (u64.wrap(first) +% u64(k)) *% 4 *% splitmix_step
    (a, b, c, d) = (splitmix(start, 1), splitmix(start, 2), splitmix(start, 3), splitmix(start, 4))
    prove u64.wrap(first) +% u64(k) == u64.wrap(first + k)
    prove Stream { a, b, c, d } == Stream.numbered(seed, first + k)
    proof state_is_kept(a, b, c, d)
    streams.b[k] = b
    streams.next_b[k] = a ^ b ^ c
    streams.next_a[k] = a ^ b ^ d
    streams.next_mix[k] = a ^ b ^ c ^ (b ^ d).rotate_left(45)
  }

  streams
}

inline fn splitmix(start: u64, steps: u64) -> u64 {
  var bits = start +% steps *% splitmix_step
  bits = (bits ^ (bits >> 30)) *% 0xbf58_476d_1ce4_e5b9
  bits = (bits ^ (bits >> 27)) *% 0x94d0_49bb_1331_11eb
  bits ^ (bits >> 31)
}

pub inline fn LaneStreams.next(edit self) -> Words {
  claim every k in 0..lanes {
    result[k] == (old self).lane(k).first() and @lane(k) == (old self).lane(k).rest()
  }

  var numbers = [u64(0); lanes]
  for k in 0..lanes {
    b = @b[k]
    numbers[k] = (b *% 5).rotate_left(7) *% 9
    @b[k] = @next_b[k]
    @next_b[k] = b ^ (b <<% 17) ^ @next_a[k]
    @next_a[k] ^= @next_mix[k]
    @next_mix[k] = @next_mix[k].rotate_left(45) ^ @next_b[k]
  }

  numbers
}

// Fills `words` with the streams' next numbers.
pub simd fn LaneStreams.fill(edit self, edit words: [Words]) {
  claim every at in 0..words.size {
    every k in 0..lanes { words[at][k] == (old self).lane(k).number(at) }
  }

  claim @are_after(old self, words.size)

  simd512.enable()

  var streams = copy self
  for at in 0..words.size { words[at] = streams.next() }

  self = streams
}

pub spec fn LaneStreams.are_after(self, start: LaneStreams, count: Int) -> Bool {
  every k in 0..lanes { @lane(k) == start.lane(k).after(count) }
}

proof fn state_is_kept(a: u64, b: u64, c: u64, d: u64) {
  claim usual_state(b, a ^ b ^ c, a ^ b ^ d, a ^ b ^ c ^ (b ^ d).rotate_left(45))
    == Stream { a, b, c, d }
}
