// A layered offset min-sum decoder in saturating 8-bit arithmetic. A layer's 64 checks share
// no bit, so they run side by side, one in each vector lane.
//
// A word's totals are its bits' readings, plus the latest message from each check. They're left as
// the last layer rotated them, so that a block costs one rotation and not two.
part proofs/decoder, proofs/layer

import masks
import cpu/simd512
import ./code { Code, Shift, bit_of, sum_of, word_bits }
import ./crystal { SoftWord }
import ./min_sum {
  Decoding, is_odd, least_but, least_of, magnitude, place_of, reply, saturated, word_of,
}

// A check's message is the least magnitude among its other bits, weakened by one step. So capping
// the magnitudes here keeps the messages within 6 bits.
const max_magnitude = 32
type Magnitude = u8 where it <= max_magnitude
const greatest: [Magnitude; word_bits] = [max_magnitude; word_bits]

// A large page's messages don't fit in the nearest cache, so short layers fetch them this far
// ahead. In a long layer's loop, the processor does that by itself.
const prefetch_edges = 24

// A block of the code, with the rotation that takes its word's totals from the layer before.
data Edge { column: u32, turn: Turn }
type Turn = u8 where it < word_bits

pub type Iteration = Int where it >= 0

// The working memory for one code, which can be reused from page to page.
pub type Decoder {
  degrees: List<Size>,      // how many edges each layer has
  first_edges: List<Edge>,  // for the first iteration, which starts from totals that aren't rotated
  later_edges: List<Edge>,
  turns: List<Shift>,        // how far each word's totals are rotated at the end of an iteration
  messages: List<SoftWord>,  // from checks to bits, for each edge
}
  where messages.size == first_edges.size,
    messages.size == later_edges.size,
    every edge in first_edges { edge.column < turns.size },
    every edge in later_edges { edge.column < turns.size }

pub fn Decoder.new(code: Code) -> Decoder {
  claim result.is_for(code)

  var turns = List<Shift>.filled(code.words, 0)
  first_edges = edges_of(code, edit turns, is_first: proof_only(true))
  later_edges = edges_of(code, edit turns, is_first: proof_only(false))
  prove every column in 0..code.words { turns[column] == turn_at(code, false, 0, column) } by {
    turns_repeat(code, code.layers.size, column)
  }

  Decoder {
    degrees: code.layers.map(layer => layer.size),
    messages: List.filled(first_edges.size, [0; word_bits]),
    first_edges,
    later_edges,
    turns,
  }
}

// Whether this is the working memory for that code, whatever pages it has been used on.
pub spec fn Decoder.is_for(self, code: Code) -> Bool {
  @degrees == code.layers.map(layer => layer.size)
    and are_edges(code, true, @first_edges, code.layers.size)
    and are_edges(code, false, @later_edges, code.layers.size)
    and are_turns(code, false, 0, @turns)
}

// Follows each word's rotation through one iteration.
fn edges_of(code: Code, edit turns: [Shift], is_first: ProofOnly<Bool>) -> List<Edge> {
  proved require are_turns(code, is_first, 0, turns)
  claim are_edges(code, is_first, result, code.layers.size)
  claim are_turns(code, is_first, code.layers.size, turns)

  var edges = List<Edge>()
  for layer, blocks in code.layers {
    spec earlier = edges
    for at, block in blocks {
      invariant edges.size == earlier.size + at and edges[..earlier.size] == earlier
      invariant every done in 0..at {
        is_edge(code, is_first, layer, done, edges[earlier.size + done])
      }

      invariant turns.size == code.words and every column in 0..code.words {
        turns[column] == turn_at(
          code,
          is_first,
          layer + Int(place_of(blocks, column) is some(place) and place < at),
          column,
        )
      }

      proof places_are_unique(code, layer)
      turn = (block.shift - turns[block.column]).floor_mod(word_bits)
      edges.push(Edge { column: u32(block.column), turn: u8(turn) })
      turns[block.column] = block.shift
    }
  }

  edges
}

// Leaves its best guess in `page`, and returns whether it calls that page good. It stops at the
// first codeword that it reaches, which may not be the one that was written. `totals` starts as the
// page's readings, and is used up.
//
// `known` can be any codeword. It only saves testing the parity of a guess that equals it.
pub fn Decoder.decode(
  edit self,
  code: Code,
  edit totals: [SoftWord],
  max_iterations: Iteration,
  known: [u64],
  edit page: [u64],
) -> Bool {
  spec decoding = Decoding { code, readings: old totals }
  require totals.size == code.words, page.size == code.words, @turns.size == code.words
  proved require @is_for(code), known.size == code.words and code.is_codeword(known)
  claim result == code.is_codeword(page)
  claim @is_for(code)

  // So neither `known` nor an earlier page can change the answer.
  claim page == decoding.answer(max_iterations)

  var iterations = 0
  loop {
    invariant 0 <= iterations <= max_iterations and @is_for(code)
    invariant decoding.answer_from(iterations, max_iterations) == decoding.answer(max_iterations)

    // The totals and messages are min-sum's, so each guess is too.
    invariant has_reached(decoding, iterations, 0, totals, @messages)

    is_first = iterations == 0
    proof signs_are_the_guess(self, decoding, iterations, totals)
    if iterations == max_iterations or @first_layer_holds(totals, is_first) {
      @decide(totals, is_first, edit page)
      if page == known or code.is_codeword(page) { return true }
      if iterations == max_iterations { return false }
    }

    prove not code.passes(decoding.guess(iterations))
    if is_first {
      @first_iteration(edit totals, proof_only(decoding))
    } else {
      @later_iteration(edit totals, proof_only(decoding), proof_only(iterations))
    }

    iterations += 1
  }
}

// Most pages that aren't yet codewords fail this, which is much quicker than deciding every word.
simd fn Decoder.first_layer_holds(self, totals: [SoftWord], is_first: Bool) -> Bool {
  require totals.size == @turns.size
  claim result
    == (signs_sum(if is_first { @first_edges } else { @later_edges }, totals, @degrees[0]) == 0)

  simd512.enable()

  edges = if is_first { @first_edges[..] } else { @later_edges[..] }
  var syndrome: u64 = 0
  for at, edge in edges[..@degrees[0]] {
    invariant syndrome == signs_sum(edges, totals, at)

    syndrome ^= sign_bits(totals[edge.column]).rotate_right(Int(edge.turn))
  }

  syndrome == 0
}

simd fn Decoder.decide(self, totals: [SoftWord], is_first: Bool, edit page: [u64]) {
  require page.size == totals.size, @turns.size == totals.size
  claim every column in 0..page.size {
    page[column] == sign_bits(totals[column]).rotate_left(if is_first { 0 } else { @turns[column] })
  }

  simd512.enable()

  for column, total in totals {
    signs = sign_bits(total)
    page[column] = if is_first { signs } else { signs.rotate_left(@turns[column]) }
  }
}

inline fn sign_bits(word: SoftWord) -> u64 { masks.bitmask_x64(k => word[k] < 0) }

simd fn Decoder.first_iteration(edit self, edit totals: [SoftWord], decoding: ProofOnly<Decoding>) {
  require totals.size == @turns.size
  proved require @is_for(decoding.code), has_reached(decoding, 0, 0, totals, @messages)
  claim has_reached(decoding, 1, 0, totals, @messages)

  simd512.enable()
  iterate(
    @degrees,
    @first_edges,
    edit totals,
    edit @messages,
    decoding,
    proof_only(0),
    is_first: true,
  )
}

simd fn Decoder.later_iteration(
  edit self,
  edit totals: [SoftWord],
  decoding: ProofOnly<Decoding>,
  iteration: ProofOnly<Iteration>,
) {
  require totals.size == @turns.size
  proved require @is_for(decoding.code), iteration > 0
  proved require has_reached(decoding, iteration, 0, totals, @messages)
  claim has_reached(decoding, iteration + 1, 0, totals, @messages)

  simd512.enable()
  iterate(@degrees, @later_edges, edit totals, edit @messages, decoding, iteration, is_first: false)
}

// The first iteration has no messages to take back, so it never reads the last page's.
inline fn iterate(
  degrees: [Size],
  all_edges: [Edge],
  edit totals: [SoftWord],
  edit all_messages: [SoftWord],
  decoding: ProofOnly<Decoding>,
  iteration: ProofOnly<Iteration>,
  is_first: Bool,
) {
  spec code = decoding.code
  require all_messages.size == all_edges.size
  proved require is_first == (iteration == 0), degrees == code.layers.map(layer => layer.size)
  proved require are_edges(code, is_first, all_edges, code.layers.size)
  proved require has_reached(decoding, iteration, 0, totals, all_messages)
  claim has_reached(decoding, iteration + 1, 0, totals, all_messages)

  var start: Size = 0
  for layer, degree in degrees {
    invariant start == start_of(code, layer)

    // It keeps in step with the definition, a layer at a time.
    invariant has_reached(decoding, iteration, layer, totals, all_messages)

    spec (totals_before, messages_before) = (totals, all_messages)
    update_layer(
      all_edges[start..start + degree],
      edit totals,
      edit all_messages[start..start + degree],
      is_first,
    )
    proof layer_is_min_sum(
      decoding, iteration, layer, all_edges, totals_before, messages_before, totals, all_messages,
    )
    start += degree
  }

  proof next_iteration_starts(decoding, iteration, totals, all_messages)
}

inline fn update_layer(
  edges: [Edge],
  edit totals: [SoftWord],
  edit messages: [SoftWord],
  is_first: Bool,
) {
  spec update = Update { edges, totals: old totals, messages: old messages, is_first }
  require messages.size == edges.size
  claim if are_apart(edges, totals.size) { update.is_done(0, edges.size, totals, messages) }

  match edges.size {
    4 => update_short_layer<4>(edges, edit totals, edit messages, is_first)
    5 => update_short_layer<5>(edges, edit totals, edit messages, is_first)
    6 => update_short_layer<6>(edges, edit totals, edit messages, is_first)
    7 => update_short_layer<7>(edges, edit totals, edit messages, is_first)
    8 => update_short_layer<8>(edges, edit totals, edit messages, is_first)
    9 => update_short_layer<9>(edges, edit totals, edit messages, is_first)
    10 => update_short_layer<10>(edges, edit totals, edit messages, is_first)
    11 => update_short_layer<11>(edges, edit totals, edit messages, is_first)
    12 => update_short_layer<12>(edges, edit totals, edit messages, is_first)
    13 => update_short_layer<13>(edges, edit totals, edit messages, is_first)
    14 => update_short_layer<14>(edges, edit totals, edit messages, is_first)
    15 => update_short_layer<15>(edges, edit totals, edit messages, is_first)
    else => update_any_layer(edges, edit totals, edit messages, is_first)
  }
}

// Holds the whole layer in registers. The least magnitude among a bit's others is the lesser of
// the least before it and the least after it.
inline fn update_short_layer<n>(
  edges: [Edge],
  edit totals: [SoftWord],
  edit messages: [SoftWord],
  is_first: Bool,
) {
  spec update = Update { edges, totals: old totals, messages: old messages, is_first }
  require edges.size == n, messages.size == n
  claim if are_apart(edges, totals.size) { update.is_done(0, edges.size, totals, messages) }

  var rests = [[i8(0); word_bits]; n], before = [greatest; n]
  var least = greatest, signs = [i8(0); word_bits]
  for at in 0..n {
    invariant every done in 0..at { update.is_input(done, rests[done]) }
    invariant every done in 0..at {
      every k in 0..word_bits { before[done][k] == least_of(update.inputs(k), 0, done) }
    }

    invariant every k in 0..word_bits { least[k] == least_of(update.inputs(k), 0, at) }
    invariant every k in 0..word_bits { (signs[k] < 0) == is_odd(update.inputs(k), at) }

    rests[at] = rest_of(totals, edges[at], messages[at], is_first)
    before[at] = least
    messages.prefetch(at + prefetch_edges)
    for k in 0..word_bits {
      least[k] = min(least[k], rests[at][k].abs())
      signs[k] = sign_of_product(signs[k], rests[at][k])
    }
  }

  var after = [u8(0); word_bits]
  for at in reverse 0..n {
    invariant if are_apart(edges, totals.size) { update.is_done(at, n, totals, messages) }
    invariant if at < n {
      every k in 0..word_bits {
        min(after[k], max_magnitude) == least_of(update.inputs(k), at, n)
      }
    }

    prove every k in 0..word_bits {
      least_of(update.inputs(k), at, n)
        == min(magnitude(update.inputs(k)[at]), least_of(update.inputs(k), at + 1, n))
    } by {
      least_from_the_front(update.inputs(k), at, n)
    }

    rest = copy rests[at]
    prove update.is_input(at, rest)
    var message = [i8(0); word_bits]
    for k in 0..word_bits {
      others = if at == n - 1 { before[at][k] } else { min(before[at][k], after[k]) }
      after[k] = if at == n - 1 { rest[k].abs() } else { min(after[k], rest[k].abs()) }
      message[k] = with_sign(strength_of(others), sign_of_product(signs[k], rest[k]))
    }

    prove every k in 0..word_bits { message[k] == reply(update.inputs(k), at) }

    total = total_of(rest, message)
    messages[at] = message
    totals[edges[at].column] = total
  }
}

// Keeps only each check's two least magnitudes, which takes fewer stores in a long layer.
inline fn update_any_layer(
  edges: [Edge],
  edit totals: [SoftWord],
  edit messages: [SoftWord],
  is_first: Bool,
) {
  spec update = Update { edges, totals: old totals, messages: old messages, is_first }
  require messages.size == edges.size
  claim if are_apart(edges, totals.size) { update.is_done(0, edges.size, totals, messages) }

  var least = greatest, second = greatest, signs = [i8(0); word_bits]
  for at, edge in edges {
    invariant every done in 0..at { update.is_input(done, messages[done]) }
    invariant every k in 0..word_bits { are_two_least(update.inputs(k), at, least[k], second[k]) }
    invariant every k in 0..word_bits { (signs[k] < 0) == is_odd(update.inputs(k), at) }

    rest = rest_of(totals, edge, messages[at], is_first)
    prove every k in 0..word_bits {
      next = magnitude(update.inputs(k)[at])
      are_two_least(
        update.inputs(k),
        at + 1,
        min(least[k], next),
        min(second[k], max(least[k], next)),
      )
    }

    for k in 0..word_bits {
      (lesser, greater) = in_order(least[k], rest[k].abs())
      least[k] = lesser
      second[k] = min(second[k], greater)
      signs[k] = sign_of_product(signs[k], rest[k])
    }

    messages[at] = rest
  }

  var for_most = [i8(0); word_bits], for_least = [i8(0); word_bits]
  for k in 0..word_bits {
    for_most[k] = with_sign(strength_of(least[k]), signs[k])
    for_least[k] = with_sign(strength_of(second[k]), signs[k])
  }

  for at, edge in edges {
    invariant if are_apart(edges, totals.size) { update.is_done(0, at, totals, messages) }

    rest = copy messages[at]
    prove update.is_input(at, rest)
    var message = [i8(0); word_bits]
    for k in 0..word_bits {
      if_positive = if rest[k].abs() == least[k] { for_least[k] } else { for_most[k] }
      message[k] = with_sign(if_positive, rest[k])
    }

    prove every k in 0..word_bits { message[k] == reply(update.inputs(k), at) }

    total = total_of(rest, message)
    totals[edge.column] = total
    messages[at] = message
  }
}

// Returns what's left of an edge's totals without its own last message.
inline fn rest_of(totals: [SoftWord], edge: Edge, message: SoftWord, is_first: Bool) -> SoftWord {
  claim edge.column < totals.size and every k in 0..word_bits {
    result[k] == saturated(
      Int(totals[edge.column][(k + edge.turn) % word_bits]) - if is_first { 0 } else { message[k] }
    )
  }

  var rest = rotated(totals[edge.column], edge.turn)
  if not is_first {
    for k in 0..word_bits { rest[k] = rest[k].saturating_sub(message[k]) }
  }

  rest
}

inline fn total_of(rest: SoftWord, message: SoftWord) -> SoftWord {
  claim every k in 0..word_bits { result[k] == saturated(Int(rest[k]) + message[k]) }

  var total = [i8(0); word_bits]
  for k in 0..word_bits { total[k] = rest[k].saturating_add(message[k]) }
  total
}

// Min-sum overstates how sure a check is, so each message is weakened by one step, which is half a
// nat. Scaling would do that too, but it makes messages die away along the parity staircase, and
// that gives low-rate codes a floor.
inline fn strength_of(magnitude: Magnitude) -> i8 { i8(magnitude.saturating_sub(1)) }

// `sign < 0` compiles to an instruction that waits for the busiest unit, and this test doesn't.
inline fn with_sign(value: i8, sign: i8) -> i8 {
  claim if value > -128 {
    result == if sign < 0 { -value } else { value }
  }

  if sign <= -1 { 0 -% value } else { value }
}

inline fn sign_of_product(a: i8, b: i8) -> i8 {
  claim (result < 0) == ((a < 0) != (b < 0))

  a ^ b
}

// `max` would wait for the unit that does `min`.
inline fn in_order(a: u8, b: u8) -> (u8, u8) {
  claim result.0 == min(a, b) and result.1 == max(a, b)

  lesser = min(a, b)
  (lesser, a ^ b ^ lesser)
}

// For each turn, the lane that each lane is taken from.
const rotations = all_rotations()

fn all_rotations() -> [[u8; word_bits]; word_bits] {
  var sources = [[u8(0); word_bits]; word_bits]
  for turn in 0..word_bits {
    for k in 0..word_bits { sources[turn][k] = u8((k + turn) % word_bits) }
  }

  sources
}

inline fn rotated(word: SoftWord, turn: Turn) -> SoftWord {
  claim same as rotated_by_shuffle

  if has_avx512() { rotated_by_shuffle(word, turn) } else { rotated_by_quarters(word, turn) }
}

inline fn rotated_by_shuffle(word: SoftWord, turn: Turn) -> SoftWord {
  claim every k in 0..word_bits { result[k] == word[(k + turn) % word_bits] }

  (lanes, sources) = (copy word, copy rotations[turn])
  var turned = [i8(0); word_bits]
  for k in 0..word_bits { turned[k] = lanes[Int(sources[k] & (word_bits - 1))] }
  turned
}

// Narrower vectors can't shuffle a whole word. So this loads its quarters in their new order, and
// shuffles only within each.
inline fn rotated_by_quarters(word: SoftWord, turn: Turn) -> SoftWord {
  claim every k in 0..word_bits { result[k] == word[(k + turn) % word_bits] }

  (whole, part) = (Int(turn / quarter), turn % quarter)
  var turned = [i8(0); word_bits]
  for at in 0..4 {
    var near = [i8(0); quarter], far = [i8(0); quarter]
    for k in 0..quarter { near[k] = word[(whole + at) % 4 * quarter + k] }
    for k in 0..quarter { far[k] = word[(whole + at + 1) % 4 * quarter + k] }

    var mixed = [i8(0); quarter], shuffled = [i8(0); quarter]
    for k in 0..quarter {
      mixed[k] = if u8(k) >= part { near[k] } else { far[k] }
    }

    for k in 0..quarter { shuffled[k] = mixed[Int((u8(k) + part) & (quarter - 1))] }
    for k in 0..quarter { turned[at * quarter + k] = shuffled[k] }
  }

  turned
}

const quarter = word_bits / 4
