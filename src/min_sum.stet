// Layered offset min-sum, defined a bit and a check at a time. This is what the decoder is proved
// to work out, and none of it is built into the program.
import ./code { Block, Code, word_bits }
import ./crystal { SoftWord }

// All that the answer depends on. Iterations, layers and a layer's blocks are numbered from 0.
pub spec data Decoding { code: Code, readings: List<SoftWord> }

// Returns the first guess that's a codeword, or else the last one.
pub spec fn Decoding.answer(self, max_iterations: Int) -> List<u64> {
  @answer_from(0, max_iterations)
}

pub spec fn Decoding.answer_from(self, iteration: Int, max_iterations: Int) -> List<u64> {
  require 0 <= iteration
  decreases max_iterations - iteration
  claim result.size == @code.words

  guess = @guess(iteration)
  if iteration >= max_iterations or @code.passes(guess) { return guess }
  @answer_from(iteration + 1, max_iterations)
}

// Before this iteration, a bit is taken to be set if its total is negative.
pub spec fn Decoding.guess(self, iteration: Int) -> List<u64> {
  opaque

  require 0 <= iteration
  claim result.size == @code.words

  range_list(0, @code.words).map(column => {
    word_of(range_list(0, word_bits).map(bit => @total(iteration, 0, column, bit) < 0), word_bits)
  })
}

// A bit's total just before this layer is updated. It starts as the bit's reading, and each check
// that covers the bit then replaces its own last reply with a new one.
pub spec fn Decoding.total(self, iteration: Int, layer: Int, column: Int, bit: Int) -> Int {
  opaque

  require 0 <= iteration, 0 <= layer <= @code.layers.size, 0 <= bit < word_bits
  decreases (iteration, layer, 0)

  if layer == 0 and iteration == 0 { return @readings.get(column).map(word => word[bit]) else 0 }
  if layer == 0 { return @total(iteration - 1, @code.layers.size, column, bit) }

  blocks = @code.layers[layer - 1]
  at = place_of(blocks, column) else return @total(iteration, layer - 1, column, bit)
  inputs = @inputs(iteration, layer - 1, (bit - blocks[at].shift + word_bits) % word_bits)
  saturated(inputs[at] + reply(inputs, at))
}

// What a check is told by each of its bits: the bit's total, without the check's own last reply.
pub spec fn Decoding.inputs(self, iteration: Int, layer: Int, check: Int) -> List<Int> {
  opaque

  require 0 <= iteration, 0 <= layer < @code.layers.size, 0 <= check < word_bits
  decreases (iteration, layer, 2)
  claim result.size == @code.layers[layer].size

  range_list(0, @code.layers[layer].size).map(at => @input(iteration, layer, check, at))
}

pub spec fn Decoding.input(self, iteration: Int, layer: Int, check: Int, at: Int) -> Int {
  require 0 <= iteration, 0 <= layer < @code.layers.size, 0 <= check < word_bits
  decreases (iteration, layer, 1)

  block = @code.layers[layer].get(at) else return 0
  total = @total(iteration, layer, block.column, (check + block.shift) % word_bits)
  if iteration == 0 { return saturated(total) }
  saturated(total - reply(@inputs(iteration - 1, layer, check), at))
}

pub spec fn place_of(blocks: [Block], column: Int) -> Int? {
  blocks.find_where(block => block.column == column)
}

// The word that has the first `count` of these bits, lowest first.
pub spec fn word_of(bits: [Bool], count: Int) -> u64 {
  require count <= bits.size, count <= word_bits

  if count <= 0 { return 0 }
  word_of(bits, count - 1) | if bits[count - 1] { u64(1) <<% (count - 1) } else { 0 }
}

// Returns what a check tells its bit number `at`, given what each of its bits told it.
pub spec fn reply(inputs: [Int], at: Int) -> Int {
  opaque

  require 0 <= at < inputs.size

  strength = max(least_but(inputs, at, inputs.size) - 1, 0)
  if is_odd(inputs, inputs.size) != (inputs[at] < 0) { -strength } else { strength }
}

// The least magnitude among the first `count` inputs other than number `at`, or 32 if that's less.
pub spec fn least_but(inputs: [Int], at: Int, count: Int) -> Int {
  require 0 <= at < count <= inputs.size

  min(least_of(inputs, 0, at), least_of(inputs, at + 1, count))
}

pub spec fn least_of(inputs: [Int], from: Int, to: Int) -> Int {
  require 0 <= from, to <= inputs.size
  decreases to
  claim 0 <= result <= 32

  if to <= from {
    32
  } else {
    min(least_of(inputs, from, to - 1), magnitude(inputs[to - 1]))
  }
}

// Whether an odd number of the first `count` inputs are negative.
pub spec fn is_odd(inputs: [Int], count: Int) -> Bool {
  require count <= inputs.size

  count > 0 and is_odd(inputs, count - 1) != (inputs[count - 1] < 0)
}

pub spec fn magnitude(value: Int) -> Int { max(value, -value) }
pub spec fn saturated(value: Int) -> Int { min(max(value, -128), 127) }
