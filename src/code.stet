// A quasi-cyclic low-density parity-check code.
//
// Its parity-check matrix is a grid of 64 by 64 blocks. Each block is either zero or a circulant:
// the identity, rotated by a shift. A row of the grid is a layer of 64 checks, and a column is one
// 64-bit word of the page, so applying a circulant takes one rotation.
//
// The page starts with one word of parity for each layer, and the data follows.
part proofs/code

pub const word_bits = 64
pub const min_layers = 3  // The first word of parity needs a top, a middle and a bottom layer.

pub type Shift = Int where 0 <= it < word_bits

// In its layer, check i covers bit (i + shift) % 64 of the page's word number `column`.
pub data Block { column: Size, shift: Shift }

// A layer's nonzero blocks, from left to right.
pub type Layer = List<Block>

pub type Code { pub readonly words: Size, pub readonly layers: List<Layer> }
  where min_layers <= layers.size < words
  claim every layer in @layers { is_in_order(layer, @words) }
  claim not has_four_cycle(@layers)
  claim every index, layer in @layers {
    layer.filter(block => block.column < @layers.size) == parity_blocks(index, @layers.size)
  }

pub type Refusal = bad_shape | four_cycle

// Accepts the layers as a code, unless they're malformed or have a cycle of length four.
pub fn Code.accept(words: Size, take layers: List<Layer>) -> Code {
  claim if succeeds { result.words == words and result.layers == old layers }
  claim succeeds == (is_well_formed(words, old layers) and not has_four_cycle(old layers))

  if not min_layers <= layers.size < words { fail Refusal.bad_shape }
  if not layers.all(layer => is_in_order(layer, words)) { fail Refusal.bad_shape }
  for index, layer in layers {
    parity = layer.filter(block => block.column < layers.size)
    if parity != parity_blocks(index, layers.size) { fail Refusal.bad_shape }
  }

  if has_four_cycle(layers) { fail Refusal.four_cycle }
  Code { words, layers }
}

spec fn is_well_formed(words: Size, layers: [Layer]) -> Bool {
  min_layers <= layers.size < words and every index, layer in layers {
    is_in_order(layer, words)
      and layer.filter(block => block.column < layers.size) == parity_blocks(index, layers.size)
  }
}

pub fn Code.parity_words(self) -> Size { @layers.size }
pub fn Code.data_words(self) -> Size { @words - @layers.size }

// Returns a layer's blocks in the parity columns. They're the same in every code, and form the
// staircase of IEEE 802.11n, which the encoder solves a word at a time.
pub fn parity_blocks(layer: Size, layer_count: Size) -> Layer {
  var blocks = Layer()
  if layer == 0 or layer == layer_count - 1 { blocks.push(Block { column: 0, shift: 1 }) }
  if layer == layer_count / 2 { blocks.push(Block { column: 0, shift: 0 }) }
  if layer > 0 { blocks.push(Block { column: layer, shift: 0 }) }
  if layer + 1 < layer_count { blocks.push(Block { column: layer + 1, shift: 0 }) }
  blocks
}

fn is_in_order(layer: [Block], words: Int) -> Bool {
  layer.all(block => block.column < words) and every j in 0..layer.size {
    every i in 0..j { layer[i].column < layer[j].column }
  }
}

fn has_four_cycle(layers: [Layer]) -> Bool {
  any j in 0..layers.size {
    any i in 0..j { close_four_cycle(layers[i], layers[j]) }
  }
}

// Four blocks at the corners of a rectangle close a cycle if their shifts cancel on the way round.
fn close_four_cycle(top: [Block], bottom: [Block]) -> Bool {
  top.any(
    a => bottom.any(
      b => a.column == b.column and top.any(c => bottom.any(d => {
        c.column == d.column
          and c.column != a.column
          and (a.shift - b.shift + d.shift - c.shift) % word_bits == 0
      }))
    )
  )
}

// Whether the parity-check matrix has a one for this check of the layer and this bit of the page.
spec fn covers(layer: [Block], check: Shift, column: Int, bit: Shift) -> Bool {
  any block in layer {
    block.column == column and (check + block.shift) % word_bits == bit
  }
}

pub data Check { layer: Size, index: Shift }
pub data Bit { column: Size, index: Shift }

// The rule about cycles, for the full matrix of bits and without the arithmetic on shifts.
pub proof fn no_two_checks_share_two_bits(code: Code, a: Check, b: Check, x: Bit, y: Bit) {
  require a.layer < code.layers.size, b.layer < code.layers.size, a != b, x != y

  claim not (covers(code.layers[a.layer], a.index, x.column, x.index)
    and covers(code.layers[a.layer], a.index, y.column, y.index)
    and covers(code.layers[b.layer], b.index, x.column, x.index)
    and covers(code.layers[b.layer], b.index, y.column, y.index))
}

// Whether the page satisfies every parity check.
pub spec fn Code.passes(self, page: [u64]) -> Bool {
  every layer in @layers {
    every check in 0..word_bits { ones_in_check(layer, check, page) % 2 == 0 }
  }
}

pub fn Code.is_codeword(self, page: [u64]) -> Bool {
  require page.size == @words
  claim result == @passes(page)

  @layers.all(layer => syndrome(layer, page) == 0)
}

// Returns a word whose bit i is set if the layer's check i fails.
pub fn syndrome(layer: [Block], page: [u64]) -> u64 {
  claim every check in 0..word_bits {
    bit_of(result, check) == (ones_in_check(layer, check, page) % 2 == 1)
  }

  var sum: u64 = 0
  for at, block in layer {
    invariant every check in 0..word_bits {
      bit_of(sum, check) == (ones_in_check(layer[..at], check, page) % 2 == 1)
    }

    sum ^= page[block.column].rotate_right(block.shift)
  }

  sum
}

// Counts the set bits among those that one check covers.
pub spec fn ones_in_check(layer: [Block], check: Int, page: [u64]) -> Int {
  layer.count(block => {
    page.get(block.column) is some(word) and bit_of(word, (check + block.shift) % word_bits)
  })
}

pub spec fn bit_of(word: u64, index: Int) -> Bool {
  0 <= index < word_bits and (word >> index) & 1 == 1
}
