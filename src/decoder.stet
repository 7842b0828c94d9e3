// A layered offset min-sum decoder in saturating 8-bit arithmetic. A layer's 64 checks share
// no bit, so they run side by side, one in each vector lane.
import masks
import ./code { Block, Code, Shift, word_bits }
import ./crystal { SoftWord }

const max_message: u8 = 31

// The totals for one word of the page: each bit's reading, plus the latest message from each check.
//
// They're left as the last layer rotated them, so that lane k is bit (k + turn) % 64. They're also
// stored twice over, which makes the next rotation a single unaligned load.
type Totals { twice: [i8; 2 * word_bits], turn: Shift }

// The working memory for one code, which can be reused from page to page.
pub type Decoder {
  totals: List<Totals>,
  messages: List<SoftWord>,  // from checks to bits, for each block in order
}

pub fn Decoder.new(code: Code) -> Decoder {
  Decoder {
    totals: List.filled(code.words, Totals { twice: [0; 2 * word_bits], turn: 0 }),
    messages: List.filled(code.layers.sum(layer => layer.size), [0; word_bits]),
  }
}

// Leaves its best guess in `page`, and returns whether it calls that page good. It stops at the
// first codeword that it reaches, which may not be the one that was written.
pub fn Decoder.decode(
  edit self,
  code: Code,
  soft: [SoftWord],
  max_iterations: Size,
  edit page: [u64],
) -> Bool {
  require soft.size == code.words, page.size == code.words, @totals.size == code.words
  claim result == code.is_codeword(page)

  @start(soft)
  var iterations = 0
  loop {
    decide(@totals, edit page)
    if code.is_codeword(page) { return true }
    if iterations == max_iterations { return false }
    @iterate(code)
    iterations += 1
  }
}

simd fn Decoder.start(edit self, soft: [SoftWord]) {
  for column, word in soft { @totals[column].store(word, 0) }
  @messages.fill([0; word_bits])
}

simd fn decide(totals: [Totals], edit page: [u64]) {
  require page.size == totals.size

  for column, word in totals {
    page[column] = masks.bitmask_x64(k => word.twice[k] < 0).rotate_left(word.turn)
  }
}

simd fn Decoder.iterate(edit self, code: Code) {
  var first = 0
  for layer in code.layers {
    update_layer(layer, edit @totals, edit @messages[first..first + layer.size])
    first += layer.size
  }
}

inline fn update_layer(layer: [Block], edit totals: [Totals], edit messages: [SoftWord]) {
  require messages.size == layer.size

  // Take this layer's old messages out of the totals, and keep what's left in their place. For each
  // check, find the two least magnitudes of those, and the product of their signs.
  var least = [u8(255); word_bits], second = [u8(255); word_bits], signs = [i8(0); word_bits]
  for at, block in layer {
    var rest = totals[block.column].load(block.shift)
    for k in 0..word_bits { rest[k] = rest[k].saturating_sub(messages[at][k]) }
    for k in 0..word_bits {
      second[k] = min(second[k], max(least[k], rest[k].abs()))
      least[k] = min(least[k], rest[k].abs())
      signs[k] ^= rest[k]
    }

    messages[at] = rest
  }

  var for_most = [i8(0); word_bits], for_least = [i8(0); word_bits]
  for k in 0..word_bits {
    for_most[k] = strength_of(least[k])
    for_least[k] = strength_of(second[k])
  }

  // Tell each bit what the check's other bits say of it.
  for at, block in layer {
    var total = copy messages[at], message = [i8(0); word_bits]
    for k in 0..word_bits {
      strength = if total[k].abs() == least[k] { for_least[k] } else { for_most[k] }
      message[k] = if (signs[k] ^ total[k]) < 0 { 0 -% strength } else { strength }
      total[k] = total[k].saturating_add(message[k])
    }

    messages[at] = message
    totals[block.column].store(total, block.shift)
  }
}

// Min-sum overstates how sure a check is, so each message is weakened by one step, which is half a
// nat. Scaling would do that too, but it makes messages die away along the parity staircase, and
// that gives low-rate codes a floor.
inline fn strength_of(magnitude: u8) -> i8 { i8(min(magnitude.saturating_sub(1), max_message)) }

inline fn Totals.load(self, shift: Shift) -> SoftWord {
  offset = (shift - @turn) & (word_bits - 1)
  var word = [i8(0); word_bits]
  for k in 0..word_bits { word[k] = @twice[offset + k] }
  word
}

inline fn Totals.store(edit self, word: SoftWord, turn: Shift) {
  for k in 0..word_bits { @twice[k] = word[k] }
  for k in 0..word_bits { @twice[word_bits + k] = word[k] }
  @turn = turn
}
