// Turns data into pages that satisfy every parity check, eight pages at a time.
import cpu/simd512
import ./code { Block, Code, bit_of, ones_in_check, word_bits }
import ./streams { Lane, Words, lanes }

// Fills in the pages' parity, which comes before their data.
pub simd fn encode(code: Code, edit pages: [Words]) {
  require pages.size == code.words
  claim every lane in 0..lanes { code.is_codeword(page_of(pages, lane)) }
  claim pages[code.parity_words()..] == (old pages)[code.parity_words()..]

  simd512.enable()

  // With the first word of parity left as zero, each layer but the last has one word that's still
  // zero, and that word makes up what the layer lacks.
  count = code.parity_words()
  for word in 0..count { pages[word] = [0; lanes] }
  for word in 1..count { pages[word] = syndromes(code.layers[word - 1], pages) }

  // What the last layer lacks is the first word. That enters the top layer rotated and the middle
  // one as it is, and the staircase carries both down.
  first = syndromes(code.layers[count - 1], pages)
  pages[0] = first
  for word in 1..count {
    for k in 0..lanes {
      pages[word][k] ^= first[k].rotate_right(1) ^ if word > count / 2 { first[k] } else { 0 }
    }
  }

  for layer in code.layers {
    if syndromes(layer, pages) != [0; lanes] { panic("an encoded page failed a parity check") }
  }
}

pub spec fn page_of(pages: [Words], lane: Lane) -> List<u64> { pages.map(words => words[lane]) }

// Returns each page's `code.syndrome`.
inline fn syndromes(layer: [Block], pages: [Words]) -> Words {
  claim every lane in 0..lanes { is_syndrome(result[lane], layer, page_of(pages, lane)) }

  var sums = [u64(0); lanes]
  for at, block in layer {
    invariant every lane in 0..lanes { is_syndrome(sums[lane], layer[..at], page_of(pages, lane)) }

    words = copy pages[block.column]
    for k in 0..lanes { sums[k] ^= words[k].rotate_right(block.shift) }
  }

  sums
}

spec fn is_syndrome(word: u64, layer: [Block], page: [u64]) -> Bool {
  every check in 0..word_bits {
    bit_of(word, check) == (ones_in_check(layer, check, page) % 2 == 1)
  }
}
