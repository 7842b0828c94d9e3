// Turns data into pages that satisfy every parity check, eight pages at a time.
part proofs/encoder

import cpu/simd512
import ./code { Block, Code, staircase_sum, sum_of }
import ./lane_streams { Words, lanes, page_of }

// Fills in the pages' parity, which comes before their data.
pub simd fn encode(code: Code, edit pages: [Words]) {
  require pages.size == code.words
  claim every lane in 0..lanes { code.is_codeword(page_of(pages, lane)) }
  claim pages[code.parity_words()..] == (old pages)[code.parity_words()..]
  claim every lane in 0..lanes {
    page_of(pages, lane) == encoded(code, page_of(old pages, lane)[code.parity_words()..])
  }

  claim never panics

  simd512.enable()

  // With the first word of parity left as zero, each layer but the last has one word that's still
  // zero, and that word makes up what the layer lacks.
  count = code.parity_words()
  for word in 0..count { pages[word] = [0; lanes] }
  spec blank = pages
  for word in 1..count {
    // Each word so far is the sum of the data in the layers above it.
    invariant is_drafted(code, blank, pages, word)

    proof next_word_is_drafted(code, blank, pages, word)
    pages[word] = syndromes(code.layers[word - 1], pages)
  }

  // What the last layer lacks is the first word. That enters the top layer rotated and the middle
  // one as it is, and the staircase carries both down.
  spec draft = pages
  first = syndromes(code.layers[count - 1], pages)
  pages[0] = first
  for word in 1..count {
    invariant pages[0] == first and every later in word..pages.size { pages[later] == draft[later] }
    invariant every done in 1..word {
      every k in 0..lanes {
        pages[done][k] == draft[done][k] ^ carried(first[k], done, count)
      }
    }

    for k in 0..lanes { pages[word][k] ^= carried(first[k], word, count) }
  }

  prove every lane in 0..lanes { code.is_codeword(page_of(pages, lane)) } by {
    carrying_finishes(code, page_of(blank, lane), page_of(draft, lane), page_of(pages, lane))
  }

  prove every lane in 0..lanes {
    page_of(pages, lane) == encoded(code, page_of(old pages, lane)[count..])
  } by {
    prove page_of(old pages, lane)[count..] == page_of(blank, lane)[count..]
    finished_is_encoded(code, page_of(blank, lane), page_of(draft, lane), page_of(pages, lane))
  }
}

// The page that holds this data.
pub spec fn encoded(code: Code, data: [u64]) -> List<u64> {
  opaque

  claim result.size == code.parity_words() + data.size

  parity = range_list(0, code.parity_words())
  blank = parity.map(_ => u64(0)) + data
  parity.map(word => parity_word(code, blank, word)) + data
}

// `blank` holds the page's data, and no parity.
spec fn parity_word(code: Code, blank: [u64], word: Int) -> u64 {
  opaque

  first = sum_of_layers(code, blank, code.layers.size)
  if word == 0 { return first }
  sum_of_layers(code, blank, word)
    ^ (first.rotate_right(1) ^ if word > code.layers.size / 2 { first } else { 0 })
}

spec fn sum_of_layers(code: Code, page: [u64], count: Int) -> u64 {
  layer = code.layers.get(count - 1) else return 0
  sum_of_layers(code, page, count - 1) ^ sum_of(layer, page)
}

// What the first word of parity adds to a later one.
inline fn carried(first: u64, word: Int, count: Int) -> u64 {
  first.rotate_right(1) ^ if word > count / 2 { first } else { 0 }
}

// Returns each page's `code.syndrome`.
inline fn syndromes(layer: [Block], pages: [Words]) -> Words {
  claim every lane in 0..lanes { result[lane] == sum_of(layer, page_of(pages, lane)) }

  var sums = [u64(0); lanes]
  for at, block in layer {
    invariant every lane in 0..lanes { sums[lane] == sum_of(layer[..at], page_of(pages, lane)) }

    words = copy pages[block.column]
    for k in 0..lanes { sums[k] ^= words[k].rotate_right(block.shift) }
  }

  sums
}
