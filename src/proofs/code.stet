// A layer's checks a word at a time, for the proofs about the encoder and the decoder.
part of code

// The layer's blocks applied to the page, and added up. Bit i is set if check i fails.
pub spec fn sum_of(layer: [Block], page: [u64]) -> u64 {
  block = layer.last() else return 0
  sum_of(layer[..layer.size - 1], page) ^ term_of(block, page)
}

pub spec fn term_of(block: Block, page: [u64]) -> u64 {
  opaque
  (page.get(block.column) else 0).rotate_right(block.shift)
}

proof fn sum_has_the_checks(layer: [Block], page: [u64], check: Shift) {
  claim bit_of(sum_of(layer, page), check) == (ones_in_check(layer, check, page) % 2 == 1)

  if layer.last() is some(block) {
    rest = layer[..layer.size - 1]
    sum_has_the_checks(rest, page, check)
    bit_of_term(sum_of(rest, page), page.get(block.column) else 0, block.shift, check)
  }
}

proof fn bit_of_term(sum: u64, word: u64, shift: Shift, check: Shift) {
  claim bit_of(sum ^ word.rotate_right(shift), check)
    == (bit_of(sum, check) != bit_of(word, (check + shift) % word_bits))
}

pub proof fn Code.zero_sums_make_a_codeword(self, page: [u64]) {
  require page.size == @words
  require every layer in @layers { sum_of(layer, page) == 0 }
  claim @is_codeword(page)

  prove every layer in @layers {
    every check in 0..word_bits { ones_in_check(layer, check, page) % 2 == 0 }
  } by {
    sum_has_the_checks(layer, page, check)
  }
}

pub proof fn Code.codewords_have_zero_sums(self, page: [u64], layer: Size) {
  require @passes(page), layer < @layers.size
  claim sum_of(@layers[layer], page) == 0

  prove every check in 0..word_bits { not bit_of(sum_of(@layers[layer], page), check) } by {
    sum_has_the_checks(@layers[layer], page, check)
  }
}

// What the page's parity adds to a layer's sum.
pub spec fn staircase_sum(layer: Int, count: Int, page: [u64]) -> u64 {
  require 0 <= layer < count <= page.size

  (if layer == 0 or layer == count - 1 { page[0].rotate_right(1) } else { 0 })
    ^ (if layer == count / 2 { page[0] } else { 0 })
    ^ (if layer > 0 { page[layer] } else { 0 })
    ^ (if layer + 1 < count { page[layer + 1] } else { 0 })
}

// `blank` holds the page's data, and no parity.
pub proof fn Code.parity_adds_the_staircase(self, layer: Size, blank: [u64], page: [u64]) {
  spec count = @layers.size

  require layer < count, blank.size == @words, page.size == @words
  require every column in 0..count { blank[column] == 0 }
  require every column in count..@words { blank[column] == page[column] }

  claim sum_of(@layers[layer], page)
    == staircase_sum(layer, count, page) ^ sum_of(@layers[layer], blank)

  data_cancels(@layers[layer], count, blank, page)
  parity_is_staircase(layer, count, blank)
  parity_is_staircase(layer, count, page)
  prove staircase_sum(layer, count, blank) == 0
}

proof fn data_cancels(layer: [Block], count: Size, a: [u64], b: [u64]) {
  require a.size == b.size, every column in count..a.size { a[column] == b[column] }

  spec parity = layer.filter(block => block.column < count)
  claim sum_of(layer, a) ^ sum_of(parity, a) == sum_of(layer, b) ^ sum_of(parity, b)

  if layer.last() is some(last) {
    rest = layer[..layer.size - 1]
    earlier = rest.filter(block => block.column < count)
    data_cancels(rest, count, a, b)
    if last.column < count {
      prove parity == earlier + [last]
      prove sum_of(parity, a) == sum_of(earlier, a) ^ term_of(last, a)
      prove sum_of(parity, b) == sum_of(earlier, b) ^ term_of(last, b)
    } else {
      prove parity == earlier
      prove term_of(last, a) == term_of(last, b)
    }
  }
}

proof fn parity_is_staircase(layer: Size, count: Size, page: [u64]) {
  require min_layers <= count <= page.size, layer < count
  claim sum_of(parity_blocks(layer, count), page) == staircase_sum(layer, count, page)

  unfold sum_of(parity_blocks(layer, count), page) 4
}
