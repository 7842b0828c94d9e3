// Why the encoder's two passes solve the staircase.
part of encoder

// After the first pass has reached `word`. `blank` is the page with no parity.
spec fn is_draft(code: Code, blank: [u64], draft: [u64], word: Int) -> Bool {
  blank.size == code.words
    and draft.size == code.words
    and 1 <= word <= code.layers.size
    and (every at in 0..code.layers.size { blank[at] == 0 })
    and draft[0] == 0
    and (every at in 1..word {
      draft[at] == draft[at - 1] ^ sum_of(code.layers[at - 1], blank)
    })
    and every at in word..code.words { draft[at] == blank[at] }
}

spec fn is_drafted(code: Code, blank: [Words], draft: [Words], word: Int) -> Bool {
  every lane in 0..lanes {
    is_draft(code, page_of(blank, lane), page_of(draft, lane), word)
  }
}

// The layer above the next word lacks its data's sum and the word before.
proof fn what_is_lacking(code: Code, blank: [u64], draft: [u64], word: Size) {
  require is_draft(code, blank, draft, word)
  claim sum_of(code.layers[word - 1], draft)
    == draft[word - 1] ^ sum_of(code.layers[word - 1], blank)

  code.parity_adds_the_staircase(word - 1, blank, draft)
  prove staircase_sum(word - 1, code.layers.size, draft) == draft[word - 1]
}

proof fn next_word_is_drafted(code: Code, blank: [Words], draft: [Words], word: Size) {
  require is_drafted(code, blank, draft, word)
  claim every lane in 0..lanes {
    sum_of(code.layers[word - 1], page_of(draft, lane))
      == draft[word - 1][lane] ^ sum_of(code.layers[word - 1], page_of(blank, lane))
  } by {
    what_is_lacking(code, page_of(blank, lane), page_of(draft, lane), word)
  }
}

// After the second pass.
spec fn is_finished(code: Code, blank: [u64], draft: [u64], page: [u64]) -> Bool {
  count = code.layers.size
  is_draft(code, blank, draft, count)
    and page.size == code.words
    and page.size <= Size.max_items()
    and page[0] == sum_of(code.layers[count - 1], draft)
    and (every at in 1..count { page[at] == draft[at] ^ carried(page[0], at, count) })
    and every at in count..code.words { page[at] == draft[at] }
}

proof fn carrying_finishes(code: Code, blank: [u64], draft: [u64], page: [u64]) {
  require is_finished(code, blank, draft, page)
  claim code.is_codeword(page)

  prove every layer in 0..code.layers.size { sum_of(code.layers[layer], page) == 0 } by {
    staircase_matches_data(code, blank, draft, page, layer)
    code.parity_adds_the_staircase(layer, blank, page)
  }

  code.zero_sums_make_a_codeword(page)
}

proof fn staircase_matches_data(code: Code, blank: [u64], draft: [u64], page: [u64], layer: Size) {
  spec count = code.layers.size

  require is_finished(code, blank, draft, page), layer < count

  claim staircase_sum(layer, count, page) == sum_of(code.layers[layer], blank)

  data = sum_of(code.layers[layer], blank)
  if layer > 0 {
    prove page[layer] == draft[layer] ^ carried(page[0], layer, count)
  }

  if layer + 1 < count {
    prove page[layer + 1] == draft[layer] ^ data ^ carried(page[0], layer + 1, count)
    carries_cancel(page[0], draft[layer], data, layer, count)
  } else {
    what_is_lacking(code, blank, draft, count)
    prove page[0] == draft[layer] ^ data
  }
}

// Neighboring words carry the same, except on either side of the middle layer.
proof fn carries_cancel(first: u64, word: u64, data: u64, layer: Size, count: Size) {
  claim (if layer == count / 2 { first } else { 0 })
      ^ (word ^ carried(first, layer, count))
      ^ (word ^ data ^ carried(first, layer + 1, count))
    == data
}

proof fn finished_is_encoded(code: Code, blank: [u64], draft: [u64], page: [u64]) {
  spec count = code.layers.size

  require is_finished(code, blank, draft, page)

  claim page == encoded(code, blank[count..])

  prove every word in 0..count { draft[word] == sum_of_layers(code, blank, word) }
  what_is_lacking(code, blank, draft, count)
  prove every word in 0..count { page[word] == parity_word(code, blank, word) }
  prove range_list(0, count).map(_ => u64(0)) + blank[count..] == blank
}
