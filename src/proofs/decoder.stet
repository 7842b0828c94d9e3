// How the decoder's rotated totals and flat lists of edges stand for min-sum's totals and replies.
part of decoder

// How far a word's totals are rotated just before this layer is updated.
spec fn turn_at(code: Code, is_first: Bool, layer: Int, column: Int) -> Int {
  require 0 <= layer <= code.layers.size
  decreases (Int(not is_first), layer)
  claim 0 <= result < word_bits

  if layer == 0 {
    return if is_first { 0 } else { turn_at(code, true, code.layers.size, column) }
  }

  at = place_of(code.layers[layer - 1], column)
    else return turn_at(code, is_first, layer - 1, column)
  code.layers[layer - 1][at].shift
}

// So every iteration ends with the same rotations.
proof fn turns_repeat(code: Code, layer: Size, column: Int) {
  require layer <= code.layers.size
  claim turn_at(code, false, layer, column) == turn_at(code, true, layer, column)
    or turn_at(code, false, layer, column) == turn_at(code, false, 0, column)

  if layer > 0 { turns_repeat(code, layer - 1, column) }
}

spec fn are_turns(code: Code, is_first: Bool, layer: Int, turns: [Shift]) -> Bool {
  require 0 <= layer <= code.layers.size

  turns.size == code.words
    and every column in 0..code.words { turns[column] == turn_at(code, is_first, layer, column) }
}

// Where a layer's edges and messages start.
spec fn start_of(code: Code, layer: Int) -> Int {
  require 0 <= layer <= code.layers.size
  claim result >= 0

  if layer == 0 { 0 } else { start_of(code, layer - 1) + code.layers[layer - 1].size }
}

proof fn starts_are_in_order(code: Code, layer: Size) {
  require layer <= code.layers.size
  claim every earlier in 0..layer {
    start_of(code, earlier) + code.layers[earlier].size <= start_of(code, layer)
  }

  if layer > 0 { starts_are_in_order(code, layer - 1) }
}

proof fn places_are_unique(code: Code, layer: Size) {
  require layer < code.layers.size
  claim every at, block in code.layers[layer] {
    block.column < code.words and place_of(code.layers[layer], block.column) == at
  }
}

spec fn is_edge(code: Code, is_first: Bool, layer: Int, at: Int, edge: Edge) -> Bool {
  require 0 <= layer < code.layers.size, 0 <= at < code.layers[layer].size

  block = code.layers[layer][at]
  edge.column == block.column
    and (edge.turn + turn_at(code, is_first, layer, block.column)) % word_bits == block.shift
}

// Whether these are the edges of the first `count` layers.
spec fn are_edges(code: Code, is_first: Bool, edges: [Edge], count: Int) -> Bool {
  require 0 <= count <= code.layers.size

  edges.size == start_of(code, count) and every layer in 0..count {
    every at in 0..code.layers[layer].size {
      edges.get(start_of(code, layer) + at) is some(edge)
        and is_edge(code, is_first, layer, at, edge)
    }
  }
}

spec fn is_total(
  decoding: Decoding,
  iteration: Int,
  layer: Int,
  column: Int,
  word: SoftWord,
) -> Bool {
  require 0 <= iteration, 0 <= layer <= decoding.code.layers.size

  turn = turn_at(decoding.code, iteration == 0, layer, column)
  every k in 0..word_bits {
    word[k] == decoding.total(iteration, layer, column, (k + turn) % word_bits)
  }
}

spec fn is_reply(decoding: Decoding, iteration: Int, layer: Int, at: Int, word: SoftWord) -> Bool {
  require 0 <= iteration, 0 <= layer < decoding.code.layers.size
  require 0 <= at < decoding.code.layers[layer].size

  every k in 0..word_bits { word[k] == reply(decoding.inputs(iteration, layer, k), at) }
}

// Whether the messages have the layer's replies from this iteration.
spec fn has_replies(decoding: Decoding, iteration: Int, layer: Int, messages: [SoftWord]) -> Bool {
  opaque

  require 0 <= iteration, 0 <= layer < decoding.code.layers.size

  every at in 0..decoding.code.layers[layer].size {
    messages.get(start_of(decoding.code, layer) + at) is some(word)
      and is_reply(decoding, iteration, layer, at, word)
  }
}

// Whether the decoder is where min-sum is just before this layer. That says nothing of the
// messages that this page's first iteration hasn't written yet.
spec fn has_reached(
  decoding: Decoding,
  iteration: Int,
  layer: Int,
  totals: [SoftWord],
  messages: [SoftWord],
) -> Bool {
  opaque

  count = decoding.code.layers.size
  0 <= iteration
    and 0 <= layer <= count
    and totals.size == decoding.code.words
    and (every column in 0..totals.size {
      is_total(decoding, iteration, layer, column, totals[column])
    })
    and (every done in 0..layer { has_replies(decoding, iteration, done, messages) })
    and (iteration == 0
      or every later in layer..count { has_replies(decoding, iteration - 1, later, messages) })
}

proof fn next_iteration_starts(
  decoding: Decoding,
  iteration: Iteration,
  totals: [SoftWord],
  messages: [SoftWord],
) {
  require has_reached(decoding, iteration, decoding.code.layers.size, totals, messages)
  claim has_reached(decoding, iteration + 1, 0, totals, messages)

  prove every column in 0..totals.size {
    is_total(decoding, iteration + 1, 0, column, totals[column])
  } by {
    turns_repeat(decoding.code, decoding.code.layers.size, column)
  }
}

// Whether `update` is of this layer, with the totals and messages that min-sum has there.
spec fn Update.is_at(self, decoding: Decoding, iteration: Int, layer: Int) -> Bool {
  code = decoding.code
  0 <= iteration
    and 0 <= layer < code.layers.size
    and @is_first == (iteration == 0)
    and @edges.size == code.layers[layer].size
    and @messages.size == @edges.size
    and @totals.size == code.words
    and (every at in 0..@edges.size { is_edge(code, @is_first, layer, at, @edges[at]) })
    and (every column in 0..code.words {
      is_total(decoding, iteration, layer, column, @totals[column])
    })
    and (iteration == 0
      or every at in 0..@edges.size { is_reply(decoding, iteration - 1, layer, at, @messages[at]) })
}

proof fn Update.gives_the_next(
  self,
  decoding: Decoding,
  iteration: Iteration,
  layer: Size,
  totals: [SoftWord],
  messages: [SoftWord],
) {
  require @is_at(decoding, iteration, layer), @is_done(0, @edges.size, totals, messages)
  claim every at in 0..messages.size { is_reply(decoding, iteration, layer, at, messages[at]) }
  claim every column in 0..totals.size {
    is_total(decoding, iteration, layer + 1, column, totals[column])
  }

  prove every k in 0..word_bits { @inputs(k) == decoding.inputs(iteration, layer, k) }
}

proof fn layer_is_min_sum(
  decoding: Decoding,
  iteration: Iteration,
  layer: Size,
  edges: [Edge],
  totals_before: [SoftWord],
  messages_before: [SoftWord],
  totals: [SoftWord],
  messages: [SoftWord],
) {
  spec code = decoding.code

  require layer < code.layers.size, are_edges(code, iteration == 0, edges, code.layers.size)

  spec start = start_of(code, layer)
  spec end = start + code.layers[layer].size

  require end <= edges.size, messages_before.size == edges.size, messages.size == edges.size

  spec update = Update {
    edges: edges[start..end],
    totals: totals_before,
    messages: messages_before[start..end],
    is_first: iteration == 0,
  }

  require has_reached(decoding, iteration, layer, totals_before, messages_before)
  require if are_apart(edges[start..end], totals.size) {
    update.is_done(0, end - start, totals, messages[start..end])
  }

  require totals.size == totals_before.size
  require every at in 0..edges.size {
    start <= at < end or identical(messages[at], messages_before[at])
  }

  claim has_reached(decoding, iteration, layer + 1, totals, messages)

  update.gives_the_next(decoding, iteration, layer, totals, messages[start..end])
  starts_are_in_order(code, layer)

  if iteration > 0 {
    prove every later in layer + 1..code.layers.size {
      has_replies(decoding, iteration - 1, later, messages)
    } by {
      starts_are_in_order(code, later)
    }
  }
}

// What `first_layer_holds` adds up over the first `count` edges.
spec fn signs_sum(edges: [Edge], totals: [SoftWord], count: Int) -> u64 {
  if count <= 0 { return 0 }
  edge = edges.get(count - 1) else return 0
  signs_sum(edges, totals, count - 1)
    ^ sign_bits(totals.get(edge.column) else [0; word_bits]).rotate_right(Int(edge.turn))
}

proof fn word_has_its_bits(bits: [Bool], count: Size) {
  require count <= bits.size, count <= word_bits
  claim every k in 0..word_bits { bit_of(word_of(bits, count), k) == (k < count and bits[k]) }

  if count > 0 { word_has_its_bits(bits, count - 1) }
}

proof fn bit_of_rotated(word: u64, turn: Shift, k: Shift) {
  claim bit_of(word.rotate_left(turn), (k + turn) % word_bits) == bit_of(word, k)
}

proof fn word_is_guessed(decoding: Decoding, iteration: Iteration, column: Size, word: SoftWord) {
  require column < decoding.code.words, is_total(decoding, iteration, 0, column, word)

  spec turn = turn_at(decoding.code, iteration == 0, 0, column)
  claim decoding.guess(iteration)[column] == sign_bits(word).rotate_left(turn)

  bits = range_list(0, word_bits).map(bit => decoding.total(iteration, 0, column, bit) < 0)
  prove decoding.guess(iteration)[column] == word_of(bits, word_bits)
  word_has_its_bits(bits, word_bits)
  prove every bit in 0..word_bits {
    bit_of(sign_bits(word).rotate_left(turn), bit) == bits[bit]
  } by {
    k = (bit - turn + word_bits) % word_bits
    prove bit_of(sign_bits(word), k) == (word[k] < 0)
    bit_of_rotated(sign_bits(word), turn, k)
  }
}

proof fn turns_add_up(word: u64, turn: Shift, more: Shift) {
  claim word.rotate_left(turn).rotate_right((more + turn) % word_bits) == word.rotate_right(more)
}

proof fn signs_sum_is_first_layer(
  decoding: Decoding,
  iteration: Iteration,
  edges: [Edge],
  totals: [SoftWord],
  count: Size,
) {
  spec code = decoding.code

  require are_edges(code, iteration == 0, edges, code.layers.size), count <= code.layers[0].size
  require totals.size == code.words
  require every column in 0..code.words { is_total(decoding, iteration, 0, column, totals[column]) }

  claim signs_sum(edges, totals, count)
    == sum_of(code.layers[0][..count], decoding.guess(iteration))

  if count > 0 {
    block = code.layers[0][count - 1]
    signs_sum_is_first_layer(decoding, iteration, edges, totals, count - 1)
    prove edges.get(start_of(code, 0) + count - 1) is some(edge)
      and is_edge(code, iteration == 0, 0, count - 1, edge)
    word_is_guessed(decoding, iteration, block.column, totals[block.column])
    turns_add_up(
      sign_bits(totals[block.column]),
      turn_at(code, iteration == 0, 0, block.column),
      Int(edges[count - 1].turn),
    )
  }
}

// The totals' signs are min-sum's guess, and the quick test never turns a codeword away.
proof fn signs_are_the_guess(
  decoder: Decoder,
  decoding: Decoding,
  iteration: Iteration,
  totals: [SoftWord],
) {
  spec code = decoding.code
  spec edges = if iteration == 0 { decoder.first_edges } else { decoder.later_edges }

  require decoder.is_for(code), has_reached(decoding, iteration, 0, totals, decoder.messages)

  claim totals.size == code.words and every column in 0..code.words {
    decoding.guess(iteration)[column] == sign_bits(totals[column])
      .rotate_left(if iteration == 0 { 0 } else { decoder.turns[column] })
  }

  claim if code.passes(decoding.guess(iteration)) {
    signs_sum(edges, totals, decoder.degrees[0]) == 0
  }

  prove every column in 0..code.words {
    decoding.guess(iteration)[column]
      == sign_bits(totals[column]).rotate_left(turn_at(code, iteration == 0, 0, column))
  } by {
    word_is_guessed(decoding, iteration, column, totals[column])
  }

  signs_sum_is_first_layer(decoding, iteration, edges, totals, code.layers[0].size)
  if code.passes(decoding.guess(iteration)) {
    code.codewords_have_zero_sums(decoding.guess(iteration), 0)
  }
}
