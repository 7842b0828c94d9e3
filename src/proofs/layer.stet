// What it means to update one layer, on totals that are rotated as the decoder keeps them.
part of decoder

// A layer that's about to be updated.
spec data Update {
  edges: List<Edge>,
  totals: List<SoftWord>,
  messages: List<SoftWord>,
  is_first: Bool,
}

spec fn are_apart(edges: [Edge], words: Int) -> Bool {
  every at in 0..edges.size {
    edges[at].column < words and every before in 0..at { edges[before].column != edges[at].column }
  }
}

spec fn Update.input(self, at: Int, check: Int) -> Int {
  edge = @edges.get(at) else return 0
  total = @totals.get(edge.column) else return 0
  message = @messages.get(at) else return 0
  if not 0 <= check < word_bits { return 0 }
  saturated(
    Int(total[(check + edge.turn) % word_bits]) - if @is_first { 0 } else { message[check] }
  )
}

spec fn Update.inputs(self, check: Int) -> List<Int> {
  opaque

  claim result.size == @edges.size
  claim every at in 0..@edges.size { result[at] == @input(at, check) }

  range_list(0, @edges.size).map(at => @input(at, check))
}

spec fn Update.is_input(self, at: Int, word: SoftWord) -> Bool {
  0 <= at < @edges.size and every k in 0..word_bits { word[k] == @inputs(k)[at] }
}

spec fn Update.is_output(self, at: Int, total: SoftWord, message: SoftWord) -> Bool {
  0 <= at < @edges.size and every k in 0..word_bits {
    message[k] == reply(@inputs(k), at) and total[k] == saturated(@inputs(k)[at] + message[k])
  }
}

// The edges in `from..to` have their new totals and messages, and no other word has changed.
spec fn Update.is_done(self, from: Int, to: Int, totals: [SoftWord], messages: [SoftWord]) -> Bool {
  0 <= from
    and to <= @edges.size
    and totals.size == @totals.size
    and messages.size == @edges.size
    and (every at in from..to {
      @edges[at].column < totals.size and @is_output(at, totals[@edges[at].column], messages[at])
    })
    and every column in 0..totals.size {
      identical(totals[column], @totals[column])
        or any at in from..to { @edges[at].column == column }
    }
}

proof fn least_from_the_front(inputs: [Int], from: Int, to: Int) {
  require 0 <= from < to <= inputs.size
  decreases to
  claim least_of(inputs, from, to) == min(magnitude(inputs[from]), least_of(inputs, from + 1, to))

  if from + 1 < to { least_from_the_front(inputs, from, to - 1) }
}

// Two magnitudes are enough to give every bit the least of the others.
spec fn are_two_least(inputs: [Int], count: Int, least: Int, second: Int) -> Bool {
  opaque

  0 <= count <= inputs.size
    and least == least_of(inputs, 0, count)
    and least <= second <= max_magnitude
    and every at in 0..count {
      least <= magnitude(inputs[at])
        and least_but(inputs, at, count)
          == if magnitude(inputs[at]) == least { second } else { least }
    }
}
