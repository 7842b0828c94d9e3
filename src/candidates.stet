// A search's candidates: the shapes of the codes that it may try.
import ./builder { Shape }
import ./code { min_layers, word_bits }
import ./options { Options, Unusable }

const default_lightest = 3
const default_heaviest = 5

pub spec fn is_candidate(options: Options, shape: Shape) -> Bool {
  shape.words * 64 == options.page_bits
    and (if options.weight is some(only) { shape.weight == only } else { 3 <= shape.weight <= 5 })
    and (options.rates.is_empty()
      or any rate in options.rates { rate.rounds_to(shape.layers, shape.words) })
}

// The leanest rate comes first, and its weights from the lightest.
pub spec fn precedes(a: Shape, b: Shape) -> Bool {
  a.layers < b.layers or (a.layers == b.layers and a.weight < b.weight)
}

// Fails if there are none, or none at one of the rates that were given.
pub fn list(options: Options) -> List<Shape> {
  claim if succeeds {
    result.size > 0 and every shape: Shape { result.has(shape) == is_candidate(options, shape) }
  }

  claim if succeeds {
    every j in 0..result.size {
      every i in 0..j { precedes(result[i], result[j]) }
    }
  }

  lightest = options.weight else default_lightest
  heaviest = options.weight else default_heaviest
  asked = options.rates.map(rate => options.shape_at(rate, lightest).layers)
  words = options.words()
  var shapes = List<Shape>()
  for layers in min_layers..words {
    invariant every shape: Shape {
      if is_candidate(options, shape) and shape.layers < layers { shapes.has(shape) }
    }

    prove asked.has(layers) == any rate in options.rates { rate.rounds_to(layers, words) }
    if not asked.is_empty() and not asked.has(layers) { continue }
    for weight in lightest..=min(heaviest, layers) { shapes.push(Shape { words, layers, weight }) }
  }

  if shapes.is_empty() {
    fail Unusable {
      message: "the search has no candidate: a code of weight {lightest} needs "
        + "{lightest * word_bits} bits for parity, which leaves no data in a page of "
        + "{options.page_bits}",
    }
  }

  shapes
}
