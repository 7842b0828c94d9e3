import ./matrix
import ./plain_builder

type Layers = Int where 3 <= it <= 6
type DataWords = Int where 1 <= it <= 6

test "a built code has its shape, and its matrix has no four-cycle" (
  layers: Layers,
  data_words: DataWords,
  is_heavy: Bool,
  seed: u64,
) {
  shape = Shape { words: layers + data_words, layers, weight: if is_heavy { layers } else { 3 } }
  code = build(shape, seed) else panic("a small shape has room")
  expect code.parity_words() == layers and code.data_words() == data_words
  for column in layers..code.words {
    expect code.layers.sum(layer => layer.count(block => block.column == column)) == shape.weight
  }

  expect not matrix.repeats_a_pair(matrix.checks_of(code.layers))
}

type MoreLayers = Int where 3 <= it <= 12
type Weight = Int where 1 <= it <= 8

test "the code is the one that the plain search builds" (
  layers: MoreLayers,
  data_words: DataWords,
  weight: Weight,
  seed: u64,
) {
  shape = Shape { words: layers + data_words, layers, weight: min(weight, layers) }
  expect build(shape, seed)?.layers == plain_builder.build(shape, seed)?.layers
}

test "and so are the default codes, a sparse one and a crowded one" {
  set_time_limit(120s)
  (words, layers, weight) = each((36, 18, 4), (36, 4, 4), (48, 40, 2), (24, 8, 8))
  shape = Shape { words, layers, weight }
  expect build(shape, 1)?.layers == plain_builder.build(shape, 1)?.layers
}

test "the seed settles the code" {
  shape = Shape { words: 8, layers: 4, weight: 3 }
  expect build(shape, 1)?.layers == build(shape, 1)?.layers
  expect build(shape, 1)?.layers != build(shape, 2)?.layers
}

// Two layers that share 65 columns have only 64 differences of shifts to give them.
test "a shape with no room is given up" {
  set_time_limit(120s)
  expect build(Shape { words: 68, layers: 3, weight: 3 }, 1) is none
}
