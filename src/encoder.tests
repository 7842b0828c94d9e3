import ./builder { Shape }
import ./matrix

type Layers = Int where 3 <= it <= 9

test "an encoded page holds its data, and satisfies each row of the matrix" (
  layers: Layers,
  data: [u64; 4],
  seed: u64,
) {
  code = builder.build(Shape { words: layers + 4, layers, weight: 3 }, seed) else panic("no code")
  page = encode(code, data)
  expect page[layers..] == data
  expect matrix.satisfies(matrix.checks_of(code.layers), page)
}
