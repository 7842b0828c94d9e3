import ./builder { Shape }
import ./matrix
import ./plain_encoder

type Layers = Int where 3 <= it <= 9

test "an encoded page holds its data, and satisfies each row of the matrix" (
  layers: Layers,
  data: [Words; 4],
  stale: Words,
  seed: u64,
) {
  code = builder.build(Shape { words: layers + 4, layers, weight: 3 }, seed) else panic("no code")
  var pages = List.filled(layers, stale)
  pages.extend(data)
  encode(code, edit pages)
  expect pages[layers..] == data

  checks = matrix.checks_of(code.layers)
  for lane in 0..lanes {
    page = pages.map(words => words[lane])
    expect matrix.satisfies(checks, page)
    expect page == plain_encoder.encode(code, page[layers..])
  }
}
