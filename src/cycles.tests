import ./builder { Shape }
import ./matrix

// Counts triangles of checks in the full matrix, in which each pair shares a different bit.
fn plain_count(code: Code) -> Int {
  checks = matrix.checks_of(code.layers)
  shared = checks.map(a => checks.map(b => a.first_where(bit => b.has(bit)) else -1))
  var count = 0
  for a in 0..checks.size {
    for b in 0..a {
      if shared[a][b] < 0 { continue }
      for c in 0..b {
        if shared[b][c] >= 0 and shared[c][a] >= 0 and shared[b][c] != shared[c][a] { count += 1 }
      }
    }
  }

  count
}

test "the count agrees with a search of the full matrix" {
  code = builder.build(Shape { words: 16, layers: 4, weight: each(3, 4) }, 1) else panic("no code")
  expect count_six_cycles(code) == plain_count(code)
}

test "the builder avoids six-cycles where there's room, and they're found where there isn't" {
  roomy = builder.build(Shape { words: 36, layers: 18, weight: 3 }, 1) else panic("no code")
  crowded = builder.build(Shape { words: 16, layers: 4, weight: 4 }, 1) else panic("no code")
  expect count_six_cycles(roomy) == 0 and count_six_cycles(crowded) > 0
}
