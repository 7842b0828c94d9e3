// Counts a code's cycles of length six, which are the shortest that it can have.
import ./code { Block, Code, word_bits }

// A column that two layers share, and how far a path through it moves from check to check.
data Crossing { column: Size, turn: Int }

pub fn count_six_cycles(code: Code) -> Int {
  between = code.layers.map(top => code.layers.map(bottom => crossings(top, bottom)))
  var count = 0
  for a in 0..code.layers.size {
    for b in 0..a {
      if between[a][b].is_empty() { continue }
      for c in 0..b {
        count += count_closed(between[a][b], between[b][c], between[c][a])
      }
    }
  }

  count * word_bits  // A cycle of blocks stands for one cycle through each of a layer's checks.
}

fn crossings(top: [Block], bottom: [Block]) -> List<Crossing> {
  top.filter_map(upper => {
    lower = try bottom.first_where(block => block.column == upper.column)
    Crossing { column: upper.column, turn: upper.shift - lower.shift }
  })
}

fn count_closed(first: [Crossing], second: [Crossing], third: [Crossing]) -> Int {
  var count = 0
  for x in first {
    for y in second {
      for z in third {
        are_distinct = x.column != y.column and y.column != z.column and z.column != x.column
        if are_distinct and (x.turn + y.turn + z.turn) % word_bits == 0 { count += 1 }
      }
    }
  }

  count
}
