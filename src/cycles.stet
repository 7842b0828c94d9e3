// Counts a code's cycles of length six, which are the shortest that it can have.
import ./code { Code, Shift, word_bits }

// A way down from one layer to a lower one: the column that they share, and how far a path through
// it moves from check to check.
data Crossing { to: Size, column: Size, turn: Int }

pub fn count_six_cycles(code: Code) -> Int {
  down = crossings_of(code)
  var count = 0
  for crossings in down {
    for x in crossings {
      for y in down[x.to] {
        if y.column == x.column { continue }

        // The way back up is a crossing from the top layer to the bottom one, in reverse.
        for z in crossings[crossings.partition_point(each => each.to < y.to)..] {
          if z.to != y.to { break }
          are_distinct = z.column != x.column and z.column != y.column
          if are_distinct and (x.turn + y.turn - z.turn) % word_bits == 0 { count += 1 }
        }
      }
    }
  }

  count * word_bits  // A cycle of blocks stands for one cycle through each of a layer's checks.
}

// Returns each layer's crossings, in order of where they lead.
fn crossings_of(code: Code) -> List<List<Crossing>> {
  var down = List<List<Crossing>>.filled(code.layers.size, [])
  var above = List<List<(Size, Shift)>>.filled(code.words, [])
  for to, layer in code.layers {
    for block in layer {
      for (from, shift) in above[block.column] {
        down[from].push(Crossing { to, column: block.column, turn: shift - block.shift })
      }

      above[block.column].push((to, block.shift))
    }
  }

  down
}
