// Words the results for the designer.
import ./builder { Shape }
import ./code { Code, word_bits }
import ./cycles
import ./rate { Rate }

pub fn no_code_found(shape: Shape) -> Text {
  rate = Rate { data: shape.words - shape.layers, total: shape.words }
  "found no code of rate {rate} without four-cycles; try a lower rate, weight or page size"
}

pub fn code_heading(code: Code) -> Text {
  six_cycles = cycles.count_six_cycles(code)
  girth = if six_cycles == 0 {
    "girth 8 or more"
  } else {
    "girth 6, with {six_cycles.with_commas()} six-cycles"
  }

  "Rate {rate_of(code)}: {bits(code.data_words())} bits of data "
    + "and {bits(code.parity_words())} of parity, {girth}\n"
}

// A line for each layer and a column for each word, with a dash for a zero block.
pub fn shift_table(code: Code) -> Text {
  var text = ""
  for layer in code.layers {
    var cells = List<Text>.filled(code.words, "  -")
    for block in layer { cells[block.column] = "{block.shift}".pad_start(3) }
    text += " {cells.join("")}\n"
  }

  text
}

fn rate_of(code: Code) -> Rate { Rate { data: code.data_words(), total: code.words } }

fn bits(words: Int) -> Text { (words * word_bits).with_commas() }
