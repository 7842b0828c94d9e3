// The command line, and the shapes of code that it asks for.
import cli
import ./builder { Shape }
import ./code { min_layers, word_bits }
import ./rate { Rate }

// The time that it takes to build a code grows with the square of each of these two.
type PageBits = Int
  where 256 <= it <= 32_768 and it % word_bits == 0, "has to be a multiple of 64, from 256 to 32768"

type Weight = Int where 2 <= it <= 8, "has to be from 2 to 8"

// Builds quasi-cyclic LDPC codes, measures how often they fail in a simulated holographic crystal,
// and recommends the leanest one that's shown to meet a target.
pub data Options {
  rates: List<Rate>,           // a rate to try, in place of 1/2 2/3 3/4 5/6 8/9
  page_bits: PageBits = 2304,  // the size of a page, with its parity
  weight: Weight = 4,          // how many checks cover each bit of data
  seed: u64 = 1,               // settles the codes, the pages and the noise
  shifts: Bool,                // print each code's circulant shifts
}

pub Options is cli.Cli { rates as "--rate RATE" }

// The options can't be used together.
pub data Unusable { message: Text }

const default_rates = [
  Rate { data: 1, total: 2 },
  Rate { data: 2, total: 3 },
  Rate { data: 3, total: 4 },
  Rate { data: 5, total: 6 },
  Rate { data: 8, total: 9 },
]

// Returns the candidates' shapes, from the most parity to the least, with no repeats.
pub fn Options.shapes(self) -> List<Shape> {
  rates = if @rates.is_empty() { default_rates[..] } else { @rates[..] }
  var shapes = List<Shape>()
  for rate in rates { shapes.push_unique(@shape_at(rate)) }
  shapes.sorted_by(shape => -shape.layers)
}

fn Options.shape_at(self, rate: Rate) -> Shape {
  words = @page_bits / word_bits
  layers = rate.parity_words(words)
  needed = max(min_layers, @weight)
  if layers >= words {
    fail Unusable { message: "rate {rate} leaves no data in a page of {@page_bits} bits" }
  }

  if layers < needed {
    fail Unusable {
      message: "rate {rate} leaves {layers * word_bits} of {@page_bits} bits for parity, "
        + "and a code of weight {@weight} needs {needed * word_bits}",
    }
  }

  Shape { words, layers, weight: @weight }
}
