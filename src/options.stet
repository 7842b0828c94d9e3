// The command line, and its defaults.
import cli
import ./builder { Shape }
import ./choice { Target }
import ./code { min_layers, word_bits }
import ./crystal { Blur, Decibels, Snr }
import ./rate { Rate }
import ./trials { Count, Effort }

// The time that it takes to build a code grows with the square of each of these two.
type PageBits = Int
  where 256 <= it <= 32_768 and it % word_bits == 0, "has to be a multiple of 64, from 256 to 32768"

type Weight = Int where 2 <= it <= 8, "has to be from 2 to 8"
pub type Step = Decibels where 0 < it <= 30, "has to be from 0.01 to 30 dB"

// Builds quasi-cyclic LDPC codes, measures how often they fail in a simulated holographic crystal,
// and recommends the leanest one that's shown to meet a target.
//
// With --search, it tries every rate at weights 3, 4 and 5, from the leanest, at --snr alone, until
// one meets the target. --rate and --weight narrow that. An undecided code is measured again with
// 10 and then 100 times --pages and --failures. The search ends with the margin: how far --snr may
// fall, a --step at a time, with the target still met. For example:
//
//     holocode --search --snr 10 --target 1e-4
//
// With --csv, it prints only a heading and a line for each code at each level, for plotting. A rate
// that was never observed is left empty. It can't be used with --search or --shifts. For example:
//
//     holocode --csv --rate 3/4 --from 8 --to 10 > sweep.csv
pub data Options {
  snr: Snr = 10,               // your crystal's signal-to-noise ratio, in dB
  blur: Blur = 0.05,           // how much of a lit pixel leaks into each neighbor
  target: Target = 1e-4,       // the largest share of pages that may fail in your crystal
  rates: List<Rate>,           // a rate to try, in place of a sweep's 1/2 2/3 3/4 5/6 8/9
  page_bits: PageBits = 2304,  // the size of a page, with its parity
  weight: Weight? = none,      // how many checks cover each bit of data (4 by default in a sweep)
  from: Snr? = none,           // the sweep's noisiest level (6.00 by default)
  to: Snr? = none,             // the sweep's cleanest level (12.00 by default)
  step: Step? = none,          // the gap between levels (0.50 by default, or 0.10 in a search)
  pages: Count = 100_000,      // pages to try for each code at each level
  failures: Count = 100,       // end a level early at this many failures
  iterations: Count = 20,      // the decoder gives up after this many
  threads: Count?,             // use at most this many threads (one for each core by default)
  seed: u64 = 1,               // settles the codes, the pages and the noise
  shifts: Bool,                // print each code's circulant shifts
  search: Bool,                // find the leanest code and its margin, in place of the sweep
  csv: Bool,                   // print the sweep as comma-separated values, in place of the report
}
  where not (csv and search), "--csv can't be used with --search, which has no sweep",
    not (csv and shifts), "--csv can't be used with --shifts, since it has no field for them",
    not search or from is none, "--from can't be used with --search, which has no sweep",
    not search or to is none, "--to can't be used with --search, which has no sweep",
    (from else default_from) <= (to else default_to), "--from is above --to"

pub Options is cli.Cli {
  snr as "--snr DB",
  rates as "--rate RATE",
  from as "--from DB",
  to as "--to DB",
  step as "--step DB"
}

// The options can't be used together.
pub data Unusable { message: Text }

const default_weight: Weight = 4
const default_from: Snr = 6
const default_to: Snr = 12
const default_step: Step = 0.5

const default_margin_step: Step = 0.1

pub fn Options.words(self) -> Size { @page_bits / word_bits }
pub fn Options.sweep_weight(self) -> Size { @weight else default_weight }
pub fn Options.sweep_from(self) -> Snr { @from else default_from }
pub fn Options.sweep_to(self) -> Snr { @to else default_to }
pub fn Options.sweep_step(self) -> Step { @step else default_step }
pub fn Options.margin_step(self) -> Step { @step else default_margin_step }

pub fn Options.effort(self) -> Effort {
  Effort { pages: @pages, failures: @failures, iterations: @iterations }
}

// Returns the shape that a --rate stands for, or refuses a rate that doesn't fit the page.
pub fn Options.shape_at(self, rate: Rate, weight: Size) -> Shape {
  claim if succeeds {
    every parity: Int {
      rate.rounds_to(parity, @words()) == (parity == result.layers)
    }
  }

  words = @words()
  layers = rate.parity_words(words)
  needed = max(min_layers, weight)
  if layers >= words {
    fail Unusable { message: "rate {rate} leaves no data in a page of {@page_bits} bits" }
  }

  if layers < needed {
    fail Unusable {
      message: "rate {rate} leaves {layers * word_bits} of {@page_bits} bits for parity, "
        + "and a code of weight {weight} needs {needed * word_bits}",
    }
  }

  Shape { words, layers, weight }
}
