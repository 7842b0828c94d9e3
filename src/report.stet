// The wording and layout that a sweep's report and a search's have in common.
import unicode { Align }
import ./choice { Verdict }
import ./code { Code, word_bits }
import ./crystal { Crystal, least_error_rate }
import ./number_text { scientific }
import ./options { Options }
import ./rate { Rate }

pub const uncountable = "it would take more pages than can be counted"

pub fn preamble(options: Options, codes: Str) -> Text {
  raw = Crystal.new(options.snr, options.blur).raw_error_rate
  misread = if raw > least_error_rate / 2.0 {
    scientific(raw, :nearest)
  } else {
    "under {scientific(least_error_rate, :up)}"
  }

  """
    Crystal: {options.snr} dB with blur {options.blur}, so {misread} of its bits are misread
    {codes}, seed {options.seed}
    Decoder: layered min-sum, up to {options.iterations.with_noun("iteration", "iterations")}
    "Silent" failures are wrong codewords that the decoder called good.

    """
}

// A line for each layer and a column for each word, with a dash for a zero block.
pub fn shift_table(code: Code) -> Text {
  var text = ""
  for layer in code.layers {
    var cells = List<Text>.filled(code.words, "  -")
    for block in layer { cells[block.column] = "{block.shift}".pad_start(3) }
    text += " {cells.join("")}\n"
  }

  text
}

pub fn target_line(options: Options) -> Text {
  "Target: at most {scientific(options.target, :exact)} of pages fail at {options.snr} dB\n"
}

pub table verdict_text(verdict: Verdict) -> Str {
  :meets     => "met"
  :misses    => "missed"
  :undecided => "undecided"
}

// `best` describes the code that was chosen, if any was.
pub fn recommendation(best: Text?) -> Text {
  match best {
    some(description) => "Recommended: rate {description}.\n"
    none => "No code was shown to meet the target.\n"
  }
}

pub fn indented_table(rows: [List<Text>]) -> Text {
  table_text = unicode.format_table(rows, rows[0].map(_ => Align.right))
  table_text.lines().map(line => "  {line}\n").join("")
}

pub fn describe(words: Size, parity_words: Size) -> Text {
  "{rate_of(words, parity_words)}: {bits(words - parity_words)} bits of data "
    + "and {bits(parity_words)} of parity"
}

pub fn rate_of(words: Size, parity_words: Size) -> Rate {
  Rate { data: words - parity_words, total: words }
}

pub fn bits(words: Int) -> Text { (words * word_bits).with_commas() }
