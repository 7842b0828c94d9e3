// Words a search's report.
import ./builder { Shape }
import ./choice { Target }
import ./margin { Margin }
import ./number_text { bounds_text }
import ./options { Options }
import ./rate { Rate }
import ./report { bits, describe, indented_table, rate_of, target_line, verdict_text }
import ./rounds { Measurement }
import ./search { Attempt }

pub fn introduction(options: Options, candidate_count: Size) -> Text {
  count = candidate_count.with_noun("candidate")
  report.preamble(options, "Search: {count} of {bits(options.words())} bits")
}

const measurement_headings: List<Text> = ["pages", "failed", "silent", "joint 95% bounds", "target"]

pub fn attempt_table(options: Options, attempts: [Attempt]) -> Text {
  claim before indented_table(cells) {
    cells.size == attempts.size + 1
      and every at, attempt in attempts { shows_attempt(cells[at + 1], attempt, options.target) }
  }

  claim last indented_table returned laid_out and result.ends_with(laid_out)

  var rows: List<List<Text>> = [["rate", "weight"] + measurement_headings]
  for attempt in attempts { rows.push(attempt_row(attempt, options.target)) }
  target_line(options) + indented_table(rows)
}

spec fn shows_attempt(row: [Text], attempt: Attempt, target: Target) -> Bool {
  Shape { words, layers, weight } = attempt.shape
  row.size == 7
    and row[0] == "{Rate { data: words - layers, total: words }}"
    and row[1] == "{weight}"
    and match attempt.measurement {
      some(found) => shows_measurement(row[2..], found, target)
      none => row[6] == "no code"
    }
}

spec fn shows_measurement(cells: [Text], found: Measurement, target: Target) -> Bool {
  cells.size == 5
    and cells[0] == found.tally.pages.with_commas()
    and cells[1] == found.tally.failures.with_commas()
    and cells[2] == found.tally.wrong_codewords.with_commas()
    and (cells[4] == "met") == found.meets(target)
}

fn attempt_row(attempt: Attempt, target: Target) -> List<Text> {
  claim shows_attempt(result, attempt, target)

  shape = attempt.shape
  cells: List<Text> = match attempt.measurement {
    some(found) => measurement_cells(found, target)
    none => ["-", "-", "-", "-", "no code"]
  }

  ["{rate_of(shape.words, shape.layers)}", "{shape.weight}"] + cells
}

fn measurement_cells(found: Measurement, target: Target) -> List<Text> {
  claim shows_measurement(result, found, target)

  [
    found.tally.pages.with_commas(),
    found.tally.failures.with_commas(),
    found.tally.wrong_codewords.with_commas(),
    bounds_text(found.bounds),
    verdict_text(choice.verdict(found.bounds, target)),
  ]
}

pub fn conclusion(best: Shape?) -> Text {
  claim if best is some(Shape { words, layers, weight }) {
    result
      == "Recommended: rate {Rate { data: words - layers, total: words }}: "
        + "{((words - layers) * 64).with_commas()} bits of data "
        + "and {(layers * 64).with_commas()} of parity, weight {weight}.\n"
  } else {
    result.starts_with("No code")
  }

  report.recommendation(
    best.map(shape => "{describe(shape.words, shape.layers)}, weight {shape.weight}")
  )
}

pub fn margin_section(options: Options, margin: Margin) -> Text {
  claim before indented_table(cells) {
    cells.size == margin.steps.size + 1 and every at, step in margin.steps {
      row = cells[at + 1]
      row.size == 6 and row[0] == "{step.snr}" and shows_measurement(row[1..], step, options.target)
    }
  }

  heading = "Margin: {options.snr - margin.down_to} dB, down to {margin.down_to} dB\n"
  if margin.steps.is_empty() { return heading }

  var rows: List<List<Text>> = [["SNR dB"] + measurement_headings]
  for step in margin.steps {
    rows.push(["{step.snr}"] + measurement_cells(step, options.target))
  }

  heading + indented_table(rows)
}
