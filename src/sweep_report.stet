// Words a sweep's report.
import ./bounds { usual_risk }
import ./choice { Score, Decision, Evidence }
import ./code { Code, word_bits }
import ./curve { Curve, Point }
import ./cycles
import ./floor { Finding }
import ./floor_rule
import ./number_text { bit_error_rate, bounds_text, page_failure_rate, scientific, slope_text }
import ./options { Options }
import ./rate { Rate }
import ./report { bits, describe, indented_table, rate_of, target_line, verdict_text }
import ./trials { Count, Tally }

pub fn introduction(options: Options) -> Text {
  report.preamble(options, "Codes: {bits(options.words())} bits, weight {options.sweep_weight()}")
}

pub fn code_heading(code: Code) -> Text {
  six_cycles = cycles.count_six_cycles(code)
  girth = if six_cycles == 0 {
    "girth 8 or more"
  } else {
    "girth 6, with {six_cycles.with_commas()} six-cycles"
  }

  "Rate {describe(code.words, code.parity_words())}, {girth}\n"
}

pub fn curve_table(code: Code, curve: Curve) -> Text {
  // Below the heading, each level has one row, in order, with that level's own counts.
  claim before indented_table(cells) {
    cells.size == curve.size + 1 and every at, point in curve { shows_counts(cells[at + 1], point) }
  }

  claim last indented_table returned laid_out and result.starts_with(laid_out)

  // The table is followed by a floor exactly when its joint bounds show one.
  claim last indented_table returned laid_out
    and result.starts_with(laid_out + "  Floor at ") == floor_rule.has_floor(curve)

  // Otherwise it gets the cleanest level's upper bound, and says whether it could have shown one.
  spec cleanest = curve[curve.size - 1]
  spec bound = scientific(bounds.of(cleanest.tally, usual_risk).high, :up)
  spec reason = if floor_rule.has_waterfall(curve) {
    "No floor was shown."
  } else {
    "Failures weren't shown to fall a hundredfold, so this sweep can't show a floor.\n "
  }

  claim if not floor_rule.has_floor(curve) {
    last indented_table returned laid_out
      and result == laid_out + "  {reason} At {cleanest.snr} dB, any floor is under {bound}.\n"
  }

  var rows: List<List<Text>> = [
    ["SNR dB", "pages", "failed", "silent", "page failure rate", "95% bounds", "bit error rate"],
  ]
  for point in curve { rows.push(point_row(code, point)) }
  indented_table(rows) + "  {finding_text(floor.find(curve))}\n"
}

spec fn shows_counts(row: [Text], point: Point) -> Bool {
  row.size == 7
    and row[0] == "{point.snr}"
    and row[1] == point.tally.pages.with_commas()
    and row[2] == point.tally.failures.with_commas()
    and row[3] == point.tally.wrong_codewords.with_commas()
}

fn point_row(code: Code, point: Point) -> List<Text> {
  claim shows_counts(result, point)

  // A level with no failures gets an upper bound, and no estimate.
  claim if point.tally.failures == 0 {
    result[4] == "-"
      and result[5] == "under {scientific(bounds.of(point.tally, usual_risk).high, :up)}"
  }

  tally = point.tally
  [
    "{point.snr}",
    tally.pages.with_commas(),
    tally.failures.with_commas(),
    tally.wrong_codewords.with_commas(),
    page_failure_rate(tally) else "-",
    bounds_text(bounds.of(tally, usual_risk)),
    bit_error_rate(code, tally) else "-",
  ]
}

fn finding_text(finding: Finding) -> Text {
  proved require if finding is :unseen(_, bound) { bound.at_most > 0.0 }
  claim result.starts_with("Floor at ") == (finding is :seen(_))
  claim if finding is :unseen(_, bound) {
    result.ends_with("under {scientific(bound.at_most, :up)}.")
  }

  match finding {
    :unseen(reason, bound) => {
      limit = "At {bound.snr} dB, any floor is under {scientific(bound.at_most, :up)}."
      match reason {
        :only_waterfall => "No floor was shown. {limit}"
        :no_waterfall =>
          "Failures weren't shown to fall a hundredfold, so this sweep can't show a floor.\n"
            + "  {limit}"
      }
    }
    :seen(found) => {
      level = bounds_text(bounds.of(found.end.tally, usual_risk))
      (fall, earlier_fall) = (slope_text(found.fall, :up), slope_text(found.earlier_fall, :down))
      "Floor at {found.end.snr} dB, {level}. Since {found.start.snr} dB, failures fell by at most\n"
        + "  {fall} decades per dB, after falling by {earlier_fall} or more."
    }
  }
}

pub fn conclusion(options: Options, scores: [Score]) -> Text {
  spec chosen = choice.decide(scores, options.target).best
  claim result.contains(recommendation(options.page_bits / word_bits, chosen))

  Decision { evidence, best } = choice.decide(scores, options.target)
  verdict_table(options, evidence)
    + recommendation(options.words(), best)
    + doubts(options, evidence, best)
}

fn verdict_table(options: Options, evidence: [Evidence]) -> Text {
  var rows: List<List<Text>> = [["rate", "joint 95% bounds", "target"]]
  for each in evidence {
    verdict = verdict_text(choice.verdict(each.bounds, options.target))
    rows.push(["{rate_of(options.words(), each.parity_words)}", bounds_text(each.bounds), verdict])
  }

  target_line(options) + indented_table(rows) + "\n"
}

fn recommendation(words: Size, best: Size?) -> Text {
  claim if best is some(parity) {
    result
      == "Recommended: rate {Rate { data: words - parity, total: words }}: "
        + "{((words - parity) * 64).with_commas()} bits of data "
        + "and {(parity * 64).with_commas()} of parity.\n"
  } else {
    result.starts_with("No code")
  }

  report.recommendation(best.map(parity_words => describe(words, parity_words)))
}

// Names the codes that are leaner than the best, and still undecided.
fn doubts(options: Options, evidence: [Evidence], best: Size?) -> Text {
  words = options.words()
  var text = ""
  for each in evidence {
    if best is some(parity_words) and each.parity_words >= parity_words { continue }
    if choice.verdict(each.bounds, options.target) is not :undecided { continue }
    advice = advice_for(options, each.tally, evidence.size)
    text += "Rate {rate_of(words, each.parity_words)} might meet it. To find out, {advice}.\n"
  }

  text
}

// Names each limit that ended an undecided measurement. A longer run starts with the same pages, so
// it has to make up for the same failures.
fn advice_for(options: Options, tally: Tally, code_count: Count) -> Text {
  if tally.pages < options.pages { return "raise --failures" }
  risk = bounds.risk_for_each(code_count)
  needed = bounds.pages_needed(tally.failures, options.target, risk) else return report.uncountable
  also = if tally.failures == options.failures { "raise --failures, and " } else { "" }
  "{also}raise --pages to {needed} or more"
}
