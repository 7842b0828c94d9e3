// holocode [OPTION...]
//
// A workbench for choosing the error-correcting code of a holographic storage crystal.
import cli
import cores
import io
import parallel
import printf
import system
import ./builder { Shape }
import ./candidates
import ./choice { Score }
import ./code { Code, word_bits }
import ./csv_report
import ./margin
import ./number_text
import ./options { Options, Unusable }
import ./report
import ./rounds
import ./search
import ./search_report
import ./sweep
import ./sweep_report

// No rate is written in a way that could give zero.
claim never uses printf.format_double except [number_text.scientific]

fn build_codes(options: Options) -> List<Code> {
  claim if succeeds {
    result.size == sweep.shapes(options).size and every at, code in result {
      code.words * word_bits == options.page_bits
        and code.parity_words() == sweep.shapes(options)[at].layers
    }
  }

  // A search builds its codes by the same call, so an ordinary run can check its rows.
  claim if succeeds {
    every at, code in result {
      builder.build(sweep.shapes(options)[at], options.seed) == code
    }
  }

  parallel.map(sweep.shapes(options), shape => {
    builder.build(shape, options.seed) else fail no_code_found(shape)
  })
}

fn no_code_found(shape: Shape) -> Unusable {
  rate = report.rate_of(shape.words, shape.layers)
  Unusable {
    message: "found no code of rate {rate} without four-cycles; "
      + "try a lower rate or weight, or a larger page",
  }
}

fn run_sweep(options: Options) {
  // Each code's table has every level of the sweep.
  claim before sweep_report.curve_table(_, curve) {
    curve.size == sweep.levels(options).size
      and every at, level in sweep.levels(options) { curve[at].snr == level.snr }
  }

  // Each code's table has that code's own counts.
  claim before sweep_report.curve_table(code, curve) {
    every point in curve { sweep.is_tally_of(options, code, point.snr, point.tally) }
  }

  // The conclusion is drawn from every code's counts at the crystal's own level.
  claim before sweep_report.conclusion(given, scores) {
    identical(given, options)
      and last build_codes returned codes
      and scores.size == codes.size
      and every at, code in codes {
        scores[at].parity_words == code.parity_words()
          and sweep.is_tally_of(options, code, options.snr, scores[at].tally)
      }
  }

  claim if succeeds {
    last sweep_report.conclusion returned conclusion
      and io.printed() is some(out)
      and out.ends_with(conclusion)
  }

  codes = build_codes(options)
  levels = sweep.levels(options)

  // A long run shows each code's results as soon as they're known.
  io.write_stdout(sweep_report.introduction(options))
  var scores = List<Score>()
  for at, code in codes {
    invariant scores.size == at and every done, each in scores {
      each.parity_words == codes[done].parity_words()
        and sweep.is_tally_of(options, codes[done], options.snr, each.tally)
    }

    io.write_stdout("\n" + sweep_report.code_heading(code))
    if options.shifts { io.write_stdout(report.shift_table(code)) }
    curve = sweep.measure(code, levels, options.effort(), options.seed)
    io.write_stdout(sweep_report.curve_table(code, curve))
    tally = sweep.tally_at(curve, options.snr)
    scores.push(Score { parity_words: code.parity_words(), tally })
  }

  io.write_stdout("\n" + sweep_report.conclusion(options, scores))
}

fn run_csv(options: Options) {
  // Nothing is printed before a refusal.
  claim if fails Unusable(_) { io.write_stdout never called }

  // Each code's lines have the levels and the counts that `run_sweep` claims for its table.
  claim before csv_report.lines(code, weight, curve) {
    weight == options.sweep_weight()
      and curve.size == sweep.levels(options).size
      and every at, level in sweep.levels(options) {
        curve[at].snr == level.snr and sweep.is_tally_of(options, code, level.snr, curve[at].tally)
      }
  }

  // Every code has its lines, once and in order.
  claim before csv_report.lines(code, _, _) {
    last build_codes(options) returned built and built.get(csv_report.lines.calls.size) == code
  }

  claim if succeeds {
    last build_codes(options) returned built and csv_report.lines.calls.size == built.size
  }

  // They follow the heading, and nothing else is printed.
  claim if succeeds { is_csv_printed() }

  codes = build_codes(options)
  levels = sweep.levels(options)

  io.write_stdout(csv_report.heading)
  for at, code in codes {
    invariant csv_report.lines.calls.size == at and is_csv_printed()

    curve = sweep.measure(code, levels, options.effort(), options.seed)
    io.write_stdout(csv_report.lines(code, options.sweep_weight(), curve))
  }
}

spec fn is_csv_printed() -> Bool {
  lines = csv_report.lines.calls.flat_map(call => (call.result else "").bytes)
  io.printed() == csv_report.heading.bytes + lines
}

fn run_search(options: Options) {
  // Nothing is printed before a refusal.
  claim if fails Unusable(_) { io.write_stdout never called }

  // Each row has an ordinary run's code and counts, and bounds that allow for every candidate.
  claim before search_report.attempt_table(given, attempts) {
    identical(given, options)
      and last candidates.list(options) returned shapes
      and every each in attempts { each.is_of(options, shapes.size) }
  }

  // The recommendation is drawn from those rows.
  claim before search_report.conclusion(best) {
    any search_report.attempt_table(_, attempts) returned _ {
      search.supports(options, attempts, best)
    }
  }

  // The margin is the recommended code's.
  claim before search_report.margin_section(given, found) {
    identical(given, options)
      and last candidates.list(options) returned shapes
      and any search_report.conclusion(best) returned _ {
        best is some(shape)
          and builder.build(shape, options.seed) is some(code)
          and found.is_of(options, code, shapes.size)
      }
  }

  shapes = candidates.list(options)
  least = rounds.least_pages(options.target, shapes.size)
  if not (least is some(pages) and options.pages >= pages) { fail too_few_pages(least) }

  io.write_stdout(search_report.introduction(options, shapes.size))
  attempts = search.try_candidates(options, shapes)
  io.write_stdout("\n" + search_report.attempt_table(options, attempts))
  best = search.recommended(attempts, options.target)?.shape
  io.write_stdout("\n" + search_report.conclusion(best))

  shape = best else return
  code = builder.build(shape, options.seed) else panic("the search built it")
  if options.shifts { io.write_stdout(report.shift_table(code)) }
  io.write_stdout(
    "\n" + search_report.margin_section(options, margin.measure(options, code, shapes.size))
  )
}

fn too_few_pages(least: Int?) -> Unusable {
  advice = if least is some(pages) {
    "raise --pages to {pages} or more"
  } else {
    report.uncountable
  }

  Unusable { message: "the search couldn't meet the target even with no failures; {advice}" }
}

fn run(options: Options) {
  if options.threads is some(count) { cores.at_most(count) }
  if options.search {
    run_search(options)
  } else if options.csv {
    run_csv(options)
  } else {
    run_sweep(options)
  }
}

fn main() -> u8 {
  options = cli.read<Options>("holocode") catch e { return cli.report(e) }
  run(options) catch failure {
    return match failure {
      Unusable(e) => io.report(2, "holocode: {system.unquoted_line(e.message)}")
      io.Error(e) => io.report(3, "holocode: the report is incomplete: {e}")
    }
  }

  0
}
