// holocode [OPTION...]
//
// A workbench for choosing the error-correcting code of a holographic storage crystal.
import cli
import cores
import io
import parallel
import printf
import system
import ./builder
import ./choice { Candidate }
import ./code { Code }
import ./options { Options, Unusable }
import ./report
import ./sweep

// No rate is written in a way that could give zero.
claim never uses printf.format_double except [report.scientific]

fn build_candidates(options: Options) -> List<Code> {
  parallel.map(options.shapes(), shape => {
    builder.build(shape, options.seed) else fail Unusable { message: report.no_code_found(shape) }
  })
}

fn run(options: Options) {
  if options.threads is some(count) { cores.at_most(count) }
  codes = build_candidates(options)
  levels = options.levels()

  // A long run shows each code's results as soon as they're known.
  io.write_stdout(report.introduction(options))
  var candidates = List<Candidate>()
  for code in codes {
    io.write_stdout("\n" + report.code_heading(code))
    if options.shifts { io.write_stdout(report.shift_table(code)) }
    curve = sweep.measure(code, levels, options.effort(), options.seed)
    io.write_stdout(report.curve_table(code, curve))
    tally = sweep.tally_at(curve, options.snr)
    candidates.push(Candidate { parity_words: code.parity_words(), tally })
  }

  io.write_stdout("\n" + report.conclusion(options, candidates))
}

fn main() -> u8 {
  options = cli.read<Options>("holocode") catch e { return cli.report(e) }
  run(options) catch failure {
    return match failure {
      Unusable(e) => io.report(2, "holocode: {system.unquoted_line(e.message)}")
      io.Error(e) => io.report(3, "holocode: the report is incomplete: {e}")
    }
  }

  0
}
