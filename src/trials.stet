// Measures how often a code fails in a crystal, on all threads.
//
// Each page has its own random numbers, which depend only on the seed and the page's number, and
// pages are counted in order of their numbers. So it can't matter which thread tried which.
import parallel
import ./code { Code, word_bits }
import ./crystal { Crystal }
import ./decoder { Decoder }
import ./detector { Detector }
import ./encoder
import ./streams { Streams, lanes }

pub type Count = Int where it >= 1, "has to be at least 1"

// A measurement ends with page number `pages` or failure number `failures`, whichever is first.
pub data Effort { pages: Count, failures: Count, iterations: Count }

pub type Outcome = recovered | gave_up | wrong_codeword
data Trial { outcome: Outcome, wrong_bits: Size }

// `failures` includes `wrong_codewords`, and `wrong_bits` counts only bits of data.
pub data Tally { pages: Int = 0, failures: Int = 0, wrong_codewords: Int = 0, wrong_bits: Int = 0 }
  where 0 <= wrong_codewords <= failures <= pages

const batch_pages = 64
const min_round_pages = 8 * batch_pages
const max_round_pages = 1024 * batch_pages

pub fn measure(code: Code, crystal: Crystal, effort: Effort, seed: u64) -> Tally {
  claim 1 <= result.pages <= effort.pages and result.failures <= effort.failures
  claim result.pages == effort.pages or result.failures == effort.failures

  detector = Detector.new(crystal)
  var tally = Tally {}
  loop {
    // Pages past the last failure are wasted, so a round is small beside the work done so far.
    first = tally.pages
    round = min((first / 4).clamp(min_round_pages, max_round_pages), effort.pages - first)
    batches = parallel.filled_by(round.ceil_div(batch_pages), batch => {
      start = batch * batch_pages
      try_pages(code, detector, effort, seed, first + start, min(batch_pages, round - start))
    })

    for trials in batches {
      for trial in trials {
        tally.add(trial)
        if tally.pages == effort.pages or tally.failures == effort.failures { return tally }
      }
    }
  }
}

fn try_pages(
  code: Code,
  detector: Detector,
  effort: Effort,
  seed: u64,
  first: Int,
  count: Int,
) -> List<Trial> {
  var decoder = Decoder.new(code), trials = List<Trial>()
  var pages = List.filled(code.words, [u64(0); lanes])
  var soft = List.filled(lanes * code.words, [i8(0); word_bits])
  var written = List.filled(code.words, u64(0)), decoded = List.filled(code.words, u64(0))
  parity = code.parity_words()
  for start in 0..count by lanes {
    var streams = Streams.new(seed, first + start)
    streams.fill(edit pages[parity..])
    encoder.encode(code, edit pages)
    detector.read(pages, streams, edit soft)
    for lane in 0..min(lanes, count - start) {
      for column, words in pages { written[column] = words[lane] }
      edit totals = soft.chunk(lane, code.words)
      is_good = decoder.decode(code, edit totals, effort.iterations, edit decoded)
      trials.push(Trial {
        outcome: judge(written, decoded, is_good),
        wrong_bits: differing_bits(written[parity..], decoded[parity..]),
      })
    }
  }

  trials
}

fn judge(written: [u64], decoded: [u64], is_good: Bool) -> Outcome {
  claim (result is :recovered) == (is_good and decoded == written)
  claim (result is :wrong_codeword) == (is_good and decoded != written)

  if not is_good { :gave_up } else if decoded == written { :recovered } else { :wrong_codeword }
}

fn differing_bits(a: [u64], b: [u64]) -> Size {
  require a.size == b.size

  var bits = 0
  for at, word in a { bits += (word ^ b[at]).count_ones() }
  bits
}

// The share of the pages that failed.
pub fn Tally.rate(self) -> F64 { F64(@failures) / F64(@pages) }

fn Tally.add(edit self, trial: Trial) {
  claim @pages == old @pages + 1
  claim @failures == old @failures + if trial.outcome is :recovered { 0 } else { 1 }

  self = Tally {
    pages: @pages + 1,
    failures: @failures + Int(trial.outcome is not :recovered),
    wrong_codewords: @wrong_codewords + Int(trial.outcome is :wrong_codeword),
    wrong_bits: @wrong_bits + trial.wrong_bits,
  }
}
