// Measures how often a code fails in a crystal, on all threads.
//
// Each page has its own random numbers, which depend only on the seed and the page's number, and
// pages are counted in order of their numbers. So it can't matter which thread tried which.
import parallel
import ./code { Code, word_bits }
import ./crystal { Crystal }
import ./decoder { Decoder }
import ./detector { Band, Detector }
import ./encoder
import ./streams { Streams, Words, lanes, page_of }

pub type Count = Int where it >= 1, "has to be at least 1"

// A measurement ends with page number `pages` or failure number `failures`, whichever is first.
pub data Effort { pages: Count, failures: Count, iterations: Count }

pub type Outcome = recovered | gave_up | wrong_codeword
data Trial { outcome: Outcome, wrong_bits: Size }

// `failures` includes `wrong_codewords`, and `wrong_bits` counts only bits of data.
pub data Tally { pages: Int = 0, failures: Int = 0, wrong_codewords: Int = 0, wrong_bits: Int = 0 }
  where 0 <= wrong_codewords <= failures <= pages

// A batch is what one thread tries at a time. A full one dwarfs the cost of setting up its memory.
const max_batch_pages = 32 * lanes
const min_round_batches = 16
const max_round_pages = 1024 * max_batch_pages

pub fn measure(code: Code, crystal: Crystal, effort: Effort, seed: u64) -> Tally {
  claim 1 <= result.pages <= effort.pages and result.failures <= effort.failures
  claim result.pages == effort.pages or result.failures == effort.failures

  detector = Detector.new(crystal)
  var tally = Tally {}
  while tally.pages < effort.pages {
    invariant tally.pages <= effort.pages and tally.failures < effort.failures

    first = tally.pages
    round = min(round_pages(tally, effort), effort.pages - first)
    size = min(round.ceil_div(min_round_batches).round_up(lanes), max_batch_pages)
    batches = parallel.filled_by(round.ceil_div(size), batch => {
      pages = min(size, round - batch * size)
      try_pages(code, detector, Effort { ..effort, pages }, seed, first + batch * size)
    })

    for at, batch in batches {
      invariant tally.pages <= first + min(at * size, round) and tally.failures < effort.failures

      failures = effort.failures - tally.failures
      if batch.failures >= failures {
        // The last failure is in this batch, so it's tried again to stop on that very page.
        rest = Effort { ..effort, pages: effort.pages - tally.pages, failures }
        return tally.plus(try_pages(code, detector, rest, seed, tally.pages))
      }

      tally = tally.plus(batch)
    }
  }

  tally
}

// Pages past the last failure are wasted, so a round goes about halfway to where that's expected.
// It's never shorter than if every page failed.
fn round_pages(tally: Tally, effort: Effort) -> Count {
  failures_left = min(effort.failures - tally.failures, max_round_pages)
  pages_each = (tally.pages / (tally.failures + 1) / 2).clamp(1, max_round_pages)
  min(failures_left * pages_each, max_round_pages).round_up(lanes)
}

// Tries the pages from number `first` on, in order, until it reaches either of the effort's limits.
fn try_pages(code: Code, detector: Detector, effort: Effort, seed: u64, first: Int) -> Tally {
  claim 1 <= result.pages <= effort.pages and result.failures <= effort.failures
  claim result.pages == effort.pages or result.failures == effort.failures

  var decoder = Decoder.new(code), band = Band.new(), tally = Tally {}
  var pages = List.filled(code.words, [u64(0); lanes])
  var soft = List.filled(lanes * code.words, [i8(0); word_bits])
  var all_written = List.filled(lanes * code.words, u64(0))
  var decoded = List.filled(code.words, u64(0))
  parity = code.parity_words()
  loop {
    var streams = Streams.new(seed, first + tally.pages)
    streams.fill(edit pages[parity..])
    encoder.encode(code, edit pages)
    detector.read(pages, streams, edit band, edit soft)
    separate(pages, edit all_written)
    for lane in 0..lanes {
      written = all_written.chunk(lane, code.words)
      edit totals = soft.chunk(lane, code.words)
      is_good = decoder.decode(code, edit totals, effort.iterations, written, edit decoded)
      outcome = judge(written, decoded, is_good)
      wrong_bits = if outcome is :recovered {
        0
      } else {
        differing_bits(written[parity..], decoded[parity..])
      }

      tally.add(Trial { outcome, wrong_bits })
      if tally.pages == effort.pages or tally.failures == effort.failures { return tally }
    }
  }
}

// Copies the pages out of their lanes, and puts them one after another.
fn separate(pages: [Words], edit separated: [u64]) {
  require separated.size == lanes * pages.size
  claim every lane in 0..lanes { separated.chunk(lane, pages.size) == page_of(pages, lane) }

  for column, words in pages {
    invariant every lane in 0..lanes {
      every done in 0..column { separated[lane * pages.size + done] == pages[done][lane] }
    }

    for lane in 0..lanes { separated[lane * pages.size + column] = words[lane] }
  }
}

fn judge(written: [u64], decoded: [u64], is_good: Bool) -> Outcome {
  claim (result is :recovered) == (is_good and decoded == written)
  claim (result is :wrong_codeword) == (is_good and decoded != written)

  if not is_good { :gave_up } else if decoded == written { :recovered } else { :wrong_codeword }
}

fn differing_bits(a: [u64], b: [u64]) -> Size {
  require a.size == b.size

  var bits = 0
  for at, word in a { bits += (word ^ b[at]).count_ones() }
  bits
}

// The share of the pages that failed.
pub fn Tally.rate(self) -> F64 { F64(@failures) / F64(@pages) }

fn Tally.add(edit self, trial: Trial) {
  claim @pages == old @pages + 1
  claim @failures == old @failures + if trial.outcome is :recovered { 0 } else { 1 }

  self = Tally {
    pages: @pages + 1,
    failures: @failures + Int(trial.outcome is not :recovered),
    wrong_codewords: @wrong_codewords + Int(trial.outcome is :wrong_codeword),
    wrong_bits: @wrong_bits + trial.wrong_bits,
  }
}

fn Tally.plus(self, later: Tally) -> Tally {
  Tally {
    pages: @pages + later.pages,
    failures: @failures + later.failures,
    wrong_codewords: @wrong_codewords + later.wrong_codewords,
    wrong_bits: @wrong_bits + later.wrong_bits,
  }
}
