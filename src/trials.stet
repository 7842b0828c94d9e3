// Measures how often a code fails in a crystal, on all threads.
//
// Each page has its own random numbers, which depend only on the seed and the page's number, and
// pages are counted in order of their numbers. So it can't matter which thread tried which.
part proofs/trials

import parallel
import ./code { Code, word_bits }
import ./crystal { Crystal }
import ./decoder { Decoder }
import ./detector { Band, Detector }
import ./encoder
import ./experiment { Experiment, distance }
import ./stream { Stream }
import ./lane_streams { LaneStreams, Words, lanes, page_of }

pub type Count = Int where it >= 1, "has to be at least 1"

// A measurement ends with page number `pages` or failure number `failures`, whichever is first.
pub data Effort { pages: Count, failures: Count, iterations: Count }

pub type Outcome = recovered | gave_up | wrong_codeword
data Trial { outcome: Outcome, wrong_bits: Size }

// `failures` includes `wrong_codewords`, and `wrong_bits` counts only bits of data.
pub data Tally { pages: Int = 0, failures: Int = 0, wrong_codewords: Int = 0, wrong_bits: Int = 0 }
  where 0 <= wrong_codewords <= failures <= pages, wrong_bits >= 0

// A batch is what one thread tries at a time. A full one dwarfs the cost of setting up its memory.
const max_batch_pages = 32 * lanes

// A wave is the batches that are shared among the threads before their counts are added up.
const min_wave_batches = 16
const max_wave_pages = 1024 * max_batch_pages

pub fn measure(code: Code, crystal: Crystal, effort: Effort, seed: u64) -> Tally {
  spec experiment = Experiment { code, crystal, iterations: effort.iterations, seed }
  claim experiment.is_measured(effort, 0, result)

  detector = Detector.new(crystal)
  var tally = Tally {}
  while tally.pages < effort.pages {
    invariant tally.pages <= effort.pages and tally.failures < effort.failures

    // Whatever the waves' sizes, no page so far was skipped or counted twice.
    invariant experiment.is_counted(0, tally)

    first = tally.pages
    wave = min(wave_pages(tally, effort), effort.pages - first)
    size = min(wave.ceil_div(min_wave_batches).round_up(lanes), max_batch_pages)
    batches = parallel.filled_by(wave.ceil_div(size), batch => {
      pages = min(size, wave - batch * size)
      try_pages(code, detector, Effort { ..effort, pages }, seed, first + batch * size)
    })

    for at, batch in batches {
      invariant tally.pages == first + min(at * size, wave) and tally.failures < effort.failures

      prove at * size < wave and experiment.is_counted(first + at * size, batch)
      failures = effort.failures - tally.failures
      if batch.failures >= failures {
        // The last failure is in this batch, so it's tried again to stop on that very page.
        rest = Effort { ..effort, pages: effort.pages - tally.pages, failures }
        last = try_pages(code, detector, rest, seed, tally.pages)
        proof counts_add_up(experiment, 0, tally, last)
        return tally.plus(last)
      }

      proof counts_add_up(experiment, 0, tally, batch)
      tally = tally.plus(batch)
    }
  }

  tally
}

// Pages past the last failure are wasted, so a wave goes about halfway to where that's expected.
// It's never shorter than if every page failed.
fn wave_pages(tally: Tally, effort: Effort) -> Count {
  failures_left = min(effort.failures - tally.failures, max_wave_pages)
  pages_each = (tally.pages / (tally.failures + 1) / 2).clamp(1, max_wave_pages)
  min(failures_left * pages_each, max_wave_pages).round_up(lanes)
}

// Tries the pages from number `first` on, in order, until it reaches either of the effort's limits.
fn try_pages(code: Code, detector: Detector, effort: Effort, seed: u64, first: Int) -> Tally {
  spec experiment = Experiment {
    code,
    crystal: detector.crystal,
    iterations: effort.iterations,
    seed,
  }

  claim experiment.is_measured(effort, first, result)

  var decoder = Decoder.new(code), band = Band.new(), tally = Tally {}
  var pages = List.filled(code.words, [u64(0); lanes])
  var soft = List.filled(lanes * code.words, [i8(0); word_bits])
  var all_written = List.filled(lanes * code.words, u64(0))
  var decoded = List.filled(code.words, u64(0))
  proof no_pages_are_counted(experiment, first)
  loop {
    // Each page so far is counted once.
    invariant decoder.is_for(code) and experiment.is_counted(first, tally)

    // Neither limit has been reached, so the next page can't overshoot one.
    invariant tally.pages < effort.pages and tally.failures < effort.failures

    start = first + tally.pages
    noise = write_pages(code, seed, start, edit pages, proof_only(experiment))
    detector.read(pages, noise, edit band, edit soft)
    separate(pages, edit all_written)
    for lane in 0..lanes {
      invariant decoder.is_for(code) and experiment.is_counted(first, tally)
      invariant tally.pages < effort.pages and tally.failures < effort.failures
      invariant first + tally.pages == start + lane
      invariant every later in lane..lanes {
        soft.chunk(later, code.words) == experiment.exposure(start + later).readings()
      }

      written = all_written.chunk(lane, code.words)
      prove written == experiment.written(start + lane) and code.is_codeword(written)
      edit totals = soft.chunk(lane, code.words)
      is_good = decoder.decode(code, edit totals, effort.iterations, written, edit decoded)
      prove decoded == experiment.decoded(start + lane)

      trial = Trial.of(written, decoded, is_good, code.parity_words())
      proof counts_add_up(experiment, first, tally, trial.tally())
      tally = tally.plus(trial.tally())
      if tally.pages == effort.pages or tally.failures == effort.failures { return tally }
    }
  }
}

// Makes the pages from number `first` on, and returns what's left of their streams.
inline fn write_pages(
  code: Code,
  seed: u64,
  first: Int,
  edit pages: [Words],
  experiment: ProofOnly<Experiment>,
) -> LaneStreams {
  require pages.size == code.words
  proved require identical(experiment.code, code), experiment.seed == seed
  claim every lane in 0..lanes {
    page_of(pages, lane) == experiment.written(first + lane)
      and code.is_codeword(page_of(pages, lane))
      and result.lane(lane) == experiment.exposure(first + lane).noise
  }

  var streams = LaneStreams.new(seed, first)
  streams.fill(edit pages[code.parity_words()..])
  prove every lane in 0..lanes {
    encoder.encoded(code, page_of(pages, lane)[code.parity_words()..])
      == experiment.written(first + lane)
  } by {
    data_is_written(experiment, first + lane, page_of(pages, lane)[code.parity_words()..])
  }

  encoder.encode(code, edit pages)
  streams
}

// Copies the pages out of their lanes, and puts them one after another.
fn separate(pages: [Words], edit separated: [u64]) {
  require separated.size == lanes * pages.size
  claim every lane in 0..lanes { separated.chunk(lane, pages.size) == page_of(pages, lane) }

  for column, words in pages {
    invariant every lane in 0..lanes {
      every done in 0..column { separated[lane * pages.size + done] == pages[done][lane] }
    }

    for lane in 0..lanes { separated[lane * pages.size + column] = words[lane] }
  }
}

inline fn Trial.of(written: [u64], decoded: [u64], is_good: Bool, parity: Size) -> Trial {
  require parity <= written.size, decoded.size == written.size
  claim result.outcome == judge(written, decoded, is_good)
  claim result.wrong_bits == distance(written[parity..], decoded[parity..])

  outcome = judge(written, decoded, is_good)
  if outcome is :recovered { return Trial { outcome, wrong_bits: 0 } }
  Trial { outcome, wrong_bits: differing_bits(written[parity..], decoded[parity..]) }
}

fn judge(written: [u64], decoded: [u64], is_good: Bool) -> Outcome {
  claim (result is :recovered) == (is_good and decoded == written)
  claim (result is :wrong_codeword) == (is_good and decoded != written)

  if not is_good { :gave_up } else if decoded == written { :recovered } else { :wrong_codeword }
}

fn differing_bits(a: [u64], b: [u64]) -> Size {
  require a.size == b.size
  claim result == distance(a, b)

  var bits = 0
  for at, word in a { bits += (word ^ b[at]).count_ones() }

  bits
}

fn Trial.tally(self) -> Tally {
  claim result.pages == 1 and result.failures == if @outcome is :recovered { 0 } else { 1 }

  Tally {
    pages: 1,
    failures: Int(@outcome is not :recovered),
    wrong_codewords: Int(@outcome is :wrong_codeword),
    wrong_bits: @wrong_bits,
  }
}

fn Tally.plus(self, later: Tally) -> Tally {
  claim result.is_sum_of(self, later)

  Tally {
    pages: @pages + later.pages,
    failures: @failures + later.failures,
    wrong_codewords: @wrong_codewords + later.wrong_codewords,
    wrong_bits: @wrong_bits + later.wrong_bits,
  }
}
