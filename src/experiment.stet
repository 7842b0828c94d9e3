// What a level's counts mean, defined a page at a time, with no threads, batches or lanes. This is
// what `trials.measure` is proved to work out, and none of it is built into the program.
import ./code { Code }
import ./crystal { Crystal }
import ./encoder { encoded }
import ./exposure { Exposure }
import ./min_sum { Decoding }
import ./stream { Stream }
import ./trials { Effort, Tally }

// All that a page's fate depends on, apart from its number.
pub spec data Experiment { code: Code, crystal: Crystal, iterations: Int, seed: u64 }

// A page's stream gives its data first, and then its noise.
pub spec fn Experiment.written(self, page: Int) -> List<u64> {
  opaque

  claim result.size == @code.words

  numbers = Stream.numbered(@seed, page)
  encoded(@code, range_list(0, @code.data_words()).map(at => numbers.number(at)))
}

pub spec fn Experiment.exposure(self, page: Int) -> Exposure {
  noise = Stream.numbered(@seed, page).after(@code.data_words())
  Exposure { crystal: @crystal, page: @written(page), noise }
}

pub spec fn Experiment.decoded(self, page: Int) -> List<u64> {
  opaque

  claim result.size == @code.words

  Decoding { code: @code, readings: @exposure(page).readings() }.answer(@iterations)
}

// The decoder's own verdict has no say in this.
pub spec fn Experiment.is_failure(self, page: Int) -> Bool { @decoded(page) != @written(page) }

pub spec fn Experiment.is_wrong_codeword(self, page: Int) -> Bool {
  @is_failure(page) and @code.passes(@decoded(page))
}

pub spec fn Experiment.wrong_bits(self, page: Int) -> Int {
  distance(@written(page)[@code.parity_words()..], @decoded(page)[@code.parity_words()..])
}

pub spec fn distance(a: [u64], b: [u64]) -> Int {
  require a.size == b.size
  claim if a == b { result == 0 }

  last = a.size - 1
  if last < 0 {
    0
  } else {
    distance(a[..last], b[..last]) + (a[last] ^ b[last]).count_ones()
  }
}

// Whether the tally counts each of its pages once, from number `first` on.
pub spec fn Experiment.is_counted(self, first: Int, tally: Tally) -> Bool {
  opaque

  pages = range_list(first, first + tally.pages)
  tally.failures == pages.count(page => @is_failure(page))
    and tally.wrong_codewords == pages.count(page => @is_wrong_codeword(page))
    and tally.wrong_bits == pages.sum(page => @wrong_bits(page))
}

// Whether it also ends on the very page that reaches one of the effort's limits.
pub spec fn Experiment.is_measured(self, effort: Effort, first: Int, tally: Tally) -> Bool {
  @is_counted(first, tally)
    and 1 <= tally.pages <= effort.pages
    and tally.failures <= effort.failures
    and if tally.failures == effort.failures {
      @is_failure(first + tally.pages - 1)
    } else {
      tally.pages == effort.pages
    }
}

// So no way of sharing the pages among threads can give other counts.
pub proof fn Experiment.has_only_one_tally(self, effort: Effort, a: Tally, b: Tally) {
  require @is_measured(effort, 0, a), @is_measured(effort, 0, b)
  claim a == b

  @stops_no_sooner(effort, a, b)
  @stops_no_sooner(effort, b, a)
}

proof fn Experiment.stops_no_sooner(self, effort: Effort, a: Tally, b: Tally) {
  require @is_measured(effort, 0, a), @is_measured(effort, 0, b)
  claim a.pages >= b.pages

  if a.pages < b.pages {
    prove range_list(0, b.pages)
      == range_list(0, a.pages) + range_list(a.pages, b.pages - 1) + [b.pages - 1]
  }
}
