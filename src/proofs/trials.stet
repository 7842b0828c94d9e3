// How tallies of pages add up.
part of trials

proof fn no_pages_are_counted(experiment: Experiment, first: Int) {
  claim experiment.is_counted(first, Tally {})
}

spec fn Tally.is_sum_of(self, a: Tally, b: Tally) -> Bool {
  @pages == a.pages + b.pages
    and @failures == a.failures + b.failures
    and @wrong_codewords == a.wrong_codewords + b.wrong_codewords
    and @wrong_bits == a.wrong_bits + b.wrong_bits
}

proof fn counts_add_up(experiment: Experiment, first: Int, a: Tally, b: Tally) {
  require experiment.is_counted(first, a), experiment.is_counted(first + a.pages, b)
  claim every sum: Tally {
    if sum.is_sum_of(a, b) { experiment.is_counted(first, sum) }
  }
}

proof fn data_is_written(experiment: Experiment, page: Int, data: [u64]) {
  spec numbers = Stream.numbered(experiment.seed, page)

  require data.size == experiment.code.data_words(),
    every at, word in data { word == numbers.number(at) }

  claim encoder.encoded(experiment.code, data) == experiment.written(page)
}
