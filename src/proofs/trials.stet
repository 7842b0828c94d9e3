// How tallies of pages add up.
part of trials

spec fn Trial.is_of(self, experiment: Experiment, page: Int) -> Bool {
  (@outcome is not :recovered) == experiment.is_failure(page)
    and (@outcome is :wrong_codeword) == experiment.is_wrong_codeword(page)
    and @wrong_bits == experiment.wrong_bits(page)
}

proof fn no_pages_are_counted(experiment: Experiment, first: Int) {
  claim experiment.is_counted(first, Tally {})
}

proof fn one_page_is_counted(experiment: Experiment, page: Int, trial: Trial) {
  require trial.is_of(experiment, page)
  claim experiment.is_counted(page, trial.tally())

  prove range_list(page, page + 1) == [page]
}

spec fn Tally.is_sum_of(self, a: Tally, b: Tally) -> Bool {
  @pages == a.pages + b.pages
    and @failures == a.failures + b.failures
    and @wrong_codewords == a.wrong_codewords + b.wrong_codewords
    and @wrong_bits == a.wrong_bits + b.wrong_bits
}

proof fn counts_add_up(experiment: Experiment, first: Int, a: Tally, b: Tally) {
  require experiment.is_counted(first, a), experiment.is_counted(first + a.pages, b)
  claim every sum: Tally {
    if sum.is_sum_of(a, b) { experiment.is_counted(first, sum) }
  }

  (middle, end) = (first + a.pages, first + a.pages + b.pages)
  prove range_list(first, end) == range_list(first, middle) + range_list(middle, end)
}

proof fn data_is_written(experiment: Experiment, page: Int, data: [u64]) {
  spec numbers = Stream.numbered(experiment.seed, page)

  require data.size == experiment.code.data_words(),
    every at, word in data { word == numbers.number(at) }

  claim encoder.encoded(experiment.code, data) == experiment.written(page)

  prove data == range_list(0, data.size).map(at => numbers.number(at))
}
