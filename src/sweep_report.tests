import ./command_line { options_from }
import ./report_helpers { numbers_in, tiny_code }
import ./test_curves { curve_of, levels }

test "a level with no failures gets a bound and no estimate" {
  curve: Curve = [
    Point { snr: 5, tally: Tally { pages: 100, failures: 10, wrong_codewords: 2, wrong_bits: 32 } },
    Point { snr: 6, tally: Tally { pages: 1000 } },
  ]
  expect curve_table(tiny_code(), curve).lines() == [
    "  SNR dB  pages  failed  silent  page failure rate            95% bounds  bit error rate",
    "    5.00    100      10       2           1.00e-01  4.90e-02 to 1.77e-01        5.00e-03",
    "    6.00  1,000       0       0                  -        under 3.69e-03               -",
    "  Failures weren't shown to fall a hundredfold, so this sweep can't show a floor.",
    "  At 6.00 dB, any floor is under 3.69e-03.",
  ]
}

test "a waterfall with no floor after it gets a bound" {
  expect curve_table(tiny_code(), curve_of([5, 6], [100, 1000], [100, 0])).lines()[3..]
    == ["  No floor was shown. At 6.00 dB, any floor is under 3.69e-03."]
}

test "a floor is reported with its bounds and both slopes" {
  [start, end] = curve_of([5, 6], [100], [20, 10]) else panic("not a pair")
  expect finding_text(:seen(floor.Floor { start, end, fall: 0.8, earlier_fall: 3.0 })).lines() == [
    "Floor at 6.00 dB, 4.90e-02 to 1.77e-01. Since 5.00 dB, failures fell by at most",
    "  0.80 decades per dB, after falling by 3.00 or more.",
  ]
}

// These counts are from a run of rate 8/9 with a blur of 0.25. A sweep from 10 dB finds its floor.
test "a sweep that lies wholly on a floor says that it can't show one" {
  pages = [93_627, 100_000, 100_000, 100_000, 95_992, 100_000, 100_000, 100_000, 100_000]
  failures = [100, 77, 87, 82, 100, 81, 68, 79, 68]
  curve = curve_of(levels(26, 30, 0.5), pages, failures)
  expect curve_table(tiny_code(), curve).lines()[10..] == [
    "  Failures weren't shown to fall a hundredfold, so this sweep can't show a floor.",
    "  At 30.00 dB, any floor is under 8.62e-04.",
  ]
}

test "and so does any sweep that stays level, whatever its height and however many levels it has" {
  snrs = levels(6, each(6, 6.5, 25.5), 0.5)
  curve = curve_of(snrs, [1000], [each(0, 1, 80, 1000)])
  [reason, bound] =
    curve_table(tiny_code(), curve).lines()[snrs.size + 1..] else panic("not two lines")
  expect reason.ends_with("so this sweep can't show a floor.")
  expect (bound.trim_suffix(".").words().last()?.to_float() else 0.0) > 0.0
}

// Two failures in 36,887 pages would leave a bound of nearly twice the target.
test "the pages that are advised allow for the failures that were seen" {
  options = options_from("--pages 30000 --failures 100 --target 1e-4")
  expect advice_for(options, Tally { pages: 30_000, failures: 2 }, 1)
    == "raise --pages to 72245 or more"
}

test "a level that ended at both limits needs both raised" {
  options = options_from("--pages 1 --failures 1 --target 0.5")
  expect advice_for(options, Tally { pages: 1, failures: 1 }, 1)
    == "raise --failures, and raise --pages to 9 or more"
}

test "the advice names each limit that was reached, and just enough pages if no more fail" {
  (failures, successes, code_count) = (each(0, 1, 2, 30), each(1, 50, 40_000), each(1, 5))
  tally = Tally { pages: failures + successes, failures }
  risk = usual_risk / F64(code_count)
  limits = bounds.of(tally, risk)
  target = limits.low + each(0.1, 0.9) * (limits.high - limits.low)
  (spare_pages, spare_failures) = if failures == 0 { (0, 1) } else { each((0, 1), (1, 0), (0, 0)) }
  options = options_from(
    "--pages {tally.pages + spare_pages} --failures {failures + spare_failures} --target {target}"
  )

  advice = advice_for(options, tally, code_count)
  expect advice.contains("--failures") == (spare_failures == 0)
  expect advice.contains("--pages") == (spare_pages == 0)
  if spare_pages == 0 {
    [pages] = advice.words().filter_map(word => word.to_int()) else panic("no count is advised")
    expect bounds.of(Tally { pages, failures }, risk).high <= target
    expect bounds.of(Tally { pages: pages - 1, failures }, risk).high > target
  }
}

// The bound is 1.0024e-04.
test "an undecided code's bound doesn't read as within the target" {
  score = Score { parity_words: 9, tally: Tally { pages: 36_800 } }
  expect conclusion(options_from("--target 1e-4"), [score]).lines()[2]
    == "   3/4    under 1.01e-04  undecided"
}

test "a floor's printed slopes claim no more than was shown" (thousandths: i16) {
  (point, slope) = (Point { snr: 5, tally: Tally { pages: 9 } }, F64(thousandths) / 1000.0)
  found = floor.Floor { start: point, end: point, fall: slope, earlier_fall: slope }
  [at_most, at_least] = numbers_in(finding_text(:seen(found)).lines()[1]) else panic("not a pair")
  expect slope - 0.011 < at_least <= slope <= at_most < slope + 0.011
}

test "the target is printed exactly" (target: choice.Target) {
  expect numbers_in(verdict_table(options_from("--target {target}"), []))[0] == target
}
