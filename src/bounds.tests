fn is_close(a: F64, b: F64) -> Bool { (a - b).abs() <= 1e-3 * b }

test "the bounds match published tables" {
  (failures, pages, low, high) = each(
    (0, 10, 0.0, 0.3085),
    (1, 10, 0.002529, 0.4450),
    (5, 10, 0.1871, 0.8129),
    (10, 10, 0.6915, 1.0),
    (10, 100, 0.04900, 0.1762),
    // With this many pages they're the Poisson limits.
    (1, 1_000_000_000, 0.02532e-9, 5.572e-9),
    (100, 1_000_000_000_000, 81.36e-12, 121.63e-12),
  )
  found = of(Tally { pages, failures }, usual_risk)
  expect is_close(found.low, low) and is_close(found.high, high)
}

test "the bounds enclose what was seen, and never rule out failure" (failures: u8, successes: u32) {
  pages = Int(failures) + successes + 1
  found = of(Tally { pages, failures }, usual_risk)
  expect 0.0 <= found.low <= F64(failures) / F64(pages) < found.high <= 1.0
  expect (found.low == 0.0) == (failures == 0)
}

// Lists each way that a measurement can end, with its exact chance.
fn endings(rate: F64, max_pages: Int, max_failures: Int) -> List<(Tally, F64)> {
  var ended = List<(Tally, F64)>(), running = List.filled(max_failures, 0.0)
  running[0] = 1.0
  for pages in 1..=max_pages {
    ended.push(
      (Tally { pages, failures: min(max_failures, pages) }, running[max_failures - 1] * rate)
    )
    for k in reverse 0..max_failures {
      running[k] = running[k] * (1.0 - rate) + if k > 0 { running[k - 1] * rate } else { 0.0 }
    }
  }

  for failures, chance in running { ended.push((Tally { pages: max_pages, failures }, chance)) }
  ended
}

test "stopping early doesn't make either bound wrong more often than it may be" {
  rate = each(0.003, 0.02, 0.07, 0.2, 0.5, 0.9)
  var too_low = 0.0, too_high = 0.0, total = 0.0
  for (tally, chance) in endings(rate, 60, each(1, 2, 5, 20)) {
    found = of(tally, usual_risk)
    if found.high < rate { too_low += chance }
    if found.low > rate { too_high += chance }
    total += chance
  }

  expect is_close(total, 1.0) and too_low <= 0.025 and too_high <= 0.025
}

test "the clean pages that are needed are just enough" {
  rate = each(0.3, 1e-4, 1e-9)
  pages = pages_needed(0, rate, 0.01) else panic("it's small")
  expect of(Tally { pages }, 0.01).high <= rate < of(Tally { pages: pages - 1 }, 0.01).high
}
