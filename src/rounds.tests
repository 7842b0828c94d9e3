import ./builder { Shape }
import ./command_line { options_from }

const small = builder.build(Shape { words: 4, layers: 3, weight: 3 }, 1) else panic("no code")

fn last_round(snr: Snr, arguments: Str) -> (Int, choice.Verdict) {
  options = options_from("--iterations 1 {arguments}")
  found = measure(options, small, snr, 1)
  (found.tally.pages, choice.verdict(found.bounds, options.target))
}

// No page fails at 30 dB, so the three rounds' upper bounds are 0.91, 0.21 and 0.024.
test "the limit on pages is raised until there's a verdict, and twice at most" {
  expect last_round(30, "--pages 2 --target 0.95") == (2, :meets)
  expect last_round(30, "--pages 2 --target 0.5") == (20, :meets)
  expect last_round(30, "--pages 2 --target 0.1") == (200, :meets)
  expect last_round(30, "--pages 2 --target 0.01") == (200, :undecided)
}

// Every page fails at 0 dB, so the lower bounds are 0.09, 0.79 and 0.976.
test "and so is the limit on failures" {
  expect last_round(0, "--failures 2 --target 0.05") == (2, :misses)
  expect last_round(0, "--failures 2 --target 0.5") == (20, :misses)
  expect last_round(0, "--failures 2 --target 0.9") == (200, :misses)
  expect last_round(0, "--failures 2 --target 0.99") == (200, :undecided)
}

test "a limit that's too high to reach gets through every round" {
  huge = Int.max_value() / each(1, 10, 99, 100)
  expect last_round(30, "--pages 2 --failures {huge} --target 0.1") == (200, :meets)
  expect last_round(0, "--pages {huge} --failures 2 --target 0.9") == (200, :misses)
}

fn chance_of_none(pages: Int, rate: F64) -> F64 { (F64(pages) * (-rate).log1p()).exp() }

test "the least pages are just enough for a clean third round" {
  (target, count) = (each(0.03, 1e-4, 1e-7, 1e-12), each(1, 96, 1524))
  least = least_pages(target, count) else panic("it can be counted")
  tail = 0.025 / F64(3 * count)
  expect chance_of_none(100 * least, target) <= tail < chance_of_none(100 * (least - 1), target)
}

test "the easiest target takes one page, and the hardest more than can be counted" {
  expect least_pages(0.9999999999999999, 1524) == 1
  expect least_pages(each(1e-19, 5e-324), 1) is none
}
