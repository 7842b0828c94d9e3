import ./bounds
import ./candidates
import ./command_line { options_from }
import ./trials { Tally }

// Returns each candidate that's tried as its words of parity and its weight, with a + if it met the
// target.
fn tried(arguments: Str) -> Text {
  options = options_from("--page-bits 448 --pages 20 --failures 10 --target 0.3 {arguments}")
  attempts = try_candidates(options, candidates.list(options))
  attempts
    .map(each => {
      "{each.shape.layers}:{each.shape.weight}" + if each.meets(options.target) { "+" } else { "" }
    })
    .join(" ")
}

test "a search ends with the first rate that meets the target, once all its weights are tried" {
  expect tried("--snr 20") == "3:3+"
  expect tried("--snr 20 --rate 1/7 --rate 2/7") == "5:3+ 5:4+ 5:5+"
  expect tried("--snr 0 --iterations 1") == "3:3 4:3 4:4 5:3 5:4 5:5 6:3 6:4 6:5"
}

fn attempt(weight: Size, failures: Int, pages: Int) -> Attempt {
  tally = Tally { pages, failures }
  Attempt {
    shape: Shape { words: 36, layers: 6, weight },
    measurement: Measurement { snr: 10, tally, bounds: bounds.of(tally, 0.05) },
  }
}

fn best_weight(attempts: [Attempt]) -> Size? {
  weight = recommended(attempts, 0.01)?.shape.weight
  expect recommended(attempts.reversed(), 0.01)?.shape.weight == weight
  weight
}

test "the smallest share of failures wins, and not the fewest or the lowest bound" {
  expect best_weight([attempt(3, 2, 1000), attempt(4, 19, 10_000)]) == 4
  expect best_weight([attempt(3, 1, 100_000), attempt(5, 0, 1000)]) == 5
  expect best_weight([attempt(3, 2, Int.max_value() - 1), attempt(4, 2, Int.max_value())]) == 4
}

test "a tie goes to the lightest" {
  expect best_weight([attempt(3, 2, 1000), attempt(4, 20, 10_000)]) == 3
  expect best_weight([attempt(3, 1, 1000), attempt(4, 0, 1000), attempt(5, 0, 10_000)]) == 4
}

test "only a candidate that met the target can win" {
  (lucky, unbuilt) = (attempt(3, 0, 10), Attempt { ..attempt(4, 0, 1), measurement: none })
  expect best_weight([lucky, unbuilt, attempt(5, 2, 1000)]) == 5
  expect best_weight([lucky, unbuilt]) is none
  expect best_weight([]) is none
}
