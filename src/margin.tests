import ./builder { Shape }
import ./choice
import ./command_line { options_from }

const small = builder.build(Shape { words: 4, layers: 3, weight: 3 }, 1) else panic("no code")

fn outline(arguments: Str) -> Text {
  options = options_from("--pages 2 --failures 2 {arguments}")
  margin = measure(options, small, 1)
  steps =
    margin.steps.map(each => "{each.snr} {choice.verdict(each.bounds, options.target).name}, ")
  "{steps.join("")}down to {margin.down_to}"
}

test "the margin stops short of the first level that's missed" {
  expect outline("--snr 30 --step 10 --target 0.1")
    == "20.00 meets, 10.00 meets, 0.00 misses, down to 10.00"
  expect outline("--snr 20 --step 20 --target 0.1") == "0.00 misses, down to 20.00"
}

test "and of one that's undecided, even if no page failed" {
  expect outline("--snr 30 --target 0.01") == "29.90 undecided, down to 30.00"
}

test "no level under 0 dB is tried" {
  expect outline("--snr 29.99 --step 10 --target 0.1") == "19.99 meets, 9.99 meets, down to 9.99"
  expect outline("--snr 20 --step 20.01") == "down to 20.00"
  expect outline("--snr 0") == "down to 0.00"
}
