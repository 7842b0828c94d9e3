// Layered offset min-sum, defined a bit and a check at a time. This is what the decoder is proved
// to work out, and none of it is built into the program.

// Returns what a check tells its bit number `at`, given what each of its bits told it.
pub spec fn reply(inputs: [Int], at: Int) -> Int {
  opaque

  require 0 <= at < inputs.size

  strength = max(least_but(inputs, at, inputs.size) - 1, 0)
  if is_odd(inputs, inputs.size) != (inputs[at] < 0) { -strength } else { strength }
}

// The least magnitude among the first `count` inputs other than number `at`, or 32 if that's less.
pub spec fn least_but(inputs: [Int], at: Int, count: Int) -> Int {
  require 0 <= at < count <= inputs.size

  min(least_of(inputs, 0, at), least_of(inputs, at + 1, count))
}

pub spec fn least_of(inputs: [Int], from: Int, to: Int) -> Int {
  require 0 <= from, to <= inputs.size
  decreases to
  claim 0 <= result <= 32

  if to <= from {
    32
  } else {
    min(least_of(inputs, from, to - 1), magnitude(inputs[to - 1]))
  }
}

// Whether an odd number of the first `count` inputs are negative.
pub spec fn is_odd(inputs: [Int], count: Int) -> Bool {
  require count <= inputs.size

  count > 0 and is_odd(inputs, count - 1) != (inputs[count - 1] < 0)
}

pub spec fn magnitude(value: Int) -> Int { max(value, -value) }
pub spec fn saturated(value: Int) -> Int { min(max(value, -128), 127) }
