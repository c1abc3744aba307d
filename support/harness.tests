// If these checks passed everything, so would all of the programs that use them.

import sim

with Column = cracking.new([71, 95])

test "an expectation fails just if it's unmet" {
  expect verify("it's met", true) succeeds
  expect verify("it's met", false) fails Unmet { expectation: "it's met", .. }
}

test "a test under a limit on memory fails if it's false or is stopped" {
  sim.allow_panics(1)
  expect verify_within(1 << 20, "it fits", () => true) succeeds
  expect verify_within(1 << 20, "it fits", () => false) fails Unmet { expectation: "it fits", .. }
  expect verify_within(1 << 20, "it fits", () => usual_column(1 << 20).size > 0) fails Unmet {
    expectation: "it fits, in 1,048,576 bytes",
    ..,
  }
}

expect usual_column(4, 10) == [0, 9, 8, 7]
