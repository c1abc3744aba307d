// The terms and the lemmas that the proofs about packed lists need.

part of packed

spec fn are_among<N: Exact + Ordered>(row: [N], numbers: [N]) -> Bool {
  opaque
  every number in row { numbers.has(number) }
}

// Whether some lane's least and greatest enclose `number`.
spec fn is_between<N: Exact + Ordered>(lows: [N], highs: [N], number: N) -> Bool {
  opaque
  any lane in 0..min(lows.size, highs.size) { lows[lane] <= number <= highs[lane] }
}

proof fn row_widens<N: Plain + Ordered>(
  numbers: [N],
  first: Int,
  lows: [N],
  highs: [N],
  new_lows: [N],
  new_highs: [N],
) {
  require lows.size == lanes, highs.size == lanes, new_lows.size == lanes, new_highs.size == lanes
  require 0 <= first <= numbers.size - lanes
  require every lane in 0..lanes {
    new_lows[lane] == min(lows[lane], numbers[first + lane])
      and new_highs[lane] == max(highs[lane], numbers[first + lane])
  }

  require are_among(lows, numbers), are_among(highs, numbers)
  require every at in 0..first { is_between(lows, highs, numbers[at]) }
  claim are_among(new_lows, numbers), are_among(new_highs, numbers)
  claim every at in 0..first + lanes { is_between(new_lows, new_highs, numbers[at]) } by {
    prove if at >= first { new_lows[at - first] <= numbers[at] <= new_highs[at - first] }
  }
}
