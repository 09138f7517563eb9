fn stay(from: Int, minutes: Minutes, counter_id: Str = "post") -> Wait {
  Wait { counter_id, joined: Moment.epoch() + 1m * from, minutes, outcome: :served }
}

test "waits overlap if they're the same, or one begins during the other" {
  other = each(stay(10, 10), stay(5, 6), stay(19, 30), stay(0, 60), stay(15, 0))
  expect stay(10, 10).overlaps(other) and other.overlaps(stay(10, 10))
  expect other.overlaps(other)
}

test "waits don't overlap if they only touch, or are at different counters" {
  other = each(stay(0, 10), stay(20, 5), stay(10, 0), stay(10, 10, counter_id: "bank"))
  expect not stay(10, 10).overlaps(other) and not other.overlaps(stay(10, 10))
}
