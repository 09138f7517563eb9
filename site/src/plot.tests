import ../../share/tally { Minutes }

test "the axis has round labels" {
  expect Axis.up_to(0).ticks() == [0, 1, 2, 3, 4, 5]
  expect Axis.up_to(31).ticks() == [0, 10, 20, 30, 40]
}

test "the axis reaches the longest wait, with few enough labels for a phone" (longest: Minutes) {
  axis = Axis.up_to(longest)
  expect axis.end >= longest and axis.ticks().last() == axis.end and axis.ticks().size <= 7
}

expect steps([1_000_000, 750_000, 750_000, 0]) == "M0 0 H1 V25.0 H3 V100.0 H3"
expect steps([1_000_000, 1_000_000]) == "M0 0 H1"
