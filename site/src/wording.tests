test "a percentage is rounded, but never to everyone, half or nobody" {
  expect [percent(1_000_000), percent(500_000), percent(0)] == ["100%", "50%", "0%"]
  expect [percent(666_667), percent(333_334)] == ["67%", "33%"]
  expect [percent(999_000), percent(1)] == ["over 99%", "under 1%"]
  expect [percent(500_001), percent(499_999)] == ["just over 50%", "just under 50%"]
}
