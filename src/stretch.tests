test "a range goes by tenths from its start, and may stop short of its end" {
  expect values(3, 3.3) == [3, 3.1, 3.2, 3.3]
  expect values(-0.15, 0.14999) == [-0.15, -0.05, 0.05]
  expect values(10_000, 10_000) == [10_000]
}

test "a range can't run backward, or span more than 100" {
  expect values(-50, 50).size == 1001
  expect values(-50, 50.00001) fails :too_long
  expect values(-10_000, 10_000) fails :too_long
  expect values(3, 2.99999) fails :backward
}

test "the widest that fits is chosen, wherever it is, and the first on a tie" {
  expect choose([9, 4, 6, 8, 6, 5], 7) == 2
  expect choose([7.01, 6, 7, 7], 7) == 2
  expect choose([7], 7) == 0
}

test "widths that all miss on one side are refused, with the nearest" {
  expect choose([9, 7.01, 8], 7) fails :too_wide(7.01)
  expect choose([5, 6.99, 6], 7) fails :too_narrow(6.99)
}
