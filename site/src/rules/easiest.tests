test "two easy steps beat one hard one" {
  expect easiest_way([[0, 9, 2], [9, 0, 3], [2, 3, 0]], 0, 1) == [0, 2, 1]
}

test "a tie goes to the direct step, so nobody turns for nothing" {
  expect easiest_way([[0, 5, 2], [5, 0, 3], [2, 3, 0]], 0, 1) == [0, 1]
}

expect easiest_way([[0]], 0, 0) == [0]
