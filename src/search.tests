import ./samples { disc_of, small_toy, toy_of }

test "the only answer is accepted" { expect check_answer(small_toy(), 10, [0, 1, 2]) }

test "a setting that doesn't add up is refused" {
  expect not check_answer(small_toy(), 10, [0, 1, 0])
  expect not check_answer(small_toy(), 99, [0, 1, 2])
}

test "a disc that looks the same after half a turn gives a second answer" {
  toy = toy_of([disc_of(["1 9 3 9", "4 3 2 3"]), disc_of([". 2 . 2"])])
  expect toy.is_solved([0, 0], 5) and toy.is_solved([0, 2], 5)
  expect not check_answer(toy, 5, [0, 0]) and not check_answer(toy, 5, [0, 2])
}

test "a disc that's never seen can be turned freely" {
  whole = disc_of(["1 2 3 4", "4 3 2 1"])
  expect not check_answer(toy_of([whole, whole]), 5, [0, 0])
}
