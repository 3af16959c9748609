fn payments(moves: [(HourlyCost, Int)]) -> List<Int>? {
  divide_saving(moves.map(((cost, delay)) => Move { cost, delay }))
}

test "two ships halve the saving, and one that stays put has no part in it" {
  expect payments([(100_00, 60), (5_000_00, 0), (900_00, -60)]) == some([500_00, 0, -500_00])
}

test "a ship whose time costs nothing still gets its share" {
  expect payments([(0, 60), (900_00, -60)]) == some([450_00, -450_00])
}

test "odd cents go to the first ships" {
  expect payments([(0, 60), (0, 60), (11, -60)]) == some([4, 4, -8])
}

test "an exchange has to save a cent once every ship's part of a cent is rounded its way" {
  expect payments([]) == none
  expect payments([(500, 60), (500, -60)]) == none
  expect payments([(1, 1), (119, -1)]) == none
  expect payments([(1, 1), (120, -1)]) == some([2, -2])
}
