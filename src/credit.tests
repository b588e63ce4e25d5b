test "a step earns the contacts that it adds to its line" {
  expect points_along([]).is_empty()
  expect points_along([2, 3, 7]) == [2, 1, 4]
  expect points_along([0, 2, 2, 1, 2, 5]) == [0, 2, 0, 0, 0, 3]
}
