fn connections(numbers: [Int], hung_up: [Int] = []) -> List<OpenConnection> {
  numbers.map(number => OpenConnection { number, has_hung_up: hung_up.has(number) })
}

test "with 16 open, the earliest that has hung up is replaced, or else the earliest of all" {
  latest_first = List.filled_by(16, i => 20 - i)
  expect to_replace(connections(latest_first[1..], hung_up: [9])) is none
  expect to_replace(connections(latest_first)) == 5
  expect to_replace(connections(latest_first, hung_up: [9, 12])) == 9
}
