import ./made_up { at, grid }

test "a pass is left out only if nothing checks it" {
  square = grid([2000.0, 9000.0], [5.0, 25.0], 2)
  expect without_lone_passes(at(square)).size == 8
  expect without_lone_passes(at(square[..7])).map(pass => pass.line) == [2, 3, 4, 5, 6, 7]

  nine = grid([2000.0, 5000.0, 9000.0], [0.0, 15.0, 30.0])
  lone = [(5000.0, 999.0), (2000.0, -1e300), (1e9, 15.0)]
  expect without_lone_passes(at(nine)) == at(nine)
  expect without_lone_passes(at(nine + lone)) == at(nine)
}

test "passes at a remote temperature are left out only if that closes a gap" {
  square = grid([2000.0, 9000.0], [5.0, 25.0], 3)
  expect without_remote_passes(at(square + grid([2000.0], [-127.0], 2))).size == 12
  expect without_remote_passes(at(square + grid([2000.0, 9000.0], [70.0], 2))).size == 16
  expect without_remote_passes(at(square[..9])).size == 9
}
