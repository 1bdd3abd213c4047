import random
import ./made_up { at, grid }

fn gaps_at(places: [(F64, F64)]) -> List<Gap> { gaps(at(places)) }

test "full and nearly full grids have variety enough" {
  expect gaps_at(grid([2000.0, 9000.0], [5.0, 25.0], 2)).is_empty()
  expect gaps_at(grid([0.0, 5000.0, 9000.0], [-10.0, 5.0, 25.0])[1..]).is_empty()
  expect gaps_at(grid([2000.0], [0.0, 10.0], 2) + grid([9000.0], [10.0, 20.0], 2)).is_empty()
}

test "the least spans are a tenth of the heaviest load and 5 degrees" {
  expect gaps_at(grid([9.0, 10.0], [3.2, 8.2], 2)).is_empty()
  expect gaps_at(grid([9.01, 10.0], [3.2, 8.2], 2)) == [:one_load(Span { low: 9.01, high: 10.0 })]
  expect gaps_at(grid([9.0, 10.0], [3.2, 8.1], 2))
    == [:one_temperature(Span { low: 3.2, high: 8.1 })]
}

test "all that's missing is named" {
  expect gaps_at([]) == [:too_few(0)]
  expect gaps_at(grid([2000.0, 9000.0], [5.0, 25.0], 2)[1..]) == [:too_few(7)]
  expect gaps_at(grid([0.0], [20.0], 3)) is [:too_few(3), :one_load(_), :one_temperature(_)]
}

test "lockstep is found in either direction, however many jittery passes there are" {
  var rng = random.new(1)
  slope = each(1.0, -1.0)
  places = List.filled_by(each(12, 5000), _ => {
    step = F64(rng.below(6))
    (2000.0 + 2000.0 * step, slope * 6.0 * step + 0.5 * rng.normal())
  })

  expect gaps_at(places) is [:lockstep(together)] and together * slope > 0.98
}

test "varying one thing at a time leaves the product open" {
  places = grid([2000.0], [0.0, 10.0, 20.0], 2) + grid([5000.0, 9000.0], [0.0], 2)
  expect gaps_at(places) == [:open_corners([Corner { load: 9000.0, temperature: 20.0 }])]
}

test "so does a load that's inversely proportional to the temperature" {
  places = [5.0, 10.0, 20.0, 30.0, 40.0].flat_map(t => grid([60_000.0 / t], [t], 2))
  expect gaps_at(places) is [:open_corners(_)]
}

test "a crowd under one condition takes nothing from the others" {
  expect gaps_at(grid([2000.0], [5.0], 3000) + grid([2000.0, 9000.0], [5.0, 25.0], 2)).is_empty()
}

test "a pass is left out only if nothing checks it" {
  square = grid([2000.0, 9000.0], [5.0, 25.0], 2)
  expect without_lone_passes(at(square)).size == 8
  expect without_lone_passes(at(square[..7])).map(pass => pass.line) == [2, 3, 4, 5, 6, 7]

  nine = grid([2000.0, 5000.0, 9000.0], [0.0, 15.0, 30.0])
  strays = [(5000.0, 999.0), (2000.0, -1e300), (1e9, 15.0)]
  expect without_lone_passes(at(nine)) == at(nine)
  expect without_lone_passes(at(nine + strays)) == at(nine)
}

test "passes at a far temperature are left out only if that closes a gap" {
  square = grid([2000.0, 9000.0], [5.0, 25.0], 3)
  expect without_remote_passes(at(square + grid([2000.0], [-127.0], 2))).size == 12
  expect without_remote_passes(at(square + grid([2000.0, 9000.0], [70.0], 2))).size == 16
  expect without_remote_passes(at(square[..9])).size == 9
}
