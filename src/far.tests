import random
import ./made_up { at, grid }
import ./sheet { Finite }

// The rule for far groups in exact arithmetic, by trying every group. It takes the largest first,
// where the code takes the smallest.
fn near_by_model(temperatures: [Int]) -> List<Int> {
  count = temperatures.size
  var fewest = copy temperatures
  for a in 0..count {
    for b in a..count {
      for c in b..count {
        group = Set.of([a, b, c]).keys()
        others = List
          .filled_by(count, index => index)
          .filter(index => not group.has(index))
          .map(index => temperatures[index])
        (some(low), some(high)) = (others.min(), others.max()) else continue
        width = high - low
        are_far = group.all(
          index => temperatures[index] < low - width or temperatures[index] > high + width
        )
        if are_far and 5 * group.size <= count and others.size < fewest.size { fewest = others }
      }
    }
  }

  if fewest.size == count { fewest } else { near_by_model(fewest) }
}

fn at_tenths(tenths: [Int]) -> List<Pass> { at(tenths.map(each => (5000.0, F64(each) / 10.0))) }

test "far passes are just those that the rule names, however tenths of a degree round" {
  var rng = random.new(each(0..10))
  for _ in 0..100 {
    low = rng.below(600) - 300
    width = [0, 1 + rng.below(300), 1 + rng.below(300)][rng.below(3)]
    var tenths = List.filled_by(rng.below(17), index => low + width * (index % 2))
    for _ in 0..rng.below(7) {
      distance = width * [1, 1, 3, 10, 100][rng.below(5)] + rng.below(3) - 1
      tenths.push(if rng.below(2) == 0 { low - distance } else { low + width + distance })
    }

    rng.shuffle(edit tenths)
    expect without_far_passes(at_tenths(tenths)).map(pass => pass.temperature)
      == at_tenths(near_by_model(tenths)).map(pass => pass.temperature)
  }
}

test "a far group can hide another, up to the extremes of the numbers" {
  near = at(grid([2000.0, 9000.0], [5.0, 25.0], 3))
  far = [85.0, 999.0, -1e6, 1e300, F64.min_value()].flat_map(temperature => List.filled(3, Pass {
    ..near[0],
    temperature: Finite(temperature),
  }))

  expect without_far_passes(near + far) == near
}
