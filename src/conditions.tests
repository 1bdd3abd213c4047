import random
import ./made_up { at }

test "each pass is in one condition, with just the passes near it, and a condition is their mean" {
  var rng = random.new(each(0..20))
  passes = at(List.filled_by(200, _ => {
    load = [0.0, 2000.0, 9000.0][rng.below(3)] * (1.0 + 0.2 * rng.float())
    (load, 10.0 * rng.float() - 5.0)
  }))

  groups = of(passes)
  expect groups.flat_map(group => group.passes).sorted_by(pass => pass.line) == passes
  for group in groups {
    count = F64(group.passes.size)
    expect group.load.is_near(group.passes.sum(pass => F64(pass.load)) / count, 1e-6)
    expect group.temperature.is_near(group.passes.sum(pass => F64(pass.temperature)) / count, 1e-9)
    expect group.passes.all(one => group.passes.all(other => {
      one.load <= 1.05 * other.load and one.temperature - other.temperature <= 2.0
    }))
  }
}

test "jitter of under 5% and 2 degrees splits one condition into four at most" {
  var rng = random.new(each(0..20))
  (load, temperature) = (100.0 + 12_000.0 * rng.float(), 60.0 * rng.float() - 20.0)
  places = List.filled_by(300, _ => {
    (load * (1.0 + 0.049 * rng.float()), temperature + 1.99 * rng.float())
  })

  expect of(at(places)).size <= 4
}

test "a zero with a minus sign is the same condition" {
  expect of(at([(0.0, 0.0), (-0.0, -0.0)])).size == 1
}
