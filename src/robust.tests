import ./made_up { at, five_by_four, grid, with_noise, worst_error }

fn fitted(passes: [Pass]) -> Consensus { fit(passes) else panic("there should be a fit") }

fn wild_lines(consensus: Consensus, passes: [Pass]) -> List<Int> {
  passes
    .map(pass => pass.line)
    .filter(line => not consensus.trusted.any(each => each.pass.line == line))
}

test "exact passes give the true coefficients" {
  consensus = fitted(at(five_by_four))
  found = consensus.coefficients
  expect found.intercept.is_near(-150.0, 1e-7) and found.reading.is_near(0.5, 1e-11)
  expect found.temperature.is_near(-4.0, 1e-8) and found.product.is_near(0.001, 1e-12)
  expect consensus.trusted.size == 20
}

test "wild readings of any size get no weight, even if they agree" {
  var passes = at(five_by_four)
  wild = each(0.0, -5000.0, 65_535.0, 9.9e37, F64.max_value())
  for index in [0, 6, 13, 18, 19] { passes[index].reading = Finite(wild) }
  consensus = fitted(passes)
  expect wild_lines(consensus, passes) == [2, 8, 15, 20, 21]
  expect worst_error(consensus.coefficients, passes) < 1e-6
}

test "a load that most passes share isn't taken for the answer" {
  var rng = random.new(each(0..5))
  places = grid([5000.0], [0.0, 10.0, 20.0, 30.0], 20) + grid([9000.0], [0.0, 30.0], 3)
  passes = with_noise(at(places), 20.0, edit rng)
  consensus = fitted(passes)
  expect wild_lines(consensus, passes).is_empty()
  expect worst_error(consensus.coefficients, passes) < 60.0
}

test "a few cold passes count beside many warm ones, and a wild one among them doesn't" {
  var rng = random.new(each(0..5))
  loads = List.filled_by(40, index => 2000.0 + 250.0 * F64(index))
  places = grid([2000.0, 12_000.0], [0.0], 4) + grid(loads, [20.0], 3)
  var passes = with_noise(at(places), 20.0, edit rng)
  passes[5].reading = 18_000.0
  consensus = fitted(passes)
  expect wild_lines(consensus, passes) == [7]
  expect worst_error(consensus.coefficients, passes) < 60.0
}

test "a sensor that's stuck gives no fit" {
  reading: Finite = Finite(each(0.0, 777.0))
  expect fit(at(five_by_four).map(pass => Pass { ..pass, reading })) is none
}
