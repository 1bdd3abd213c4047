import random
import ./calibration { Coefficients }
import ./passes { Load }
import ./sheet { Finite }

// Its estimate is the reading itself.
const plain_scale = Calibration {
  coefficients: Coefficients { intercept: 0.0, reading: 1.0, temperature: 0.0, product: 0.0 },
  readings: Span { low: 0.0, high: 1000.0 },
  temperatures: Span { low: 0.0, high: 30.0 },
}

const usual = Standard { tolerance: 10.0, required: 95 }

fn weighed(load: F64, reading: F64, temperature: F64 = 20.0) -> Pass {
  Pass {
    line: 2,
    load: Load(load),
    reading: Finite(reading),
    temperature: Finite(temperature),
    speed: 40.0,
    acceleration: 0.0,
  }
}

fn exact(count: Size, load: F64) -> List<Pass> { List.filled(count, weighed(load, load)) }

fn findings_of(passes: [Pass], standard: Standard = usual) -> Findings {
  :judged(findings) = judge(passes, plain_scale, standard) else panic("the passes were refused")
  findings
}

test "exactly at the tolerance is within, however the decimals round" {
  expect not is_miss(weighed(1.0, each(0.9, 1.1, 1.10000000005)), plain_scale, 10.0)
  expect is_miss(weighed(1.0, each(0.8999999998, 1.1000000002)), plain_scale, 10.0)
}

test "a pass whose estimate, error or percent overflows is a miss" {
  steep = Calibration {
    ..plain_scale,
    coefficients: Coefficients { intercept: 0.0, reading: 1.0, temperature: -2.0, product: 1.0 },
  }

  expect percent(weighed(1.0, 1e308, 1e308), steep).is_nan()
  for pass in [
    weighed(1.0, 1e308, 1e308),
    weighed(1.0, 1e308, 20.0),
    weighed(1e308, -1e308, 0.0),
    weighed(1e-308, 1000.0, 0.0),
  ] {
    expect is_miss(pass, steep, 100.0)
  }
}

test "a refusal names each gap, and empty passes close none" {
  empty = exact(each(0, 12), 0.0)
  one_load = Gap.one_load(Span { low: 5.0, high: 5.0 })
  expect judge(empty, plain_scale, usual) == :refused([:too_few(0)])
  expect judge(empty + exact(1, 5.0), plain_scale, usual) == :refused([:too_few(1), one_load])
  expect judge(empty + exact(12, 5.0), plain_scale, usual) == :refused([one_load])
  expect judge(empty + exact(10, 5.0) + exact(1, 9.0), plain_scale, usual)
    == :refused([:too_few(11)])
}

test "loads that are exactly 10% apart are enough" {
  expect findings_of(exact(10, 0.9) + exact(2, 1.0)).is_passed()
  expect gaps(exact(11, 0.901) + exact(1, 1.0)) is [:one_load(_)]
  expect gaps(exact(11, 0.9) + exact(1, 1.0)) == [:one_inner_load(Span { low: 0.9, high: 0.9 })]
  expect gaps(exact(1, 0.5) + exact(9, 0.901) + exact(1, 1.0) + exact(1, 2.0))
    == [:one_inner_load(Span { low: 0.901, high: 1.0 })]
}

test "the number that's needed is rounded up, exactly" {
  for (count, required, needed) in [
    (20, 95, 19),
    (19, 95, 19),
    (100, 7, 7),
    (12, 1, 1),
    (12, 100, 12),
  ] {
    passes = exact(count - 2, 100.0) + exact(2, 200.0)
    expect findings_of(passes, Standard { ..usual, required }).needed == needed
  }
}

test "many good light passes don't hide bad heavy ones" {
  for (good, bad, is_passed) in [(1, 1, true), (0, 2, false), (2, 2, false), (3, 2, true)] {
    passes = exact(100, 100.0) + exact(good, 900.0) + List.filled(bad, weighed(900.0, 700.0))
    expect findings_of(passes).is_passed() == is_passed
  }
}

test "a pass at a midpoint is heavy or warm, however the decimals round" {
  for low in -60..60 {
    for radius in 1..40 {
      span = Span { low: F64(low) / 10.0, high: F64(low + 2 * radius) / 10.0 }
      middle = F64(low + radius) / 10.0
      expect reaches_middle(middle, span) and not reaches_middle(middle - 1e-7, span)
    }
  }
}

test "one load, however it's mistyped, neither supplies a second load nor hides a bad group" (
  typed: Load,
) {
  typo = [weighed(typed, 3000.0)]
  expect judge(exact(20, 3000.0) + typo, plain_scale, usual) is :refused(_)

  (good, bad) = each((3000.0, 11_000.0), (11_000.0, 3000.0))
  passes = exact(100, good) + List.filled(2, weighed(bad, 0.8 * bad)) + typo
  expect not findings_of(passes).is_passed()
}

// A pass for the model, which is exact. Its load and temperature are in tenths.
data Drawn { load: Int, percent: Int, temperature: Int }

fn Drawn.pass(self) -> Pass {
  weighed(F64(@load) / 10.0, F64(@load * (100 + @percent)) / 1000.0, F64(@temperature) / 10.0)
}

// The values are few, so that passes often fall on a midpoint or on the tolerance.
test "the groups and the verdict agree with a model in whole numbers" (seed: u64) {
  var rng = random.new(seed)
  (tolerance, required) = (1 + rng.below(100), 1 + rng.below(100))
  (coldest, warmest) = (-3 - rng.below(8), -2 + rng.below(12))
  (lightest, wild_share) = ([0, 0, 1, 36, 37][rng.below(5)], rng.below(7))
  drawn = List.filled_by(rng.below(40), _ => {
    size = if rng.below(10) < wild_share { [tolerance + 1, 5000] } else { [0, tolerance] }
    Drawn {
      load: lightest + rng.below(5),
      percent: size[rng.below(2)] * [-1, 1][rng.below(2)],
      temperature: rng.below(15) - 8,
    }
  })

  temperatures = Span { low: F64(coldest) / 10.0, high: F64(warmest) / 10.0 }
  outcome = judge(
    drawn.map(one => one.pass()),
    Calibration { ..plain_scale, temperatures },
    Standard { tolerance: Tolerance(F64(tolerance)), required },
  )

  judged = drawn.filter(one => one.load > 0)
  loads = judged.map(one => one.load).sorted()
  if judged.size < 12 or 10 * loads[0] > 9 * loads[loads.size - 1] {
    expect outcome is :refused(named) and not named.any(gap => gap is :one_inner_load(_))
    return
  }

  (low, high) = (loads[1], loads[loads.size - 2])
  if 10 * low > 9 * high {
    inner = Span { low: F64(low) / 10.0, high: F64(high) / 10.0 }
    expect outcome == :refused([:one_inner_load(inner)])
    return
  }

  :judged(findings) = outcome else panic("the passes were refused")
  groups = [
    judged.filter(one => 2 * one.load < low + high),
    judged.filter(one => 2 * one.load >= low + high),
    judged.filter(one => 2 * one.temperature < coldest + warmest),
    judged.filter(one => 2 * one.temperature >= coldest + warmest),
  ]
  good = judged.count(one => one.percent.abs() <= tolerance)
  expect findings.all.count == judged.size and findings.all.within_tolerance() == good

  var is_passed = 100 * good >= required * judged.size
  for index, members in groups {
    summary = findings.groups[index].1
    misses = members.count(one => one.percent.abs() > tolerance)
    expect summary.count == members.size and summary.misses == misses
    expect (summary.mean_percent is none) == members.is_empty()
    if summary.mean_percent is some(mean) {
      expect (mean - F64(members.sum(one => one.percent)) / F64(members.size)).abs() < 1e-9
    }

    if misses >= 2 and misses >= members.size - misses { is_passed = false }
  }

  expect findings.is_passed() == is_passed
}
