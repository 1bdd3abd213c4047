import random
import ./made_up { at, grid }

fn gaps_at(places: [(F64, F64)]) -> List<Gap> { gaps(at(places)) }

test "full and nearly full grids have variety enough" {
  expect gaps_at(grid([2000.0, 9000.0], [5.0, 25.0], 2)).is_empty()
  expect gaps_at(grid([0.0, 5000.0, 9000.0], [-10.0, 5.0, 25.0])[1..]).is_empty()
  expect gaps_at(grid([2000.0], [0.0, 10.0], 2) + grid([9000.0], [10.0, 20.0], 2)).is_empty()
}

test "the least spans are a tenth of the heaviest load and 5 degrees" {
  expect gaps_at(grid([9.0, 10.0], [3.2, 8.2], 2)).is_empty()
  expect gaps_at(grid([9.01, 10.0], [3.2, 8.2], 2)) == [:one_load(Span { low: 9.01, high: 10.0 })]
  expect gaps_at(grid([9.0, 10.0], [3.2, 8.1], 2))
    == [:one_temperature(Span { low: 3.2, high: 8.1 })]
}

test "all that's missing is named" {
  expect gaps_at([]) == [:too_few(0, 8)]
  expect gaps_at(grid([2000.0, 9000.0], [5.0, 25.0], 2)[1..]) == [:too_few(7, 8)]
  expect gaps_at(grid([0.0], [20.0], 3)) is [:too_few(3, 8), :one_load(_), :one_temperature(_)]
}

test "lockstep is found in either direction, however many jittery passes there are" {
  var rng = random.new(1)
  slope = each(1.0, -1.0)
  places = List.filled_by(each(12, 5000), _ => {
    step = F64(rng.below(6))
    (2000.0 + 2000.0 * step, slope * 6.0 * step + 0.5 * rng.normal())
  })

  expect gaps_at(places) is [:lockstep(together)] and together * slope > 0.98
}

test "varying one thing at a time leaves the product open" {
  places = grid([2000.0], [0.0, 10.0, 20.0], 2) + grid([5000.0, 9000.0], [0.0], 2)
  expect gaps_at(places) == [:open_corners([Corner { load: 9000.0, temperature: 20.0 }])]
}

test "so does a load that's inversely proportional to the temperature" {
  places = [5.0, 10.0, 20.0, 30.0, 40.0].flat_map(t => grid([60_000.0 / t], [t], 2))
  expect gaps_at(places) is [:open_corners(_)]
}

test "a magnification of exactly 5 and a correlation of exactly 0.98 are within the limits" {
  (unit, coldest) = (each(1000.0, 0.001, 2204.6, 7.0), each(0.0, -20.0, 7.3))
  three = [(8.0, 21.0), (10.0, 21.0), (2.0, 15.0)].map(((x, t)) => (unit * x, coldest + t))
  expect gaps_at(three + three + three)
    == [:open_corners([Corner { load: unit * 10.0, temperature: coldest + 15.0 }])]

  six = [(1.0, 0.0), (2.0, 6.0), (3.0, 3.0), (9.0, 27.0), (10.0, 24.0), (11.0, 30.0)].map(
    ((x, t)) => (unit * x, coldest + t)
  )
  expect gaps_at(six + six) is [:open_corners(_)]
}

test "a crowd under one condition takes nothing from the others" {
  expect gaps_at(grid([2000.0], [5.0], 3000) + grid([2000.0, 9000.0], [5.0, 25.0], 2)).is_empty()
}

// The rest of this file is a model of lockstep and open corners in exact arithmetic. A place is a
// load and a temperature, each as a whole number of steps.
type Place = (Int, Int)
type Matrix = List<List<Int>>

fn determinant(matrix: Matrix, rows: [Int], columns: [Int]) -> Int {
  if rows.is_empty() { return 1 }
  var total = 0
  for at, column in columns {
    minor = determinant(matrix, rows[1..], columns.filter(other => other != column))
    total += (if at % 2 == 0 { 1 } else { -1 }) * matrix[rows[0]][column] * minor
  }

  total
}

// How many of the four terms these places can separate, and the product of the nonzero eigenvalues
// of their normal equations. That's the sum of the largest principal minors that aren't all 0.
fn rank_and_volume(places: [Place]) -> (Int, Int) {
  terms = places.map(((x, t)) => [1, x, t, x * t])
  matrix = List.filled_by(4, i => List.filled_by(4, j => terms.sum(row => row[i] * row[j])))
  var sums = [0; 5]
  for mask in 0..16 {
    chosen = [0, 1, 2, 3].filter(term => (mask & (1 << term)) != 0)
    sums[chosen.size] += determinant(matrix, chosen, chosen)
  }

  rank = sums.find_last_where(sum => sum != 0) else panic("the empty minor is 1")
  (rank, sums[rank])
}

// A pass at the corner would raise the rank if nothing is known there. Otherwise it would multiply
// the volume by one more than the square of the magnification.
fn is_open(corner: Place, places: [Place]) -> Bool {
  (rank, volume) = rank_and_volume(places)
  (new_rank, new_volume) = rank_and_volume(places + [corner])
  new_rank > rank or new_volume > (1 + 5 * 5) * volume
}

// Returns 1 or -1 for lockstep in that direction, and 0 for none.
fn lockstep_sign(places: [Place]) -> Int {
  (n, xs, ts) = (places.size, places.sum(each => each.0), places.sum(each => each.1))
  together = n * places.sum(((x, t)) => x * t) - xs * ts
  spreads =
    (n * places.sum(((x, _)) => x * x) - xs * xs) * (n * places.sum(((_, t)) => t * t) - ts * ts)
  if 100 * 100 * together * together > 98 * 98 * spreads { together.sign() } else { 0 }
}

// The same for all the `runs`, repeats included, unless one is well off the diagonal.
fn lockstep_sign_of_runs(runs: [Place]) -> Int {
  sign = lockstep_sign(runs)
  (xs, ts) = (runs.map(each => each.0).sorted(), runs.map(each => sign * each.1).sorted())
  (width, height) = (xs[xs.size - 1] - xs[0], ts[ts.size - 1] - ts[0])
  is_off = runs.any(((x, t)) => {
    3 * ((x - xs[0]) * height - (sign * t - ts[0]) * width).abs() > width * height
  })

  if is_off { 0 } else { sign }
}

// Distinct places in a band of any width around either diagonal, so that many are near a limit.
fn band_of_places(edit rng: random.Rng) -> List<Place> {
  (width, is_falling) = ([1, 2, 3, 4, 6, 13][rng.below(6)], rng.below(2) == 0)
  drawn = List.filled_by(3 + rng.below(10), _ => {
    x = rng.below(13)
    t = (x + rng.below(width) - width / 2).clamp(0, 12)
    (x, if is_falling { 12 - t } else { t })
  })

  Set.of(drawn).keys()
}

test "lockstep and open corners are just those of exact arithmetic, in any unit and with any repeats" {
  set_time_limit(120s)
  var rng = random.new(1), seen = Map<Text, Int>()
  (unit, coldest) = each((1000.0, 0.0), (0.001, -20.0), (2204.6, 7.3))
  for _ in 0..900 {
    places = band_of_places(edit rng)
    (xs, ts) = (places.map(each => each.0).sorted(), places.map(each => each.1).sorted())
    (lightest, heaviest, cold, warm) = (xs[0], xs[xs.size - 1], ts[0], ts[ts.size - 1])
    if heaviest - lightest < 2 or warm - cold < 2 { continue }  // Those have plainer gaps.

    runs = places.flat_map(place => List.filled([4, 4, 5, 60][rng.below(4)], place))
    var passes = at(runs.map(((x, t)) => (unit * F64(x), coldest + 3.0 * F64(t))))
    rng.shuffle(edit passes)
    sign = if lockstep_sign(places) != 0 {
      lockstep_sign(places)
    } else {
      lockstep_sign_of_runs(runs)
    }

    open = [(lightest, cold), (lightest, warm), (heaviest, cold), (heaviest, warm)]
      .filter(corner => is_open(corner, places))
      .map(((x, t)) => Corner { load: unit * F64(x), temperature: coldest + 3.0 * F64(t) })
    if sign != 0 {
      expect gaps(passes) is [:lockstep(together)] and together * F64(sign) > 0.98
      seen.increment("lockstep")
    } else if open.is_empty() {
      expect gaps(passes).is_empty()
      seen.increment("enough")
    } else {
      expect gaps(passes) == [:open_corners(open)]
      seen.increment("open")
    }
  }

  expect seen.size == 3 and seen.all((_, count) => count >= 100)
}
