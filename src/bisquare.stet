// Weighs passes by Tukey's bisquare, which gives no weight at all beyond a cutoff.
import ./calibration { Coefficients }
import ./least_squares { Equations, Point, Surface }
import ./passes { Pass, load_span, temperature_span }

const max_polish_steps = 50
const max_bias = 0.25  // in standard deviations of the noise

pub data Weighted { pass: Pass, weight: F64 }

// The misfit at which a pass counts as wild. It's `size` times the noise's shape at that load.
pub data Cutoff { size: F64, shape: Shape, method: Method }

// Which errors a fit is polished to minimize: those in the loads by `regress`, or those in the
// readings by `correct`.
pub type Method = loads | readings

// How a scale's noise depends on the load. Both shapes are 1 at a typical load.
pub type Shape = constant | proportional(typical_load: F64)

pub fn Shape.at(self, load: F64) -> F64 {
  match self {
    :constant => 1.0
    :proportional(typical_load) => 0.1 + 0.9 * load / typical_load  // An empty scale has some.
  }
}

// How far a pass's reading is from the one that the fit expects. If this were an error in load,
// then "the load is always 5000" would be a perfect fit whenever most passes carried 5000. Such a
// fit has no gain, so here it's infinitely bad, and the small term keeps it so when its error is 0.
pub fn Shape.misfit(self, fit: Coefficients, pass: Pass) -> F64 {
  error = fit.error(pass).abs() + 1e-12 * pass.load
  distance = error / (fit.gain(pass.temperature).abs() * @at(pass.load))
  if distance.is_nan() { F64.infinity() } else { distance }
}

// A pass's misfit as a multiple of the cutoff.
pub fn Cutoff.distance(self, fit: Coefficients, pass: Pass) -> F64 {
  @shape.misfit(fit, pass) / @size
}

pub fn Cutoff.trusts(self, fit: Coefficients, pass: Pass) -> Bool { @distance(fit, pass) < 1.0 }

// Falls from 1 for a perfect fit to 0 at the cutoff.
fn Cutoff.closeness(self, fit: Coefficients, pass: Pass) -> F64 {
  distance = @distance(fit, pass)
  if distance < 1.0 { 1.0 - distance * distance } else { 0.0 }
}

// Each pass costs from 0 for a perfect fit up to 1, however wild it is.
pub fn Cutoff.cost(self, fit: Coefficients, passes: [Pass]) -> F64 {
  passes.sum(pass => 1.0 - @closeness(fit, pass).powi(3))
}

pub fn Cutoff.trusted(self, fit: Coefficients, passes: [Pass]) -> List<Weighted> {
  passes.filter_map(pass => {
    weight = @closeness(fit, pass).powi(2)
    if weight > 0.0 { Weighted { pass, weight } } else { none }
  })
}

fn Weighted.point(self, shape: Shape) -> Point {
  Point {
    x: @pass.reading,
    t: @pass.temperature,
    y: @pass.load,
    weight: @weight / shape.at(@pass.load).powi(2),
  }
}

// Weighted least squares of load on reading, temperature and their product.
pub fn regress(passes: [Weighted], shape: Shape) -> Coefficients {
  Surface { a, b, c, d } = Equations(passes.map(each => each.point(shape))).solve()
  Coefficients { intercept: a, reading: b, temperature: c, product: d }
}

// Noise makes readings differ while the load doesn't, so `regress` finds too low a gain. That
// matters if most passes share a load, or if temperature tells their loads almost as well as
// readings do. This regresses a fit's errors on the readings that it expects, which have no noise,
// and takes the result off the fit (a Gauss-Newton step).
pub fn correct(fit: Coefficients, passes: [Weighted], shape: Shape) -> Coefficients {
  points = passes.map(each => {
    error = fit.error(each.pass)
    expected = each.pass.reading - error / fit.gain(each.pass.temperature)
    Point { ..each.point(shape), x: expected, y: error }
  })

  Surface { a, b, c, d } = Equations(points).solve()
  Coefficients {
    intercept: fit.intercept - a,
    reading: fit.reading - b,
    temperature: fit.temperature - c,
    product: fit.product - d,
  }
}

// Reweights and refits until the fit stops moving.
pub fn Cutoff.polish(self, start: Coefficients, passes: [Pass]) -> Coefficients {
  var fit = start
  for _ in 0..max_polish_steps {
    kept = @trusted(fit, passes)
    if kept.is_empty() { break }
    next = match @method {
      :loads => regress(kept, @shape)
      :readings => correct(fit, kept, @shape)
    }

    last = replace(edit fit, next)
    if kept.all(each => @distance(fit, each.pass).is_near(@distance(last, each.pass), 1e-6)) {
      break
    }
  }

  fit
}

// The weighted root mean square of a fit's errors in load, at a typical load.
fn deviation(fit: Coefficients, passes: [Weighted], shape: Shape) -> F64 {
  squares = passes.sum(each => each.point(shape).weight * fit.error(each.pass).powi(2))
  (squares / passes.sum(each => each.weight)).sqrt()
}

// Would `correct` move this fit much, anywhere in the passes' range? It moves most at a corner.
// Bias inflates the cutoff and can mistake its shape, so the limit comes from the fit's own errors,
// and is the lower of those for that shape and for constant noise.
pub fn Cutoff.is_biased(self, fit: Coefficients, passes: [Pass]) -> Bool {
  kept = @trusted(fit, passes)
  corrected = correct(fit, kept, @shape)
  (loads, temperatures) = (load_span(passes), temperature_span(passes))
  [loads.low, loads.high].any(load => {
    noise = min(deviation(fit, kept, @shape) * @shape.at(load), deviation(fit, kept, :constant))
    [temperatures.low, temperatures.high].any(temperature => {
      weighed = fit.load(corrected.reading_for(load, temperature), temperature)
      not weighed.is_near(load, max_bias * noise)
    })
  })
}
