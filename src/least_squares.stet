// Weighted least squares for y = a + b x + c t + d x t.
import ./span { Span }

pub const term_count = 4

type Vector = [F64; term_count]

// A term that the others explain to within this share gets next to no coefficient. So points that
// can't separate the terms still give an answer, and a huge leverage wherever they leave it open.
const min_pivot = 1e-12

pub data Point { x: F64, t: F64, y: F64 = 0.0, weight: F64 = 1.0 }

pub data Surface { a: F64, b: F64, c: F64, d: F64 }

// Maps a span onto -1 to 1, so that rounding doesn't depend on the units or on a large offset.
type Axis { middle: F64, radius: F64 }

fn Axis.new(span: Span) -> Axis {
  Axis { middle: span.middle(), radius: if span.radius() > 0.0 { span.radius() } else { 1.0 } }
}

fn Axis.place(self, value: F64) -> F64 { (value - @middle) / @radius }

// The normal equations of some points, with their matrix as its Cholesky factor.
pub type Equations { x_axis: Axis, t_axis: Axis, factor: [Vector; term_count], sums: Vector }

fn terms(x: F64, t: F64) -> Vector { [1.0, x, t, x * t] }

pub fn Equations.new(points: [Point]) -> Equations {
  require not points.is_empty()

  x_axis = Axis(Span.of(points, point => point.x))
  t_axis = Axis(Span.of(points, point => point.t))
  var products = [[0.0; term_count]; term_count], sums = [0.0; term_count]
  for point in points {
    row = terms(x_axis.place(point.x), t_axis.place(point.t))
    for i in 0..term_count {
      sums[i] += point.weight * row[i] * point.y
      for j in 0..=i { products[i][j] += point.weight * row[i] * row[j] }
    }
  }

  Equations { x_axis, t_axis, factor: cholesky(products), sums }
}

// Both the symmetric matrix and its factor are held as their lower triangles.
fn cholesky(matrix: [Vector; term_count]) -> [Vector; term_count] {
  var factor = [[0.0; term_count]; term_count]
  for i in 0..term_count {
    for j in 0..=i {
      var rest = matrix[i][j]
      for k in 0..j { rest -= factor[i][k] * factor[j][k] }
      factor[i][j] = if j < i {
        rest / factor[j][j]
      } else {
        max(rest, min_pivot * matrix[0][0]).sqrt()
      }
    }
  }

  factor
}

fn Equations.substitute_forward(self, vector: Vector) -> Vector {
  var solved = vector
  for i in 0..term_count {
    for j in 0..i { solved[i] -= @factor[i][j] * solved[j] }
    solved[i] /= @factor[i][i]
  }

  solved
}

fn Equations.substitute_backward(self, vector: Vector) -> Vector {
  var solved = vector
  for i in reverse 0..term_count {
    for j in i + 1..term_count { solved[i] -= @factor[j][i] * solved[j] }
    solved[i] /= @factor[i][i]
  }

  solved
}

// The surface with the least weighted sum of squared errors, in the points' own units.
pub fn Equations.solve(self) -> Surface {
  scaled = @substitute_backward(@substitute_forward(@sums))
  x_slope = scaled[1] / @x_axis.radius
  t_slope = scaled[2] / @t_axis.radius
  d = scaled[3] / @x_axis.radius / @t_axis.radius
  b = x_slope - d * @t_axis.middle
  c = t_slope - d * @x_axis.middle
  Surface { a: scaled[0] - b * @x_axis.middle - t_slope * @t_axis.middle, b, c, d }
}

// The variance of the fitted y at this place, as a multiple of the variance of one point's y.
pub fn Equations.leverage(self, x: F64, t: F64) -> F64 {
  row = terms(@x_axis.place(x), @t_axis.place(t))
  @substitute_forward(row).sum(item => item * item)
}
