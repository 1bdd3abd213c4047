fn grid(xs: [F64], ts: [F64]) -> List<Point> {
  xs.flat_map(x => ts.map(t => Point { x, t, y: 7.0 + 0.5 * x - 3.0 * t + 0.002 * x * t }))
}

test "an exact surface is recovered, even far from the origin" {
  offset = each(0.0, 8_388_608.0)
  surface = Equations(grid([offset, offset + 900.0, offset + 4000.0], [-5.0, 10.0, 35.0])).solve()
  expect surface.a.is_near(7.0, 1e-4) and surface.b.is_near(0.5, 1e-10)
  expect surface.c.is_near(-3.0, 1e-5) and surface.d.is_near(0.002, 1e-12)
}

test "the weighted errors are orthogonal to every term" (samples: List<(i8, i8, i8, u8)>) {
  points = grid([-128.0, 127.0], [-128.0, 127.0]) + samples.map(((x, t, y, weight)) => Point {
    x: F64(x),
    t: F64(t),
    y: F64(y),
    weight: F64(weight),
  })

  Surface { a, b, c, d } = Equations(points).solve()
  for i in 0..4 {
    total = points.sum(p => {
      term = [1.0, p.x / 128.0, p.t / 128.0, p.x * p.t / 16384.0][i]
      p.weight * term * (p.y - (a + b * p.x + c * p.t + d * p.x * p.t))
    })

    expect total.abs() < 1e-6
  }
}

test "leverage has its textbook values on a grid of three by three" {
  equations = Equations(grid([1.0, 2.0, 3.0], [0.0, 10.0, 20.0]))
  expect equations.leverage(2.0, 10.0).is_near(1.0 / 9.0, 1e-12)
  expect equations.leverage(3.0, 0.0).is_near(25.0 / 36.0, 1e-12)
}

test "leverage is huge just where the points leave the surface open" {
  equations = Equations(grid([1.0, 2.0], [0.0, 10.0])[..3])
  expect equations.leverage(1.0, 0.0).is_near(1.0, 1e-3)
  expect equations.leverage(2.0, 10.0) > 1e9
}
