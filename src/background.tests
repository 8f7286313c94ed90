fn tail() -> List<Point> {
  List.filled_by(400, at => {
    Point { real: 1e6 / F64(at + 20).powi(3), imag: -3e6 / F64(at + 20).powi(3) }
  })
}

test "nothing is left of a tail, whichever end it climbs toward" {
  values = each(tail(), tail().reversed())
  expect removed(values, each(1, 7, 1000), 1e-6).all(value => value == Point.zero())
}

test "a line on a tail keeps its own size and angle" {
  var values = tail()
  values[200].real += 1.0
  expect removed(values, 4, 1e-6)[200].minus(Point { real: 1.0, imag: 0.0 }).magnitude() < 0.01
}

test "a tail that's under the noise is left alone" { expect removed(tail(), 4, 1e6) == tail() }
