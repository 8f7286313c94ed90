test "the angle grows from the first point" {
  var points = List.filled(2, Point { real: 2.0, imag: 0.0 })
  Phase { zero_order: 90.0, first_order: 180.0 }.apply(edit points)
  expect points[0].real.abs() < 1e-15 and points[0].imag == 2.0
  expect points[1].real == -2.0 and points[1].imag.abs() < 1e-15
}

expect Phase { zero_order: 200.0, first_order: 400.0 }.wrapped()
  == Phase { zero_order: -160.0, first_order: 400.0 }

test "a point of any size keeps its magnitude" (real: i16, imag: i16, degrees: i16) {
  scale = each(1e-290, 1.0, 1e195)
  point = Point { real: F64(real) * scale, imag: F64(imag) * scale }
  turned = rotate(point, F64(degrees).to_radians())
  magnitude = point.real.hypot(point.imag)
  expect (turned.real.hypot(turned.imag) - magnitude).abs() <= 1e-15 * magnitude
}

test "a huge angle is still a rotation" {
  expect rotate(Point { real: 3.0, imag: 4.0 }, 1.5e16).magnitude().is_near(5.0, 1e-14)
}
