import vectors { vec2 }

test "a tie with nobody in its way is straight" {
  curve = route(vec2(-80.0, 200.0), vec2(80.0, 200.0), [vec2(0.0, 100.0)], 33.0)
  expect curve.control == vec2(0.0, 200.0)
}

test "a tie bends toward the center to pass a child" {
  curve = route(vec2(-80.0, 200.0), vec2(80.0, 200.0), [vec2(0.0, 200.0)], 33.0)
  expect curve.control.y < 200.0
  for step in 0..=100 {
    expect (curve.at(F64(step) / 100.0) - vec2(0.0, 200.0)).length() >= 33.0
  }
}

test "it bends outward if the way inward is blocked" {
  obstacles = [vec2(0.0, 200.0), vec2(0.0, 150.0)]
  expect route(vec2(-80.0, 200.0), vec2(80.0, 200.0), obstacles, 33.0).control.y > 200.0
}
