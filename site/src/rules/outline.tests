import vectors { vec2, vec3 }

test "a plane cuts the corner off a triangle, or takes all of it" {
  triangle = [vec3(0.0, 0.0, 0.0), vec3(4.0, 0.0, 0.0), vec3(0.0, 4.0, 0.0)]
  corner = clip(triangle, vec3(3.0, 0.0, 0.0), vec3(1.0, 0.0, 0.0))
  expect corner == [vec3(3.0, 0.0, 0.0), vec3(4.0, 0.0, 0.0), vec3(3.0, 1.0, 0.0)]
  expect clip(triangle, vec3(5.0, 0.0, 0.0), vec3(1.0, 0.0, 0.0)).is_empty()
}

test "a hull leaves out the points inside it" {
  (a, b, c) = (vec2(-2.0, 0.0), vec2(2.0, -1.0), vec2(0.0, 3.0))
  expect hull([c, vec2(0.0, 1.0), a, b, a]) == [a, b, c]
  expect hull([]).is_empty()
}
