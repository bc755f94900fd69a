test "D65 has its published u′v′" {
  d65 = Color.from_xy(0.3127, 0.3290) else panic("D65 is a color")
  expect d65.distance(Color { u: 0.1978, v: 0.4683 }) < 0.00005
}

test "darkness and points outside the diagram have no color" {
  expect Light {}.color() is none
  expect Color.from_xy(0.3, 0.0) is none
  expect Color.from_xy(-0.1, 0.3) is none
  expect Color.from_xy(0.6, 0.6) is none
}

expect Color { u: 0.0, v: 1.0 }.distance(Color { u: 3.0, v: 5.0 }) == 5.0
