fn curve(points: [(F64, F64)]) -> Curve {
  Curve { samples: points.map(((nanometers, value)) => Sample { nanometers, value }) }
}

fn flat(value: F64) -> Curve { curve([(400.0, value), (700.0, value)]) }

test "a curve is straight between its samples, and unknown outside them" {
  ramp = curve([(400.0, 1.0), (500.0, 3.0), (600.0, 0.0)])
  expect ramp.at(400.0) == 1.0 and ramp.at(425.0) == 1.5 and ramp.at(600.0) == 0.0
  expect ramp.at(399.0) is none and ramp.at(601.0) is none
  expect ramp.area() == 350.0
}

test "a one-watt peak between the observer's samples gives 683 lumens" {
  observer = Observer { x: flat(0.5), y: flat(1.0), z: flat(0.0) }
  peak = curve([(554.0, 0.0), (555.0, 1.0), (556.0, 0.0)])
  expect observer.see(peak) == Light { x: 341.5, y: 683.0, z: 0.0 }
}

test "radiation outside the observer's range isn't seen" {
  observer = Observer { x: flat(1.0), y: flat(1.0), z: flat(1.0) }
  expect observer.see(curve([(800.0, 1.0), (900.0, 1.0)])) == Light {}
  expect observer.see(curve([(699.0, 1.0), (900.0, 1.0)])).lumens() == 683.0
  expect observer.black_body(1.0) is none
}
