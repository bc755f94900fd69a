import ./samples { color_of, example_lamp, held_lamp, white, xy }

fn held(celsius: Int, levels: [Int; 5]) -> Setting {
  Setting.of(held_lamp(celsius), levels) else panic("it's within the allowance")
}

test "the midway levels round halves up, and are judged halfway between the temperatures" {
  lamp = example_lamp()
  color = color_of(lamp, 32.5, duties_of(lamp, [9, 1, 8, 0, 2]))
  expect midway_error(lamp, color, held(20, [8, 1, 7, 0, 1]), held(45, [9, 0, 9, 0, 2])) == 0.0
}

test "a midway level above 0 and below min_level counts as min_level" {
  lamp = Lamp { ..example_lamp(), min_level: 8 }
  color = color_of(lamp, 32.5, duties_of(lamp, [9, 8, 8, 0, 8]))
  expect midway_error(lamp, color, held(20, [17, 8, 0, 0, 8]), held(45, [0, 0, 14, 0, 8])) == 0.0
}

test "there's a midway error unless both rows are off" {
  (lamp, color, dim) = (example_lamp(), white(2700), [1, 0, 1, 0, 0])
  expect midway_error(lamp, color, held(84, off_levels), held(85, off_levels)) is none
  expect midway_error(lamp, color, held(84, dim), held(85, off_levels)) is some(error)
    and error < 1.0
  expect midway_error(lamp, color, held(83, off_levels), held(84, dim)) is some(other)
    and other < 1.0
}

// This color is out of reach from 68 °C to 100 °C.
test "rows aren't blended across a temperature that can't mix the color" {
  lamp = Lamp { ..example_lamp(), max_celsius: 110.0 }
  color = xy(0.2689, 0.0826)
  curves = solve(lamp, [40, 60, 80, 104, 105], 5.0, color, [50.0], Tolerances {})
  expect curves.map(rows => rows[0].step is not none) == [true, true, false, true, true]
  expect curves.map(rows => rows[0].step?.midway_error is not none)
    == [false, true, false, false, true]
}

test "a midway error that equals the tolerance isn't drift" {
  curves = solve(example_lamp(), [25, 55], 5.0, white(2700), [800.0], Tolerances {})
  error = curves[1][0].step?.midway_error else panic("both are lit")
  expect not curves[1][0].has(:drift, Tolerances { color: error })
  expect curves[1][0].has(:drift, Tolerances { color: error * 0.999 })
}
