import ./samples { example_lamp, white }

fn flags_for(lamp: Lamp, color: Color, brightnesses: [F64]) -> List<List<Flag>> {
  solve(lamp, color, brightnesses, Tolerances {}).map(row => row.flags(Tolerances {}))
}

fn Row.lit(self) -> read Step { @step else panic("it's reachable") }

test "asking for more light never gives less" {
  lamp = Lamp { ..example_lamp(), max_level: each(7, 31, 255) }
  brightnesses = List.filled_by(150, i => 10.0 * F64(i + 1))
  rows = solve(lamp, white(each(2700, 6500)), brightnesses, Tolerances {})
  expect rows.map(row => row.lit().setting.lumens()).is_sorted()
}

test "a step that rounding left dimmer repeats the one before" {
  lamp = example_lamp()
  before = Setting.of(lamp, [9, 0, 9, 0, 2]) else panic("it's cool")
  dimmer = Setting.of(lamp, [8, 0, 9, 0, 2]) else panic("it's cool")
  step = next_step(lamp, white(3000), before, Rounded { setting: dimmer, limit: none })
  expect step.setting.levels == before.levels and step.shift == Shift { settled: 0.0, instant: 0.0 }
  expect step.color_error == before.color()?.distance(white(3000))
}

test "a coarse driver jumps at the dim end, and a fine one doesn't" {
  coarse = flags_for(Lamp { ..example_lamp(), max_level: 255 }, white(4000), [2.0, 12.0])
  expect coarse[0] == [:off_color, :off_brightness] and coarse[1].has(:jump)
  expect flags_for(Lamp { ..example_lamp(), max_level: 65_535 }, white(4000), [2.0, 12.0])
    == [[], []]
}

test "a large step jumps until the temperature catches up" {
  rows = solve(example_lamp(), white(2700), [300.0, 1000.0], Tolerances {})
  shift = rows[1].lit().shift else panic("both are lit")
  expect shift.settled < 0.001 and shift.instant > 0.005
  expect rows[1].flags(Tolerances {}) == [:jump]
}

test "a shift that equals the tolerance isn't a jump" {
  rows = solve(example_lamp(), white(2700), [300.0, 400.0], Tolerances {})
  size = rows[1].lit().shift?.largest() else panic("both are lit")
  expect not rows[1].has(:jump, Tolerances { jump: size })
  expect rows[1].has(:jump, Tolerances { jump: size * 0.999 })
}

test "limits and unreachable colors are flagged" {
  expect flags_for(example_lamp(), white(2700), [5000.0, 6000.0])
    == [[:heat_limited], [:heat_limited]]
  expect flags_for(Lamp { ..example_lamp(), kelvins_per_watt: 1.0 }, white(2700), [5000.0])
    == [[:drive_limited]]
  cyan = Color.from_xy(0.05, 0.4) else panic("it's a color")
  expect flags_for(example_lamp(), cyan, [1.0, 5000.0]) == [[:unreachable], [:unreachable]]
  expect flags_for(example_lamp(), white(2700), []) == []
}
