import ./lamp { per_channel }
import ./samples {
  Bits, Kelvin, Share, color_of, example_lamp, example_setting, held_lamp, white, xy,
}

fn flags_for(lamp: Lamp, color: Color, brightnesses: [F64]) -> List<List<Flag>> {
  solve(lamp, color, brightnesses, Tolerances {}).map(row => row.flags(Tolerances {}))
}

fn Row.lit(self) -> read Step { @step else panic("it's reachable") }

test "asking for more light never gives less" {
  lamp = Lamp { ..example_lamp(), max_level: each(7, 31, 255) }
  brightnesses = List.filled_by(150, i => 10.0 * F64(i + 1))
  rows = solve(lamp, white(each(2700, 6500)), brightnesses, Tolerances {})
  expect rows.map(row => row.lit().setting.lumens()).is_sorted()
}

test "a step that rounding left dimmer repeats the one before" {
  lamp = example_lamp()
  before = example_setting([9, 0, 9, 0, 2])
  dimmer = example_setting([8, 0, 9, 0, 2])
  step = next_step(lamp, white(3000), before, Rounded { setting: dimmer, outcome: :unchanged })
  expect step.setting.levels == before.levels and step.shift == Shift { settled: 0.0, instant: 0.0 }
  expect step.color_error == before.color()?.distance(white(3000))
}

test "a coarse driver jumps at the dim end, and a fine one doesn't" {
  coarse = flags_for(Lamp { ..example_lamp(), max_level: 255 }, white(4000), [2.0, 12.0])
  expect coarse[0] == [:off_color, :off_brightness] and coarse[1].has(:jump)
  expect flags_for(Lamp { ..example_lamp(), max_level: 65_535 }, white(4000), [2.0, 12.0])
    == [[], []]
}

test "a large step jumps until the temperature catches up" {
  rows = solve(example_lamp(), white(2700), [300.0, 1000.0], Tolerances {})
  shift = rows[1].lit().shift else panic("both are lit")
  expect shift.settled < 0.001 and shift.instant > 0.005
  expect rows[1].flags(Tolerances {}) == [:jump]
}

test "a shift that equals the tolerance isn't a jump" {
  rows = solve(example_lamp(), white(2700), [300.0, 400.0], Tolerances {})
  size = rows[1].lit().shift?.largest() else panic("both are lit")
  expect not rows[1].has(:jump, Tolerances { jump: size })
  expect rows[1].has(:jump, Tolerances { jump: size * 0.999 })
}

test "limits and unreachable colors are flagged" {
  expect flags_for(example_lamp(), white(2700), [5000.0, 6000.0])
    == [[:heat_limited], [:heat_limited]]
  expect flags_for(Lamp { ..example_lamp(), kelvins_per_watt: 1.0 }, white(2700), [5000.0])
    == [[:drive_limited]]
  cyan = xy(0.05, 0.4)
  expect flags_for(example_lamp(), cyan, [1.0, 5000.0]) == [[:unreachable], [:unreachable]]
  expect flags_for(example_lamp(), white(2700), []) == []
}

// A small housing on an 8-bit driver, whose levels at the heat limit are too coarse for some
// whites.
fn hot_rows(kelvin: Int, brightnesses: [F64], max_error: F64) -> List<Row> {
  lamp = Lamp { ..example_lamp(), kelvins_per_watt: 40.0, max_level: 255 }
  solve(lamp, white(kelvin), brightnesses, Tolerances { color: max_error })
}

fn Row.error(self) -> F64 { @lit().color_error else panic("it's lit") }

fn Row.lumens(self) -> F64 { @lit().setting.lumens() }

test "at the heat limit, little light is given up to keep the color" {
  kelvin = each(1900, 2200, 2300)
  brightest = hot_rows(kelvin, [5000.0], 0.003)[0]
  expect brightest.error() > 0.001

  rows = hot_rows(kelvin, [5000.0, 6000.0], 0.001)
  expect rows[0].flags(Tolerances { color: 0.001 }) == [:heat_limited]
  expect 0.95 < rows[0].lumens() / brightest.lumens() < 1.002
  expect rows[1].lit().setting.levels == rows[0].lit().setting.levels
}

// These whites need under half a level of blue, which no rounding of a dimmer mix gives either.
test "at the heat limit, a channel that the mix leaves off may be lit to keep the color" {
  kelvin = each(1870, 1880)
  row = hot_rows(kelvin, [5000.0], 0.001)[0]
  expect row.flags(Tolerances { color: 0.001 }) == [:heat_limited]
  expect row.lumens() > 0.95 * hot_rows(kelvin, [5000.0], 0.003)[0].lumens()
}

type Resistance = Int where 20 <= it <= 40

// Warm whites need only a level or two of blue, so they're the hardest to keep.
test "heat doesn't cost a warm white its color" (resistance: Resistance) {
  lamp = Lamp { ..example_lamp(), kelvins_per_watt: F64(resistance), max_level: 255 }
  tolerances = Tolerances { color: 0.001 }
  for kelvin in 1800..2100 by 20 {
    expect solve(lamp, white(kelvin), [5000.0], tolerances)[0].flags(tolerances) == [:heat_limited]
  }
}

test "if no dimmer levels keep the color, no light is given up" {
  row = hot_rows(1900, [5000.0], 1e-9)[0]
  expect row.flags(Tolerances { color: 1e-9 }) == [:heat_limited, :off_color]
  expect row.lumens() == hot_rows(1900, [5000.0], 0.003)[0].lumens()
}

test "at the heat limit, the row before is repeated if nothing brighter keeps the color" {
  // Only the levels for 232 lm give just their own color.
  lamp = Lamp { ..example_lamp(), kelvins_per_watt: 40.0, max_level: 255 }
  setting = hot_rows(3000, [232.0], 0.003)[0].lit().setting
  tolerances = Tolerances { color: 1e-9 }
  rows = solve(lamp, setting.color() else panic("it's lit"), [setting.lumens(), 5000.0], tolerances)
  expect rows.map(row => row.flags(tolerances)) == [[], [:heat_limited]]
  expect rows[1].lit().setting.levels == rows[0].lit().setting.levels
}

test "the first row that has levels has no shift" {
  // Only a warm lamp mixes this color, so its dimmest row is unreachable.
  lamp = example_lamp()
  color = color_of(lamp, 40.0, [1.0, 0.0, 0.0, 0.0, 0.05])
  rows = solve(lamp, color, [150.0, 250.0, 300.0], Tolerances {})
  expect rows.map(row => row.step is not none) == [false, true, true]
  expect rows.map(row => row.step?.shift is not none) == [false, false, true]
}

test "turning the lamp on isn't a jump" {
  lamp = example_lamp()
  off = example_setting([0; 5])
  lit = example_setting([9, 0, 9, 0, 2])
  expect next_step(lamp, white(3000), off, Rounded { setting: lit, outcome: :unchanged }).shift
    is none
}

type UsualBits = Int where 8 <= it <= 16

// The claims leave it to the search to find a mix. Any mix of all five shows that there is one.
test "a color that a cold lamp can mix is lit at every brightness" (
  shares: [Share; 5],
  bits: UsualBits,
  resistance: u8,
) {
  kelvins_per_watt = 0.1 + F64(resistance) / 4.0
  lamp = Lamp { ..example_lamp(), max_level: (1 << bits) - 1, kelvins_per_watt }
  duties = per_channel(i => F64(shares[i]) / 255.0)
  color = color_of(lamp, lamp.ambient_celsius, duties)
  rows = solve(lamp, color, [0.001, 30.0, 300.0, 30_000.0], Tolerances {})
  expect rows.all(row => row.step is some(step) and step.setting.lumens() > 0.0)
  expect not rows[0].lit().outcome.is_limited() and rows[3].lit().outcome.is_limited()
}

test "at a held temperature, asking for more light never gives less" {
  lamp = Lamp { ..held_lamp(each(-20, 84)), max_level: each(7, 31, 255) }
  brightnesses = List.filled_by(150, i => 10.0 * F64(i + 1))
  rows = solve(lamp, white(each(2700, 6500)), brightnesses, Tolerances {})
  expect rows.map(row => row.lumens()).is_sorted()
}

test "a held lamp's color moves only with its levels, so a large step needn't jump" {
  rows = solve(held_lamp(55), white(2700), [300.0, 1000.0], Tolerances {})
  shift = rows[1].lit().shift else panic("both are lit")
  expect shift.instant == shift.settled and rows[1].flags(Tolerances {}) == []
}

test "a small allowance doesn't cost a warm white its color" {
  lamp = Lamp { ..held_lamp(each(83, 84)), max_level: 255 }
  tolerances = Tolerances { color: 0.001 }
  for kelvin in 1800..2100 by 20 {
    expect solve(lamp, white(kelvin), [5000.0], tolerances)[0].flags(tolerances) == [:heat_limited]
  }
}

test "whatever min_level is, the levels skip what's below it, and the light never falls" (
  kelvin: Kelvin,
  bits: Bits,
  share: u8,
  resistance: u8,
) {
  max_level = (1 << bits) - 1
  min_level = 1 + (max_level - 1) * Int(share).pow(3) / 255.pow(3)
  kelvins_per_watt = 0.1 + F64(resistance) / 4.0
  free = Lamp { ..example_lamp(), min_level, max_level, kelvins_per_watt }
  lamp = each(free, free.held_at(82.0, 5.0))
  rows = solve(lamp, white(kelvin), [0.001, 30.0, 300.0, 30_000.0], Tolerances {})
  expect rows.map(row => row.lumens()).is_sorted()
  for row in rows {
    expect row.lit().setting.levels.all(level => level == 0 or min_level <= level <= max_level)
  }
}

// The mix needs under four levels of blue, and neither of its roundings keeps the color.
test "at the heat limit, a channel may be raised from 0 to min_level to keep the color" {
  lamp = Lamp { ..example_lamp(), kelvins_per_watt: 100.0, min_level: 8 }
  row = solve(each(lamp, lamp.held_at(80.0, 5.0)), white(2150), [5000.0], Tolerances {})[0]
  expect row.flags(Tolerances {}) == [:heat_limited] and row.lit().setting.levels[4] == 8
}

type MinLevel = Int where 1 <= it <= 8
type SmallHousing = Int where 9 <= it <= 60

// This doesn't ask how the limit changed a row. It compares with a lamp that may get far hotter.
// Warm whites trade amber for red near the limit, which is where they lose their color.
test "if the row before keeps the color, a row misses it only where more heat wouldn't help" (
  offset: u8,
  min_level: MinLevel,
  resistance: SmallHousing,
) {
  free = Lamp { ..example_lamp(), min_level, max_level: 255, kelvins_per_watt: F64(resistance) }
  hotter = Lamp { ..free, max_celsius: 125.0 }
  (lamp, roomy) = each((free, hotter), (free.held_at(83.0, 5.0), hotter.held_at(83.0, 5.0)))
  for kelvin in 1800..3000 by 256 {
    color = white(kelvin + offset)
    most = Target.of(lamp, color)?.settle(lamp, 5000.0) else panic("it's a white")
    target = Target.of(roomy, color) else panic("it's a white")
    brightnesses = List.filled_by(16, i => most.lumens * (0.86 + 0.01 * F64(i)))
    rows = solve(lamp, color, brightnesses, Tolerances {})
    for i in 1..rows.size {
      if rows[i].has(:off_color, Tolerances {}) and not rows[i - 1].has(:off_color, Tolerances {}) {
        unlimited = cooling.solve(roomy, target, brightnesses[i], Tolerances {})
        expect unlimited is some(rounded) and not Tolerances {}.allows_color(rounded.setting, color)
      }
    }
  }
}

test "a limited row is off_brightness only if it's too bright" {
  setting = example_setting([9, 0, 9, 0, 2])
  outcome = each(Outcome.heat_limited, Outcome.drive_limited)
  step = Step { setting, outcome, color_error: 0.0, shift: none }
  rows = [0.1, 0.94, 1.04, 1.06].map(share => Row { wanted_lumens: setting.lumens() / share, step })
  expect rows.map(row => row.has(:off_brightness, Tolerances {})) == [false, false, false, true]
}
