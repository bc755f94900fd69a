import ./samples { Bits, Kelvin, color_of, example_lamp, held_lamp, white }

fn solved(lamp: Lamp, kelvin: Int, lumens: F64) -> Rounded {
  target = Target.of(lamp, white(kelvin)) else panic("it's a white")
  solve(lamp, target, lumens, Tolerances {}) else panic("it's a white")
}

fn Rounded.error(self, kelvin: Int) -> F64 {
  (@setting.color() else panic("it's lit")).distance(white(kelvin))
}

test "any driver gets levels in its range that don't overheat the lamp" (
  kelvin: Kelvin,
  bits: Bits,
  brightness: u8,
  resistance: u8,
) {
  kelvins_per_watt = 0.1 + F64(resistance) / 4.0
  lamp = Lamp { ..example_lamp(), max_level: (1 << bits) - 1, kelvins_per_watt }
  levels = solved(lamp, kelvin, 0.01 + 10.0 * F64(brightness)).setting.levels
  expect levels.all(level => 0 <= level <= lamp.max_level)
  expect lamp.warmed_by(lamp.output(duties_of(lamp, levels), 85.0).heat) <= 85.0 + 1e-9
}

test "at the heat limit, the lamp is dimmed a little and keeps its color" (kelvin: Kelvin) {
  rounded = solved(Lamp { ..example_lamp(), kelvins_per_watt: 12.0 }, kelvin, 5000.0)
  expect rounded.outcome == :heat_limited and 84.0 < rounded.setting.celsius <= 85.0
  expect rounded.error(kelvin) < 0.001
}

test "a finer driver has less error" {
  coarse = solved(Lamp { ..example_lamp(), max_level: 255 }, 4000, 20.0)
  fine = solved(Lamp { ..example_lamp(), max_level: 65_535 }, 4000, 20.0)
  expect coarse.error(4000) > 0.001 and fine.error(4000) < 0.0001
  expect not fine.outcome.is_limited() and fine.setting.lumens().is_near(20.0, 0.05)
}

test "less light than one level gives still lights the lamp" {
  expect solved(example_lamp(), 4000, each(1e-300, 0.001)).setting.lumens() > 0.0
}

test "a lamp that overheats on its lowest levels stays off" {
  rounded = solved(Lamp { ..example_lamp(), max_level: 1, kelvins_per_watt: 100.0 }, 4000, 100.0)
  expect rounded.setting.levels == [0; 5] and rounded.outcome == :heat_limited
}

test "a lamp is lit if it can bear min_level, and off if it can't" {
  small = Lamp { ..example_lamp(), kelvins_per_watt: 100.0 }
  (lamp, lumens) = (each(small, small.held_at(60.0, 5.0)), each(0.001, 5000.0))
  lit = solved(Lamp { ..lamp, min_level: 40 }, 4000, lumens).setting
  expect lit.lumens() > 0.0 and lit.levels.all(level => level == 0 or level >= 40)

  off = solved(Lamp { ..lamp, min_level: each(200, 1023) }, 4000, lumens)
  expect off.setting.levels == [0; 5] and off.outcome == :heat_limited
}

// The mix that draws the least has amber here, and a cooler one has red in its place.
test "a mix that's all below min_level is still made cooler, before the lamp is left off" {
  lamp = Lamp { ..example_lamp(), kelvins_per_watt: 100.0, min_level: 16 }.held_at(84.0, 5.0)
  expect solved(lamp, 2800, 5.0).setting.levels == [16, 0, 16, 0, 0]
}

// Here a slightly dimmer mix swaps red for amber, and is just as hot.
test "making room for rounding costs under half a percent of the light" {
  lamp = Lamp { ..example_lamp(), kelvins_per_watt: 12.0 }
  target = Target.of(lamp, white(4336)) else panic("it's a white")
  exact = target.settle(lamp, 5000.0) else panic("it's a white")
  expect solved(lamp, 4336, 5000.0).setting.lumens() > 0.995 * exact.lumens
}

test "the search ends even if a channel's heat explodes with temperature" {
  var description = samples.example()
  (description.channels[0].cool_watts, description.channels[0].hot_watts) = (30.0, 1e12)
  lamp = description.lamp()
  target = Target.of(lamp, white(each(500, 4000))) else return
  rounded = solve(lamp, target, each(1e-30, 1.0, 10_000.0), Tolerances {}) else return
  expect rounded.setting.celsius <= 85.0
}

// Red and a little blue mix this color only above 84.9 °C, which leaves no room to cool the mix.
test "a color that needs all of the lamp's heat is lit, even if rounding overheats it" {
  lamp = Lamp { ..example_lamp(), kelvins_per_watt: 40.0, max_level: each(255, 256, 1000, 1023) }
  color = color_of(lamp, 84.9, [1.0, 0.0, 0.0, 0.0, 0.05])
  target = Target.of(lamp, color) else panic("it's mixed at the limit")
  rounded = solve(lamp, target, 5000.0, Tolerances {}) else panic("it's mixed at the limit")
  expect rounded.outcome == :heat_limited and rounded.setting.celsius > 84.0
  expect (rounded.setting.color() else panic("it's lit")).distance(color) <= Tolerances {}.color
}

type Celsius = Int where -40 <= it <= 85

test "a held lamp gets levels within its allowance, on any driver" (
  kelvin: Kelvin,
  bits: Bits,
  brightness: u8,
  celsius: Celsius,
  foldback: u8,
) {
  kelvins = 1.0 + F64(foldback)
  lamp = Lamp { ..example_lamp(), max_level: (1 << bits) - 1 }.held_at(F64(celsius), kelvins)
  setting = solved(lamp, kelvin, 0.01 + 10.0 * F64(brightness)).setting
  expect setting.output == example_lamp().output(duties_of(lamp, setting.levels), F64(celsius))
  expect setting.output.heat <= 60.0 / 9.0 * min(1.0, F64(85 - celsius) / kelvins)
}

test "in the foldback, the lamp uses nearly all of its allowance and keeps its color" (
  kelvin: Kelvin,
) {
  rounded = solved(held_lamp(82), kelvin, 5000.0)
  expect rounded.outcome == :heat_limited and 3.95 < rounded.setting.output.heat <= 4.0
  expect rounded.error(kelvin) < 0.001
}

test "a held lamp is off at its limit, and wherever it's allowed less than a level's heat" {
  (celsius, foldback) = each((85.0, 5.0), (84.0, 1e4), (84.0, 1e308), (84.999_999_999_999, 1e308))
  rounded = solved(example_lamp().held_at(celsius, foldback), 4000, each(3e-308, 100.0, 1e308))
  expect rounded.setting.levels == [0; 5] and rounded.outcome == :heat_limited
}
