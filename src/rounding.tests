import ./samples { Bits, Kelvin, color_of, example_lamp, held_lamp, white }

fn solved(lamp: Lamp, kelvin: Int, lumens: F64) -> Rounded {
  target = Target.of(lamp, white(kelvin)) else panic("it's a white")
  solve(lamp, target, lumens, Tolerances {}) else panic("it's a white")
}

fn Rounded.error(self, kelvin: Int) -> F64 {
  (@setting.color() else panic("it's lit")).distance(white(kelvin))
}

test "a channel that's off or at full drive has one rounding, and the others have two" {
  duties = [0.0, 1.0, 0.25, 0.0, 0.01]
  expect roundings(Lamp { ..example_lamp(), max_level: 10 }, duties).sorted()
    == [[0, 10, 2, 0, 0], [0, 10, 2, 0, 1], [0, 10, 3, 0, 0], [0, 10, 3, 0, 1]]
}

test "an exact level above 0 and below min_level rounds to one of those, and no other does" {
  (exact, levels) = each(
    (0.0, [0, 0]),
    (1e-300, [0, 8]),
    (1.0, [0, 8]),
    (5.0, [0, 8]),
    (7.5, [0, 8]),
    (8.0, [8, 8]),
    (8.5, [8, 9]),
  )
  duties = [exact / 16.0, 1.0, 0.0, 0.0, 0.0]
  found = roundings(Lamp { ..example_lamp(), min_level: 8, max_level: 16 }, duties)
  expect Set.of(found) == Set.of(levels.map(level => [level, 16, 0, 0, 0]))
}

test "any driver gets levels in its range that don't overheat the lamp" (
  kelvin: Kelvin,
  bits: Bits,
  brightness: u8,
  resistance: u8,
) {
  kelvins_per_watt = 0.1 + F64(resistance) / 4.0
  lamp = Lamp { ..example_lamp(), max_level: (1 << bits) - 1, kelvins_per_watt }
  levels = solved(lamp, kelvin, 0.01 + 10.0 * F64(brightness)).setting.levels
  expect levels.all(level => 0 <= level <= lamp.max_level)
  expect lamp.warmed_by(lamp.output(duties_of(lamp, levels), 85.0).heat) <= 85.0 + 1e-9
}

test "at the heat limit, the lamp is dimmed a little and keeps its color" (kelvin: Kelvin) {
  rounded = solved(Lamp { ..example_lamp(), kelvins_per_watt: 12.0 }, kelvin, 5000.0)
  expect rounded.outcome == :heat_limited and 84.0 < rounded.setting.celsius <= 85.0
  expect rounded.error(kelvin) < 0.001
}

test "a finer driver has less error" {
  coarse = solved(Lamp { ..example_lamp(), max_level: 255 }, 4000, 20.0)
  fine = solved(Lamp { ..example_lamp(), max_level: 65_535 }, 4000, 20.0)
  expect coarse.error(4000) > 0.001 and fine.error(4000) < 0.0001
  expect not fine.outcome.is_limited() and fine.setting.lumens().is_near(20.0, 0.05)
}

test "less light than one level gives still lights the lamp" {
  expect solved(example_lamp(), 4000, each(1e-300, 0.001)).setting.lumens() > 0.0
}

test "a lamp that overheats on its lowest levels stays off" {
  rounded = solved(Lamp { ..example_lamp(), max_level: 1, kelvins_per_watt: 100.0 }, 4000, 100.0)
  expect rounded.setting.levels == [0; 5] and rounded.outcome == :heat_limited
}

test "a lamp is lit if it can bear min_level, and off if it can't" {
  small = Lamp { ..example_lamp(), kelvins_per_watt: 100.0 }
  (lamp, lumens) = (each(small, small.held_at(60.0, 5.0)), each(0.001, 5000.0))
  lit = solved(Lamp { ..lamp, min_level: 40 }, 4000, lumens).setting
  expect lit.lumens() > 0.0 and lit.levels.all(level => level == 0 or level >= 40)

  off = solved(Lamp { ..lamp, min_level: each(200, 1023) }, 4000, lumens)
  expect off.setting.levels == [0; 5] and off.outcome == :heat_limited
}

// The mix that draws the least has amber here, and a cooler one has red in its place.
test "a mix that's all below min_level is still made cooler, before the lamp is left off" {
  lamp = Lamp { ..example_lamp(), kelvins_per_watt: 100.0, min_level: 16 }.held_at(84.0, 5.0)
  expect solved(lamp, 2800, 5.0).setting.levels == [16, 0, 16, 0, 0]
}

// Here a slightly dimmer mix swaps red for amber, and is just as hot.
test "making room for rounding costs under half a percent of the light" {
  lamp = Lamp { ..example_lamp(), kelvins_per_watt: 12.0 }
  target = Target.of(lamp, white(4336)) else panic("it's a white")
  exact = target.settle(lamp, 5000.0) else panic("it's a white")
  expect solved(lamp, 4336, 5000.0).setting.lumens() > 0.995 * exact.lumens
}

test "the search ends even if a channel's heat explodes with temperature" {
  var description = samples.example()
  (description.channels[0].cool_watts, description.channels[0].hot_watts) = (30.0, 1e12)
  lamp = description.lamp()
  target = Target.of(lamp, white(each(500, 4000))) else return
  rounded = solve(lamp, target, each(1e-30, 1.0, 10_000.0), Tolerances {}) else return
  expect rounded.setting.celsius <= 85.0
}

// Red and a little blue mix this color only above 84.9 °C, which leaves no room to cool the mix.
test "a color that needs all of the lamp's heat is lit, even if rounding overheats it" {
  lamp = Lamp { ..example_lamp(), kelvins_per_watt: 40.0, max_level: each(255, 256, 1000, 1023) }
  color = color_of(lamp, 84.9, [1.0, 0.0, 0.0, 0.0, 0.05])
  target = Target.of(lamp, color) else panic("it's mixed at the limit")
  rounded = solve(lamp, target, 5000.0, Tolerances {}) else panic("it's mixed at the limit")
  expect rounded.outcome == :heat_limited and rounded.setting.celsius > 84.0
  expect (rounded.setting.color() else panic("it's lit")).distance(color) <= Tolerances {}.color
}

type Celsius = Int where -40 <= it <= 85

test "a held lamp gets levels within its allowance, on any driver" (
  kelvin: Kelvin,
  bits: Bits,
  brightness: u8,
  celsius: Celsius,
  foldback: u8,
) {
  kelvins = 1.0 + F64(foldback)
  lamp = Lamp { ..example_lamp(), max_level: (1 << bits) - 1 }.held_at(F64(celsius), kelvins)
  setting = solved(lamp, kelvin, 0.01 + 10.0 * F64(brightness)).setting
  expect setting.output == example_lamp().output(duties_of(lamp, setting.levels), F64(celsius))
  expect setting.output.heat <= 60.0 / 9.0 * min(1.0, F64(85 - celsius) / kelvins)
}

test "in the foldback, the lamp uses nearly all of its allowance and keeps its color" (
  kelvin: Kelvin,
) {
  rounded = solved(held_lamp(82), kelvin, 5000.0)
  expect rounded.outcome == :heat_limited and 3.95 < rounded.setting.output.heat <= 4.0
  expect rounded.error(kelvin) < 0.001
}

test "a held lamp is off at its limit, and wherever it's allowed less than a level's heat" {
  (celsius, foldback) = each((85.0, 5.0), (84.0, 1e4), (84.0, 1e308), (84.999_999_999_999, 1e308))
  rounded = solved(example_lamp().held_at(celsius, foldback), 4000, each(3e-308, 100.0, 1e308))
  expect rounded.setting.levels == [0; 5] and rounded.outcome == :heat_limited
}

fn determinant(a: Light, b: Light, c: Light) -> F64 {
  a.x * (b.y * c.z - b.z * c.y) - a.y * (b.x * c.z - b.z * c.x) + a.z * (b.x * c.y - b.y * c.x)
}

// The duties that give this light if only the `free` channels change, by Cramer's rule. Like a try,
// it lets the temperature catch up four times.
fn plain_mix(lamp: Lamp, wanted: Light, start: [F64; 5], free: [Int]) -> [F64; 5]? {
  var duties = start
  for _ in 0..4 {
    celsius = lamp.hold?.celsius else lamp.steady_celsius(duties) else lamp.max_celsius
    for i in free { duties[i] = 0.0 }
    rest = wanted.plus(lamp.output(duties, celsius).light.times(-1.0))
    [a, b, c] = free.map(i => lamp.channels_at(celsius)[i].light) else panic("three are free")
    for k, volume in [determinant(rest, b, c), determinant(a, rest, c), determinant(a, b, rest)] {
      duties[free[k]] = volume / determinant(a, b, c)
    }

    if not duties.all(duty => 0.0 <= duty <= 1.0) { return none }
  }

  duties
}

// A level's place in the list of those that the driver accepts, and the level at a place.
fn place_of(lamp: Lamp, level: Int) -> Int {
  if level == 0 { 0 } else { level - lamp.min_level + 1 }
}

fn level_at(lamp: Lamp, place: Int) -> Int {
  if place <= 0 { place } else { place + lamp.min_level - 1 }
}

// What a try includes, from NOTES.md: `center`, and each rounding that's lit and cool enough, of
// each mix that holds two channels within a level of it.
fn plain_try(lamp: Lamp, color: Color, lumens: F64, center: Levels) -> Set<Levels> {
  wanted = Light {
    x: 9.0 * color.u,
    y: 4.0 * color.v,
    z: 12.0 - 3.0 * color.u - 20.0 * color.v,
  }.times(lumens / (4.0 * color.v))

  var found = Set.of([center])
  for held in 0..32 {
    free = [0, 1, 2, 3, 4].filter(i => ((held >> i) & 1) == 0)
    [a, b] = [0, 1, 2, 3, 4].filter(i => not free.has(i)) else continue
    for moves in 0..9 {
      var start = center
      start[a] = level_at(lamp, place_of(lamp, center[a]) + moves / 3 - 1)
      start[b] = level_at(lamp, place_of(lamp, center[b]) + moves % 3 - 1)
      if not start.all(level => 0 <= level <= lamp.max_level) { continue }
      duties = plain_mix(lamp, wanted, duties_of(lamp, start), free) else continue
      for ups in 0..32 {
        levels = per_channel(i => {
          exact = duties[i] * F64(lamp.max_level)
          is_up = ((ups >> i) & 1) == 1
          if 0.0 < exact < F64(lamp.min_level) {
            return if is_up { lamp.min_level } else { 0 }
          }

          (if is_up { exact.ceil() } else { exact.floor() }).to_int() else panic("it's a level")
        })

        if levels != [0; 5] and Setting.of(lamp, levels) is not none { found.add(levels) }
      }
    }
  }

  found
}

type CoarseBits = Int where 3 <= it <= 10

// The claims show that the best of a try is taken, but not that a try has all that it should.
test "a try includes every mix that holds two channels within a level" (
  kelvin: Kelvin,
  bits: CoarseBits,
  resistance: u8,
  dimming: u8,
  gap: u8,
) {
  kelvins_per_watt = 1.0 + F64(resistance) / 4.0
  min_level = each(1, 2 + (Int(gap) << bits) / 2048)
  free = Lamp { ..example_lamp(), min_level, max_level: (1 << bits) - 1, kelvins_per_watt }
  lamp = each(free, free.held_at(40.0, 60.0))
  brightest = Target.of(lamp, white(kelvin))?.settle(lamp, 5000.0) else panic("it's a white")
  lumens = brightest.lumens * (1.0 - F64(dimming) / 256.0)
  center = solved(lamp, kelvin, lumens).setting
  tried = settings_around(lamp, white(kelvin), lumens, center).map(setting => setting.levels)
  if lamp.hold is none {
    expect Set.of(tried) == plain_try(lamp, white(kelvin), lumens, center.levels)
    return
  }

  // A held lamp's brightest mix can put a duty at just 1, which floating point may miss either way.
  less = plain_try(lamp, white(kelvin), lumens * (1.0 - 1e-12), center.levels)
  more = plain_try(lamp, white(kelvin), lumens * (1.0 + 1e-12), center.levels)
  expect Set.of(tried).has_all(less.intersection(more)) and less.union(more).has_all(Set.of(tried))
}
