import ./color { Light }
import ./lamp { per_channel }
import ./samples { Kelvin, example_lamp, white }

fn determinant(a: Light, b: Light, c: Light) -> F64 {
  a.x * (b.y * c.z - b.z * c.y) - a.y * (b.x * c.z - b.z * c.x) + a.z * (b.x * c.y - b.y * c.x)
}

// The duties that give this light if only the `free` channels change, by Cramer's rule. Like a try,
// it lets the temperature catch up four times.
fn plain_mix(lamp: Lamp, wanted: Light, start: [F64; 5], free: [Int]) -> [F64; 5]? {
  var duties = start
  for _ in 0..4 {
    celsius = lamp.hold?.celsius else lamp.steady_celsius(duties) else lamp.max_celsius
    for i in free { duties[i] = 0.0 }
    rest = wanted.plus(lamp.output(duties, celsius).light.times(-1.0))
    [a, b, c] = free.map(i => lamp.channels_at(celsius)[i].light) else panic("three are free")
    for k, volume in [determinant(rest, b, c), determinant(a, rest, c), determinant(a, b, rest)] {
      duties[free[k]] = volume / determinant(a, b, c)
    }

    if not duties.all(duty => 0.0 <= duty <= 1.0) { return none }
  }

  duties
}

// A level's place in the list of those that the driver accepts, and the level at a place.
fn place_of(lamp: Lamp, level: Int) -> Int {
  if level == 0 { 0 } else { level - lamp.min_level + 1 }
}

fn level_at(lamp: Lamp, place: Int) -> Int {
  if place <= 0 { place } else { place + lamp.min_level - 1 }
}

// What a try includes, from NOTES.md: `center`, and each rounding that's lit and cool enough, of
// each mix that holds two channels within a level of it.
fn plain_try(lamp: Lamp, color: Color, lumens: F64, center: Levels) -> Set<Levels> {
  wanted = Light {
    x: 9.0 * color.u,
    y: 4.0 * color.v,
    z: 12.0 - 3.0 * color.u - 20.0 * color.v,
  }.times(lumens / (4.0 * color.v))

  var found = Set.of([center])
  for held in 0..32 {
    free = [0, 1, 2, 3, 4].filter(i => ((held >> i) & 1) == 0)
    [a, b] = [0, 1, 2, 3, 4].filter(i => not free.has(i)) else continue
    for moves in 0..9 {
      var start = center
      start[a] = level_at(lamp, place_of(lamp, center[a]) + moves / 3 - 1)
      start[b] = level_at(lamp, place_of(lamp, center[b]) + moves % 3 - 1)
      if not start.all(level => 0 <= level <= lamp.max_level) { continue }
      duties = plain_mix(lamp, wanted, duties_of(lamp, start), free) else continue
      for ups in 0..32 {
        levels = per_channel(i => {
          exact = duties[i] * F64(lamp.max_level)
          is_up = ((ups >> i) & 1) == 1
          if 0.0 < exact < F64(lamp.min_level) {
            return if is_up { lamp.min_level } else { 0 }
          }

          (if is_up { exact.ceil() } else { exact.floor() }).to_int() else panic("it's a level")
        })

        if levels != [0; 5] and Setting.of(lamp, levels) is not none { found.add(levels) }
      }
    }
  }

  found
}

type CoarseBits = Int where 3 <= it <= 10

// The claims show that the best of a try is taken, but not that a try has all that it should.
test "a try includes every mix that holds two channels within a level" (
  kelvin: Kelvin,
  bits: CoarseBits,
  resistance: u8,
  dimming: u8,
  gap: u8,
) {
  kelvins_per_watt = 1.0 + F64(resistance) / 4.0
  min_level = each(1, 2 + (Int(gap) << bits) / 2048)
  free = Lamp { ..example_lamp(), min_level, max_level: (1 << bits) - 1, kelvins_per_watt }
  lamp = each(free, free.held_at(40.0, 60.0))
  target = Target.of(lamp, white(kelvin)) else panic("it's a white")
  brightest = target.settle(lamp, 5000.0) else panic("it's a white")
  lumens = brightest.lumens * (1.0 - F64(dimming) / 256.0)
  center = cooling.solve(lamp, target, lumens, Tolerances {})?.setting else panic("it's a white")
  tried = settings_around(lamp, white(kelvin), lumens, center).map(setting => setting.levels)
  if lamp.hold is none {
    expect Set.of(tried) == plain_try(lamp, white(kelvin), lumens, center.levels)
    return
  }

  // A held lamp's brightest mix can put a duty at just 1, which floating point may miss either way.
  less = plain_try(lamp, white(kelvin), lumens * (1.0 - 1e-12), center.levels)
  more = plain_try(lamp, white(kelvin), lumens * (1.0 + 1e-12), center.levels)
  expect Set.of(tried).has_all(less.intersection(more)) and less.union(more).has_all(Set.of(tried))
}
