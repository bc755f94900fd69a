// Searches for levels that keep the color, for a row whose color the heat limit would cost it.
import ./color { Color }
import ./cooling { Rounded, may_stay_off }
import ./lamp { Duties, Lamp, channel_count }
import ./mix { balanced }
import ./rounding { roundings }
import ./setting { Levels, Setting, duties_of, is_accepted, off_levels, with_level }
import ./settle { Target }
import ./tolerance { Tolerances, is_in_color }

// The search gives up i² 1024ths of the light on its i-th try.
const dimming_tries = 32

// How often `mix_around` lets the temperature catch up with its mix. That's only rounded and then
// measured, so it needn't settle exactly.
const warming_rounds = 4

// Holds two channels at their levels, and lets the other three make up the color and brightness.
fn mix_around(lamp: Lamp, color: Color, lumens: F64, levels: Levels, held: [Int; 2]) -> Duties? {
  var duties = duties_of(lamp, levels)
  for _ in 0..warming_rounds {
    celsius = lamp.steady_celsius(duties) else lamp.hottest_celsius()
    duties = try balanced(lamp, celsius, color, lumens, duties, held)
  }

  duties
}

// For the driver, 0 and `min_level` are beside each other.
fn levels_beside(lamp: Lamp, level: Int) -> List<Int> {
  [lamp.level_down(level - 1), level, lamp.level_up(level + 1)].filter(other => lamp.accepts(other))
}

// `center`, and other settings with about this color and brightness. A white may need half a level
// of one channel, which no rounding gives. But with a whole level of that channel, a different mix
// of the others can make up the color, for a little more power.
fn settings_around(lamp: Lamp, color: Color, lumens: F64, center: Setting) -> List<Setting> {
  claim every setting in result {
    identical(setting, center) or (setting.is_sound(lamp) and setting.levels != off_levels)
  }

  var found = List<Levels>()
  for a in 0..channel_count {
    invariant every levels in found { is_accepted(lamp, levels) }

    for b in 0..a {
      for level_a in levels_beside(lamp, center.levels[a]) {
        for level_b in levels_beside(lamp, center.levels[b]) {
          levels = with_level(with_level(center.levels, a, level_a), b, level_b)
          duties = mix_around(lamp, color, lumens, levels, [a, b]) else continue
          found += roundings(lamp, duties)
        }
      }
    }
  }

  var settings: List<Setting> = [center]
  for levels in found {
    if levels != off_levels and Setting.of(lamp, levels) is some(setting) { settings.push(setting) }
  }

  settings
}

// One try at keeping the color. Returns none if no setting around this brightness keeps it and
// gives at least `least_lumens`.
fn brightest_in_color(
  lamp: Lamp,
  target: Target,
  lumens: F64,
  least_lumens: F64,
  tolerances: Tolerances,
) -> Setting? {
  claim if result is some(best) {
    best.is_sound(lamp)
      and is_in_color(best, target.color, tolerances)
      and best.lumens() >= least_lumens
      and if best.levels == off_levels { may_stay_off(lamp) }
  }

  // No brighter setting that keeps the color is passed over.
  claim if cooling.solve(lamp, target, lumens, tolerances) is some(dimmer) {
    every rival in settings_around(lamp, target.color, lumens, dimmer.setting) {
      if is_in_color(rival, target.color, tolerances) and rival.lumens() >= least_lumens {
        result is some(best) and best.lumens() >= rival.lumens()
      }
    }
  }

  dimmer = try cooling.solve(lamp, target, lumens, tolerances)
  kept = settings_around(lamp, target.color, lumens, dimmer.setting).filter(
    setting => tolerances.allows_color(setting, target.color) and setting.lumens() >= least_lumens
  )
  kept.max_by(setting => setting.lumens())
}

// Heat costs brightness before color. If levels that the heat limit has changed miss the color,
// this looks for others that don't, down to those of the step before.
pub fn keep_color(
  lamp: Lamp,
  target: Target,
  before: Setting?,
  rounded: Rounded,
  tolerances: Tolerances,
) -> Rounded {
  claim if rounded.setting.is_sound(lamp) and (if before is some(last) { last.is_sound(lamp) }) {
    result.setting.is_sound(lamp)
  }

  claim identical(result, rounded)
    or (if before is some(last) { result.setting.lumens() >= last.lumens() })
  claim if result.setting.levels == off_levels {
    rounded.setting.levels == off_levels
      or (before is some(last) and last.levels == off_levels)
      or may_stay_off(lamp)
  }

  // Only levels that heat has changed and that miss the color are replaced, and only by some that
  // keep it.
  claim identical(result, rounded)
    or (rounded.outcome.is_changed_by_heat()
      and result.outcome == :heat_limited
      and not is_in_color(rounded.setting, target.color, tolerances)
      and is_in_color(result.setting, target.color, tolerances))
  claim if rounded.outcome.is_changed_by_heat()
      and before is some(last)
      and is_in_color(last, target.color, tolerances) {
    is_in_color(result.setting, target.color, tolerances)
  }

  // The first try that keeps the color wins, of those that are brighter than the step before.
  spec least = before?.lumens() else 0.0
  claim if rounded.outcome.is_changed_by_heat()
      and not is_in_color(rounded.setting, target.color, tolerances) {
    every i in 0..32 {
      if (every j in 0..=i { lumens_to_try(rounded, j) > least })
          and (every j in 0..i {
            brightest_in_color(lamp, target, lumens_to_try(rounded, j), least, tolerances) is none
          })
          and brightest_in_color(lamp, target, lumens_to_try(rounded, i), least, tolerances)
            is some(best) {
        identical(result.setting, best)
      }
    }
  }

  if not rounded.outcome.is_changed_by_heat()
      or tolerances.allows_color(rounded.setting, target.color) {
    return rounded
  }

  least_lumens = before?.lumens() else 0.0
  for i in 0..dimming_tries {
    lumens = rounded.setting.lumens() * (1.0 - (F64(i) / F64(dimming_tries)).powi(2))
    if not (lumens > least_lumens) { break }
    if brightest_in_color(lamp, target, lumens, least_lumens, tolerances) is some(setting) {
      return Rounded { setting, outcome: :heat_limited }
    }
  }

  if before is some(last) and tolerances.allows_color(last, target.color) {
    return Rounded { setting: last, outcome: :heat_limited }
  }

  rounded
}

spec fn lumens_to_try(rounded: Rounded, i: Int) -> F64 {
  rounded.setting.lumens() * (1.0 - (F64(i) / 32.0).powi(2))
}
