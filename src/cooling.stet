// Finds whole levels for one brightness, and cools a mix whose rounding would overheat the lamp.
import ./lamp { Lamp, channel_count }
import ./mix { lowest_power }
import ./rounding { best_rounding, rounds_to_lowest_level }
import ./setting { Levels, Setting, duties_of, off_levels }
import ./settle { Outcome, Target }
import ./tolerance { Tolerances }

// Each round of cooling cuts the heat as if the mix's top channel lost some levels. Rounding up
// usually adds less than one, so half a level is often enough, and costs little light. That doubles
// each round, so that levels that are far too hot take few rounds, even on a fine driver.
const first_levels_to_drop = 0.5

// Doubling soon asks for more levels than the mix has, which would leave no heat at all. So a round
// keeps at least this share, and the dimmest mixes are tried before the lamp is left off.
const least_share_kept = 0.5

pub data Rounded { setting: Setting, outcome: Outcome }

fn kept_off(lamp: Lamp) -> Rounded {
  off = Setting.of(lamp, off_levels) else panic("a lamp that's off makes no heat")
  Rounded { setting: off, outcome: :heat_limited }
}

// Finds the levels for one brightness. If the best rounding would overheat the lamp, it settles
// again with less heat to spend. Returns none if the color can't be mixed at this brightness.
pub fn solve(lamp: Lamp, target: Target, lumens: F64, tolerances: Tolerances) -> Rounded? {
  claim if result is some(rounded) { rounded.setting.is_sound(lamp) }
  claim (result is none) == (target.settle(lamp, lumens) is none)
  claim if lamp.hold is some(hold) and result is none {
    lowest_power(lamp, hold.celsius, target.color, F64.infinity()) is none
  }

  // The exact mix's best rounding is the answer, unless it's too hot.
  claim if not lamp.is_cut_off()
      and target.settle(lamp, lumens) is some(exact)
      and result is some(rounded) {
    levels = best_rounding(lamp, target.color, exact, tolerances)
    if lamp.steady_celsius(duties_of(lamp, levels)) is not none {
      rounded.setting.levels == levels and rounded.outcome == exact.outcome
    } else {
      rounded.outcome.is_changed_by_heat()
    }
  }

  // The lamp is off only if heat leaves no choice.
  claim if result is some(rounded) and rounded.setting.levels == off_levels {
    rounded.outcome == :heat_limited and may_stay_off(lamp)
  }

  var mix = try target.settle(lamp, lumens)
  if lamp.is_cut_off() { return kept_off(lamp) }

  var outcome = mix.outcome, levels_to_drop = first_levels_to_drop, heat = F64.infinity()
  loop {
    levels = best_rounding(lamp, target.color, mix, tolerances)
    if Setting.of(lamp, levels) is some(setting) { return Rounded { setting, outcome } }

    // This doesn't stop at `min_level`, since a cooler mix may use other channels, or round better.
    if mix.duties.all(duty => duty * F64(lamp.max_level) < 1.0) {
      prove every i in 0..channel_count { levels[i] == 0 or levels[i] == lamp.min_level } by {
        rounds_to_lowest_level(lamp, mix.duties[i], levels[i])
      }

      break
    }

    top_level = (mix.duties.max() else panic("there are channels")) * F64(lamp.max_level)
    share = max(1.0 - levels_to_drop / top_level, least_share_kept)
    heat = min(heat, lamp.output(mix.duties, mix.celsius).heat) * share
    cooler = target.with_heat_up_to(heat).settle(lamp, lumens)

    // A cooler lamp may have the color just out of reach, and then the last mix is the nearest.
    mix = cooler else mix.dimmed(lamp, share)
    outcome = if mix.outcome.is_limited() { :heat_limited } else { :cooled }
    levels_to_drop *= 2.0
  }

  // Even the lowest levels that show the color are too hot, so the lamp stays off.
  kept_off(lamp)
}

pub spec fn may_stay_off(lamp: Lamp) -> Bool {
  lamp.is_cut_off() or overheats_on_lowest_levels(lamp)
}

// The lamp can overheat with each channel off or at `min_level`.
spec fn overheats_on_lowest_levels(lamp: Lamp) -> Bool {
  any levels: Levels {
    (every level in levels { level == 0 or level == lamp.min_level })
      and lamp.steady_celsius(duties_of(lamp, levels)) is none
  }
}
