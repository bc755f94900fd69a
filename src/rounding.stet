// Turns an exact mix into whole-number drive levels.
import ./color { Color, Light }
import ./lamp { Duties, Lamp, channel_count, per_channel }
import ./setting { Levels, Setting, duties_of, is_accepted, off_levels, with_level }
import ./settle { Mix }
import ./tolerance { Tolerances }

// The duty's exact level, rounded down and up to levels that the driver accepts.
fn levels_around(lamp: Lamp, duty: F64) -> (Int, Int) {
  claim lamp.accepts(result.0) and lamp.accepts(result.1)
  claim every level: Int {
    is_rounded(lamp, duty, level) == (level == result.0 or level == result.1)
  }

  exact = duty * F64(lamp.max_level)
  if 0.0 < exact < F64(lamp.min_level) { return (0, lamp.min_level) }
  down = exact.floor().to_int(0, lamp.max_level) else panic("a duty is from 0 to 1")
  up = exact.ceil().to_int(0, lamp.max_level) else panic("a duty is from 0 to 1")
  proof floor_keeps_order(exact, down, lamp.min_level)
  (down, up)
}

// Every way to round each channel up or down.
pub fn roundings(lamp: Lamp, duties: Duties) -> List<Levels> {
  claim every levels: Levels { result.has(levels) == is_rounding(lamp, duties, levels) }
  claim every levels in result { is_accepted(lamp, levels) }

  var found: List<Levels> = [off_levels]
  for channel, duty in duties {
    invariant every levels in found { is_accepted(lamp, levels) }
    invariant every levels: Levels {
      found.has(levels) == every i in 0..channel_count {
        if i < channel { is_rounded(lamp, duties[i], levels[i]) } else { levels[i] == 0 }
      }
    }

    (down, up) = levels_around(lamp, duty)
    lowered = found.map(levels => with_level(levels, channel, down))
    raised = if up == down { [] } else { found.map(levels => with_level(levels, channel, up)) }
    prove every levels: Levels {
      lowered.has(levels) == (levels[channel] == down and found.has(with_level(levels, channel, 0)))
    }

    prove every levels: Levels {
      raised.has(levels)
        == (up != down and levels[channel] == up and found.has(with_level(levels, channel, 0)))
    }

    found = lowered + raised
  }

  found
}

// The lowest rank is the best.
fn rank(lamp: Lamp, color: Color, mix: Mix, tolerances: Tolerances, levels: Levels) -> (Bool, F64) {
  claim result.0 == not is_within(lamp, color, mix, tolerances, levels)
  claim identical(result.1, color_error(lamp, levels, color))

  duties = duties_of(lamp, levels)
  light = lamp.output(duties, lamp.steady_celsius(duties) else lamp.hottest_celsius()).light
  error = light.color()?.distance(color) else F64.infinity()
  is_good = error <= tolerances.color and tolerances.allows_lumens(light.lumens(), mix.lumens)
  (not is_good, error)
}

// Picks the rounding with the least color error, from those within both tolerances if there are
// any. Overheating doesn't count against one, so that heat can never be the reason for a worse
// color.
pub fn best_rounding(lamp: Lamp, color: Color, mix: Mix, tolerances: Tolerances) -> Levels {
  claim is_rounding(lamp, mix.duties, result) and result != off_levels
  claim is_accepted(lamp, result)
  claim every rival: Levels {
    if is_rounding(lamp, mix.duties, rival) and rival != off_levels {
      not is_better(lamp, color, mix, tolerances, rival, result)
    }
  }

  candidates = roundings(lamp, mix.duties).filter(levels => levels != off_levels)
  candidates.min_by(levels => rank(lamp, color, mix, tolerances, levels))
    else panic("a mix lights some channel")
}

// The level is the duty's exact level, rounded down or up.
pub spec fn is_rounded(lamp: Lamp, duty: F64, level: Int) -> Bool {
  exact = duty * F64(lamp.max_level)
  if 0.0 < exact < F64(lamp.min_level) { return level == 0 or level == lamp.min_level }
  exact.floor().to_int(0, lamp.max_level) == level
    or exact.ceil().to_int(0, lamp.max_level) == level
}

spec fn is_rounding(lamp: Lamp, duties: Duties, levels: Levels) -> Bool {
  every i in 0..channel_count { is_rounded(lamp, duties[i], levels[i]) }
}

// Levels that would overheat the lamp are judged at its limit, unless its housing is held.
spec fn warm_light(lamp: Lamp, levels: Levels) -> Light {
  if lamp.hold is some(hold) {
    return lamp.output(duties_of(lamp, levels), hold.celsius).light
  }

  match lamp.steady_celsius(duties_of(lamp, levels)) {
    some(celsius) => lamp.output(duties_of(lamp, levels), celsius).light
    none => lamp.output(duties_of(lamp, levels), lamp.max_celsius).light
  }
}

spec fn color_error(lamp: Lamp, levels: Levels, wanted: Color) -> F64 {
  if warm_light(lamp, levels).color() is some(color) {
    color.distance(wanted)
  } else {
    F64.infinity()
  }
}

spec fn is_within(
  lamp: Lamp,
  color: Color,
  mix: Mix,
  tolerances: Tolerances,
  levels: Levels,
) -> Bool {
  color_error(lamp, levels, color) <= tolerances.color
    and (warm_light(lamp, levels).y - mix.lumens).abs() <= tolerances.brightness * mix.lumens
}

// Levels within both tolerances beat any that aren't, and otherwise the smaller color error wins.
spec fn is_better(
  lamp: Lamp,
  color: Color,
  mix: Mix,
  tolerances: Tolerances,
  a: Levels,
  b: Levels,
) -> Bool {
  a_is_within = is_within(lamp, color, mix, tolerances, a)
  if a_is_within != is_within(lamp, color, mix, tolerances, b) { return a_is_within }
  color_error(lamp, a, color) < color_error(lamp, b, color)
}

proof fn floor_keeps_order(exact: F64, floor: Int, level: Int) {
  require exact.floor().to_int() == floor, 1 <= level <= 4_294_967_295
  claim (exact < F64(level)) == (floor < level)
}

pub proof fn rounds_to_lowest_level(lamp: Lamp, duty: F64, level: Int) {
  require is_rounded(lamp, duty, level), duty * F64(lamp.max_level) < 1.0
  claim level == 0 or level == lamp.min_level
}
