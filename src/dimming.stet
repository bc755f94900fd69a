// Solves all the brightness steps of one white, and judges each.
import ./color { Color }
import ./color_search
import ./cooling { Rounded }
import ./lamp { Lamp }
import ./mix { lowest_power }
import ./setting { Levels, Setting, duties_of, off_levels }
import ./settle { Outcome, Target }
import ./tolerance { Tolerances, is_in_color }

// How far the color moves between two steps. The housing warms slowly, so the eye first sees the
// new levels at the old temperature. `instant` is that move, in the worse of the two directions.
pub data Shift { settled: F64, instant: F64 }

// `color_error` is none if the lamp is off. `shift` is from the dimmer step before this one, and is
// none unless both are lit. Only a table by the housing's temperature has a `midway_error`.
pub data Step {
  setting: Setting,
  outcome: Outcome,
  color_error: F64?,
  shift: Shift?,
  midway_error: F64? = none,
}

// There's no step if the color is unreachable.
pub data Row { wanted_lumens: F64, step: Step? }

pub type Flag =
  | unreachable
  | heat_limited
  | drive_limited
  | off_color
  | off_brightness
  | jump
  | drift

// The move at the moment when the levels change from one setting to another. If the lamp went dark
// then, that would be the largest move of all.
fn instant_shift(lamp: Lamp, from: Setting, from_color: Color, to: Setting) -> F64 {
  seen = lamp.output(duties_of(lamp, to.levels), from.celsius).light.color()
  seen?.distance(from_color) else F64.infinity()
}

fn shift_between(lamp: Lamp, a: Setting, b: Setting) -> Shift? {
  (a_color, b_color) = (try a.color(), try b.color())
  Shift {
    settled: a_color.distance(b_color),
    instant: instant_shift(lamp, a, a_color, b)
      .max_ignoring_nan(instant_shift(lamp, b, b_color, a)),
  }
}

// The step's setting is sound, and its error is measured from the color that the levels give.
spec fn Step.is_sound(self, lamp: Lamp, wanted: Color) -> Bool {
  @setting.is_sound(lamp) and identical(@color_error, @setting.color()?.distance(wanted))
}

pub spec fn is_dimmer(a: Step?, b: Step?) -> Bool {
  a is some(first) and b is some(second) and first.setting.lumens() < second.setting.lumens()
}

// Rounding can leave a step dimmer than the one before it, which is then used again.
fn next_step(lamp: Lamp, color: Color, before: Setting?, rounded: Rounded) -> Step {
  claim if rounded.setting.is_sound(lamp)
      and (if before is some(dimmer) { dimmer.is_sound(lamp) }) {
    result.is_sound(lamp, color)
  }

  claim if before is some(dimmer) {
    identical(result.setting, dimmer) or result.setting.lumens() >= dimmer.lumens()
  }

  claim result.is_measured_from(lamp, before)
  claim result.outcome == rounded.outcome and result.midway_error is none
  claim if before is some(dimmer) and not (rounded.setting.lumens() >= dimmer.lumens()) {
    identical(result.setting, dimmer)
  } else {
    identical(result.setting, rounded.setting)
  }

  var setting = rounded.setting, shift: Shift? = none
  if before is some(dimmer) {
    if not (setting.lumens() >= dimmer.lumens()) { setting = dimmer }
    shift = shift_between(lamp, dimmer, setting)
  }

  Step { setting, outcome: rounded.outcome, color_error: setting.color()?.distance(color), shift }
}

// `brightnesses` are in lumens, from the dimmest to the brightest.
pub fn solve(lamp: Lamp, color: Color, brightnesses: [F64], tolerances: Tolerances) -> List<Row> {
  claim result.size == brightnesses.size
  claim every row in result {
    if row.step is some(step) { step.is_sound(lamp, color) }
  }

  // Asking for more light never gives less.
  claim every later in 0..result.size {
    every earlier in 0..later { not is_dimmer(result[later].step, result[earlier].step) }
  }

  // A row is unreachable only if the search finds no mix. Otherwise it has that mix's rounding.
  claim every i, row in result { identical(row.wanted_lumens, brightnesses[i]) }
  claim if Target.of(lamp, color) is some(reachable) {
    every i, row in result {
      (row.step is none) == (reachable.settle(lamp, brightnesses[i]) is none)
        and if row.step is some(step) {
          cooling.solve(lamp, reachable, brightnesses[i], tolerances) is some(rounded)
            and step.comes_from(rounded, last_setting(result[..i]), color, tolerances)
        }
    }
  } else {
    every row in result { row.step is none }
  }

  // Heat never takes a white out of its color, whether or not it costs the row any light.
  claim if Target.of(lamp, color) is some(reachable) {
    every i, row in result {
      if row.step is some(step)
          and cooling.solve(lamp, reachable, brightnesses[i], tolerances) is some(rounded)
          and rounded.outcome.is_changed_by_heat()
          and last_setting(result[..i]) is some(last) {
        if is_in_color(last, color, tolerances) { is_in_color(step.setting, color, tolerances) }
      }
    }
  }

  claim every i, row in result {
    if row.step is some(step)
        and step.outcome == :heat_limited
        and last_setting(result[..i]) is some(last) {
      if is_in_color(last, color, tolerances) { is_in_color(step.setting, color, tolerances) }
    }
  }

  // A row has the levels that keep_color chose, unless they're dimmer than the row before.
  claim if Target.of(lamp, color) is some(reachable) {
    every i, row in result {
      if row.step is some(step)
          and cooling.solve(lamp, reachable, brightnesses[i], tolerances) is some(rounded) {
        earlier = last_setting(result[..i])
        kept = color_search.keep_color(lamp, reachable, earlier, rounded, tolerances).setting
        identical(step.setting, kept)
          or (earlier is some(last) and not (kept.lumens() >= last.lumens()))
      }
    }
  }

  // A lamp that can bear its lowest levels is never off, unless it's allowed no heat.
  claim every row in result {
    if row.step is some(step) and step.setting.levels == off_levels { cooling.may_stay_off(lamp) }
  }

  claim every i, row in result {
    if row.step is some(step) { step.is_measured_from(lamp, last_setting(result[..i])) }
  }

  // Every visible jump is marked, and no other step is.
  claim every i, row in result {
    row.has(:jump, tolerances)
      == is_visible_jump(lamp, last_setting(result[..i]), row.step?.setting, tolerances.jump)
  }

  claim every row in result { row.step?.midway_error is none }

  // Neither the brightness nor the allowance puts a color out of a held lamp's reach.
  claim if lamp.hold is some(hold) {
    every row in result {
      (row.step is none) == (lowest_power(lamp, hold.celsius, color, F64.infinity()) is none)
    }
  }

  target = Target.of(lamp, color)
  var rows = List<Row>(), before: Setting? = none
  for wanted_lumens in brightnesses {
    invariant if before is some(last) and last.levels == off_levels { cooling.may_stay_off(lamp) }

    invariant identical(before, last_setting(rows))
    invariant if before is some(last) { last.is_sound(lamp) }
    invariant every row in rows {
      if row.step is some(earlier) {
        before is some(last) and not (last.lumens() < earlier.setting.lumens())
      }
    }

    var step: Step? = none
    if target is some(reachable)
        and cooling.solve(lamp, reachable, wanted_lumens, tolerances) is some(rounded) {
      kept = color_search.keep_color(lamp, reachable, before, rounded, tolerances)
      next = next_step(lamp, color, before, kept)
      before = next.setting
      step = next
    }

    rows.push(Row { wanted_lumens, step })
  }

  rows
}

pub fn Shift.largest(self) -> F64 { @settled.max_ignoring_nan(@instant) }

pub fn Row.has(self, flag: Flag, tolerances: Tolerances) -> Bool {
  step = @step else return flag == :unreachable
  match flag {
    :unreachable => false
    :heat_limited => step.outcome == :heat_limited
    :drive_limited => step.outcome == :drive_limited
    :off_color => step.color_error is some(error) and error > tolerances.color
    :off_brightness => {
      // A limit explains only a row that's too dim.
      lumens = step.setting.lumens()
      (not step.outcome.is_limited() or lumens > @wanted_lumens)
        and not tolerances.allows_lumens(lumens, @wanted_lumens)
    }
    :jump => step.shift is some(shift) and shift.largest() > tolerances.jump
    :drift => step.midway_error is some(error) and error > tolerances.color
  }
}

pub fn Row.flags(self, tolerances: Tolerances) -> List<Flag> {
  claim result.has(:unreachable) == (@step is none)
  claim if @step is none {
    every flag in result { flag == :unreachable }
  }

  claim every flag: Flag { result.has(flag) == @has(flag, tolerances) }

  // Each of a lit row's flags is there exactly when its figures call for it.
  claim if @step is some(step) {
    result.has(:heat_limited) == (step.outcome is :heat_limited)
      and result.has(:drive_limited) == (step.outcome is :drive_limited)
      and result.has(:off_color) == (step.color_error is some(error) and error > tolerances.color)
      and result.has(:off_brightness)
        == (((step.outcome is :unchanged | :cooled) or step.setting.lumens() > @wanted_lumens)
          and not ((step.setting.lumens() - @wanted_lumens).abs()
            <= tolerances.brightness * @wanted_lumens))
      and result.has(:drift) == (step.midway_error is some(error) and error > tolerances.color)
  }

  // A row that's too bright is always flagged, whatever else is true of it.
  claim if @step is some(step)
      and step.setting.lumens() > @wanted_lumens
      and step.setting.lumens() - @wanted_lumens > tolerances.brightness * @wanted_lumens {
    result.has(:off_brightness)
  }

  // A row with no flags hides no limit, no color error and no jump.
  claim if result.is_empty() and @step is some(step) {
    (step.outcome is :unchanged | :cooled)
      and not (step.color_error is some(error) and error > tolerances.color)
      and not (step.shift is some(shift) and shift.largest() > tolerances.jump)
  }

  Flag.all.filter(flag => @has(flag, tolerances))
}

// The setting of the last of these rows that isn't unreachable.
spec fn last_setting(rows: [Row]) -> Setting? {
  last = rows.last() else return none
  if last.step is some(step) { step.setting } else { last_setting(rows[..rows.size - 1]) }
}

// The step has the rounded levels, unless they're dimmer than the setting before, which it then
// repeats, or heat has changed them and they miss the color. Heat is then its limit.
spec fn Step.comes_from(
  self,
  rounded: Rounded,
  before: Setting?,
  color: Color,
  tolerances: Tolerances,
) -> Bool {
  is_repeat = before is some(last)
    and identical(@setting, last)
    and not (rounded.setting.lumens() >= last.lumens())
  (@outcome == rounded.outcome and (identical(@setting, rounded.setting) or is_repeat))
    or (@outcome == :heat_limited
      and rounded.outcome.is_changed_by_heat()
      and not is_in_color(rounded.setting, color, tolerances)
      and is_in_color(@setting, color, tolerances))
}

// How far from `color` these levels are while the housing is at this temperature.
pub spec fn distance_at(lamp: Lamp, levels: Levels, celsius: F64, color: Color) -> F64 {
  match lamp.output(duties_of(lamp, levels), celsius).light.color() {
    some(seen) => seen.distance(color)
    none => F64.infinity()
  }
}

// The step has a shift exactly when it and the setting before it are lit, and it's between those
// two.
spec fn Step.is_measured_from(self, lamp: Lamp, before: Setting?) -> Bool {
  if before is some(dimmer) and dimmer.color() is some(from) and @setting.color() is some(to) {
    going_up = distance_at(lamp, @setting.levels, dimmer.celsius, from)
    going_down = distance_at(lamp, dimmer.levels, @setting.celsius, to)
    @shift is some(shift)
      and identical(shift.settled, from.distance(to))
      and identical(shift.instant, going_up.max_ignoring_nan(going_down))
  } else {
    @shift is none
  }
}

// Someone who dims the lamp between the two settings sees its color move by more than `limit`: once
// it has settled, at the moment of the step up, or at the moment of the step down.
spec fn is_visible_jump(lamp: Lamp, before: Setting?, after: Setting?, limit: F64) -> Bool {
  before is some(a)
    and a.color() is some(from)
    and after is some(b)
    and b.color() is some(to)
    and (from.distance(to) > limit
      or distance_at(lamp, b.levels, a.celsius, from) > limit
      or distance_at(lamp, a.levels, b.celsius, to) > limit)
}
