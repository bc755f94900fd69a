// Solves all the brightness steps of one white, and judges each.
import ./color { Color }
import ./color_search
import ./cooling { Rounded }
import ./lamp { Lamp }
import ./mix { lowest_power }
import ./setting { Levels, Setting, duties_of, off_levels }
import ./settle { Outcome, Target }
import ./tolerance { Tolerances, is_in_color }

// How far the color moves between two steps. The housing warms slowly, so the eye first sees the
// new levels at the old temperature. `instant` is that move, in the worse of the two directions.
pub data Shift { settled: F64, instant: F64 }

// `color_error` is none if the lamp is off. `shift` is from the dimmer step before this one, and is
// none unless both are lit. Only a table by the housing's temperature has a `midway_error`.
pub data Step {
  setting: Setting,
  outcome: Outcome,
  color_error: F64?,
  shift: Shift?,
  midway_error: F64? = none,
}

// There's no step if the color is unreachable.
pub data Row { wanted_lumens: F64, step: Step? }

pub type Flag =
  | unreachable
  | heat_limited
  | drive_limited
  | off_color
  | off_brightness
  | jump
  | drift

// The move at the moment when the levels change from one setting to another. If the lamp went dark
// then, that would be the largest move of all.
fn instant_shift(lamp: Lamp, from: Setting, from_color: Color, to: Setting) -> F64 {
  seen = lamp.output(duties_of(lamp, to.levels), from.celsius).light.color()
  seen?.distance(from_color) else F64.infinity()
}

fn shift_between(lamp: Lamp, a: Setting, b: Setting) -> Shift? {
  (a_color, b_color) = (try a.color(), try b.color())
  Shift {
    settled: a_color.distance(b_color),
    instant: instant_shift(lamp, a, a_color, b)
      .max_ignoring_nan(instant_shift(lamp, b, b_color, a)),
  }
}

// The step's setting is sound, and its error is measured from the color that the levels give.
spec fn Step.is_sound(self, lamp: Lamp, wanted: Color) -> Bool {
  @setting.is_sound(lamp) and identical(@color_error, @setting.color()?.distance(wanted))
}

pub spec fn is_dimmer(a: Step?, b: Step?) -> Bool {
  a is some(first) and b is some(second) and first.setting.lumens() < second.setting.lumens()
}

// Rounding can leave a step dimmer than the one before it, which is then used again.
fn next_step(lamp: Lamp, color: Color, before: Setting?, rounded: Rounded) -> Step {
  claim if rounded.setting.is_sound(lamp)
      and (if before is some(dimmer) { dimmer.is_sound(lamp) }) {
    result.is_sound(lamp, color)
  }

  claim if before is some(dimmer) {
    identical(result.setting, dimmer) or result.setting.lumens() >= dimmer.lumens()
  }

  claim result.is_measured_from(lamp, before)
  claim result.outcome == rounded.outcome and result.midway_error is none
  claim if before is some(dimmer) and not (rounded.setting.lumens() >= dimmer.lumens()) {
    identical(result.setting, dimmer)
  } else {
    identical(result.setting, rounded.setting)
  }

  var setting = rounded.setting, shift: Shift? = none
  if before is some(dimmer) {
    if not (setting.lumens() >= dimmer.lumens()) { setting = dimmer }
    shift = shift_between(lamp, dimmer, setting)
  }

  Step { setting, outcome: rounded.outcome, color_error: setting.color()?.distance(color), shift }
}

// `brightnesses` are in lumens, from the dimmest to the brightest.
pub fn solve(lamp: Lamp, color: Color, brightnesses: [F64], tolerances: Tolerances) -> List<Row> {
  // There's a row for each brightness, in order.
  claim result.size == brightnesses.size
  claim every i, row in result { identical(row.wanted_lumens, brightnesses[i]) }

  // A row is unreachable exactly when no exact mix is found.
  claim every i, row in result {
    (row.step is none) == (Target.of(lamp, color)?.settle(lamp, brightnesses[i]) is none)
  }

  // Neither the brightness nor the allowance puts a color out of a held lamp's reach.
  claim if lamp.hold is some(hold) {
    every row in result {
      (row.step is none) == (lowest_power(lamp, hold.celsius, color, F64.infinity()) is none)
    }
  }

  // The driver accepts a row's levels, they don't overheat the lamp, and its figures are theirs.
  claim every row in result {
    if row.step is some(step) { step.is_sound(lamp, color) }
  }

  // A lamp that can bear its lowest levels is never off, unless it's allowed no heat.
  claim every row in result {
    if row.step?.setting.levels == off_levels { cooling.may_stay_off(lamp) }
  }

  // Asking for more light never gives less.
  claim every later in 0..result.size {
    every earlier in 0..later { not is_dimmer(result[later].step, result[earlier].step) }
  }

  // A row has its mix's rounding, unless it has to keep its color or the light of the row before.
  claim every i, row in result {
    row.is_solved_after(last_setting(result[..i]), lamp, color, tolerances)
  }

  // Heat never takes a white out of its color, whether or not it costs the row any light.
  claim every i, row in result {
    not row.loses_color_to_heat(last_setting(result[..i]), lamp, color, tolerances)
  }

  // A shift is measured from the last row that has levels.
  claim every i, row in result {
    if row.step is some(step) { step.is_measured_from(lamp, last_setting(result[..i])) }
  }

  // Every visible jump is marked, and no other step is.
  claim every i, row in result {
    row.has(:jump, tolerances)
      == is_visible_jump(lamp, last_setting(result[..i]), row.step?.setting, tolerances.jump)
  }

  // One curve has nothing to blend with, so midway errors are left to housing.stet.
  claim every row in result { row.step?.midway_error is none }

  target = Target.of(lamp, color)
  var rows = List<Row>(), before: Setting? = none
  for wanted_lumens in brightnesses {
    invariant if before is some(last) and last.levels == off_levels { cooling.may_stay_off(lamp) }

    invariant identical(before, last_setting(rows))
    invariant if before is some(last) { last.is_sound(lamp) }
    invariant every row in rows {
      if row.step is some(earlier) {
        before is some(last) and not (last.lumens() < earlier.setting.lumens())
      }
    }

    var step: Step? = none
    if target is some(reachable)
        and cooling.solve(lamp, reachable, wanted_lumens, tolerances) is some(rounded) {
      kept = color_search.keep_color(lamp, reachable, before, rounded, tolerances)
      next = next_step(lamp, color, before, kept)
      before = next.setting
      step = next
    }

    rows.push(Row { wanted_lumens, step })
  }

  rows
}

pub fn Shift.largest(self) -> F64 { @settled.max_ignoring_nan(@instant) }

pub fn Row.has(self, flag: Flag, tolerances: Tolerances) -> Bool {
  step = @step else return flag == :unreachable
  match flag {
    :unreachable => false
    :heat_limited => step.outcome == :heat_limited
    :drive_limited => step.outcome == :drive_limited
    :off_color => step.color_error is some(error) and error > tolerances.color
    :off_brightness => {
      // A limit explains only a row that's too dim.
      lumens = step.setting.lumens()
      (not step.outcome.is_limited() or lumens > @wanted_lumens)
        and not tolerances.allows_lumens(lumens, @wanted_lumens)
    }
    :jump => step.shift is some(shift) and shift.largest() > tolerances.jump
    :drift => step.midway_error is some(error) and error > tolerances.color
  }
}

pub fn Row.flags(self, tolerances: Tolerances) -> List<Flag> {
  // The table's status agrees with `has`, which the summary and the claim on jumps go by.
  claim every flag: Flag { result.has(flag) == @has(flag, tolerances) }

  // An unreachable row has that flag alone. Any other has just those that its figures call for.
  claim every flag: Flag {
    result.has(flag)
      == if @step is some(step) {
        step.calls_for(flag, @wanted_lumens, tolerances)
      } else {
        flag == :unreachable
      }
  }

  Flag.all.filter(flag => @has(flag, tolerances))
}

// The setting of the last of these rows that isn't unreachable.
spec fn last_setting(rows: [Row]) -> Setting? {
  last = rows.last() else return none
  if last.step is some(step) { step.setting } else { last_setting(rows[..rows.size - 1]) }
}

// If the row has levels, they're those that the search for its color leaves it with, unless those
// are dimmer than the setting before. `comes_from` says when they differ from the rounded ones.
spec fn Row.is_solved_after(
  self,
  before: Setting?,
  lamp: Lamp,
  color: Color,
  tolerances: Tolerances,
) -> Bool {
  step = @step else return true
  target = Target.of(lamp, color) else return false
  rounded = cooling.solve(lamp, target, @wanted_lumens, tolerances) else return false
  kept = color_search.keep_color(lamp, target, before, rounded, tolerances).setting
  is_too_dim = before is some(last) and not (kept.lumens() >= last.lumens())
  (identical(step.setting, kept) or is_too_dim)
    and step.comes_from(rounded, before, color, tolerances)
}

// The setting before has the color, heat has changed this row, and it misses the color.
spec fn Row.loses_color_to_heat(
  self,
  before: Setting?,
  lamp: Lamp,
  color: Color,
  tolerances: Tolerances,
) -> Bool {
  before is some(last)
    and is_in_color(last, color, tolerances)
    and Target.of(lamp, color) is some(target)
    and cooling.solve(lamp, target, @wanted_lumens, tolerances) is some(rounded)
    and rounded.outcome.is_changed_by_heat()
    and @step is some(step)
    and not is_in_color(step.setting, color, tolerances)
}

// The step has the rounded levels, unless they're dimmer than the setting before, which it then
// repeats, or heat has changed them and they miss the color. Heat is then its limit.
spec fn Step.comes_from(
  self,
  rounded: Rounded,
  before: Setting?,
  color: Color,
  tolerances: Tolerances,
) -> Bool {
  is_repeat = before is some(last)
    and identical(@setting, last)
    and not (rounded.setting.lumens() >= last.lumens())
  (@outcome == rounded.outcome and (identical(@setting, rounded.setting) or is_repeat))
    or (@outcome == :heat_limited
      and rounded.outcome.is_changed_by_heat()
      and not is_in_color(rounded.setting, color, tolerances)
      and is_in_color(@setting, color, tolerances))
}

// README.md's table of statuses. A row that's too bright is flagged whatever its outcome.
spec fn Step.calls_for(self, flag: Flag, wanted_lumens: F64, tolerances: Tolerances) -> Bool {
  lumens = @setting.lumens()
  misses_lumens = not ((lumens - wanted_lumens).abs() <= tolerances.brightness * wanted_lumens)
  match flag {
    :unreachable => false
    :heat_limited => @outcome is :heat_limited
    :drive_limited => @outcome is :drive_limited
    :off_color => @color_error is some(error) and error > tolerances.color
    :off_brightness =>
      misses_lumens and (lumens > wanted_lumens or (@outcome is :unchanged | :cooled))
    :jump => @shift is some(shift) and shift.largest() > tolerances.jump
    :drift => @midway_error is some(error) and error > tolerances.color
  }
}

// How far from `color` these levels are while the housing is at this temperature.
pub spec fn distance_at(lamp: Lamp, levels: Levels, celsius: F64, color: Color) -> F64 {
  match lamp.output(duties_of(lamp, levels), celsius).light.color() {
    some(seen) => seen.distance(color)
    none => F64.infinity()
  }
}

// The step has a shift exactly when it and the setting before it are lit, and it's between those
// two.
spec fn Step.is_measured_from(self, lamp: Lamp, before: Setting?) -> Bool {
  if before is some(dimmer) and dimmer.color() is some(from) and @setting.color() is some(to) {
    going_up = distance_at(lamp, @setting.levels, dimmer.celsius, from)
    going_down = distance_at(lamp, dimmer.levels, @setting.celsius, to)
    @shift is some(shift)
      and identical(shift.settled, from.distance(to))
      and identical(shift.instant, going_up.max_ignoring_nan(going_down))
  } else {
    @shift is none
  }
}

// Someone who dims the lamp between the two settings sees its color move by more than `limit`: once
// it has settled, at the moment of the step up, or at the moment of the step down.
spec fn is_visible_jump(lamp: Lamp, before: Setting?, after: Setting?, limit: F64) -> Bool {
  before is some(a)
    and a.color() is some(from)
    and after is some(b)
    and b.color() is some(to)
    and (from.distance(to) > limit
      or distance_at(lamp, b.levels, a.celsius, from) > limit
      or distance_at(lamp, a.levels, b.celsius, to) > limit)
}
