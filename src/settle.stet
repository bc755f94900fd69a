// Lets a mix and the temperature that it causes settle on each other.
import ./color { Color }
import ./lamp { Duties, Lamp, channel_count, per_channel }
import ./mix { lowest_power, noise }

// After some rounds of plain repetition, the search takes ever longer strides, and then halves its
// range, which ends even if the mix keeps flipping. Halving at once could pass over the temperature
// that the repetition is heading for, and find a hotter one. Sixty halvings use up an F64's
// precision.
const plain_rounds = 30
const striding_rounds = 30
const halving_rounds = 60

// The search for the brightest temperature tries this many parts of its range, and then zooms in.
const search_parts = 8
const search_zooms = 16

// What keeps a setting from being as bright as was asked.
pub type Limit = heat | drive

// An exact mix, at the temperature that it keeps the lamp at.
pub data Mix { duties: Duties, celsius: F64, lumens: F64, limit: Limit? }

// A color that the lamp can mix. `ceiling_celsius` is where it's brightest. That's below the lamp's
// limit if more heat would cost more light than the power adds, or put the color out of reach.
// A dimmer mix may run hotter, up to `max_celsius`.
pub type Target { pub readonly color: Color, ceiling_celsius: F64, max_celsius: F64 }

// The best mix for a temperature that was guessed, and the temperature that its heat leads to.
type Trial { celsius: F64, duties: Duties, leads_to: F64 }

// The search ended at a temperature where the color can't be mixed.
type OutOfReach { celsius: F64 }

// A share of every channel. This isn't settled again, so its color drifts as the lamp cools.
pub fn Mix.dimmed(self, lamp: Lamp, share: F64) -> Mix {
  duties = per_channel(i => @duties[i] * share)
  celsius = lamp.steady_celsius(duties) else @celsius
  Mix { duties, celsius, lumens: lamp.output(duties, celsius).light.lumens(), limit: :heat }
}

fn heat_budget(lamp: Lamp, celsius: F64) -> F64 {
  (celsius - lamp.ambient_celsius) / lamp.kelvins_per_watt
}

// The most light of this color at this temperature, from a mix that makes the lamp no hotter.
fn most_lumens(lamp: Lamp, color: Color, celsius: F64) -> F64 {
  duties =
    lowest_power(lamp, celsius, color, F64.infinity(), heat_budget(lamp, celsius)) else return 0.0
  lamp.output(duties, celsius).light.lumens()
}

// Returns none if the channels can't mix the color at any temperature that's tried.
pub fn Target.of(lamp: Lamp, color: Color) -> Target? {
  claim if result is some(target) { identical(target.color, color) }

  Target.up_to(lamp, color, lamp.max_celsius)
}

fn Target.up_to(lamp: Lamp, color: Color, max_celsius: F64) -> Target? {
  var low = lamp.ambient_celsius, high = max_celsius
  var best_celsius = low, best_lumens = 0.0
  for _ in 0..search_zooms {
    step = (high - low) / F64(search_parts)
    for i in 0..=search_parts {
      celsius = min(low + step * F64(i), high)
      lumens = most_lumens(lamp, color, celsius)
      if lumens > best_lumens { (best_celsius, best_lumens) = (celsius, lumens) }
    }

    (low, high) = (max(low, best_celsius - step), min(high, best_celsius + step))
  }

  if best_lumens > 0.0 {
    Target { color, ceiling_celsius: best_celsius, max_celsius }
  } else {
    none
  }
}

pub fn Target.kept_below(self, celsius: F64) -> Target {
  Target {
    ..self,
    ceiling_celsius: min(celsius, @ceiling_celsius),
    max_celsius: min(celsius, @max_celsius),
  }
}

fn Target.try_at(self, lamp: Lamp, lumens: F64, celsius: F64) -> Trial? {
  duties = try lowest_power(lamp, celsius, @color, lumens, heat_budget(lamp, @ceiling_celsius))

  // The budget keeps the heat under the ceiling, apart from floating-point rounding.
  leads_to = min(lamp.warmed_by(lamp.output(duties, celsius).heat), @ceiling_celsius)
  Trial { celsius, duties, leads_to }
}

fn Trial.drift(self) -> F64 { @leads_to - @celsius }

fn Trial.is_steady(self, lamp: Lamp) -> Bool {
  @drift().abs() <= noise * (lamp.max_celsius - lamp.ambient_celsius)
}

fn Trial.has_mix_of(self, other: Trial) -> Bool {
  every i in 0..channel_count { @duties[i].is_near(other.duties[i], noise * @duties.sum()) }
}

// At a temperature where two mixes draw the same power, one may warm the lamp and the other cool
// it. Any blend of them has the same color and power, and one blend holds the temperature still.
fn Trial.blend(self, cooling: Trial) -> Trial {
  share = @drift() / (@drift() - cooling.drift())
  duties = per_channel(i => @duties[i] + share * (cooling.duties[i] - @duties[i]))
  Trial { celsius: @celsius, duties, leads_to: @celsius }
}

fn Trial.mix(self, lamp: Lamp, wanted_lumens: F64) -> Mix {
  lumens = lamp.output(@duties, @celsius).light.lumens()
  has_headroom = lamp.max_celsius - @celsius > 1e-6 * (lamp.max_celsius - lamp.ambient_celsius)
  is_at_full_drive = @duties.any(duty => duty > 1.0 - 1e-6)
  limit: Limit? = if lumens >= wanted_lumens * (1.0 - 1e-6) {
    none
  } else if is_at_full_drive and has_headroom {
    :drive
  } else {
    :heat
  }

  Mix { duties: @duties, celsius: @celsius, lumens, limit }
}

fn Target.search(self, lamp: Lamp, lumens: F64) -> Mix {
  // If even the brightest mix falls short, it's the answer. A cold start might settle on a dimmer
  // one.
  hottest = @try_at(lamp, lumens, @ceiling_celsius)
    else fail OutOfReach { celsius: @ceiling_celsius }
  brightest = hottest.mix(lamp, lumens)
  if hottest.is_steady(lamp) and brightest.limit is not none { return brightest }

  // If a cold start falls short, a hot one may settle on more light.
  found = @repeat(lamp, lumens, hottest, lamp.ambient_celsius)
  if found.limit is not none and brightest.lumens > found.lumens * (1.0 + 1e-6) {
    from_hot = @repeat(lamp, lumens, hottest, hottest.leads_to) catch _ { return found }
    return if from_hot.lumens > found.lumens * (1.0 + 1e-6) { from_hot } else { found }
  }

  // If only the ceiling holds the mix back, a hotter one may give the same light for less power.
  is_held_back =
    found.celsius >= @ceiling_celsius - 1e-6 * (lamp.max_celsius - lamp.ambient_celsius)
  if not (is_held_back and @ceiling_celsius < @max_celsius) { return found }
  @past_ceiling(lamp, lumens) else found
}

// Returns none unless a mix that may pass the ceiling settles on all the light that's asked for.
fn Target.past_ceiling(self, lamp: Lamp, lumens: F64) -> Mix? {
  raised = Target { ..self, ceiling_celsius: @max_celsius }
  hottest = try raised.try_at(lamp, lumens, @max_celsius)
  found = raised.repeat(lamp, lumens, hottest, lamp.ambient_celsius) catch _ { return none }
  if found.limit is none { found } else { none }
}

// Finds the lowest-power mix, recomputes the temperature, and repeats until neither changes.
// `hottest` is the trial at the ceiling.
fn Target.repeat(self, lamp: Lamp, lumens: F64, hottest: Trial, start_celsius: F64) -> Mix {
  // The answer's temperature is always between `low` and that of `cooling`.
  var cooling = hottest
  var low = lamp.ambient_celsius, warming: Trial? = none
  var previous = cooling, celsius = start_celsius
  for round in 0..plain_rounds + striding_rounds + halving_rounds {
    var next: F64? = none
    if @try_at(lamp, lumens, celsius) is some(trial) {
      if trial.is_steady(lamp) and trial.has_mix_of(previous) { return trial.mix(lamp, lumens) }
      if trial.drift() > 0.0 { (low, warming) = (celsius, trial) } else { cooling = trial }
      if round < plain_rounds {
        if low <= trial.leads_to <= cooling.celsius { next = trial.leads_to }
      } else {
        stride = trial.drift() * 2.0.powi(round - plain_rounds)
        if stride.abs() < (cooling.celsius - low) / 2.0 { next = celsius + stride }
      }

      previous = trial
    } else {
      // The color can be mixed at the ceiling, so look above this temperature.
      (low, warming) = (celsius, none)
    }

    celsius = next else (low + cooling.celsius) / 2.0
  }

  (warming else fail OutOfReach { celsius: low }).blend(cooling).mix(lamp, lumens)
}

// Returns none if only a warm lamp can mix the color, and this brightness leaves it too cold.
pub fn Target.settle(self, lamp: Lamp, lumens: F64) -> Mix? {
  @search(lamp, lumens) catch gap {
    // A color at the gamut's edge can be out of reach in a band of temperatures. Dim it to below.
    cooler = try Target.up_to(lamp, @color, gap.celsius)
    cooler.search(lamp, lumens) catch _ { return none }
  }
}
