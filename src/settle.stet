// Lets a mix and the temperature that it causes settle on each other.
//
// That's usually done by repetition, as the spec says. But the repetition may overheat the lamp,
// fall short, lose the color, or flip between two mixes for ever. Then every temperature is
// searched for the best mix that holds the lamp there.
//
// If the housing is held at one temperature, there's nothing to settle.
import ./color { Color }
import ./lamp { Duties, Lamp, Output, channel_count, per_channel }
import ./mix { lowest_power, noise }

const max_rounds = 1000

// The search tries this many parts of the range of heat, and then closes in on the best places,
// until it's well within `noise`.
const search_parts = 1024
const halvings = 32

// The repetition and the search only close in on a bound, to within a few times `noise`. So a mix
// that's within this much wider share of one counts as being at it. That's far too little to see.
const bound_margin = 1e-6

// What the lamp's limits did to a mix, or to the levels that come from it.
pub type Outcome =
  | unchanged
  | cooled         // Heat changed the mix or its levels, but the row isn't flagged for it.
  | heat_limited   // Heat dimmed it, or made it take other levels to keep its color.
  | drive_limited  // It falls short with a channel at full drive, and more heat wouldn't help.

pub fn Outcome.is_limited(self) -> Bool { self is :heat_limited | :drive_limited }

pub fn Outcome.is_changed_by_heat(self) -> Bool { self is :cooled | :heat_limited }

// An exact mix, at the temperature that it keeps the lamp at.
pub data Mix { duties: Duties, celsius: F64, lumens: F64, outcome: Outcome }

type Repetition = settled(Mix) | overheated | unsettled

// The best mix that makes just `heat` watts, at the temperature that this brings the lamp to. It's
// dark if there's none.
type Trial { heat: F64, duties: Duties = [0.0; channel_count], lumens: F64 = 0.0, watts: F64 = 0.0 }

// A color that the lamp can mix, with no more than `max_heat` watts of heat. `survey` has its
// brightest mixes, from the coolest to the hottest, and is empty if the housing is held.
pub type Target { pub readonly color: Color, max_heat: F64, survey: Frozen<List<Trial>> }

// A share of every channel. This isn't settled again, so its color drifts if the lamp cools.
pub fn Mix.dimmed(self, lamp: Lamp, share: F64) -> Mix {
  duties = per_channel(i => @duties[i] * share)
  celsius = lamp.steady_celsius(duties) else @celsius
  Mix {
    duties,
    celsius,
    lumens: lamp.output(duties, celsius).light.lumens(),
    outcome: :heat_limited,
  }
}

// The most heat that the housing can shed, or that the channels can make if that's less.
fn most_heat(lamp: Lamp) -> F64 {
  (cold, hot) = (lamp.channels_at(lamp.ambient_celsius), lamp.channels_at(lamp.max_celsius))
  made = per_channel(i => max(cold[i].heat, hot[i].heat)).sum()
  min(made, (lamp.max_celsius - lamp.ambient_celsius) / lamp.kelvins_per_watt)
}

// `heat` is within `most_heat`, so only floating-point rounding could pass the limit.
fn celsius_for(lamp: Lamp, heat: F64) -> F64 { min(lamp.warmed_by(heat), lamp.max_celsius) }

fn reaches(amount: F64, bound: F64) -> Bool { amount >= bound * (1.0 - bound_margin) }

fn is_at_full_drive(duties: Duties) -> Bool { duties.any(duty => duty > 1.0 - bound_margin) }

fn has_headroom(lamp: Lamp, celsius: F64) -> Bool {
  lamp.max_celsius - celsius > bound_margin * (lamp.max_celsius - lamp.ambient_celsius)
}

fn Trial.of(lamp: Lamp, color: Color, lumens: F64, heat: F64) -> Trial {
  celsius = celsius_for(lamp, heat)
  duties = lowest_power(lamp, celsius, color, lumens, heat) else return Trial { heat }
  output = lamp.output(duties, celsius)
  Trial { heat, duties, lumens: output.light.lumens(), watts: output.watts }
}

fn Trial.is_lit(self) -> Bool { @lumens > 0.0 }

// More light wins, up to what's wanted, and then less power. The margin on what's wanted is wider
// than `noise`, or a trace of a channel that ought to be off could decide it.
fn Trial.beats(self, other: Trial, wanted_lumens: F64) -> Bool {
  enough = wanted_lumens * (1.0 - 10.0 * noise)
  is_tie = if max(@lumens, other.lumens) >= enough {
    min(@lumens, other.lumens) >= enough
  } else {
    @lumens.is_near(other.lumens, 1e-12 * @lumens)
  }

  if is_tie { @watts < other.watts } else { @lumens > other.lumens }
}

// If the repetition overheated the lamp, this mix stands in for that hotter one.
fn Trial.mix(self, lamp: Lamp, wanted_lumens: F64, repetition: Repetition) -> Mix {
  celsius = celsius_for(lamp, @heat)
  is_at_limit = not has_headroom(lamp, celsius)
  outcome: Outcome = if reaches(@lumens, wanted_lumens) {
    if is_at_limit or repetition is :overheated { :cooled } else { :unchanged }
  } else {
    if is_at_limit or not is_at_full_drive(@duties) { :heat_limited } else { :drive_limited }
  }

  Mix { duties: @duties, celsius, lumens: @lumens, outcome }
}

// The last lit trial on the way from a lit one to a dark one.
fn edge_between(lamp: Lamp, color: Color, lit: Trial, dark: Trial) -> Trial {
  var edge = lit, dark_heat = dark.heat
  for _ in 0..halvings {
    middle = Trial.of(lamp, color, F64.infinity(), (edge.heat + dark_heat) / 2.0)
    if middle.is_lit() { edge = middle } else { dark_heat = middle.heat }
  }

  edge
}

// A color at the gamut's edge comes and goes with the temperature. The places where it does are
// included, since some brightnesses are found only just beside them.
fn survey(lamp: Lamp, color: Color, max_heat: F64) -> List<Trial> {
  var previous = Trial { heat: 0.0 }
  var trials: List<Trial> = [previous]
  for i in 1..=search_parts {
    trial = Trial.of(lamp, color, F64.infinity(), max_heat * (F64(i) / F64(search_parts)))
    if trial.is_lit() != previous.is_lit() {
      (lit, dark) = if trial.is_lit() { (trial, previous) } else { (previous, trial) }
      trials.push(edge_between(lamp, color, lit, dark))
    }

    trials.push(trial)
    previous = trial
  }

  trials
}

// Returns none if the channels can't mix the color at any temperature that's tried.
pub fn Target.of(lamp: Lamp, color: Color) -> Target? {
  claim if result is some(target) { identical(target.color, color) }
  claim if lamp.hold is some(hold) {
    (result is none) == (lowest_power(lamp, hold.celsius, color, F64.infinity()) is none)
  }

  if lamp.hold is some(hold) {
    if lowest_power(lamp, hold.celsius, color, F64.infinity()) is none { return none }
    return Target { color, max_heat: hold.allowance, survey: Frozen.of([]) }
  }

  max_heat = most_heat(lamp)
  target = Target { color, max_heat, survey: Frozen.of(survey(lamp, color, max_heat)) }
  if target.search(lamp, F64.infinity()) is none { none } else { target }
}

pub fn Target.with_heat_up_to(self, heat: F64) -> Target {
  Target { ..self, max_heat: min(heat, @max_heat) }
}

// Finds the lowest-power mix, recomputes the temperature, and repeats until neither changes.
// It's unsettled if it loses the color, falls short of `lumens` or never gets there.
fn Target.repeat(self, lamp: Lamp, lumens: F64) -> Repetition {
  var celsius = lamp.ambient_celsius, previous: Duties = [0.0; channel_count]
  for _ in 0..max_rounds {
    duties = lowest_power(lamp, celsius, @color, lumens) else return :unsettled
    output = lamp.output(duties, celsius)
    if not reaches(output.light.lumens(), lumens) { return :unsettled }
    if not (output.heat <= @max_heat) { return :overheated }

    next = celsius_for(lamp, output.heat)
    if next.is_near(celsius, noise * (lamp.max_celsius - lamp.ambient_celsius))
        and every i in 0..channel_count { duties[i].is_near(previous[i], noise * duties.sum()) } {
      return :settled(Mix { duties, celsius, lumens: output.light.lumens(), outcome: :unchanged })
    }

    (celsius, previous) = (next, duties)
  }

  :unsettled
}

// Closes in on the best trial whose heat is from `low` to `high`, given one that beats both ends.
fn Target.climb(self, lamp: Lamp, lumens: F64, start: Trial, low: F64, high: F64) -> Trial {
  var best = start, step = max(start.heat - low, high - start.heat)
  for _ in 0..halvings {
    step /= 2.0
    for heat in [best.heat - step, best.heat + step] {
      if not (low < heat < high) { continue }
      trial = Trial.of(lamp, @color, lumens, heat)
      if trial.beats(best, lumens) { best = trial }
    }
  }

  best
}

// Of the mixes that hold the lamp at any temperature, finds those that come closest to `lumens`
// from below, and returns the one that draws the least power.
fn Target.search(self, lamp: Lamp, lumens: F64) -> Trial? {
  var trials = @survey[..@survey.partition_point(trial => trial.heat < @max_heat)].map(
    trial => if trial.lumens <= lumens { trial } else { Trial.of(lamp, @color, lumens, trial.heat) }
  )
  trials.push(Trial.of(lamp, @color, lumens, @max_heat))

  var best = Trial { heat: 0.0 }
  for i, trial in trials {
    (cooler, hotter) = (trials.get(i - 1) else trial, trials.get(i + 1) else trial)
    if (i == 0 or trial.beats(cooler, lumens)) and not hotter.beats(trial, lumens) {
      peak = @climb(lamp, lumens, trial, cooler.heat, hotter.heat)
      if peak.beats(best, lumens) { best = peak }
    }
  }

  if best.is_lit() { best } else { none }
}

// The brightest mix, turned down until it's within `lumens` and `max_heat`.
fn Target.turned_down(self, lamp: Lamp, celsius: F64, lumens: F64) -> Duties? {
  brightest = try lowest_power(lamp, celsius, @color, F64.infinity())
  output = lamp.output(brightest, celsius)
  share = min(1.0, min(lumens / output.light.lumens(), @max_heat / output.heat))
  per_channel(i => brightest[i] * share)
}

// A held lamp that can mix a color can mix any less of it. But `lowest_power` finds nothing if no
// heat is allowed, and floating-point rounding can hide a mix at the gamut's very edge from it.
fn Target.mix_at(self, lamp: Lamp, celsius: F64, lumens: F64) -> Mix? {
  duties = lowest_power(lamp, celsius, @color, lumens, max_heat: @max_heat)
    else try @turned_down(lamp, celsius, lumens)
  output = lamp.output(duties, celsius)
  uses_all_heat = reaches(output.heat, @max_heat)
  outcome: Outcome = if reaches(output.light.lumens(), lumens) {
    if uses_all_heat { :cooled } else { :unchanged }
  } else {
    if uses_all_heat { :heat_limited } else { :drive_limited }
  }

  Mix { duties, celsius, lumens: output.light.lumens(), outcome }
}

// Returns none if only a warm lamp can mix the color, and this brightness leaves it too cold.
pub fn Target.settle(self, lamp: Lamp, lumens: F64) -> Mix? {
  claim if lamp.hold is some(hold) and result is none {
    lowest_power(lamp, hold.celsius, @color, F64.infinity()) is none
  }

  if lamp.hold is some(hold) { return @mix_at(lamp, hold.celsius, lumens) }
  repetition = @repeat(lamp, lumens)
  if repetition is :settled(mix) { return mix }
  @search(lamp, lumens)?.mix(lamp, lumens, repetition)
}
