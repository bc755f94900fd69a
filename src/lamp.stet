// The lamp's physics: what each channel gives at a temperature, and how hot a mix makes the lamp.
import ./color { Light }

pub const channel_count = 5

pub type MaxLevel = Int where 1 <= it <= 4_294_967_295  // a driver of up to 32 bits

// Each channel's share of full drive, from 0 to 1.
pub type Duties = [F64; channel_count]

// `heat` is the part of the electrical `watts` that doesn't leave as radiation.
pub data Output { light: Light = Light {}, watts: F64 = 0.0, heat: F64 = 0.0 }

// One color at full drive, at the two temperatures where it was measured.
pub data Channel { name: Text, cool: Output, hot: Output }

// A housing that's held at one temperature, where the lamp may make `allowance` watts of heat.
pub data Hold { celsius: F64, allowance: F64 }

// The driver can't make the short pulses of a level above 0 and below `min_level`.
// Without a `hold`, the housing warms up until it sheds all of the lamp's heat.
pub data Lamp {
  channels: [Channel; channel_count],
  cool_celsius: F64,
  hot_celsius: F64,
  ambient_celsius: F64,
  max_celsius: F64,
  kelvins_per_watt: F64,
  min_level: Int = 1,
  max_level: MaxLevel,
  hold: Hold? = none,
} where 1 <= min_level <= max_level

pub fn per_channel<T: Owned>(value_for: fn(Int) -> T) -> [T; channel_count] {
  [value_for(0), value_for(1), value_for(2), value_for(3), value_for(4)]
}

fn Output.plus(self, other: Output) -> Output {
  Output { light: @light.plus(other.light), watts: @watts + other.watts, heat: @heat + other.heat }
}

fn Output.times(self, factor: F64) -> Output {
  Output { light: @light.times(factor), watts: @watts * factor, heat: @heat * factor }
}

pub fn Lamp.accepts(self, level: Int) -> Bool { level == 0 or @min_level <= level <= @max_level }

// The nearest levels at or below, and at or above, that aren't too short for the driver.
pub fn Lamp.level_down(self, level: Int) -> Int {
  if 0 < level < @min_level { 0 } else { level }
}

pub fn Lamp.level_up(self, level: Int) -> Int {
  if 0 < level < @min_level { @min_level } else { level }
}

// Each channel at full drive. An Output is linear in the spectrum, so blending two of them is the
// same as blending their spectra.
pub fn Lamp.channels_at(self, celsius: F64) -> [Output; channel_count] {
  share = (celsius - @cool_celsius) / (@hot_celsius - @cool_celsius)
  per_channel(i => @channels[i].cool.times(1.0 - share).plus(@channels[i].hot.times(share)))
}

pub fn Lamp.output(self, duties: Duties, celsius: F64) -> Output {
  var total = Output {}
  for i, channel in @channels_at(celsius) { total = total.plus(channel.times(duties[i])) }
  total
}

// All the channels together at full drive, as they were measured.
pub fn Lamp.cool_lumens(self) -> F64 { @channels.sum(channel => channel.cool.light.lumens()) }

pub fn Lamp.hot_lumens(self) -> F64 { @channels.sum(channel => channel.hot.light.lumens()) }

// The temperature that the housing reaches if it has to shed this many watts.
pub fn Lamp.warmed_by(self, heat: F64) -> F64 { @ambient_celsius + @kelvins_per_watt * heat }

// The lamp fades over the last `foldback` kelvins below its limit. Dividing last keeps the
// allowance 0 at the limit, even for a resistance so small that the rest overflows.
pub fn Lamp.held_at(self, celsius: F64, foldback: F64) -> Lamp {
  share = min(1.0, (@max_celsius - celsius) / foldback)
  allowance = (@max_celsius - @ambient_celsius) * share / @kelvins_per_watt
  Lamp { ..self, hold: Hold { celsius, allowance } }
}

// The housing is held where no heat is allowed. An allowance below the normal floats is as good
// as 0.
pub fn Lamp.is_cut_off(self) -> Bool {
  @hold is some(hold) and hold.allowance < F64.smallest_normal()
}

// The temperature at which to judge duties that overheat the lamp.
pub fn Lamp.hottest_celsius(self) -> F64 { @hold?.celsius else @max_celsius }

// The temperature at which the housing is held, or else sheds just the heat that these duties make.
// Returns none if the lamp would overheat, by passing its allowance or its limit. That includes
// thermal runaway.
pub fn Lamp.steady_celsius(self, duties: Duties) -> F64? {
  if @hold is some(hold) {
    is_allowed = @output(duties, hold.celsius).heat <= hold.allowance
    return if is_allowed and hold.celsius <= @max_celsius { hold.celsius } else { none }
  }

  span = @max_celsius - @ambient_celsius
  cold_rise = @kelvins_per_watt * @output(duties, @ambient_celsius).heat
  hot_rise = @kelvins_per_watt * @output(duties, @max_celsius).heat
  if hot_rise > span { return none }

  // The heat is linear in the temperature, so this is where two straight lines cross.
  celsius = @ambient_celsius + span * (cold_rise / (cold_rise + (span - hot_rise)))
  if celsius <= @max_celsius { celsius } else { none }
}

// At full drive, the five channels together give fewer lumens hot than cool.
pub spec fn Lamp.dims_with_heat(self) -> Bool {
  [a, b, c, d, e] = @channels
  a.hot.light.y + b.hot.light.y + c.hot.light.y + d.hot.light.y + e.hot.light.y
    < a.cool.light.y + b.cool.light.y + c.cool.light.y + d.cool.light.y + e.cool.light.y
}
