// Whole-number drive levels, and what the lamp does on them.
import ./color { Color }
import ./lamp { Duties, Lamp, Output, channel_count, per_channel }

pub type Levels = [Int; channel_count]

pub const off_levels: Levels = [0; channel_count]

// Only `Setting.of` makes one, so its figures always belong to its levels.
pub type Setting {
  pub readonly levels: Levels,
  pub readonly celsius: F64,
  pub readonly output: Output,
}

pub fn duties_of(lamp: Lamp, levels: Levels) -> Duties {
  per_channel(i => F64(levels[i]) / F64(lamp.max_level))
}

pub fn with_level(levels: Levels, channel: Int, level: Int) -> Levels {
  per_channel(i => if i == channel { level } else { levels[i] })
}

pub spec fn is_accepted(lamp: Lamp, levels: Levels) -> Bool {
  every level in levels { lamp.accepts(level) }
}

// The driver accepts the levels, they don't overheat the lamp, and the figures are theirs.
pub spec fn Setting.is_sound(self, lamp: Lamp) -> Bool {
  (every level in @levels {
    0 <= level <= lamp.max_level and not (0 < level < lamp.min_level)
  })
    and @celsius <= lamp.max_celsius
    and lamp.steady_celsius(duties_of(lamp, @levels)) is some(steady)
    and identical(@celsius, steady)
    and identical(@output, lamp.output(duties_of(lamp, @levels), @celsius))
    and if lamp.hold is some(hold) {
      identical(@celsius, hold.celsius) and @output.heat <= hold.allowance
    }
}

// Lets the lamp warm up on these levels, unless it's held. Returns none if it would overheat.
pub fn Setting.of(lamp: Lamp, levels: Levels) -> Setting? {
  // The first refuses a caller that could pass other levels, but never runs. The second does run,
  // so it also covers tests, and builds that haven't been proved.
  proved require every level in levels { lamp.accepts(level) }
  require every level in levels { lamp.accepts(level) }

  claim if result is some(setting) { setting.levels == levels and setting.is_sound(lamp) }
  claim (result is none) == (lamp.steady_celsius(duties_of(lamp, levels)) is none)

  duties = duties_of(lamp, levels)
  celsius = try lamp.steady_celsius(duties)
  Setting { levels, celsius, output: lamp.output(duties, celsius) }
}

pub fn Setting.lumens(self) -> F64 { @output.light.lumens() }

// A lamp that's off has no color.
pub fn Setting.color(self) -> Color? { @output.light.color() }
