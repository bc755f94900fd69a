// Reads the lamp's description, and joins it with the measured spectra.
import json { Json }
import ./lamp { Channel, Lamp, MaxLevel, Output, channel_count, per_channel }
import ./problem { Problem }
import ./spectrum { Curve, Observer }

type Celsius = F64 where it > -273.15, "must be above absolute zero"
type Positive = F64 where it > 0.0, "must be above 0"
type Name = Text where not it.is_blank(), "can't be blank"

// The watts are electrical, at full drive.
data ChannelEntry { name: Name, cool_watts: Positive, hot_watts: Positive }

pub type LampFile {
  kelvins_per_watt: Positive,
  ambient_celsius: Celsius,
  max_celsius: Celsius,
  cool_celsius: Celsius,
  hot_celsius: Celsius,
  min_level: Int = 1,
  max_level: MaxLevel,
  channels: [ChannelEntry; channel_count],
}

LampFile is Json

pub fn parse(text: Str) -> LampFile {
  file = json.decode_strict<LampFile>(text, accepts_non_finite: false) catch e {
    fail Problem { message: "{e}" }
  }

  if file.cool_celsius >= file.hot_celsius {
    fail Problem { message: "hot_celsius must be above cool_celsius" }
  }

  if file.ambient_celsius >= file.max_celsius {
    fail Problem { message: "max_celsius must be above ambient_celsius" }
  }

  if not (1 <= file.min_level <= file.max_level) {
    fail Problem { message: "min_level must be from 1 to max_level, which is {file.max_level}" }
  }

  if Set.of(file.names()).size < channel_count {
    fail Problem { message: "each channel needs a name of its own" }
  }

  file
}

pub fn LampFile.names(self) -> List<Text> { @channels.map(channel => channel.name) }

fn measure(observer: Observer, spectrum: Curve, watts: F64) -> Output {
  Output { light: observer.see(spectrum), watts, heat: watts - spectrum.area() }
}

// An Output is linear in the temperature, so what holds at both ends of a range holds throughout.
pub fn check_channels(lamp: Lamp, celsius: F64) {
  for i, output in lamp.channels_at(celsius) {
    subject = "{lamp.channels[i].name} at {celsius} °C"
    if output.light.color() is none { fail Problem { message: "{subject} gives no visible light" } }
    if not (0.0 < output.heat < output.watts) {
      fail Problem {
        message: "{subject} must radiate a part of the power it draws; are the spectra in W/nm?",
      }
    }
  }
}

// The spectra are in the order of `names`.
pub fn LampFile.lamp(self, observer: Observer, cool: [Curve], hot: [Curve]) -> Lamp {
  require cool.size == channel_count, hot.size == channel_count

  // Every table comes from a lamp, so this keeps a damaged file out of all of them.
  proved require observer.covers_visible_light() and observer.has_peaks_in_order()
  proved require every spectrum in cool { spectrum.covers_visible_light() }
  proved require every spectrum in hot { spectrum.covers_visible_light() }

  lamp = Lamp {
    channels: per_channel(i => Channel {
      name: @channels[i].name,
      cool: measure(observer, cool[i], @channels[i].cool_watts),
      hot: measure(observer, hot[i], @channels[i].hot_watts),
    }),
    cool_celsius: @cool_celsius,
    hot_celsius: @hot_celsius,
    ambient_celsius: @ambient_celsius,
    max_celsius: @max_celsius,
    kelvins_per_watt: @kelvins_per_watt,
    min_level: @min_level,
    max_level: @max_level,
  }

  for celsius in [@cool_celsius, @hot_celsius, @ambient_celsius, @max_celsius] {
    check_channels(lamp, celsius)
  }

  lamp
}
