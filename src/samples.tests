// The example lamp, and what else the tests of several modules share.
import json { Json }
import ./color { Color }
import ./lamp { Duties, Lamp }
import ./lamp_file
import ./setting { Levels, Setting }
import ./sheets
import ./spectrum { Observer }

pub const lamp_json: [u8] = embed "../example/lamp.json"
pub const cool_csv: [u8] = embed "../example/cool.csv"
pub const hot_csv: [u8] = embed "../example/hot.csv"
pub const observer_csv: [u8] = embed "../example/observer.csv"

// Ranges for generated inputs. A driver of n bits has a `max_level` of 2ⁿ - 1.
pub type Kelvin = Int where 1800 <= it <= 10_000
pub type Bits = Int where 1 <= it <= 32
pub type Share = u8 where it > 0

pub fn observer() -> Observer { sheets.read_observer(observer_csv.utf8_lossy()) }

// The lines of the example's observer, with these of its columns after the wavelength.
pub fn observer_lines(a: Int, b: Int, c: Int) -> List<Text> {
  observer_csv.utf8_lossy().lines().map(line => {
    cells = line.split(',').list()
    "{cells[0]},{cells[a]},{cells[b]},{cells[c]}\n"
  })
}

// What lamp.json holds, without the rules, so that a test can change a field to anything.
pub data Description {
  kelvins_per_watt: Int,
  ambient_celsius: Int,
  max_celsius: Int,
  cool_celsius: Int,
  hot_celsius: Int,
  min_level: Int? = none,
  max_level: Int,
  channels: List<ChannelDescription>,
}

pub data ChannelDescription { name: Text, cool_watts: F64, hot_watts: F64 }

Description is Json

pub fn example() -> Description { json.decode_strict<Description>(lamp_json) }

pub fn Description.json(self) -> Text { json.encode(self) }

// Joins the description with the example's spectra.
pub fn Description.lamp(self) -> Lamp {
  file = lamp_file.parse(@json())
  cool = sheets.read_spectra(cool_csv.utf8_lossy(), file.names())
  hot = sheets.read_spectra(hot_csv.utf8_lossy(), file.names())
  file.lamp(observer(), cool, hot)
}

pub fn example_lamp() -> Lamp { example().lamp() }

pub fn held_lamp(celsius: Int) -> Lamp { example_lamp().held_at(F64(celsius), 5.0) }

pub fn example_setting(levels: Levels) -> Setting {
  Setting.of(example_lamp(), levels) else panic("it's cool")
}

pub fn white(kelvin: Int) -> Color {
  observer().black_body(F64(kelvin)) else panic("it's hot enough to glow")
}

pub fn xy(x: F64, y: F64) -> Color { Color.from_xy(x, y) else panic("it's a color") }

// With just two neighboring channels lit, this is on the edge of the gamut at that temperature.
pub fn color_of(lamp: Lamp, celsius: F64, duties: Duties) -> Color {
  lamp.output(duties, celsius).light.color() else panic("it's lit")
}
