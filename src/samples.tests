// The example lamp, for the tests of every module.
import ./color { Color }
import ./lamp { Lamp }
import ./lamp_file
import ./sheets
import ./spectrum { Observer }

pub const lamp_json: [u8] = embed "../example/lamp.json"
pub const cool_csv: [u8] = embed "../example/cool.csv"
pub const hot_csv: [u8] = embed "../example/hot.csv"
pub const observer_csv: [u8] = embed "../example/observer.csv"

pub fn observer() -> Observer { sheets.read_observer(observer_csv.utf8_lossy()) }

// Joins a description with the example's spectra.
pub fn lamp_from(description: Str) -> Lamp {
  file = lamp_file.parse(description)
  cool = sheets.read_spectra(cool_csv.utf8_lossy(), file.names())
  hot = sheets.read_spectra(hot_csv.utf8_lossy(), file.names())
  file.lamp(observer(), cool, hot)
}

// The example's description, with this JSON as its `min_level`.
pub fn with_min_level(value: Str) -> Text {
  lamp_json.utf8_lossy().replace(`"max_level"`, `"min_level": ` + value + `, "max_level"`)
}

pub fn example_lamp() -> Lamp { lamp_from(lamp_json.utf8_lossy()) }

pub fn held_lamp(celsius: Int) -> Lamp { example_lamp().held_at(F64(celsius), 5.0) }

pub fn white(kelvin: Int) -> Color {
  observer().black_body(F64(kelvin)) else panic("it's hot enough to glow")
}
