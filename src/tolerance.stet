// How far a row may be from what was asked for, before it's flagged.
import ./color { Color }
import ./setting { Setting }

// `color` and `jump` are distances in u′v′, and `brightness` is a share of what was asked for.
pub data Tolerances { color: F64 = 0.003, jump: F64 = 0.002, brightness: F64 = 0.05 }

pub fn Tolerances.allows_lumens(self, lumens: F64, wanted: F64) -> Bool {
  (lumens - wanted).abs() <= @brightness * wanted
}

// A lamp that's off doesn't show the color.
pub fn Tolerances.allows_color(self, setting: Setting, wanted: Color) -> Bool {
  setting.color() is some(color) and color.distance(wanted) <= @color
}

pub spec fn is_in_color(setting: Setting, wanted: Color, tolerances: Tolerances) -> Bool {
  setting.color() is some(color) and color.distance(wanted) <= tolerances.color
}
