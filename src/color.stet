// Amounts of light, and their colors.

// CIE tristimulus values, scaled so that y is in lumens.
pub data Light { x: F64 = 0.0, y: F64 = 0.0, z: F64 = 0.0 }

// A point in the CIE 1976 u′v′ diagram, where equal distances look about equally different.
pub data Color { u: F64, v: F64 }

pub fn Light.lumens(self) -> F64 { @y }

pub fn Light.plus(self, other: Light) -> Light {
  Light { x: @x + other.x, y: @y + other.y, z: @z + other.z }
}

pub fn Light.times(self, factor: F64) -> Light {
  Light { x: @x * factor, y: @y * factor, z: @z * factor }
}

// How strongly this light pulls a mix toward its own color. It's the divisor in u′ and v′.
pub fn Light.weight(self) -> F64 { @x + 15.0 * @y + 3.0 * @z }

// Darkness has no color.
pub fn Light.color(self) -> Color? {
  weight = @weight()
  if not (@y > 0.0 and weight > 0.0 and weight.is_finite()) { return none }
  Color { u: 4.0 * (@x / weight), v: 9.0 * (@y / weight) }
}

// Returns none unless the point is inside the CIE 1931 xy diagram's triangle.
pub fn Color.from_xy(x: F64, y: F64) -> Color? {
  if not (x >= 0.0 and x + y <= 1.0) { return none }
  Light { x, y, z: 1.0 - x - y }.color()
}

pub fn Color.distance(self, other: Color) -> F64 { (@u - other.u).hypot(@v - other.v) }
