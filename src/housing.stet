// Solves one white at each of the housing's temperatures, and judges what firmware gets by blending
// them.
import parallel
import ./color { Color }
import ./dimming { Row }
import ./lamp { Lamp, per_channel }
import ./lamp_file
import ./problem { Problem }
import ./rounding { Tolerances, off_levels }
import ./setting { Setting, duties_of }

const coldest_celsius = -273

pub const default_foldback = 5.0  // in kelvins

// Refuses a temperature that the lamp can't be at, or where its measurements make no sense.
pub fn check(lamp: Lamp, temperatures: [Int]) {
  for celsius in temperatures {
    if celsius < coldest_celsius or F64(celsius) > lamp.max_celsius {
      fail Problem {
        message: "--housing: {celsius} °C is outside {coldest_celsius} °C to max_celsius, which is "
          + "{lamp.max_celsius} °C",
      }
    }

    lamp_file.check_channels(lamp, F64(celsius))
  }
}

// The color error of the two settings' average levels, halfway between their temperatures. If a
// blend that's driven gave no light, that would be the largest error of all.
fn midway_error(lamp: Lamp, color: Color, colder: Setting, hotter: Setting) -> F64? {
  if colder.levels == off_levels and hotter.levels == off_levels { return none }
  levels = per_channel(i => (colder.levels[i] + hotter.levels[i]).ceil_div(2))
  light = lamp.output(duties_of(lamp, levels), (colder.celsius + hotter.celsius) / 2.0).light
  light.color()?.distance(color) else F64.infinity()
}

fn measure_drift(lamp: Lamp, color: Color, colder: [Row], edit hotter: List<Row>) {
  for i, edit row in hotter {
    if colder[i].step is some(below) and edit row.step is some(step) {
      step.midway_error = midway_error(lamp, color, below.setting, step.setting)
    }
  }
}

// Returns a dimming curve for each of `temperatures`, which go from the coldest to the hottest.
pub fn solve(
  lamp: Lamp,
  temperatures: [Int],
  foldback: F64,
  color: Color,
  brightnesses: [F64],
  tolerances: Tolerances,
) -> List<List<Row>> {
  var curves = parallel.map(temperatures, celsius => {
    dimming.solve(lamp.held_at(F64(celsius), foldback), color, brightnesses, tolerances)
  })

  for t in 1..curves.size { measure_drift(lamp, color, curves[t - 1], edit curves[t]) }
  curves
}
