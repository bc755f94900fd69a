// Solves one white at each of the housing's temperatures.
import parallel
import ./color { Color }
import ./dimming { Row }
import ./lamp { Lamp }
import ./lamp_file
import ./problem { Problem }
import ./rounding { Tolerances }

const coldest_celsius = -273

pub const default_foldback = 5.0  // in kelvins

// Refuses a temperature that the lamp can't be at, or where its measurements make no sense.
pub fn check(lamp: Lamp, temperatures: [Int]) {
  for celsius in temperatures {
    if celsius < coldest_celsius or F64(celsius) > lamp.max_celsius {
      fail Problem {
        message: "--housing: {celsius} °C is outside {coldest_celsius} °C to max_celsius, which is "
          + "{lamp.max_celsius} °C",
      }
    }

    lamp_file.check_channels(lamp, F64(celsius))
  }
}

// Returns a dimming curve for each of `temperatures`, which go from the coldest to the hottest.
pub fn solve(
  lamp: Lamp,
  temperatures: [Int],
  foldback: F64,
  color: Color,
  brightnesses: [F64],
  tolerances: Tolerances,
) -> List<List<Row>> {
  parallel.map(temperatures, celsius => {
    dimming.solve(lamp.held_at(F64(celsius), foldback), color, brightnesses, tolerances)
  })
}
