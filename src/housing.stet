// Solves one white at each of the housing's temperatures, and judges what firmware gets by blending
// them.
import parallel
import ./color { Color }
import ./dimming { Row, Step }
import ./lamp { Lamp, per_channel }
import ./mix { lowest_power }
import ./setting { Levels, Setting, duties_of, off_levels }
import ./tolerance { Tolerances }

pub const default_foldback = 5.0  // in kelvins

// The color error of the two settings' average levels, halfway between their temperatures. Firmware
// raises an average that's too short for the driver, which is never nearer to 0. If a blend that's
// driven gave no light, that would be the largest error of all.
fn midway_error(lamp: Lamp, color: Color, colder: Setting, hotter: Setting) -> F64? {
  claim identical(
    result,
    blend_error(lamp, color, colder.levels, hotter.levels, colder.celsius, hotter.celsius),
  )

  if colder.levels == off_levels and hotter.levels == off_levels { return none }
  levels = per_channel(i => lamp.level_up((colder.levels[i] + hotter.levels[i]).ceil_div(2)))
  light = lamp.output(duties_of(lamp, levels), (colder.celsius + hotter.celsius) / 2.0).light
  light.color()?.distance(color) else F64.infinity()
}

fn measure_drift(lamp: Lamp, color: Color, colder: [Row], edit hotter: List<Row>) {
  claim hotter.size == old hotter.size
  claim every i, row in hotter { has_drift_from(lamp, color, row, (old hotter)[i], colder[i]) }

  for i, edit row in hotter {
    if colder[i].step is some(below) and edit row.step is some(step) {
      step.midway_error = midway_error(lamp, color, below.setting, step.setting)
    }
  }
}

// Returns a dimming curve for each of `temperatures`, which go from the coldest to the hottest.
pub fn solve(
  lamp: Lamp,
  temperatures: [Int],
  foldback: F64,
  color: Color,
  brightnesses: [F64],
  tolerances: Tolerances,
) -> List<List<Row>> {
  proved require every celsius in temperatures {
    -273 <= celsius and F64(celsius) <= lamp.max_celsius
  }

  proved require every t in 1..temperatures.size { temperatures[t - 1] < temperatures[t] }

  claim result.size == temperatures.size
  claim every rows in result { rows.size == brightnesses.size }

  // But for their midway errors, the rows are those of a held lamp, so dimming's claims cover them.
  claim every t, rows in result {
    held =
      dimming.solve(lamp.held_at(F64(temperatures[t]), foldback), color, brightnesses, tolerances)
    every i, row in rows { is_same_but_for_drift(row, held[i]) }
  }

  // A row's figures are those of its levels at its own temperature, and within its allowance.
  claim every t, rows in result {
    every row in rows {
      if row.step is some(step) {
        output = lamp.output(duties_of(lamp, step.setting.levels), F64(temperatures[t]))
        identical(step.setting.output, output)
          and output.heat <= allowance(lamp, F64(temperatures[t]), foldback)
      }
    }
  }

  // At any one temperature, asking for more light never gives less.
  claim every rows in result {
    every later in 0..rows.size {
      every earlier in 0..later { not dimming.is_dimmer(rows[later].step, rows[earlier].step) }
    }
  }

  // Neither the brightness nor the allowance makes a row unreachable.
  claim every t, rows in result {
    every row in rows {
      (row.step is none)
        == (lowest_power(
          lamp.held_at(F64(temperatures[t]), foldback),
          F64(temperatures[t]),
          color,
          F64.infinity(),
        ) is none)
    }
  }

  claim every t, rows in result {
    every i, row in rows {
      if row.step is some(step) {
        if t > 0 and result[t - 1][i].step is some(colder) {
          identical(
            step.midway_error,
            blend_error(
              lamp,
              color,
              colder.setting.levels,
              step.setting.levels,
              F64(temperatures[t - 1]),
              F64(temperatures[t]),
            ),
          )
        } else {
          step.midway_error is none
        }
      }
    }
  }

  var curves = parallel.map(temperatures, celsius => {
    dimming.solve(lamp.held_at(F64(celsius), foldback), color, brightnesses, tolerances)
  })

  spec solved = curves
  for t in 1..curves.size {
    invariant curves.size == solved.size
    invariant every k in 0..curves.size {
      curves[k].size == brightnesses.size and every i in 0..brightnesses.size {
        if 0 < k < t {
          has_drift_from(lamp, color, curves[k][i], solved[k][i], solved[k - 1][i])
        } else {
          identical(curves[k][i], solved[k][i])
        }
      }
    }

    measure_drift(lamp, color, curves[t - 1], edit curves[t])
  }

  curves
}

spec fn allowance(lamp: Lamp, celsius: F64, foldback: F64) -> F64 {
  (lamp.max_celsius - lamp.ambient_celsius) * min(1.0, (lamp.max_celsius - celsius) / foldback)
    / lamp.kelvins_per_watt
}

spec fn is_same_but_for_drift(a: Row, b: Row) -> Bool {
  identical(a.wanted_lumens, b.wanted_lumens)
    and if a.step is some(step) {
      b.step is some(other) and identical(Step { ..step, midway_error: none }, other)
    } else {
      b.step is none
    }
}

// The row is `solved`, with the error of blending it with `colder` if both are reachable.
spec fn has_drift_from(lamp: Lamp, color: Color, row: Row, solved: Row, colder: Row) -> Bool {
  if solved.step is some(step) and colder.step is some(below) {
    (a, b) = (below.setting, step.setting)
    error = blend_error(lamp, color, a.levels, b.levels, a.celsius, b.celsius)
    identical(row, Row { ..solved, step: Step { ..step, midway_error: error } })
  } else {
    identical(row, solved)
  }
}

// How far from the color firmware is, halfway between two rows. It's none if both are off.
spec fn blend_error(
  lamp: Lamp,
  color: Color,
  a: Levels,
  b: Levels,
  a_celsius: F64,
  b_celsius: F64,
) -> F64? {
  if a == [0; 5] and b == [0; 5] { return none }
  dimming.distance_at(
    lamp,
    [
      half(lamp, a[0], b[0]),
      half(lamp, a[1], b[1]),
      half(lamp, a[2], b[2]),
      half(lamp, a[3], b[3]),
      half(lamp, a[4], b[4]),
    ],
    (a_celsius + b_celsius) / 2.0,
    color,
  )
}

// An average that's above 0 and below `min_level` counts as `min_level`.
spec fn half(lamp: Lamp, a: Int, b: Int) -> Int {
  if 0 < a + b < 2 * lamp.min_level { lamp.min_level } else { (a + b + 1).floor_div(2) }
}
