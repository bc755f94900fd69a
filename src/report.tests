import ./dimming { Shift, Step }
import ./samples { example_lamp }
import ./setting { Setting }

fn lit(wanted_lumens: F64, shift: F64) -> Row {
  setting = Setting.of(example_lamp(), [9, 0, 9, 0, 2]) else panic("it's cool")
  step = Step {
    setting,
    limit: :drive,
    color_error: 0.0,
    shift: Shift { settled: shift, instant: 0.0 },
  }

  Row { wanted_lumens, step }
}

fn unreachable(wanted_lumens: F64) -> Row { Row { wanted_lumens, step: none } }

test "a jump across unreachable rows starts at the last lit one" {
  rows: List<Row> = [
    lit(1.0, 0.0),
    lit(2.0, 1.0),
    unreachable(3.0),
    unreachable(4.0),
    lit(5.0, 1.0),
    lit(6.0, 0.0),
  ]
  expect summary([Section { white: "edge", rows }], Tolerances {}).lines() == [
    "edge: unreachable: 3.000 to 4.000 lm",
    "edge: dimmed by the driver's range: 1.000 to 2.000 lm, 5.000 to 6.000 lm",
    "edge: visible color jumps: 1.000 to 2.000 lm, 2.000 to 5.000 lm",
  ]
}
