// Writes the lookup table.
import csv
import ./dimming { Row }
import ./lamp { Lamp }
import ./rounding { Tolerances }

// The dimming curve of one white.
pub data Section { white: Text, rows: List<Row> }

const measurement_headings: List<Text> = [
  "lumens", "watts", "celsius", "u_prime", "v_prime", "color_error", "settled_shift",
  "instant_shift",
]

fn lumens_text(lumens: F64) -> Text { lumens.to_fixed(3) }

fn uv_text(uv: F64?) -> Text { uv?.to_fixed(5) else "" }

fn status(row: Row, tolerances: Tolerances) -> Text {
  flags = row.flags(tolerances)
  if flags.is_empty() { "ok" } else { flags.map(flag => flag.name).join("+") }
}

// The cells after the status. An unreachable row has none.
fn step_cells(row: Row) -> List<Text> {
  step = row.step else return []
  setting = step.setting
  setting.levels.map(level => "{level}") + [
    lumens_text(setting.lumens()),
    setting.output.watts.to_fixed(3),
    setting.celsius.to_fixed(2),
    uv_text(setting.color()?.u),
    uv_text(setting.color()?.v),
    uv_text(step.color_error),
    uv_text(step.shift?.settled),
    uv_text(step.shift?.instant),
  ]
}

pub fn lookup_table(lamp: Lamp, sections: [Section], tolerances: Tolerances) -> Text {
  var headings: List<Text> = ["white", "wanted_lumens", "status"]
  headings += lamp.channels.map(channel => "level_{channel.name}") + measurement_headings

  var writer = csv.Writer.for_programs(',', line_ending: :lf)
  writer.write_row(headings)
  for section in sections {
    for row in section.rows {
      var cells: List<Text> = [
        section.white,
        lumens_text(row.wanted_lumens),
        status(row, tolerances),
      ]
      cells += step_cells(row)
      cells.grow_to(headings.size, "")
      writer.write_row(cells)
    }
  }

  writer.take_text()
}
