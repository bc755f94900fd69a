// Writes the lookup table, and a summary for the engineer.
import csv
import ./dimming { Flag, Row }
import ./lamp { Lamp }
import ./tolerance { Tolerances }

// The dimming curve of one white. `celsius` is the housing's, and is none for a warmed-up lamp.
pub data Section { white: Text, celsius: Int? = none, rows: List<Row> }

const warmed_up_headings: List<Text> = [
  "lumens", "watts", "celsius", "u_prime", "v_prime", "color_error", "settled_shift",
  "instant_shift",
]

const held_headings: List<Text> = [
  "lumens", "watts", "heat_watts", "u_prime", "v_prime", "color_error", "shift", "midway_error",
]

const least_places = 3
const most_places = 100  // all that to_fixed has

// A row is looked up by its brightness, so that gets enough decimals to tell it from its neighbors,
// and from 0.
fn wanted_places(rows: [Row]) -> Int {
  all_lumens = [0.0] + rows.map(row => row.wanted_lumens)
  for places in least_places..most_places {
    if Set.of(all_lumens.map(lumens => lumens.to_fixed(places))).size == all_lumens.size {
      return places
    }
  }

  most_places
}

fn uv_text(uv: F64?) -> Text { uv?.to_fixed(5) else "" }

fn status(row: Row, tolerances: Tolerances) -> Text {
  flags = row.flags(tolerances)
  if flags.is_empty() { "ok" } else { flags.map(flag => flag.name).join("+") }
}

// The cells after the status. An unreachable row has none.
fn step_cells(row: Row, is_held: Bool) -> List<Text> {
  step = row.step else return []
  setting = step.setting
  moves: List<Text> = if is_held {
    [uv_text(step.shift?.largest()), uv_text(step.midway_error)]
  } else {
    [uv_text(step.shift?.settled), uv_text(step.shift?.instant)]
  }

  setting.levels.map(level => "{level}")
    + [
      setting.lumens().to_fixed(3),
      setting.output.watts.to_fixed(3),
      if is_held { setting.output.heat.to_fixed(3) } else { setting.celsius.to_fixed(2) },
      uv_text(setting.color()?.u),
      uv_text(setting.color()?.v),
      uv_text(step.color_error),
    ]
    + moves
}

pub fn lookup_table(lamp: Lamp, sections: [Section], tolerances: Tolerances) -> Text {
  var headings: List<Text> = ["white", "wanted_lumens", "status"]
  is_held = sections.any(section => section.celsius is not none)
  if is_held { headings.insert(1, "housing_celsius") }
  headings += lamp.channels.map(channel => "level_{channel.name}")
  headings += if is_held { held_headings } else { warmed_up_headings }

  var writer = csv.Writer.for_programs(',', line_ending: :lf)
  writer.write_row(headings)
  for section in sections {
    places = wanted_places(section.rows)
    for row in section.rows {
      var cells: List<Text> = [
        section.white,
        row.wanted_lumens.to_fixed(places),
        status(row, tolerances),
      ]
      if section.celsius is some(celsius) { cells.insert(1, "{celsius}") }
      cells += step_cells(row, is_held)
      cells.grow_to(headings.size, "")
      writer.write_row(cells)
    }
  }

  writer.take_text()
}

// Describes each run of neighboring rows that have the flag, as in "2.000 to 8.434 lm". A jump
// starts at the step before the row that has its flag.
fn stretches(rows: [Row], places: Int, flag: Flag, tolerances: Tolerances) -> List<Text> {
  var found = List<Text>(), previous_lit: F64? = none
  for run in rows.chunks_by(row => row.has(flag, tolerances)) {
    if run[0].has(flag, tolerances) {
      first = if flag == :jump and previous_lit is some(lumens) {
        lumens
      } else {
        run[0].wanted_lumens
      }

      last = run[run.size - 1].wanted_lumens
      start = if first == last { "" } else { "{first.to_fixed(places)} to " }
      found.push("{start}{last.to_fixed(places)} lm")
    }

    previous_lit = run.last_where(row => row.step is not none)?.wanted_lumens else previous_lit
  }

  found
}

table describe(flag: Flag) -> Str {
  :unreachable    => "unreachable"
  :heat_limited   => "dimmed by heat"
  :drive_limited  => "dimmed by the driver's range"
  :off_color      => "color is off after rounding"
  :off_brightness => "brightness is off after rounding"
  :jump           => "visible color jumps"
  :drift          => "color drifts between temperatures"
}

// Has a line for each section and each flag that it has, and is empty if all is well.
pub fn summary(sections: [Section], tolerances: Tolerances) -> Text {
  var text = ""
  for section in sections {
    places = wanted_places(section.rows)
    temperature = if section.celsius is some(celsius) { " at {celsius} °C" } else { "" }
    for flag in Flag.all {
      found = stretches(section.rows, places, flag, tolerances)
      if not found.is_empty() {
        text.add("{section.white}{temperature}: {describe(flag)}: {found.join(", ")}\n")
      }
    }
  }

  text
}
