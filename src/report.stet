// Writes the lookup table, and a summary for the engineer.
import csv
import ./dimming { Flag, Row, Step }
import ./lamp { Lamp }
import ./tolerance { Tolerances }

// The dimming curve of one white. `celsius` is the housing's, and is none for a warmed-up lamp.
pub data Section { white: Text, celsius: Int? = none, rows: List<Row> }

// A column's heading is its name. The labels come before the levels, and the figures after them.
type Label = white | housing_celsius | wanted_lumens | status

type Figure =
  | lumens
  | watts
  | celsius
  | heat_watts
  | u_prime
  | v_prime
  | color_error
  | settled_shift
  | instant_shift
  | shift
  | midway_error

type Layout { labels: List<Label>, figures: List<Figure> }

const warmed_up_layout = Layout {
  labels: [:white, :wanted_lumens, :status],
  figures: [
    :lumens,
    :watts,
    :celsius,
    :u_prime,
    :v_prime,
    :color_error,
    :settled_shift,
    :instant_shift,
  ],
}

const held_layout = Layout {
  labels: [:white, :housing_celsius, :wanted_lumens, :status],
  figures: [:lumens, :watts, :heat_watts, :u_prime, :v_prime, :color_error, :shift, :midway_error],
}

const least_places = 3
const most_places = 100  // all that to_fixed has

// A row is looked up by its brightness, so that gets enough decimals to tell it from its neighbors,
// and from 0.
fn wanted_places(rows: [Row]) -> Int {
  all_lumens = [0.0] + rows.map(row => row.wanted_lumens)
  for places in least_places..most_places {
    if Set.of(all_lumens.map(lumens => lumens.to_fixed(places))).size == all_lumens.size {
      return places
    }
  }

  most_places
}

fn uv_text(uv: F64?) -> Text { uv?.to_fixed(5) else "" }

fn status(row: Row, tolerances: Tolerances) -> Text {
  flags = row.flags(tolerances)
  if flags.is_empty() { "ok" } else { flags.map(flag => flag.name).join("+") }
}

fn Label.cell(self, section: Section, row: Row, places: Int, tolerances: Tolerances) -> Text {
  match self {
    :white => section.white
    :housing_celsius =>
      "{section.celsius else panic("a table's sections are all held, or none is")}"
    :wanted_lumens => row.wanted_lumens.to_fixed(places)
    :status => status(row, tolerances)
  }
}

fn Figure.cell(self, step: Step) -> Text {
  match self {
    :lumens => step.setting.lumens().to_fixed(3)
    :watts => step.setting.output.watts.to_fixed(3)
    :celsius => step.setting.celsius.to_fixed(2)
    :heat_watts => step.setting.output.heat.to_fixed(3)
    :u_prime => uv_text(step.setting.color()?.u)
    :v_prime => uv_text(step.setting.color()?.v)
    :color_error => uv_text(step.color_error)
    :settled_shift => uv_text(step.shift?.settled)
    :instant_shift => uv_text(step.shift?.instant)
    :shift => uv_text(step.shift?.largest())
    :midway_error => uv_text(step.midway_error)
  }
}

pub fn lookup_table(lamp: Lamp, sections: [Section], tolerances: Tolerances) -> Text {
  is_held = sections.any(section => section.celsius is not none)
  layout = if is_held { held_layout } else { warmed_up_layout }
  headings = layout.labels.map(label => Text(label.name))
    + lamp.channels.map(channel => "level_{channel.name}")
    + layout.figures.map(figure => Text(figure.name))

  var writer = csv.Writer.for_programs(',', line_ending: :lf), cells = List<Text>()
  writer.write_row(headings)
  for section in sections {
    places = wanted_places(section.rows)
    for row in section.rows {
      cells.clear()
      for label in layout.labels { cells.push(label.cell(section, row, places, tolerances)) }
      if row.step is some(step) {
        for level in step.setting.levels { cells.push("{level}") }
        for figure in layout.figures { cells.push(figure.cell(step)) }
      }

      cells.grow_to(headings.size, "")  // An unreachable row has only its labels.
      writer.write_row(cells)
    }
  }

  writer.take_text()
}

// Describes each run of neighboring rows that have the flag, as in "2.000 to 8.434 lm". A jump
// starts at the step before the row that has its flag.
fn stretches(rows: [Row], places: Int, flag: Flag, tolerances: Tolerances) -> List<Text> {
  var found = List<Text>(), previous_lit: F64? = none
  for run in rows.chunks_by(row => row.has(flag, tolerances)) {
    if run[0].has(flag, tolerances) {
      first = if flag == :jump and previous_lit is some(lumens) {
        lumens
      } else {
        run[0].wanted_lumens
      }

      last = run[run.size - 1].wanted_lumens
      start = if first == last { "" } else { "{first.to_fixed(places)} to " }
      found.push("{start}{last.to_fixed(places)} lm")
    }

    previous_lit = run.last_where(row => row.step is not none)?.wanted_lumens else previous_lit
  }

  found
}

table describe(flag: Flag) -> Str {
  :unreachable    => "unreachable"
  :heat_limited   => "dimmed by heat"
  :drive_limited  => "dimmed by the driver's range"
  :off_color      => "color is off after rounding"
  :off_brightness => "brightness is off after rounding"
  :jump           => "visible color jumps"
  :drift          => "color drifts between temperatures"
}

// Has a line for each section and each flag that it has, and is empty if all is well.
pub fn summary(sections: [Section], tolerances: Tolerances) -> Text {
  var text = ""
  for section in sections {
    places = wanted_places(section.rows)
    temperature = if section.celsius is some(celsius) { " at {celsius} °C" } else { "" }
    for flag in Flag.all {
      found = stretches(section.rows, places, flag, tolerances)
      if not found.is_empty() {
        text.add("{section.white}{temperature}: {describe(flag)}: {found.join(", ")}\n")
      }
    }
  }

  text
}
