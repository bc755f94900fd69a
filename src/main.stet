// lampmix: reads a lamp's measurements, and writes a lookup table of drive levels.
import cli
import io
import parallel
import system
import ./dimming
import ./housing
import ./inputs
import ./lamp { Lamp }
import ./options { Options }
import ./problem { Problem }
import ./report { Section }
import ./request { Request, White }
import ./sheets
import ./tolerance { Tolerances }

// A white has a section for each of the housing's temperatures, or else one for a warmed-up lamp.
fn sections_of(
  lamp: Lamp,
  white: White,
  wanted: Request,
  foldback: F64,
  tolerances: Tolerances,
) -> List<Section> {
  proved require every celsius in wanted.temperatures {
    -273 <= celsius and F64(celsius) <= lamp.max_celsius
  }

  proved require every t in 1..wanted.temperatures.size {
    wanted.temperatures[t - 1] < wanted.temperatures[t]
  }

  Request { temperatures, brightnesses, .. } = wanted
  if temperatures.is_empty() {
    return [
      Section {
        white: white.name,
        rows: dimming.solve(lamp, white.color, brightnesses, tolerances),
      },
    ]
  }

  var sections = List<Section>()
  curves = housing.solve(lamp, temperatures, foldback, white.color, brightnesses, tolerances)
  for i, rows in take curves {
    sections.push(Section { white: white.name, celsius: temperatures[i], rows })
  }

  sections
}

fn run(options: Options) {
  claim before report.lookup_table(_, _, _) {
    every sheets.read_observer(_) returned eye { eye.has_one_scale() }
  }

  claim before report.lookup_table(solved, _, _) { solved.dims_with_heat() }

  (lamp, wanted) = inputs.read(options)
  tolerances = options.tolerances()
  foldback = options.foldback else housing.default_foldback
  by_white =
    parallel.map(wanted.whites, white => sections_of(lamp, white, wanted, foldback, tolerances))
  var sections = List<Section>()
  for own in take by_white { sections.append(own) }

  io.save_or_print(options.out?.path(), add => add(report.lookup_table(lamp, sections, tolerances)))
  for line in report.summary(sections, tolerances).lines() { io.print_error(line) }
}

fn main() -> u8 {
  options = cli.read<Options>("lampmix") catch e { return cli.report(e) }
  run(options) catch e {
    return match e {
      Problem(problem) => io.report(2, "lampmix: {system.unquoted_line(problem.message)}")
      io.Error(reason) => io.report(3, "lampmix: the table wasn't written: {reason}")
    }
  }

  0
}
