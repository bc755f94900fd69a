// lampmix: reads a lamp's measurements, and writes a lookup table of drive levels.
import cli
import io
import parallel
import system
import ./dimming
import ./housing
import ./lamp { Lamp }
import ./lamp_file
import ./problem { Problem }
import ./report { Section }
import ./request { Request, White }
import ./sheets
import ./spectrum { Observer }
import ./tolerance { Tolerances }

const defaults = Tolerances {}

type OneOrMore = List<Text> where it.size > 0, "is needed"
type Positive = F64 where it > 0.0, "must be above 0"

// Solves the drive levels for a five-color lamp's whites, allowing for its own heat.
data Options {
  lamp: cli.File,  // the housing, the driver and the channels, as JSON
  cool: cli.File,  // the spectra at the lower temperature, as CSV
  hot: cli.File,  // the spectra at the higher temperature, as CSV
  observer: cli.File,  // the eye's color matching functions, as CSV
  white: OneOrMore,  // 2700K, 2700K..6500K+100, or 0.3127:0.3290 for x:y
  lumens: OneOrMore,  // 800, or 5..800/32 for 32 steps of equal ratio
  housing: List<Text>,  // the housing's temperature in °C: 60, or -20..85+5 for steps of 5
  foldback: Positive?,  // how far below max_celsius the lamp starts to fade (default: 5)
  out: cli.File?,  // where to save the table, in place of printing it
  max_error: Positive = defaults.color,  // the color error to allow, in u′v′
  max_jump: Positive = defaults.jump,  // the shift to allow between steps, in u′v′
  max_lumens_error: Positive = 100.0 * defaults.brightness,  // the brightness error to allow
} where foldback is none or not housing.is_empty(), "--foldback needs --housing"

Options is cli.Cli {
  white as "--white WHITE",
  lumens as "--lumens LUMENS",
  housing as "--housing CELSIUS",
  foldback as "--foldback KELVINS",
  max_error as "--max-error DISTANCE",
  max_jump as "--max-jump DISTANCE",
  max_lumens_error as "--max-lumens-error PERCENT"
}

// Runs `parse` on a file's text, and adds the file's name to any problem with it.
fn load<T: Owned>(file: cli.File, parse: fn(Str) -> T fails Problem) -> T {
  text = io.read_text(file.path()) catch e { fail Problem { message: e.unquoted() } }
  parse(text) catch problem { fail Problem { message: "{file}: {problem.message}" } }
}

fn load_lamp(options: Options, observer: Observer) -> Lamp {
  proved require observer.covers_visible_light() and observer.has_peaks_in_order()

  description = load(options.lamp, text => lamp_file.parse(text))
  cool = load(options.cool, text => sheets.read_spectra(text, description.names()))
  hot = load(options.hot, text => sheets.read_spectra(text, description.names()))
  description.lamp(observer, cool, hot)
}

// Catches spectra that are swapped, or the same. A single channel may gain light as it warms.
fn refuse_mixed_up_spectra(options: Options, lamp: Lamp) {
  claim succeeds == lamp.dims_with_heat()

  cool = lamp.channels.sum(channel => channel.cool.light.lumens())
  hot = lamp.channels.sum(channel => channel.hot.light.lumens())
  if not (hot < cool) {
    fail Problem {
      message: "the channels together must give fewer lumens hot than cool, but at full drive they "
        + "give {cool.to_fixed(3)} lm by --cool {options.cool}, and {hot.to_fixed(3)} lm by --hot "
        + "{options.hot}",
    }
  }
}

fn refuse_to_overwrite_input(options: Options) {
  out = options.out else return
  for input in [options.lamp, options.cool, options.hot, options.observer] {
    if io.is_same_file(out.path(), input.path()) {
      fail Problem { message: "--out is one of the input files" }
    }
  }
}

// A white has a section for each of the housing's temperatures, or else one for a warmed-up lamp.
fn sections_of(
  lamp: Lamp,
  white: White,
  wanted: Request,
  foldback: F64,
  tolerances: Tolerances,
) -> List<Section> {
  proved require every celsius in wanted.temperatures {
    -273 <= celsius and F64(celsius) <= lamp.max_celsius
  }

  proved require every t in 1..wanted.temperatures.size {
    wanted.temperatures[t - 1] < wanted.temperatures[t]
  }

  Request { temperatures, brightnesses, .. } = wanted
  if temperatures.is_empty() {
    return [
      Section {
        white: white.name,
        rows: dimming.solve(lamp, white.color, brightnesses, tolerances),
      },
    ]
  }

  var sections = List<Section>()
  curves = housing.solve(lamp, temperatures, foldback, white.color, brightnesses, tolerances)
  for i, rows in take curves {
    sections.push(Section { white: white.name, celsius: temperatures[i], rows })
  }

  sections
}

fn run(options: Options) {
  claim before report.lookup_table(_, _, _) {
    every sheets.read_observer(_) returned eye { eye.has_one_scale() }
  }

  claim before report.lookup_table(solved, _, _) { solved.dims_with_heat() }

  refuse_to_overwrite_input(options)
  observer = load(options.observer, text => sheets.read_observer(text))
  lamp = load_lamp(options, observer)
  wanted = request.parse(options.white, options.lumens, observer, options.housing)
  housing.check(lamp, wanted.temperatures)

  // These two come last, since other mistakes can break them as well.
  sheets.check_scale(observer) catch problem {
    fail Problem { message: "{options.observer}: {problem.message}" }
  }

  refuse_mixed_up_spectra(options, lamp)

  tolerances = Tolerances {
    color: options.max_error,
    jump: options.max_jump,
    brightness: options.max_lumens_error / 100.0,
  }

  foldback = options.foldback else housing.default_foldback
  by_white =
    parallel.map(wanted.whites, white => sections_of(lamp, white, wanted, foldback, tolerances))
  var sections = List<Section>()
  for own in take by_white { sections.append(own) }

  io.save_or_print(options.out?.path(), add => add(report.lookup_table(lamp, sections, tolerances)))
  for line in report.summary(sections, tolerances).lines() { io.print_error(line) }
}

fn main() -> u8 {
  options = cli.read<Options>("lampmix") catch e { return cli.report(e) }
  run(options) catch e {
    return match e {
      Problem(problem) => io.report(2, "lampmix: {system.unquoted_line(problem.message)}")
      io.Error(reason) => io.report(3, "lampmix: the table wasn't written: {reason}")
    }
  }

  0
}
