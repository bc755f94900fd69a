// The command line.
import cli
import ./tolerance { Tolerances }

const defaults = Tolerances {}

type OneOrMore = List<Text> where it.size > 0, "is needed"
type Positive = F64 where it > 0.0, "must be above 0"

// Solves the drive levels for a five-color lamp's whites, allowing for its own heat.
pub data Options {
  lamp: cli.File,  // the housing, the driver and the channels, as JSON
  cool: cli.File,  // the spectra at the lower temperature, as CSV
  hot: cli.File,  // the spectra at the higher temperature, as CSV
  observer: cli.File,  // the eye's color matching functions, as CSV
  white: OneOrMore,  // 2700K, 2700K..6500K+100, or 0.3127:0.3290 for x:y
  lumens: OneOrMore,  // 800, or 5..800/32 for 32 steps of equal ratio
  housing: List<Text>,  // the housing's temperature in °C: 60, or -20..85+5 for steps of 5
  foldback: Positive?,  // how far below max_celsius the lamp starts to fade (default: 5)
  out: cli.File?,  // where to save the table, in place of printing it
  max_error: Positive = defaults.color,  // the color error to allow, in u′v′
  max_jump: Positive = defaults.jump,  // the shift to allow between steps, in u′v′
  max_lumens_error: Positive = 100.0 * defaults.brightness,  // the brightness error to allow
} where foldback is none or not housing.is_empty(), "--foldback needs --housing"

Options is cli.Cli {
  white as "--white WHITE",
  lumens as "--lumens LUMENS",
  housing as "--housing CELSIUS",
  foldback as "--foldback KELVINS",
  max_error as "--max-error DISTANCE",
  max_jump as "--max-jump DISTANCE",
  max_lumens_error as "--max-lumens-error PERCENT"
}

pub fn Options.tolerances(self) -> Tolerances {
  Tolerances { color: @max_error, jump: @max_jump, brightness: @max_lumens_error / 100.0 }
}
