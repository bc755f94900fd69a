// Reads the files and the request, and refuses any mistake in them.
import cli
import io
import ./lamp { Lamp }
import ./lamp_file
import ./options { Options }
import ./problem { Problem }
import ./request { Request }
import ./sheets

const coldest_celsius = -273

// Every check that follows the command line's own is made from here. Only the first mistake is
// reported, so the engineer sees this order.
pub fn read(options: Options) -> (Lamp, Request) {
  claim if succeeds { result.0.dims_with_heat() }
  claim if succeeds {
    temperatures = result.1.temperatures
    (every celsius in temperatures { -273 <= celsius and F64(celsius) <= result.0.max_celsius })
      and every t in 1..temperatures.size { temperatures[t - 1] < temperatures[t] }
  }

  check_out_is_no_input(options)

  // Each file by itself: its form, and a sheet's range of wavelengths. In the observer, also the
  // order of the peaks and the height of y's.
  observer = load(options.observer, text => sheets.read_observer(text))
  description = load(options.lamp, text => lamp_file.parse(text))
  cool = load(options.cool, text => sheets.read_spectra(text, description.names()))
  hot = load(options.hot, text => sheets.read_spectra(text, description.names()))

  // The files together: each channel has to give light and heat at the description's temperatures.
  lamp = description.lamp(observer, cool, hot)

  // The request: each option's form, the number of rows, and then that each black body glows.
  wanted = request.parse(options.white, options.lumens, options.housing, observer)
  check_temperatures(lamp, wanted.temperatures)

  // These two come last, since other mistakes can break them as well.
  sheets.check_one_scale(observer) catch problem { fail in_file(options.observer, problem) }
  check_dims_with_heat(options, lamp)

  (lamp, wanted)
}

fn in_file(file: cli.File, problem: Problem) -> Problem {
  Problem { message: "{file}: {problem.message}" }
}

fn load<T: Owned>(file: cli.File, parse: fn(Str) -> T fails Problem) -> T {
  text = io.read_text(file.path()) catch e { fail Problem { message: e.unquoted() } }
  parse(text) catch problem { fail in_file(file, problem) }
}

fn check_out_is_no_input(options: Options) {
  out = options.out else return
  for input in [options.lamp, options.cool, options.hot, options.observer] {
    if io.is_same_file(out.path(), input.path()) {
      fail Problem { message: "--out is one of the input files" }
    }
  }
}

// Refuses a temperature that the lamp can't be at, or where its measurements make no sense.
fn check_temperatures(lamp: Lamp, temperatures: [Int]) {
  claim if succeeds {
    every celsius in temperatures { -273 <= celsius and F64(celsius) <= lamp.max_celsius }
  }

  for celsius in temperatures {
    if not (celsius >= coldest_celsius and F64(celsius) <= lamp.max_celsius) {
      fail Problem {
        message: "--housing: {celsius} °C is outside {coldest_celsius} °C to max_celsius, which is "
          + "{lamp.max_celsius} °C",
      }
    }

    lamp_file.check_channels(lamp, F64(celsius))
  }
}

// Catches spectra that are swapped, or the same. A single channel may gain light as it warms.
fn check_dims_with_heat(options: Options, lamp: Lamp) {
  claim succeeds == lamp.dims_with_heat()

  (cool, hot) = (lamp.cool_lumens(), lamp.hot_lumens())
  if not (hot < cool) {
    fail Problem {
      message: "the channels together must give fewer lumens hot than cool, but at full drive they "
        + "give {cool.to_fixed(3)} lm by --cool {options.cool}, and {hot.to_fixed(3)} lm by --hot "
        + "{options.hot}",
    }
  }
}
