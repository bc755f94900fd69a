// Which files and requests the whole command accepts, and what it says of the others.
import server/scenarios { write_file }
import ../main { expect_refusal, lampmix, rows, use_lamp, with_example }
import ../samples { Description, example }

// The example's lamp.json, with a `min_level` that a Description can't hold.
fn with_min_level(value: Str) -> Text {
  samples.lamp_json.utf8_lossy().replace(`"max_level"`, `"min_level": ` + value + `, "max_level"`)
}

// A sheet's header, and its rows from `first` to `last` nanometers.
fn rows_between(sheet: [u8], first: Int, last: Int) -> Text {
  text = sheet.utf8_lossy()
  text.lines()
    .filter(line => not (line.cut(',').0.to_int() is some(nm) and (nm < first or nm > last)))
    .join("\n")
}

// The example's observer, with its x and z columns divided by these.
fn observer_over(x_divisor: F64, z_divisor: F64) -> Text {
  eye = samples.observer()
  var text = ""
  for i, y in eye.y.samples {
    (x, z) = (eye.x.samples[i].value / x_divisor, eye.z.samples[i].value / z_divisor)
    text.add("{y.nanometers},{x},{y.value},{z}\n")
  }

  text
}

// Writes the example's spectra, with each of these channels' cool and hot columns swapped.
fn swap_spectra(channels: [Int]) {
  (cool, hot) = (samples.cool_csv.utf8_lossy(), samples.hot_csv.utf8_lossy())
  var cool_text = "", hot_text = ""
  hot_lines = hot.lines()
  for i, line in cool.lines() {
    var cool_cells = line.split(',').list(), hot_cells = hot_lines[i].split(',').list()
    for channel in channels {
      swap(edit cool_cells[channel + 1], edit hot_cells[channel + 1])
    }

    cool_text.add(cool_cells.join(",") + "\n")
    hot_text.add(hot_cells.join(",") + "\n")
  }

  write_file("cool.csv", cool_text)
  write_file("hot.csv", hot_text)
}

fn in_swedish(sheet: [u8]) -> Text { sheet.utf8_lossy().replace(",", ";").replace(".", ",") }

fn expect_reported(options: Str, start: Str) {
  result = lampmix(options)
  expect result.exit_code == 2 and result.stderr.starts_with("lampmix: {start}")
}

fn expect_example_row() {
  result = lampmix("--white 2700K --lumens 800")
  expect result.stderr == ""
  expect result.stdout.lines()[1..]
    == ["2700K,800.000,ok,683,0,597,0,88,799.798,6.411,60.38,0.26247,0.52738,0.00002,,"]
}

test "a min_level outside the driver's range is refused" with scenarios {
  min_level = each(0, -8, 1024, 4_294_967_296)
  with_example(() => {
    use_lamp(Description { ..example(), min_level })
    expect_refusal(
      "--white 2700K --lumens 800",
      "lamp.json: min_level must be from 1 to max_level, which is 1023",
    )
  })
}

test "a min_level that isn't a whole number is refused by name" with scenarios {
  with_example(() => {
    for value in ["8.5", `"8"`, "null", "true", "[8]", "1e400", "99999999999999999999"] {
      write_file("lamp.json", with_min_level(value))
      result = lampmix("--white 2700K --lumens 800")
      expect result.exit_code == 2 and result.stdout == "" and result.stderr.contains("min_level")
    }

    // This isn't JSON at all, so it has no fields to name.
    write_file("lamp.json", with_min_level("NaN"))
    expect_refusal(
      "--white 2700K --lumens 800",
      "lamp.json: must be JSON, which doesn't allow NaN or Infinity (send null or a string), "
        + "but has one at line 7, column 16",
    )
  })
}

test "a file that stops short is refused" with scenarios {
  (name, sheet, first, last) = each(
    ("observer.csv", samples.observer_csv, 380, 600),
    ("observer.csv", samples.observer_csv, 380, 500),
    ("hot.csv", samples.hot_csv, 400, 630),
    ("cool.csv", samples.cool_csv, 450, 720),
  )
  with_example(() => {
    write_file(name, rows_between(sheet, first, last))
    expect_refusal(
      "--white 2700K --lumens 800",
      "{name}: the wavelengths run from {first} to {last} nm, but must cover 400 to 700 nm",
    )
  })
}

test "an observer from just 400 to 700 nm is enough" with scenarios {
  with_example(() => {
    write_file("observer.csv", rows_between(samples.observer_csv, 400, 700))
    expect rows("--white 2700K --lumens 800")
      == ["2700K,800.000,ok,680,0,599,0,88,800.988,6.411,60.38,0.26194,0.52746,0.00005,,"]
  })
}

test "an observer with semicolons may have commas in its headings" with scenarios {
  header = "Våglängd, nm;x, 2°;y, 2°;z, 2°"
  with_example(() => {
    write_file("observer.csv", in_swedish(samples.observer_csv).replace("nm;x;y;z", header))
    expect_example_row()
  })
}

test "spectra may have lines of empty cells" with scenarios {
  with_example(() => {
    write_file("cool.csv", samples.cool_csv.utf8_lossy() + ",,,,,\n")
    hot = in_swedish(samples.hot_csv).replace("blue\n", "blue\n;;;;;\n")
    write_file("hot.csv", hot + ";;;;;\n;;;;;\n")
    expect_example_row()
  })
}

test "an observer whose columns are out of order is refused" with scenarios {
  swapped = samples.observer_lines(2, 1, 3)
  with_example(() => {
    write_file("observer.csv", swapped[each(0, 1)..].join(""))
    expect_refusal(
      "--white 2700K --lumens 800",
      "observer.csv: expected the columns in the order nm, x, y, z, where z peaks at a shorter "
        + "wavelength than y, and y than x, but x peaks at 550 nm, y at 600 nm and z at 450 nm",
    )
  })
}

test "an observer whose columns each peak at 1 is refused" with scenarios {
  eye = samples.observer()
  with_example(() => {
    write_file("observer.csv", observer_over(eye.x.peak().value, eye.z.peak().value))
    expect_refusal(
      "--white 0.3127:0.3290 --lumens 800",
      "observer.csv: the columns must share one scale, so the areas under x and z must be within 5% "
        + "of that under y, but they're 100.573 for x, 106.856 for y and 60.232 for z",
    )
  })
}

test "there's a table exactly when x and z are within 5% of their true scale" with scenarios {
  (x, z) = (each(10, 94, 96, 104, 106), each(94, 96, 104, 106, 1000))
  with_example(() => {
    write_file("observer.csv", observer_over(100.0 / F64(x), 100.0 / F64(z)))
    result = lampmix("--white 4000K --lumens 800")
    if 95 <= x <= 105 and 95 <= z <= 105 {
      expect result.exit_code == 0 and result.stdout.lines().size == 2
    } else {
      expect result.exit_code == 2 and result.stdout == ""
      expect result.stderr.starts_with("lampmix: observer.csv: the columns must share one scale")
    }
  })
}

test "spectra that are swapped, or the same, are refused" with scenarios {
  (cool, cool_lumens) = each((samples.hot_csv, "2302.906"), (samples.cool_csv, "2746.490"))
  with_example(() => {
    write_file("cool.csv", cool)
    write_file("hot.csv", samples.cool_csv)
    expect_refusal(
      "--white 2700K --lumens 1100",
      "the channels together must give fewer lumens hot than cool, but at full drive they give "
        + "{cool_lumens} lm by --cool cool.csv, and 2746.490 lm by --hot hot.csv",
    )
  })
}

test "there's a table exactly when the channels lose more light to heat than they gain"
    with scenarios {
  losses = [165, 111, 129, 43, -5]  // the example's, in lumens
  bits = each(0..32)
  swapped = [0, 1, 2, 3, 4].filter(i => ((bits >> i) & 1) == 1)
  with_example(() => {
    swap_spectra(swapped)
    result = lampmix("--white 4000K --lumens 800")
    if losses.sum() > 2 * swapped.sum(i => losses[i]) {
      expect result.exit_code == 0 and result.stdout.lines().size == 2
    } else {
      expect result.exit_code == 2 and result.stdout == ""
      expect result.stderr.contains("must give fewer lumens hot than cool")
    }
  })
}

test "a channel that radiates all that it draws at one of the temperatures is refused"
    with scenarios {
  with_example(() => {
    command = "--white 2700K --lumens 800 --housing 25"
    expect lampmix("{command} --housing -273").exit_code == 0
    var description = example()
    description.channels[0].cool_watts = 2.5
    use_lamp(description)
    expect lampmix(command).exit_code == 0
    expect_refusal(
      "{command} --housing -20",
      "red at -20 °C must radiate a part of the power it draws; are the spectra in W/nm?",
    )
  })
}

test "a channel that gives no light at one of the temperatures is refused" with scenarios {
  with_example(() => {
    swap_spectra([0])  // Red now fades as it cools.
    command = "--white 2700K --lumens 800 --housing 25"
    expect lampmix(command).exit_code == 0
    expect_refusal("{command} --housing -100", "red at -100 °C gives no visible light")
  })
}

test "a temperature that the lamp can't be at is refused" with scenarios {
  outside = "°C is outside -273 °C to max_celsius, which is 85 °C"
  (temperatures, message) = each(
    ("80..90+5", "--housing: 90 {outside}"),
    ("86", "--housing: 86 {outside}"),
    ("25 --housing -274", "--housing: -274 {outside}"),
  )
  with_example(() => expect_refusal("--white 2700K --lumens 800 --housing {temperatures}", message))
}

test "a request for more than a million rows is refused" with scenarios {
  options = each(
    "--white 2700K --lumens 1..800/4000000000",
    "--white 1000K..4000001000K+1 --lumens 800",
    "--white 2000K..3000K+1 --lumens 1..800/1000",
  )
  with_example(() => expect_refusal(options, "--white and --lumens ask for more than 1000000 rows"))
}

test "temperatures count toward the million rows" with scenarios {
  with_example(
    () => expect_refusal(
      "--white 2000K..2999K+1 --lumens 1..800/100 --housing 25..75+5",
      "--white, --housing and --lumens ask for more than 1000000 rows",
    )
  )
}

test "any other mistake is reported before an observer's scale or swapped spectra" with scenarios {
  is_swapped = each(false, true)
  with_example(() => {
    write_file("observer.csv", observer_over(1.0, 2.0))
    if is_swapped { swap_spectra([0, 1, 2, 3, 4]) }
    expect_refusal(
      "--white 2700K --lumens 800 --housing 86",
      "--housing: 86 °C is outside -273 °C to max_celsius, which is 85 °C",
    )
    write_file("hot.csv", "")
    expect_refusal("--white 2700K --lumens 800", "hot.csv: the file is empty")
  })
}

// This starts with a mistake for each step of `inputs.read`, and mends one at a time.
test "of several mistakes, the first in a fixed order is reported" with scenarios {
  with_example(() => {
    for name in ["observer.csv", "lamp.json", "cool.csv", "hot.csv"] { write_file(name, "") }
    malformed = "--white a --lumens b --housing c"
    expect_reported("{malformed} --out hot.csv", "--out is one of the input files")
    expect_reported(malformed, "observer.csv: the file is empty")
    write_file("observer.csv", observer_over(1.0, 2.0))
    expect_reported(malformed, "lamp.json: ")
    use_lamp(Description { ..example(), max_celsius: 500 })
    expect_reported(malformed, "cool.csv: the file is empty")
    write_file("cool.csv", samples.hot_csv)
    expect_reported(malformed, "hot.csv: the file is empty")
    write_file("hot.csv", samples.cool_csv)
    expect_reported(malformed, "red at 500 °C")
    use_lamp(example())

    expect_reported(malformed, "--white a")
    expect_reported("--white 1K --lumens b --housing c", "--lumens b")
    expect_reported("--white 1K --lumens 1..9/600000 --housing c", "--housing c")
    expect_reported("--white 1K --lumens 1..9/600000 --housing 86..87+1", "--white, --housing and")
    expect_reported("--white 1K --lumens 800 --housing 86", "--white: a black body at 1K")
    expect_reported("--white 2700K --lumens 800 --housing 86", "--housing: 86 °C is outside")

    expect_reported("--white 2700K --lumens 800", "observer.csv: the columns must share one scale")
    write_file("observer.csv", samples.observer_csv)
    expect_reported("--white 2700K --lumens 800", "the channels together must give fewer lumens")
  })
}
