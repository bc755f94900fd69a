// These tests run the real main on a simulated machine that holds the example's files.
import server/scenarios { CommandResult, check_all_or_nothing, read_file, run_command, write_file }
import ./samples { Description, example }

const sources = "--lamp lamp.json --cool cool.csv --hot hot.csv --observer observer.csv"

fn with_example(scene: fn()) {
  scenarios.run(main, autostart: false, () => {
    write_file("lamp.json", samples.lamp_json)
    write_file("cool.csv", samples.cool_csv)
    write_file("hot.csv", samples.hot_csv)
    write_file("observer.csv", samples.observer_csv)
    scene()
  })
}

fn use_lamp(description: Description) { write_file("lamp.json", description.json()) }

// The table's lines, without its headings.
fn rows(options: Str) -> List<Text> {
  result = run_command("{sources} {options}")
  expect result.exit_code == 0
  result.stdout.lines()[1..].map(line => "{line}")
}

fn refused(message: Str) -> CommandResult {
  CommandResult { exit_code: 2, stderr: "lampmix: {message}\n" }
}

test "the table has a row for each white and brightness" with scenarios {
  with_example(() => {
    result = run_command("{sources} --white 2700K --white 0.05:0.4 --lumens 1500 --lumens 2")
    expect result.exit_code == 0
    expect result.stdout.lines() == [
      "white,wanted_lumens,status,level_red,level_amber,level_lime,level_green,level_blue,"
        + "lumens,watts,celsius,u_prime,v_prime,color_error,settled_shift,instant_shift",
      "2700K,2.000,off_color+off_brightness,2,0,2,0,0,2.923,0.020,25.11,0.26742,0.54628,0.01952,,",
      "2700K,1500.000,heat_limited+jump,1023,223,813,0,137,1137.124,10.262,84.98,"
        + "0.26253,0.52743,0.00006,0.01948,0.02664",
      "0.05:0.4,2.000,unreachable,,,,,,,,,,,,,",
      "0.05:0.4,1500.000,unreachable,,,,,,,,,,,,,",
    ]
  })
}

test "the tolerances decide what's flagged" with scenarios {
  with_example(() => {
    loose = "--max-error 0.1 --max-jump 0.1 --max-lumens-error 60"
    table_text = run_command("{sources} --white 2700K --lumens 2..1000/4 {loose}").stdout
    expect table_text.count(",ok,") == 4
  })
}

test "--out saves the table, but never over an input" with scenarios {
  with_example(() => {
    command = "{sources} --white 4000K --lumens 500"
    expect run_command("{command} --out table.csv").stdout == ""
    expect read_file("table.csv") == run_command(command).stdout
    expect run_command("{command} --out ./hot.csv") == refused("--out is one of the input files")
    expect read_file("hot.csv") == samples.hot_csv.utf8_lossy()
  })
}

test "a table that can't be saved exits with 3, and leaves no file" with scenarios {
  with_example(() => {
    result = run_command("{sources} --white 2700K --lumens 800 --out missing/table.csv")
    expect result.exit_code == 3 and result.stdout == ""
    expect result.stderr.starts_with("lampmix: the table wasn't written")
    expect read_file("missing/table.csv") is none
  })
}

test "a crash leaves the old table or the new one" with scenarios {
  with_example(() => {
    write_file("table.csv", "old")
    check_all_or_nothing("{sources} --white 4000K --lumens 500 --out table.csv")
  })
}

test "a mistake in a file is reported with the file's name" with scenarios {
  with_example(() => {
    command = "{sources} --white 4000K --lumens 500"
    expect run_command(command.replace("hot.csv", "x.csv"))
      == refused("x.csv: no such file or folder")
    write_file("hot.csv", "nm,red\n400,1\n410,x\n")
    expect run_command(command) == refused(`hot.csv: line 3: "x" isn't a number`)
  })
}

// A sheet's header, and its rows from `first` to `last` nanometers.
fn rows_between(sheet: [u8], first: Int, last: Int) -> Text {
  text = sheet.utf8_lossy()
  text.lines()
    .filter(line => not (line.cut(',').0.to_int() is some(nm) and (nm < first or nm > last)))
    .join("\n")
}

// The request is refused with this message, whether it's printed or saved.
fn expect_refusal(options: Str, message: Str) {
  write_file("table.csv", "old")
  expect run_command("{sources} {options}") == refused(message)
  expect run_command("{sources} {options} --out table.csv") == refused(message)
  expect read_file("table.csv") == "old"
}

test "a file that stops short is refused" with scenarios {
  (name, sheet, first, last) = each(
    ("observer.csv", samples.observer_csv, 380, 600),
    ("observer.csv", samples.observer_csv, 380, 500),
    ("hot.csv", samples.hot_csv, 400, 630),
    ("cool.csv", samples.cool_csv, 450, 720),
  )
  with_example(() => {
    write_file(name, rows_between(sheet, first, last))
    expect_refusal(
      "--white 2700K --lumens 800",
      "{name}: the wavelengths run from {first} to {last} nm, but must cover 400 to 700 nm",
    )
  })
}

test "an observer from just 400 to 700 nm is enough" with scenarios {
  with_example(() => {
    write_file("observer.csv", rows_between(samples.observer_csv, 400, 700))
    expect rows("--white 2700K --lumens 800")
      == ["2700K,800.000,ok,680,0,599,0,88,800.988,6.411,60.38,0.26194,0.52746,0.00005,,"]
  })
}

test "an observer whose columns are out of order is refused" with scenarios {
  swapped = samples.observer_csv.utf8_lossy().lines().map(line => {
    [nm, x, y, z] = line.split(',').list() else panic("it has four columns")
    "{nm},{y},{x},{z}\n"
  })

  with_example(() => {
    write_file("observer.csv", swapped[each(0, 1)..].join(""))
    expect_refusal(
      "--white 2700K --lumens 800",
      "observer.csv: expected the columns in the order nm, x, y, z, where z peaks at a shorter "
        + "wavelength than y, and y than x, but x peaks at 550 nm, y at 600 nm and z at 450 nm",
    )
  })
}

test "a request for more than a million rows is refused" with scenarios {
  options = each(
    "--white 2700K --lumens 1..800/4000000000",
    "--white 1000K..4000001000K+1 --lumens 800",
    "--white 2000K..3000K+1 --lumens 1..800/1000",
  )
  with_example(() => expect_refusal(options, "--white and --lumens ask for more than 1000000 rows"))
}

test "a wrong command line exits with 2, and prints no table" with scenarios {
  with_example(() => {
    for options in ["--lumens 5", "--white 4000K", "--white 4000K --lumens 5 --max-jump 0"] {
      result = run_command("{sources} {options}")
      expect result.exit_code == 2 and result.stdout == ""
    }
  })
}

test "the summary shows where the jumps and other faults are" with scenarios {
  with_example(() => {
    result = run_command("{sources} --white 2700K --white 0.05:0.4 --lumens 2..1500/24 --out t.csv")
    expect result.stderr.lines() == [
      "2700K: dimmed by heat: 1500.000 lm",
      "2700K: color is off after rounding: 2.000 to 6.325 lm, 14.999 lm",
      "2700K: brightness is off after rounding: 2.000 to 6.325 lm, 11.247 to 14.999 lm",
      "2700K: visible color jumps: 3.557 to 26.672 lm, 474.330 to 1124.834 lm",
      "0.05:0.4: unreachable: 2.000 to 1500.000 lm",
    ]
    expect run_command("{sources} --white 2700K --lumens 100..200/3").stderr == ""
  })
}

test "a lamp that overheats on its lowest levels is off, and has no color" with scenarios {
  with_example(() => {
    use_lamp(Description { ..example(), max_level: 1, kelvins_per_watt: 100 })
    result = run_command("{sources} --white 4000K --lumens 100 --lumens 200")
    expect result.stdout.lines()[1..] == [
      "4000K,100.000,heat_limited,0,0,0,0,0,0.000,0.000,25.00,,,,,",
      "4000K,200.000,heat_limited,0,0,0,0,0,0.000,0.000,25.00,,,,,",
    ]
    expect result.exit_code == 0
    expect result.stderr == "4000K: dimmed by heat: 100.000 to 200.000 lm\n"
  })
}

test "at the heat limit, the brightest levels that keep the color are taken" with scenarios {
  with_example(() => {
    use_lamp(Description { ..example(), max_level: 255, kelvins_per_watt: 60 })
    expect rows("--white 2960K --lumens 2000 --max-error 0.001")
      == ["2960K,2000.000,heat_limited,41,1,36,0,7,177.889,1.565,84.68,0.25141,0.52150,0.00094,,"]
  })
}

// The white and the brightness of each row.
fn keys_for(options: Str) -> List<Text> {
  rows(options).map(line => line.split(',').list()[..2].join(" "))
}

test "a white or a brightness that's asked for twice has one row" with scenarios {
  with_example(() => {
    expect keys_for("--white 2700K --lumens 5..500/3 --lumens 50")
      == ["2700K 5.000", "2700K 50.000", "2700K 500.000"]
    expect keys_for("--white 4000K --white 3000K..4000K+1000 --lumens 5")
      == ["4000K 5.000", "3000K 5.000"]
  })
}

test "each white has its own rows, in the order given and from the dimmest up" with scenarios {
  with_example(() => {
    whites = "--white 4000K --white 3000K..4000K+1000 --white 0.05:0.4"
    result = run_command("{sources} {whites} --lumens 5..500/3 --lumens 50")
    expect result.exit_code == 0 and result.stderr.contains("0.05:0.4: unreachable")
    expect result.stdout.lines()[1..] == [
      "4000K,5.000,off_color+off_brightness,2,0,3,0,1,4.058,0.029,25.15,0.23780,0.50572,0.01334,,",
      "4000K,50.000,jump,20,0,39,0,14,50.342,0.352,26.85,0.22443,0.50194,0.00072,0.01389,0.01356",
      "4000K,500.000,jump,227,0,402,0,144,"
        + "500.797,3.667,44.68,0.22508,0.50158,0.00008,0.00074,0.00444",
      "3000K,5.000,off_color+off_brightness,3,0,4,0,1,5.519,0.039,25.20,0.24519,0.51586,0.00774,,",
      "3000K,50.000,jump,29,0,35,0,7,48.985,0.344,26.81,0.25139,0.52189,0.00096,0.00866,0.00899",
      "3000K,500.000,jump,332,0,373,0,75,"
        + "499.962,3.722,45.08,0.25062,0.52137,0.00009,0.00093,0.00458",
      "0.05:0.4,5.000,unreachable,,,,,,,,,,,,,",
      "0.05:0.4,50.000,unreachable,,,,,,,,,,,,,",
      "0.05:0.4,500.000,unreachable,,,,,,,,,,,,,",
    ]
  })
}

test "--max-jump and --max-lumens-error each decide their own flag" with scenarios {
  with_example(() => {
    options = "--white 0.3127:0.3290 --lumens 20 --lumens 30 --lumens 300 --lumens 1100"
    result = run_command("{sources} {options} --max-jump 0.004 --max-lumens-error 1")
    expect result.exit_code == 0 and result.stderr.contains("visible color jumps")
    expect result.stdout.lines()[1..] == [
      "0.3127:0.3290,20.000,off_brightness,4,0,16,0,10,"
        + "19.358,0.140,25.73,0.20053,0.46851,0.00271,,",
      "0.3127:0.3290,30.000,ok,6,0,25,0,16,"
        + "30.145,0.218,26.13,0.19959,0.46668,0.00241,0.00206,0.00203",
      "0.3127:0.3290,300.000,ok,59,0,255,0,158,"
        + "299.341,2.186,36.49,0.19777,0.46838,0.00009,0.00249,0.00232",
      "0.3127:0.3290,1100.000,jump,285,0,1009,0,615,"
        + "1100.533,8.646,72.03,0.19782,0.46834,0.00002,0.00007,0.00488",
    ]
  })
}

test "a lamp in a large housing is limited by the driver" with scenarios {
  with_example(() => {
    use_lamp(Description { ..example(), kelvins_per_watt: 2 })
    result = run_command("{sources} --white 4000K --lumens 5000")
    expect result.exit_code == 0
    expect result.stderr == "4000K: dimmed by the driver's range: 5000.000 lm\n"
    expect result.stdout.lines()[1..] == [
      "4000K,5000.000,drive_limited,918,1023,1023,1023,789,"
        + "2485.583,22.161,54.53,0.22509,0.50167,0.00001,,",
    ]
  })
}

test "a fine driver has other levels for each of its dimmest steps" with scenarios {
  with_example(() => {
    use_lamp(Description { ..example(), max_level: 16_777_216 })
    expect rows("--white 2700K --lumens 0.01..0.0104/3") == [
      "2700K,0.0100,ok,108,0,112,0,17,0.010,0.000,25.00,0.26254,0.52755,0.00017,,",
      "2700K,0.0102,ok,111,0,115,0,18,0.010,0.000,25.00,0.26254,0.52698,0.00041,0.00057,0.00057",
      "2700K,0.0104,ok,113,0,117,0,18,0.010,0.000,25.00,0.26262,0.52730,0.00017,0.00033,0.00033",
    ]
  })
}

test "dim steps get the decimals that tell them apart" with scenarios {
  with_example(() => {
    expect keys_for("--white 2700K --lumens 0.01..0.0104/3")
      == ["2700K 0.0100", "2700K 0.0102", "2700K 0.0104"]
    expect run_command("{sources} --white 0.05:0.4 --lumens 0.0002").stderr
      == "0.05:0.4: unreachable: 0.0002 lm\n"
  })
}

test "--housing gives a row for each white, temperature and brightness" with scenarios {
  with_example(() => {
    result = run_command("{sources} --white 2700K --lumens 100 --lumens 800 --housing 25..85+30")
    expect result.exit_code == 0
    expect result.stdout.lines() == [
      "white,housing_celsius,wanted_lumens,status,"
        + "level_red,level_amber,level_lime,level_green,level_blue,"
        + "lumens,watts,heat_watts,u_prime,v_prime,color_error,shift,midway_error",
      "2700K,25,100.000,ok,67,0,69,0,11,100.646,0.712,0.415,0.26291,0.52663,0.00088,,",
      "2700K,25,800.000,ok,529,0,549,0,84,799.096,5.638,3.290,0.26247,0.52741,0.00002,0.00090,",
      "2700K,55,100.000,ok,82,0,74,0,11,100.423,0.787,0.479,0.26234,0.52735,0.00015,,0.00084",
      "2700K,55,800.000,ok,654,0,589,0,87,"
        + "799.671,6.269,3.814,0.26249,0.52746,0.00007,0.00019,0.00074",
      "2700K,85,100.000,heat_limited+drift,0,0,0,0,0,0.000,0.000,0.000,,,,,0.00663",
      "2700K,85,800.000,heat_limited+drift,0,0,0,0,0,0.000,0.000,0.000,,,,,0.00613",
    ]
    expect result.stderr.lines() == [
      "2700K at 85 °C: dimmed by heat: 100.000 to 800.000 lm",
      "2700K at 85 °C: color drifts between temperatures: 100.000 to 800.000 lm",
    ]
  })
}

test "the lamp fades near its limit, and a temperature that's asked for twice has one row"
    with scenarios {
  with_example(() => {
    options =
      "--white 2700K --lumens 2000 --lumens 400 --housing 84 --housing 81..82+1 --housing 82"
    expect rows(options) == [
      "2700K,81,400.000,ok,412,0,315,0,45,399.836,3.534,2.236,0.26249,0.52741,0.00002,,",
      "2700K,81,2000.000,heat_limited,982,0,751,0,107,"
        + "953.186,8.424,5.329,0.26247,0.52746,0.00007,0.00005,",
      "2700K,82,400.000,ok,416,0,316,0,45,399.916,3.553,2.251,0.26243,0.52744,0.00007,,0.00014",
      "2700K,82,2000.000,heat_limited,739,0,561,0,80,"
        + "710.086,6.310,3.998,0.26247,0.52742,0.00003,0.00005,0.00005",
      "2700K,84,400.000,heat_limited,248,0,185,0,26,"
        + "232.981,2.094,1.331,0.26267,0.52761,0.00029,,0.00027",
      "2700K,84,2000.000,heat_limited,248,0,185,0,26,"
        + "232.981,2.094,1.331,0.26267,0.52761,0.00029,0.00000,0.00016",
    ]
  })
}

test "--foldback sets where the fading starts" with scenarios {
  with_example(() => {
    options = "--white 4000K --lumens 400 --lumens 2000 --housing 60..75+15 --foldback 20"
    expect rows(options) == [
      "4000K,60,400.000,ok,204,0,333,0,118,400.877,3.069,1.863,0.22504,0.50157,0.00010,,",
      "4000K,60,2000.000,heat_limited,485,286,1023,0,415,"
        + "1375.256,10.657,6.666,0.22511,0.50166,0.00002,0.00012,",
      "4000K,75,400.000,ok,232,0,344,0,120,399.873,3.218,1.991,0.22509,0.50173,0.00008,,0.00011",
      "4000K,75,2000.000,heat_limited,388,0,575,0,201,"
        + "668.464,5.382,3.330,0.22511,0.50164,0.00002,0.00009,0.00014",
    ]
  })
}

test "a color is unreachable at just the temperatures that can't mix it" with scenarios {
  with_example(() => {
    options = "--white 0.512:0.206 --white 0.612:0.386 --lumens 150 --housing -20..40+30"
    expect rows(options) == [
      "0.512:0.206,-20,150.000,unreachable,,,,,,,,,,,,,",
      "0.512:0.206,10,150.000,ok,349,0,0,0,111,149.524,1.778,0.915,0.46110,0.41651,0.00073,,",
      "0.512:0.206,40,150.000,ok,426,0,2,0,116,"
        + "149.605,2.077,1.150,0.46048,0.41670,0.00013,,0.00065",
      "0.612:0.386,-20,150.000,ok,101,128,0,0,0,149.256,1.199,0.743,0.38201,0.54216,0.00003,,",
      "0.612:0.386,10,150.000,ok,118,139,0,0,0,"
        + "149.139,1.312,0.841,0.38208,0.54213,0.00006,,0.00028",
      "0.612:0.386,40,150.000,unreachable,,,,,,,,,,,,,",
    ]
  })
}

test "drift comes after the other flags" with scenarios {
  with_example(() => {
    options = "--white 2700K --lumens 5..20/3 --housing 30 --housing 60"
    expect rows(options) == [
      "2700K,30,5.000,off_color+off_brightness,4,0,4,0,1,"
        + "5.800,0.043,0.025,0.26216,0.51594,0.01145,,",
      "2700K,30,10.000,jump,7,0,7,0,1,10.113,0.072,0.043,0.26373,0.52851,0.00168,0.01266,",
      "2700K,30,20.000,ok,14,0,14,0,2,20.226,0.145,0.085,0.26373,0.52851,0.00168,0.00000,",
      "2700K,60,5.000,off_color+off_brightness+drift,5,0,4,0,1,"
        + "5.506,0.046,0.028,0.26709,0.51518,0.01305,,0.01572",
      "2700K,60,10.000,off_brightness+jump+drift,8,0,7,0,1,"
        + "9.388,0.075,0.046,0.26262,0.52795,0.00057,0.01353,0.00583",
      "2700K,60,20.000,ok,17,0,15,0,2,20.069,0.160,0.098,0.26220,0.52915,0.00178,0.00127,0.00228",
    ]
  })
}

test "a held lamp that doesn't use up its allowance is limited by the driver" with scenarios {
  with_example(() => {
    use_lamp(Description { ..example(), kelvins_per_watt: 2 })
    options = "--white 6500K --lumens 5000 --housing 40..70+30"
    expect rows(options) == [
      "6500K,40,5000.000,drive_limited,787,0,1023,916,1023,"
        + "1823.758,16.102,10.049,0.20043,0.46568,0.00002,,",
      "6500K,70,5000.000,drive_limited,956,0,1023,942,1023,"
        + "1732.993,16.565,10.637,0.20043,0.46566,0.00000,,0.00055",
    ]
  })
}

test "a temperature that the lamp can't be at is refused" with scenarios {
  outside = "°C is outside -273 °C to max_celsius, which is 85 °C"
  (temperatures, message) = each(
    ("80..90+5", "--housing: 90 {outside}"),
    ("86", "--housing: 86 {outside}"),
    ("25 --housing -274", "--housing: -274 {outside}"),
  )
  with_example(() => expect_refusal("--white 2700K --lumens 800 --housing {temperatures}", message))
}

test "a channel that radiates all that it draws at one of the temperatures is refused"
    with scenarios {
  with_example(() => {
    command = "--white 2700K --lumens 800 --housing 25"
    expect run_command("{sources} {command} --housing -273").exit_code == 0
    var description = example()
    description.channels[0].cool_watts = 2.5
    use_lamp(description)
    expect run_command("{sources} {command}").exit_code == 0
    expect_refusal(
      "{command} --housing -20",
      "red at -20 °C must radiate a part of the power it draws; are the spectra in W/nm?",
    )
  })
}

test "a channel that gives no light at one of the temperatures is refused" with scenarios {
  with_example(() => {
    swap_spectra([0])  // Red now fades as it cools.
    command = "--white 2700K --lumens 800 --housing 25"
    expect run_command("{sources} {command}").exit_code == 0
    expect_refusal("{command} --housing -100", "red at -100 °C gives no visible light")
  })
}

test "temperatures count toward the million rows" with scenarios {
  with_example(
    () => expect_refusal(
      "--white 2000K..2999K+1 --lumens 1..800/100 --housing 25..75+5",
      "--white, --housing and --lumens ask for more than 1000000 rows",
    )
  )
}

test "--foldback has to be a number above 0, and needs --housing" with scenarios {
  with_example(() => {
    command = "{sources} --white 2700K --lumens 800"
    for foldback in ["0", "-5", "nan", "inf", "wide"] {
      result = run_command("{command} --housing 60 --foldback {foldback}")
      expect result.exit_code == 2 and result.stdout == ""
    }

    alone = run_command("{command} --foldback 5")
    expect alone.exit_code == 2 and alone.stdout == ""
    expect alone.stderr.contains("--foldback needs --housing")
    expect run_command("{command} --housing 84 --foldback 0.5").stdout.contains(",ok,")
  })
}

test "a min_level outside the driver's range is refused" with scenarios {
  min_level = each(0, -8, 1024, 4_294_967_296)
  with_example(() => {
    use_lamp(Description { ..example(), min_level })
    expect_refusal(
      "--white 2700K --lumens 800",
      "lamp.json: min_level must be from 1 to max_level, which is 1023",
    )
  })
}

// The example's lamp.json, with a `min_level` that a Description can't hold.
fn with_min_level(value: Str) -> Text {
  samples.lamp_json.utf8_lossy().replace(`"max_level"`, `"min_level": ` + value + `, "max_level"`)
}

test "a min_level that isn't a whole number is refused by name" with scenarios {
  with_example(() => {
    for value in ["8.5", `"8"`, "null", "true", "[8]", "1e400", "99999999999999999999"] {
      write_file("lamp.json", with_min_level(value))
      result = run_command("{sources} --white 2700K --lumens 800")
      expect result.exit_code == 2 and result.stdout == "" and result.stderr.contains("min_level")
    }

    // This isn't JSON at all, so it has no fields to name.
    write_file("lamp.json", with_min_level("NaN"))
    expect_refusal(
      "--white 2700K --lumens 800",
      "lamp.json: must be JSON, which doesn't allow NaN or Infinity (send null or a string), "
        + "but has one at line 7, column 16",
    )
  })
}

test "a level below min_level becomes 0 or min_level, whichever rounding is better" with scenarios {
  with_example(() => {
    use_lamp(Description { ..example(), min_level: 8 })
    expect rows("--white 2700K --lumens 20 --lumens 45 --lumens 200") == [
      "2700K,20.000,off_color,13,0,14,0,0,20.046,0.135,25.72,0.26196,0.54682,0.01944,,",
      "2700K,45.000,off_color+jump,31,0,32,0,8,"
        + "46.523,0.338,26.77,0.26096,0.51601,0.01149,0.03083,0.03085",
      "2700K,200.000,jump,139,0,140,0,21,"
        + "200.167,1.446,32.68,0.26232,0.52764,0.00030,0.01171,0.01219",
    ]
    expect rows("--white 6500K --lumens 2 --lumens 20 --lumens 45") == [
      "6500K,2.000,off_color+off_brightness,0,0,8,0,8,9.087,0.070,25.36,0.17861,0.42463,0.04648,,",
      "6500K,20.000,off_color+off_brightness+jump,8,0,17,0,11,"
        + "21.971,0.165,25.85,0.21985,0.46910,0.01972,0.06065,0.06073",
      "6500K,45.000,jump,9,0,37,0,24,44.620,0.324,26.68,0.19985,0.46574,0.00058,0.02028,0.02019",
    ]
  })
}

test "a channel that joins a bright mix skips the levels below min_level too" with scenarios {
  with_example(() => {
    use_lamp(Description { ..example(), min_level: 16 })
    expect rows("--white 6500K --lumens 1123 --lumens 1126 --lumens 1130") == [
      "6500K,1123.000,ok,329,0,1023,0,651,1121.397,8.992,73.94,0.20033,0.46558,0.00013,,",
      "6500K,1126.000,ok,323,16,1023,0,654,"
        + "1128.229,9.066,74.46,0.20059,0.46580,0.00021,0.00034,0.00042",
      "6500K,1130.000,ok,317,22,1023,0,657,"
        + "1130.168,9.084,74.60,0.20044,0.46565,0.00002,0.00021,0.00019",
    ]
  })
}

test "min_level holds with --housing" with scenarios {
  with_example(() => {
    use_lamp(Description { ..example(), min_level: 8 })
    expect rows("--white 2700K --lumens 30 --lumens 100 --housing 20 --housing 60") == [
      "2700K,20,30.000,off_color,19,0,20,0,0,29.329,0.196,0.115,0.26517,0.54654,0.01933,,",
      "2700K,20,100.000,jump,64,0,68,0,10,99.962,0.693,0.402,0.26233,0.52822,0.00084,0.01854,",
      "2700K,60,30.000,off_color+drift,26,0,23,0,0,"
        + "30.599,0.236,0.146,0.26430,0.54633,0.01903,,0.01925",
      "2700K,60,100.000,jump,86,0,75,0,11,"
        + "100.677,0.806,0.494,0.26279,0.52747,0.00032,0.01892,0.00084",
    ]
  })
}

test "a channel that's lit at only one of two temperatures is at min_level midway" with scenarios {
  with_example(() => {
    use_lamp(Description { ..example(), min_level: 16 })
    expect rows("--white 6500K --lumens 1140 --housing 65 --housing 70") == [
      "6500K,65,1140.000,ok,310,0,1019,0,651,1139.043,8.943,5.358,0.20041,0.46566,0.00002,,",
      "6500K,70,1140.000,ok,310,18,1023,0,657,"
        + "1139.724,9.059,5.467,0.20046,0.46570,0.00004,,0.00045",
    ]
  })
}

test "a min_level of 1 changes nothing" with scenarios {
  with_example(() => {
    command = "{sources} --white 2700K --lumens 0.1..2000/20{each("", " --housing 25..85+30")}"
    without = run_command(command)
    use_lamp(Description { ..example(), min_level: 1 })
    expect rows("--white 2700K --lumens 20 --lumens 45 --lumens 200") == [
      "2700K,20.000,ok,13,0,13,0,2,19.055,0.135,25.71,0.26484,0.52723,0.00236,,",
      "2700K,45.000,jump,31,0,32,0,5,46.384,0.329,26.73,0.26230,0.52699,0.00044,0.00255,0.00226",
      "2700K,200.000,ok,139,0,140,0,21,200.167,1.446,32.68,0.26232,0.52764,0.00030,0.00065,0.00193",
    ]
    expect run_command(command) == without
  })
}

test "just below the allowance, a row keeps its color" with scenarios {
  with_example(() => {
    faded = "--housing 84 --foldback 20"
    use_lamp(Description { ..example(), min_level: 8 })
    expect rows("--white 4100K --lumens 58 --lumens 60 {faded}") == [
      "4100K,84,58.000,ok,0,40,34,0,20,57.366,0.477,0.322,0.22350,0.49935,0.00049,,",
      "4100K,84,60.000,heat_limited+jump,32,8,51,0,19,"
        + "61.752,0.514,0.327,0.22502,0.50197,0.00273,0.00303,",
    ]

    kept = "0,16,3,0,2,49.782,0.455,0.327,0.26874,0.52701,0.00280"
    use_lamp(Description { ..example(), min_level: 2, max_level: 255 })
    expect rows("--white 2600K --lumens 51 --lumens 52 --lumens 800 {faded}") == [
      "2600K,84,51.000,ok,{kept},,",
      "2600K,84,52.000,heat_limited,{kept},0.00000,",
      "2600K,84,800.000,heat_limited,{kept},0.00000,",
    ]

    warm = "8,31,3,0,2,92.396,0.923,0.662,0.30460,0.53604,0.00262"
    expect rows("--white 2000K --lumens 92 --lumens 93 --housing 83 --foldback 20")
      == ["2000K,83,92.000,ok,{warm},,", "2000K,83,93.000,heat_limited,{warm},0.00000,"]
  })
}

test "just below the temperature limit, a row keeps its color" with scenarios {
  with_example(() => {
    kept = "255,38,105,0,0,724.313,7.270,81.71,0.31379,0.54249,0.00291"
    use_lamp(Description { ..example(), min_level: 8, max_level: 255, kelvins_per_watt: 12 })
    expect rows("--white 1900K --lumens 722 --lumens 733 --lumens 800") == [
      "1900K,722.000,ok,{kept},,",
      "1900K,733.000,heat_limited,{kept},0.00000,0.00000",
      "1900K,800.000,heat_limited,{kept},0.00000,0.00000",
    ]
  })
}

// The example's observer, with its x and z columns divided by these.
fn observer_over(x_divisor: F64, z_divisor: F64) -> Text {
  eye = samples.observer()
  var text = ""
  for i, y in eye.y.samples {
    (x, z) = (eye.x.samples[i].value / x_divisor, eye.z.samples[i].value / z_divisor)
    text.add("{y.nanometers},{x},{y.value},{z}\n")
  }

  text
}

test "an observer whose columns each peak at 1 is refused" with scenarios {
  eye = samples.observer()
  with_example(() => {
    write_file("observer.csv", observer_over(eye.x.peak().value, eye.z.peak().value))
    expect_refusal(
      "--white 0.3127:0.3290 --lumens 800",
      "observer.csv: the columns must share one scale, so the areas under x and z must be within 5% "
        + "of that under y, but they're 100.573 for x, 106.856 for y and 60.232 for z",
    )
  })
}

test "there's a table exactly when x and z are within 5% of their true scale" with scenarios {
  (x, z) = (each(10, 94, 96, 104, 106), each(94, 96, 104, 106, 1000))
  with_example(() => {
    write_file("observer.csv", observer_over(100.0 / F64(x), 100.0 / F64(z)))
    result = run_command("{sources} --white 4000K --lumens 800")
    if 95 <= x <= 105 and 95 <= z <= 105 {
      expect result.exit_code == 0 and result.stdout.lines().size == 2
    } else {
      expect result.exit_code == 2 and result.stdout == ""
      expect result.stderr.starts_with("lampmix: observer.csv: the columns must share one scale")
    }
  })
}

test "any other mistake is reported before an observer's scale or swapped spectra" with scenarios {
  is_swapped = each(false, true)
  with_example(() => {
    write_file("observer.csv", observer_over(1.0, 2.0))
    if is_swapped { swap_spectra([0, 1, 2, 3, 4]) }
    expect_refusal(
      "--white 2700K --lumens 800 --housing 86",
      "--housing: 86 °C is outside -273 °C to max_celsius, which is 85 °C",
    )
    write_file("hot.csv", "")
    expect_refusal("--white 2700K --lumens 800", "hot.csv: the file is empty")
  })
}

test "spectra that are swapped, or the same, are refused" with scenarios {
  (cool, cool_lumens) = each((samples.hot_csv, "2302.906"), (samples.cool_csv, "2746.490"))
  with_example(() => {
    write_file("cool.csv", cool)
    write_file("hot.csv", samples.cool_csv)
    expect_refusal(
      "--white 2700K --lumens 1100",
      "the channels together must give fewer lumens hot than cool, but at full drive they give "
        + "{cool_lumens} lm by --cool cool.csv, and 2746.490 lm by --hot hot.csv",
    )
  })
}

// Writes the example's spectra, with each of these channels' cool and hot columns swapped.
fn swap_spectra(channels: [Int]) {
  (cool, hot) = (samples.cool_csv.utf8_lossy(), samples.hot_csv.utf8_lossy())
  var cool_text = "", hot_text = ""
  hot_lines = hot.lines()
  for i, line in cool.lines() {
    var cool_cells = line.split(',').list(), hot_cells = hot_lines[i].split(',').list()
    for channel in channels {
      swap(edit cool_cells[channel + 1], edit hot_cells[channel + 1])
    }

    cool_text.add(cool_cells.join(",") + "\n")
    hot_text.add(hot_cells.join(",") + "\n")
  }

  write_file("cool.csv", cool_text)
  write_file("hot.csv", hot_text)
}

test "there's a table exactly when the channels lose more light to heat than they gain"
    with scenarios {
  losses = [165, 111, 129, 43, -5]  // the example's, in lumens
  bits = each(0..32)
  swapped = [0, 1, 2, 3, 4].filter(i => ((bits >> i) & 1) == 1)
  with_example(() => {
    swap_spectra(swapped)
    result = run_command("{sources} --white 4000K --lumens 800")
    if losses.sum() > 2 * swapped.sum(i => losses[i]) {
      expect result.exit_code == 0 and result.stdout.lines().size == 2
    } else {
      expect result.exit_code == 2 and result.stdout == ""
      expect result.stderr.contains("must give fewer lumens hot than cool")
    }
  })
}

test "a limited row that's far too bright is flagged" with scenarios {
  with_example(() => {
    use_lamp(Description { ..example(), min_level: 8, max_level: 255 })
    expect rows("--white 3600K --lumens 5 --housing 83 --foldback 60") == [
      "3600K,83,5.000,heat_limited+off_color+off_brightness,8,0,8,0,0,"
        + "37.991,0.308,0.197,0.24647,0.54791,0.04076,,",
    ]
  })
}

fn in_swedish(sheet: [u8]) -> Text { sheet.utf8_lossy().replace(",", ";").replace(".", ",") }

fn expect_example_row() {
  result = run_command("{sources} --white 2700K --lumens 800")
  expect result.stderr == ""
  expect result.stdout.lines()[1..]
    == ["2700K,800.000,ok,683,0,597,0,88,799.798,6.411,60.38,0.26247,0.52738,0.00002,,"]
}

test "an observer with semicolons may have commas in its headings" with scenarios {
  header = "Våglängd, nm;x, 2°;y, 2°;z, 2°"
  with_example(() => {
    write_file("observer.csv", in_swedish(samples.observer_csv).replace("nm;x;y;z", header))
    expect_example_row()
  })
}

test "spectra may have lines of empty cells" with scenarios {
  with_example(() => {
    write_file("cool.csv", samples.cool_csv.utf8_lossy() + ",,,,,\n")
    hot = in_swedish(samples.hot_csv).replace("blue\n", "blue\n;;;;;\n")
    write_file("hot.csv", hot + ";;;;;\n;;;;;\n")
    expect_example_row()
  })
}
