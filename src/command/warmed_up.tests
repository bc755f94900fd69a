// Whole tables for a lamp that has warmed up, which is without --housing.
import server/scenarios
import ../main { lampmix, rows, use_lamp, with_example }
import ../samples { Description, example }

// The white and the brightness of each row.
fn keys_for(options: Str) -> List<Text> {
  rows(options).map(line => line.split(',').list()[..2].join(" "))
}

test "the table has a row for each white and brightness" with scenarios {
  with_example(() => {
    result = lampmix("--white 2700K --white 0.05:0.4 --lumens 1500 --lumens 2")
    expect result.exit_code == 0
    expect result.stdout.lines() == [
      "white,wanted_lumens,status,level_red,level_amber,level_lime,level_green,level_blue,"
        + "lumens,watts,celsius,u_prime,v_prime,color_error,settled_shift,instant_shift",
      "2700K,2.000,off_color+off_brightness,2,0,2,0,0,2.923,0.020,25.11,0.26742,0.54628,0.01952,,",
      "2700K,1500.000,heat_limited+jump,1023,223,813,0,137,1137.124,10.262,84.98,"
        + "0.26253,0.52743,0.00006,0.01948,0.02664",
      "0.05:0.4,2.000,unreachable,,,,,,,,,,,,,",
      "0.05:0.4,1500.000,unreachable,,,,,,,,,,,,,",
    ]
  })
}

test "each white has its own rows, in the order given and from the dimmest up" with scenarios {
  with_example(() => {
    whites = "--white 4000K --white 3000K..4000K+1000 --white 0.05:0.4"
    result = lampmix("{whites} --lumens 5..500/3 --lumens 50")
    expect result.exit_code == 0 and result.stderr.contains("0.05:0.4: unreachable")
    expect result.stdout.lines()[1..] == [
      "4000K,5.000,off_color+off_brightness,2,0,3,0,1,4.058,0.029,25.15,0.23780,0.50572,0.01334,,",
      "4000K,50.000,jump,20,0,39,0,14,50.342,0.352,26.85,0.22443,0.50194,0.00072,0.01389,0.01356",
      "4000K,500.000,jump,227,0,402,0,144,"
        + "500.797,3.667,44.68,0.22508,0.50158,0.00008,0.00074,0.00444",
      "3000K,5.000,off_color+off_brightness,3,0,4,0,1,5.519,0.039,25.20,0.24519,0.51586,0.00774,,",
      "3000K,50.000,jump,29,0,35,0,7,48.985,0.344,26.81,0.25139,0.52189,0.00096,0.00866,0.00899",
      "3000K,500.000,jump,332,0,373,0,75,"
        + "499.962,3.722,45.08,0.25062,0.52137,0.00009,0.00093,0.00458",
      "0.05:0.4,5.000,unreachable,,,,,,,,,,,,,",
      "0.05:0.4,50.000,unreachable,,,,,,,,,,,,,",
      "0.05:0.4,500.000,unreachable,,,,,,,,,,,,,",
    ]
  })
}

test "a white or a brightness that's asked for twice has one row" with scenarios {
  with_example(() => {
    expect keys_for("--white 2700K --lumens 5..500/3 --lumens 50")
      == ["2700K 5.000", "2700K 50.000", "2700K 500.000"]
    expect keys_for("--white 4000K --white 3000K..4000K+1000 --lumens 5")
      == ["4000K 5.000", "3000K 5.000"]
  })
}

test "dim steps get the decimals that tell them apart" with scenarios {
  with_example(() => {
    expect keys_for("--white 2700K --lumens 0.01..0.0104/3")
      == ["2700K 0.0100", "2700K 0.0102", "2700K 0.0104"]
    expect lampmix("--white 0.05:0.4 --lumens 0.0002").stderr
      == "0.05:0.4: unreachable: 0.0002 lm\n"
  })
}

test "a fine driver has other levels for each of its dimmest steps" with scenarios {
  with_example(() => {
    use_lamp(Description { ..example(), max_level: 16_777_216 })
    expect rows("--white 2700K --lumens 0.01..0.0104/3") == [
      "2700K,0.0100,ok,108,0,112,0,17,0.010,0.000,25.00,0.26254,0.52755,0.00017,,",
      "2700K,0.0102,ok,111,0,115,0,18,0.010,0.000,25.00,0.26254,0.52698,0.00041,0.00057,0.00057",
      "2700K,0.0104,ok,113,0,117,0,18,0.010,0.000,25.00,0.26262,0.52730,0.00017,0.00033,0.00033",
    ]
  })
}

test "the tolerances decide what's flagged" with scenarios {
  with_example(() => {
    loose = "--max-error 0.1 --max-jump 0.1 --max-lumens-error 60"
    table_text = lampmix("--white 2700K --lumens 2..1000/4 {loose}").stdout
    expect table_text.count(",ok,") == 4
  })
}

test "--max-jump and --max-lumens-error each decide their own flag" with scenarios {
  with_example(() => {
    options = "--white 0.3127:0.3290 --lumens 20 --lumens 30 --lumens 300 --lumens 1100"
    result = lampmix("{options} --max-jump 0.004 --max-lumens-error 1")
    expect result.exit_code == 0 and result.stderr.contains("visible color jumps")
    expect result.stdout.lines()[1..] == [
      "0.3127:0.3290,20.000,off_brightness,4,0,16,0,10,"
        + "19.358,0.140,25.73,0.20053,0.46851,0.00271,,",
      "0.3127:0.3290,30.000,ok,6,0,25,0,16,"
        + "30.145,0.218,26.13,0.19959,0.46668,0.00241,0.00206,0.00203",
      "0.3127:0.3290,300.000,ok,59,0,255,0,158,"
        + "299.341,2.186,36.49,0.19777,0.46838,0.00009,0.00249,0.00232",
      "0.3127:0.3290,1100.000,jump,285,0,1009,0,615,"
        + "1100.533,8.646,72.03,0.19782,0.46834,0.00002,0.00007,0.00488",
    ]
  })
}

test "the summary shows where the jumps and other faults are" with scenarios {
  with_example(() => {
    result = lampmix("--white 2700K --white 0.05:0.4 --lumens 2..1500/24 --out t.csv")
    expect result.stderr.lines() == [
      "2700K: dimmed by heat: 1500.000 lm",
      "2700K: color is off after rounding: 2.000 to 6.325 lm, 14.999 lm",
      "2700K: brightness is off after rounding: 2.000 to 6.325 lm, 11.247 to 14.999 lm",
      "2700K: visible color jumps: 3.557 to 26.672 lm, 474.330 to 1124.834 lm",
      "0.05:0.4: unreachable: 2.000 to 1500.000 lm",
    ]
    expect lampmix("--white 2700K --lumens 100..200/3").stderr == ""
  })
}

test "a lamp in a large housing is limited by the driver" with scenarios {
  with_example(() => {
    use_lamp(Description { ..example(), kelvins_per_watt: 2 })
    result = lampmix("--white 4000K --lumens 5000")
    expect result.exit_code == 0
    expect result.stderr == "4000K: dimmed by the driver's range: 5000.000 lm\n"
    expect result.stdout.lines()[1..] == [
      "4000K,5000.000,drive_limited,918,1023,1023,1023,789,"
        + "2485.583,22.161,54.53,0.22509,0.50167,0.00001,,",
    ]
  })
}

test "a lamp that overheats on its lowest levels is off, and has no color" with scenarios {
  with_example(() => {
    use_lamp(Description { ..example(), max_level: 1, kelvins_per_watt: 100 })
    result = lampmix("--white 4000K --lumens 100 --lumens 200")
    expect result.stdout.lines()[1..] == [
      "4000K,100.000,heat_limited,0,0,0,0,0,0.000,0.000,25.00,,,,,",
      "4000K,200.000,heat_limited,0,0,0,0,0,0.000,0.000,25.00,,,,,",
    ]
    expect result.exit_code == 0
    expect result.stderr == "4000K: dimmed by heat: 100.000 to 200.000 lm\n"
  })
}

test "at the heat limit, the brightest levels that keep the color are taken" with scenarios {
  with_example(() => {
    use_lamp(Description { ..example(), max_level: 255, kelvins_per_watt: 60 })
    expect rows("--white 2960K --lumens 2000 --max-error 0.001")
      == ["2960K,2000.000,heat_limited,41,1,36,0,7,177.889,1.565,84.68,0.25141,0.52150,0.00094,,"]
  })
}

test "just below the temperature limit, a row keeps its color" with scenarios {
  with_example(() => {
    kept = "255,38,105,0,0,724.313,7.270,81.71,0.31379,0.54249,0.00291"
    use_lamp(Description { ..example(), min_level: 8, max_level: 255, kelvins_per_watt: 12 })
    expect rows("--white 1900K --lumens 722 --lumens 733 --lumens 800") == [
      "1900K,722.000,ok,{kept},,",
      "1900K,733.000,heat_limited,{kept},0.00000,0.00000",
      "1900K,800.000,heat_limited,{kept},0.00000,0.00000",
    ]
  })
}

test "a level below min_level becomes 0 or min_level, whichever rounding is better" with scenarios {
  with_example(() => {
    use_lamp(Description { ..example(), min_level: 8 })
    expect rows("--white 2700K --lumens 20 --lumens 45 --lumens 200") == [
      "2700K,20.000,off_color,13,0,14,0,0,20.046,0.135,25.72,0.26196,0.54682,0.01944,,",
      "2700K,45.000,off_color+jump,31,0,32,0,8,"
        + "46.523,0.338,26.77,0.26096,0.51601,0.01149,0.03083,0.03085",
      "2700K,200.000,jump,139,0,140,0,21,"
        + "200.167,1.446,32.68,0.26232,0.52764,0.00030,0.01171,0.01219",
    ]
    expect rows("--white 6500K --lumens 2 --lumens 20 --lumens 45") == [
      "6500K,2.000,off_color+off_brightness,0,0,8,0,8,9.087,0.070,25.36,0.17861,0.42463,0.04648,,",
      "6500K,20.000,off_color+off_brightness+jump,8,0,17,0,11,"
        + "21.971,0.165,25.85,0.21985,0.46910,0.01972,0.06065,0.06073",
      "6500K,45.000,jump,9,0,37,0,24,44.620,0.324,26.68,0.19985,0.46574,0.00058,0.02028,0.02019",
    ]
  })
}

test "a channel that joins a bright mix skips the levels below min_level too" with scenarios {
  with_example(() => {
    use_lamp(Description { ..example(), min_level: 16 })
    expect rows("--white 6500K --lumens 1123 --lumens 1126 --lumens 1130") == [
      "6500K,1123.000,ok,329,0,1023,0,651,1121.397,8.992,73.94,0.20033,0.46558,0.00013,,",
      "6500K,1126.000,ok,323,16,1023,0,654,"
        + "1128.229,9.066,74.46,0.20059,0.46580,0.00021,0.00034,0.00042",
      "6500K,1130.000,ok,317,22,1023,0,657,"
        + "1130.168,9.084,74.60,0.20044,0.46565,0.00002,0.00021,0.00019",
    ]
  })
}

test "a min_level of 1 changes nothing" with scenarios {
  with_example(() => {
    command = "--white 2700K --lumens 0.1..2000/20{each("", " --housing 25..85+30")}"
    without = lampmix(command)
    use_lamp(Description { ..example(), min_level: 1 })
    expect rows("--white 2700K --lumens 20 --lumens 45 --lumens 200") == [
      "2700K,20.000,ok,13,0,13,0,2,19.055,0.135,25.71,0.26484,0.52723,0.00236,,",
      "2700K,45.000,jump,31,0,32,0,5,46.384,0.329,26.73,0.26230,0.52699,0.00044,0.00255,0.00226",
      "2700K,200.000,ok,139,0,140,0,21,200.167,1.446,32.68,0.26232,0.52764,0.00030,0.00065,0.00193",
    ]
    expect lampmix(command) == without
  })
}
