// Whole tables by the housing's temperature.
import server/scenarios
import ../main { lampmix, rows, use_lamp, with_example }
import ../samples { Description, example }

test "--housing gives a row for each white, temperature and brightness" with scenarios {
  with_example(() => {
    result = lampmix("--white 2700K --lumens 100 --lumens 800 --housing 25..85+30")
    expect result.exit_code == 0
    expect result.stdout.lines() == [
      "white,housing_celsius,wanted_lumens,status,"
        + "level_red,level_amber,level_lime,level_green,level_blue,"
        + "lumens,watts,heat_watts,u_prime,v_prime,color_error,shift,midway_error",
      "2700K,25,100.000,ok,67,0,69,0,11,100.646,0.712,0.415,0.26291,0.52663,0.00088,,",
      "2700K,25,800.000,ok,529,0,549,0,84,799.096,5.638,3.290,0.26247,0.52741,0.00002,0.00090,",
      "2700K,55,100.000,ok,82,0,74,0,11,100.423,0.787,0.479,0.26234,0.52735,0.00015,,0.00084",
      "2700K,55,800.000,ok,654,0,589,0,87,"
        + "799.671,6.269,3.814,0.26249,0.52746,0.00007,0.00019,0.00074",
      "2700K,85,100.000,heat_limited+drift,0,0,0,0,0,0.000,0.000,0.000,,,,,0.00663",
      "2700K,85,800.000,heat_limited+drift,0,0,0,0,0,0.000,0.000,0.000,,,,,0.00613",
    ]
    expect result.stderr.lines() == [
      "2700K at 85 °C: dimmed by heat: 100.000 to 800.000 lm",
      "2700K at 85 °C: color drifts between temperatures: 100.000 to 800.000 lm",
    ]
  })
}

test "the lamp fades near its limit, and a temperature that's asked for twice has one row"
    with scenarios {
  with_example(() => {
    options =
      "--white 2700K --lumens 2000 --lumens 400 --housing 84 --housing 81..82+1 --housing 82"
    expect rows(options) == [
      "2700K,81,400.000,ok,412,0,315,0,45,399.836,3.534,2.236,0.26249,0.52741,0.00002,,",
      "2700K,81,2000.000,heat_limited,982,0,751,0,107,"
        + "953.186,8.424,5.329,0.26247,0.52746,0.00007,0.00005,",
      "2700K,82,400.000,ok,416,0,316,0,45,399.916,3.553,2.251,0.26243,0.52744,0.00007,,0.00014",
      "2700K,82,2000.000,heat_limited,739,0,561,0,80,"
        + "710.086,6.310,3.998,0.26247,0.52742,0.00003,0.00005,0.00005",
      "2700K,84,400.000,heat_limited,248,0,185,0,26,"
        + "232.981,2.094,1.331,0.26267,0.52761,0.00029,,0.00027",
      "2700K,84,2000.000,heat_limited,248,0,185,0,26,"
        + "232.981,2.094,1.331,0.26267,0.52761,0.00029,0.00000,0.00016",
    ]
  })
}

test "--foldback sets where the fading starts" with scenarios {
  with_example(() => {
    options = "--white 4000K --lumens 400 --lumens 2000 --housing 60..75+15 --foldback 20"
    expect rows(options) == [
      "4000K,60,400.000,ok,204,0,333,0,118,400.877,3.069,1.863,0.22504,0.50157,0.00010,,",
      "4000K,60,2000.000,heat_limited,485,286,1023,0,415,"
        + "1375.256,10.657,6.666,0.22511,0.50166,0.00002,0.00012,",
      "4000K,75,400.000,ok,232,0,344,0,120,399.873,3.218,1.991,0.22509,0.50173,0.00008,,0.00011",
      "4000K,75,2000.000,heat_limited,388,0,575,0,201,"
        + "668.464,5.382,3.330,0.22511,0.50164,0.00002,0.00009,0.00014",
    ]
  })
}

test "a color is unreachable at just the temperatures that can't mix it" with scenarios {
  with_example(() => {
    options = "--white 0.512:0.206 --white 0.612:0.386 --lumens 150 --housing -20..40+30"
    expect rows(options) == [
      "0.512:0.206,-20,150.000,unreachable,,,,,,,,,,,,,",
      "0.512:0.206,10,150.000,ok,349,0,0,0,111,149.524,1.778,0.915,0.46110,0.41651,0.00073,,",
      "0.512:0.206,40,150.000,ok,426,0,2,0,116,"
        + "149.605,2.077,1.150,0.46048,0.41670,0.00013,,0.00065",
      "0.612:0.386,-20,150.000,ok,101,128,0,0,0,149.256,1.199,0.743,0.38201,0.54216,0.00003,,",
      "0.612:0.386,10,150.000,ok,118,139,0,0,0,"
        + "149.139,1.312,0.841,0.38208,0.54213,0.00006,,0.00028",
      "0.612:0.386,40,150.000,unreachable,,,,,,,,,,,,,",
    ]
  })
}

test "drift comes after the other flags" with scenarios {
  with_example(() => {
    options = "--white 2700K --lumens 5..20/3 --housing 30 --housing 60"
    expect rows(options) == [
      "2700K,30,5.000,off_color+off_brightness,4,0,4,0,1,"
        + "5.800,0.043,0.025,0.26216,0.51594,0.01145,,",
      "2700K,30,10.000,jump,7,0,7,0,1,10.113,0.072,0.043,0.26373,0.52851,0.00168,0.01266,",
      "2700K,30,20.000,ok,14,0,14,0,2,20.226,0.145,0.085,0.26373,0.52851,0.00168,0.00000,",
      "2700K,60,5.000,off_color+off_brightness+drift,5,0,4,0,1,"
        + "5.506,0.046,0.028,0.26709,0.51518,0.01305,,0.01572",
      "2700K,60,10.000,off_brightness+jump+drift,8,0,7,0,1,"
        + "9.388,0.075,0.046,0.26262,0.52795,0.00057,0.01353,0.00583",
      "2700K,60,20.000,ok,17,0,15,0,2,20.069,0.160,0.098,0.26220,0.52915,0.00178,0.00127,0.00228",
    ]
  })
}

test "a held lamp that doesn't use up its allowance is limited by the driver" with scenarios {
  with_example(() => {
    use_lamp(Description { ..example(), kelvins_per_watt: 2 })
    options = "--white 6500K --lumens 5000 --housing 40..70+30"
    expect rows(options) == [
      "6500K,40,5000.000,drive_limited,787,0,1023,916,1023,"
        + "1823.758,16.102,10.049,0.20043,0.46568,0.00002,,",
      "6500K,70,5000.000,drive_limited,956,0,1023,942,1023,"
        + "1732.993,16.565,10.637,0.20043,0.46566,0.00000,,0.00055",
    ]
  })
}

test "just below the allowance, a row keeps its color" with scenarios {
  with_example(() => {
    faded = "--housing 84 --foldback 20"
    use_lamp(Description { ..example(), min_level: 8 })
    expect rows("--white 4100K --lumens 58 --lumens 60 {faded}") == [
      "4100K,84,58.000,ok,0,40,34,0,20,57.366,0.477,0.322,0.22350,0.49935,0.00049,,",
      "4100K,84,60.000,heat_limited+jump,32,8,51,0,19,"
        + "61.752,0.514,0.327,0.22502,0.50197,0.00273,0.00303,",
    ]

    kept = "0,16,3,0,2,49.782,0.455,0.327,0.26874,0.52701,0.00280"
    use_lamp(Description { ..example(), min_level: 2, max_level: 255 })
    expect rows("--white 2600K --lumens 51 --lumens 52 --lumens 800 {faded}") == [
      "2600K,84,51.000,ok,{kept},,",
      "2600K,84,52.000,heat_limited,{kept},0.00000,",
      "2600K,84,800.000,heat_limited,{kept},0.00000,",
    ]

    warm = "8,31,3,0,2,92.396,0.923,0.662,0.30460,0.53604,0.00262"
    expect rows("--white 2000K --lumens 92 --lumens 93 --housing 83 --foldback 20")
      == ["2000K,83,92.000,ok,{warm},,", "2000K,83,93.000,heat_limited,{warm},0.00000,"]
  })
}

test "a limited row that's far too bright is flagged" with scenarios {
  with_example(() => {
    use_lamp(Description { ..example(), min_level: 8, max_level: 255 })
    expect rows("--white 3600K --lumens 5 --housing 83 --foldback 60") == [
      "3600K,83,5.000,heat_limited+off_color+off_brightness,8,0,8,0,0,"
        + "37.991,0.308,0.197,0.24647,0.54791,0.04076,,",
    ]
  })
}

test "min_level holds with --housing" with scenarios {
  with_example(() => {
    use_lamp(Description { ..example(), min_level: 8 })
    expect rows("--white 2700K --lumens 30 --lumens 100 --housing 20 --housing 60") == [
      "2700K,20,30.000,off_color,19,0,20,0,0,29.329,0.196,0.115,0.26517,0.54654,0.01933,,",
      "2700K,20,100.000,jump,64,0,68,0,10,99.962,0.693,0.402,0.26233,0.52822,0.00084,0.01854,",
      "2700K,60,30.000,off_color+drift,26,0,23,0,0,"
        + "30.599,0.236,0.146,0.26430,0.54633,0.01903,,0.01925",
      "2700K,60,100.000,jump,86,0,75,0,11,"
        + "100.677,0.806,0.494,0.26279,0.52747,0.00032,0.01892,0.00084",
    ]
  })
}

test "a channel that's lit at only one of two temperatures is at min_level midway" with scenarios {
  with_example(() => {
    use_lamp(Description { ..example(), min_level: 16 })
    expect rows("--white 6500K --lumens 1140 --housing 65 --housing 70") == [
      "6500K,65,1140.000,ok,310,0,1019,0,651,1139.043,8.943,5.358,0.20041,0.46566,0.00002,,",
      "6500K,70,1140.000,ok,310,18,1023,0,657,"
        + "1139.724,9.059,5.467,0.20046,0.46570,0.00004,,0.00045",
    ]
  })
}
