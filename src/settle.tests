import ./color { Light }
import ./lamp { Channel, Output }
import ./samples { Kelvin, Share, color_of, example_lamp, held_lamp, white, xy }

fn settled(lamp: Lamp, color: Color, lumens: F64) -> Mix? {
  (try Target.of(lamp, color)).settle(lamp, lumens)
}

// Checks that the mix has the color, at a temperature that it really brings the lamp to.
fn checked(lamp: Lamp, color: Color, lumens: F64) -> Mix {
  found = settled(lamp, color, lumens) else panic("the color should be reachable")
  output = lamp.output(found.duties, found.celsius)
  expect lamp.warmed_by(output.heat).is_near(found.celsius, 1e-5)
  expect found.celsius <= lamp.max_celsius
  expect (output.light.color() else panic("it's lit")).distance(color) < 1e-7
  expect (not found.outcome.is_limited()) == (output.light.lumens() / lumens).is_near(1.0, 1e-6)
  found
}

test "every white settles on the lowest-power mix for its temperature" (
  kelvin: Kelvin,
  brightness: u8,
  resistance: u8,
) {
  lamp = Lamp { ..example_lamp(), kelvins_per_watt: 0.1 + F64(resistance) / 8.0 }
  found = checked(lamp, white(kelvin), 0.01 + 10.0 * F64(brightness))
  if not found.outcome.is_limited() {
    best = lowest_power(lamp, found.celsius, white(kelvin), found.lumens) else panic("it was mixed")
    (own, rival) = (lamp.output(found.duties, found.celsius), lamp.output(best, found.celsius))

    // A mix that draws less loses only if it's hotter, and the repetition doesn't settle.
    expect own.watts <= rival.watts * (1.0 + 1e-6)
      or (rival.heat > own.heat
        and Target.of(lamp, white(kelvin)) is some(target)
        and target.repeat(lamp, found.lumens) is not :settled(_))
  }
}

type Channels = (Int, Int) where 0 <= it.0 < it.1 < channel_count

// Two channels and a trace of the others make a color that a few degrees can put out of reach.
test "any light that the lamp can give is found, and more is never unreachable" (
  pair: Channels,
  shares: (Share, Share),
  trace_digits: u8,
  resistance: u8,
) {
  kelvins_per_watt = 0.1 + F64(resistance) / 8.0
  lamp = Lamp { ..example_lamp(), kelvins_per_watt, max_celsius: 110.0 }
  var duties = [0.1.powi(2 + Int(trace_digits) % 3); channel_count]
  (duties[pair.0], duties[pair.1]) = (F64(shares.0) / 256.0, F64(shares.1) / 256.0)
  celsius = lamp.steady_celsius(duties) else return
  lumens = lamp.output(duties, celsius).light.lumens()
  color = color_of(lamp, celsius, duties)

  expect not checked(lamp, color, lumens).outcome.is_limited()
  for factor in [1.01, 1.1, 1.3, 2.0, 100.0] {
    expect checked(lamp, color, lumens * factor).lumens >= lumens * (1.0 - 1e-6)
  }
}

test "a small housing is limited by heat, and a large one by the driver" {
  small = checked(example_lamp(), white(3000), 5000.0)
  expect small.outcome == :heat_limited and small.celsius.is_near(85.0, 1e-5)

  large = checked(Lamp { ..example_lamp(), kelvins_per_watt: 1.0 }, white(3000), 5000.0)
  expect large.outcome == :drive_limited and large.lumens > small.lumens
}

test "a lamp isn't driven past the point where more power gives less light" {
  var lamp = Lamp { ..example_lamp(), kelvins_per_watt: 40.0 }
  for edit channel in lamp.channels {
    channel.hot = Output { ..channel.cool, light: channel.cool.light.times(0.25) }
  }

  // The light is in proportion to rise * (1 - 0.75 * rise / 60), which peaks at a rise of 40.
  found = checked(lamp, white(3000), 5000.0)
  expect found.outcome == :heat_limited and found.celsius.is_near(65.0, 0.001)
  expect checked(lamp, white(3000), found.lumens * 0.9999).celsius < 65.0
}

test "a color that heat puts out of reach is dimmed" {
  lamp = example_lamp()
  color = color_of(lamp, 40.0, [0.0, 0.0, 0.0, 1.0, 0.1])
  found = checked(lamp, color, 5000.0)
  expect found.outcome == :heat_limited and found.celsius <= 40.001
}

test "a color that needs a warm lamp is reachable only when it's bright" {
  lamp = example_lamp()
  color = color_of(lamp, 40.0, [1.0, 0.0, 0.0, 0.0, 0.05])
  expect settled(lamp, color, 150.0) is none  // This warms the lamp to only 35 °C.
  expect checked(lamp, color, 250.0).celsius > 40.0
}

test "a color that's always out of reach has no target" {
  expect Target.of(example_lamp(), xy(0.05, 0.4)) is none
}

test "a mix that flips with the temperature gives way to the lowest-power one that settles" {
  // Two limes give the same light. Below 50 °C, the one that makes more heat draws less power.
  var lamp = example_lamp()
  var cooler = lamp.channels[2]
  (cooler.cool.watts, cooler.hot.watts) = (cooler.cool.watts + 0.25, cooler.hot.watts - 0.35)
  (cooler.cool.heat, cooler.hot.heat) = (1.0, 1.0)
  lamp.channels[3] = cooler

  found = checked(lamp, white(4000), 800.0)
  expect not found.outcome.is_limited() and found.duties[2] == 0.0 and found.duties[3] > 0.0

  // A blend of the two would hold the lamp at 50 °C.
  blend = lowest_power(lamp, 50.0, white(4000), 800.0, 25.0 / 9.0) else panic("it's a white")
  expect lamp.output(found.duties, found.celsius).watts < lamp.output(blend, 50.0).watts
}

fn held_mix(lamp: Lamp, color: Color, lumens: F64) -> Mix {
  found = settled(lamp, color, lumens) else panic("the color should be reachable")
  expect lamp.hold?.celsius == found.celsius
  expect color_of(lamp, found.celsius, found.duties).distance(color) < 1e-7
  found
}

test "a held lamp is limited by heat only if it uses up its allowance" {
  expect not held_mix(held_lamp(25), white(2700), 800.0).outcome.is_limited()

  // This has a channel at full drive as well.
  small = held_mix(held_lamp(60), white(4000), 5000.0)
  expect small.outcome == :heat_limited and small.duties.has(1.0)
  expect example_lamp().output(small.duties, 60.0).heat.is_near(60.0 / 9.0, 1e-9)

  roomy = Lamp { ..example_lamp(), kelvins_per_watt: 1.0 }.held_at(60.0, 5.0)
  large = held_mix(roomy, white(4000), 5000.0)
  expect large.outcome == :drive_limited and large.lumens > small.lumens
}

test "a held lamp reaches a color by its temperature, whatever the brightness or the allowance" {
  color = color_of(example_lamp(), 40.0, [1.0, 0.0, 0.0, 0.0, 0.05])
  lumens = each(1e-300, 1.0, 1e300)
  expect settled(held_lamp(39), color, lumens) is none
  expect held_mix(held_lamp(41), color, lumens).lumens > 0.0

  dark = settled(held_lamp(85), color, lumens) else panic("it's mixed at the limit")
  expect dark.duties == [0.0; 5] and dark.outcome == :heat_limited
}

// This closes in on the last color that floating-point rounding lets in.
test "a held lamp finds a color at the gamut's very edge at every brightness" (
  pair: Channels,
  shares: (Share, u8),
) {
  lamp = held_lamp(40)
  var duties = [0.0; channel_count]
  (duties[pair.0], duties[pair.1]) = (F64(shares.0) / 256.0, F64(shares.1) / 256.0)
  var color = color_of(lamp, 40.0, duties)
  outward = if color.u < 0.2 { -1.0 } else { 1.0 }
  for halving in 1..60 {
    further = Color { ..color, u: color.u + outward * 0.5.powi(halving) }
    if Target.of(lamp, further) is not none { color = further }
  }

  for lumens in [1e-307, 0.3, 7.0, 10.0] {
    expect not held_mix(lamp, color, lumens).outcome.is_limited()
  }

  expect held_mix(lamp, color, 5000.0).lumens > 10.0
}

fn output(x: F64, y: F64, z: F64, watts: F64, heat: F64) -> Output {
  Output { light: Light { x, y, z }, watts, heat }
}

// From a cold start, this lamp settles at 62 °C and 281 lm, with red at full drive. A hotter amber
// needs less red, and gives 319 lm.
test "a dimmed setting is the brighter of two that would settle" {
  channels = [
    Channel {
      name: "blue",
      cool: output(499.6, 135.6, 2781.3, 5.93, 2.91),
      hot: output(449.5, 124.0, 2506.1, 5.72, 3.00),
    },
    Channel {
      name: "cyan",
      cool: output(14.6, 100.4, 83.1, 3.14, 2.79),
      hot: output(14.6, 105.0, 59.5, 2.98, 2.67),
    },
    Channel {
      name: "green",
      cool: output(329.2, 454.2, 14.5, 4.89, 4.09),
      hot: output(275.1, 328.5, 6.6, 4.83, 4.24),
    },
    Channel {
      name: "amber",
      cool: output(681.9, 637.4, 11.9, 4.44, 3.03),
      hot: output(385.9, 342.2, 5.2, 4.16, 3.37),
    },
    Channel {
      name: "red",
      cool: output(127.8, 74.3, 0.2, 1.67, 1.33),
      hot: output(79.7, 43.3, 0.1, 1.66, 1.41),
    },
  ]
  lamp = Lamp {
    ..example_lamp(),
    channels,
    kelvins_per_watt: 20.0,
    ambient_celsius: 1.6,
    max_celsius: 95.7,
  }

  expect checked(lamp, xy(0.5253, 0.4221), 400.0).lumens > 315.0
}

test "a color that's out of reach only between cold and hot is dimmed to below the gap" {
  channels = [
    Channel {
      name: "blue",
      cool: output(601.21, 276.67, 3780.99, 7.92, 3.64),
      hot: output(187.36, 155.25, 1302.63, 7.40, 5.59),
    },
    Channel {
      name: "cyan",
      cool: output(96.70, 187.87, 117.98, 1.28, 0.79),
      hot: output(82.64, 153.46, 74.01, 1.22, 0.85),
    },
    Channel {
      name: "green",
      cool: output(224.23, 509.15, 45.53, 2.25, 1.34),
      hot: output(217.62, 442.24, 28.92, 2.17, 1.40),
    },
    Channel {
      name: "amber",
      cool: output(887.70, 577.72, 1.07, 7.35, 5.75),
      hot: output(653.61, 396.34, 0.59, 7.23, 6.00),
    },
    Channel {
      name: "red",
      cool: output(967.96, 523.80, 0.50, 3.56, 1.72),
      hot: output(877.74, 465.87, 0.42, 3.28, 1.57),
    },
  ]
  lamp = Lamp {
    ..example_lamp(),
    channels,
    kelvins_per_watt: 20.0,
    ambient_celsius: 6.9,
    max_celsius: 88.7,
  }

  color = xy(0.1947, 0.3098)
  in_gap = checked(lamp, color, 200.0)
  expect in_gap.outcome == :heat_limited and 12.0 < in_gap.celsius < 15.0
  expect checked(lamp, color, 1000.0).celsius > 80.0
}

// From cold, this lamp creeps up to 69 °C and 3.96 W. It would also settle at 82 °C, on 4.68 W.
test "a mix that settles slowly isn't passed over for a hotter one" {
  channels = [
    Channel {
      name: "blue",
      cool: output(188.07, 142.73, 1045.22, 6.470, 4.977),
      hot: output(168.70, 160.41, 931.20, 6.021, 4.657),
    },
    Channel {
      name: "cyan",
      cool: output(36.05, 283.54, 204.15, 2.025, 1.071),
      hot: output(32.55, 252.77, 117.77, 1.961, 1.238),
    },
    Channel {
      name: "green",
      cool: output(136.47, 290.84, 15.52, 4.333, 3.836),
      hot: output(67.84, 134.12, 5.87, 4.058, 3.832),
    },
    Channel {
      name: "amber",
      cool: output(936.63, 666.51, 1.38, 4.372, 2.810),
      hot: output(443.14, 307.87, 0.60, 4.244, 3.502),
    },
    Channel {
      name: "red",
      cool: output(751.74, 363.82, 0.23, 5.135, 3.433),
      hot: output(594.42, 280.35, 0.16, 4.803, 3.361),
    },
  ]
  lamp = Lamp {
    ..example_lamp(),
    channels,
    kelvins_per_watt: 20.0,
    ambient_celsius: 7.71,
    max_celsius: 87.43,
  }

  found = checked(lamp, xy(0.51168, 0.36330), 324.04)
  expect not found.outcome.is_limited() and found.celsius.is_near(69.2, 0.1)
}

// This white is brightest at 57 °C. A little dimmer, its lowest-power mix runs hotter than that.
test "the lowest-power mix may run hotter than the brightest one" {
  channels = [
    Channel {
      name: "blue",
      cool: output(174.93, 32.18, 955.35, 2.096, 1.172),
      hot: output(130.60, 27.31, 721.89, 1.996, 1.289),
    },
    Channel {
      name: "cyan",
      cool: output(24.98, 79.71, 87.78, 2.544, 2.276),
      hot: output(22.00, 71.65, 67.00, 2.534, 2.309),
    },
    Channel {
      name: "green",
      cool: output(413.03, 842.88, 49.53, 2.863, 1.407),
      hot: output(337.96, 604.60, 25.95, 2.739, 1.711),
    },
    Channel {
      name: "amber",
      cool: output(733.47, 475.33, 0.66, 6.527, 5.373),
      hot: output(647.48, 409.11, 0.54, 6.157, 5.126),
    },
    Channel {
      name: "red",
      cool: output(629.09, 259.59, 0.04, 5.358, 3.206),
      hot: output(419.27, 172.70, 0.03, 5.347, 3.867),
    },
  ]
  lamp = Lamp {
    ..example_lamp(),
    channels,
    kelvins_per_watt: 8.0,
    ambient_celsius: 21.41,
    max_celsius: 67.67,
  }

  color = xy(0.31373, 0.32461)
  found = checked(lamp, color, 757.0)
  expect not found.outcome.is_limited()
    and found.celsius > checked(lamp, color, 5000.0).celsius + 0.1
  expect lamp.output(found.duties, found.celsius).watts.is_near(6.936, 0.005)
}

// From cold, this lamp settles on 274 lm with red at full drive. A hot amber needs far less red,
// but the brightest mix doesn't make enough heat to stay at the temperature where it was found.
test "a dimmed setting is the brighter of two, even if that settles below the ceiling" {
  channels = [
    Channel {
      name: "blue",
      cool: output(141.26, 46.57, 810.94, 5.400, 4.529),
      hot: output(103.91, 39.56, 605.62, 5.184, 4.517),
    },
    Channel {
      name: "cyan",
      cool: output(76.82, 420.24, 272.13, 6.462, 5.194),
      hot: output(71.75, 391.87, 229.01, 6.255, 5.116),
    },
    Channel {
      name: "green",
      cool: output(399.61, 565.38, 17.04, 2.438, 1.453),
      hot: output(378.08, 481.80, 10.73, 2.305, 1.453),
    },
    Channel {
      name: "amber",
      cool: output(2211.14, 1991.52, 6.25, 7.057, 3.319),
      hot: output(2191.77, 1798.99, 4.56, 6.898, 3.304),
    },
    Channel {
      name: "red",
      cool: output(47.72, 23.84, 0.02, 1.180, 1.044),
      hot: output(29.44, 14.50, 0.01, 1.158, 1.071),
    },
  ]
  lamp = Lamp {
    ..example_lamp(),
    channels,
    kelvins_per_watt: 8.0,
    ambient_celsius: 16.73,
    max_celsius: 74.12,
  }

  expect checked(lamp, xy(0.50488, 0.41577), 1900.0).lumens > 1850.0
}

// Red and blue mix this color below 67.4 °C, where they give 104.8 lm, and again above 100 °C.
test "a color that's lit at one brightness is never unreachable at a higher one" {
  lamp = Lamp { ..example_lamp(), kelvins_per_watt: 30.0, max_celsius: 110.0 }
  color = xy(0.2689, 0.0826)
  found = checked(lamp, color, F64(each(105..140)))
  expect found.outcome == :heat_limited and found.lumens.is_near(104.785, 0.001)
}

test "a color that's mixed only in a narrow band of temperatures is found" {
  lamp = Lamp { ..example_lamp(), kelvins_per_watt: 20.0, max_celsius: 110.0 }
  found = checked(lamp, xy(0.1607, 0.7545), 5000.0)
  expect found.outcome == :heat_limited and found.lumens > 404.0
}

// This color is out of reach from 50 °C, where the lamp gives 109 lm, to 80 °C.
test "a lamp isn't dimmed to below a gap if it gives the light above it" {
  channels = [
    Channel {
      name: "blue",
      cool: output(50.39, 53.67, 248.08, 2.22, 1.84),
      hot: output(30.39, 39.38, 139.47, 2.07, 1.82),
    },
    Channel {
      name: "cyan",
      cool: output(38.88, 93.84, 89.85, 1.44, 1.15),
      hot: output(27.64, 66.99, 58.12, 1.39, 1.20),
    },
    Channel {
      name: "green",
      cool: output(272.78, 384.07, 62.02, 2.80, 2.00),
      hot: output(117.68, 165.13, 26.28, 2.74, 2.40),
    },
    Channel {
      name: "amber",
      cool: output(862.38, 481.05, 0.56, 7.54, 5.72),
      hot: output(584.79, 324.92, 0.37, 7.46, 6.22),
    },
    Channel {
      name: "red",
      cool: output(268.23, 156.28, 0.17, 2.17, 1.76),
      hot: output(118.72, 62.74, 0.05, 2.05, 1.86),
    },
  ]
  lamp = Lamp {
    ..example_lamp(),
    channels,
    kelvins_per_watt: 8.0,
    ambient_celsius: 37.33,
    max_celsius: 89.64,
    cool_celsius: 20.58,
    hot_celsius: 102.24,
  }

  color = xy(0.6049, 0.3431)
  expect not checked(lamp, color, F64(each(284..300))).outcome.is_limited()
}

// Amber draws less than red at every temperature, but once it has settled it gives at most 476 lm.
// Red and a trace of amber give 490 lm on 4.87 W. More amber gives that at the limit, on 5.62 W.
test "the lamp isn't run at its limit if a cooler mix gives the same light for less power" {
  channels = [
    Channel {
      name: "blue",
      cool: output(1317.98, 164.08, 6987.27, 11.98, 5.86),
      hot: output(1219.88, 167.82, 6537.24, 11.38, 5.65),
    },
    Channel {
      name: "green",
      cool: output(99.15, 465.33, 52.11, 3.40, 2.50),
      hot: output(105.06, 434.32, 37.58, 3.15, 2.35),
    },
    Channel {
      name: "red",
      cool: output(2414.74, 1072.48, 0.40, 8.90, 4.14),
      hot: output(1347.69, 572.34, 0.13, 8.72, 5.62),
    },
    Channel {
      name: "amber",
      cool: output(2372.91, 1851.39, 3.01, 10.20, 6.68),
      hot: output(1324.26, 923.00, 1.33, 9.69, 7.78),
    },
    Channel {
      name: "white",
      cool: output(170.51, 162.59, 266.23, 1.22, 0.64),
      hot: output(152.40, 145.50, 238.24, 1.15, 0.64),
    },
  ]
  lamp = Lamp {
    ..example_lamp(),
    channels,
    kelvins_per_watt: 30.0,
    ambient_celsius: -4.61,
    max_celsius: 114.17,
    cool_celsius: 25.17,
    hot_celsius: 96.15,
  }

  found = checked(lamp, white(2700), 490.0)
  expect not found.outcome.is_limited() and found.celsius.is_near(93.3, 0.1)
  expect lamp.output(found.duties, found.celsius).watts < 4.9
}

// This color needs a warm lamp, and is brightest at 67 °C. So each of these brightnesses has a
// second mix, above 70 °C.
test "of two mixes that give the light, the search takes the one that draws less" {
  channels = [
    Channel {
      name: "blue",
      cool: output(283.422, 124.690, 1627.490, 5.438, 3.502),
      hot: output(165.544, 80.627, 959.169, 5.303, 4.146),
    },
    Channel {
      name: "cyan",
      cool: output(114.989, 385.148, 553.174, 5.792, 4.291),
      hot: output(46.444, 176.549, 184.792, 5.619, 5.017),
    },
    Channel {
      name: "green",
      cool: output(65.274, 146.843, 5.431, 1.121, 0.880),
      hot: output(43.363, 82.319, 1.929, 1.086, 0.954),
    },
    Channel {
      name: "amber",
      cool: output(739.742, 672.090, 5.053, 5.166, 3.790),
      hot: output(564.275, 482.541, 2.912, 4.900, 3.867),
    },
    Channel {
      name: "red",
      cool: output(257.795, 134.318, 0.145, 1.572, 0.797),
      hot: output(171.325, 87.118, 0.084, 1.572, 1.018),
    },
  ]
  lamp = Lamp {
    ..example_lamp(),
    channels,
    kelvins_per_watt: 29.76,
    ambient_celsius: 7.06,
    max_celsius: 89.03,
    cool_celsius: 27.78,
    hot_celsius: 89.97,
  }

  color = xy(0.124, 0.3962)
  found = checked(lamp, color, 103.0 + F64(each(0..25)) / 4.0)
  expect not found.outcome.is_limited() and found.celsius < 60.0
}

// Near the limit, these whites take red in place of amber, which draws more but makes less heat.
test "a mix is cooled exactly when a lamp that may get hotter would have another" {
  free = Lamp { ..example_lamp(), kelvins_per_watt: each(2.0, 12.0, 40.0) }
  hotter = Lamp { ..free, max_celsius: 125.0 }
  (lamp, roomy) = each((free, hotter), (free.held_at(83.0, 5.0), hotter.held_at(83.0, 5.0)))
  color = white(each(1900, 2600, 4100))
  most = settled(lamp, color, 5000.0) else panic("it's a white")
  for percent in [50, 90, 94, 97, 99, 101, 200] {
    lumens = most.lumens * F64(percent) / 100.0
    own = settled(lamp, color, lumens) else panic("it's a white")
    other = settled(roomy, color, lumens) else panic("it's a white")
    is_same = every i in 0..channel_count { own.duties[i].is_near(other.duties[i], 1e-6) }
    expect own.outcome.is_changed_by_heat() == not is_same
  }
}
