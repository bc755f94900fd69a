import ./color { Light }
import ./lamp { Channel, Output }
import ./odd_lamps
import ./samples { Kelvin, Share, color_of, example_lamp, held_lamp, white, xy }

fn settled(lamp: Lamp, color: Color, lumens: F64) -> Mix? {
  (try Target.of(lamp, color)).settle(lamp, lumens)
}

// Checks that the mix has the color, at a temperature that it really brings the lamp to.
fn checked(lamp: Lamp, color: Color, lumens: F64) -> Mix {
  found = settled(lamp, color, lumens) else panic("the color should be reachable")
  output = lamp.output(found.duties, found.celsius)
  expect lamp.warmed_by(output.heat).is_near(found.celsius, 1e-5)
  expect found.celsius <= lamp.max_celsius
  expect (output.light.color() else panic("it's lit")).distance(color) < 1e-7
  expect (not found.outcome.is_limited()) == (output.light.lumens() / lumens).is_near(1.0, 1e-6)
  found
}

test "every white settles on the lowest-power mix for its temperature" (
  kelvin: Kelvin,
  brightness: u8,
  resistance: u8,
) {
  lamp = Lamp { ..example_lamp(), kelvins_per_watt: 0.1 + F64(resistance) / 8.0 }
  found = checked(lamp, white(kelvin), 0.01 + 10.0 * F64(brightness))
  if not found.outcome.is_limited() {
    best = lowest_power(lamp, found.celsius, white(kelvin), found.lumens) else panic("it was mixed")
    (own, rival) = (lamp.output(found.duties, found.celsius), lamp.output(best, found.celsius))

    // A mix that draws less loses only if it's hotter, and the repetition doesn't settle.
    expect own.watts <= rival.watts * (1.0 + 1e-6)
      or (rival.heat > own.heat
        and Target.of(lamp, white(kelvin)) is some(target)
        and target.repeat(lamp, found.lumens) is not :settled(_))
  }
}

type Channels = (Int, Int) where 0 <= it.0 < it.1 < channel_count

// Two channels and a trace of the others make a color that a few degrees can put out of reach.
test "any light that the lamp can give is found, and more is never unreachable" (
  pair: Channels,
  shares: (Share, Share),
  trace_digits: u8,
  resistance: u8,
) {
  kelvins_per_watt = 0.1 + F64(resistance) / 8.0
  lamp = Lamp { ..example_lamp(), kelvins_per_watt, max_celsius: 110.0 }
  var duties = [0.1.powi(2 + Int(trace_digits) % 3); channel_count]
  (duties[pair.0], duties[pair.1]) = (F64(shares.0) / 256.0, F64(shares.1) / 256.0)
  celsius = lamp.steady_celsius(duties) else return
  lumens = lamp.output(duties, celsius).light.lumens()
  color = color_of(lamp, celsius, duties)

  expect not checked(lamp, color, lumens).outcome.is_limited()
  for factor in [1.01, 1.1, 1.3, 2.0, 100.0] {
    expect checked(lamp, color, lumens * factor).lumens >= lumens * (1.0 - 1e-6)
  }
}

test "a small housing is limited by heat, and a large one by the driver" {
  small = checked(example_lamp(), white(3000), 5000.0)
  expect small.outcome == :heat_limited and small.celsius.is_near(85.0, 1e-5)

  large = checked(Lamp { ..example_lamp(), kelvins_per_watt: 1.0 }, white(3000), 5000.0)
  expect large.outcome == :drive_limited and large.lumens > small.lumens
}

test "a lamp isn't driven past the point where more power gives less light" {
  var lamp = Lamp { ..example_lamp(), kelvins_per_watt: 40.0 }
  for edit channel in lamp.channels {
    channel.hot = Output { ..channel.cool, light: channel.cool.light.times(0.25) }
  }

  // The light is in proportion to rise * (1 - 0.75 * rise / 60), which peaks at a rise of 40.
  found = checked(lamp, white(3000), 5000.0)
  expect found.outcome == :heat_limited and found.celsius.is_near(65.0, 0.001)
  expect checked(lamp, white(3000), found.lumens * 0.9999).celsius < 65.0
}

test "a color that heat puts out of reach is dimmed" {
  lamp = example_lamp()
  color = color_of(lamp, 40.0, [0.0, 0.0, 0.0, 1.0, 0.1])
  found = checked(lamp, color, 5000.0)
  expect found.outcome == :heat_limited and found.celsius <= 40.001
}

test "a color that needs a warm lamp is reachable only when it's bright" {
  lamp = example_lamp()
  color = color_of(lamp, 40.0, [1.0, 0.0, 0.0, 0.0, 0.05])
  expect settled(lamp, color, 150.0) is none  // This warms the lamp to only 35 °C.
  expect checked(lamp, color, 250.0).celsius > 40.0
}

test "a color that's always out of reach has no target" {
  expect Target.of(example_lamp(), xy(0.05, 0.4)) is none
}

test "a mix that flips with the temperature gives way to the lowest-power one that settles" {
  // Two limes give the same light. Below 50 °C, the one that makes more heat draws less power.
  var lamp = example_lamp()
  var cooler = lamp.channels[2]
  (cooler.cool.watts, cooler.hot.watts) = (cooler.cool.watts + 0.25, cooler.hot.watts - 0.35)
  (cooler.cool.heat, cooler.hot.heat) = (1.0, 1.0)
  lamp.channels[3] = cooler

  found = checked(lamp, white(4000), 800.0)
  expect not found.outcome.is_limited() and found.duties[2] == 0.0 and found.duties[3] > 0.0

  // A blend of the two would hold the lamp at 50 °C.
  blend = lowest_power(lamp, 50.0, white(4000), 800.0, 25.0 / 9.0) else panic("it's a white")
  expect lamp.output(found.duties, found.celsius).watts < lamp.output(blend, 50.0).watts
}

fn held_mix(lamp: Lamp, color: Color, lumens: F64) -> Mix {
  found = settled(lamp, color, lumens) else panic("the color should be reachable")
  expect lamp.hold?.celsius == found.celsius
  expect color_of(lamp, found.celsius, found.duties).distance(color) < 1e-7
  found
}

test "a held lamp is limited by heat only if it uses up its allowance" {
  expect not held_mix(held_lamp(25), white(2700), 800.0).outcome.is_limited()

  // This has a channel at full drive as well.
  small = held_mix(held_lamp(60), white(4000), 5000.0)
  expect small.outcome == :heat_limited and small.duties.has(1.0)
  expect example_lamp().output(small.duties, 60.0).heat.is_near(60.0 / 9.0, 1e-9)

  roomy = Lamp { ..example_lamp(), kelvins_per_watt: 1.0 }.held_at(60.0, 5.0)
  large = held_mix(roomy, white(4000), 5000.0)
  expect large.outcome == :drive_limited and large.lumens > small.lumens
}

test "a held lamp reaches a color by its temperature, whatever the brightness or the allowance" {
  color = color_of(example_lamp(), 40.0, [1.0, 0.0, 0.0, 0.0, 0.05])
  lumens = each(1e-300, 1.0, 1e300)
  expect settled(held_lamp(39), color, lumens) is none
  expect held_mix(held_lamp(41), color, lumens).lumens > 0.0

  dark = settled(held_lamp(85), color, lumens) else panic("it's mixed at the limit")
  expect dark.duties == [0.0; 5] and dark.outcome == :heat_limited
}

// This closes in on the last color that floating-point rounding lets in.
test "a held lamp finds a color at the gamut's very edge at every brightness" (
  pair: Channels,
  shares: (Share, u8),
) {
  lamp = held_lamp(40)
  var duties = [0.0; channel_count]
  (duties[pair.0], duties[pair.1]) = (F64(shares.0) / 256.0, F64(shares.1) / 256.0)
  var color = color_of(lamp, 40.0, duties)
  outward = if color.u < 0.2 { -1.0 } else { 1.0 }
  for halving in 1..60 {
    further = Color { ..color, u: color.u + outward * 0.5.powi(halving) }
    if Target.of(lamp, further) is not none { color = further }
  }

  for lumens in [1e-307, 0.3, 7.0, 10.0] {
    expect not held_mix(lamp, color, lumens).outcome.is_limited()
  }

  expect held_mix(lamp, color, 5000.0).lumens > 10.0
}

// From a cold start, this lamp settles at 62 °C and 281 lm, with red at full drive. A hotter amber
// needs less red, and gives 319 lm.
test "a dimmed setting is the brighter of two that would settle" {
  lamp = odd_lamps.two_ways_to_settle()
  expect checked(lamp, xy(0.5253, 0.4221), 400.0).lumens > 315.0
}

test "a color that's out of reach only between cold and hot is dimmed to below the gap" {
  lamp = odd_lamps.with_gap_when_cool()
  color = xy(0.1947, 0.3098)
  in_gap = checked(lamp, color, 200.0)
  expect in_gap.outcome == :heat_limited and 12.0 < in_gap.celsius < 15.0
  expect checked(lamp, color, 1000.0).celsius > 80.0
}

// From cold, this lamp creeps up to 69 °C and 3.96 W. It would also settle at 82 °C, on 4.68 W.
test "a mix that settles slowly isn't passed over for a hotter one" {
  lamp = odd_lamps.slow_to_settle()
  found = checked(lamp, xy(0.51168, 0.36330), 324.04)
  expect not found.outcome.is_limited() and found.celsius.is_near(69.2, 0.1)
}

// This white is brightest at 57 °C. A little dimmer, its lowest-power mix runs hotter than that.
test "the lowest-power mix may run hotter than the brightest one" {
  lamp = odd_lamps.brightest_at_57()
  color = xy(0.31373, 0.32461)
  found = checked(lamp, color, 757.0)
  expect not found.outcome.is_limited()
    and found.celsius > checked(lamp, color, 5000.0).celsius + 0.1
  expect lamp.output(found.duties, found.celsius).watts.is_near(6.936, 0.005)
}

// From cold, this lamp settles on 274 lm with red at full drive. A hot amber needs far less red,
// but the brightest mix doesn't make enough heat to stay at the temperature where it was found.
test "a dimmed setting is the brighter of two, even if that settles below the ceiling" {
  lamp = odd_lamps.bright_on_hot_amber()
  expect checked(lamp, xy(0.50488, 0.41577), 1900.0).lumens > 1850.0
}

// Red and blue mix this color below 67.4 °C, where they give 104.8 lm, and again above 100 °C.
test "a color that's lit at one brightness is never unreachable at a higher one" {
  lamp = Lamp { ..example_lamp(), kelvins_per_watt: 30.0, max_celsius: 110.0 }
  color = xy(0.2689, 0.0826)
  found = checked(lamp, color, F64(each(105..140)))
  expect found.outcome == :heat_limited and found.lumens.is_near(104.785, 0.001)
}

test "a color that's mixed only in a narrow band of temperatures is found" {
  lamp = Lamp { ..example_lamp(), kelvins_per_watt: 20.0, max_celsius: 110.0 }
  found = checked(lamp, xy(0.1607, 0.7545), 5000.0)
  expect found.outcome == :heat_limited and found.lumens > 404.0
}

// This color is out of reach from 50 °C, where the lamp gives 109 lm, to 80 °C.
test "a lamp isn't dimmed to below a gap if it gives the light above it" {
  lamp = odd_lamps.with_gap_when_warm()
  color = xy(0.6049, 0.3431)
  expect not checked(lamp, color, F64(each(284..300))).outcome.is_limited()
}

// Amber draws less than red at every temperature, but once it has settled it gives at most 476 lm.
// Red and a trace of amber give 490 lm on 4.87 W. More amber gives that at the limit, on 5.62 W.
test "the lamp isn't run at its limit if a cooler mix gives the same light for less power" {
  lamp = odd_lamps.wasteful_at_its_limit()
  found = checked(lamp, white(2700), 490.0)
  expect not found.outcome.is_limited() and found.celsius.is_near(93.3, 0.1)
  expect lamp.output(found.duties, found.celsius).watts < 4.9
}

// This color needs a warm lamp, and is brightest at 67 °C. So each of these brightnesses has a
// second mix, above 70 °C.
test "of two mixes that give the light, the search takes the one that draws less" {
  lamp = odd_lamps.brightest_at_67()
  color = xy(0.124, 0.3962)
  found = checked(lamp, color, 103.0 + F64(each(0..25)) / 4.0)
  expect not found.outcome.is_limited() and found.celsius < 60.0
}

// Near the limit, these whites take red in place of amber, which draws more but makes less heat.
test "a mix is cooled exactly when a lamp that may get hotter would have another" {
  free = Lamp { ..example_lamp(), kelvins_per_watt: each(2.0, 12.0, 40.0) }
  hotter = Lamp { ..free, max_celsius: 125.0 }
  (lamp, roomy) = each((free, hotter), (free.held_at(83.0, 5.0), hotter.held_at(83.0, 5.0)))
  color = white(each(1900, 2600, 4100))
  most = settled(lamp, color, 5000.0) else panic("it's a white")
  for percent in [50, 90, 94, 97, 99, 101, 200] {
    lumens = most.lumens * F64(percent) / 100.0
    own = settled(lamp, color, lumens) else panic("it's a white")
    other = settled(roomy, color, lumens) else panic("it's a white")
    is_same = every i in 0..channel_count { own.duties[i].is_near(other.duties[i], 1e-6) }
    expect own.outcome.is_changed_by_heat() == not is_same
  }
}
