import ./samples { example_lamp, white, xy }

// Any mix is a rival for the one that's found for its own color, brightness and heat.
test "no mix gives the same light for less power" (levels: [u8; 5], warmth: u8, fixes_heat: Bool) {
  lamp = example_lamp()
  celsius = 25.0 + 60.0 * F64(warmth) / 255.0
  rival = lamp.output(per_channel(i => F64(levels[i]) / 255.0), celsius)
  color = rival.light.color() else return
  heat: F64? = if fixes_heat { rival.heat } else { none }

  duties = lowest_power(lamp, celsius, color, rival.light.lumens(), heat)
    else panic("the rival shows that the color can be mixed")
  found = lamp.output(duties, celsius)
  expect duties.all(duty => 0.0 <= duty <= 1.0)
  expect (found.light.color() else panic("it's lit")).distance(color) < 1e-8
  expect (found.light.lumens() / rival.light.lumens()).is_near(1.0, 1e-8)
  expect found.watts <= rival.watts * (1.0 + 1e-8)
  if fixes_heat { expect (found.heat / rival.heat).is_near(1.0, 1e-8) }
}

test "no mix within a ceiling on heat is brighter, or as bright for less power" (
  levels: [u8; 5],
  warmth: u8,
) {
  lamp = example_lamp()
  celsius = -20.0 + 105.0 * F64(warmth) / 255.0
  rival = lamp.output(per_channel(i => F64(levels[i]) / 255.0), celsius)
  color = rival.light.color() else return

  for lumens in [rival.light.lumens(), 1e9] {
    duties = lowest_power(lamp, celsius, color, lumens, max_heat: rival.heat)
      else panic("the rival shows that the color can be mixed")
    found = lamp.output(duties, celsius)
    expect (found.light.color() else panic("it's lit")).distance(color) < 1e-8
    expect found.heat <= rival.heat * (1.0 + 1e-8)
    expect found.light.lumens() >= rival.light.lumens() * (1.0 - 1e-8)
    if lumens < 1e9 { expect found.watts <= rival.watts * (1.0 + 1e-8) }
  }
}

test "a ceiling on heat that isn't reached changes nothing" {
  expect lowest_power(example_lamp(), 25.0, white(4000), 100.0, max_heat: 5.0)
    == lowest_power(example_lamp(), 25.0, white(4000), 100.0)
}

test "a dim white lights three channels, and leaves the others exactly off" {
  duties =
    lowest_power(example_lamp(), 25.0, white(4000), each(1e-12, 100.0)) else panic("it's a white")
  expect duties.count(duty => duty > 0.0) == 3
}

test "a limit on heat or drive costs brightness, and not color" {
  lamp = example_lamp()
  heat: F64? = if each(true, false) { 1.0 } else { none }
  duties = lowest_power(lamp, 25.0, white(4000), 1e9, heat) else panic("it's a white")
  found = lamp.output(duties, 25.0)
  expect (found.light.color() else panic("it's lit")).distance(white(4000)) < 1e-9
  expect if heat is not none { found.heat.is_near(1.0, 1e-9) } else { duties.has(1.0) }
}

test "a color outside the channels' gamut has no mix" {
  cyan = xy(0.05, 0.4)
  expect lowest_power(example_lamp(), 25.0, cyan, 100.0) is none
}

test "five channels of one color can't mix a white" {
  var lamp = example_lamp()
  lamp.channels = per_channel(_ => lamp.channels[0])
  expect lowest_power(lamp, 25.0, white(4000), 100.0) is none
}
