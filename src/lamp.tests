import ./samples { example_lamp, held_lamp }

test "heat dims red, and shifts its color" {
  lamp = example_lamp()
  (cool, warm, hot) =
    (lamp.channels_at(25.0)[0], lamp.channels_at(55.0)[0], lamp.channels_at(85.0)[0])
  expect cool == lamp.channels[0].cool and hot == lamp.channels[0].hot
  expect hot.light.lumens() < 0.6 * cool.light.lumens()
  expect warm.light.lumens().is_near((cool.light.lumens() + hot.light.lumens()) / 2.0, 1e-9)
  expect (hot.light.color()?.u else 0.0) > (cool.light.color()?.u else 1.0)
}

test "the steady temperature is where a warming lamp ends up" (levels: [u8; 5]) {
  lamp = example_lamp()
  duties = per_channel(i => F64(levels[i]) / 255.0)
  var celsius = 25.0
  for _ in 0..200 {
    celsius = 25.0 + 9.0 * lamp.output(duties, min(celsius, 85.0)).heat
  }

  match lamp.steady_celsius(duties) {
    some(steady) => expect steady.is_near(celsius, 1e-9)
    none => expect celsius > 85.0
  }
}

test "a dark lamp stays at ambient, and one in runaway has no steady temperature" {
  expect example_lamp().steady_celsius([0.0; 5]) == 25.0
  insulated = Lamp { ..example_lamp(), kelvins_per_watt: 1e6 }
  expect insulated.steady_celsius([1.0, 0.0, 0.0, 0.0, 0.0]) is none
}

test "the allowance fades to nothing over the foldback" {
  expect [-20, 80, 81, 84, 85].map(celsius => held_lamp(celsius).hold?.allowance.round_to(3))
    == [6.667, 6.667, 5.333, 1.333, 0.0]
  expect example_lamp().held_at(75.0, 20.0).hold?.allowance.round_to(3) == 3.333
  expect Lamp { ..example_lamp(), kelvins_per_watt: each(9.0, 1e-320) }.held_at(85.0, 5.0)
    .is_cut_off()
  expect not held_lamp(84).is_cut_off() and not example_lamp().is_cut_off()
}

test "a held lamp stays at its temperature, and overheats only past its allowance" {
  duties = [0.5, 0.0, 0.5, 0.0, 0.1]
  heat = example_lamp().output(duties, 10.0).heat
  var lamp = Lamp { ..example_lamp(), hold: Hold { celsius: 10.0, allowance: heat } }
  expect lamp.steady_celsius(duties) == 10.0
  lamp.hold = Hold { celsius: 10.0, allowance: heat * 0.999 }
  expect lamp.steady_celsius(duties) is none
  expect held_lamp(85).steady_celsius([0.0; 5]) == 85.0
}
