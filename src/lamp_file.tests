import ./samples { Description, example, example_lamp }

fn refusal(description: Description) -> Text {
  _ = description.lamp() catch problem { return problem.message }
  "accepted"
}

test "the heat is the power that isn't radiated" {
  red = example_lamp().channels[0]
  expect red.cool.watts == 4.2 and red.cool.heat.is_near(4.2 - 1.9, 0.001)
  expect red.hot.watts == 4.0 and red.hot.heat.is_near(4.0 - 1.45, 0.001)
}

test "a mistake in the description is named" {
  expect refusal(Description { ..example(), max_level: 0 })
    == `"max_level": must be 1 to 4294967295`
  expect refusal(Description { ..example(), kelvins_per_watt: 0 })
    == `"kelvins_per_watt": must be above 0`
  expect refusal(Description { ..example(), hot_celsius: 25 })
    == "hot_celsius must be above cool_celsius"
  expect refusal(Description { ..example(), max_celsius: 25 })
    == "max_celsius must be above ambient_celsius"

  var description = example()
  description.channels[1].name = "red"
  expect refusal(description) == "each channel needs a name of its own"
  _ = description.channels.remove(0)
  expect refusal(description).starts_with(`"channels"`)
}

test "a channel that can't exist is refused" {
  var description = example()
  description.channels[0].cool_watts = 1.2
  expect refusal(description)
    == "red at 25 °C must radiate a part of the power it draws; are the spectra in W/nm?"
  expect refusal(Description { ..example(), max_celsius: 200 })
    == "red at 200 °C gives no visible light"
  expect refusal(Description { ..example(), max_celsius: 110 }) == "accepted"
}

test "min_level is from 1 to max_level, and is 1 if it's left out" {
  min_level = each(1, 8, 1023)
  expect Description { ..example(), min_level }.lamp().min_level == min_level
  expect example_lamp().min_level == 1
}
