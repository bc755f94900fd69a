import ./samples

// What's said about the example once a piece of its description is replaced.
fn refusal(piece: Str, replacement: Str) -> Text {
  description = samples.lamp_json.utf8_lossy().replace(piece, replacement)
  _ = samples.lamp_from(description) catch problem { return problem.message }
  "accepted"
}

test "the heat is the power that isn't radiated" {
  red = samples.example_lamp().channels[0]
  expect red.cool.watts == 4.2 and red.cool.heat.is_near(4.2 - 1.9, 0.001)
  expect red.hot.watts == 4.0 and red.hot.heat.is_near(4.0 - 1.45, 0.001)
}

test "a mistake in the description is named" {
  expect refusal("1023", "0") == `"max_level": must be 1 to 4294967295`
  expect refusal(": 9", ": 0") == `"kelvins_per_watt": must be above 0`
  expect refusal(`"hot_celsius": 85`, `"hot_celsius": 25`)
    == "hot_celsius must be above cool_celsius"
  expect refusal(`"max_celsius": 85`, `"max_celsius": 25`)
    == "max_celsius must be above ambient_celsius"
  expect refusal("amber", "red") == "each channel needs a name of its own"
  expect refusal(`{ "name": "red", "cool_watts": 4.2, "hot_watts": 4.0 },`, "")
    .starts_with(`"channels"`)
}

test "a channel that can't exist is refused" {
  expect refusal("4.2", "1.2")
    == "red at 25 °C must radiate a part of the power it draws; are the spectra in W/nm?"
  expect refusal(`"max_celsius": 85`, `"max_celsius": 200`)
    == "red at 200 °C gives no visible light"
  expect refusal(`"max_celsius": 85`, `"max_celsius": 110`) == "accepted"
}

test "min_level is from 1 to max_level, and is 1 if it's left out" {
  level = each(1, 8, 1023)
  expect samples.lamp_from(samples.with_min_level("{level}")).min_level == level
  expect samples.example_lamp().min_level == 1
}
