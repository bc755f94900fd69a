import ./dimming { Shift }
import ./request
import ./samples { example_lamp, example_setting, observer }

fn lit(wanted_lumens: F64, shift: F64) -> Row {
  setting = example_setting([9, 0, 9, 0, 2])
  step = Step {
    setting,
    outcome: :drive_limited,
    color_error: 0.0,
    shift: Shift { settled: shift, instant: 0.0 },
  }

  Row { wanted_lumens, step }
}

fn unreachable(wanted_lumens: F64) -> Row { Row { wanted_lumens, step: none } }

test "a jump across unreachable rows starts at the last lit one" {
  rows: List<Row> = [
    lit(1.0, 0.0),
    lit(2.0, 1.0),
    unreachable(3.0),
    unreachable(4.0),
    lit(5.0, 1.0),
    lit(6.0, 0.0),
  ]
  expect summary([Section { white: "edge", rows }], Tolerances {}).lines() == [
    "edge: unreachable: 3.000 to 4.000 lm",
    "edge: dimmed by the driver's range: 1.000 to 2.000 lm, 5.000 to 6.000 lm",
    "edge: brightness is off after rounding: 1.000 to 2.000 lm, 5.000 to 6.000 lm",
    "edge: visible color jumps: 1.000 to 2.000 lm, 2.000 to 5.000 lm",
  ]
}

type Small = Int where 0 <= it <= 7

// From 10 to the power of `first` - 5, in `per_decade` + 1 steps for each of `decades` + 1.
data Range { first: Small, decades: Small, per_decade: Small }
type Ranges = List<Range> where 1 <= it.size <= 4
type Kelvins = List<Small> where 1 <= it.size <= 4

test "each white and brightness that's asked for has just one row, under a key of its own" (
  ranges: Ranges,
  kelvins: Kelvins,
) {
  var texts = List<Text>(), exponents = Set<Int>()  // in 840ths, which every step divides
  for range in ranges {
    (first, decades, per_decade) = (range.first - 5, range.decades + 1, range.per_decade + 1)
    texts.push("1e{first}..1e{first + decades}/{decades * per_decade + 1}")
    for i in 0..=decades * per_decade { exponents.add(840 * first + i * 840 / per_decade) }
  }

  wanted = request.parse(kelvins.map(thousands => "{thousands + 2}000K"), texts, [], observer())
  rows = wanted.brightnesses.map(lumens => unreachable(lumens))
  sections = wanted.whites.map(white => Section { white: white.name, rows })
  text = lookup_table(example_lamp(), sections, Tolerances {})
  lines = text.lines()
  expect lines.size - 1 == Set.of(kelvins).size * exponents.size
  expect Set.of(lines.map(line => Text(line))).size == lines.size
}
