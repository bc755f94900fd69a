# Lamp Channel Mixer

`lampmix` makes lookup tables for a lamp with five colors of LED. For each white and brightness, it
finds the lowest-power mix, recomputes the lamp's temperature, and repeats until both settle. If they
don't, it searches every temperature that's allowed. It rounds the mix to whole drive levels, measures
the color that those give, and shows where a dimming step would cause a visible color jump.
With `--housing`, it makes a table for each temperature of the housing instead.

## Running it
`stet build` writes the program to tmp/main. This tries it on the lamp in example/:

    tmp/main --lamp example/lamp.json --cool example/cool.csv --hot example/hot.csv \
      --observer example/observer.csv --white 2700K --white 0.05:0.4 --lumens 2..1500/24 \
      --out tmp/table.csv

The table goes to `--out`, or else to standard output. A summary goes to standard error:

    2700K: dimmed by heat: 1500.000 lm
    2700K: color is off after rounding: 2.000 to 6.325 lm, 14.999 lm
    2700K: brightness is off after rounding: 2.000 to 6.325 lm, 11.247 to 14.999 lm
    2700K: visible color jumps: 3.557 to 26.672 lm, 474.330 to 1124.834 lm
    0.05:0.4: unreachable: 2.000 to 1500.000 lm

It exits with 0 once the table is written, whatever its rows say, with 2 for a mistake in the input,
and with 3 if the table couldn't be written.

## Input
| Option | What it takes |
|-|-|
| `--lamp` | JSON like example/lamp.json: the housing's thermal resistance, the ambient temperature, the highest that's allowed, the two at which the spectra were measured, the driver's highest level and optionally its lowest, and each channel's name and electrical watts at full drive |
| `--cool`, `--hot` | CSV with the wavelength in nm, and then a column under each channel's name, in W/nm at full drive. The pair is refused unless the five channels together give fewer lumens hot than cool. A single channel may gain |
| `--observer` | CSV with the wavelength in nm, x̄, ȳ and z̄. A header is optional, and the columns go by position. It's refused unless z̄ peaks at a shorter wavelength than ȳ, and ȳ than x̄. The columns must share one scale, so it's also refused unless the areas under x̄ and z̄ are each within 5% of that under ȳ |
| `--white` | A black body (`2700K`), a range of them (`2700K..6500K+100`), or an x:y color (`0.3127:0.3290`). Can be repeated |
| `--lumens` | A brightness (`800`), or a number of steps of equal ratio (`5..800/32`). Can be repeated |
| `--housing` | The housing's temperature in whole °C (`60`), or a rising range of them (`-20..85+5`), from -273 to `max_celsius`. Can be repeated |
| `--foldback` | The kelvins below `max_celsius` over which the lamp fades, by default 5. Needs `--housing` |
| `--max-error`, `--max-jump` | Distances in CIE 1976 u′v′, by default 0.003 and 0.002 |
| `--max-lumens-error` | A percentage, by default 5 |

A request for more than 1000000 rows is refused. That's the whites times any temperatures times the
brightnesses, over all the options, before repeats are dropped.

The CSV files are UTF-8, may use semicolons and decimal commas, and needn't share their wavelengths.
Commas and semicolons within headings don't change how the numbers are read. A line whose cells are all
empty is skipped, but an empty cell among numbers is refused.
Each has to start at 400 nm or less and end at 700 nm or more, or it's refused. Light past a file's ends
counts as none, so measure further if a channel gives light there.

The checks on the files catch only the mistakes that they name. They don't notice wavelengths that are
missing from the middle of a file, where the curve is taken to be straight.

The example's spectra are made up, and its observer is a coarse 10 nm table of CIE 1931, so use your
own for real work.

### The driver's shortest pulse
If a channel stays dark below some level, add that to the lamp's description, as in `"min_level": 8`.
It's a whole number from 1 to `max_level`, by default 1. Every level in the table is then 0, or from
`min_level` to `max_level`, with or without `--housing`. The exact mix is the same, and a channel that it
puts above 0 and below `min_level` is rounded down to 0 or up to `min_level`.

A higher `min_level` makes the dim end coarser, so expect more rows that are `off_color`,
`off_brightness` or `jump`. On the example, 2700K at 45 lm has blue at level 5 and is 0.0004 off. With a
`min_level` of 8, it has blue at 8 and is 0.011 off.

## The table
Without `--housing`, each row has the five levels, and the `lumens`, `watts`, `celsius`, color and
`color_error` of the lamp once it has warmed up on them. Two columns say how far the color moves from the
step before. `settled_shift` compares the warmed-up colors. `instant_shift` is what's seen at the moment
of the step, up or down, while the housing is still at its old temperature. More steps reduce that.

`status` is `ok`, or some of these, joined by `+`:

| Status | Meaning |
|-|-|
| `unreachable` | The channels can't mix this color, at this brightness or any lower one. The rest of the row is empty |
| `heat_limited` | The lamp was dimmed because of heat, or took other levels so that heat wouldn't cost it its color. It keeps its color, unless the row is also `off_color` |
| `drive_limited` | The lamp was dimmed because a channel is at full drive |
| `off_color` | Whole levels leave an error above `--max-error` |
| `off_brightness` | Whole levels miss the brightness by more than `--max-lumens-error`. A limited row has this only if it's too bright |
| `jump` | A shift is above `--max-jump` |
| `drift` | `midway_error` is above `--max-error`. Only with `--housing` |

## Tables by the housing's temperature
The table above holds only for a warmed-up lamp at one ambient. If the firmware can measure the
housing, ask for levels at each temperature:

    tmp/main --lamp example/lamp.json --cool example/cool.csv --hot example/hot.csv \
      --observer example/observer.csv --white 2700K --lumens 800 \
      --housing 20..80+60 --housing 83 --housing 85

    white,housing_celsius,wanted_lumens,status,level_red,level_amber,level_lime,level_green,level_blue,lumens,watts,heat_watts,u_prime,v_prime,color_error,shift,midway_error
    2700K,20,800.000,ok,514,0,544,0,84,800.660,5.565,3.226,0.26249,0.52733,0.00007,,
    2700K,80,800.000,drift,817,0,629,0,90,800.657,7.040,4.447,0.26251,0.52741,0.00004,,0.00338
    2700K,83,800.000,heat_limited,494,0,372,0,53,469.622,4.197,2.663,0.26251,0.52740,0.00004,,0.00021
    2700K,85,800.000,heat_limited,0,0,0,0,0,0.000,0.000,0.000,,,,,0.00063

    2700K at 80 °C: color drifts between temperatures: 800.000 lm
    2700K at 83 °C: dimmed by heat: 800.000 lm
    2700K at 85 °C: dimmed by heat: 800.000 lm

Each row is solved, rounded and measured with the housing held at its temperature T. It's `unreachable`
if the color can't be mixed there. So that the lamp fades before it gets too hot, `heat_watts` stays
within this allowance, and a row that's dimmed for it is `heat_limited`:

    (max_celsius - ambient_celsius) / kelvins_per_watt × min(1, (max_celsius - T) / foldback)

`shift` is how far the color moves from the dimmer row before, with both at T. `midway_error` is the
color error halfway to the next colder temperature, on the average of the two rows' levels, with halves
rounded up. An average that's above 0 and below `min_level` counts as `min_level`. The error is empty at
the coldest temperature, if either row is unreachable, or if both are off.
`drift` usually means that the temperatures are too far apart, and `20..80+30` cures it here. In dim
rows it can also come from the levels being coarse.

For the firmware:
- **Blend** the levels of the two temperatures around the one that's measured, in a straight line. An
  `unreachable` row has no levels to blend.
- **Move a blended level that's above 0 and below `min_level` to the nearer of those,** with halves going
  up. With a `min_level` of 8, 3.9 becomes 0, and 4 becomes 8.
- **Include `max_celsius` in the table, and stay off above it.** That row is off, so the blend fades to
  nothing. `--housing` takes whole degrees, so if `max_celsius` isn't one, add a row of zeros for it
  yourself. Do the same for a color that's `unreachable` at `max_celsius`.
- **Include the temperature where the foldback starts,** which is `max_celsius` less `--foldback`. A
  blend's brightness isn't judged, so without that row, the lamp fades too early and nothing flags it.

Each temperature is solved alone, so the light can rise from one temperature to the next. Asking for more
light never gives less among the brightnesses of one run, but that doesn't hold between runs.

The allowance is kept by the rows. A blend of two can make slightly more heat than the formula gives.
Moving a level up to `min_level` adds more, by as much as half of `min_level` in each channel.

## What's proved, and what's tested
Proved, of the input:
- A lamp is made only from curves that cover 400 to 700 nm, and an observer whose peaks are in order.
- No table is written from an observer whose areas are more than 5% from ȳ's, or from spectra whose
  channels together don't give fewer lumens hot than cool. Adding up an area or a channel's lumens is only
  tested.
- A request's size is checked before any range is listed, and none that's accepted has over 1000000 rows.
- The temperatures that are solved are from -273 °C to `max_celsius`, and rising.

The other proofs start from the lamp's model, which gives the light and temperature of some levels, and
from the search for an exact mix. They end at the rows and their flags, before those are written.

Proved, of every row that the solver returns. With `--housing`, these hold within each white and
temperature, and to overheat is to pass the allowance:
- Each of its levels is 0, or from `min_level` to `max_level`.
- Its figures are what the model gives for its whole-number levels, and its color error is measured
  from those.
- It's no dimmer than an earlier row of the same white, and the brightnesses are sorted.
- It's `unreachable`, with no levels, exactly when the search finds no mix.
- Its levels are the best way to round that mix up or down, by the rule in NOTES.md. An exact level
  between 0 and `min_level` goes to one of those two. This doesn't apply if the best rounding would
  overheat the lamp, be dimmer than the row before, or miss the color on a mix that the heat limit
  changed, or if the lamp is allowed no heat.
- If the heat limit changed its mix or its levels, and the last row with levels before it is within
  `--max-error`, so is it.
- If the heat limit changed it and it would miss the color, lower brightnesses are tried in turn, down to
  the row before. It has the brightest levels that keep the color, from the first try that finds any.
- It's never off if the lamp is allowed heat, and can't overheat with each channel at 0 or `min_level`,
  even with all five lit.
- It has shifts exactly when it and the last row with levels before it are both lit, and they're
  measured between those two. It's flagged `jump` exactly when the color moves by more than
  `--max-jump`, once settled or at the moment of the step up or down.
- It's flagged `off_brightness` if it's too bright by more than `--max-lumens-error`, limited or not.
- Each other flag is there exactly when the row's figures, or the limit that the solver found, call
  for it.

Here the heat limit changed a row if its best rounding would overheat the lamp, or if the search says that
heat changed its exact mix. That the search says so at the right times is only tested, against a lamp that
may get hotter. Without `--housing`, a rounding that would overheat is judged at `max_celsius`, so one
that would be the best only at a higher temperature doesn't count.

Proved as well, with `--housing`:
- A row's figures are what the model gives for its levels at its own temperature.
- It's `unreachable` exactly when the search finds no mix at that temperature, with no limit on light
  or heat.
- Its `midway_error` is measured, or is empty, as described above, and it's flagged `drift` exactly
  when that's above `--max-error`. That covers only the midpoint. Other blends can be further off.

Checked on every call, with a proof that no row skips the check: the modeled temperature is within the
limit, and with `--housing`, the modeled heat is within the formula's allowance.
The program also checks that each mix it rounds lights some channel, and stops if one doesn't.

Only tested:
- The model's physics, the color of a black body, and distances between colors.
- The search: that it finds a mix where there is one, and that the mix has the color, settles, draws
  the least power, and is as bright as heat and the driver allow. A search that found nothing would
  pass the proofs. So would one that called a `heat_limited` row `drive_limited`.
- What happens when a rounding overheats the lamp or misses the color at the heat limit: that little
  light is lost, and that each try finds the levels that it should.
- That a reachable row is off and `heat_limited` at `max_celsius`, and that a lamp's channels are
  checked at each temperature.
- That a `min_level` outside its range is refused, and that one of 1 is the same as none.
- That the solver gets the numbers that you gave, such as `min_level`, `max_celsius` and the tolerances.
- The rest of reading and writing, including the summary. That covers accepting a good file or request,
  counting repeats toward the limit, and what a refusal says and does.

test/limits.py gives the built program hundreds of requests that are too large, and two of 1000000 rows.

test/model.py compares the built program with a separate, plain model on random lamps. They have whites
in kelvins and x:y, varied tolerances, and different wavelengths in each file. Each is run with a 32-bit
driver, which shows the exact mixes, and with a coarser one. From 8 to 16 bits, its levels are compared
with a plain choice among the roundings of those mixes. In small housings, and for colors at the gamut's
edge, its rows are also compared with every mix that holds the lamp at one of 24 temperatures.

test/housing_model.py does the same for tables by temperature, with varied foldbacks. It works out each
row's figures and flags again, and compares the exact mixes with every extreme mix within the allowance.

test/min_level_model.py runs both comparisons on drivers whose `min_level` is above 1, and on brightnesses
just below the heat limit.
