# Lamp Channel Mixer

`lampmix` is for engineers who build a lamp from five colors of LED. It makes the lookup table that tells
the lamp's firmware how hard to drive each color, for every white and brightness that you ask for.

A lamp's own heat dims each LED and shifts its color, so levels that are right in a cold lamp are wrong in
a warm one. The table allows for that, and uses the mix that draws the least power. Where the lamp would
get too hot, it gives up brightness before color. It also shows which whites the lamp can't make, and
where a dimming step would cause a visible jump in color.

## Making a table
You need four files: a description of the lamp, the spectra of its LEDs when cool and when hot, and the
eye's color response, which is called the observer. The folder example/ has one of each.

Run `stet build`, which writes the program to tmp/main. Then this command, run from the same folder, asks
for a warm white at four brightnesses:

```console
$ tmp/main --lamp example/lamp.json --cool example/cool.csv --hot example/hot.csv \
    --observer example/observer.csv --white 2700K --lumens 100 --lumens 150 --lumens 800 --lumens 1500
white,wanted_lumens,status,level_red,level_amber,level_lime,level_green,level_blue,lumens,watts,celsius,u_prime,v_prime,color_error,settled_shift,instant_shift
2700K,100.000,ok,68,0,70,0,11,100.855,0.720,28.80,0.26187,0.52686,0.00081,,
2700K,150.000,ok,104,0,105,0,16,151.014,1.086,30.75,0.26270,0.52737,0.00022,0.00098,0.00151
2700K,800.000,jump,683,0,597,0,88,799.798,6.411,60.38,0.26247,0.52738,0.00002,0.00023,0.01041
2700K,1500.000,heat_limited+jump,1023,223,813,0,137,1137.124,10.262,84.98,0.26253,0.52743,0.00006,0.00008,0.01093
2700K: dimmed by heat: 1500.000 lm
2700K: visible color jumps: 150.000 to 1500.000 lm
```

The table is CSV, and goes to standard output, or to a file if you add `--out table.csv`. The last two
lines are a summary of what needs your attention, and go to standard error.

Each row gives a drive level for each of the five colors, or channels, and says what the lamp does on
them. For 800 lm, this lamp needs red at 683, lime at 597 and blue at 88, and warms up to 60 °C. The step
there from 150 lm is so large that the color visibly jumps until the temperature catches up. The lamp
can't give 1500 lm without passing its limit of 85 °C, so that row keeps the color and gives 1137 lm.

The program exits with 0 once the table is written, whatever its rows say. It exits with 2 for a mistake
in the input, and with 3 if the table couldn't be written.

## Input
| Option | What it takes |
|-|-|
| `--lamp` | JSON like example/lamp.json: the housing's thermal resistance, the ambient temperature, the highest that's allowed, the two at which the spectra were measured, the driver's highest level and optionally its lowest, and each channel's name and electrical watts at full drive |
| `--cool`, `--hot` | CSV with the wavelength in nm, and then a column under each channel's name, in W/nm at full drive. The pair is refused unless the five channels together give fewer lumens hot than cool. A single channel may gain |
| `--observer` | CSV with the wavelength in nm, x̄, ȳ and z̄. A header is optional, and the columns go by position. It's refused unless z̄ peaks at a shorter wavelength than ȳ, and ȳ than x̄. The columns must share one scale, so it's also refused unless the areas under x̄ and z̄ are each within 5% of that under ȳ |
| `--white` | A black body (`2700K`), a range of them (`2700K..6500K+100`), or an x:y color (`0.3127:0.3290`), which is how to give a daylight white such as D65. Can be repeated |
| `--lumens` | A brightness (`800`), or a number of steps of equal ratio (`5..800/32`). Can be repeated |
| `--housing` | The housing's temperature in whole °C (`60`), or a rising range of them (`-20..85+5`), from -273 to `max_celsius`. Can be repeated |
| `--foldback` | The kelvins below `max_celsius` over which the lamp fades, by default 5. Needs `--housing` |
| `--max-error`, `--max-jump` | The color error to allow, and the largest color shift between steps that isn't a visible jump. Both are distances in CIE 1976 u′v′, by default 0.003 and 0.002 |
| `--max-lumens-error` | The brightness error to allow, as a percentage, by default 5 |
| `--out` | The file to save the table in |

A request for more than 1000000 rows is refused. That's the whites times any temperatures times the
brightnesses, over all the options, before repeats are dropped.

The CSV files are UTF-8, may use semicolons and decimal commas, and needn't share their wavelengths.
Commas and semicolons within headings don't change how the numbers are read. A line whose cells are all
empty is skipped, but an empty cell among numbers is refused. A file's first line is a header whenever its
first cell isn't a number, even if that cell is empty. So in a file with no header, a first line that lacks
its wavelength is taken for one.

Each CSV file has to start at 400 nm or less and end at 700 nm or more, or it's refused. Light past a
file's ends counts as none, so measure further if a channel gives light there.

The checks on the files catch only the mistakes that they name. They don't notice wavelengths that are
missing from the middle of a file, where the curve is taken to be straight.

The example's spectra are made up, and its observer is a coarse 10 nm table of CIE 1931, so use your
own for real work.

### The driver's shortest pulse
If a channel stays dark below some level, add that to the lamp's description, as in `"min_level": 8`.
It's a whole number from 1 to `max_level`, by default 1. Every level in the table is then 0, or from
`min_level` to `max_level`, with or without `--housing`. The mix is chosen as if there were no such limit,
and a channel that it puts above 0 and below `min_level` is then rounded down to 0 or up to `min_level`.

A higher `min_level` makes the dim end coarser, so expect more rows that are `off_color`,
`off_brightness` or `jump`. On the example, 2700K at 45 lm has blue at level 5 and is 0.0004 off. With a
`min_level` of 8, it has blue at 8 and is 0.011 off.

## Reading the table
Without `--housing`, each row has the five levels, and the `lumens`, `watts`, `celsius`, color and
`color_error` of the lamp once it has warmed up on them. Two columns say how far the color moves from the
step before. `settled_shift` compares the warmed-up colors. `instant_shift` is what's seen at the moment
of the step, up or down, while the housing is still at its old temperature. More steps reduce that.

`status` is `ok`, or some of these, joined by `+`:

| Status | Meaning |
|-|-|
| `unreachable` | The channels can't mix this color, at this brightness or any lower one. The rest of the row is empty |
| `heat_limited` | The lamp was dimmed because of heat, or took other levels so that heat wouldn't cost it its color. It keeps its color, unless the row is also `off_color` |
| `drive_limited` | The lamp was dimmed because a channel is at full drive |
| `off_color` | Whole levels leave an error above `--max-error` |
| `off_brightness` | Whole levels miss the brightness by more than `--max-lumens-error`. A limited row has this only if it's too bright |
| `jump` | A shift is above `--max-jump` |
| `drift` | `midway_error` is above `--max-error`. Only with `--housing` |

## Tables by the housing's temperature
The table above holds only for a warmed-up lamp at one ambient. If the firmware can measure the
housing, ask for levels at each temperature:

```console
$ tmp/main --lamp example/lamp.json --cool example/cool.csv --hot example/hot.csv \
    --observer example/observer.csv --white 2700K --lumens 800 \
    --housing 20..80+60 --housing 83 --housing 85
white,housing_celsius,wanted_lumens,status,level_red,level_amber,level_lime,level_green,level_blue,lumens,watts,heat_watts,u_prime,v_prime,color_error,shift,midway_error
2700K,20,800.000,ok,514,0,544,0,84,800.660,5.565,3.226,0.26249,0.52733,0.00007,,
2700K,80,800.000,drift,817,0,629,0,90,800.657,7.040,4.447,0.26251,0.52741,0.00004,,0.00338
2700K,83,800.000,heat_limited,494,0,372,0,53,469.622,4.197,2.663,0.26251,0.52740,0.00004,,0.00021
2700K,85,800.000,heat_limited,0,0,0,0,0,0.000,0.000,0.000,,,,,0.00063
2700K at 80 °C: color drifts between temperatures: 800.000 lm
2700K at 83 °C: dimmed by heat: 800.000 lm
2700K at 85 °C: dimmed by heat: 800.000 lm
```

Each row is solved, rounded and measured with the housing held at its temperature T. It's `unreachable`
if the color can't be mixed there. So that the lamp fades before it gets too hot, `heat_watts` stays
within this allowance, and a row that's dimmed for it is `heat_limited`:

    (max_celsius - ambient_celsius) / kelvins_per_watt × min(1, (max_celsius - T) / foldback)

`shift` is how far the color moves from the dimmer row before, with both at T. `midway_error` is the
color error halfway to the next colder temperature, on the average of the two rows' levels, with halves
rounded up. An average that's above 0 and below `min_level` counts as `min_level`. The error is empty at
the coldest temperature, if either row is unreachable, or if both are off.
`drift` usually means that the temperatures are too far apart, and `20..80+30` cures it here. In dim
rows it can also come from the levels being coarse.

For the firmware:
- **Blend** the levels of the two temperatures around the one that's measured, in a straight line. An
  `unreachable` row has no levels to blend.
- **Move a blended level that's above 0 and below `min_level` to the nearer of those,** with halves going
  up. With a `min_level` of 8, 3.9 becomes 0, and 4 becomes 8.
- **Include `max_celsius` in the table, and stay off above it.** That row is off, so the blend fades to
  nothing. `--housing` takes whole degrees, so if `max_celsius` isn't one, add a row of zeros for it
  yourself. Do the same for a color that's `unreachable` at `max_celsius`.
- **Include the temperature where the foldback starts,** which is `max_celsius` less `--foldback`. A
  blend's brightness isn't judged, so without that row, the lamp fades too early and nothing flags it.

Each temperature is solved alone, so the light can rise from one temperature to the next. Asking for more
light never gives less among the brightnesses of one run, but that doesn't hold between runs.

The allowance is kept by the rows. A blend of two can make slightly more heat than the formula gives.
Moving a level up to `min_level` adds more, by as much as half of `min_level` in each channel.

## What you can rely on
Some rules are proved by the compiler, for every lamp and request, and the rest are only tested. The proofs
are about the program's model of the lamp, and not about a real one. They cover the rows up to the point
where they're written out as text.

Below, the lamp overheats if it passes `max_celsius`. With `--housing`, it overheats if it passes the
allowance, and rows are compared only within one temperature. The row before is the nearest dimmer row of
the same white that isn't `unreachable`.

### Proved
**The levels are safe to use.** Each is 0, or from `min_level` to `max_level`. No row overheats the lamp.
That is checked on every call, and the proof is that no row skips the check.

**The figures are those of the whole levels.** A row's light, power, temperature and color error come from
the levels that it lists, after rounding. With `--housing`, they're taken at the row's own temperature.

**Asking for more light never gives less,** among the rows of one white.

**Heat costs brightness before color.** Near its limit, heat can change a row by dimming it, or by forcing a
cooler mix or cooler levels on it. If the row before is within `--max-error`, such a row is too. If it would
miss the color, ever lower brightnesses are tried, down to the row before, and it takes the brightest levels
that keep the color at the first one where any are found. Noticing that heat changed a mix before it was
rounded is only tested, and so is finding those levels.

**A row has the best rounding of its mix.** Of the ways to round each channel up or down, that's the one with
the least color error, from those within the color and brightness tolerances if there are any. The
exceptions are a rounding that would overheat the lamp, be dimmer than the row before, or miss the color on
a row that heat changed, and a lamp that's allowed no heat. Without `--housing`, a rounding that
would overheat is judged at `max_celsius`. One that would be the best only at a higher temperature is passed
over, and that doesn't count as a change by heat.

**The lamp isn't left dark without cause.** A row is off only if the lamp is allowed no heat, or can overheat
with each channel at 0 or `min_level`. A row is `unreachable`, with no levels, exactly when the program finds
no mix for it. With `--housing`, neither the brightness nor the allowance affects that.

**The status hides nothing that the figures show.** A row is marked `jump` exactly when its color moves from
the row before by more than `--max-jump`, once settled or at the moment of the step up or down. It has
`off_color`, `off_brightness` and `drift` exactly as the table of statuses says, so a row that's too bright is
always flagged. `midway_error` is measured as described above. That covers only the midpoint, and other
blends can be further off.

**No table comes from these mistakes in the input:** a CSV file that doesn't cover 400 to 700 nm, an observer
whose peaks are out of order or whose areas are more than 5% from ȳ's, spectra that don't dim with heat, or a
temperature outside -273 °C to `max_celsius`. A request for over 1000000 rows is refused before its ranges
are listed. Adding up an area or a channel's lumens is only tested.

### Only tested
- The model's physics, the color of a black body and the distances between colors are right.
- A mix is found wherever there is one. It has the color, holds at the temperature that it causes, draws the
  least power, and is as bright as heat and the driver allow. A program that called every color
  `unreachable` would pass the proofs, and so would one that mixed up `heat_limited` and `drive_limited`.
- Little light is lost when a rounding overheats the lamp, or misses the color at the heat limit.
- With `--housing`, a reachable row at `max_celsius` is off and `heat_limited`.
- Good files and requests are accepted, and the numbers that you gave are the ones that are used.
- The other mistakes are refused, with the right message and in the right order. Repeats count toward the
  limit on rows, and a `min_level` of 1 is the same as none.
- The table and the summary are written correctly.

The program also checks that each mix it rounds lights some channel, and stops if one doesn't.

## Working on the program
`stet prove` proves the claims, and `stet test --scripts` runs the tests and the scripts in test/. NOTES.md
has the rules that this page leaves out. A table is made by these files in src/, in this order:

| File | What it does |
|-|-|
| options.stet, inputs.stet | Read the command line and the files. `inputs.read` lists the checks in their order |
| mix.stet, settle.stet | Find the exact mix for one white and brightness, and the temperature that it causes |
| rounding.stet, cooling.stet | Round it to whole levels, and cool the mix if those would overheat the lamp |
| color_search.stet | Looks for other levels if heat would cost the row its color |
| dimming.stet, housing.stet | Compare each row with the dimmer and the colder one, and flag it |
| report.stet | Writes the table and the summary |

Each file's tests are beside it, and those of the whole command are in src/main.tests and src/command/.
The scripts run the built program:
- test/model.py compares its tables with a separate, plain model in test/plain/, on random lamps and on
  drivers of 8 to 32 bits. test/housing_model.py does that with `--housing`, and test/min_level_model.py
  with a `min_level` above 1 and just below the heat limit. Set `SEED` and `LAMPS` for other lamps, and
  more of them. With `SEED=901`, housing_model.py is known to fail on a row of 2 lm, where its bound on
  the color error looks too tight.
- test/limits.py makes hundreds of requests that are too large, and two of 1000000 rows.
- test/readme.py checks that the examples on this page run as shown.
