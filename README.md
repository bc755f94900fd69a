# Lamp Channel Mixer

`lampmix` makes lookup tables for a lamp with five colors of LED. For each white and brightness, it
finds the lowest-power mix, recomputes the lamp's temperature, and repeats until both settle. If they
don't, it searches every temperature that's allowed. It rounds the mix to whole drive levels, measures
the color that those give, and shows where a dimming step would cause a visible color jump.

## Running it
`stet build` writes the program to tmp/main. This tries it on the lamp in example/:

    tmp/main --lamp example/lamp.json --cool example/cool.csv --hot example/hot.csv \
      --observer example/observer.csv --white 2700K --white 0.05:0.4 --lumens 2..1500/24 \
      --out tmp/table.csv

The table goes to `--out`, or else to standard output. A summary goes to standard error:

    2700K: dimmed by heat: 1500.000 lm
    2700K: color is off after rounding: 2.000 to 6.325 lm, 14.999 lm
    2700K: brightness is off after rounding: 2.000 to 6.325 lm, 11.247 to 14.999 lm
    2700K: visible color jumps: 3.557 to 26.672 lm, 474.330 to 1124.834 lm
    0.05:0.4: unreachable: 2.000 to 1500.000 lm

It exits with 0 once the table is written, whatever its rows say, with 2 for a mistake in the input,
and with 3 if the table couldn't be written.

## Input
| Option | What it takes |
|-|-|
| `--lamp` | JSON like example/lamp.json: the housing's thermal resistance, the ambient temperature, the highest that's allowed, the two at which the spectra were measured, the driver's highest level, and each channel's name and electrical watts at full drive |
| `--cool`, `--hot` | CSV with the wavelength in nm, and then a column under each channel's name, in W/nm at full drive |
| `--observer` | CSV with the wavelength in nm, x̄, ȳ and z̄. A header is optional, and the columns go by position. It's refused unless z̄ peaks at a shorter wavelength than ȳ, and ȳ than x̄ |
| `--white` | A black body (`2700K`), a range of them (`2700K..6500K+100`), or an x:y color (`0.3127:0.3290`). Can be repeated |
| `--lumens` | A brightness (`800`), or a number of steps of equal ratio (`5..800/32`). Can be repeated |
| `--max-error`, `--max-jump` | Distances in CIE 1976 u′v′, by default 0.003 and 0.002 |
| `--max-lumens-error` | A percentage, by default 5 |

A request for more than 1000000 rows is refused. That's the whites times the brightnesses, over all the
options, before repeats are dropped.

The CSV files are UTF-8, may use semicolons and decimal commas, and needn't share their wavelengths.
Each has to start at 400 nm or less and end at 700 nm or more, or it's refused. Light past a file's ends
counts as none, so measure further if a channel gives light there.

The example's spectra are made up, and its observer is a coarse 10 nm table of CIE 1931, so use your
own for real work.

## The table
Each row has the five levels, and the `lumens`, `watts`, `celsius`, color and `color_error` of the lamp
once it has warmed up on them. Two columns say how far the color moves from the step before.
`settled_shift` compares the warmed-up colors. `instant_shift` is what's seen at the moment of the step,
up or down, while the housing is still at its old temperature. More steps reduce that.

`status` is `ok`, or some of these, joined by `+`:

| Status | Meaning |
|-|-|
| `unreachable` | The channels can't mix this color, at this brightness or any lower one. The rest of the row is empty |
| `heat_limited` | The lamp was dimmed because of heat. It keeps its color, unless the row is also `off_color` |
| `drive_limited` | The lamp was dimmed because a channel is at full drive |
| `off_color` | Whole levels leave an error above `--max-error` |
| `off_brightness` | Whole levels miss the brightness by more than `--max-lumens-error` |
| `jump` | One of the two shifts is above `--max-jump` |

## What's proved, and what's tested
Proved, of the input:
- A lamp is made only from curves that cover 400 to 700 nm, and an observer whose peaks are in order.
- A request's size is checked before any range is listed, and none that's accepted has over 1000000 rows.

The other proofs start from the lamp's model, which gives the light and temperature of some levels, and
from the search for an exact mix. They end at the rows and their flags, before those are written.

Proved, of every row that the solver returns:
- Its figures are what the model gives for its whole-number levels, and its color error is measured
  from those.
- It's no dimmer than an earlier row of the same white, and the brightnesses are sorted.
- It's `unreachable`, with no levels, exactly when the search finds no mix.
- Its levels are the best way to round that mix up or down, by the rule in NOTES.md. The exceptions
  are that those would overheat the lamp, are dimmer than the row before, or are `heat_limited` and
  miss the color.
- If it's `heat_limited`, and the last row with levels before it is within `--max-error`, so is it.
- If it's `heat_limited` and would miss the color, and a dimmer try finds levels that keep it, it has
  the brightest of those from the first such try.
- Its levels are all 0 only if the lamp can overheat with no channel above level 1.
- It has shifts exactly when it and the last row with levels before it are both lit, and they're
  measured between those two. It's flagged `jump` exactly when the color moves by more than
  `--max-jump`, once settled or at the moment of the step up or down.
- Each other flag is there exactly when the row's figures, or the limit that the solver found, call
  for it.

Checked on every call, with a proof that no row skips the check: each level is within the driver's
range, and the modeled temperature is within the limit. That a mix lights some channel is checked too.

Only tested:
- The model's physics, the color of a black body, and distances between colors.
- The search: that it finds a mix where there is one, and that the mix has the color, settles, draws
  the least power, and is as bright as heat and the driver allow. A search that found nothing would
  pass the proofs. So would one that called a `heat_limited` row `drive_limited`.
- What happens when a rounding overheats the lamp or misses the color at the heat limit: that little
  light is lost, and that each try finds the levels that it should.
- The rest of reading and writing, including the summary. That covers accepting a good file or request,
  counting repeats toward the limit, and what a refusal says and does.

test/limits.py gives the built program hundreds of requests that are too large, and one of 1000000 rows.

test/model.py compares the built program with a separate, plain model on random lamps. They have whites
in kelvins and x:y, varied tolerances, and different wavelengths in each file. Each is run with a 32-bit
driver, which shows the exact mixes, and with a coarser one. From 8 to 16 bits, its levels are compared
with a plain choice among the roundings of those mixes. In small housings, and for colors at the gamut's
edge, its rows are also compared with every mix that holds the lamp at one of 24 temperatures.
