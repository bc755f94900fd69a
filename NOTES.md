# Notes

## Open questions
None.

## Rules that must always hold
With `--housing`, these hold within each white and temperature, and the lamp "overheats" when it makes
more heat than the row's allowance. Without it, the lamp overheats when it passes `max_celsius`.

1. Every drive level is a whole number that the driver accepts: 0, or from `min_level` to `max_level`.
2. The color error, brightness and temperature in a row are those of its whole-number levels, once the
   lamp has warmed up on them, or with `--housing` at the row's own temperature.
3. No row overheats the lamp. So with `--housing`, a reachable row at `max_celsius` is off and
   `heat_limited`.
4. Heat costs brightness before color. If the row before keeps the color, the heat limit never costs a row
   its color. Otherwise the row keeps it if any levels that are tried do, however much light that takes,
   but rule 7 comes first: if only levels dimmer than the row before keep the color, the light doesn't
   fall, and the row is `off_color`.
5. A color that the channels can't mix is marked unreachable, and gets no levels. With `--housing`,
   that's exactly when they can't mix it at the row's temperature, whatever the allowance.
6. Before rounding, a row has the mix that the spec's repetition settles on from cold, so no other gives
   the same light for less power at that temperature, even if one that loses there would run cooler and
   draw less. If the repetition overheats the lamp, falls short, loses the color or never settles, the row
   has the mix that comes closest to the brightness from below, at any temperature that's allowed, and of
   those the one that draws the least. With `--housing`, it has the lowest-power mix within the allowance
   that gives the brightness, or else the brightest.
7. Within one run, asking for more light never gives less. A row that would be dimmer than the row before
   repeats that row's levels, even if they're `off_color`.
8. Every dimming step with a visible color jump is marked, and no other is.
9. A row is flagged `drift` exactly when its `midway_error` is above `--max-error`, even if it's off.
10. A row that's above the asked brightness by more than `--max-lumens-error` is `off_brightness`, limited
    or not. A limited row that's too dim never is.
11. No table comes from an observer or a spectra file that doesn't cover 400 to 700 nm, or from an
    observer whose peaks are out of order: z̄'s has to come before ȳ's, and ȳ's before x̄'s. Nor does one
    come from an observer unless the areas under x̄ and z̄ are each within 5% of the area under ȳ, or from
    spectra unless the five channels together, at full drive, give fewer lumens hot than cool.
12. A request for more than 1000000 rows is refused at once, and never crashes. That counts whites
    times temperatures times brightnesses, before repeats are dropped.

## Other rules
### The lamp's model
- The driver is linear: light and power are proportional to the level, at each one that it accepts.
- All five channels share one temperature.
- Spectra and power follow a straight line through the two measurements, between them and beyond.
- Heat is the electrical power less the radiated power, which is the area under the spectrum.
- Areas are taken by the trapezoid rule, over the whole file. A spectrum's light is added up that way at
  both its own wavelengths and the observer's.

### Input
- A lamp is refused if a channel gives no light, or radiates all that it draws, at a measured
  temperature, at one in `--housing`, or anywhere from ambient to the limit.
- An observer is refused unless ȳ peaks near 1. Where a column's highest value repeats, the first is its
  peak.
- Any other mistake in the files or the request is reported before an observer's areas, and those before
  the spectra's totals.
- A description that isn't JSON is refused by line and column, even if the fault is in `min_level`, as
  with `NaN`. That and `max_level` are written without a point, so `8.0` is refused.
- A file's separator is the comma, semicolon, tab or bar at which the most lines start with two numbers.
  A heading that holds it has to be quoted, as a spreadsheet does, or it counts as two and the file is
  refused. A line of just commas and semicolons is skipped, whichever the separator is.
- A range of temperatures needs two different ends, so `60..60+5` is refused.

### The exact mix
- Power alone chooses the mix, and color rendering isn't judged.
- A color just outside the gamut is unreachable, even if it's within `--max-error` of the edge.
- Without `--housing`, a color that only a warm lamp can mix is unreachable at the brightnesses where
  no mix is warm enough. Just above those, it may take a wasteful mix to keep the lamp warm. If it can be
  held only in a band of under a thousandth of the range from ambient to the limit, it may be missed there.
- A mix that falls short is `heat_limited` if it runs at `max_celsius` or uses up the allowance, even with
  a channel at full drive. Otherwise it's `drive_limited`, unless there's no `--housing` and no channel is
  at full drive. Then more heat would give less light or put the color out of reach, so it's `heat_limited`.

### Rounding
- Each channel is rounded up or down, and one that the mix leaves off stays off. The rounding with the
  least color error wins, from those within the color and brightness tolerances if there are any.
  With `--housing`, levels in the same proportions tie, and either may win.
- If that rounding would overheat the lamp, the mix is made cooler and rounded again. A worse rounding
  is never taken for being cooler. If a cooler lamp can't mix the color, all the channels are turned
  down by the same share instead.
- If even the lowest levels that show the color overheat the lamp, it's off, and `heat_limited`.
  Otherwise it's always lit, even if that's brighter than was asked. The lowest levels are the best
  rounding of a mix that's been cooled until every channel is below level 1, so each is 0 or `min_level`.
- The levels that rule 4 tries are for a row that misses the color, and that the heat limit has changed.
  - It has changed a row if the row is `heat_limited`, if its best rounding would overheat the lamp, or if
    its exact mix stands in for a hotter one. With `--housing`, that's a mix that uses up the allowance.
    Without, it's one that runs at `max_celsius`, or one that isn't `drive_limited` and is taken because
    the repetition overheated.
  - Up to 32 ever dimmer brightnesses are tried, and last the levels of the row before. Each try includes
    the other mixes that hold two channels within a level of its own, which may light more channels and
    draw a little more. Here 0 and `min_level` are one level apart.
  - The row takes the brightest levels of the first try that keeps the color. It's then `heat_limited`,
    even if they give all the light that was asked for, or if it would have repeated the row before anyway.
    If no try keeps the color, its levels and flags stay.

### The table
- Whites are listed in the order given, temperatures from the coldest up, and brightnesses from the
  dimmest up. One that's asked for twice is listed once. `wanted_lumens` has three decimals, or more if
  it takes more to tell the rows apart.
- `--out` replaces its file all at once, and can't name an input.
