# Notes

## Open questions
None.

## Rules that must always hold
1. Every drive level is a whole number that the driver accepts: 0, or from `min_level` to `max_level`.
   No row has a level above 0 and below `min_level`.
2. The color error, brightness and temperature in a row are those of its whole-number levels, once the
   lamp has warmed up on them. With `--housing`, its figures are those at the row's own temperature.
3. No setting runs the lamp above its temperature limit. When heat is the limit, the lamp gets dimmer
   and keeps its color, if any levels that are tried keep it. If the row before keeps the color, the heat
   limit never costs a row its color. The exception is where dimming clashes with rule 6: if only levels
   dimmer than the row before keep the color, the light doesn't fall, and the row is flagged `off_color`.
   With `--housing`, the limit is the row's allowance of heat: no row's whole levels make more, and at
   `max_celsius` a reachable row is off and `heat_limited`.
4. A color that the channels can't mix is marked unreachable, and gets no levels. With `--housing`,
   that's exactly when they can't mix it at the row's temperature, whatever the allowance.
5. Before rounding, a row has the mix that the spec's repetition settles on from cold, so no other gives
   the same light for less power at that temperature. If the repetition overheats the lamp, falls short,
   loses the color or never settles, the row has the mix that comes closest to the brightness from below,
   at any temperature that's allowed, and of those the one that draws the least. With `--housing`, it has
   the lowest-power mix within the allowance that gives the brightness, or else the brightest.
6. Within one run, asking for more light never gives less. With `--housing`, that holds at each temperature.
7. Every dimming step with a visible color jump is marked, and no other is.
8. No table comes from an observer or a spectra file that doesn't cover 400 to 700 nm, or from an
   observer whose peaks are out of order: z̄'s has to come before ȳ's, and ȳ's before x̄'s. Nor does one
   come from an observer unless the areas under x̄ and z̄ are each within 5% of the area under ȳ, or from
   spectra unless the five channels together, at full drive, give fewer lumens hot than cool.
9. A request for more than 1000000 rows is refused at once, and never crashes. That counts whites
   times temperatures times brightnesses, before repeats are dropped.
10. A row is flagged `drift` exactly when its `midway_error` is above `--max-error`, even if it's off.
11. A lamp without `min_level` gets the same answers as with it at 1, where no level is ruled out.
12. A row that's above the asked brightness by more than `--max-lumens-error` is `off_brightness`, limited
    or not. A limited row that's too dim never is.

## Other rules
- The driver is linear: light and power are proportional to the level, at each one that it accepts.
- All five channels share one temperature.
- Spectra and power follow a straight line through the two measurements, between them and beyond.
- Power alone chooses the mix, and color rendering isn't judged.
- Mixes are compared at the temperature where the spec's repetition settles, even if one that loses
  there would run cooler and draw less.
- A visible jump is 0.002 in CIE 1976 u′v′ by default.
- Heat is the electrical power less the radiated power, which is the area under the spectrum.
- A spectrum is straight between its wavelengths, and zero outside them. Its light is added up by the
  trapezoid rule, at both its own wavelengths and the observer's.
- A lamp is refused if a channel gives no light, or radiates all that it draws, at a measured
  temperature, at one in `--housing`, or anywhere from ambient to the limit. So is an observer whose ȳ
  doesn't peak near 1.
- A description that isn't JSON is refused by line and column, even if the fault is in `min_level`, as
  with `NaN`. Like `max_level`, it's written without a point, so `8.0` is refused.
- An observer's areas are taken by the trapezoid rule, over the whole file. They're checked last
  but for the spectra's totals, so any other mistake in the files or the request is reported first.
- A file's separator is the comma, semicolon, tab or bar at which the most lines start with two numbers.
  A heading that holds the file's own separator has to be quoted, as a spreadsheet does. Otherwise it
  counts as two, and the file is refused.
- A line of just commas and semicolons is skipped, whichever separator the file has.
- Where the highest value in an observer's column repeats, the first is its peak.
- A white in kelvins is always a black body. Give a daylight white, such as D65, as x:y.
- A color just outside the gamut is unreachable, even if it's within `--max-error` of the edge.
- Without `--housing`, a color that only a warm lamp can mix is unreachable at the brightnesses where
  no mix is warm enough. Just above those, it may take a wasteful mix to keep the lamp warm.
- Without `--housing`, a color that can be held only in a band of temperatures under a thousandth of
  the range from ambient to the limit may be missed there.
- Without `--housing`, a lamp is also `heat_limited` below its temperature limit, if more heat would
  give less light or put the color out of reach. But if a channel is then at full drive, it's
  `drive_limited`.
- With `--housing`, a mix that falls short is `heat_limited` if it uses up the allowance, even with a
  channel at full drive, and otherwise `drive_limited`. The rules below apply within each white and
  temperature, and a lamp "overheats" when it passes the allowance.
- Each channel is rounded up or down, and one that the mix leaves off stays off. The rounding with the
  least color error wins, from those within the color and brightness tolerances if there are any.
  With `--housing`, levels in the same proportions tie, and either may win.
- The exact mix takes no account of `min_level`. An exact level above 0 and below it rounds down to 0,
  or up to `min_level`.
- If that rounding would overheat the lamp, the mix is made cooler and rounded again. A worse rounding
  is never taken for being cooler. If a cooler lamp can't mix the color, all the channels are turned
  down by the same share instead.
- If even the lowest levels that show the color overheat the lamp, it's off, and `heat_limited`.
  Otherwise it's always lit, even if that's brighter than was asked. The lowest levels are the best
  rounding of a mix that's been cooled until every channel is below level 1, so each is 0 or `min_level`.
- At the heat limit, color may cost any amount of light, down to that of the row before.
- The heat limit has changed a row if the row is `heat_limited`, if its best rounding would overheat the
  lamp, or if its exact mix stands in for a hotter one. With `--housing`, that's a mix that uses up the
  allowance. Without, it's one that runs at `max_celsius`, or one that isn't `drive_limited` and is taken
  because the repetition overheated.
- Without `--housing`, a rounding that would overheat the lamp is judged at `max_celsius`, since the lamp
  isn't modeled above that. One that loses there doesn't count as a change by the heat limit.
- If the heat limit has changed a row, and its levels miss the color, up to 32 ever dimmer brightnesses
  are tried, and last the levels of the row before. Each try includes the other mixes that hold two
  channels within a level of its own, which may light more channels and draw a little more. Here 0 and
  `min_level` are one level apart. The row takes the brightest levels of the first try that keeps the
  color, and is then `heat_limited`, even if they give all the light that was asked for. If no try keeps
  the color, its levels and flags stay. That comes before the next rule, so a row whose own levels miss
  the color and are dimmer than the row before is `heat_limited` too, if it keeps the color by repeating.
- A row that would be dimmer than the row before it repeats that row's levels, even if they're
  `off_color`.
- Whites are listed in the order given, temperatures from the coldest up, and brightnesses from the
  dimmest up. One that's asked for twice is listed once. `wanted_lumens` has three decimals, or more if
  it takes more to tell the rows apart.
- A range of temperatures has to rise, so `60..60+5` is refused.
- `--out` replaces its file all at once, and can't name an input.
