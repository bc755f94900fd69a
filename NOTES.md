# Notes

## Open questions
The spec is a short brief, so these were decided without the owner.

- **Is the driver linear?** Light and power are taken to be proportional to the drive level, as with
  pulse-width dimming, and its range to be 0 to `max_level`. A driver that dims by current, or has a
  shortest pulse, would need more data than the spec gives.
- **Do all five colors share one temperature?** The spec gives one thermal resistance, so they do.
- **What happens between and beyond the two measured temperatures?** Spectra and power follow a
  straight line through the two measurements.
- **Does color rendering matter?** The spec asks only for the lowest power, which usually lights three
  of the five colors. Such a white may render objects poorly, and nothing reports that.
- **How large is a visible jump?** The default is 0.002 in CIE 1976 u′v′, and an option changes it.

## Rules that must always hold
1. Every drive level is a whole number that the driver accepts.
2. The color error, brightness and temperature in a row are those of its whole-number levels, once the
   lamp has warmed up on them.
3. No setting runs the lamp above its temperature limit. When heat is the limit, the lamp gets dimmer
   and keeps its color.
4. A color that the channels can't mix is marked unreachable, and gets no levels.
5. Before rounding, no other mix gives the same light for less power at the settled temperature.
6. Asking for more light never gives less.
7. Every dimming step with a visible color jump is marked, and no other is.
