# Reviews

## 2027-01-07, at 2f8bf8a
Every case uses the files in example/, with the changes to lamp.json that it names. Levels are red, amber,
lime, green and blue.

### What was tried
- 1800K to 7000K at hundreds of brightnesses, on 8 and 10 bits with `min_level` from 1 to 100, in housings
  of 9 to 40 K/W, with and without `--housing`. Each row was compared with dimmer requests, and with the
  same request when heat is no limit. That found the bug below.
- Bad values of `min_level`, extreme options, and CSV files with a byte-order mark, CR LF, semicolons, tabs,
  doubled content or a cut. Also `--out` through links, onto an input and onto a full disk. Nothing crashed.
- Three tables of 1000000 rows with a `min_level`, which took 3 to 12 s.
- test/min_level_model.py and test/housing_model.py, with `LAMPS=120` and seeds 901 and 902. One run failed:
  housing_model.py on lamp 10 of seed 901, where a cooled row of 2 lm is 0.060 off, past the model's bound.
  No rounding at that brightness is near the color, so the bound looks too tight. The gate's seed passes.

### Bug: just below the heat limit, a row gives up its color and keeps its brightness
SPEC.md says "When heat limits a setting, brightness is reduced before color is sacrificed", and so does rule
3 in NOTES.md. These rows are `ok` when more heat is allowed. With less, they keep their brightness, go
`off_color`, and aren't `heat_limited`. The summary blames only rounding.

1. `"min_level": 8`, with `--white 4100K --lumens 58 --lumens 60 --housing 84 --foldback 20`.
   - **Right:** the 60 lm row keeps its color. The row before does, with 0,40,34,0,20: 57.4 lm, 0.0005 off and
     within the allowance. With `--foldback 5`, the row is `ok` and 0.0002 off, so heat is what limits it.
   - **Got:** `off_color+jump`, with 0,38,37,0,20: 59.1 lm and 0.0038 off.
2. `"max_level": 255` and no `min_level`, with `--white 2000K --lumens 43 --lumens 45 --housing 84 --foldback 20`.
   - **Right:** the 45 lm row keeps its color, as the row before does with 1,18,0,0,1: 43.5 lm and 0.0018 off.
     With `--foldback 5`, it's `ok` and 0.0011 off.
   - **Got:** `off_color+jump`, with 13,5,6,0,0: 46.2 lm and 0.0065 off, with a jump of 0.0082.
3. `"max_level": 255`, `"min_level": 8` and 12 K/W, with `--white 1900K --lumens 722 --lumens 733 --lumens 800`.
   - **Right:** the last two rows keep their color, as the first does with 255,38,105,0,0: 724.3 lm and 0.0029
     off. With a `max_celsius` of 100, the 733 lm row is `ok` and 0.0003 off.
   - **Got:** 733 lm is `off_color`, 0.0033 off. That also costs the 800 lm row its color, 0.0035 off, which it
     keeps if 733 isn't asked for.

With only `"min_level": 8` and the default foldback, `--white 1800K --lumens 186 --lumens 189 --housing 84`
shows it too. The worst that was seen where a dimmer row keeps the color is 0.012 off, at a `min_level` of 100.

### For the owner to decide
These follow the rules as they're written, but could hurt a user.
- **Should `drift` look at more than the midpoint?** With `"min_level": 8`, firmware that follows README.md
  drops channels one at a time as the lamp fades. With `--white 2700K --lumens 800 --housing 80..85+1`, blue
  goes dark above 84.85 °C, which is about 0.02 off, and at 84.98 °C only red is lit, at 1.7 lm. The 85 °C row
  says 0.0005, and no `drift`. With `--white 5000K --lumens 20 --housing 20..85+5`, the rows at 75 and 80 °C
  are `ok`, and their blend at 77.15 °C, in whole levels, is 0.005 off.
- **Is it all right for a blend to pass the allowance?** README.md says that it can. With `"min_level": 8` and
  `--housing 20..85+5`, the most seen was 0.088 W for an allowance of 0.067 W, at 2200K, 1500 lm and 84.95 °C.
- **What should firmware do if a color is unreachable at `max_celsius`?** README.md says that the row there is
  off, so the blend fades. With `--white 0.6102:0.3876 --lumens 100 --housing 25..85+20`, it's `unreachable`,
  and there's nothing to fade to after 65 °C.
- **Should more levels be tried at the heat limit?** With `"max_level": 255`, `"min_level": 8` and 12 K/W,
  `--white 2900K --lumens 800 --housing 84` is `heat_limited+off_color`, 0.0062 off at 177 lm. Asking for 168 lm
  gives 0,44,14,0,8, which is 0.0025 off at 160 lm.
- **Should a limited row that's too bright be `off_brightness`?** With `"max_level": 255` and `"min_level": 8`,
  `--white 3600K --lumens 5 --housing 83 --foldback 60` gives 38 lm, and is reported as "dimmed by heat".
- **Should more kinds of damaged spectra be refused?** At 2700K and 800 lm, each of these gives an `ok` row.
  With cool.csv as both `--cool` and `--hot`, it's really 0.0096 off, at 721 lm. With the lines from 635 to
  695 nm missing from hot.csv, it's 0.0033 off.
