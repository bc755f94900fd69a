# Reviews

## 2027-01-07, at 2f8bf8a
Every case uses the files in example/, with the changes to lamp.json that it names. Levels are red, amber,
lime, green and blue.

### What was tried
- 1800K to 7000K at hundreds of brightnesses, on 8 and 10 bits with `min_level` from 1 to 100, in housings
  of 9 to 40 K/W, with and without `--housing`. Each row was compared with dimmer requests, and with the
  same request when heat is no limit. That found the bug below.
- Bad values of `min_level`, extreme options, and CSV files with a byte-order mark, CR LF, semicolons, tabs,
  doubled content or a cut. Also `--out` through links, onto an input and onto a full disk. Nothing crashed.
- Three tables of 1000000 rows with a `min_level`, which took 3 to 12 s.
- test/min_level_model.py and test/housing_model.py, with `LAMPS=120` and seeds 901 and 902. One run failed:
  housing_model.py on lamp 10 of seed 901, where a cooled row of 2 lm is 0.060 off, past the model's bound.
  No rounding at that brightness is near the color, so the bound looks too tight. The gate's seed passes.

### Bug: just below the heat limit, a row gives up its color and keeps its brightness
SPEC.md says "When heat limits a setting, brightness is reduced before color is sacrificed", and so does rule
3 in NOTES.md. These rows are `ok` when more heat is allowed. With less, they keep their brightness, go
`off_color`, and aren't `heat_limited`. The summary blames only rounding.

1. `"min_level": 8`, with `--white 4100K --lumens 58 --lumens 60 --housing 84 --foldback 20`.
   - **Right:** the 60 lm row keeps its color. The row before does, with 0,40,34,0,20: 57.4 lm, 0.0005 off and
     within the allowance. With `--foldback 5`, the row is `ok` and 0.0002 off, so heat is what limits it.
   - **Got:** `off_color+jump`, with 0,38,37,0,20: 59.1 lm and 0.0038 off.
2. `"max_level": 255` and no `min_level`, with `--white 2000K --lumens 43 --lumens 45 --housing 84 --foldback 20`.
   - **Right:** the 45 lm row keeps its color, as the row before does with 1,18,0,0,1: 43.5 lm and 0.0018 off.
     With `--foldback 5`, it's `ok` and 0.0011 off.
   - **Got:** `off_color+jump`, with 13,5,6,0,0: 46.2 lm and 0.0065 off, with a jump of 0.0082.
3. `"max_level": 255`, `"min_level": 8` and 12 K/W, with `--white 1900K --lumens 722 --lumens 733 --lumens 800`.
   - **Right:** the last two rows keep their color, as the first does with 255,38,105,0,0: 724.3 lm and 0.0029
     off. With a `max_celsius` of 100, the 733 lm row is `ok` and 0.0003 off.
   - **Got:** 733 lm is `off_color`, 0.0033 off. That also costs the 800 lm row its color, 0.0035 off, which it
     keeps if 733 isn't asked for.

With only `"min_level": 8` and the default foldback, `--white 1800K --lumens 186 --lumens 189 --housing 84`
shows it too. The worst that was seen where a dimmer row keeps the color is 0.012 off, at a `min_level` of 100.

### For the owner to decide
These follow the rules as they're written, but could hurt a user.
- **Should `drift` look at more than the midpoint?** With `"min_level": 8`, firmware that follows README.md
  drops channels one at a time as the lamp fades. With `--white 2700K --lumens 800 --housing 80..85+1`, blue
  goes dark above 84.85 °C, which is about 0.02 off, and at 84.98 °C only red is lit, at 1.7 lm. The 85 °C row
  says 0.0005, and no `drift`. With `--white 5000K --lumens 20 --housing 20..85+5`, the rows at 75 and 80 °C
  are `ok`, and their blend at 77.15 °C, in whole levels, is 0.005 off.
- **Is it all right for a blend to pass the allowance?** README.md says that it can. With `"min_level": 8` and
  `--housing 20..85+5`, the most seen was 0.088 W for an allowance of 0.067 W, at 2200K, 1500 lm and 84.95 °C.
- **What should firmware do if a color is unreachable at `max_celsius`?** README.md says that the row there is
  off, so the blend fades. With `--white 0.6102:0.3876 --lumens 100 --housing 25..85+20`, it's `unreachable`,
  and there's nothing to fade to after 65 °C.
- **Should more levels be tried at the heat limit?** With `"max_level": 255`, `"min_level": 8` and 12 K/W,
  `--white 2900K --lumens 800 --housing 84` is `heat_limited+off_color`, 0.0062 off at 177 lm. Asking for 168 lm
  gives 0,44,14,0,8, which is 0.0025 off at 160 lm.
- **Should a limited row that's too bright be `off_brightness`?** With `"max_level": 255` and `"min_level": 8`,
  `--white 3600K --lumens 5 --housing 83 --foldback 60` gives 38 lm, and is reported as "dimmed by heat".
- **Should more kinds of damaged spectra be refused?** At 2700K and 800 lm, each of these gives an `ok` row.
  With cool.csv as both `--cool` and `--hot`, it's really 0.0096 off, at 721 lm. With the lines from 635 to
  695 nm missing from hot.csv, it's 0.0033 off.

## 2027-01-07, at 174656f
This looked where the review above didn't. The code is the same, so that review's bug and questions stand.
Cases use the files in example/ as above, with the changes that they name.

### What was tried
- 745 made-up lamps of other kinds, such as red, green and blue with two phosphor whites, or with far red or
  violet. They went through the checks of test/model.py and test/housing_model.py, and no row was wrong.
- About 1700 extreme lamps: identical channels, a nearly dark one, noise below zero, no change with heat, and
  drivers of 1 to 32 bits. Colors included those of one channel, and of two. Nothing crashed.
- On about 440 lamps, each row near the heat limit against the next temperature's, and against the same row
  in a table with more brightnesses. That gave the last two questions below.
- Files as spreadsheets save them: headings with commas or Swedish letters, quotes, exponents, empty cells,
  and input from pipes. That found the bug below. Also the wrong kind of observer, and odd whites and lumens.
- About 24000 tables of 256 rows, with coarse drivers and tight tolerances, of which the slowest took 1 s.
  940200 rows from files in steps of 0.1 nm took 21 s.
- The 24 cases of examples.jsonl and ticket.jsonl, which all match.

### Bug, a small one: a good file with semicolons is refused if its headings hold enough commas
- **Input:** observer.csv with semicolons and decimal commas, as in `380;0,0014;0,0000;0,0065`, under the
  header `Våglängd, nm;x, 2°;y, 2°;z, 2°`. Ask for `--white 2700K --lumens 800`.
- **Right:** the example's row, `ok` with 683,0,597,0,88. README.md says that the files "may use semicolons and
  decimal commas", and that the observer's columns go by position. Every line has four cells. The same file
  gives that row with no header, with quoted headings, or with decimal points.
- **Got:** exit code 2 and no table, with `line 2: expected 5 cells, but found 4`, which blames a good line.

The header `nm;x, CIE 1931, 2°;y, CIE 1931, 2°;z, CIE 1931, 2°` is refused too, and so is a spectra file with
a comma in all six headings. No such file gave a wrong table.

### For the owner to decide
These follow the rules as they're written, but could hurt a user.
- **Should an observer that isn't x̄, ȳ and z̄ on one scale be refused?** Two kinds pass the checks on its peaks.
  With each column scaled to peak at 1, `--white 0.3127:0.3290 --lumens 800` is `ok`, and is really 0.057 off.
  With cone responses (L, M and S, each peaking at 1), it's `ok` and 0.059 off, and 2700K at 800 lm is `ok`
  and really 917 lm.
- **Should a blend that loses light be flagged?** Only its color is judged. With `--white 5000K --lumens 800
  --housing 25..85+20`, the rows up to 65 °C are `ok`, and the summary names only 85 °C. But firmware that
  blends as README.md says gives 388 lm at 75 °C and 191 lm at 80 °C, where the lamp can give all 800. README.md
  says to include `max_celsius`, but not the temperature where the foldback starts.
- **Should `--cool` and `--hot` the wrong way round be noticed?** Every channel then gains light as it warms.
  `--white 2700K --lumens 1100` is reported as 0.00003 off at 1099 lm, and is really 0.010 off at 992 lm.
- **Should the light fall steadily as the housing warms?** Each temperature is solved alone, so it can rise.
  With `"max_level": 255` and `"min_level": 16`, `--white 2300K --lumens 800 --housing 70..80+1 --foldback 20`
  gives 511 lm at 74 °C, and then 582 lm, `off_color`, at 75 °C. On made-up lamps with that driver, the light
  tripled from one degree to the next, with both rows in color.
- **Should rule 6 hold between tables too?** "Asking for more light never gives less" holds only among the
  brightnesses of one run, and NOTES.md doesn't say so. With `"max_level": 255` and 12 K/W, `--white 2900K
  --housing 84 --foldback 20` is `ok` at 40.4 lm for `--lumens 41`, but gives 28.6 lm for `--lumens 45`. With
  `"max_level": 255` and `"min_level": 8`, `--white 2000K --housing 84 --foldback 40` gives 18.9 lm, `off_color`,
  for `--lumens 15`, and is off for `--lumens 800`.
