# Notes

## Open questions about the spec
- Are "wild readings" only raw readings? They're taken to include a stray temperature or a mistyped load.
- What should happen when the passes can't show which of their readings are the wild ones? The command refuses, and names the passes to repeat, since a guess could ruin the calibration.
- Is a row with a missing or unreadable number an impossible pass? It's taken to be a damaged file: the command names the line and stops, whatever that row's motion is.

## Rules that must always hold
1. A pass is excluded exactly when it breaks one of my rules, and it's listed with every rule that it broke.
2. An excluded pass has no influence on the result.
3. I never get a calibration from passes that can't separate load, temperature and their product. I'm told what variety is missing.
4. A few wild readings never ruin an otherwise good calibration.
5. A refusal or a failure never costs me the calibration that I had, or my input files.
6. A saved calibration gives the same loads as the fit that made it.

## Other rules that a user would notice
- A pass is named by its line in the file, counting the header.
- The order of the rows doesn't affect the fit, and the same files always give the same result.
- `--rules` is required, so that screening can't be forgotten. An empty file means no rules, and a line that isn't a rule is an error.
- A load may be 0, for an empty scale, but not negative.
- A pass that's alone and far from the others in load or temperature is "isolated" and gets no weight, since nothing could show it to be wild.
- Up to a quarter of the passes, at the farthest temperatures, also count as isolated if the rest can be fitted only without them. The calibrated range is then narrower.
- The summary of errors covers the passes with weight. The table shows the error of every surviving pass.
- Noise is taken to be constant, unless the passes clearly show that it grows with the load. Heavy passes then count for less in the fit, which the `weight` column doesn't show.
- A fit has to trust more than half of the passes, and its gain may not change sign or change more than threefold across the temperatures. Otherwise the refusal says that the readings don't follow the loads.
- `--out` replaces an existing file, and is written before the report is printed.
- `apply` prints nothing if any row is unreadable, or if the file already has an `estimated_load` or `warning` column.
