# Notes

## Open questions about the spec
None.

## Rules that must always hold
1. A pass is excluded exactly when it breaks one of my rules, of motion or temperature. It's listed with every rule that it broke, and has no influence on a fit, a verification's groups and verdict, or a refusal of either.
2. I never get a calibration from passes that, as logged, can't separate load, temperature and their product, and I'm told what variety is missing. Nor do I get one from fewer than 12 passes that break no rule and aren't far, or with fewer than 8 that keep their weight.
3. A few passes at far temperatures (a far group, as README.md defines it) never change my calibration, widen its range or supply the variety that the others lack. Any other stray temperature that breaks no rule is taken as logged, so it can supply variety that wasn't there, and its pass loses its weight only as any other would.
4. A few wild readings (at most three, and at most a fifth of the passes) don't ruin an otherwise good calibration if the other passes show them to be wild. Mistyped loads count as wild. Readings that can pass for noise, or that agree and outvote the rest at a corner, may still spoil or prevent a fit, mostly in small files (README.md has the rates).
5. However unevenly good passes are spread, their noise doesn't bias my calibration by more than that noise.
6. Adding one constant to every reading changes neither which passes are wild nor, beyond rounding, any fitted load.
7. A saved calibration gives the same loads as the fit that made it.
8. My old calibration is only ever replaced by a whole, good one, and an error message after that tells me so, or that it may have been if the disk can no longer be read. A refusal leaves it alone, verifying never changes a file, and nothing costs me my input files.
9. The table that `--table` saves has every pass exactly once, and agrees with the report on which were excluded and why. Asking for it changes nothing in the fit or the refusal.
10. In a verification, every pass with a load above 0 that breaks no rule counts in the verdict, however wild. The scale passes exactly when there's no refusal, enough passes are within the tolerance, and no group has two or more misses that are at least half its passes.
11. One pass alone never supplies a verification's second load, or makes up its heavy or light group.

## Other rules that a user would notice

### Input files
- A pass is named by its line in the file, counting the header.
- `--rules` is required, so that screening can't be forgotten. An empty file means no rules, and a line that isn't a rule is an error.
- Lines end with LF or CR LF. A CR alone is an error, in the rules as in the passes.
- Two columns may not have the same name, in any case, even if the command doesn't use them. Several may have no name.
- A load may be 0, for an empty scale, but not negative.
- A row with a missing or unreadable number is a damaged file, whatever that row's motion is. The command names the line and stops, with no other output.
- `apply` prints nothing if the file already has an `estimated_load` or `warning` column.

### Fitting
- The order of the rows doesn't affect the fit, and the same files always give the same result.
- A pass that's alone and far from the others in load or temperature is "isolated" and gets no weight, since nothing could show it to be wild.
- Once far passes are out, up to a quarter of the passes, at the farthest temperatures, also count as isolated if they leave a corner open and the rest can be fitted without them. The calibrated range is then narrower. Lockstep is never cured this way.
- Noise is taken to be constant, unless the passes clearly show that it grows with the load. Heavy passes then count for less in the fit, which the `weight` column doesn't show.
- Passes of the empty scale don't set the noise if they're far quieter than the loaded ones. They still count in the fit.
- A reading within 2% of the readings' spread (their median distance from the median) isn't usually wild. That gives way if four fifths of the passes agree far more closely, and it would hide a wild pass or make a good one wild.
- README.md's limit for rounding takes "a heavy load" to be the fourth heaviest. Readings more than 4% of it from the fit don't count toward a common step, and no step is finer than 5 millionths of it.
- The fit minimizes the errors in the readings, and not those in the loads, if at least 60% of the loads lie within a fifth of their range, or if the two ways differ by more than a quarter of the noise at any corner of the range. The remaining errors are then a little larger.
- The summary of errors covers just the passes with weight.

### Refusing to fit
- The limits on spans, lockstep and corners allow one part in a billion for rounding, as the one on far passes does. So a plan that's exactly at one is within it.
- For lockstep and corners, repeats of about one load and temperature (cells of 5% by 2 °C) count once. Lockstep is also judged on every pass, repeats included, unless some pass lies more than a third of the range off the diagonal that the loads and temperatures follow.
- A refusal of too few passes doesn't go on to lockstep or open corners. It asks for 12, or for 8 if the file has its 12 and too few kept their weight.
- When the passes can't show which of them are wild, the refusal names the ones to repeat.
- A refusal for lack of variety leaves far passes unnamed only if the whole file lacks just the same, as when it all has one load. Any other refusal names them if there would be a fit with them.
- If one pass that got no weight stretches the range by more than a tenth, as a mistyped load does, a refusal names that pass and says what the others lack. It doesn't ask for more passes out there.
- A refusal says that the readings don't follow the loads if no fit trusts more than half of the passes and has a gain that keeps its sign and changes at most threefold across the temperatures. It says the same if the readings move in lockstep with temperature while the loads seem not to (temperature leaves over 10 times as much of their variance unexplained), which points to mistyped loads.

### Saving and printing
- A save that fails on a failing disk counts as made if the file then holds just the new calibration, even if the old one was the same.
- If the calibration can't be saved, the table is already the new one. That includes a `--table` and an `--out` that only turn out to be one file once the table has created it, as with a link to a missing file (exit 3).
- An existing `--table` file that can't be read isn't replaced (exit 3), since it might be a calibration. A disk that fails just after the table was replaced also gives "couldn't save the table", though the whole new one may be there.
- A tab or another control character in a rule shows as U+FFFD, in the report and the table.
- Lost output exits with 3 whatever the verdict or refusal was. A pager that's closed early ends `fit` or `verify` with 141.

### Verifying
- The allowance for rounding is a billionth of the tolerance, or of the midpoint's size. So a pass at a midpoint below 0 °C is warm too.
- A percent is worked out in the order that its formula is written, and shows as `overflow` if any step is too large. So does the mean of a group with such a pass, or whose percents are too large to add up. Any other percent is written out in full.
- A judged pass outside the calibrated range is `extrapolated` even if its estimate overflows, where `apply` would stop.
