# Notes

## Open questions about the spec
- Are "wild readings" only raw readings? They're taken to include a stray temperature or a mistyped load.
- What should happen when the passes can't show which of their readings are the wild ones? The command refuses, and names the passes to repeat, since a guess could ruin the calibration.
- Is a row with a missing or unreadable number an impossible pass? It's taken to be a damaged file: the command names the line and stops, whatever that row's motion is.

## Rules that must always hold
1. A pass is excluded exactly when it breaks one of my rules, and it's listed with every rule that it broke.
2. An excluded pass has no influence on the result.
3. I never get a calibration from passes that can't separate load, temperature and their product. I'm told what variety is missing.
4. A few wild readings never ruin an otherwise good calibration.
5. A refusal or a failure never costs me the calibration that I had, or my input files.
6. A saved calibration gives the same loads as the fit that made it.
