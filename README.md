# axlecal

Calibrates a roll-over truck scale for temperature. It drops test passes that break your rules for possible motion, and fits

    load = a + b * reading + c * temperature + d * reading * temperature

to the rest by robust regression. If the passes can't support that fit, it refuses, and says which passes to add.

## Running it

    stet build
    cp tmp/main tmp/axlecal
    tmp/axlecal fit example/passes.csv --rules example/rules.txt --out tmp/scale.json
    tmp/axlecal apply tmp/scale.json example/readings.csv

`fit` lists each excluded pass with the rules that it broke, then the error and weight of each other pass, the coefficients and the remaining errors. `--out` saves the calibration as JSON. `apply` prints the readings as CSV, with an `estimated_load`, and a `warning` on any row outside the calibrated readings or temperatures.

The exit code is 0 for success, 1 for a refusal to fit, 2 for a mistake in the command or a file, and 3 if output couldn't be written.

## Files

**Passes** are CSV with the columns `load`, `reading`, `temperature`, `speed` and `acceleration`. **Readings** need just `reading` and `temperature`. Columns may be in any order, among others. Temperatures are in °C, and the other units are up to you.

**Rules** say what's true of every possible pass, one to a line:

    moving forward: speed > 0    # the name and the comment are optional
    speed <= 130
    abs(acceleration) <= 3

A rule compares `speed`, `acceleration`, `abs(speed)` or `abs(acceleration)` with a number, by `<`, `<=`, `>` or `>=`.

## Far temperatures

A file can't always show whether a far temperature is real or a thermometer's glitch, so one rule decides. Among the passes that break no motion rule, a group is **far** if:

- it has at most three passes, and at most a fifth of them all, and
- each of its passes lies further outside the others' temperature range than that range is wide. Exactly as far doesn't count.

The group may be at the cold end, the hot end or both. Beside passes at 0 to 30 °C, for example, 85 and -127 are far, and 60 isn't.

Far passes get no weight, however well their readings agree, and are shown as `isolated`. The rest are judged exactly as a file holding only them would be, this rule included, and give the same saved calibration. A refusal that's due to losing the far passes names them. To have a real far temperature count, run at least four passes there, with light and heavy loads.

The rule has a limit: more glitches than that, or nearer ones such as a slip into Fahrenheit, can still pass for real temperatures. So check the range on the report's "Calibrated for" line.

## Planning the passes

Three or more loads, each run twice at three or more temperatures, is a good plan. The command refuses if, after it has set aside far passes, wild ones and those that no others can check:

- fewer than 8 are left
- the lightest load is within 10% of the heaviest, or the temperatures span less than 5 °C
- load and temperature move in lockstep (a correlation beyond 0.98)
- a corner of the range, such as heavy and warm, is so far from any pass that noise would be magnified more than 5 times there
- the readings explain less than 80% of the variance in the loads
- the passes can't show which of several readings are the wild ones

The method is an MM-estimator. It starts from 1,000 exact fits through four passes each, measures the noise on the majority that agrees best, and refines the fits with Tukey's bisquare weights. 100,000 passes take a few seconds, and a million take about half a minute and 1 GB.

With a dozen passes or fewer, telling noise from wild readings is uncertain. In simulations, a few percent of such good sets were refused (more at the minimum of 8), and a reading some 10 to 20 times the noise off was sometimes kept. And no method can tell drift from a fault that shifts most passes alike where nothing else checks them, as at a corner of a plan with two loads and two temperatures.

## What's proved, and what's tested

**Proved,** for any passes and rules once they've been read, in any run that finishes:
- A pass is excluded exactly when it breaks a rule, and is recorded with just the rules that it broke. Every other pass goes to the fit unchanged.
- Adding an excluded pass, anywhere, changes nothing in the fit or the refusal.
- Surviving passes that are fewer than 8, or all have the same load or the same temperature, are never fitted.
- Once the far passes have been found, the rest alone decide whether there's a fit, its coefficients, and which passes have weight and so set its ranges. Finding them is only tested.
- A file is written only after a successful fit, so a refusal leaves your last calibration alone.

**Checked on every run:** the passes that have weight in a fit meet the first four conditions above.

**Only tested:** that those checks find lockstep and open corners; that the passes found to be far are those that the rule names, against a model in exact arithmetic, and that they're shown as isolated and named in a refusal; the regression's accuracy and its resistance to wild readings, against a made-up scale with known coefficients; reading the files and wording the report; that `--out` never overwrites an input, and survives a crash; and that a saved calibration reads back exactly and gives the right loads.
