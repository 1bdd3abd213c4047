# axlecal

A roll-over scale weighs truck axles, and its readings drift with temperature. axlecal is a command that calibrates such a scale from test passes whose loads you know. It drops the passes that break your rules for what's possible, and fits a formula to the rest in a way that a few wild readings can't spoil. If the passes can't support a fit, it refuses, and says which passes to add.

## Calibrating a scale

Build the command, and fit the example's passes:

    stet build
    cp tmp/main tmp/axlecal
    tmp/axlecal fit example/passes.csv --rules example/rules.txt --out tmp/scale.json

That saves the calibration in tmp/scale.json, and prints a report. Some of its rows are left out here:

    Checked 18 passes against 5 rules, and excluded 2.
      line 5: speed is 212, which breaks "top speed: speed <= 130"
      line 14: abs(acceleration) is 6.5, which breaks "steady: abs(acceleration) <= 3"

    line   load  reading  temperature   fitted    error  weight
       2   2000     4345         -4.4   1999.2     -0.8    1.00
       3   5500    11423         -4.3   5513.7     13.7    0.99
       ...
       9   9000    65535          8.3  33159.7  24159.7    0.00  wild
       ...

    Calibrated for loads of 2000 to 11500, at -4.9 to 33.5 °C:
    load = a + b * reading + c * temperature + d * reading * temperature
      a = -173.5468843
      b = 0.500813434
      c = -3.575476138
      d = 0.0009967271622

    Remaining errors (fitted minus known load) of the 15 passes with weight:
      root mean square  25.7
      mean absolute     19.3
      largest           66.4 on line 17
    1 pass got no weight:
      line 9 is wild: it disagrees with the other passes

A pass is **excluded** if it breaks one of your rules. It's **wild** if it disagrees with the other passes, and **isolated** if it's too far from them to be checked. None of those has any weight in the fit.

Now turn new readings into loads:

    tmp/axlecal apply tmp/scale.json example/readings.csv

That prints the same rows, with a warning on any that's outside the calibrated readings or temperatures:

    truck,reading,temperature,estimated_load,warning
    A17,15230,12.5,7598.900197,
    B02,21950,28.0,11331.78317,
    C44,8020,41.0,4024.12616,temperature outside the calibrated range

Later, check with fresh passes that the scale is still within 10%:

    tmp/axlecal verify tmp/scale.json example/fresh_passes.csv --rules example/rules.txt --tolerance 10

That report ends with:

    Within 10%: 20 of 20 passes, with 19 needed for 95%.
    Verdict: pass

For your own scale, **run at least 18 passes:** three or more loads, each twice at three or more temperatures.

## How far you can trust it

It's proved that a pass is excluded exactly when it breaks a rule, that the report lists it, and that it has no influence on the result. It's also proved that passes with only one load or one temperature are never fitted, that a refusal saves no calibration, and that `verify` gives the verdict that its rules call for. That the passes with weight vary enough, in load and temperature, is checked on every run.

It's only tested, against made-up scales, that good passes get a fit, that the fit is accurate, and that wild readings don't spoil it. Reading your files is only tested too. The full list is under "What's proved, and what's tested", and "Known limits" says where the program can mislead you.

## Files

**Passes** are CSV with the columns `load`, `reading`, `temperature`, `speed` and `acceleration`. **Readings** need just `reading` and `temperature`. Columns may be in any order, among others. Temperatures are in °C, and the other units are up to you.

**Rules** say what's true of every possible pass, one to a line:

    moving forward: speed > 0    # the name and the comment are optional
    speed <= 130
    abs(acceleration) <= 3
    temperature >= -20
    temperature <= 45

A rule compares `speed`, `acceleration`, `abs(speed)`, `abs(acceleration)` or `temperature` with a number, by `<`, `<=`, `>` or `>=`. `apply` doesn't use the rules.

**Give a lower and an upper limit for temperature,** as close as you can to the weather that the passes were run in. None is built in, and without them a stuck thermometer's readings can pass for real ones.

## Planning the passes

The plan above has 18 passes. A fit needs 12 that break no rule and aren't far (see "Far temperatures"). Those that turn out wild, or isolated in another way, count toward the 12.

`fit` also refuses if, after it has set aside far passes, wild ones and those that no others can check:

- fewer than 8 are left
- the lightest load is within 10% of the heaviest, or the temperatures span less than 5 °C
- load and temperature move in lockstep (a correlation beyond 0.98). A few passes that are well out of step, such as heavy and cold, are enough to break it
- a corner of the range, such as heavy and warm, is so far from any pass that noise would be magnified more than 5 times there
- the readings explain less than 80% of the variance in the loads, or show a lockstep that mistyped loads hide
- the passes can't show which of several readings are the wild ones

Run about as many heavy passes as light ones. If noise grows with the load, good files with many light passes and only six heavy ones are refused about 1 time in 10, and with four heavy ones up to 1 time in 4.

## Exit codes and saving

The exit code is 0 for success, 1 for a refusal to fit or to verify, 2 for a mistake in the command or a file, 3 if output couldn't be written, and 4 if the scale failed verification.

`--out` saves the calibration as JSON, in place of any existing file, before the report is printed. If the report is then lost, or the disk fails just after the file was replaced, the exit code is 3 and the message ends with `; the new calibration was saved to FILE`. If a failing disk can't be read to find out, it says `may have been saved`. Closing a pager early gives no message.

## A table for your spreadsheet

    tmp/axlecal fit example/passes.csv --rules example/rules.txt --table tmp/table.csv

`--table` saves a CSV file with a row for every pass, in file order. Its numbers are written as in the report, under this header:

    line,load,reading,temperature,speed,acceleration,fitted,error,weight,status,broken_rules

| `status` | The pass | `fitted`, `error` and `weight` |
|-|-|-|
| `used` | has weight in the fit | as in the report |
| `wild` or `isolated` | is marked so in the report | as in the report |
| `excluded` | broke the rules in `broken_rules`, which are joined by `; ` | empty |
| `unfitted` | broke no rule, but the fit was refused | empty |

The table is saved whole or not at all, after a refusal too, and before the calibration and the report. If it can't be saved, the exit code is 3, there's no report, and your old calibration stays. A mistake in the command or a file saves no table.

It replaces an existing file. But naming an input, the same file as `--out`, or a file that holds a saved calibration is a mistake (exit code 2).

A spreadsheet may take a rule whose name starts with `=`, `+`, `-` or `@` for a formula, so start names with a letter.

## Verifying a calibration

    verify CALIBRATION PASSES --rules FILE --tolerance PERCENT [--require PERCENT]

**Use fresh passes.** The command can't tell them from the ones that were fitted, and a fit's own errors flatter it.

`--tolerance` is above 0 and at most 100. `--require` is a whole number from 1 to 100, and is 95 if you leave it out.

Passes are screened and their exclusions listed as for `fit`. Every other pass with a load above 0 is **judged**, however wild or far it is. Its percent is 100 × (estimate − load) / load, and it's a `miss` if that, unrounded, is beyond the tolerance either way, or is too large to compute (`overflow`). A pass outside the calibrated readings or temperatures is marked `extrapolated`, and still counts. One with a load of 0 is marked `empty`, and doesn't.

To show where the scale is off, the report gives the count, misses and mean percent of all the judged passes, and of four groups:

- `heavy` at or above the midpoint of the second lightest and second heaviest judged loads, counting repeats, and else `light`
- `warm` at or above the midpoint of the calibration's temperature range, and else `cold`

The scale passes if both of these hold:

- At least `--require` percent of the judged passes, rounded up, are within the tolerance.
- None of the four groups has two or more misses that are also at least half its passes. The report names each that does.

The command refuses if fewer than 12 passes are judged, or if the lightest of them isn't at least 10% below the heaviest. If neither is so, it also refuses unless the second lightest is at least 10% below the second heaviest. The passes may all have one temperature, or be in lockstep. The tolerance, the midpoints and both 10% limits each allow one part in a billion for rounding. A million passes take about 2 seconds and 600 MB.

So one mistyped load can't supply a second load or make up a group. **Two such typos can still mislead it** in both ways, so check the range of loads on the "Judged" line, which covers every judged pass.

## Far temperatures

A file can't always show whether a far temperature is real or a thermometer's glitch, so `fit` goes by one rule. Among the passes that break none of your rules, a group is **far** if:

- it has at most three passes, and at most a fifth of them all, and
- each of its passes lies further outside the others' temperature range than that range is wide. Exactly as far doesn't count.

The group may be at the cold end, the hot end or both. Beside passes at 0 to 30 °C, for example, 85 and -127 are far, and 60 isn't.

Far passes get no weight, however well their readings agree, and are shown as `isolated`. The rest are judged exactly as a file holding only them would be, this rule included, and give the same saved calibration. A refusal that's due to losing the far passes names them. To have a real far temperature count, run at least four passes there, with light and heavy loads.

The rule has a limit: more glitches than that, or nearer ones such as a slip into Fahrenheit, are taken as logged unless they break one of your rules. So limit the temperature, and check the range on the report's "Calibrated for" line. In simulations of good plans with 18 to 40 passes and no such limits, one or two nearer glitches spoiled or prevented a fit less than once in 1,000 files, three did about once in 200, and four far ones about once in 16. They can also supply variety that's missing: with two nearer ones, 4 or 5 in 10 files in lockstep were fitted, and with four far ones, 8 in 10 files that were run at a single temperature.

## The method, and how often it goes wrong

The method is an MM-estimator. It starts from 1,000 exact fits through four passes each, measures the noise on the majority that agrees best, and refines the fits with Tukey's bisquare weights. Fitting 100,000 passes takes a few seconds. A million take about 47 seconds, depending on the machine, and under 1 GB.

In an uneven plan, such as one truck on a cool day and another on a warm one, noise would bias a plain regression of load on reading. `fit` notices that and minimizes the errors in the readings instead, which takes about twice as long. Random error is still magnified at a corner that's far from any pass.

In a small file, telling noise from wild readings is uncertain. This is how many of 1,000 simulated files got a **wrong fit / a refusal**:

| Passes | Loads × temperatures | No wild reading | One 15% high | Two 15% high | Three 15% high | Two dropouts | Three dropouts |
|-|-|-|-|-|-|-|-|
| 12 | 4 × 3 | 1 / 5 | 18 / 5 | 80 / 6 | 188 / 18 | 3 / 1 | 7 / 13 |
| 12 | 3 × 4 | 0 / 5 | 26 / 8 | 66 / 3 | 154 / 17 | 2 / 3 | 12 / 9 |
| 12 | 3 × 2, twice | 0 / 4 | 8 / 3 | 47 / 119 | 183 / 277 | 1 / 66 | 1 / 235 |
| 12 | 2 × 3, twice | 0 / 2 | 5 / 8 | 62 / 93 | 189 / 247 | 2 / 63 | 16 / 277 |
| 12 | 2 × 2, three times | 0 / 1 | 3 / 21 | 134 / 118 | 403 / 197 | 0 / 234 | 9 / 513 |
| 15 | 5 × 3 | 0 / 0 | 6 / 1 | 14 / 0 | 46 / 0 | 2 / 0 | 2 / 0 |
| 18 | 3 × 3, twice | 0 / 0 | 0 / 0 | 3 / 0 | 19 / 1 | 0 / 0 | 0 / 1 |

The loads were 3,000 to 11,000 kg, at 0 to 30 °C. The noise was 20 kg, 50 kg or 1% of the load, in a third of the files each. A fit counts as wrong if it's off by more than 4 times the noise (that at 7,000 kg, for lighter loads) at any load and temperature that was run. With one or two wild readings, the worst was off by about 1,500 kg. Three in 12 passes are more than the few that the method is meant to resist, and can give any error.

On a quiet scale, a reading is wild once it's off by about 10 to 25 times the noise, if at most a fifth of the passes are. The more of them there are, the further off they have to be.

**Rounding has one limit: a reading that's less than two steps of the display from the fit is never wild.** If some readings repeat, a step is the least difference between two readings. If none do, it's the greatest that divides all their differences. It can't weigh more than 2% of a heavy load, and a file that shows no such step is allowed 1%. So on a scale so steady that each load always reads the same, one reading that's up to 2% of a heavy load off passes for the next step, and keeps its weight. Steps between one temperature's reading and the next can hide one in the same way.

Several wild readings can pass for noise, so check the report's remaining errors. And no method can tell drift from a fault that shifts most passes alike where nothing else checks them, as at a corner of a plan with two loads and two temperatures.

## Known limits

- `--table` exits with 3 if an input comes from the shell's `<(...)`. It also blames the table for an `--out` path that runs through a file.
- Empty passes from a display that snaps to 0 can outvote the light loads, so leave those out.
- A corner whose only pass is isolated still counts as calibrated, and may be well off.
- Three dropouts can cost a whole load, so check the range on the report's "Calibrated for" line.
- If the scale's response is curved, every pass at a middle load may be called wild, while the calibrated range still covers that load.
- Thousands of repeats of one load can get a good, noisy file refused.
- If a load is mistyped twice, a refusal may ask for more passes at that load.
- There's no error for a file that's cut inside its last number, for ditto marks (`"`) that swallow the rows between them, or for a rule that's taken for a comment or a name. Check the report's counts of passes and rules, and its last row.
- In `verify`, a cold or warm group of one pass can't fail, since a group needs two misses.

## What's proved, and what's tested

The proofs hold for any passes and rules, in any run that finishes. They have three limits in common:
- They don't say that the coefficients are right, or that good passes get a fit. Both are only tested.
- They start from the numbers and rules that were read. Reading the files' text and the options is only tested, and so are the exit codes.
- Where a pass is added or deleted below, the others keep their line numbers. That renumbering them makes no difference is only tested.

**Proved of a fit:**
- `fit` analyzes the passes and rules from the two files that you named.
- A pass is excluded exactly when it breaks a rule. Every other pass goes to the fit unchanged.
- The printed report, of a fit or a refusal, lists each excluded pass by its line, once for each rule that it broke, and quotes that rule. The list has nothing else. The rest of the report's wording and numbers are only tested.
- Adding an excluded pass, anywhere, changes nothing in the fit or the refusal.
- Fewer than 12 passes that break no rule and aren't far are always refused. The refusal has their count, and says if they also have just one load or one temperature.
- Surviving passes that all have the same load or the same temperature are never fitted.
- A refusal for lack of variety names at least one thing that's missing.
- The passes that are set aside as far are just those that "Far temperatures" describes, with one part in a billion allowed for rounding. A fit records each as isolated.
- Deleting a far group changes nothing in whether there's a fit, the reason for a refusal, the weights or the saved calibration.

**Proved of the files that `fit` saves:**
- `--out` gets the fit's exact coefficients, and the ranges of just the passes with weight. It's saved whenever `fit` succeeds, and never after a refusal.
- If `fit` fails after saving the calibration, its message ends by saying where. Printing that message is only tested.
- The table has one row for each pass, in order. A row has its pass's line, says `excluded` exactly when the pass breaks a rule, and has just the rules that the report lists for it, in the same words and order. Turning each row into a line of CSV is only tested.
- If you ask for a table, it's saved before the report is printed.
- Asking for a table doesn't change the report or the calibration, if you get them. It can still stop the run before that, with exit code 2 or 3.
- No file but `--out` and `--table` is written. Neither is written until the system has said that it isn't one of the inputs.
- The table doesn't replace an existing file that `--out` names.
- A run that reports a mistake in the command or a file (exit code 2) has saved nothing. Some wrong names are found too late for that: if `--out` is in a missing folder, the table is saved and the exit code is 3.

**Proved of a verification:**
- `verify` changes no file. It judges what's in the three files that you named, by your `--tolerance` and `--require`.
- It refuses, passes or fails the scale exactly as "Verifying a calibration" says, in floating point, counting every pass with a load above 0 that breaks no rule. Unless it refuses, the printed report ends with that verdict. The formula for an estimate, which `apply` shares, is only tested.
- There's no verdict unless two judged passes are at least 10% lighter than two others. The light and the heavy group then have at least two passes each, if the loads are between 10⁻³⁰ and 10³⁰.
- A scale that misses on every judged pass never passes, and one that misses on none never fails.
- The report lists excluded passes just as a fit's does. Adding one, anywhere, changes nothing in the groups, the verdict or the refusal.

**Checked on every run:**
- There's no fit if the passes with weight are too few, span too little load or temperature, are in lockstep or leave a corner open. It's proved that no fit skips this check, and that it uses the limits under "Planning the passes". Passes that got no weight aren't covered, so a fit doesn't show that your whole file was free of lockstep.
- Each round of the regression gives weight to more than half of the passes that it starts with.

**Only tested:**
- The check above relies on two calculations: grouping repeated passes, and how much noise is magnified at a corner. The verdicts on lockstep and corners are compared with a model in exact arithmetic, and plans that no method could fit have to be refused.
- A file in lockstep is refused when its thermometer jitters.
- Good passes are fitted, from 12 up, and accurately, on a made-up scale with known coefficients. That includes plans with most passes at one load, many passes of the empty scale, and displays that round.
- Noise doesn't bias the calibration, in plans near lockstep or with crowds of repeats.
- Adding a constant to every reading changes neither the wild passes nor the fitted loads, while the readings have at most 14 digits.
- Mere rounding makes no pass wild, and a quiet scale's wild readings are found.
- The fit resists wild readings, mistyped loads and stray temperatures that aren't far. The last two are tried with low, high and load-dependent noise, and have the limits given above.
- Only tests cover which other passes are wild or isolated, the limits on the gain and the explained variance, and which gaps and passes a refusal names.
- If a save fails partway, the message says whether the calibration was replaced. No message speaks of a save that wasn't made.
- `--out` survives a crash, and `apply` reads a calibration back exactly and gives the loads in the report.
- The table has the right header, quoting, numbers and other statuses, and a fit has a result for every surviving pass. A crash leaves the old table or the new one.
- `--table` won't replace a calibration that `--out` doesn't name, or share a new file with `--out`.
- Only tests cover the rest of a verification's report: its table and marks, the groups' rows and means, and which groups and gaps it names. The groups and the verdict are also compared with a model in whole numbers.

## Finding your way in the code

The commands are in src/main.stet, and src/files.stet guards their files. A fit goes through screening.stet and then fitting.stet, which calls far.stet, shortlist.stet and robust.stet. The last two begin with an outline of what they do.

The `_rule` files restate this page's rules for the claims, and repeat the code on purpose. Lemmas are in src/proofs/. A module's tests are beside it, except that those of the whole command and the whole fit are in src/tests/, by subject. NOTES.md has the finer rules.

To check a change, run `stet prove --thorough` and `stet test --thorough --scripts`.
