# Reviews

Mended since: the first review's bugs 1 and 2, the second's bugs 1 to 3, and its gap about one mistyped load in `verify`. The rest are open.

## 2027-01-07, of commit 9c1d687

### What I tried
- About 30,000 simulated files with a known scale: even, uneven, random and crowded plans, constant and growing noise, dropouts, saturated readings, mistyped loads, rounding displays and repeated rows.
- 3,000 drawn files, many with extreme numbers. None panicked, each table matched its report cell for cell, and `--table` changed no report. On those without extreme numbers, `verify` matched a model of its rules.
- Links, hard links, pipes, devices and missing folders as inputs and outputs. No input was overwritten, and no table replaced a calibration.
- Files that were cut short, doubled or oddly quoted, other encodings and line ends, and odd rules.
- A million passes with `--table`, fitted and refused: about 35 seconds each.

### Bugs, worst first
In all of these, `none.txt` is an empty rules file.

**1. Adding good passes at two opposite corners gives a wrong calibration, with exit code 0.** This script writes the plan that README.md recommends, and then `n` repeats each of a light load in the cold and a heavy one in the warm. All the passes come from one scale, with normal noise and true temperatures. None is wild.

```python
import random, sys
seed, n, noise, jitter = map(float, sys.argv[1:])
g = random.Random(int(seed))
plan = [(l, t) for l in (3000, 7000, 11000) for t in (0, 15, 30)] * 2
plan += [(3000, 0), (11000, 30)] * int(n)
print("load,reading,temperature,speed,acceleration")
for l, t in [(l, round(t + g.uniform(-jitter, jitter), 1)) for l, t in plan]:
    r = (l + g.gauss(0, noise) + 170 + 3.5 * t) / (0.5 + 0.001 * t)
    print(f"{l},{round(r)},{t},50,0")
```

- Input: `python3 crowd.py 21 500 150 2 > c.csv`, then `fit c.csv --rules none.txt --out c.json`. Apply that to a reading of 22340 at 0 °C.
- Right answer: about 11,000 kg, which is this scale's true load. The file's first 18 passes alone give 10,947, and README.md says that a few passes well out of step are enough to break lockstep.
- What it did: **9,076 kg, with no warning.** The report calls five good passes wild, among them both heavy and cold ones (lines 8 and 17), and still says "Calibrated for loads of 3000 to 11000, at -2 to 32 °C". Its root mean square error is an ordinary 139.5.
- It also refuses such files. `crowd.py 0 1500 50 0.5` gets twelve good passes called wild, and "Load and temperature move in lockstep". Its first 18 passes alone are fitted well.

This is how many of 24 seeds got a wrong fit (off by more than 4 times the noise) / a refusal:

| `noise` | `jitter` | `n` = 100 | 200 | 500 | 1,500 |
|-|-|-|-|-|-|
| 50 | 0.5 | 0 / 0 | 0 / 0 | 0 / 0 | 0 / 24 |
| 100 | 2 | 0 / 0 | 0 / 0 | 5 / 0 | 24 / 0 |
| 150 | 0.5 | 0 / 0 | 0 / 8 | 5 / 11 | 0 / 24 |
| 150 | 2 | 0 / 0 | 0 / 0 | 17 / 6 | 14 / 10 |

Closer loads need fewer repeats. With 8,000, 9,500 and 11,000 kg, noise 150 and jitter 2, `n` = 100 gave 3 / 2, and the worst was off by 2,275 kg.

**2. On a quiet scale, a plainly wild reading keeps its weight and spoils the light loads.**
- Input: loads of 2,000, 20,000 and 40,000, each twice at 0, 15 and 30 °C. Of each pair, one reads the load less 2 and the other the load plus 2. Change the reading 2002 at 0 °C to 2180, which is 9% high and 90 times the noise.
- Right answer: that pass is wild, and a reading of 2000 at 0 °C weighs about 2,000. The other 17 passes agree to within 2, and so show it to be wild (rule 4 in NOTES.md).
- What it did: exit code 0, with no pass marked. That pass has weight 0.76, and 2000 weighs **1,949**, which is off by 25 times the noise. README.md counts 4 times as wrong. The root mean square error does rise, from 2 to 35.
- With both readings at that corner changed to 2300 (15% high), each has weight 0.89, and 2000 weighs **1,799**.
- Loads of 3,000, 7,000 and 11,000 show it on a smaller scale: one reading of 3050 keeps a weight of 0.59, and moves the fit by 11.

**3. `--table` turns a good fit into a failure if an input comes from the shell's `<(…)`.**
- Input, in bash: `fit <(cat example/passes.csv) --rules example/rules.txt --table t.csv`. Giving the rules that way does the same.
- Right answer: the report, the table and exit code 0. The same command succeeds without `--table`, and with `--out`. `t.csv` can be written, and asking for a table is to change nothing in the fit (rule 13).
- What it did: exit code 3, no report, no table, and `couldn't save the table: /dev/fd/63: access is denied`, which names the input.

**4. The order of the rows changes the fit a little, if the empty scale is logged as both `0` and `-0`.**
- Input, as load, reading and temperature: `0,-0,0` `0,0,0` `0,0,10` `0,0,15` `0,0,30` `0,0,30` `3000,3110,0` `3000,3027,15` `3000,2846,30` `7000,7168,0` `7000,7121,0` `11000,10458,0` `11000,10920,15` `11000,10982,30`. Fit it, swap the first two rows, and fit it again.
- Right answer: the same coefficients, since NOTES.md says that the order of the rows doesn't affect the fit.
- What it did: `b` is 0.992162074 and then 0.991978257, which is 2 kg at 11,000. That's far below the noise.

### Gaps for the owner to decide
These follow the written rules, but could hurt a user.
- **`verify` can pass a scale that weighs heavy axles at half their load.** 100 good light passes and one heavy pass that's 50% low give "Verdict: pass", since a group needs two misses to fail. That file had no warm pass either. Should a group with fewer than two passes be a refusal?
- **A stuck thermometer can supply the second temperature,** unless a rule limits it. 18 passes at 20 °C and four more logged as 85 °C are "Calibrated … at 20 to 85 °C", with almost no correction for temperature. Should a rules file with no such limit get a warning?
- **Many repeats of one load can get a good file refused.** The recommended plan plus 2,000 passes of 7,000 kg at 15 °C, with 150 kg of noise, was refused 15 times in 15. That fits the 80% rule, but the message blames the sensor or the recorded loads.
- **Three dropouts can cost a whole load.** With loads of 2,000, 3,000 and 20,000, one file lost the three good heavy passes as isolated, and was calibrated for just 2,000 to 3,000. The report says so, but the exit code is 0, and `--out` would replace the old calibration.
- **A file that's cut inside its last number is read as whole.** `apply` took a last row of `21950,2`, cut from `21950,28.0`, and gave 10,856 for 11,332 with no warning. Should a last line with no line end get one?
- **Ditto marks can swallow passes.** Two rows with a lone `"` in a column of notes make one quoted cell, as CSV defines it. The example then had 15 passes and not 18, and only the report's count showed it.
- **A rule's name can be a formula in the table.** `-20 limit: temperature>=0` and `=1+1: speed<=130` are written as they are, into a file that's meant for a spreadsheet.

## 2027-01-07, second review, of commit 6fee78b
The code is the same as in the review above, so its bugs and gaps still stand. They aren't repeated here.

### What I tried
- About 40,000 simulated files with a known scale: plans near lockstep, plans run on a few days with passes missing, sweeps at one load, a different load on every pass, and many empty passes. Their scales had a large zero offset, falling readings, a curved response, heavy-tailed noise or a noisy thermometer. Their faults included swapped cells, and loads typed as 0, in tonnes or ten times too large.
- Adding the passes that a lockstep refusal asks for, and mistyped loads in `verify`.
- 300 rounds of four fits saving to the same two files at once, with one sent a kill and `apply` reading meanwhile. Both files were always whole, and nothing was left behind.
- Standard input and output as files, closed streams, `apply` piped into itself, a table as the passes, and edited calibrations. Line numbers were right after blank lines and cells of several lines.
- 100,000 passes with junk, swapped columns or open corners: at most about 4 seconds. `apply` took under a second on 5 million rows, and on 50,000 columns. The one slow run, 2 minutes to refuse 125,000 passes, had its temperatures in thousandths of a degree, which README.md rules out.
- README.md's rates for 18 passes with readings 15% high. Mine were no worse.

### Bugs, worst first
`none.txt` is an empty rules file. In the first two, all the passes come from one scale, with normal noise and true temperatures. Those two may be related to bug 1 above, but neither needs a crowd of repeats.

**1. A plan that's near lockstep gets a biased calibration, with exit code 0 and no pass marked.** This script runs one truck on a cool day and a heavier one on a warm day, `n` times each. Load and temperature have a correlation of 0.97, which is allowed.

```python
import random, sys
seed, n, noise = map(int, sys.argv[1:])
g = random.Random(seed)
print("load,reading,temperature,speed,acceleration")
for l, t in [(8000, 5), (11000, 25)] * n:
    t = round(t + g.uniform(-4, 4), 1)
    r = (l + g.gauss(0, noise) + 170 + 3.5 * t) / (0.5 + 0.001 * t)
    print(f"{l},{round(r)},{t},50,0")
```

- Input: `python3 days.py 1 150 400 > d.csv`, then `fit d.csv --rules none.txt --out d.json`. Apply that to a reading of 22265 at 2 °C.
- Right answer: about 11,000 kg, which is the true load, or else a refusal that asks for heavy passes in the cold. The passes can give it: with the last 50 light ones deleted, the program itself says 11,226.
- What it did: **9,239 kg, with no warning,** and "Calibrated for loads of 8000 to 11000, at 1 to 28.9 °C". It has `b` = 0.24 and `c` = 87, for a true 0.5 and -3.5. Its root mean square error is 264, which is less than the scale's noise of 400.
- More passes don't help: `days.py 1 1500 400` gives 9,022.

This is the median estimate of that 11,000 kg over 24 seeds, and how many of the fits were off by more than 4 times the noise. Plain least squares of reading on load and temperature was that far off in just one of all these files.

| `noise` | `n` = 30 | 150 | 1,500 |
|-|-|-|-|
| 100 | 10,683 (5 of 22) | 10,716 (0 of 24) | 10,713 (0 of 24) |
| 200 | 10,103 (14 of 22) | 10,075 (16 of 24) | 10,111 (23 of 24) |
| 400 | 9,031 (18 of 22) | 9,048 (24 of 24) | 9,048 (24 of 24) |

**2. Adding the passes that a lockstep refusal asks for gets a good sensor blamed.** This script writes `n` passes in lockstep, and then two that are heavy and cold and two that are light and warm. Without those four, the refusal rightly asks for such passes.

```python
import random, sys
seed, n, noise = map(int, sys.argv[1:])
g = random.Random(seed)
plan = [(3000 + 8000 * i // (n - 1), round(30 * i / (n - 1), 1)) for i in range(n)]
print("load,reading,temperature,speed,acceleration")
for l, t in plan + [(11000, 0), (3000, 30)] * 2:
    r = (l + g.gauss(0, noise) + 170 + 3.5 * t) / (0.5 + 0.001 * t)
    print(f"{l},{round(r)},{t},50,0")
```

- Input: `python3 ramp.py 0 300 300 > r.csv`, then `fit r.csv --rules none.txt`.
- Right answer: a fit. README.md says that a few passes well out of step break lockstep, and this noise leaves about 98% of the loads' variance explained, where 80% is needed. Every tenth line of the ramp, with the same four passes, is fitted to within about the noise at the heavy and cold corner.
- What it did: exit code 1, and "The readings don't follow the known loads closely enough to calibrate. Check the sensor and the recorded loads".
- Of 24 seeds, 19 got that, 3 were refused as lockstep again, and 2 got a fit that's off by more than 4 times the noise. With noise 150, 8 of 24 went one of those ways, and with noise 100 and `n` = 1,000, 15 did. With `n` = 100, all were fitted well.

**3. A large zero offset lets one dropout spoil the fit of a steady scale.** This needs a display that's coarse enough to hide both the noise and the drift, so that each load always reads the same.
- Input: loads of 3,000, 7,000 and 11,000, each twice at 0, 15 and 30 °C. Every reading is 1000000 + 2 × load, except that one of 3,000 at 0 °C is 1000000, as if the axle had missed the scale.
- Right answer: that pass is wild, and the fit is exact, since the other 17 agree exactly (rule 4 in NOTES.md). That's what happens with an offset of 0 or 100000.
- What it did: exit code 0, with no pass marked. The dropout has weight 0.83, and at 0 °C **3,000 kg weighs 3,999** and 11,000 weighs 10,644. The root mean square error does show it, at 482. An offset of 8388600, about the middle of a 24-bit converter, does the same.

**4. Minor: a bad `--out` path can be reported as the table's failure.**
- Input: `fit example/passes.csv --rules example/rules.txt --table t.csv --out example/passes.csv/x`. An existing calibration's name with a stray `/` after it does the same.
- Right answer: the table is saved, and then "couldn't save the calibration". `t.csv` can be written, and NOTES.md says that if the calibration can't be saved, the table is already the new one. If the passes are refused, it's the report, the table and exit code 1, since nothing goes to `--out`.
- What it did: exit code 3, "couldn't save the table", and no table or report, for a refusal too.

### Gaps for the owner to decide
These follow the written rules, but could hurt a user.
- **One mistyped load can turn `verify`'s fail, or its refusal, into a pass.** 100 good passes of 3,000 kg and four of 11,000 that are 50% low rightly fail. Add one 3,000 typed as 30,000, and it's "Verdict: pass", since the four now count as light. 20 passes of 3,000 are refused as one load, but pass with that typo added. Should one pass be able to set the midpoint, or supply the second load?
- **The only pass at a corner is dropped, yet that corner still counts as calibrated.** I ran 4,800, 7,300 and 8,200 kg six times each at about 0 °C, the two heavier twice at about 30 °C, and the lightest once there, with 150 kg of noise. That pass is isolated, and 33 of 200 fits were over 600 kg off at its corner, where `apply` gives no warning. Should an isolated pass that's inside the range, and far from the fit, be one to repeat?
- **Every pass at one load can be called wild, while the range still covers it.** On a scale with 20 kg of noise and a slightly curved response, all six passes of 7,000 kg were wild. The report gave "loads of 3000 to 11000" and a root mean square error of 12, but 7,000 weighs about 6,830. Should passes that agree at every temperature count as evidence that the formula doesn't suit the scale?
- **Empty passes from a display that snaps to 0 can outvote the light loads.** With 12 readings of exactly 0 added to the recommended plan, on a scale whose line doesn't go through 0, the passes of 3,000 kg were mostly called wild. They then weighed about 150 kg too much, with 20 kg of noise. Should README.md say to leave such passes out?
- **The same typo twice makes a refusal ask for an impossible load.** In a plan that lacks heavy passes in the cold and the warm, two rows with 110000 for 11000 get "Add at least two passes near load 110000", and aren't named. NOTES.md only promises to name one such pass.
- **Some rules are dropped without an error.** `#1 top speed: speed <= 130` is a comment, and in `speed ≤ 130; steady: abs(acceleration) <= 3` the first rule is taken for part of a name. Only the report's count of rules shows it.
