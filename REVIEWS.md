# Reviews

## 2027-01-07, of commit 9c1d687

### What I tried
- About 30,000 simulated files with a known scale: even, uneven, random and crowded plans, constant and growing noise, dropouts, saturated readings, mistyped loads, rounding displays and repeated rows.
- 3,000 drawn files, many with extreme numbers. None panicked, each table matched its report cell for cell, and `--table` changed no report. On those without extreme numbers, `verify` matched a model of its rules.
- Links, hard links, pipes, devices and missing folders as inputs and outputs. No input was overwritten, and no table replaced a calibration.
- Files that were cut short, doubled or oddly quoted, other encodings and line ends, and odd rules.
- A million passes with `--table`, fitted and refused: about 35 seconds each.

### Bugs, worst first
In all of these, `none.txt` is an empty rules file.

**1. Adding good passes at two opposite corners gives a wrong calibration, with exit code 0.** This script writes the plan that README.md recommends, and then `n` repeats each of a light load in the cold and a heavy one in the warm. All the passes come from one scale, with normal noise and true temperatures. None is wild.

```python
import random, sys
seed, n, noise, jitter = map(float, sys.argv[1:])
g = random.Random(int(seed))
plan = [(l, t) for l in (3000, 7000, 11000) for t in (0, 15, 30)] * 2
plan += [(3000, 0), (11000, 30)] * int(n)
print("load,reading,temperature,speed,acceleration")
for l, t in [(l, round(t + g.uniform(-jitter, jitter), 1)) for l, t in plan]:
    r = (l + g.gauss(0, noise) + 170 + 3.5 * t) / (0.5 + 0.001 * t)
    print(f"{l},{round(r)},{t},50,0")
```

- Input: `python3 crowd.py 21 500 150 2 > c.csv`, then `fit c.csv --rules none.txt --out c.json`. Apply that to a reading of 22340 at 0 °C.
- Right answer: about 11,000 kg, which is this scale's true load. The file's first 18 passes alone give 10,947, and README.md says that a few passes well out of step are enough to break lockstep.
- What it did: **9,076 kg, with no warning.** The report calls five good passes wild, among them both heavy and cold ones (lines 8 and 17), and still says "Calibrated for loads of 3000 to 11000, at -2 to 32 °C". Its root mean square error is an ordinary 139.5.
- It also refuses such files. `crowd.py 0 1500 50 0.5` gets twelve good passes called wild, and "Load and temperature move in lockstep". Its first 18 passes alone are fitted well.

This is how many of 24 seeds got a wrong fit (off by more than 4 times the noise) / a refusal:

| `noise` | `jitter` | `n` = 100 | 200 | 500 | 1,500 |
|-|-|-|-|-|-|
| 50 | 0.5 | 0 / 0 | 0 / 0 | 0 / 0 | 0 / 24 |
| 100 | 2 | 0 / 0 | 0 / 0 | 5 / 0 | 24 / 0 |
| 150 | 0.5 | 0 / 0 | 0 / 8 | 5 / 11 | 0 / 24 |
| 150 | 2 | 0 / 0 | 0 / 0 | 17 / 6 | 14 / 10 |

Closer loads need fewer repeats. With 8,000, 9,500 and 11,000 kg, noise 150 and jitter 2, `n` = 100 gave 3 / 2, and the worst was off by 2,275 kg.

**2. On a quiet scale, a plainly wild reading keeps its weight and spoils the light loads.**
- Input: loads of 2,000, 20,000 and 40,000, each twice at 0, 15 and 30 °C. Of each pair, one reads the load less 2 and the other the load plus 2. Change the reading 2002 at 0 °C to 2180, which is 9% high and 90 times the noise.
- Right answer: that pass is wild, and a reading of 2000 at 0 °C weighs about 2,000. The other 17 passes agree to within 2, and so show it to be wild (rule 4 in NOTES.md).
- What it did: exit code 0, with no pass marked. That pass has weight 0.76, and 2000 weighs **1,949**, which is off by 25 times the noise. README.md counts 4 times as wrong. The root mean square error does rise, from 2 to 35.
- With both readings at that corner changed to 2300 (15% high), each has weight 0.89, and 2000 weighs **1,799**.
- Loads of 3,000, 7,000 and 11,000 show it on a smaller scale: one reading of 3050 keeps a weight of 0.59, and moves the fit by 11.

**3. `--table` turns a good fit into a failure if an input comes from the shell's `<(…)`.**
- Input, in bash: `fit <(cat example/passes.csv) --rules example/rules.txt --table t.csv`. Giving the rules that way does the same.
- Right answer: the report, the table and exit code 0. The same command succeeds without `--table`, and with `--out`. `t.csv` can be written, and asking for a table is to change nothing in the fit (rule 13).
- What it did: exit code 3, no report, no table, and `couldn't save the table: /dev/fd/63: access is denied`, which names the input.

**4. The order of the rows changes the fit a little, if the empty scale is logged as both `0` and `-0`.**
- Input, as load, reading and temperature: `0,-0,0` `0,0,0` `0,0,10` `0,0,15` `0,0,30` `0,0,30` `3000,3110,0` `3000,3027,15` `3000,2846,30` `7000,7168,0` `7000,7121,0` `11000,10458,0` `11000,10920,15` `11000,10982,30`. Fit it, swap the first two rows, and fit it again.
- Right answer: the same coefficients, since NOTES.md says that the order of the rows doesn't affect the fit.
- What it did: `b` is 0.992162074 and then 0.991978257, which is 2 kg at 11,000. That's far below the noise.

### Gaps for the owner to decide
These follow the written rules, but could hurt a user.
- **`verify` can pass a scale that weighs heavy axles at half their load.** 100 good light passes and one heavy pass that's 50% low give "Verdict: pass", since a group needs two misses to fail. That file had no warm pass either. Should a group with fewer than two passes be a refusal?
- **A stuck thermometer can supply the second temperature,** unless a rule limits it. 18 passes at 20 °C and four more logged as 85 °C are "Calibrated … at 20 to 85 °C", with almost no correction for temperature. Should a rules file with no such limit get a warning?
- **Many repeats of one load can get a good file refused.** The recommended plan plus 2,000 passes of 7,000 kg at 15 °C, with 150 kg of noise, was refused 15 times in 15. That fits the 80% rule, but the message blames the sensor or the recorded loads.
- **Three dropouts can cost a whole load.** With loads of 2,000, 3,000 and 20,000, one file lost the three good heavy passes as isolated, and was calibrated for just 2,000 to 3,000. The report says so, but the exit code is 0, and `--out` would replace the old calibration.
- **A file that's cut inside its last number is read as whole.** `apply` took a last row of `21950,2`, cut from `21950,28.0`, and gave 10,856 for 11,332 with no warning. Should a last line with no line end get one?
- **Ditto marks can swallow passes.** Two rows with a lone `"` in a column of notes make one quoted cell, as CSV defines it. The example then had 15 passes and not 18, and only the report's count showed it.
- **A rule's name can be a formula in the table.** `-20 limit: temperature>=0` and `=1+1: speed<=130` are written as they are, into a file that's meant for a spreadsheet.
