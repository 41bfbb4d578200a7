# Reviews

## 2027-01-09, of e0da2dd
Two bugs, both in the prediction errors when one field is the difference of two far larger ones. I found none in the threads or in snapshots.

### The log for both bugs
Two strain gauges give whole counts near `base`, and their difference is a field too. The noise is 0.01, and a pier settles by 0.08 at reading 36,000.
```stet
var rng = random.new(seed)
for i in 0..52_560 {
  a = base + (100.0 * (F64(i) / 8365.0).sin() + 20.0 * rng.normal()).round()
  b = a + (5.0 * rng.normal()).round()
  measured = 2.5 + 0.01 * rng.normal() + if i >= 36_000 { 0.08 } else { 0.0 }
  // Submit the fields [1.0, a, b, a - b] with `measured`.
}
```
The last field is exactly `a - b` in every reading, so it can't change a least-squares prediction. The right answers are therefore those for `[1.0, a, b]`, which the package gets. `Fit` and a conveyor of two stages give the same wrong ones.

### Bug 1: a redundant field hides a real change from `scaled`, and can get it past the limit
| Input | Right answer | What it did |
|-|-|-|
| Seed 13, base 10,000, no limit | The last reading's error is 0.053, which exact fractions confirm. The last 144 average 0.054, and 120 of them are beyond four times the noise. | Its `scaled` error is 0.001. The last 144 average -0.003, and none is beyond four times the noise. |
| Seed 230, base 5,000, `set_limit_from_noise(4.0)` before reading 1,008 | All 16,560 readings from the settlement on are set aside, and the last 144 average 0.080. | Reading 47,853 is `unpredicted`, and 4,686 of the 4,706 after it are learned. The last 144 average -0.007, and none is set aside. |

So the alarm goes quiet while the pier is still out of place, and in the second case the changed readings get into the fit for good. README.md says that `scaled` is the error to trust when fields depend on each other, and that after a lasting change readings go on being set aside. NOTES.md says that such a field counts as noise, at the cost of one `unpredicted` reading. No reading here breaks the dependence, so this isn't the second of README.md's "Two limits".

With no limit it's common: at base 10,000, the last 144 errors' mean was off by over twice the noise for 43 of 100 seeds. Unix seconds beside days since the start of the log show it too, by nearly four times the noise in 5 million readings. With a limit it's rare: 1 of 500 seeds at base 5,000, and none at three other bases.

### Bug 2: judged readings go `unpredicted` by the thousand
- **Input:** seed 171, base 5,000. Add the first 1,008 readings, and judge the other 51,552, as README.md advises against a slow creep.
- **Right answer:** every judged reading is predicted, since the first week determines its prediction. The 144 from the settlement on average 0.078. NOTES.md allows one more `unpredicted` reading for a dependent field.
- **What it did:** 25,406 of them are `unpredicted`, including all those 144, so there's no error to raise an alarm by. At this base, 5 of 200 seeds lost over 100 readings. None did at 2,731 or 10,000.

### Known gaps that could hurt, for the owner to decide
README.md or NOTES.md names each of these, and I saw each happen.
- **A stuck gauge gives a useless limit, and the call succeeds.** After 1,008 readings of exactly 2.5, four times the noise came to 5e-15, and the next 1,000 good readings were all set aside. The ticket wants a noise of zero refused, and this one is zero but for rounding.
- **One glitch in an unpredicted reading spoils the run.** With a limit set, a 9999 on the first reading with snow was learned, and the next 1,000 good ones with snow were all set aside.
- **A reading that breaks a dependence can pass for a perfect one.** With Unix seconds and days, a reading that came with a clock jump of an hour was 100 times the noise off. It got a `raw` error of 141 and a `scaled` one of 0.000004, and wasn't `unpredicted`.
- **A field with a tiny part in a dependence gets a number,** though SPEC.md says that it's flagged. That happened in 3 of the 4,000 problems below, all under NOTES.md's one in 10^11.
- **A `collect` that waits for the limit before it reads can hold up `feed` for good.** With two stages, the limit arrived after 50 readings, but not after 96 or a week's 1,008, since every batch was in use.

### What else I tried, and found right
- 3,000 generated runs gave `Fit`'s bits in all 8.7 million answers. Most were on real threads, with 1 to 300 fields, up to 255 stages and batch sizes from 1 to 2^50. They mixed every call with refusals, extreme values, fields that start late and a slow `collect`.
- In 5,000 runs on real threads whose feed failed, every reading was answered once and in order.
- 4,000 small problems with dependent fields, offsets and extreme units had the ranks, residuals, flags and coefficients of exact fractions, in two orders of the fields, apart from the three above.
- Celsius beside Fahrenheit or kelvin, day beside night, and a stuck field changed no prediction in 5 million readings, nor did the stuck field in 200 million.
- Zero, repeated and subnormal fields took no longer than ordinary ones, with 16 fields or 1,500.
- README.md's three examples print what it says from a fresh project, and the demo does what it says.
