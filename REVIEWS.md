# Reviews

## 2027-01-09, of e0da2dd
Two bugs, both in the prediction errors when one field is the difference of two far larger ones. I found none in the threads or in snapshots.

### The log for both bugs
Two strain gauges give whole counts near `base`, and their difference is a field too. The noise is 0.01, and a pier settles by 0.08 at reading 36,000.
```stet
var rng = random.new(seed)
for i in 0..52_560 {
  a = base + (100.0 * (F64(i) / 8365.0).sin() + 20.0 * rng.normal()).round()
  b = a + (5.0 * rng.normal()).round()
  measured = 2.5 + 0.01 * rng.normal() + if i >= 36_000 { 0.08 } else { 0.0 }
  // Submit the fields [1.0, a, b, a - b] with `measured`.
}
```
The last field is exactly `a - b` in every reading, so it can't change a least-squares prediction. The right answers are therefore those for `[1.0, a, b]`, which the package gets. `Fit` and a conveyor of two stages give the same wrong ones.

### Bug 1: a redundant field hides a real change from `scaled`, and can get it past the limit
| Input | Right answer | What it did |
|-|-|-|
| Seed 13, base 10,000, no limit | The last reading's error is 0.053, which exact fractions confirm. The last 144 average 0.054, and 120 of them are beyond four times the noise. | Its `scaled` error is 0.001. The last 144 average -0.003, and none is beyond four times the noise. |
| Seed 230, base 5,000, `set_limit_from_noise(4.0)` before reading 1,008 | All 16,560 readings from the settlement on are set aside, and the last 144 average 0.080. | Reading 47,853 is `unpredicted`, and 4,686 of the 4,706 after it are learned. The last 144 average -0.007, and none is set aside. |

So the alarm goes quiet while the pier is still out of place, and in the second case the changed readings get into the fit for good. README.md says that `scaled` is the error to trust when fields depend on each other, and that after a lasting change readings go on being set aside. NOTES.md says that such a field counts as noise, at the cost of one `unpredicted` reading. No reading here breaks the dependence, so this isn't the second of README.md's "Two limits".

With no limit it's common: at base 10,000, the last 144 errors' mean was off by over twice the noise for 43 of 100 seeds. Unix seconds beside days since the start of the log show it too, by nearly four times the noise in 5 million readings. With a limit it's rare: 1 of 500 seeds at base 5,000, and none at three other bases.

### Bug 2: judged readings go `unpredicted` by the thousand
- **Input:** seed 171, base 5,000. Add the first 1,008 readings, and judge the other 51,552, as README.md advises against a slow creep.
- **Right answer:** every judged reading is predicted, since the first week determines its prediction. The 144 from the settlement on average 0.078. NOTES.md allows one more `unpredicted` reading for a dependent field.
- **What it did:** 25,406 of them are `unpredicted`, including all those 144, so there's no error to raise an alarm by. At this base, 5 of 200 seeds lost over 100 readings. None did at 2,731 or 10,000.

### Known gaps that could hurt, for the owner to decide
README.md or NOTES.md names each of these, and I saw each happen.
- **A stuck gauge gives a useless limit, and the call succeeds.** After 1,008 readings of exactly 2.5, four times the noise came to 5e-15, and the next 1,000 good readings were all set aside. The ticket wants a noise of zero refused, and this one is zero but for rounding.
- **One glitch in an unpredicted reading spoils the run.** With a limit set, a 9999 on the first reading with snow was learned, and the next 1,000 good ones with snow were all set aside.
- **A reading that breaks a dependence can pass for a perfect one.** With Unix seconds and days, a reading that came with a clock jump of an hour was 100 times the noise off. It got a `raw` error of 141 and a `scaled` one of 0.000004, and wasn't `unpredicted`.
- **A field with a tiny part in a dependence gets a number,** though SPEC.md says that it's flagged. That happened in 3 of the 4,000 problems below, all under NOTES.md's one in 10^11.
- **A `collect` that waits for the limit before it reads can hold up `feed` for good.** With two stages, the limit arrived after 50 readings, but not after 96 or a week's 1,008, since every batch was in use.

### What else I tried, and found right
- 3,000 generated runs gave `Fit`'s bits in all 8.7 million answers. Most were on real threads, with 1 to 300 fields, up to 255 stages and batch sizes from 1 to 2^50. They mixed every call with refusals, extreme values, fields that start late and a slow `collect`.
- In 5,000 runs on real threads whose feed failed, every reading was answered once and in order.
- 4,000 small problems with dependent fields, offsets and extreme units had the ranks, residuals, flags and coefficients of exact fractions, in two orders of the fields, apart from the three above.
- Celsius beside Fahrenheit or kelvin, day beside night, and a stuck field changed no prediction in 5 million readings, nor did the stuck field in 200 million.
- Zero, repeated and subnormal fields took no longer than ordinary ones, with 16 fields or 1,500.
- README.md's three examples print what it says from a fresh project, and the demo does what it says.

## 2027-01-09, of 4190827
A second look, where the review above didn't go. The code hasn't changed, so its two bugs stand. I found one more, which takes a caller who runs one conveyor inside another.

### Bug 3: inside a second conveyor's `with`, accepted readings are lost, and the run succeeds
A year's feed averages each day by a run of its own, and submits the mean before that run's `with` block ends.
```stet
const plan = Plan { field_count: 1, max_stages: 1 }

fn feed(edit year: Intake) {
  for day in 0..365 {
    with Conveyor = conveyor.new(plan) {
      // `feed_day` adds 144 readings and a snapshot, and `mean_of` returns its coefficient.
      (_, mean) = conveyor.run(n => tasks.each_index(n, conveyor.work), feed_day, mean_of)
      if year.add(day, [1.0], mean) is not :accepted { panic("refused") }
      year.flush()
    }
  }
}
```
Run that from README.md's `main`, with this plan and a `collect` that counts the answers.
- **Right answer:** 365 answers. NOTES.md's fifth rule is that every accepted reading is answered once, and nothing says where an `Intake` may be used. Refusing the call with a clear message would be fair too.
- **What it did:** it compiled with no warning, accepted all 365 readings, gave 0 answers and succeeded, in each of 50 tries. With the two calls on `year` moved just below the block, it gives 365.
- **Small changes turn the silent loss into a crash,** whose message doesn't point to the mistake. Without the flush, it panics with "a batch has the fields of every row that hasn't started". With `year.snapshot` after the loop, it panics with "a request keeps its place among the readings". With `year.set_limit_from_noise` in the block, it's stopped as a deadlock.

### Bug 1 needs no large numbers
Two thermometers in kelvin and their difference are enough. I gave them the demo's temperatures in tenths of a degree, about 0.3 apart, with its noise and a settlement of 0.08 at reading 36,000. With no limit, the last 144 errors' mean was off by over twice the noise for 43 of 100 seeds. The lowest was -0.027, where the fit without the difference gives 0.036. In Celsius, none of 12 seeds showed it.

### More known gaps that could hurt, for the owner to decide
README.md or NOTES.md names each of these, and I saw each happen in a conveyor.
- **A field with a large offset can make a limit from the noise far too wide.** The fields were 1 and a neighboring pier's northing, 5,400,000 m give or take 5 mm, and the measurement followed it with a noise of 1 mm. The `scaled` errors had a spread of 1 mm, but the first week's snapshot left out a field and gave a noise of 5 mm, so "four times the noise" came to 20 mm. All 16,560 readings after a settlement of 10 mm were learned. With the offset subtracted, all were set aside. The snapshot flags both fields, but `set_limit_from_noise` gives no sign, and README.md only advises removing the offset from times.
- **A logger's fill value in a field gets past the limit at any point in a run.** On day 100, one temperature of 9.96921e36 (NetCDF's mark for a missing number) was `unpredicted`, and so was learned. Temperature's coefficient went from -0.03 to all but 0 for good, and 34,664 of the next 38,159 good readings were set aside. 1e20 and 3.4e38 did the same, while 9999 and -999 were set aside.
- **Seasonal fields can get temperature flagged,** though the data determine it well. I fitted one week to 1, the day, two annual harmonics and the temperature. For 7 of 20 starting dates temperature's coefficient was none, where it should be -0.030.
- **A `collect` that returns at its first alarm doesn't end the run.** `run` only returned when the feed did, so with a live sensor the caller would never get what `collect` returned. `collect` has to fail to stop it.

### What else I tried, and found right
- On real threads, 5,600 runs gave every call at both ends a time limit of under 60 µs. Some 49,000 calls were cut short, and all the other answers had `Fit`'s bits. 600 of the runs had just one core.
- Another 5,600 runs had a deadline at a random moment, and some had a `collect` that fails. Each either failed or gave all of `Fit`'s bits, and none outlasted its deadline by 3 ms.
- Three conveyors at once, and one whose errors fed another through a queue, gave `Fit`'s answers.
- 3,000 problems of up to 72 fields and 1,008 readings mixed lags, categories, powers and fields that start late. I compared their snapshots and subsets with 120-digit arithmetic, and all 1,525 without Unix times agreed. With Unix times, 78 answers differed, all from 144 readings or fewer. In 77 a nearly dependent field was left out, and the other had a tiny part in a dependence.
- A field for each hour and each weekday beside the constant, a total beside its parts, and a mean beside its 12 thermometers changed no day's mean error in a year, learned or judged.
- Two runs of a billion readings, whose measurements were near 5,000,000 m with a noise of 1 mm, kept the right noise, slope and flags. Rounding moved their mean error by under 1% of the noise.
- I timed 1 to 500 fields, 1 to 16 stages and batches of 16 to 2,048, with flushes, snapshots and limits. None took more than twice `Fit`'s time plus about a microsecond a reading.
