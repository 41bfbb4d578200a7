# conveyor
This Stet package updates a least-squares fit with every reading, in fixed memory. It tells you how far each reading is from what the earlier ones predicted. That lets you tell ordinary movement, such as a viaduct's response to temperature and traffic, from unexplained change.

A reading is some fields, such as the temperature, and a measurement, such as the width of a crack. Readings pass in batches down a chain of threads, which are called stages. At any point you can ask for a snapshot of the coefficients, and the chain doesn't have to stop. Every reading that's learned counts equally, and nothing is saved.

## Using it
Add it to your project with `stet add PATH works/conveyor`, and put `may use tasks` under its entry in your package.stet. Adding it and the first release each take a minute or so on a new machine, since they prove its claims again.

You write a `feed` that submits readings, and a `collect` that reads the answers. This program fits a crack's width to the temperature.

```stet
import cores
import works/conveyor { Conveyor, Intake, Plan, Results }

fn feed(edit intake: Intake) {
  // Each is a temperature and a crack's width. NaN stands for a missing number.
  for id, (celsius, width) in [(0.0, 2.5), (10.0, 2.2), (F64.nan(), 2.0), (20.0, 1.96)] {
    // The constant 1 gives the fit an intercept.
    if intake.add(id, [1.0, celsius], width) is :refused(why) { Log.line("{id}: {why}") }
  }

  intake.snapshot(4)
}

fn collect(edit results: Results) {
  while results.next() is some(event) {
    match event {
      :unpredicted(id) => Console.print("{id}: no prediction yet")
      :predicted(id, error) => Console.print("{id}: off by {error.raw.to_fixed(2)}")
      :snapshot(id, fit) => {
        shown = fit.coefficients.map(found => found.map(c => c.to_fixed(3)) else "undetermined")
        Console.print("{id}: {shown.join(", ")}")
      }
    }
  }
}

fn main() {
  _ = with Conveyor = conveyor.new(Plan { field_count: 2, max_stages: 2 }) {
    conveyor.run(threads => cores.each(threads, conveyor.work), feed, collect)
  }
}
```
That prints:
```text
0: no prediction yet
1: no prediction yet
3: off by 0.06
4: 2.490, -0.027
```
It also logs the reading that was refused:
```log
2: "the reading has a missing field"
```
The first two readings have no prediction, since it takes two to fit a line. The last line says that the crack is 2.490 wide at 0 degrees, and closes by 0.027 with each degree.

For a fuller example, demo/main.stet watches a viaduct for a year. It survives a glitch, and notices the day that a pier settles. Build it with `stet build demo/main.stet -o tmp/demo`.

Before you use a real log, check each number against its sensor's range, and take large offsets off the fields, as by counting times from the start of the log. That avoids most of the trouble that's described below.

## What's proved and what's tested
The package has a plain version of the calculation, called `Fit`, which takes one reading at a time with no threads. These things are proved.
- The stages give the same bits as `Fit`, however the readings are batched, so long as nothing overflows.
- A reading that's refused or kept out leaves no trace in the fit.
- No step along the chain loses, changes or reorders a reading or a request.

These things are only tested.
- The errors, the coefficients and the noise are the least-squares ones, and the right coefficients are flagged as undetermined.
- The proved steps add up to a whole run on real threads, which answers everything once and in order.
- Memory stays fixed, and accepted readings can't overflow.

[The last section](#proofs-and-tests-in-detail) says exactly what each covers.

## The calls
| Call | What it does |
|-|-|
| `conveyor.new(plan)` | Makes a conveyor for one run. A `Plan` has `field_count`, `max_stages` (up to 255) and `batch_size`, the most readings in a batch (2,048 by default). |
| `conveyor.run(start, feed, collect)` | Runs until `feed` has ended and all its results are out, and returns what `feed` and `collect` return. It fails if either does, or with `Stopped` if it's cut short. If more than one thing goes wrong, it gives the failure that came first. |
| `intake.add(id, fields, measured)` | Submits a reading, or refuses it, in which case it gets no answer. It waits while every batch is in use. |
| `intake.judge(id, fields, measured)` | The same, for a reading that's answered and never learned. |
| `intake.set_limit(limit)` | Sets, changes or, with `none`, lifts the limit for the readings that follow. |
| `intake.set_limit_from_noise(multiple)` | Sets the limit to that multiple of the noise so far, and returns what it came to. |
| `intake.snapshot(id)` | Asks for the fit to the readings learned so far. |
| `intake.subset(id, fields)` | Asks for the fit that they'd give with only the fields at those indexes. |
| `intake.flush()` | Has everything submitted so far answered with no further call, whatever you submit next. A request does that too. With a live sensor, call it before you wait for the next reading. |
| `results.next()` | Waits for the next answer. They come in the order submitted, each with your id. |
| `results.next_answer()` | The same, and it says whether a reading was learned. |
| `Fit.new(field_count)` | The sequential calculation, with no threads. Its `add`, `submit`, `judge`, `set_limit`, `set_limit_from_noise`, `snapshot` and `subset` answer at once. |

- **A prediction error** has `raw`, which is the measurement minus the prediction, and `scaled`, which allows for how unsure the prediction was. For an alarm, compare `scaled` with a snapshot's `noise()`. Predictions always use all the fields.
- **A reading is `unpredicted`** if the earlier ones leave its prediction open, or so unsure that its error would spread at least 10^150 times as wide as the noise.
- **A snapshot** has `fields`, `coefficients`, `readings`, `rank` and `residual_squares`. A coefficient is flagged, by being none, if the data can't determine it, as when its field has always been zero or repeats others. Ask for a subset without the repeat to get the rest. The section on redundant fields has one exception.
- **If `feed` fails, you still get every answer,** flushed or not, as if it had returned there. `results.next()` then gives none, `collect` runs to its end, and `run` fails with the feed's failure. So only `run` can tell you that the feed ended well.
- **If `collect` fails or the run is cut short,** it stops promptly, and results on their way may be lost.
- **`feed` and `collect` take turns on your thread.** So wait for a sensor in a way that lets other tasks run, as `tasks.sleep` does.
- **You start the threads,** so that the package needn't be trusted with your program's rights. `cores.each` only works in main's own task. Anywhere else, pass `threads => tasks.each_index(threads, conveyor.work)`, which gives the same results on one thread.
- **Using an intake or results inside another conveyor's `with` block is refused,** at run time. A call goes to the nearest `with Conveyor` around it in the source, so the first one that would reach the wrong conveyor panics, and says so. Calls that need no channel just then, such as an `add` with room in its batch, work as usual. A feed or a `collect` may run a conveyor of its own: return the answer from that block, and submit it below.

## Keeping strange readings out
A reading that's kept out gets the same errors as it would by being learned, and leaves no trace in any other answer. There are two ways, which you can mix.
- **Judge it,** as when you compare this year with last. It's never learned.
- **Set a limit,** in the measurement's units. From the next reading on, one whose `scaled` error is beyond it in either direction is set aside. One that's exactly at it is learned, and so is one that's unpredicted. A limit has to be above 0 and at most 1e100, or `set_limit` fails with `BadLimit` and the old one stands.

```stet
import cores
import works/conveyor { Conveyor, Intake, Plan, Results }

fn feed(edit intake: Intake) {
  intake.set_limit(0.1)
  for id, (celsius, width) in [(0.0, 2.5), (10.0, 2.2), (20.0, 9999.0), (20.0, 1.96)] {
    _ = intake.add(id, [1.0, celsius], width)
  }

  _ = intake.judge(4, [1.0, 10.0], 2.25)
  intake.snapshot(5)
}

fn collect(edit results: Results) {
  while results.next_answer() is some(answer) {
    match answer {
      :reading(id, verdict) => {
        off = verdict.error.map(error => "off by {error.raw.to_fixed(2)}") else "no prediction yet"
        Console.print("{id}: {off}, {if verdict.is_learned { "learned" } else { "kept out" }}")
      }
      :snapshot(id, fit) => Console.print("{id}: {fit.readings} readings are in the fit")
    }
  }
}

fn main() {
  _ = with Conveyor = conveyor.new(Plan { field_count: 2, max_stages: 2 }) {
    conveyor.run(threads => cores.each(threads, conveyor.work), feed, collect)
  }
}
```
That prints:
```text
0: no prediction yet, learned
1: no prediction yet, learned
2: off by 9997.10, kept out
3: off by 0.06, learned
4: off by 0.03, kept out
5: 3 readings are in the fit
```
A `Fit` has the same `set_limit`. Its `submit(fields, measured)` and `judge(fields, measured)` return a `Verdict`, with `error` and `is_learned`, as `next_answer` does. `fit.add` keeps to the limit too, and `results.next()` still answers every reading, but those two don't say what was learned.

### Setting the limit from the noise
`set_limit_from_noise(multiple)`, on an `Intake` or a `Fit`, multiplies the `noise()` that a snapshot of all the fields would give at that point. It sets that as the limit and returns it, and the run goes on exactly as if you had typed it in. The limit doesn't follow the noise afterward, so ask again to bring it up to date.

This example uses a `Fit`, which needs no threads.
```stet
import works/conveyor { Fit }

fn main() {
  var fit = Fit.new(2)
  for (celsius, width) in [(0.0, 2.5), (10.0, 2.2), (20.0, 1.96)] {
    _ = fit.add([1.0, celsius], width)
  }

  Console.print("the limit is {fit.set_limit_from_noise(4.0).to_fixed(3)}")
  for width in [2.4, 2.25] {
    verdict = fit.submit([1.0, 10.0], width)
    Console.print("{width} is {if verdict.is_learned { "learned" } else { "kept out" }}")
  }
}
```
That prints:
```text
the limit is 0.098
2.4 is kept out
2.25 is learned
```
- **It can be refused,** and then the old limit stands. It fails with `NoNoise` if no more readings have been learned than the fit's rank. It fails with `BadLimit`, which holds the product, if that isn't a valid limit, as when the noise is zero or the multiple is negative. Catch those if the feed should go on.
- **A noise counts as zero if it's at most one part in 10^12** of the root mean square of the learned measurements. That's all that a stuck gauge leaves, so the call is refused, with a `BadLimit` of zero. A snapshot's `noise()` still gives the tiny number.
- **In the conveyor it waits** for the earlier readings to pass through every stage, which flushes them. So ask now and then, and not at every reading. It gets no result of its own.
- **Ask after readings that you trust, and plenty of them.** A glitch that was learned counts as noise, and widens the limit. A gauge that barely moved, but by more than that, gives a limit so small that every real reading is set aside. Those don't count toward the noise, so asking again won't mend that. Lift the limit for a while first.
- **A large offset can make the noise too large, and the limit with it.** A snapshot needs a larger difference to tell two fields apart than predictions do, so it may flag a field that they use, and count its effect as noise. With a constant and a northing of 5,400,000 m that sways by 5 mm, a noise of 0.0010 came out as 0.0033, and four times the noise as 0.0133. Taking the offset off mends that.

### What a limit can't do
About four times the noise suits most logs. Much less sets aside good readings, and makes the noise look smaller than it is.
- **It can't stop a slow creep.** The fit follows the creep, so each reading looks usual. Learn from a period that you trust, and only judge what comes after it. Or compare snapshots from months apart.
- **It can't stop a change near its own size.** Noise brings some of the changed readings inside the limit. They pull the fit their way, and then more get in. Keep the limit at half of the smallest change that matters, or less. If the noise doesn't allow that, watch the mean of each day's errors, and switch to judging when it moves.
- **It can't stop a glitch in an unpredicted reading,** such as one of a run's first, or the first with any snow. That's learned, and the good readings after it may then be set aside. A wildly wrong field, such as a logger's fill value, is held to the limit like any other, unless the error would spread 10^150 times as wide as the noise. But its `scaled` error is small if that field has had little effect so far, and it's unpredicted if the field has never varied, or no longer agrees with one that followed from it. Check each number against its sensor's range before you submit it, and start with readings that you've looked at. A glitch can't be unlearned, so if one gets in, replay the log without it in a new run.
- **After a lasting change, readings go on being set aside,** and the fit learns nothing more. That keeps the alarm on, so count them. Once you accept the change, start a new run. Or plan a spare field that's 0 until then and 1 afterward, whose coefficient becomes the size of the change. Lifting the limit works too, but blends the old with the new and raises the noise.

## Redundant fields
A field that's a difference, a total or a change of units of other fields changes no prediction error beyond rounding, and costs no unpredicted reading, wherever it's listed. A reading that breaks such a dependence is unpredicted. A snapshot flags the fields that take part.

**The rule for predictions** is that a field's difference from a combination of the fields before it is rounding if it's at most one part in 10^13 of that combination's terms, and at most one in 10^8 of the field itself. Anything more is real, so a northing of 5,400,000 m that moves by a few millimeters counts, and so do Unix times. A snapshot may still flag such a field, as the warning about large offsets says.

**A real field may be in doubt at first,** as when it comes after a trend and seasons, whose first readings can explain anything by huge terms. That's often over in a reading or two, but it can last far longer. With Unix seconds, a yearly wave and a half-yearly one, read every ten minutes, it has lasted four days. Once the learned readings show by the rule that the field is real, one reading is unpredicted and the field counts from then on. Its differences until then stay out of the fit. A difference that's only just over the rule has to recur before it counts, for some tens or hundreds of readings.

There are four shortcomings to know of. It helps with all of them to take large offsets off first.
- **A redundant field is only safe while the terms that make it are at most a million times its size.** Sizes are those of the learned readings so far, from the first few on. So a difference of 5 between two gauges near a million is safe, and a difference of millimeters between two northings isn't. Nor is any dependence once a fill value has been learned in it. Beyond that, rounding may be taken for one more field, with no warning. **Then neither `raw` nor `scaled` can be trusted.** A lasting change can fade from both and get past a limit, judged readings can go unpredicted, and a reading that breaks the dependence can be predicted.
- **A real difference that's within the rule is ignored,** as if the field had followed from the others exactly. So is one that comes in the same reading as a wild value in an earlier field, unless the field has always been zero. If the same reading has a fill value in two fields, and it's learned before the later one counts, that one is ignored for good, since all its differences are tiny beside those sizes.
- **A field that follows from one that's in doubt may count first,** if it magnifies that one's difference about a hundred times or more. A northing less 5,399,000, listed after the northing, can do that. Nothing tells it from a real field then, so it counts, and both end up in the fit. That costs one more unpredicted reading, and the fit may use their rounding as one more field, as in the first shortcoming. It happened for about one in 2,000 combinations of a trend and seasons. List such a field before those that it's made from, or leave it out.
- **A field with a tiny part in a dependence isn't flagged.** If its part is under one in 10^11, it gets a number though the data can't determine it. With a start and an end in Unix milliseconds, and a duration of a few milliseconds, the two times are flagged and the duration isn't.

## Speed and memory
These are times for one reading, from bench/main.stet on four shared cores with AVX-512. Runs differed by up to a factor of two, and without AVX-512, wide readings take about half as long again.

| Fields | `Fit` | 1 stage | 2 stages | 3 stages |
|-:|-:|-:|-:|-:|
| 4 | 86 ns | 14 ns | 14 ns | 13 ns |
| 16 | 330 ns | 58 ns | 33 ns | 24 ns |
| 64 | 1,300 ns | 300 ns | 220 ns | 150 ns |
| 256 | 11,000 ns | 4,500 ns | 2,400 ns | 1,700 ns |

With only a few fields, one stage is enough. Leave one core for your own thread, which runs `feed` and `collect`, and solves each snapshot. That takes time that grows with the square of the fields, or the cube for a subset or when fields are closely related. Fields that nearly depend on each other cost the most, about 5 ms for 200 where 0.1 ms is usual.

**Telling redundant fields from real ones** costs about 2 ms at the start of a run of 200 fields, or up to a second for 1,500. After that, each redundant field costs a multiplication for each field that it's made from, so 100 running totals among 200 fields take three times as long. A judged reading takes three to eight times as long if it's unpredicted, or if there's a redundant field and it's far outside the learned readings.

**Keeping readings out is slower.** From the first reading that's judged or has a limit, one thread does all the work for the rest of the run, even if you lift the limit, and more stages don't help. While few are kept out, that's still about three times as fast as `Fit` with a limit. With half or more, it takes about twice as long as `Fit` does to learn them all, or nearly three times without AVX-512. That held with up to 32 stages, but 200 stages on four cores took five to six times as long. bench/strange.stet times each case.

**Memory** is the triangular matrix of the fit, four times as much again for the samples that find redundant fields, and `stages + 4` batches, each of which may carry a copy of the matrix. By default a batch takes up to about 300 KB, or 64 readings if that's more. With five fields, a billion readings peaked at 3.3 MB. Keeping readings out adds a second copy of the matrix and the samples, room for 65 readings, and 16 bytes or so for each place in a batch.

## Changing the package
conveyor.stet and the files beside it have the calls, and the belts that carry trays of readings between the threads. The arithmetic is in src/, where each stage folds readings into a few rows of the matrix by Givens rotations. src/proofs/ has what's only for proofs, and tests/support/ has what the tests share.

Run `slow/new_user.sh` before you publish a change. In about five minutes, it adds the package to new projects with empty caches, and releases the first example, the demo and test/every_call.stet. It can fail when the package's own proof passes, since adding the package doesn't copy proofs/found, and a user's release proves the claims in another way. So a claim mustn't need `--thorough`.

## Proofs and tests in detail
### What's proved
The proofs have these gaps in common.
- **They show that the stages and `Fit` agree, and not that the answers are the least-squares ones.** The two share the formulas, the solver, the test of which fields are redundant, and the last division that makes an error. So the values of the errors, the coefficients and the noise are only tested, and so are the flags.
- **They use no threads.** They take one call or one batch at a time. That those add up to a whole run is only tested, including how `run` connects the threads, how the rows reach the last one and how a waiting one is woken.
- **They allow any call that waits to fail with `Stopped`.** That it only does so when it's really cut short is only tested.
- **The proofs of equal bits suppose that nothing overflows,** even while a strange reading is folded in on trial. That readings within ±1e100 can't overflow is only tested. So is the fact that a rotation by a cosine of 1 and a sine of 0 leaves a finite number alone.

**The stages give `Fit`'s bits** for each prediction error and subset, whatever the plan and the batches, and that includes the vector code. That `Fit.snapshot` gives the subset of all the fields is only tested. The proof is in src/proofs/stages_agree.stet.

**Keeping readings out gives `Fit`'s bits too,** and keeps out the same readings, by the rules above. Each error depends only on its own reading and those learned before it, and a `Fit` that keeps a reading out is left exactly as it was. The proof is in src/proofs/screen_agrees.stet.

**A limit is accepted exactly when it's valid,** unless the call is cut short. A call that fails leaves the old one, and only the two calls that set it change the intake's. A limit from the noise is the one that you're told, and that call adds or drops no reading and gets no result. Its value and its failures follow the rules above, but working out the measurements' size is only tested. So is the arrival of the stages' reply, and that it's the right one after an earlier wait was cut short.

**No step along the chain loses, changes or reorders a reading or a request.**
- A reading is accepted exactly when it has the right number of fields, and none of its numbers is missing or beyond ±1e100. It's then stored bit for bit after the earlier ones, with its id and its limit or a mark that it's judged. A refused one changes nothing.
- A flush or a request hands over all the readings that are waiting, and a request follows right behind them. They're only held back to be gathered while an earlier batch is still out, and are looked at again when it comes back.
- Neither end sends or takes a batch, or waits for a reply, until it has checked that the channels are its own run's.
- Batches reach a thread in order. It folds each into its rows once, shows those to the batch's request, and passes the batch on before it takes another. From the first reading that's judged or has a limit, the last thread does that with all the rows, and the others change nothing.
- The results answer a batch's readings in order and then its request, and skip or repeat none. They say that a reading was learned exactly when its error and its own limit or mark allow that.

These are proved too.
- No index, sum, conversion or precondition can fail, given arguments of the declared types, apart from counting to 2^63.
- A reading is `unpredicted` exactly when the rotations reckon its spread at 10^150 or more. That they reckon rightly is only tested.
- A snapshot lists the fields that were asked for, and never gives more coefficients than its rank. A subset passes its check exactly when its fields exist and none is repeated.
- The plan gives every row of the matrix to exactly one stage, and every stage at least one row.
- In this package's own build, a stage allocates no memory as it folds in a batch.

### What's checked as it runs
Each of these is a panic if it fails.
- A conveyor runs once, and only the threads that `run` asks for are started, each at most once.
- An `Intake` or `Results` isn't about to use another conveyor's channels.
- A batch has the plan's number of fields, and a request keeps its place among the readings.
- The last thread gets every stage's rows, in order and after the same readings, before it keeps anything out.
- The intake's belt stays open while `feed` runs, is the only one that's asked for the run's state, and gets no batch in a way that would overlook a parked one.
- A run only succeeds if `collect` has returned.
- A column that the solver keeps isn't all zeros, and the size of a batch or a snapshot fits in a number.

### What's only tested
Whole runs are tried with generated steps, simulated orders of threads and real threads, to check these things.
- A run gives `Fit`'s bits in the same order, and refused readings make no difference to them.
- A run that judges readings and changes its limit gives the bits of a slow model, which tries each reading on a copy of a plain `Fit`, or on real threads those of `Fit`. A limit from the noise acts as if it had been typed in.
- All that came before a flush or a request is answered, whether `feed` then pauses, submits more or has something refused.
- When `feed` fails, all that it submitted is answered once and in order, and then the run fails with every thread's work done.

Other tests check these things.
- `Fit`'s coefficients, flags and prediction errors agree with exact whole-number arithmetic on small problems. They hold up with mixed units, huge fields, nearly dependent fields in any order, and rounding over 30 million readings. Each tolerance is tried from both sides.
- The solver gives the same bits as a plain one that takes no shortcuts, and the benchmark's answers are those of the rotations before they were tuned.
- Redundant fields change no verdict, and real fields with large offsets count, wherever they're listed. Dependent fields stay flagged through a quiet spell of 100 million readings, or a billion in slow/billion.stet.
- Each thing that a limit can't do shows in a test, and so do the warnings about a limit from the noise and the four shortcomings with redundant fields.
- A slow `collect` holds `feed` back, and a run that's cut short fails. Of up to three mishaps in any order, the first is the one that's given.
- A run with any one call inside another conveyor's block is refused by name, or answers all that it accepted.
- Peak memory grows by less than 1 MB over a million rounds of each kind of call, with a `collect` that pauses.
- Each example on this page prints and logs what's shown.
