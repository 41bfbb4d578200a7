# Notes

## Open questions about the spec
None.

## Rules that must always hold
1. A snapshot or a subset has every reading that was learned before it and no others, in every row of the matrix, and in its count, rank, noise and flags.
2. I get the same bits as the sequential calculation, and the same readings are set aside, whatever the batch size, the number of stages, the flushes or the timing of the threads.
3. A refused reading, such as one with a missing field, changes nothing, and holds back no earlier result.
4. I'm never given a number for a coefficient that my data can't determine, and the numbers that I am given are the least-squares ones. The one exception is a field whose part in a dependence is under one in 10^11, which isn't flagged. A lower limit would flag unrelated fields in long runs, since rounding gets that large.
5. So long as I keep reading results and the run isn't cut short, every accepted reading, learned or not, and every request is answered once, in the order that I submitted them, even if my feed then fails. A run that's cut short fails.
6. Memory doesn't grow with the number of readings, even if I read the results slowly, and however many are kept out.
7. So long as I keep reading results, all that I submitted before a flush or a request is answered, whatever I submit or don't submit afterward.
8. A run whose feed failed never passes for a success, and leaves no thread running.
9. A reading that's judged or set aside leaves no trace. Every other answer has the bits that it would have if I had never submitted it, and its own errors are those that it would have got by being learned.
10. A judged reading is never learned. A usual one is set aside exactly when it's predicted and its scaled error is beyond the limit that I last set before it, in either direction. A limit that's refused leaves the old one standing.
11. A limit from the noise is my multiple times the noise that a snapshot of all the fields would give at that point, unless that's at most one part in 10^12 of the root mean square of the learned measurements, which counts as zero and is refused. The run goes on exactly as if I had typed in the limit that I was told, and the call gets no result of its own.
12. If a limit from the noise is refused, no answer changes.
13. A run never succeeds after losing a reading that it accepted, wherever I made the call.
14. With a limit set, a reading that's beyond it is never learned just because one of its fields is huge, up to the spread of 10^150.
15. Within README.md's limits, adding a field that follows from the others changes no prediction error beyond rounding, nor which readings are predicted.
16. A field that my learned readings show to be real by README.md's rule counts from then on, wherever it's listed and whatever the first readings looked like. Where that clashes with rule 15, the real field counts.
17. A program that follows README.md can add the package and be released, on a machine that has never seen it, with no other proof, option or grant.

## Other rules
- A subset is of fields. It's a snapshot of the fit that uses only some of them, such as temperature without traffic, over the same readings.
- A reading is predicted from earlier readings only, so a sudden change can't hide by pulling the fit toward itself.
- When fields depend on each other, every one that takes part is flagged, in whatever order they're listed. A field doesn't count as taking part if what only it can supply is under one part in 10^11 of all the terms.
- Every reading that's learned counts equally, and nothing is saved.
- A list of fields that's too short counts as a missing field, and so does a missing measurement. One that's too long is refused as `extra_field`, and infinity as `too_large`. A refused reading gets no event.
- In a snapshot, a field counts as depending on others if it's within one part in 10^9 of a combination of them, measured against the sizes of all the terms. Units make no difference, except that a field whose values together stay under 1e-100 counts as zero. Past ten million readings the limit widens in step with them, as rounding can, so it's one part in 10^7 after a billion. Close to the limit, the order of the fields can tip it.
- Of fields that only nearly depend on each other, a snapshot leaves out the one that's closest to the rest. Anything that only its tiny difference from them explains is counted as noise.
- A reading is `unpredicted` if the earlier ones leave its prediction open, or so unsure that its error would spread at least 10^150 times as wide as the noise. It still goes into the fit whatever the limit, unless it's only judged.
- What predictions take for a field's rounding is left out of snapshots and subsets too. The differences and the sizes are both measured over a sample of the learned readings, which has the first few, fewer and fewer later ones, and any whose difference is over the rule. Each sample decides afresh, so what's taken for rounding can narrow as well as widen. A field that has once counted always does.
- A term doesn't add to the sizes unless it explains 64 times as much as its combination leaves unexplained.
- A field can't make a reading unpredicted by a difference of 1e-120 or less.
- A subset's coefficients come in the order that its fields were listed. An empty subset fits nothing, so its residual is the sum of the squared measurements. Prediction errors always use all the fields.
- Typing in a limit sends nothing, so it doesn't flush the readings before it. Asking for one from the noise does flush them, even if it's refused.
- With no noise yet, that's the reason that I'm given, whatever the multiple. Otherwise only the product has to be valid, so a multiple of 1e101 is accepted if the noise is small enough.
- A limit from the noise waits for the stages, and for a batch if all are in use, but not for `collect` to read the earlier results. If the wait is cut short, it fails with `Stopped` and the old limit stands.
- A request sends its batch at once, so frequent requests make for small batches.
- `batch_size` is an upper limit. A run's first few batches hold at most 16 readings, and wide readings get shorter batches, down to 64.
- While the chain is busy, flushed readings are gathered into one batch, which leaves once enough of the earlier results have been read.
- A reading that's submitted after the last flush or request may wait for its batch to fill.
- `feed` and `collect` share a thread, so results are only read while `feed` waits as a task or goes on submitting. Once a run is canceled, a submission that would be refused may fail with `Stopped` instead, and so may setting a limit, which then changes nothing.
- If `collect` returns early, `feed` still runs to its end, and the remaining results are dropped.
- If a run is cut short while its stages are at work, that's its first failure, so `run` gives `Stopped` even if `feed` or `collect` then fails in its own way. Once `feed` has returned and the stages are done, a cut only reaches `collect`, and `run` gives what that fails with.
- A feed's failure waits for `collect` with no time limit. If `collect` waits for anything else that `feed` would have done, only a limit on the whole run ends it.
- Running a conveyor twice, or starting a thread twice or one that `run` didn't ask for, is a panic.
