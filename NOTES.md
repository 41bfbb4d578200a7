# Notes

## Open questions about the spec
None.

## Rules that must always hold
1. A snapshot or a subset has every reading that was learned before it and no others, in every row of the matrix, and in its count, rank, noise and flags.
2. I get the same bits as the sequential calculation, and the same readings are set aside, whatever the batch size, the number of stages, the flushes or the timing of the threads.
3. A reading that's refused, judged or set aside leaves no trace. Every other answer has the bits that it would have if I had never submitted it. One that's judged or set aside gets the errors that it would have got by being learned.
4. I'm never given a number for a coefficient that my data can't determine, in whatever order the fields are listed, and the numbers that I am given are the least-squares ones. The one exception is a field in a dependence where what only it can supply is under one part in 10^11 of all the terms. A finer tolerance would flag unrelated fields in long runs, since rounding gets that large.
5. So long as I keep reading results, every accepted reading and every request is answered once, in the order that I submitted them, even if my feed then fails. A run that loses one never succeeds, wherever I made the call, and nor does a run that's cut short.
6. So long as I keep reading results, all that I submitted before a flush or a request is answered, whatever I submit, have refused or don't submit afterward.
7. A run whose feed failed never passes for a success, and leaves no thread running.
8. Memory doesn't grow with the number of readings, even if I read the results slowly, and however many are kept out.
9. A judged reading is never learned. A usual one is set aside exactly when it's predicted and its scaled error is beyond the limit that I last set before it, in either direction. A huge field doesn't get it past the limit, up to the spread of 10^150.
10. A limit from the noise is my multiple times the noise that a snapshot of all the fields would give at that point, unless that's at most one part in 10^12 of the root mean square of the learned measurements, which counts as zero. The run goes on exactly as if I had typed in the limit that I was told, and the call gets no result of its own. If a limit of either kind is refused, the old one stands and no answer changes.
11. A field that my learned readings show to be real by README.md's rule counts from then on, wherever it's listed and whatever the first readings looked like. Apart from that and README.md's shortcomings, adding a field that follows from the others changes no prediction error beyond rounding, nor which readings are predicted.
12. A program that follows README.md can add the package and be released, on a machine that has never seen it, with no other proof, option or grant.

## Other rules
- A list of fields that's too short counts as a missing field, and so does a missing measurement. One that's too long is refused as `extra_field`, and infinity as `too_large`.
- In a snapshot, a field counts as depending on others if it's within one part in 10^9 of a combination of them, measured against the sizes of all the terms. Units make no difference, except that a field whose values together stay under 1e-100 counts as zero. Past ten million readings the tolerance widens in step with them, as rounding can, so it's one part in 10^7 after a billion. Close to the tolerance, the order of the fields can tip it.
- Of fields that only nearly depend on each other, a snapshot leaves out the one that's closest to the rest. Anything that only its tiny difference from them explains is counted as noise.
- What predictions take for a field's rounding is left out of snapshots and subsets too. The differences and the sizes are both measured over a sample of the learned readings, which has the first few, fewer and fewer later ones, and any whose difference is over the rule. Each sample decides afresh, so what's taken for rounding can narrow as well as widen. A term doesn't add to the sizes unless it explains 64 times as much as its combination leaves unexplained, and a difference of 1e-120 or less is always rounding.
- A subset's coefficients come in the order that its fields were listed. An empty subset fits nothing, so its residual is the sum of the squared measurements.
- Typing in a limit sends nothing, so it doesn't flush the readings before it. Asking for one from the noise flushes them even if it's refused. That waits for a batch if all are in use, but not for `collect` to read the earlier results, and fails with `Stopped` if the wait is cut short.
- With no noise yet, that's the reason that I'm given, whatever the multiple. Otherwise only the product has to be valid, so a multiple of 1e101 is accepted if the noise is small enough.
- A run's first few batches hold at most 16 readings, and wide readings get shorter batches, down to 64. A request sends its batch at once, so frequent requests make for small batches.
- While the chain is busy, flushed readings are gathered into one batch, which leaves once enough of the earlier results have been read. A reading that's submitted after the last flush or request may wait for its batch to fill.
- Once a run is canceled, a submission that would be refused may fail with `Stopped` instead, and so may setting a limit, which then changes nothing.
- If `collect` returns early, `feed` still runs to its end, and the remaining results are dropped.
- If a run is cut short while its stages are at work, that's its first failure, so `run` gives `Stopped` even if `feed` or `collect` then fails in its own way. Once `feed` has returned and the stages are done, a cut only reaches `collect`, and `run` gives what that fails with.
- A feed's failure waits for `collect` however long that takes. If `collect` waits for anything else that `feed` would have done, only a deadline on the whole run ends it.
