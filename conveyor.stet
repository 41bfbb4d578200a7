// Updates a least-squares fit with every reading, by Givens rotations.

pub module

import ./src/reading
import ./src/sequential
import ./src/solve
import ./src/token

pub type BadSubset = token.BadSubset
pub type Fit = sequential.Fit
pub type PredictionError = reading.PredictionError
pub type Refusal = reading.Refusal
pub type Snapshot = solve.Snapshot
