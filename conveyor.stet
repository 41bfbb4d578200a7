// Updates a least-squares fit with every reading, by Givens rotations.

pub module

import ./src/reading
import ./src/sequential

pub type Fit = sequential.Fit
pub type PredictionError = reading.PredictionError
pub type Refusal = reading.Refusal
