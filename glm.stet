// Logistic, Poisson and gamma regressions, fitted by reweighted least squares.

pub module

import ./fitting/errors
import ./fitting/family
import ./fitting/input

pub type Family = family.Family
pub type Predictor = input.Predictor
pub type InputError = errors.InputError
pub type Length = errors.Length
