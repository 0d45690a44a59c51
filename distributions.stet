// Draws from common probability distributions, made from random bits that the caller supplies.

pub module

import ./families/beta
import ./families/binomial
import ./families/exponential
import ./families/gamma
import ./families/normal
import ./families/parameters
import ./families/poisson
import ./families/supports
import ./numerics/search
import ./sampling/between
import ./sampling/bits

pub type Normal = normal.Normal
pub type Exponential = exponential.Exponential
pub type Gamma = gamma.Gamma
pub type Beta = beta.Beta
pub type Poisson = poisson.Poisson
pub type Binomial = binomial.Binomial

// What the continuous distributions draw. Each of these can be used as an F64.
pub type Finite = supports.Finite
pub type Positive = supports.Positive
pub type Proportion = supports.Proportion

// Building a distribution fails with this if a parameter is NaN, infinite or out of range.
pub type InvalidParameter = parameters.InvalidParameter

// A quantile fails with this if its probability isn't strictly between 0 and 1.
pub type InvalidProbability = search.InvalidProbability

// A normal draw between limits fails with this if they are NaN, backwards or equal.
pub type InvalidLimits = between.InvalidLimits

// A Poisson draw between limits fails with this if they hold no count that can happen.
pub type InvalidCountLimits = between.InvalidCountLimits

// A draw fails with this if the caller's bits keep being rejected.
pub type TooManyRejections = bits.TooManyRejections
