// Draws from common probability distributions, made from random bits that the caller supplies.

pub module

import ./sampling/bits

// A draw fails with this if the caller's bits keep being rejected.
pub type TooManyRejections = bits.TooManyRejections
