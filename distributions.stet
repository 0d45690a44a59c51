// Draws from common probability distributions, made from random bits that the caller supplies.

pub module
