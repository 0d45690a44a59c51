# distributions
Draws from common probability distributions, made from random bits that you supply.
