"""Prints reference values for accuracy.tests, using mpmath.

    python3 make_cases.py [CASES_PER_FAMILY [SEED]] > cases.txt

Each line has a family, two parameters, a point, and the density or mass, the cumulative probability
and the upper tail there. They come from the textbook formulas at 70 digits, and share no method with
the package: tails are plain power series, or adaptive integrals where those would be too slow.
"""
import math
import random
import sys

from mpmath import exp, log, log1p, loggamma, mp, mpf, ncdf, npdf, expm1, quad, sqrt

mp.dps = 70


def series(ratio):
    """Adds up terms that start at 1, where ratio(n) leads from term n to the next."""
    total, term, n = mpf(0), mpf(1), 0
    while term > total * mpf(10) ** (5 - mp.dps):
        total += term
        term *= ratio(n)
        n += 1
    return total


def tail(ln_density, x, step, room):
    """Integrates from x in the direction of step, for no further than room."""
    marks = sorted({min(mpf(n), room / abs(step)) for n in (0, 1, 3, 9, 27, 120)})
    at_x = ln_density(x)
    return abs(step) * exp(at_x) * quad(lambda n: exp(ln_density(x + n * step) - at_x), marks)


def gamma_tails(a, z):
    constant = loggamma(a)
    ln_density = lambda t: (a - 1) * log(t) - t - constant
    if z < a + 5 and z < 2000:
        # The extra digits survive the subtraction from 1.
        with mp.workdps(400):
            below = exp(a * log(z) - z - loggamma(a + 1)) * series(lambda n: z / (a + n + 1))
            return below, 1 - below
    step = 1 / (abs((a - 1) / z - 1) + sqrt(a) / z)
    if z < a:
        below = tail(ln_density, z, -step, z * 0.999)
        return below, 1 - below
    above = tail(ln_density, z, step, mpf("inf"))
    return 1 - above, above


def ln_beta_density(a, b):
    constant = loggamma(a) + loggamma(b) - loggamma(a + b)
    return lambda t: (a - 1) * log(t) + (b - 1) * log1p(-t) - constant


def beta_tails(a, b, x):
    if x > 0.5:
        return beta_tails(b, a, 1 - x)[::-1]
    ln_density, y = ln_beta_density(a, b), 1 - x
    if (a + b) * x < 3000:
        # The extra digits survive the subtraction from 1.
        with mp.workdps(400):
            total, term, n = mpf(0), mpf(1), 0
            while term > total * mpf(10) ** -390:
                total += term
                term *= (a + b + n) * x / (a + n + 1)
                n += 1
            below = exp(ln_beta_density(a, b)(x)) * x * (1 - x) / a * total
            return below, 1 - below
    slope = (a - 1) / x - (b - 1) / y
    step = 1 / (abs(slope) + sqrt(a / x**2 + b / y**2))
    if slope > 0:
        below = tail(ln_density, x, -step, x * 0.999)
        return below, 1 - below
    above = tail(ln_density, x, step, y * 0.999)
    return 1 - above, above


def exact(family, p, q, x):
    if family == "normal":
        return npdf(x, p, q), ncdf(x, p, q), ncdf(-x, -p, q)
    if family == "exponential":
        return p * exp(-p * x), -expm1(-p * x), exp(-p * x)
    if family == "gamma":
        return exp(p * log(x / q) - x / q - loggamma(p)) / x, *gamma_tails(p, x / q)
    if family == "beta":
        return exp(ln_beta_density(p, q)(x)), *beta_tails(p, q, x)
    if family == "poisson":
        return exp(x * log(p) - p - loggamma(x + 1)), *gamma_tails(x + 1, p)[::-1]
    mass = exp(ln_beta_density(x + 1, p - x + 1)(q)) / (p + 1)
    return mass, *((1, 0) if x == p else beta_tails(x + 1, p - x, q)[::-1])


def power(low, high):
    """A number with a uniform exponent."""
    return 10 ** random.uniform(low, high)


def shape():
    return power(*random.choice([(-300, -3), (-3, 0), (0, 2), (0, 2), (2, 4), (4, 15), (14, 15)]))


def scale():
    return random.choice([1.0, power(-3, 3), power(-290, 290)])


def near(mean, deviation):
    return mean + deviation * random.uniform(-1, 1) * random.choice([0.1, 2, 8, 37])


def pick(family):
    """Returns two parameters and a point, or None if the point is outside the support."""
    p, q = shape(), 0
    if family == "normal":
        p, q = random.choice([0, 1, -1]) * scale(), scale()
        return p, q, near(p, q)
    if family == "exponential":
        p = scale()
        x = random.choice([power(-30, 0), power(0, 3.1)]) / p
    elif family == "gamma":
        q = scale()
        x = random.choice([near(p, p**0.5 + 1) * q, near(p, p**0.5) * q, power(-323, 0) if p < 3 else 0])
    elif family == "beta":
        q = shape()
        deviation = ((p + 1) * (q + 1) / (p + q + 2) ** 3) ** 0.5
        ends = random.choice([power(-323, 0), 1 - power(-16, 0)]) if min(p, q) < 3 else 0
        x = random.choice([near(p / (p + q), deviation)] * 2 + [ends])
        return (p, q, x) if 0 < x < 1 else None
    elif family == "poisson":
        x = round(near(p, p**0.5 + 1))
        return (p, q, x) if x >= 0 else None
    else:
        p, q = math.ceil(p), random.choice([random.random(), power(-16, 0), 1 - power(-15, 0)])
        x = round(near(p * q, (p * q * (1 - q)) ** 0.5 + 1))
        return (p, q, x) if 0 <= x <= p else None
    return (p, q, x) if x > 0 else None


def corners():
    """Yields cases at the ends of the ranges, which random ones never reach."""
    shapes = [1e-300, 0.01, 1.0, 500.0, 1e15]
    scales = [1e-290, 1e290]
    for q in scales:
        for z in (-37, 0, 3):
            yield from (("normal", p, q, p + z * q) for p in (-1e290, 0.0))
        yield from (("exponential", q, 0, x) for x in (5e-324, 1 / q, 725 / q, 1000 / q))
        for p in shapes:
            yield from (("gamma", p, q, x) for x in (5e-324, p * q, (p + 3 * p**0.5 + 1) * q) if x > 0)
    for p in shapes:
        for q in shapes:
            yield from (("beta", p, q, x) for x in (5e-324, p / (p + q), 1 - 2**-53) if 0 < x < 1)
    for p in [5e-324] + shapes:
        yield from (("poisson", p, 0, x) for x in (0, 1, round(p) + 2))
    for p in (1, 1000, 10**15):
        for q in (5e-324, 1e-15, 0.5, 1 - 2**-53):
            yield from (("binomial", p, q, x) for x in (0, 1, round(p * q), p - 1, p))
    # With a small shape, one tail is tiny on both sides of the point where the method changes.
    for p in (1e-280, 1e-20, 1e-5, 0.099, 0.1):
        yield from (("gamma", p, 1.0, x) for x in (1e-200, 0.5, 0.999, 1.11, 20.0))
        for q in (1e-250, 0.05, 3.0, 1e12):
            for x in (0.9 / (q + 2), 1.2 / (q + 2)):
                yield from (("beta", p, q, x), ("beta", q, p, 1 - x))


def print_case(family, *case):
    """Returns false, and prints nothing, if the density is too large for a float."""
    values = [float(value) for value in exact(family, *map(mpf, case))]
    if math.isfinite(values[0]):
        print(family, *case, *values)
    return math.isfinite(values[0])


count = int(sys.argv[1]) if len(sys.argv) > 1 else 50
random.seed(int(sys.argv[2]) if len(sys.argv) > 2 else 1)
for family in ["normal", "exponential", "gamma", "beta", "poisson", "binomial"]:
    made = 0
    while made < count:
        case = pick(family)
        if case is not None and print_case(family, *case):
            made += 1
for case in dict.fromkeys(corners()):
    print_case(*case)
