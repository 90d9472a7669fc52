"""Prints the expected values for the data in samples.tests, worked to 50 digits with mpmath.

It uses the textbook method (Fisher scoring on the raw columns) and shares nothing with the package.
"""
from mpmath import betainc, diag, erfc, exp, findroot, gammainc, log, matrix, mp, mpf, nstr, sqrt

mp.dps = 50

SAMPLES = {
    "exams": ("logistic",
              [[.5, .75, 1, 1.25, 1.5, 1.75, 1.75, 2, 2.25, 2.5, 2.75, 3, 3.25, 3.5, 4, 4.25, 4.5, 4.75, 5, 5.5]],
              [0, 0, 0, 0, 0, 0, 1, 0, 1, 0, 1, 0, 1, 0, 1, 1, 1, 1, 1, 1], None),
    "doctors": ("poisson", [[1] * 5 + [0] * 5, [40, 50, 60, 70, 80] * 2],
                [32, 104, 206, 186, 102, 2, 12, 28, 28, 31],
                [52407, 43248, 28612, 12663, 5317, 18790, 10673, 5710, 2585, 1462]),
    "clotting": ("gamma", [[5, 10, 15, 20, 30, 40, 60, 80, 100] * 2, [0] * 9 + [1] * 9],
                 [118, 58, 42, 35, 27, 25, 21, 19, 18, 69, 35, 26, 21, 18, 16, 13, 12, 12], None),
    "faults": ("poisson", [[1, 2, 3, 4, 5, 6, 7, 8]], [0, 1, 5, 0, 1, 1, 9, 2], [2, 3, 1, 4, 2, 1, 3, 5]),
}
for name in "exams", "clotting":
    family, columns, ys, _ = SAMPLES[name]
    SAMPLES[f"{name}, uneven"] = (family, columns, ys, [1 + row % 4 for row in range(len(ys))])

# New rows to predict, each with its predictors and then its exposure.
NEW_ROWS = {
    "exams, uneven": [[1, 1], [3, 2], [6, .5]],
    "doctors": [[0, 45, 1000], [1, 62, 250], [1, 90, 10]],
    "clotting, uneven": [[8, 0, 1], [50, 1, 3], [120, 1, .5]],
}


def deviance(family, y, mean):
    if family == "logistic":
        return -2 * log(mean if y else 1 - mean)
    if family == "poisson":
        return 2 * ((y * log(y / mean) if y else 0) - (y - mean))
    return 2 * ((y - mean) / mean - log(y / mean))


def fit(family, columns, ys, exposures, level="0.95", new_rows=()):
    n = len(ys)
    x = matrix([[1] + [column[i] for column in columns] for i in range(n)])
    offsets = matrix([log(e) for e in exposures or [1] * n])
    linear = matrix([0 if family == "logistic" else log(y + mpf("0.1")) for y in ys])
    for _ in range(200):
        means = [1 / (1 + exp(-v)) if family == "logistic" else exp(v) for v in linear]
        slopes = [m * (1 - m) if family == "logistic" else m for m in means]
        variances = [m * m for m in means] if family == "gamma" else slopes
        weighted = x.T * diag([s * s / v for s, v in zip(slopes, variances)])
        working = linear - offsets + matrix([(y - m) / s for y, m, s in zip(ys, means, slopes)])
        covariance = (weighted * x) ** -1
        coefficients = covariance * weighted * working
        previous, linear = linear, x * coefficients + offsets
    assert max(abs(v) for v in linear - previous) < 1e-30, "the reference itself didn't converge"
    dispersion = sum((y - m) ** 2 / v for y, m, v in zip(ys, means, variances)) / (n - x.cols)
    scale = dispersion if family == "gamma" else 1
    errors = [sqrt(scale * covariance[j, j]) for j in range(x.cols)]

    def tail(z):
        degrees = mpf(n - x.cols)
        if family == "gamma":
            return betainc(degrees / 2, 0.5, 0, degrees / (degrees + z * z), regularized=True)
        return erfc(abs(z) / sqrt(2))

    critical = findroot(lambda z: tail(z) - (1 - mpf(level)), 2)

    def warning():
        """The dispersion and Farrington's p-value, where a row counts as at most its expected events."""
        shares = [min(m, 1) for m in means]
        free = [1 - m * (x[i, :] * covariance * x[i, :].T)[0] for i, m in enumerate(means)]
        terms = [(y - m) ** 2 / m - (y - m) / m for y, m in zip(ys, means)]
        excess = sum(sqrt(s) * (term - f) for s, term, f in zip(shares, terms, free))
        variance = 2 * sum(s * f for s, f in zip(shares, free))
        third_cumulant = 8 * sum(sqrt(s) ** 3 * f for s, f in zip(shares, free))
        degrees = 8 * variance ** 3 / third_cumulant ** 2
        statistic = degrees + excess * sqrt(2 * degrees / variance)
        pearson = sum(s * (y - m) ** 2 / m for s, y, m in zip(shares, ys, means))
        return [2 * pearson / variance, gammainc(degrees / 2, statistic / 2, regularized=True)]

    def predict(*values, exposure):
        row = matrix([1, *values])
        center = (row.T * coefficients)[0] + log(exposure)
        margin = critical * sqrt(scale * (row.T * covariance * row)[0])
        ends = center, center - margin, center + margin
        return [1 / (1 + exp(-v)) if family == "logistic" else exp(v) for v in ends]

    return {
        "coefficients": list(coefficients),
        "deviance": [sum(deviance(family, y, m) for y, m in zip(ys, means))],
        "dispersion": [dispersion],
        **({"warning": warning()} if family == "poisson" else {}),
        "standard errors": errors,
        "p-values": [tail(b / e) for b, e in zip(coefficients, errors)],
        "low ratios": [exp(b - critical * e) for b, e in zip(coefficients, errors)],
        "high ratios": [exp(b + critical * e) for b, e in zip(coefficients, errors)],
        **{f"prediction for {row}": predict(*row[:-1], exposure=row[-1]) for row in new_rows},
    }


def deviance_test(family, columns, kept, ys, exposures):
    full = fit(family, columns, ys, exposures)
    drop = fit(family, kept, ys, exposures)["deviance"][0] - full["deviance"][0]
    degrees, residual = mpf(len(columns) - len(kept)), mpf(len(ys) - len(columns) - 1)
    if family != "gamma":
        return [drop, gammainc(degrees / 2, drop / 2, regularized=True)]
    share = residual / (residual + drop / full["dispersion"][0])
    return [drop, betainc(residual / 2, degrees / 2, 0, share, regularized=True)]


def show(name, values):
    print(f"  {name}: {', '.join(nstr(value, 12) for value in values)}")


for name, (family, columns, ys, exposures) in SAMPLES.items():
    print(name)
    for key, values in fit(family, columns, ys, exposures).items():
        show(key, values)
    show("null deviance", fit(family, [], ys, exposures)["deviance"])
    show("against null", deviance_test(family, columns, [], ys, exposures))
    show("without the first", deviance_test(family, columns, columns[1:], ys, exposures))
    if name in NEW_ROWS:
        for key, values in fit(family, columns, ys, exposures, "0.8", NEW_ROWS[name]).items():
            if "ratios" in key or "prediction" in key:
                show(f"{key}, at 80%", values)
