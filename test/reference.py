#!/usr/bin/env python3
"""Compares $PROGRAM's reports with a slow model that refits for each parcel in exact fractions."""
import math
import os
import random
import subprocess
from fractions import Fraction

FEATURES = ["living_area", "lot_size", "age", "rooms"]


def dot(a, b):
    return sum(x * y for x, y in zip(a, b))


def inverse(matrix):
    size = len(matrix)
    rows = [row + [Fraction(i == j) for j in range(size)] for i, row in enumerate(matrix)]
    for i in range(size):
        rows[i] = [x / rows[i][i] for x in rows[i]]
        for j in range(size):
            if j != i:
                rows[j] = [x - rows[j][i] * y for x, y in zip(rows[j], rows[i])]
    return [row[size:] for row in rows]


def design_row(parcel):
    return [Fraction(1)] + [Fraction(parcel[name]) for name in FEATURES]


def fit(parcels, penalty):
    """Returns the coefficients, a function that gives a row's leverage, and the error variance."""
    rows = [design_row(parcel) for parcel in parcels]
    prices = [parcel["sale_price"] for parcel in parcels]
    columns, count = list(zip(*rows)), len(rows)
    normal = [[dot(a, b) for b in columns] for a in columns]
    for i, column in enumerate(columns):
        normal[i][i] += penalty * (dot(column, column) / count - (sum(column) / count) ** 2)
    solver = inverse(normal)
    coefficients = [dot(row, [dot(column, prices) for column in columns]) for row in solver]

    def leverage(row):
        return dot(row, [dot(line, row) for line in solver])

    squares = sum((price - dot(row, coefficients)) ** 2 for row, price in zip(rows, prices))
    return coefficients, leverage, squares / (count - sum(map(leverage, rows)))


def random_parcel(rng, line):
    parcel = {"line": line, "year": rng.randint(2020, 2026), "living_area": rng.randint(700, 3500),
              "lot_size": rng.randint(0, 20000), "age": rng.randint(0, 90), "rooms": rng.randint(2, 11)}
    price = 150_000 + dot([120, 3, -700, 5000], [parcel[name] for name in FEATURES])
    parcel["sale_price"] = price * rng.choice([1] * 9 + [2]) + rng.randint(-30_000, 30_000)
    if rng.random() < 0.1:
        parcel[rng.choice(FEATURES + ["sale_price"])] = rng.choice(["", "?", "-4"])
    return parcel


def run(parcels, options):
    """Returns the report's tables by title, with each row split into words."""
    names = ["year"] + FEATURES + ["sale_price"]
    lines = [names] + [[str(parcel[name]) for name in names] for parcel in parcels]
    report = subprocess.run([os.environ["PROGRAM"], "-"] + options, check=True, text=True,
                            input="\n".join(map(",".join, lines)), stdout=subprocess.PIPE).stdout
    sections = [section.splitlines() for section in report.split("\n\n")]
    return {lines[0].split()[0]: [line.split() for line in lines[1:]] for lines in sections}


def check(seed, penalty):
    rng = random.Random(seed)
    parcels = [random_parcel(rng, line) for line in range(2, rng.randint(22, 36))]
    tables = run(parcels, ["-p", penalty, "-t", "1.5", "-w", "year >= 2021"])
    faults = {p["line"]: [name for name in p if isinstance(p[name], str)] for p in parcels}
    fitted = [p for p in parcels if p["year"] >= 2021 and not faults[p["line"]]]

    excluded = [p for p in parcels if p not in fitted]
    for parcel, row in zip(excluded, tables["Excluded"][1:], strict=True):
        named = faults[parcel["line"]] + ["year"] * (parcel["year"] < 2021)
        assert int(row[0]) == parcel["line"] and [w for w in row if w in parcel] == named, row

    coefficients, _, _ = fit(fitted, Fraction(penalty))
    for name, exact, row in zip(["intercept"] + FEATURES, coefficients, tables["Coefficients"], strict=True):
        assert row[0] == name and math.isclose(float(row[1]), exact, rel_tol=1e-7), row

    flagged = []
    for parcel, row in zip(fitted, tables["Fitted"][1:], strict=True):
        others = [other for other in fitted if other is not parcel]
        coefficients, leverage, variance = fit(others, Fraction(penalty))
        prediction = dot(design_row(parcel), coefficients)
        residual = parcel["sale_price"] - prediction
        score = residual / math.sqrt(variance * (1 + leverage(design_row(parcel))))
        assert int(row[0]) == parcel["line"], row
        for shown, exact in zip(row[2:], [parcel["sale_price"], prediction, residual, score], strict=True):
            assert abs(float(shown) - exact) < 0.00501, (row, float(exact))
        if abs(score) >= 1.5:
            flagged.append((-abs(score), row))
    assert tables["Flagged"][1:] == [row for _, row in sorted(flagged)]


for seed, penalty in enumerate(["0", "0.001", "1", "25"] * 3):
    print("seed", seed, "penalty", penalty)
    check(seed, penalty)
