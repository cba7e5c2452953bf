#!/usr/bin/env python3
"""Compares $PROGRAM's reports with a slow model that refits for each parcel in exact fractions."""
import collections
import itertools
import math
import os
import random
import re
import statistics
import subprocess
from fractions import Fraction

FEATURES = ["living_area", "lot_size", "age", "rooms"]
THRESHOLD = 1.5


class Refused(Exception):
    """Holds the start of the reason that the program has to give."""


def dot(a, b):
    return sum(x * y for x, y in zip(a, b))


def inverse(matrix, names):
    size = len(matrix)
    rows = [row + [Fraction(i == j) for j in range(size)] for i, row in enumerate(matrix)]
    for i in range(size):
        if rows[i][i] == 0:
            raise Refused(f"{names[i]} is constant or follows from the other features")
        rows[i] = [x / rows[i][i] for x in rows[i]]
        for j in range(size):
            if j != i:
                rows[j] = [x - rows[j][i] * y for x, y in zip(rows[j], rows[i])]
    return [row[size:] for row in rows]


def fit(parcels, penalty):
    """Returns the coefficients by name, and a function that gives a new parcel's prediction and
    its standard error, which is None if there's less than one degree of freedom."""
    # With a penalty, a feature that never varies counts for nothing.
    names = ["intercept"] + [name for name in FEATURES if penalty == 0 or len({p[name] for p in parcels}) > 1]

    def design_row(parcel):
        return [Fraction(1)] + [Fraction(parcel[name]) for name in names[1:]]

    rows = [design_row(parcel) for parcel in parcels]
    prices = [parcel["sale_price"] for parcel in parcels]
    columns, count = list(zip(*rows)), len(rows)
    normal = [[dot(a, b) for b in columns] for a in columns]
    for i, column in enumerate(columns):
        normal[i][i] += penalty * (dot(column, column) / count - (sum(column) / count) ** 2)
    solver = inverse(normal, names)
    coefficients = [dot(row, [dot(column, prices) for column in columns]) for row in solver]

    def leverage(row):
        return dot(row, [dot(line, row) for line in solver])

    squares = sum((price - dot(row, coefficients)) ** 2 for row, price in zip(rows, prices))
    freedom = count - sum(map(leverage, rows))

    def estimate(parcel):
        row = design_row(parcel)
        if freedom < 1:
            return dot(row, coefficients), None
        variance = max(squares / freedom, Fraction(sum(prices), count * 10**6) ** 2)
        return dot(row, coefficients), math.sqrt(variance * (1 + leverage(row)))

    return dict(zip(names, coefficients)), estimate


def rate(parcel):
    return Fraction(parcel["sale_price"], parcel["living_area"])


def tame(parcels, trim):
    """Returns the sales that the screen keeps, if these are a model's."""
    if not trim or not parcels:
        return parcels
    median, factor = statistics.median(map(rate, parcels)), Fraction(trim)
    return [p for p in parcels if not (rate(p) > factor * median or rate(p) < median / factor)]


def appraise(parcels, penalty, trim=None):
    """Returns the coefficients, and each parcel's estimate from the others."""
    needed = 6 if penalty == 0 else 2
    kept = tame(parcels, trim)
    if len(kept) < needed:
        wild = len(parcels) - len(kept)
        note = f", not counting {wild} wild sale{'s' * (wild > 1)}" * (wild > 0)
        raise Refused(f"this penalty needs at least {needed} parcels, but has {len(kept)}{note}\n")
    coefficients, _ = fit(kept, penalty)
    estimates = []
    for parcel in parcels:
        try:
            others = tame([other for other in parcels if other is not parcel], trim)
            if len(others) < needed - 1:
                raise Refused("too many of the others are wild\n")
            _, estimate = fit(others, penalty)
        except Refused as refusal:
            raise Refused(f"without the parcel on line {parcel['line']}, {refusal}") from None
        estimates.append(estimate(parcel))
    return coefficients, estimates


def screen(parcels):
    """Returns the parcels to fit, and each of the others with the columns that exclude it."""
    fitted, excluded = [], []
    for parcel in parcels:
        named = [name for name in FEATURES + ["sale_price"] if isinstance(parcel[name], str)]
        named += ["year"] * (parcel["year"] < 2021)
        if not named and parcel.get("parcel_id") and any(p["parcel_id"] == parcel["parcel_id"] for p in fitted):
            named = ["parcel_id"]
        if named:
            excluded.append((parcel, named))
        else:
            fitted.append(parcel)
    return fitted, excluded


# Each shape changes a well-spread parcel, so that a set of them is hard to fit in some way.
SHAPES = {
    "well spread": lambda parcel: {},
    "constant age": lambda parcel: {"age": 30},
    "no lots": lambda parcel: {"lot_size": 0},
    "one has a lot": lambda parcel: {"lot_size": 5000 * (parcel["line"] == 4)},
    "area follows rooms": lambda parcel: {"living_area": 100 + 300 * parcel["rooms"]},
    "one floor plan": lambda parcel: {"living_area": 1200, "lot_size": 0, "age": 7, "rooms": 4},
}


def random_parcel(rng, line, shape="well spread"):
    parcel = {"line": line, "year": rng.randint(2020, 2026), "living_area": rng.randint(700, 3500),
              "lot_size": rng.randint(0, 20000), "age": rng.randint(0, 90), "rooms": rng.randint(2, 11)}
    parcel |= SHAPES[shape](parcel)
    price = 150_000 + dot([120, 3, -700, 5000], [parcel[name] for name in FEATURES])
    parcel["sale_price"] = price * rng.choice([1] * 9 + [2]) + rng.randint(-30_000, 30_000)
    if rng.random() < 0.1:
        parcel[rng.choice(FEATURES + ["sale_price"])] = rng.choice(["", "?", "-4"])
    return parcel


def random_set(rng, shape, fitted_count):
    """Returns parcels with ids, some blank and some repeated, of which this many are to be fitted."""
    parcels = []
    while not parcels or len(screen(parcels)[0]) != fitted_count:
        if len(screen(parcels)[0]) > fitted_count:
            parcels.clear()
        line = len(parcels) + 2
        parcel_id = rng.choice([f"P{line}"] * 3 + [f"P{rng.randint(2, line)}"] * 2 + [""])
        parcels.append(random_parcel(rng, line, shape) | {"parcel_id": parcel_id})
    return parcels


def run(rng, parcels, options):
    names = [name for name in parcels[0] if name != "line"]
    rng.shuffle(names)
    lines = [names] + [[str(parcel[name]) for name in names] for parcel in parcels]
    return subprocess.run([os.environ["PROGRAM"], "-"] + options, text=True, capture_output=True,
                          input="\n".join(map(",".join, lines)))


def tables_of(report):
    """Returns the report's tables by title, with each row split into words."""
    sections = [section.splitlines() for section in report.split("\n\n")]
    return {lines[0].split()[0]: [line.split() for line in lines[1:]] for lines in sections}


def label(parcel):
    return [str(parcel["line"]), parcel.get("parcel_id") or "-"]


def check(rng, parcels, penalty):
    """Returns the kinds of case that this set met."""
    result = run(rng, parcels, ["-p", penalty, "-t", str(THRESHOLD), "-w", "year >= 2021"])
    fitted, excluded = screen(parcels)
    try:
        coefficients, estimates = appraise(fitted, Fraction(penalty))
    except Refused as refusal:
        assert (result.returncode, result.stdout) == (1, ""), result
        assert result.stderr.startswith(f"hedonic: not fitted: {refusal}"), (result, refusal)
        return [f"refused: {str(refusal).split()[0]}"]

    assert (result.returncode, result.stderr) == (0, ""), result
    assert result.stdout.startswith(f"Penalty: {penalty}\nThreshold: {THRESHOLD}\n"), result
    tables = tables_of(result.stdout)
    for (parcel, named), row in zip(excluded, tables["Excluded"][1:], strict=True):
        assert row[:2] == label(parcel) and [w for w in row if w in parcel and w != "line"] == named, row

    for name, row in zip(["intercept"] + FEATURES, tables["Coefficients"], strict=True):
        assert row[0] == name and math.isclose(float(row[1]), coefficients.get(name, 0), rel_tol=1e-7), row

    flagged, unscored = [], 0
    for parcel, (prediction, standard_error), row in zip(fitted, estimates, tables["Fitted"][1:], strict=True):
        residual = parcel["sale_price"] - prediction
        assert row[:2] == label(parcel), row
        for shown, exact in zip(row[2:-1], [parcel["sale_price"], prediction, residual], strict=True):
            assert abs(float(shown) - exact) < 0.00501, (row, float(exact))
        if standard_error is None:
            assert row[-1] == "-", row
            unscored += 1
            continue
        score = residual / standard_error
        assert row[-1] != "-" and abs(float(row[-1]) - score) < 0.00501, (row, score)
        if abs(score) >= THRESHOLD:
            flagged.append((-abs(score), row))
    assert tables["Flagged"][1:] == [row for _, row in sorted(flagged)]
    assert (f"\nWarning: {unscored} of the fitted parcels" in result.stdout) == (unscored > 0), result
    without_id = sum(not parcel.get("parcel_id") for parcel in fitted)
    warning = (f"Warning: no parcel_id for {without_id} of the fitted parcels, "
               "so one that's on two rows may be predicted from its own price")
    assert (f" excluded\n{warning}\n" in result.stdout) == (without_id > 0), result
    assert result.stdout.count("no parcel_id") == (without_id > 0), result

    kinds = {"repeated id": any(named == ["parcel_id"] for _, named in excluded),
             "constant feature": len(coefficients) < 5, "unscored": unscored > 0,
             "flagged among six or fewer": len(fitted) <= 6 and len(flagged) > 0}
    return [kind for kind, is_met in kinds.items() if is_met]


def random_roll(rng):
    """Returns parcels in towns of several shapes and sizes, sold or not, with some ids repeated."""
    shapes = {town: rng.choice(["well spread"] * 6 + list(SHAPES)) for town in ["Elm", "elm", "Oak", "Ash", ""]}
    parcels = []
    for line in range(2, rng.choice([7, 30, 60])):
        town = rng.choices(list(shapes), [8, 5, 3, 1, 1])[0]
        parcel = random_parcel(rng, line, shapes[town]) | {"town": town}
        parcel["value"] = rng.choice([rng.randint(200_000, 700_000)] * 12 + ["", "0", "-4", "exempt"])
        parcel["deed"] = rng.choice([1] * 12 + [2, 2, "", "?"])
        if rng.random() < 0.25:
            parcel["sale_price"] = rng.choice(["", "0"])
        if parcels and rng.random() < 0.1:  # An unsold twin, which ties if the other is unsold too.
            parcel = rng.choice(parcels) | {"line": line, "sale_price": ""}
        parcel["parcel_id"] = rng.choice([f"P{line}"] * 6 + [f"P{rng.randint(2, line + 5)}"] * 2 + [""])
        parcels.append(parcel)
    return parcels


def with_wild_sales(rng, parcels, trim):
    """Gives some sales wild prices, and in some rolls puts most at one rate or on its bounds."""
    factor = Fraction(trim)
    rates = rng.choice([[], [], [300] * 4 + [300 * factor, 300 / factor]])
    for parcel in parcels:
        if not isinstance(parcel["sale_price"], str) and not isinstance(parcel["living_area"], str):
            if rng.random() < 0.12:
                parcel["sale_price"] = rng.choice([1, 10 * parcel["sale_price"]])
            elif rates:
                parcel["living_area"] *= factor.numerator * factor.denominator
                parcel["sale_price"] = int(parcel["living_area"] * rng.choice(rates))
    return parcels


def screen_roll(parcels, by, assessed, sales):
    """Returns the sales to fit, the unsold parcels, and each other line's reasons."""
    faults = {"": "is missing", "?": "isn't a number", "-4": "is negative", "0": "is zero"}
    sold, unsold, excluded = [], [], {}
    for parcel in parcels:
        reasons = [f"{name} {faults[parcel[name]]}" for name in FEATURES + ["sale_price"] if parcel[name] in faults]
        reasons += ["town is missing"] * (by and not parcel["town"])
        reasons += ["outside the condition on year"] * (parcel["year"] < 2021)
        if assessed and reasons in (["sale_price is missing"], ["sale_price is zero"]):
            unsold.append(parcel)
        elif reasons:
            excluded[parcel["line"]] = reasons
        elif sales and parcel["deed"] == "?":
            excluded[parcel["line"]] = ["deed isn't a number", "can't test the condition on deed"]
        else:
            (unsold if sales and parcel["deed"] != 1 else sold).append(parcel)

    for parcel in sold + unsold:
        first = next(other for other in sold + unsold if other["parcel_id"] == parcel["parcel_id"])
        if parcel["parcel_id"] and first is not parcel:
            fault = (f"is taken from line {first['line']}" if by or assessed
                     else "is already in the fit, from an earlier line")
            excluded[parcel["line"]] = [f"parcel_id {fault}"]
    return *([p for p in rows if p["line"] not in excluded] for rows in (sold, unsold)), excluded


def check_cells(row, expected):
    """A text has to be shown as it is, and a number to two places."""
    for shown, exact in zip(row, expected, strict=True):
        assert shown == exact if isinstance(exact, str) else abs(float(shown) - exact) < 0.00501, (row, expected)


def check_roll(rng, parcels, penalty, by, assessed, sales, trim=None):
    """Returns the kinds of case that this roll met."""
    options = ["-b", "town"] * by + ["-a", "value"] * assessed + ["-s", "deed = 1"] * sales
    options += ["--trim", trim] * bool(trim)
    result = run(rng, parcels, ["-p", penalty, "-t", str(THRESHOLD), "-w", "year >= 2021"] + options)
    sold, unsold, excluded = screen_roll(parcels, by, assessed, sales)
    models, estimates, refusal = [], {}, "no group can be fitted\n"
    medians, met = {}, set()
    for town in dict.fromkeys(p["town"] for p in sold + unsold) if by else [None]:
        its_sold, its_unsold = ([p for p in rows if not by or p["town"] == town] for rows in (sold, unsold))
        try:
            coefficients, found = appraise(its_sold, Fraction(penalty), trim)
        except Refused as reason:
            met |= {kind for kind in ["not counting", "others are wild"] if kind in str(reason)}
            if by:
                is_few = "needs at least" in str(reason) or "wild" in str(reason)
                fault = "too few sales" if is_few else "sales that don't determine a model"
                excluded |= {p["line"]: [f"town has {fault}"] for p in its_sold + its_unsold}
            else:
                refusal = reason
            continue
        models.append((town, len(its_sold), [coefficients.get(name, 0) for name in ["intercept"] + FEATURES]))
        kept = tame(its_sold, trim)
        found += map(fit(kept, Fraction(penalty))[1], its_unsold)
        median = statistics.median(map(rate, its_sold))
        medians |= {p["line"]: median for p in its_sold if p not in kept}
        if any(tame([o for o in its_sold if o is not p], trim) != [o for o in kept if o is not p] for p in its_sold):
            met.add("screens differ")
        if trim and any(Fraction(trim) in (rate(p) / median, median / rate(p)) for p in its_sold):
            met.add("on a bound")
        estimates |= {p["line"]: estimate for p, estimate in zip(its_sold + its_unsold, found, strict=True)}

    if not models:
        assert (result.returncode, result.stdout) == (1, ""), result
        assert result.stderr.startswith(f"hedonic: not fitted: {refusal}"), (result, refusal)
        counts = collections.Counter(re.sub(r"line \d+", "another line", r).replace("fit", "fit, from an earlier line")
                                     for rs in excluded.values() for r in rs)
        assert sorted(result.stderr.splitlines()[1:]) == sorted(f"hedonic: {n} excluded: {r}" for r, n in counts.items())
        return ["no group" if by else "refused", *met]

    assert (result.returncode, result.stderr) == (0, ""), result
    tables = tables_of(result.stdout)
    assert list(tables)[1:] == (["Coefficients", "Flagged"] + ["Wild"] * bool(trim) + ["Fitted"]
                                + ["Unsold"] * assessed + ["Excluded"])
    for parcel, row in zip([p for p in sold if p["line"] in medians], tables.get("Wild", [])[1:], strict=True):
        check_cells(row, label(parcel) + [parcel["town"]] * by
                    + [parcel["sale_price"], rate(parcel), medians[parcel["line"]]])
    assert tables["Excluded"][1:] == [label(p) + "; ".join(excluded[p["line"]]).split()
                                      for p in parcels if p["line"] in excluded]
    rows = tables["Coefficients"][1:] if by else [[row[1] for row in tables["Coefficients"]]]
    for row, (town, count, coefficients) in zip(rows, models, strict=True):
        assert row[:-5] == [town, str(count)] * by, row
        assert all(math.isclose(float(a), b, rel_tol=1e-7) for a, b in zip(row[-5:], coefficients)), row

    sold, unsold = ([p for p in rows if p["line"] in estimates] for rows in (sold, unsold))
    assert len(tables["Fitted"][1:]) == len(sold)
    flagged = []
    for parcel, row in zip(sold + unsold, tables["Fitted"][1:] + tables.get("Unsold", [])[1:], strict=True):
        prediction, standard_error = estimates[parcel["line"]]
        price, value = ("-" if isinstance(parcel[name], str) else parcel[name] for name in ["sale_price", "value"])
        judged = value if assessed else price
        residual = "-" if judged == "-" else judged - prediction
        score = "-" if judged == "-" or standard_error is None else residual / standard_error
        check_cells(row, label(parcel) + [parcel["town"]] * by + [price] + [value] * assessed
                    + [prediction, residual, score])
        if score != "-" and abs(score) >= THRESHOLD:
            flagged.append((-abs(score), parcel["line"], row))
    # A wild sale's estimate is summed around its own row, so rounding may put it on either side of a twin.
    shown = [next(flag for flag in flagged if flag[2] == row) for row in tables["Flagged"][1:]]
    assert sorted(shown) == sorted(flagged) and shown == sorted(shown, key=lambda flag: flag[0])
    assert [f for f in shown if f[1] not in medians] == [f for f in sorted(flagged) if f[1] not in medians]

    these = f"of the {'valued' if assessed else 'fitted'} parcels"
    warnings = [
        (sum(not p["parcel_id"] for p in sold + unsold),
         f"no parcel_id for # {these}, so one that's on two rows may be predicted from its own price"),
        (sum(error is None for _, error in estimates.values()),
         f"# {these} can't be flagged, as there are too few sales to standardize their residuals"),
        (sum(assessed and isinstance(p["value"], str) for p in sold + unsold), f"no usable value for # {these}")]
    assert result.stdout.split("\n\n")[0].splitlines()[2:] == (
        [f"Trim: {trim}"] * bool(trim) + ["Condition: year >= 2021"] +
        ["Sales: deed = 1"] * sales + ["By: town"] * by + ["Assessed: value"] * assessed
        + [f"Parcels: {len(sold)} fitted, " + f"{len(unsold)} unsold, " * assessed + f"{len(excluded)} excluded"]
        + [f"Warning: {text.replace('#', str(count))}" for count, text in warnings if count]), result

    reasons = [(line, reasons[0]) for line, reasons in excluded.items()]
    kinds = {"too few": any("too few" in reason for _, reason in reasons),
             "undetermined": any("determine" in reason for _, reason in reasons),
             "taken from below": any("taken" in r and int(r.split()[-1]) > line for line, r in reasons),
             "tie": len({score for score, _, _ in flagged}) < len(flagged),
             "all warnings": all(count for count, _ in warnings)}
    return [kind for kind, is_met in kinds.items() if is_met] + list(met)


PENALTIES = ["0", "0.001", "1", "25"]

for seed, penalty in enumerate(PENALTIES * 3):
    print("seed", seed, "penalty", penalty)
    rng = random.Random(seed)
    assert check(rng, [random_parcel(rng, line) for line in range(2, rng.randint(22, 36))], penalty) == []

met = collections.Counter()
for seed, (shape, count, penalty) in enumerate(itertools.product(SHAPES, [*range(9), 15], PENALTIES)):
    print("seed", seed, shape, count, "parcels, penalty", penalty)
    rng = random.Random(seed)
    met.update(check(rng, random_set(rng, shape, count), penalty))

# A change to the drawing mustn't quietly lose a kind of case.
assert set(met) == {"repeated id", "constant feature", "unscored", "flagged among six or fewer",
                    "refused: this", "refused: without", "refused: living_area", "refused: lot_size",
                    "refused: age", "refused: rooms"}, met

# Each mix of --by, --assessed and --sales that's allowed, other than none.
MIXES = [(True, False, False)] + [(by, True, sales) for by in (False, True) for sales in (False, True)]

met = collections.Counter()
for seed, (mix, penalty) in enumerate(itertools.product(MIXES, PENALTIES * 8)):
    print("seed", seed, "roll", mix, "penalty", penalty)
    rng = random.Random(seed)
    met.update(check_roll(rng, random_roll(rng), penalty, *mix))

assert set(met) == {"no group", "refused", "too few", "undetermined", "taken from below", "tie", "all warnings"}, met

met = collections.Counter()
for seed, (mix, penalty, trim) in enumerate(
        itertools.product([(False, False, False)] + MIXES, PENALTIES * 2, ["1.15", "1.5", "2.3"])):
    print("seed", seed, "roll", mix, "penalty", penalty, "trim", trim)
    rng = random.Random(seed)
    met.update(check_roll(rng, with_wild_sales(rng, random_roll(rng), trim), penalty, *mix, trim))

assert set(met) >= {"not counting", "others are wild", "screens differ", "on a bound", "too few"}, met
