#!/usr/bin/env python3
"""Compares $PROGRAM's reports with a slow model that refits for each parcel in exact fractions."""
import collections
import dataclasses
import itertools
import math
import os
import random
import re
import statistics
import subprocess
from fractions import Fraction

FEATURES = ["living_area", "lot_size", "age", "rooms"]
THRESHOLD = 1.5
REPEATED = "is already in the fit, from an earlier line"


@dataclasses.dataclass
class Options:
    """Every run also has the condition year >= 2021."""
    penalty: str
    by: bool = False  # the town
    assessed: bool = False  # the value
    sales: bool = False  # deed = 1
    trim: str = None

    def arguments(self):
        return (["-p", self.penalty, "-t", str(THRESHOLD), "-w", "year >= 2021"]
                + ["-b", "town"] * self.by + ["-a", "value"] * self.assessed + ["-s", "deed = 1"] * self.sales
                + ["--trim", self.trim] * bool(self.trim))


# The model


class Refused(Exception):
    """Holds the start of the reason that the program has to give."""


def dot(a, b):
    return sum(x * y for x, y in zip(a, b))


def inverse(matrix, names):
    size = len(matrix)
    rows = [row + [Fraction(i == j) for j in range(size)] for i, row in enumerate(matrix)]
    for i in range(size):
        if rows[i][i] == 0:
            raise Refused(f"{names[i]} is constant or follows from the other features")
        rows[i] = [x / rows[i][i] for x in rows[i]]
        for j in range(size):
            if j != i:
                rows[j] = [x - rows[j][i] * y for x, y in zip(rows[j], rows[i])]
    return [row[size:] for row in rows]


def fit(parcels, penalty):
    """Returns the coefficients by name, and a function that gives a new parcel's prediction and
    its standard error, which is None if there's less than one degree of freedom."""
    # With a penalty, a feature that never varies counts for nothing.
    names = ["intercept"] + [name for name in FEATURES if penalty == 0 or len({p[name] for p in parcels}) > 1]

    def design_row(parcel):
        return [Fraction(1)] + [Fraction(parcel[name]) for name in names[1:]]

    rows = [design_row(parcel) for parcel in parcels]
    prices = [parcel["sale_price"] for parcel in parcels]
    columns, count = list(zip(*rows)), len(rows)
    normal = [[dot(a, b) for b in columns] for a in columns]
    for i, column in enumerate(columns):
        normal[i][i] += penalty * (dot(column, column) / count - (sum(column) / count) ** 2)
    solver = inverse(normal, names)
    coefficients = [dot(row, [dot(column, prices) for column in columns]) for row in solver]

    def leverage(row):
        return dot(row, [dot(line, row) for line in solver])

    squares = sum((price - dot(row, coefficients)) ** 2 for row, price in zip(rows, prices))
    freedom = count - sum(map(leverage, rows))

    def estimate(parcel):
        row = design_row(parcel)
        if freedom < 1:
            return dot(row, coefficients), None
        variance = max(squares / freedom, Fraction(sum(prices), count * 10**6) ** 2)
        return dot(row, coefficients), math.sqrt(variance * (1 + leverage(row)))

    return dict(zip(names, coefficients)), estimate


def rate(parcel):
    return Fraction(parcel["sale_price"], parcel["living_area"])


def median_rate(parcels):
    return statistics.median(map(rate, parcels))


def tame(parcels, trim):
    """Returns the sales that trimming keeps, if these are a model's."""
    if not trim or not parcels:
        return parcels
    median, factor = median_rate(parcels), Fraction(trim)
    return [p for p in parcels if not (rate(p) > factor * median or rate(p) < median / factor)]


def appraise(parcels, penalty, trim=None):
    """Returns the coefficients, and each parcel's estimate from the others."""
    needed = 6 if penalty == 0 else 2
    kept = tame(parcels, trim)
    if len(kept) < needed:
        wild = len(parcels) - len(kept)
        note = f", not counting {wild} wild sale{'s' * (wild > 1)}" * (wild > 0)
        raise Refused(f"this penalty needs at least {needed} parcels, but has {len(kept)}{note}\n")
    coefficients, _ = fit(kept, penalty)
    estimates = []
    for parcel in parcels:
        try:
            others = tame([other for other in parcels if other is not parcel], trim)
            if len(others) < needed - 1:
                raise Refused("too many of the others are wild\n")
            _, estimate = fit(others, penalty)
        except Refused as refusal:
            raise Refused(f"without the parcel on line {parcel['line']}, {refusal}") from None
        estimates.append(estimate(parcel))
    return coefficients, estimates


def screen(parcels, options):
    """Returns the sales to fit, the unsold parcels, and each other line's reasons."""
    faults = {"": "is missing", "?": "isn't a number", "-4": "is negative", "0": "is zero"}
    sold, unsold, excluded = [], [], {}
    for parcel in parcels:
        reasons = [f"{name} {faults[parcel[name]]}" for name in FEATURES + ["sale_price"] if parcel[name] in faults]
        reasons += ["town is missing"] * (options.by and not parcel["town"])
        reasons += ["outside the condition on year"] * (parcel["year"] < 2021)
        if options.assessed and reasons in (["sale_price is missing"], ["sale_price is zero"]):
            unsold.append(parcel)
        elif reasons:
            excluded[parcel["line"]] = reasons
        elif options.sales and parcel["deed"] == "?":
            excluded[parcel["line"]] = ["deed isn't a number", "can't test the condition on deed"]
        else:
            (unsold if options.sales and parcel["deed"] != 1 else sold).append(parcel)

    for parcel in sold + unsold:
        first = next(other for other in sold + unsold if other.get("parcel_id") == parcel.get("parcel_id"))
        if parcel.get("parcel_id") and first is not parcel:
            fault = f"is taken from line {first['line']}" if options.by or options.assessed else REPEATED
            excluded[parcel["line"]] = [f"parcel_id {fault}"]
    return *([p for p in rows if p["line"] not in excluded] for rows in (sold, unsold)), excluded


@dataclasses.dataclass
class Group:
    town: str  # None without --by
    sold: list
    unsold: list
    coefficients: dict = None
    refusal: str = None


@dataclasses.dataclass
class Review:
    """What a run has to find. The last three are by line."""
    groups: list
    refused_groups: list
    sold: list
    unsold: list
    excluded: dict  # the reasons
    estimates: dict
    wild: dict  # the group's median rate


def review(parcels, options):
    sold, unsold, excluded = screen(parcels, options)
    penalty = Fraction(options.penalty)
    groups, refused_groups, estimates, wild = [], [], {}, {}
    for town in dict.fromkeys(p["town"] for p in sold + unsold) if options.by else [None]:
        group = Group(town, *([p for p in rows if not options.by or p["town"] == town] for rows in (sold, unsold)))
        try:
            group.coefficients, found = appraise(group.sold, penalty, options.trim)
        except Refused as refusal:
            group.refusal = str(refusal)
            refused_groups.append(group)
            if options.by:
                is_few = "needs at least" in group.refusal or "wild" in group.refusal
                fault = "too few sales" if is_few else "sales that don't determine a model"
                excluded |= {p["line"]: [f"town has {fault}"] for p in group.sold + group.unsold}
            continue
        groups.append(group)
        kept = tame(group.sold, options.trim)
        found += map(fit(kept, penalty)[1], group.unsold)
        estimates |= {p["line"]: estimate for p, estimate in zip(group.sold + group.unsold, found, strict=True)}
        wild |= {p["line"]: median_rate(group.sold) for p in group.sold if p not in kept}

    sold, unsold = ([p for p in rows if p["line"] in estimates] for rows in (sold, unsold))
    return Review(groups, refused_groups, sold, unsold, excluded, estimates, wild)


def shown_number(parcel, name):
    return "-" if isinstance(parcel[name], str) else parcel[name]


def judgement(parcel, expected, options):
    """Returns the prediction, the residual and the standardized residual, with "-" for what there isn't."""
    prediction, standard_error = expected.estimates[parcel["line"]]
    judged = shown_number(parcel, "value" if options.assessed else "sale_price")
    residual = "-" if judged == "-" else judged - prediction
    return prediction, residual, "-" if judged == "-" or standard_error is None else residual / standard_error


def flags(expected, options):
    """Returns the negated size of each flagged parcel's score, and its line, with the worst first."""
    scores = {p["line"]: judgement(p, expected, options)[2] for p in expected.sold + expected.unsold}
    return sorted((-abs(score), line) for line, score in scores.items() if score != "-" and abs(score) >= THRESHOLD)


def warning_counts(expected, options):
    """Returns how many valued parcels have no id, no standard error, and no usable assessed value."""
    valued = expected.sold + expected.unsold
    return (sum(not p.get("parcel_id") for p in valued),
            sum(error is None for _, error in expected.estimates.values()),
            sum(options.assessed and isinstance(p["value"], str) for p in valued))


# The checks

def run(rng, parcels, options):
    names = [name for name in parcels[0] if name != "line"]
    rng.shuffle(names)
    lines = [names] + [[str(parcel[name]) for name in names] for parcel in parcels]
    return subprocess.run([os.environ["PROGRAM"], "-"] + options.arguments(), text=True, capture_output=True,
                          input="\n".join(map(",".join, lines)))


def tables_of(report):
    """Returns the report's tables by title, with each row split into words."""
    sections = [section.splitlines() for section in report.split("\n\n")]
    return {lines[0].split()[0]: [line.split() for line in lines[1:]] for lines in sections}


def label(parcel):
    return [str(parcel["line"]), parcel.get("parcel_id") or "-"]


def check_cells(row, expected):
    """A text has to be shown as it is, and a number to two places."""
    for shown, exact in zip(row, expected, strict=True):
        assert shown == exact if isinstance(exact, str) else abs(float(shown) - exact) < 0.00501, (row, expected)


def check_refusal(result, expected, options):
    refusal = "no group can be fitted\n" if options.by else expected.refused_groups[0].refusal
    assert (result.returncode, result.stdout) == (1, ""), result
    assert result.stderr.startswith(f"hedonic: not fitted: {refusal}"), (result, refusal)
    counts = collections.Counter(re.sub(r"line \d+", "another line", reason)
                                 for reasons in expected.excluded.values() for reason in reasons)
    lines = [f"hedonic: {count} excluded: {reason}" for reason, count in counts.items()]
    assert sorted(result.stderr.splitlines()[1:]) == sorted(lines), (result, lines)


def check_summary(lines, expected, options):
    settings = ([f"Penalty: {options.penalty}", f"Threshold: {THRESHOLD}"]
                + [f"Trim: {options.trim}"] * bool(options.trim) + ["Condition: year >= 2021"]
                + ["Sales: deed = 1"] * options.sales + ["By: town"] * options.by
                + ["Assessed: value"] * options.assessed)
    counts = (f"Parcels: {len(expected.sold)} fitted, " + f"{len(expected.unsold)} unsold, " * options.assessed
              + f"{len(expected.excluded)} excluded")
    these = f"of the {'valued' if options.assessed else 'fitted'} parcels"
    texts = [f"no parcel_id for # {these}, so one that's on two rows may be predicted from its own price",
             f"# {these} can't be flagged, as there are too few sales to standardize their residuals",
             f"no usable value for # {these}"]
    warnings = [f"Warning: {text.replace('#', str(count))}"
                for count, text in zip(warning_counts(expected, options), texts, strict=True) if count]
    assert lines == settings + [counts] + warnings, lines


def check_coefficients(table, expected, options):
    names = ["intercept"] + FEATURES
    # A single model's table has its headings down the side.
    headings, *rows = table if options.by else map(list, zip(*table, strict=True))
    assert headings == ["group", "fitted"] * options.by + names, headings
    for row, group in zip(rows, expected.groups, strict=True):
        assert row[:-5] == [group.town, str(len(group.sold))] * options.by, row
        for shown, name in zip(row[-5:], names, strict=True):
            assert math.isclose(float(shown), group.coefficients.get(name, 0), rel_tol=1e-7), row


def sale_cells(parcel, options):
    return label(parcel) + [parcel.get("town")] * options.by + [shown_number(parcel, "sale_price")]


def check_wild(rows, expected, options):
    for row, parcel in zip(rows, [p for p in expected.sold if p["line"] in expected.wild], strict=True):
        check_cells(row, sale_cells(parcel, options) + [rate(parcel), expected.wild[parcel["line"]]])


def check_valued(rows, parcels, expected, options):
    for row, parcel in zip(rows, parcels, strict=True):
        value = [shown_number(parcel, "value")] if options.assessed else []
        check_cells(row, sale_cells(parcel, options) + value + list(judgement(parcel, expected, options)))


def check_flagged(rows, valued_rows, expected, options):
    assert all(row in valued_rows for row in rows), rows
    wanted = flags(expected, options)
    by_line = {line: (score, line) for score, line in wanted}
    shown = [by_line[int(row[0])] for row in rows]
    # A wild sale's estimate is summed around its own row, so rounding may put it on either side of a twin.
    assert sorted(shown) == wanted and shown == sorted(shown, key=lambda flag: flag[0]), rows
    assert [f for f in shown if f[1] not in expected.wild] == [f for f in wanted if f[1] not in expected.wild], rows


def check_excluded(rows, parcels, expected):
    assert rows == [label(p) + "; ".join(expected.excluded[p["line"]]).split()
                    for p in parcels if p["line"] in expected.excluded], rows


def check_report(result, parcels, expected, options):
    assert (result.returncode, result.stderr) == (0, ""), result
    tables = tables_of(result.stdout)
    assert list(tables)[1:] == (["Coefficients", "Flagged"] + ["Wild"] * bool(options.trim) + ["Fitted"]
                                + ["Unsold"] * options.assessed + ["Excluded"])
    flagged, wild, fitted, unsold, excluded = (
        tables.get(title, [])[1:] for title in ["Flagged", "Wild", "Fitted", "Unsold", "Excluded"])
    check_summary(result.stdout.split("\n\n")[0].splitlines(), expected, options)
    check_coefficients(tables["Coefficients"], expected, options)
    check_flagged(flagged, fitted + unsold, expected, options)
    check_wild(wild, expected, options)
    check_valued(fitted, expected.sold, expected, options)
    check_valued(unsold, expected.unsold, expected, options)
    check_excluded(excluded, parcels, expected)


def check(rng, parcels, options):
    """Returns the kinds of case that these parcels met."""
    result, expected = run(rng, parcels, options), review(parcels, options)
    if expected.groups:
        check_report(result, parcels, expected, options)
    else:
        check_refusal(result, expected, options)
    return kinds_met(expected, options)


# The draws

# Each shape changes a well-spread parcel, so that a set of them is hard to fit in some way.
SHAPES = {
    "well spread": lambda parcel: {},
    "constant age": lambda parcel: {"age": 30},
    "no lots": lambda parcel: {"lot_size": 0},
    "one has a lot": lambda parcel: {"lot_size": 5000 * (parcel["line"] == 4)},
    "area follows rooms": lambda parcel: {"living_area": 100 + 300 * parcel["rooms"]},
    "one floor plan": lambda parcel: {"living_area": 1200, "lot_size": 0, "age": 7, "rooms": 4},
}


def random_parcel(rng, line, shape="well spread"):
    parcel = {"line": line, "year": rng.randint(2020, 2026), "living_area": rng.randint(700, 3500),
              "lot_size": rng.randint(0, 20000), "age": rng.randint(0, 90), "rooms": rng.randint(2, 11)}
    parcel |= SHAPES[shape](parcel)
    price = 150_000 + dot([120, 3, -700, 5000], [parcel[name] for name in FEATURES])
    parcel["sale_price"] = price * rng.choice([1] * 9 + [2]) + rng.randint(-30_000, 30_000)
    if rng.random() < 0.1:
        parcel[rng.choice(FEATURES + ["sale_price"])] = rng.choice(["", "?", "-4"])
    return parcel


def sale_count(parcels):
    return len(screen(parcels, Options(penalty="0"))[0])


def random_set(rng, shape, fitted_count):
    """Returns parcels with ids, some blank and some repeated, of which this many are to be fitted."""
    parcels = []
    while not parcels or sale_count(parcels) != fitted_count:
        if sale_count(parcels) > fitted_count:
            parcels.clear()
        line = len(parcels) + 2
        parcel_id = rng.choice([f"P{line}"] * 3 + [f"P{rng.randint(2, line)}"] * 2 + [""])
        parcels.append(random_parcel(rng, line, shape) | {"parcel_id": parcel_id})
    return parcels


def random_roll(rng):
    """Returns parcels in towns of several shapes and sizes, sold or not, with some ids repeated."""
    shapes = {town: rng.choice(["well spread"] * 6 + list(SHAPES)) for town in ["Elm", "elm", "Oak", "Ash", ""]}
    parcels = []
    for line in range(2, rng.choice([7, 30, 60])):
        town = rng.choices(list(shapes), [8, 5, 3, 1, 1])[0]
        parcel = random_parcel(rng, line, shapes[town]) | {"town": town}
        parcel["value"] = rng.choice([rng.randint(200_000, 700_000)] * 12 + ["", "0", "-4", "exempt"])
        parcel["deed"] = rng.choice([1] * 12 + [2, 2, "", "?"])
        if rng.random() < 0.25:
            parcel["sale_price"] = rng.choice(["", "0"])
        if parcels and rng.random() < 0.1:  # An unsold twin, which ties if the other is unsold too.
            parcel = rng.choice(parcels) | {"line": line, "sale_price": ""}
        parcel["parcel_id"] = rng.choice([f"P{line}"] * 6 + [f"P{rng.randint(2, line + 5)}"] * 2 + [""])
        parcels.append(parcel)
    return parcels


def with_wild_sales(rng, parcels, trim):
    """Gives some sales wild prices, and in some rolls puts most at one rate or on its bounds."""
    factor = Fraction(trim)
    rates = rng.choice([[], [], [300] * 4 + [300 * factor, 300 / factor]])
    for parcel in parcels:
        if not isinstance(parcel["sale_price"], str) and not isinstance(parcel["living_area"], str):
            if rng.random() < 0.12:
                parcel["sale_price"] = rng.choice([1, 10 * parcel["sale_price"]])
            elif rates:
                parcel["living_area"] *= factor.numerator * factor.denominator
                parcel["sale_price"] = int(parcel["living_area"] * rng.choice(rates))
    return parcels


def kinds_met(expected, options):
    """Names the kinds of case that a draw met, so that a change to the drawing can't quietly lose one."""
    reasons = [(line, reasons[0]) for line, reasons in expected.excluded.items()]
    has_repeat = any(REPEATED in reason for _, reason in reasons)
    kinds = {phrase: any(phrase in group.refusal for group in expected.refused_groups)
             for phrase in ["not counting", "others are wild"]}
    if not expected.groups:
        kinds["no group" if options.by else f"refused: {expected.refused_groups[0].refusal.split()[0]}"] = True
        kinds["refusal counts a repeat"] = has_repeat
    else:
        flagged, counts = flags(expected, options), warning_counts(expected, options)
        kinds |= {"repeated id": has_repeat,
                  "taken from below": any("taken" in r and int(r.split()[-1]) > line for line, r in reasons),
                  "too few": any("too few" in reason for _, reason in reasons),
                  "undetermined": any("determine" in reason for _, reason in reasons),
                  "constant feature": any(len(group.coefficients) < 5 for group in expected.groups),
                  "unscored": counts[1] > 0,
                  "all warnings": all(counts),
                  "flagged among six or fewer": len(expected.sold) <= 6 and len(flagged) > 0,
                  "tie": len({score for score, _ in flagged}) < len(flagged),
                  "trims differ": any(is_trimmed_unevenly(group.sold, options.trim) for group in expected.groups),
                  "on a bound": any(has_rate_on_bound(group.sold, options.trim) for group in expected.groups)}
    return {kind for kind, is_met in kinds.items() if is_met}


def is_trimmed_unevenly(sales, trim):
    """Whether leaving one sale out changes which of the others are wild."""
    kept = tame(sales, trim)
    return any(tame([o for o in sales if o is not p], trim) != [o for o in kept if o is not p] for p in sales)


def has_rate_on_bound(sales, trim):
    median = median_rate(sales)
    return bool(trim) and any(Fraction(trim) in (rate(p) / median, median / rate(p)) for p in sales)


PENALTIES = ["0", "0.001", "1", "25"]

for seed, penalty in enumerate(PENALTIES * 3):
    print("seed", seed, "penalty", penalty)
    rng = random.Random(seed)
    assert not check(rng, [random_parcel(rng, line) for line in range(2, rng.randint(22, 36))], Options(penalty))

met = set()
for seed, (shape, count, penalty) in enumerate(itertools.product(SHAPES, [*range(9), 15], PENALTIES)):
    print("seed", seed, shape, count, "parcels, penalty", penalty)
    rng = random.Random(seed)
    met |= check(rng, random_set(rng, shape, count), Options(penalty))

assert met == {"repeated id", "refusal counts a repeat", "constant feature", "unscored",
               "flagged among six or fewer", "refused: this", "refused: without", "refused: living_area",
               "refused: lot_size", "refused: age", "refused: rooms"}, met

# Each mix of --by, --assessed and --sales that's allowed, other than none.
MIXES = [(True, False, False)] + [(by, True, sales) for by in (False, True) for sales in (False, True)]

met = set()
for seed, (mix, penalty) in enumerate(itertools.product(MIXES, PENALTIES * 8)):
    print("seed", seed, "roll", mix, "penalty", penalty)
    rng = random.Random(seed)
    met |= check(rng, random_roll(rng), Options(penalty, *mix))

assert met == {"no group", "refused: this", "too few", "undetermined", "taken from below", "tie", "all warnings",
               "constant feature", "unscored", "flagged among six or fewer"}, met

met = set()
for seed, (mix, penalty, trim) in enumerate(
        itertools.product([(False, False, False)] + MIXES, PENALTIES * 2, ["1.15", "1.5", "2.3"])):
    print("seed", seed, "roll", mix, "penalty", penalty, "trim", trim)
    rng = random.Random(seed)
    met |= check(rng, with_wild_sales(rng, random_roll(rng), trim), Options(penalty, *mix, trim))

assert met >= {"not counting", "others are wild", "trims differ", "on a bound", "too few"}, met
