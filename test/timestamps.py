#!/usr/bin/env python3
"""Runs the built program, $PROGRAM, on a year of hourly visits whose whole query is a timestamp.

Each visit brings a new parameter name, so any work that's done again for each name takes minutes.
"""
import itertools

from harness import run

site = "https://a.example"
stamps = [str(1_700_000_000 + 3600 * n) for n in range(8760)]


def learn(rows, *options):
    """Returns the report. It limits processor time, which a busy machine doesn't add to."""
    history = [(site + address, fingerprint) for address, fingerprint in rows]
    _, report = run(history, [], *options, max_cpu_seconds=20)
    return report


def feed(newest, new, address="/a{number}?{stamp}"):
    """Each visit fetches the `newest` articles, of which some are `new`."""
    return [
        (address.format(number=number, stamp=stamp), f"doc{number}")
        for n, stamp in enumerate(stamps)
        for number in range(new * n, new * n + newest)
    ]


def page(path, editions):
    """Each visit fetches this page, which goes through that many editions in the year."""
    return [(f"{path}?{stamp}", f"{path} {n * editions // len(stamps)}") for n, stamp in enumerate(stamps)]


def plainly(articles):
    return [(f"/a{number}", f"doc{number}") for number in range(articles)]


def ruled(rules):
    return [rule["parameter"] for rule in rules]


# The first and last visits are short of pairs, and without them so are the next.
report = learn(feed(4, 2) + [(f"/old{n}", f"old{n}") for n in range(100_000)])
assert report["rules"] == []
assert report["rejected"] == [
    {"reason": "too_few_pairs", "site": site, "parameter": stamp, "supporting_pairs": 0} for stamp in stamps
]

# Feeds of each shape, beside a front page that's missing, never changes or always does. The timestamps
# stand or fall with the first and the last, which have the fewest pairs.
addresses = itertools.cycle(["/a{number}?{stamp}", "/read?id={number}&{stamp}"])
for (newest, new), editions in itertools.product([(2, 1), (3, 1), (4, 2), (6, 2)], [0, 1, len(stamps)]):
    front = page("/", editions) if editions else []
    report = learn(feed(newest, new, next(addresses)) + front, "--pairs-per-exception", "5")
    is_firm = editions <= 1 and newest - new + editions >= 3
    assert ruled(report["rules"]) == (stamps if is_firm else []), (newest, new, editions)
    assert report["soft_rules"] == [], (newest, new, editions)

# Ten pages are also fetched plainly, so each timestamp gets its soft rule alone, on the same ten pages.
paths = [f"/p{n}" for n in range(9)]
rows = [("/", "front")] + page("/", len(stamps))
for path in paths:
    rows += [(path, f"{path} 0")] + page(path, 1)
report = learn(rows, "--pairs-per-exception", "5")
assert report["rules"] == [] and report["rejected"] == []
assert [(rule["parameter"], rule["supporting_pairs"], rule["exceptions"]) for rule in report["soft_rules"]] == [
    (stamp, 9, 1) for stamp in stamps
]
for rule in report["soft_rules"]:
    assert [(pair["first"]["address"], pair["second"]["address"]) for pair in rule["evidence"]] == [
        (f"{site}{path}?{rule['parameter']}", f"{site}{path}") for path in paths[:3]
    ]
assert [exception["parameters"] for exception in report["exceptions"]] == [stamps]

# The same with a page that's corrected in midyear, which makes a second exception for all the earlier
# timestamps if the later ones can afford it. A session code may stand beside each timestamp.
for steady, has_session in itertools.product([8, 10], [False, True]):
    rows = [("/", "front"), ("/news", "/news 0")] + page("/", len(stamps)) + page("/news", 2)
    for path in [f"/p{n}" for n in range(steady)]:
        rows += [(path, f"{path} 0")] + page(path, 1)
    if has_session:
        rows = [(f"{address}&s={n}" if "?" in address else address, seen) for n, (address, seen) in enumerate(rows)]
        rows += [(f"/shop{n // 2}?s={n}", f"shop {n // 2}") for n in range(40)] + [("/?s=1", "changed")]
    report = learn(rows, "--pairs-per-exception", "5")
    affordable = stamps if steady == 10 else stamps[: len(stamps) // 2]
    assert ruled(report["soft_rules"]) == affordable + ["s"] * has_session, (steady, has_session)

# The first articles were also fetched plainly, so each timestamp has its pairs only on top of the last.
report = learn(plainly(4) + feed(4, 1))
assert ruled(report["rules"]) == stamps

# The same beside a front page that every visit shares. If that changes, the rules are soft.
for newest, editions, kind in [(4, 1, "rules"), (8, 1, "rules"), (8, len(stamps), "soft_rules")]:
    rows = plainly(newest) + feed(newest, 2) + [("/", "/ 0" if editions == 1 else "front")] + page("/", editions)
    report = learn(rows, "--pairs-per-exception", "5")
    assert ruled(report[kind]) == stamps, (newest, editions)
