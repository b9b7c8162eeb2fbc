#!/usr/bin/env python3
"""Runs the built program, $PROGRAM, on feeds that are fetched hourly with a bare timestamp."""
import itertools

from hourly import feed, learn, page, plainly, ruled, site, stamps

# The first and last visits are short of pairs, and without them so are the next.
report = learn(feed(4, 2) + [(f"/old{n}", f"old{n}") for n in range(100_000)])
assert report["rules"] == []
assert report["rejected"] == [
    {"reason": "too_few_pairs", "site": site, "parameter": stamp, "supporting_pairs": 0} for stamp in stamps
]

# Feeds of each shape, beside a front page that's missing, never changes or always does. The timestamps
# stand or fall with the first and the last, which have the fewest pairs.
addresses = itertools.cycle(["/a{number}?{stamp}", "/read?id={number}&{stamp}"])
for (newest, new), editions in itertools.product([(2, 1), (3, 1), (4, 2), (6, 2)], [0, 1, len(stamps)]):
    front = page("/", editions) if editions else []
    report = learn(feed(newest, new, next(addresses)) + front, "--pairs-per-exception", "5")
    is_firm = editions <= 1 and newest - new + editions >= 3
    assert ruled(report["rules"]) == (stamps if is_firm else []), (newest, new, editions)
    assert report["soft_rules"] == [], (newest, new, editions)

# The first articles were also fetched plainly, so each timestamp has its pairs only on top of the last.
report = learn(plainly(4) + feed(4, 1))
assert ruled(report["rules"]) == stamps

# The same beside a front page that every visit shares. If that changes, the rules are soft.
for newest, editions, kind in [(4, 1, "rules"), (8, 1, "rules"), (8, len(stamps), "soft_rules")]:
    rows = plainly(newest) + feed(newest, 2) + [("/", "/ 0" if editions == 1 else "front")] + page("/", editions)
    report = learn(rows, "--pairs-per-exception", "5")
    assert ruled(report[kind]) == stamps, (newest, editions)
