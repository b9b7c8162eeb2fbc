#!/usr/bin/env python3
"""Runs the built program, $PROGRAM, on a few pages that are all fetched hourly with a bare timestamp."""
import itertools

from hourly import learn, page, ruled, site, stamps

# Ten pages are also fetched plainly, so each timestamp gets its soft rule alone, on the same ten pages.
paths = [f"/p{n}" for n in range(9)]
rows = [("/", "front")] + page("/", len(stamps))
for path in paths:
    rows += [(path, f"{path} 0")] + page(path, 1)
report = learn(rows, "--pairs-per-exception", "5")
assert report["rules"] == [] and report["rejected"] == []
assert [(rule["parameter"], rule["supporting_pairs"], rule["exceptions"]) for rule in report["soft_rules"]] == [
    (stamp, 9, 1) for stamp in stamps
]
for rule in report["soft_rules"]:
    assert [(pair["first"]["address"], pair["second"]["address"]) for pair in rule["evidence"]] == [
        (f"{site}{path}?{rule['parameter']}", f"{site}{path}") for path in paths[:3]
    ]
assert [exception["parameters"] for exception in report["exceptions"]] == [stamps]

# The same with a page that's corrected in midyear, which makes a second exception for all the earlier
# timestamps if the later ones can afford it. A session code may stand beside each timestamp.
for steady, has_session in itertools.product([8, 10], [False, True]):
    rows = [("/", "front"), ("/news", "/news 0")] + page("/", len(stamps)) + page("/news", 2)
    for path in [f"/p{n}" for n in range(steady)]:
        rows += [(path, f"{path} 0")] + page(path, 1)
    if has_session:
        rows = [(f"{address}&s={n}" if "?" in address else address, seen) for n, (address, seen) in enumerate(rows)]
        rows += [(f"/shop{n // 2}?s={n}", f"shop {n // 2}") for n in range(40)] + [("/?s=1", "changed")]
    report = learn(rows, "--pairs-per-exception", "5")
    affordable = stamps if steady == 10 else stamps[: len(stamps) // 2]
    assert ruled(report["soft_rules"]) == affordable + ["s"] * has_session, (steady, has_session)
