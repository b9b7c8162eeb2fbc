"""A year of hourly visits whose whole query is a timestamp, for the timestamps_*.py scripts.

Each visit brings a new parameter name, so any work that's done again for each name takes minutes.
"""
from harness import run

site = "https://a.example"
stamps = [str(1_700_000_000 + 3600 * n) for n in range(8760)]


def learn(rows, *options):
    """Returns the report. It limits processor time, which a busy machine doesn't add to."""
    history = [(site + address, fingerprint) for address, fingerprint in rows]
    _, report = run(history, [], *options, max_cpu_seconds=20)
    return report


def feed(newest, new, address="/a{number}?{stamp}"):
    """Each visit fetches the `newest` articles, of which some are `new`."""
    return [
        (address.format(number=number, stamp=stamp), f"doc{number}")
        for n, stamp in enumerate(stamps)
        for number in range(new * n, new * n + newest)
    ]


def page(path, editions):
    """Each visit fetches this page, which goes through that many editions in the year."""
    return [(f"{path}?{stamp}", f"{path} {n * editions // len(stamps)}") for n, stamp in enumerate(stamps)]


def plainly(articles):
    return [(f"/a{number}", f"doc{number}") for number in range(articles)]


def ruled(rules):
    return [rule["parameter"] for rule in rules]
