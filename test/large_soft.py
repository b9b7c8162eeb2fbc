#!/usr/bin/env python3
"""Runs the built program, $PROGRAM, with --pairs-per-exception on a large corpus with changed pages.

It has the shapes that would take hours if each trial went through a whole site, or a whole page.
Pass a number of articles to try another size. There are about ten past addresses for each.
"""
import sys

from harness import run

articles = int(sys.argv[1]) if len(sys.argv) > 1 else 10_000
rare = [f"rare{n:06}" for n in range(articles // 20)]
sites = [f"https://site{n:06}.example" for n in range(articles // 10)]


def two_visits(address, document, is_changed=False):
    """In the address, * stands for the number of the visit."""
    yield address.replace("*", "1"), document
    yield address.replace("*", "2"), f"{document} corrected" if is_changed else document


def history():
    for n in range(articles):
        # One article in a hundred is corrected, with sessions and with tags that change together.
        yield from two_visits(f"https://news.example/?id={n}&session={n}-*", f"article {n}", n % 100 == 0)
        yield from two_visits(f"https://blog.example/?id={n}&medium={n}-*&source={n}-*", f"post {n}", n % 100 == 0)
        # A front page that's different at every visit.
        yield f"https://news.example/?session={n}", f"front page {n}"
        # A page under very many addresses, which very many parameters would join.
        yield f"https://shop.example/?session={n}", "shop"
        yield from two_visits(f"https://shop.example/{n}?session=*", f"item {n}", n == 0)
    for n in range(10):
        # Enough error pages that the article's number has pairs.
        yield from two_visits(f"https://blog.example/?id=gone{n}-*&medium=0&source=0", f"error {n}")
    for n, name in enumerate(rare):
        # Each has one exception, and every other one has the pairs for it.
        yield f"https://shop.example/?{name}", "shop"
        for page in range(4 + n % 2):
            yield from two_visits(f"https://shop.example/{name}/{page}?{name}=*", f"{name} {page}", page == 0)
    for site in sites:
        for page in range(6):
            yield from two_visits(f"{site}/{page}?s=*", f"page {page}", page == 0)


firsts = [f"https://news.example/?id={n}&session=a" for n in range(articles)]
repeats = [f"https://news.example/?id={n}&session=b" for n in range(articles)]
kept, report = run(history(), firsts + repeats, "--pairs-per-exception", "5")

assert kept == firsts + repeats[::100]
corrected = len(repeats[::100])
assert report["rules"] == [] and all(each["soft"] for each in report["removed"])
assert [(rule["site"], rule["parameter"], rule["supporting_pairs"], rule["exceptions"]) for rule in report["soft_rules"]] == [
    ("https://blog.example", "medium", articles - corrected, corrected),
    ("https://blog.example", "source", articles - corrected, corrected),
    ("https://news.example", "session", articles - corrected, corrected + 1),
    *[("https://shop.example", name, 5, 1) for name in rare[1::2]],
    ("https://shop.example", "session", articles, 1),
    *[(site, "s", 5, 1) for site in sites],
]
assert len(report["exceptions"]) == 2 * corrected + 1 + len(rare[1::2]) + 1 + len(sites)
