#!/usr/bin/env python3
"""Runs the built program, $PROGRAM, with --ignore-fragments on a large corpus.

It has pages with very many fragments, which would take hours to compare pair by pair. Pass a number
of articles to try another size. There are four past addresses for each.
"""
import sys

from harness import run

articles = int(sys.argv[1]) if len(sys.argv) > 1 else 20_000


def history():
    for n in range(articles):
        # One article in a hundred is corrected, so the rule for sessions is soft.
        yield f"https://news.example/?id={n}&session=a", f"article {n}"
        yield f"https://news.example/?id={n}&session=b", f"article {n}" if n % 100 else f"corrected {n}"
        # On one page the fragment picks the document, and on another it doesn't.
        yield f"https://app.example/#view{n}", f"view {n}"
        yield f"https://app.example/manual#{n}", "manual"


firsts = [f"https://news.example/?id={n}&session=c#top" for n in range(articles)]
same_session = [f"https://news.example/?id={n}&session=c" for n in range(articles)]
other_session = [f"https://news.example/?id={n}&session=d#top" for n in range(articles)]
views = [f"https://app.example/#view{n}" for n in range(articles)]
views += [f"https://app.example/manual#/{n}" for n in range(articles // 10)]
sections = [f"https://app.example/manual#{n}" for n in range(articles)]
addresses = firsts + same_session + other_session + views + sections
kept, report = run(history(), addresses, "--pairs-per-exception", "5", "--ignore-fragments")

assert kept == firsts + other_session[::100] + views + sections[:1]
assert report["ignore_fragments"] is True
assert [(each["address"], each["duplicate_of"], each["soft"]) for each in report["removed"]] == [
    *[(same_session[n], firsts[n], False) for n in range(articles)],
    *[(other_session[n], firsts[n], True) for n in range(articles) if n % 100],
    *[(section, sections[0], False) for section in sections[1:]],
]
