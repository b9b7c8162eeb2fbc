#!/usr/bin/env python3
"""Runs the built program, $PROGRAM, on a large corpus whose right answer is known.

It has the shapes that would make a search through pairs or subsets take hours. Pass a number of
articles to try another size.
"""
import sys

from harness import run

articles = int(sys.argv[1]) if len(sys.argv) > 1 else 20_000
tags = [f"tag{n:02}" for n in range(30)]


def history():
    for n in range(articles):
        # One page with every article, and a new session for each visit.
        yield f"https://news.example/index.php?id={n}&session=a{n}", f"article {n}"
        yield f"https://news.example/index.php?id={n}&session=b{n}", f"article {n}"
        # One document under very many addresses, and as many parameters that are seen just once.
        yield f"https://home.example/?session={n}", "home"
        yield f"https://home.example/?session={n}&{n}", "home"
        # One error page for every article.
        yield f"https://closed.example/?id={n}", "denied"
        # Very many sites.
        yield f"https://site{n}.example/?page=1", "first"
    # The other documents that home.example's rule needs.
    for page in ["about", "contact"]:
        yield f"https://home.example/{page}", page
        yield f"https://home.example/{page}?session=0", page
    # Many tags that only change together.
    for n in range(articles // 20):
        yield f"https://blog.example/{n // 2}?" + "&".join(f"{tag}={n}" for tag in tags), f"post {n // 2}"


firsts = [f"https://news.example/index.php?session=c&id={n}" for n in range(articles)]
repeats = [f"https://news.example/index.php?id={n}&session=d" for n in range(articles)]
others = [f"https://site0.example/?session={n}" for n in range(articles)]
others += [f"https://closed.example/?id={articles + n}" for n in range(articles)]
kept, report = run(history(), firsts + repeats + others)

assert kept == firsts + others
assert [(each["address"], each["duplicate_of"]) for each in report["removed"]] == list(zip(repeats, firsts))
rules = [(rule["site"], rule["parameter"]) for rule in report["rules"]]
assert rules == [("https://blog.example", tag) for tag in tags] + [
    ("https://home.example", "session"),
    ("https://news.example", "session"),
], rules
