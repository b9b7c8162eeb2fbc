# Reviews

## 2027-01-07, at 0f82652
One bug, which is slowness. I found no panic, and no answer that breaks a rule in NOTES.md.

### What I tried
- 6,400 generated sites against a separate Python model, with every mix of the three optional features:
  the list, the removals, `soft`, the counts, the rejections and `together_with`. All agreed.
- 400,000 odd addresses, with brackets, zones, bad escapes and Unicode. Addresses inside a path, a value
  or a fragment. Tags and session codes beside an `id`, with corrected articles and error pages.
- Histories that are empty or cut short, or have a byte-order mark, lone CRs or stray quotes.
- Pipes, links, a closed output, a report that is an input or can't be written, and the options' limits.
- A million past addresses with soft rules (53 s), and sites with thousands of parameter names.

### Bug: soft rules take minutes where a timestamp is the whole query
A crawler that defeats caches with `?1700003600` makes a new parameter name at each visit. This history
has ten pages, fetched once plainly and then hourly for a year, and only the front page changes:

    python3 - > tmp/history.csv <<'END'
    print("address,fingerprint")
    for tag in [""] + [f"?{1700000000 + 3600 * n}" for n in range(8760)]:
        print(f"https://a.example/{tag},front{tag}")
        for p in range(9): print(f"https://a.example/p{p}{tag},doc{p}")
    END
    tmp/main tmp/history.csv example/list.txt --report tmp/report.json --pairs-per-exception 5

**It should take seconds.** It has 87,610 rows and no address with more than one parameter, and README.md
gives 30 to 90 seconds for a million. It's neither of the slow cases named there. The same history takes
2 s without the option. With the option it takes 2 s too, if the front page is left out (8,760 firm
rules) or the tag is written `?t=1700003600`.

**It took 310 s,** in silence, and adopted 8,760 soft rules with 1 exception. 2,000 visits took 11 s, and
4,000 took 63 s. Session codes with no name, as in `/p1?9f3c01ab`, slow down in the same way.

### For the owner to decide
README.md or NOTES.md allows each of these, and I saw each happen. The first five lose documents.
Every address is on `https://a.example`.

1. **Should `--ignore-fragments` with soft rules drop documents that the history shows to differ?**
   The history has `/app?s=0a#/d0` and `/app?s=0b#/d0` as one document, and so on up to `#/d9`, each with
   its own two sessions. `/app?s=x#/home` and `/app?s=y#/home` differ, so with `--pairs-per-exception 5`,
   `s` is soft. Adding `--ignore-fragments` then goes wrong both ways:
   - Of `/app?s=z#/d1`, `/app?s=z#/d2` and `/app?s=z#/d3`, only the first stays. The others are removed
     with `soft: false`, so a check by hand would pass them over. Without the two `#/home` rows, all stay.
   - A list of 1,000 new fragments, each under five sessions of its own, keeps all 5,000 addresses, against
     1,000 without the option. NOTES.md calls that "a few".
2. **Should a fragment conflict protect the whole path?** With `/app#/tea` and `/app#/jam` as different
   documents, `--ignore-fragments` still removes `/app?ref=x#/jam` for `/app?ref=x#/tea`. With only
   `/app#/tea` in the history, adding `--skip-collected` removes `/app#/jam`.
3. **Should a failed fetch count as collected?** If `/a`, `/b` and `/c` all gave one error page,
   `--skip-collected` removes them, so they're never tried again.
4. **Should a rule reach values and paths that its evidence never showed?** Three pages that are the same
   with and without `page=1` remove `/9?page=2` for `/9?page=1`. With five, a soft rule does so even though
   `page=2` differed on another path. Three error pages, each under two `id`s, remove `/n?id=2` for
   `/n?id=1`. So can a tie between `id` and a session code, which `id` wins by its name.
5. **Should an ignored value be able to hide a parameter?** Where `s` is ignored, `/q?s=1;id=2` is removed
   for `/q?s=1;id=1`, and so is `/q?s=1?id=2` for `/q?s=1?id=1`.
6. **Should one corrected article keep all its fragments?** This is the open question in NOTES.md. If `/a`
   and `/a#top` gave different fingerprints, `/a`, `/a#comments` and `/a#xtor=1` all stay, and the report
   doesn't say why.
7. **Should a quoted cell in the history be allowed to span lines?** A title of `"Hello`, and one of `12"`
   two rows later, make those three rows into one, with no warning. The lost rows could hold a conflict.
8. **Is a missed group acceptable?** Tags `u` and `m` always change together, on three documents, and are
   safe together. They get no firm rule if a better supported, unsafe group of `id` and `k` is on the site,
   and two different documents differ in `id`, `u` and `m`. Their duplicates stay.

## 2027-01-07, at 6af7624
Two more bugs, both with no options: one loses documents, and one is slowness. I found no panic. The code
hasn't changed since the review above, so its bug and its questions are still open.

### What I tried
- 1,500 simulated sites whose true documents are known, in 410,000 rows, with sessions, campaign tags,
  `fbclid`, paging, error pages and corrected articles. None lost a document by default or with
  `--pairs-per-exception 5`. Four did with both numbers at 1. Shuffled and repeated rows, pruning twice
  and leaving out other sites changed nothing.
- Parameters that compete, where one has its pairs only on top of another rule or in a group.
- Times for histories of other shapes: feeds, 60,000 sites, 300 facets and sessions with no name.
- A list of 600 MB, an address with 300,000 parameters, and a list that arrives 70 s late on a pipe.
- Interrupting, killing and suspending a run, two runs with one report, and a report cut short by a limit
  on file size. The report was always the old one or the whole new one.
- Starting it through a link, with no environment, with closed streams, and beside a stray `re.py`.
- Quoted headers after a byte-order mark, ETags as fingerprints, joined histories and swapped inputs.

### Bug 1: a parameter with 3 pairs beats one with 100, and articles are lost
Here `id` picks the article, but gave three error pages. The session `s` changes along with a tag `u`,
which the site is also seen to ignore by itself:

    python3 - > tmp/history.csv <<'END'
    print("address,fingerprint")
    for v in 1, 2:
        for n in range(3): print(f"https://a.example/tag{n}?u={v},tag{n}")
        for n in range(3): print(f"https://a.example/gone{n}?id={v},error{n}")
        for n in range(100): print(f"https://a.example/p{n}?s={v}&u={v},doc{n}")
    for n in range(100): print(f"https://a.example/read?id={n}&s={n},article{n}")
    END
    printf 'https://a.example/read?id=%s\n' 500 501 502 > tmp/list.txt
    tmp/main tmp/history.csv tmp/list.txt --report tmp/report.json

**All three addresses should stay.** `s` and `id` are each safe to ignore but not both, and then "the one
with more pairs wins", say README.md and NOTES.md. The site ignores `u`, so by README.md's definition `s`
has 100 supporting pairs, against 3 for `id`. The program itself reports those 100 if the `/gone` rows are
left out. It also lets `s` win, and keeps all three, if `&u={v}` is taken off the `/p` rows.

**It printed only `id=500`,** and exited with 0. It adopted `id` and `u`, and rejected `s` for a conflict,
with no count of its pairs. With `--pairs-per-exception 5` the same two go, marked `soft: false`.

README.md does say that each parameter is tried alone first, where `s` has no pairs. But only for soft
rules does NOTES.md say that an earlier round beats more pairs. If the owner wants that for firm rules too,
it's the two pages that are wrong.

### Bug 2: firm rules take minutes on a feed that's fetched with a bare timestamp
A crawler fetches a feed's four newest articles hourly for a year, and two are new each time. The site also
has 100,000 older pages with no query. No page ever changes:

    python3 - > tmp/history.csv <<'END'
    print("address,fingerprint")
    for n in range(8760):
        for a in range(2 * n, 2 * n + 4): print(f"https://a.example/a{a}?{1700000000 + 3600 * n},doc{a}")
    for p in range(100000): print(f"https://a.example/old{p},old{p}")
    END
    tmp/main tmp/history.csv example/list.txt --report tmp/report.json

**It should take seconds.** It has 135,040 rows and no address with more than one parameter, and README.md
gives 40 to 55 seconds for a million. It takes under 2 s with `--min-pairs 2`, or if the tag is written
`?t=1700003600`. Unlike the bug in the review above, it needs no soft rules and no conflict.

**It took 186 s,** in silence, and adopted no rule. Without the older pages it took 56 s, against 2.9 s for
2,000 visits and 0.8 s for 1,000. A feed of the three newest, with one new each time, is about as slow. One
that gained a random number of articles at each of 4,000 visits was fast.

### For the owner to decide
These go on from the list above. README.md or NOTES.md allows each, I saw each happen, and all of them lose
documents. Every address is on `https://a.example`.

9. **Should an exception also cover its address with something added?** The history has 1,000 different
   articles at `/read?id=N`, and five other paths that are each the same under two `id`s. The articles
   count as one exception, so with `--pairs-per-exception 5`, `id` is soft. `/read?id=1` and `/read?id=2`
   both stay. But the second goes if both end in `#top`, `&ref=x` or just `&`, or spell the host `A.example`.
10. **Should a group with more pairs beat a single parameter?** In bug 1's history without the `/tag` rows,
    `s` and `u` only ever change together, on 100 documents. `id` still wins with 3, and two of the three
    articles go. Nothing in the report shows the group's 100 pairs.
11. **Should the same values, repeated or in another order, be a supporting pair?** Three pages that are the
    same under `?id=7` and `?id=7&id=7` make a firm rule for `id`, which removes `/read?id=2` for
    `/read?id=1`. So do `?tag=a&tag=b` and `?tag=b&tag=a` for `tag`. No pair showed another value to be safe.
12. **Should a line of the list be refused if it has a space inside?** Two addresses on one line are read as
    one. Where `s` is ignored, `/x?s=2 https://a.example/z` is removed for `/x?s=1 https://a.example/y`, and
    `/z` is gone.
