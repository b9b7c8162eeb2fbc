# Reviews

## 2027-01-07, at 0f82652
One bug, which is slowness. I found no panic, and no answer that breaks a rule in NOTES.md.

### What I tried
- 6,400 generated sites against a separate Python model, with every mix of the three optional features:
  the list, the removals, `soft`, the counts, the rejections and `together_with`. All agreed.
- 400,000 odd addresses, with brackets, zones, bad escapes and Unicode. Addresses inside a path, a value
  or a fragment. Tags and session codes beside an `id`, with corrected articles and error pages.
- Histories that are empty or cut short, or have a byte-order mark, lone CRs or stray quotes.
- Pipes, links, a closed output, a report that is an input or can't be written, and the options' limits.
- A million past addresses with soft rules (53 s), and sites with thousands of parameter names.

### Bug: soft rules take minutes where a timestamp is the whole query
A crawler that defeats caches with `?1700003600` makes a new parameter name at each visit. This history
has ten pages, fetched once plainly and then hourly for a year, and only the front page changes:

    python3 - > tmp/history.csv <<'END'
    print("address,fingerprint")
    for tag in [""] + [f"?{1700000000 + 3600 * n}" for n in range(8760)]:
        print(f"https://a.example/{tag},front{tag}")
        for p in range(9): print(f"https://a.example/p{p}{tag},doc{p}")
    END
    tmp/main tmp/history.csv example/list.txt --report tmp/report.json --pairs-per-exception 5

**It should take seconds.** It has 87,610 rows and no address with more than one parameter, and README.md
gives 30 to 90 seconds for a million. It's neither of the slow cases named there. The same history takes
2 s without the option. With the option it takes 2 s too, if the front page is left out (8,760 firm
rules) or the tag is written `?t=1700003600`.

**It took 310 s,** in silence, and adopted 8,760 soft rules with 1 exception. 2,000 visits took 11 s, and
4,000 took 63 s. Session codes with no name, as in `/p1?9f3c01ab`, slow down in the same way.

### For the owner to decide
README.md or NOTES.md allows each of these, and I saw each happen. The first five lose documents.
Every address is on `https://a.example`.

1. **Should `--ignore-fragments` with soft rules drop documents that the history shows to differ?**
   The history has `/app?s=0a#/d0` and `/app?s=0b#/d0` as one document, and so on up to `#/d9`, each with
   its own two sessions. `/app?s=x#/home` and `/app?s=y#/home` differ, so with `--pairs-per-exception 5`,
   `s` is soft. Adding `--ignore-fragments` then goes wrong both ways:
   - Of `/app?s=z#/d1`, `/app?s=z#/d2` and `/app?s=z#/d3`, only the first stays. The others are removed
     with `soft: false`, so a check by hand would pass them over. Without the two `#/home` rows, all stay.
   - A list of 1,000 new fragments, each under five sessions of its own, keeps all 5,000 addresses, against
     1,000 without the option. NOTES.md calls that "a few".
2. **Should a fragment conflict protect the whole path?** With `/app#/tea` and `/app#/jam` as different
   documents, `--ignore-fragments` still removes `/app?ref=x#/jam` for `/app?ref=x#/tea`. With only
   `/app#/tea` in the history, adding `--skip-collected` removes `/app#/jam`.
3. **Should a failed fetch count as collected?** If `/a`, `/b` and `/c` all gave one error page,
   `--skip-collected` removes them, so they're never tried again.
4. **Should a rule reach values and paths that its evidence never showed?** Three pages that are the same
   with and without `page=1` remove `/9?page=2` for `/9?page=1`. With five, a soft rule does so even though
   `page=2` differed on another path. Three error pages, each under two `id`s, remove `/n?id=2` for
   `/n?id=1`. So can a tie between `id` and a session code, which `id` wins by its name.
5. **Should an ignored value be able to hide a parameter?** Where `s` is ignored, `/q?s=1;id=2` is removed
   for `/q?s=1;id=1`, and so is `/q?s=1?id=2` for `/q?s=1?id=1`.
6. **Should one corrected article keep all its fragments?** This is the open question in NOTES.md. If `/a`
   and `/a#top` gave different fingerprints, `/a`, `/a#comments` and `/a#xtor=1` all stay, and the report
   doesn't say why.
7. **Should a quoted cell in the history be allowed to span lines?** A title of `"Hello`, and one of `12"`
   two rows later, make those three rows into one, with no warning. The lost rows could hold a conflict.
8. **Is a missed group acceptable?** Tags `u` and `m` always change together, on three documents, and are
   safe together. They get no firm rule if a better supported, unsafe group of `id` and `k` is on the site,
   and two different documents differ in `id`, `u` and `m`. Their duplicates stay.
