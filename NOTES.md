# Notes
README.md defines the terms that are used here.

## Rules that must always hold
1. The adopted rules, taken together, never merge two observed addresses with different fingerprints.
   Wherever an exception covers an address, even one that the history never saw, only firm rules merge it.
   An exception covers its page under every spelling of its site, and with any fragment or none, but one
   that's on a route covers only that route. `--ignore-fragments` counts as a firm rule throughout.
2. No rule is adopted unless as many different documents support it as the pairs that I asked for. A soft
   rule has those pairs, and N for each exception against it, with all of its site's final rules in force.
   None of its pairs comes from an exception.
3. A rule applies only to its own site.
4. Applying the rules twice gives exactly the same list as applying them once.
5. No document drops off my list: an address goes only if another stands for it. The two differ in nothing
   but parameters that their site ignores and, with `--ignore-fragments`, their anchors. So they have the
   same site and path, and the same route or none.
6. The shorter list holds only addresses that I wrote, as I wrote them, with their blank and repeated
   parameters and their fragments. It has the first address of each document, in my order.
7. What the report shows me, with every count and every pair, is true of my history and my list.
8. `--pairs-per-exception N` only shortens my list: two addresses that merge without it also merge with
   it.

## Other rules that a user would notice
### Input and output
- Fingerprints are compared exactly, and can't be blank. Spaces around an address or a fingerprint, blank
  lines, a byte-order mark and the history's other columns are passed over. A header that names either of
  the two columns twice is refused.
- An address needs a scheme and a host, and can't have a character below U+0020, such as a tab, or
  brackets around only part of its host.
- A site is the same whatever the case of its ASCII letters, the user name or the zeros before its port.
  Other letters, and all that follows a `%` in the host, have to be written alike, and `:443` isn't the
  same as no port. `http://a\@b/` is on site b, as urllib.parse reads it, though a browser would go to a.
- Standard output is refused as an input or the report only if it's a file. With `> LIST`, the shell has
  emptied the list before the run can refuse.

### Learning
- A rule covers every use of its parameter, blank or repeated, however its name is escaped, and with or
  without the group that it was learned in. Names are case-sensitive, and the report shows them
  percent-encoded. An empty piece, as in `?a&&b`, is named "", and so is one like `=1`.
- Two spellings of one value, such as `a+b` and `a%20b`, or `x` and `x=`, aren't a supporting pair.
- A document that counts for one rule may also count for other parameters and on other sites. It counts
  for a soft rule if any of its pairs is on a page that isn't an exception.
- An address that was observed with two fingerprints conflicts with any other observed address that a
  rule would merge it with. By itself, it blocks no rule and makes no exception, and it's pruned like any
  other.
- When a parameter loses a firm rule to a rival, rules that had their pairs only on top of it go too. If
  that would turn the comparison round again, the choice that gives the site more rules wins.
- Soft rules are adopted in rounds, and one is refused if it would make another fall short. Where two
  don't qualify together, the one with more pairs on top of the earlier rounds wins, even if it picks the
  article and that leaves tags unlearned. Tags that always change together compete as one.
- An exception whose addresses differ only in a parameter's escapes or place doesn't count against it.
- Two past addresses with different fragments are never a pair, and never reject a rule or make a reported
  exception, even with `--ignore-fragments`. What an exception covers plays no part in learning either. So
  a pair on `/news#top` counts for a soft rule, though `/news` is an exception and that pair won't merge.
- A conflict among a page's anchors doesn't reach its routes. Unlike an exception, it holds only for the
  site as it was spelled.

### The report
- A firm rule's count of pairs is the one on which it was adopted, so it may have beaten a rival with more
  than that. A rejection's is what the parameter would have on top of the site's firm rules, so a group
  that failed shows as parameters with too few pairs. A soft rule's counts are those under the final rules.
- Any of a document's pairs may stand for it as evidence.
- Soft rules take their parameters out of `rejected`, whose other entries speak only of firm rules.
- `together_with` also names an ignored parameter that's only escaped differently in a pair, or stands
  in another place. If two swap places, it names both.
- The exceptions are sorted by site, and then by the first address of their evidence.
- With `--skip-collected`, `duplicate_of` is the history's first row that merges with the address. So the
  rows' order can change that name, and with it `soft`, though never the list.
