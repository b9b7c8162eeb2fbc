# Notes

## Open questions
None.

## Rules that must always hold
1. The adopted rules, taken together, never merge two observed addresses with different fingerprints.
   On an exception, only firm rules merge addresses, even ones that the history never saw.
   `--ignore-fragments` counts as a firm rule in both.
2. No rule is adopted unless as many different documents support it as the pairs that I asked for.
3. A rule applies only to its own site.
4. Applying the rules twice gives exactly the same list as applying them once.
5. No document drops off my list: an address goes only if another stands for it, and the two differ
   in nothing but parameters that their site ignores and, with `--ignore-fragments`, their anchors.
6. The shorter list holds only addresses that I wrote, as I wrote them, with their blank and repeated
   parameters and their fragments. It has the first address of each document, in my order.
7. What the report shows me, with every count and every pair, is true of my history and my list.
8. `--pairs-per-exception N` only shortens my list: two addresses that merge without it also merge with
   it.
9. Every soft rule has both the required pairs and N pairs for each exception against it, with all of its
   site's final rules in force. None of those pairs comes from an exception.
10. `--ignore-fragments` sets aside an anchor and nothing else. Addresses that differ in their site,
    their path or a parameter that isn't ignored stay apart.
11. An address with a route merges only with addresses that have the same route.
12. Wherever an exception covers an address, no soft rule removes it. An exception covers its page under
    every spelling of its site, and with any fragment or none. One that's on a route covers only that route.

A *route* is a fragment that begins `#/` or `#!`, taken whole. Any other fragment is an *anchor*.

## Other rules that a user would notice
- The order of the history's rows, and repeated rows, make no difference to the rules or their evidence.
- A fingerprint gives a rule one pair at most, whether the parameter is tried alone, on top of other
  rules or in a group. It may still count for other parameters, and on other sites. The report counts in
  the same way, and any of a document's pairs may stand for it.
- No address counts twice for a rule.
- An error page is a document like any other, both in pairs and in conflicts.
- Where either of two parameters could have a firm rule but not both, their pairs are compared on top of
  the site's other firm rules. The one with more wins, and then the first by name. Rules that had their
  pairs only on top of the loser go with it. If that would turn the comparison round again, the choice
  that gives the site more rules wins.
- On a site with conflicts, a group may be missed. Its duplicates then stay on the list.
- A document that the history already has stays on the list, unless `--skip-collected` is passed.
  Its `duplicate_of` is then the history's first row that merges with it. So the rows' order can change
  that name, and with it `soft`, though never the list.
- A rule covers every path on its site, whichever paths its evidence came from, except that a soft rule
  doesn't apply where an exception covers the address.
- What an exception covers plays no part in learning. So a pair on `/news#top` counts for a soft rule,
  though `/news` is an exception and the rule won't merge that pair.
- A parameter that was learned as part of a group is also ignored where it appears without the others.
- An address that was observed with two fingerprints conflicts with any other observed address that a
  rule would merge it with. By itself, it blocks no rule and makes no exception, and it's pruned like any
  other.
- Only whole query parameters, between `&`s, are ever ignored. Addresses stay apart if they differ in
  their path (even by a `;jsessionid=`), letter case, escapes or the order of their other parameters.
  So do those that differ in their anchor, unless `--ignore-fragments` is passed.
- The fragment is everything from the first `#`, even if that's all there is. `%23` doesn't start one.
- `--ignore-fragments` needs no supporting pairs, and plays no part in learning. So two past addresses
  with different fragments are never a pair, and never reject a rule or make a reported exception.
- With `--ignore-fragments`, a page includes all of its anchors, and none of its routes. If it then has a
  conflict, soft rules don't apply there, so addresses may stay that would go without the option. Anchors
  are still set aside there, as rule 8 needs, except among addresses that have a conflict under firm rules
  alone. Those keep all their anchors apart, even ones that the history never saw. Unlike an exception, such
  a conflict holds only for the site as it was spelled.
- A different fragment never makes a removal `soft`.
- A rule covers every use of its parameter, blank or repeated, however its name is escaped. Names are
  case-sensitive, and the report shows them percent-encoded. An empty piece, as in `?a&&b`, is named "",
  and so is one like `=1`.
- Two spellings of one value, such as `a+b` and `a%20b`, or `x` and `x=`, aren't a supporting pair.
- A firm rule's count of pairs is the one on which it was adopted, so it may have beaten a rival with more
  than that. A rejection's is what the parameter would have on top of the site's firm rules, so a group
  that failed shows as parameters with too few pairs. A soft rule's counts are those under the final rules.
- A parameter with a soft rule leaves `rejected`. The other entries there, and `rules`, are the same with
  and without `--pairs-per-exception`.
- An exception counts once against each soft rule whose parameter's values, or presence, differ among its
  observed addresses. If those differ only in a parameter's escapes or place, it counts against none.
- A document with a pair on an exception still counts for a soft rule, if it has a pair on another page.
- No parameter is left out that could be added by itself as a soft rule. One is refused if it would make
  another soft rule fall short.
- Tags that always change together get soft rules despite a changed page, also where another parameter
  picks the article. They're tried as one, and compete with single parameters by their pairs.
- Soft rules are adopted in rounds. Where two don't qualify together, their pairs are compared on top of
  the rules from earlier rounds. The one with more pairs wins, even if it picks the article and that
  leaves tags unlearned.
- The report's exceptions are sorted by site, and then by the first address of their evidence.
- `together_with` also names an ignored parameter that's only escaped differently in a pair, or stands
  in another place. If two swap places, it names both.
- Fingerprints are compared exactly, and can't be blank. Spaces around an address or a fingerprint,
  blank lines and other columns of the history are passed over. A header that names either
  of the two columns twice is refused.
- A site is a scheme, a host and a port. So `http://` and `https://`, or a host with and without `www.`,
  each need their own evidence.
- `http://a\@b/` is on site b, as urllib.parse reads it, though a browser would go to a.
- A site is the same whatever the case of its ASCII letters, the user name or the zeros before its
  port. Other letters, and all that follows a `%` in the host, have to be written alike.
- An address needs a scheme and a host, and can't have a character below U+0020, such as a tab, or
  brackets around only part of its host.
- There's no limit on an address's parameters.
- The first invalid line stops the run, with nothing written.
- The report replaces its file all at once, before the list is printed. It can't be one of the inputs.
- If standard output is a file, it can't be an input or the report. With `> LIST`, the shell has
  emptied the list before the run can refuse.
