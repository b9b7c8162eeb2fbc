# Notes

## Open questions about the spec
- **May all of a rule's pairs come from one document?** They may, and that can cost real documents.
  If `?id=1` to `?id=6` all gave one "not found" page, and no two live articles differ in `id` alone,
  then `id` is ignored, and a list of `?id=100` and `?id=101` loses the second. Asking for pairs from
  different documents would stop that, but nothing could be learned from one much-visited page.
- **If two parameters are each safe to ignore but not both, should either be?** The one with more pairs
  is, and then the first by name. One of them does change the document, so a wrong choice loses some.
  Ignoring neither would only leave duplicates.
- **Does every group have to be found?** One can be missed if a parameter that matters has as many
  pairs, as `id` has beside `sid` and `token` when only dead pages were seen twice. Duplicates then
  stay on the list. A complete search could take exponential time.
- **Should anything but the query be learned?** Nothing is, so addresses that differ only in a
  `;jsessionid=` in the path, or in their fragment, all stay on the list.
- **Whose address is `http://a\@b/`?** It's on b, as urllib.parse reads it, so b's rules prune it. A
  browser would go to a. It could be refused instead, which would stop the run.
- **Should an address with thousands of parameters be refused?** None is, though it's slow (README.md).
- **Is an address a duplicate if the history already has its document?** The curators may mean to
  collect it again, so it stays on the list unless they pass `--skip-collected`.
- **May one address count in several supporting pairs?** Not in one rule's. Otherwise a single odd
  address, paired with each of a hundred others, would look like a hundred pieces of evidence.
- **What is a site?** The narrowest reading is taken: a scheme, a host and a port. So `http://` and
  `https://`, or a host with and without `www.`, each need their own evidence.
- **Should the shorter list have the ignored parameters taken out?** It doesn't. A site may need a
  session code to be there whatever its value, so the first address of each document stays as written.

## Rules that must always hold
1. The adopted rules, taken together, never merge two observed addresses with different fingerprints.
2. No rule is adopted with fewer supporting pairs than I asked for.
3. A rule applies only to its own site.
4. Applying the rules twice gives exactly the same list as applying them once.
5. No document drops off my list: an address goes only if another stands for it, and the two differ
   in nothing but parameters that their site ignores.
6. The shorter list holds only addresses that I wrote, as I wrote them, with their blank and repeated
   parameters. It has the first address of each document, in my order.
7. What the report shows me is true of my history and my list.

## Other rules that a user would notice
- The order of the history's rows, and repeated rows, make no difference to the rules.
- A rule covers every path on its site, whichever paths its evidence came from.
- A parameter that was learned as part of a group is also ignored where it appears without the others.
- An address that was observed with two fingerprints conflicts with any other observed address that a
  rule would merge it with. By itself, it blocks no rule, and it's pruned like any other.
- Only whole query parameters, between `&`s, are ever ignored. Addresses stay apart if they differ in
  their path, fragment, letter case, escapes or the order of their other parameters.
- A rule covers every use of its parameter, blank or repeated, however its name is escaped. Names are
  case-sensitive, and the report shows them percent-encoded. An empty piece, as in `?a&&b`, is named "",
  and so is one like `=1`.
- Two spellings of one value, such as `a+b` and `a%20b`, or `x` and `x=`, aren't a supporting pair.
- A rule's count of pairs is the one on which it was adopted. A rejection's is what the parameter would
  have on top of the site's rules, so a group that failed shows as parameters with too few pairs.
- `together_with` also names an ignored parameter that's only escaped differently in a pair, or stands
  in another place. If two swap places, it names both.
- Fingerprints are compared exactly, and can't be blank. Spaces around an address or a fingerprint,
  blank lines and other columns of the history are passed over. A header that names either
  of the two columns twice is refused.
- A site is the same whatever the case of its ASCII letters, the user name or the zeros before its
  port. Other letters, and all that follows a `%` in the host, have to be written alike.
- An address needs a scheme and a host, and can't have a character below U+0020, such as a tab, or
  brackets around only part of its host.
- The first invalid line stops the run, with nothing written.
- The report replaces its file all at once, before the list is printed. It can't be one of the inputs.
- If standard output is a file, it can't be an input or the report. With `> LIST`, the shell has
  emptied the list before the run can refuse.
