# Notes

## Open questions about the spec
- **Is an address a duplicate if the history already has its document?** The curators may mean to
  collect it again, so it stays on the list unless they pass `--skip-collected`.
- **May one address count in several supporting pairs?** Not in one rule's. Otherwise a single odd
  address, paired with each of a hundred others, would look like a hundred pieces of evidence.
- **What is a site?** The narrowest reading is taken: a scheme, a host and a port. So `http://` and
  `https://`, or a host with and without `www.`, each need their own evidence.
- **Should the shorter list have the ignored parameters taken out?** It doesn't. A site may need a
  session code to be there whatever its value, so the first address of each document stays as written.

## Rules that must always hold
1. The adopted rules, taken together, never merge two observed addresses with different fingerprints.
2. No rule is adopted with fewer supporting pairs than I asked for.
3. A rule applies only to its own site.
4. Applying the rules twice gives exactly the same list as applying them once.
5. No document drops off my list: an address goes only if another stands for it, and the two differ
   in nothing but parameters that their site ignores.
6. The shorter list holds only addresses that I wrote, as I wrote them, with their blank and repeated
   parameters.
