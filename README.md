# Query Parameters That Matter
Learns from past addresses and their content fingerprints which query parameters each site ignores,
and uses that to prune duplicates from a list of addresses still to collect.

    stet build -o tmp/query-params
    tmp/query-params example/history.csv example/list.txt --report tmp/report.json > tmp/shorter.txt

Building needs Python 3.11 or later and a C compiler. Keep the folder query-params.foreign beside the
program. It has the Python that splits the addresses with `urllib.parse`.

In the example, news.example ignores `session`, but on senate.example it picks the document.
blog.example ignores `utm_source` and `utm_medium`, which only ever change together.

- **The history** is CSV with the columns `address` and `fingerprint`. Quote an address that has a comma.
- **The list** has one address on each line. The first address of each document is printed, as written.
- **`--min-pairs N`** is the number of supporting pairs that a rule needs, 3 by default.
- **`--skip-collected`** also leaves out the documents that the history already has.
- **The report** is JSON. `rules` has each rule's count of pairs, and N of them as its `evidence`.
  `rejected` has every other parameter in the history, with a `conflict` or `too_few_pairs`.
  `together_with` names the other parameters in which the pairs differ, so it's empty for a parameter
  that was judged alone. `removed` has each pruned address and the one that stands for it.

It exits with 1 for a mistake in an input, whose line it names, with 2 for a wrong option or a file
that can't be read as UTF-8, and with 3 if output was lost. A million past addresses and a list of
600,000 took about 40 seconds, and 1.2 GB besides Python's own.

## How it learns
A rule says that one site ignores one parameter. A *supporting pair* is two past addresses with the
same fingerprint that differ in that parameter, and otherwise only in ones that the site also ignores.
No address counts twice for a rule. A *conflict* is two addresses with different fingerprints that the
rules would merge, and one is enough to reject a rule.

Each parameter is tried alone, then on top of the rules so far, and then together with the others that
lack pairs. The rules are only as good as the history: if it shows `page=1` to be the same as no
`page`, and never shows `page=2`, then `page` looks ignored. `rules` and `removed` are worth a look.

## What's proved
These hold of addresses once they've been read and split.
- Pruning a pruned list, with the same rules and options, gives exactly the same list.
- Every listed address is kept, or merges with one that's kept or, on request, was collected. No two
  that are kept merge, and each was on the list.
- Addresses merge only if they're on the same site and are written the same, apart from parameters
  for which that site has a rule.

## What's checked on every run
A failed check would be a bug, and stops the run before anything is written. It's proved that nothing
that breaks these gets past the checks.
- The adopted rules, taken together, merge no two observed addresses with different fingerprints.
- Every rule has the required number of supporting pairs.
- The parts that Python gives join up to exactly the address that it was given.

## What's only tested
- That the search finds rules. Against a slow model, it leaves out no parameter that could be added by
  itself, and gives true reasons for its rejections. Where there are conflicts, it may miss a group.
- Which site an address is on, and its parameters' names and values.
- Reading the files, the order of the shorter list, printing it, and the report.
