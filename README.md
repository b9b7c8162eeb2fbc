# Query Parameters That Matter
Learns from past addresses and their content fingerprints which query parameters each site ignores,
and uses that to prune duplicates from a list of addresses still to collect.

    stet build -o tmp/query-params
    tmp/query-params example/history.csv example/list.txt --report tmp/report.json > tmp/shorter.txt

Building needs Python 3.11 or later and a C compiler. Keep the folder query-params.foreign beside the
program. It has the Python that splits the addresses with `urllib.parse`.

In the example, news.example ignores `session`, but on senate.example it picks the document.
blog.example ignores `utm_source` and `utm_medium`, which only ever change together.

- **The history** is CSV with the columns `address` and `fingerprint`. Quote an address that has a comma
  or a quote, and double the quotes inside it.
- **The list** has one address on each line. The first address of each document is printed, as written.
- **`--min-pairs N`** is the number of supporting pairs that a rule needs, 3 by default. Each has to
  come from a different document.
- **`--pairs-per-exception N`** allows [soft rules](#soft-rules), so that one changed page doesn't cost
  a site its rules. N is at least 1, and 5 is a good start.
- **`--skip-collected`** also leaves out the documents that the history already has.
- **`--ignore-fragments`** [sets fragments aside](#fragments), so that `/jam#comments` and `/jam` are
  duplicates. It leaves an app's routes, such as `#/jam`, in place.
- **The report** is JSON. `rules` has each rule's count of pairs, and N of them as its `evidence`.
  `rejected` has each parameter in the history with no rule, and a `conflict` or `too_few_pairs`.
  `together_with` names the other parameters in which the pairs differ, so it's empty only where they
  differ in that one alone. `removed` has each pruned address and the one that stands for it.

It exits with 1 for a mistake in an input, whose line it names, with 2 for a wrong option or a file
that can't be read as UTF-8, with 3 if output was lost, and with 141 if the list's reader went away.

A million past addresses and a list of 600,000 took 40 to 55 seconds, and 1.2 GB besides Python's own.
The time for a past address grows with the square of its number of different parameters: one with
2,000 took 0.3 seconds, and one with 16,000 took 21.

With `--pairs-per-exception`, a million past addresses took 30 to 90 seconds, and up to 0.6 GB more.
Refused parameters are tried again after each round of new soft rules on their pages. So a contrived chain
of 200, each with pairs only on top of the last, took nearly three minutes beside a refused `id` in every
address.

A year of hourly visits with bare timestamps, as in `/a7?1700007200`, has 8,760 parameter names. With
either kind of rule, such histories of up to 135,000 rows took 1 to 7 seconds.

With `--ignore-fragments`, a million past addresses and a list of 1,250,000 took about 50 seconds, which
is up to 5 more than without it.

## How it learns
A rule says that one site ignores one parameter. A *supporting pair* is two past addresses with the
same fingerprint that differ in that parameter, and otherwise only in ones that the site also ignores.
One document is one piece of evidence: a fingerprint gives a rule one pair at most, however many
addresses or paths had it, and the report counts in the same way. So one much-visited page teaches
nothing, unless you pass `--min-pairs 1`. A *conflict* is two addresses with different fingerprints that
the rules would merge, and one is enough to reject a *firm* rule, the only kind there is by default.

Each parameter is tried alone, then on top of the rules so far, and then together with the others that
lack pairs. The rules are only as good as the history, so `rules` and `removed` are worth a look.

Where either of two parameters could have a firm rule but not both, their pairs are compared on top of the
site's other firm rules. More pairs wins, and then the first by name. Where a group or more than two
compete, the choice is a guess.

## Soft rules
Front pages change, articles get corrected and fetches fail. With `--pairs-per-exception N`, the firm
rules are learned as usual, and then the other parameters may get *soft* rules.

    tmp/query-params history.csv list.txt --report tmp/report.json --pairs-per-exception 5

A *page* is all the addresses that both kinds of rule together would merge, and an *exception* is a page
with a conflict. An exception gives no supporting pairs, and counts once against each soft rule whose
parameter differs among its observed addresses. A soft rule needs `--min-pairs` pairs, and N for each
exception against it.

Only firm rules apply to the addresses that an exception *covers*, even ones that the history never saw. It
covers its page under every spelling of the site, and with any fragment or none. But an exception that's
on a [route](#fragments) covers only that route.

The report gains `pairs_per_exception`, `soft_rules`, each with its number of `exceptions`, and
`exceptions`, each with its `site`, the `parameters` that it counts against and a conflict as `evidence`.
In `removed`, `soft` is true where firm rules alone wouldn't merge the address with its `duplicate_of`,
so those are the ones to check by hand.

## Fragments
Links from feeds and browsers often end in `#comments`, `#top` or `#xtor=RSS-1`.

    tmp/query-params history.csv list.txt --report tmp/report.json --ignore-fragments

The fragment is everything from the first `#`. One that begins `#/` or `#!` is a *route*, and is never set
aside: each route, taken whole, is a page of its own, on which the rules apply as usual. Any other fragment
is an *anchor*.

The option sets anchors aside on every site, with no need for supporting pairs. It works together with both
kinds of rule and with `--skip-collected`, and the rules are learned as usual. The address that stays is
printed with its anchor. The report gains `ignore_fragments`, and a different anchor doesn't make a removal
`soft`.

Two past addresses with different fingerprints are still never merged. If the history has such a conflict
on a page, taken with all of its anchors, that page is pruned with more care, even for addresses that the
history never saw:
- Soft rules don't apply there. So addresses may stay that would go without the option.
- Where the conflict remains under firm rules alone, as with `/app#tea` and `/app#jam`, all anchors stay
  apart. The report doesn't list those pages.

## How a document can still be lost
- **A rule reaches values and paths that its evidence never showed.** If the history shows `page=1` to be
  the same as no `page`, and never shows `page=2`, then `page` looks ignored. So does a parameter whose
  values were only repeated or reordered, as in `?id=7` and `?id=7&id=7`.
- **Error pages aren't recognized,** and each counts as a document. If as many as the required pairs each
  came under several article numbers, `id` looks ignored. `--skip-collected` takes them for collected.
- **The wrong parameter can win,** by its pairs, by its name, or by the guess among a group or more than two.
- **A soft rule applies wherever no exception covers the address.** A parameter that really matters on only
  a few pages, such as `page`, can get one. An added parameter with no rule makes another page, so an
  exception on `/read?id=1` doesn't cover `/read?id=1&ref=x`, or even `/read?id=1&`.
- **An anchor may pick the document,** as in `/app#tea`. `--ignore-fragments` sets it aside unless that page
  has a conflict under firm rules alone. One between `/app?s=1#tea` and `/app?s=2#jam` isn't enough, unless
  `s` has a firm rule.
- **An ignored value hides all that follows it, up to the next `&` or `#`.** That may be a parameter, as in
  `?s=1;id=2`, or a second address on the same line of the list.
- **A stray quote in the history can join several rows into one,** and so hide a conflict.

## What's proved
Two addresses *merge* when the rules and your options make them duplicates. That doesn't prove that they
give the same document. Only the exact addresses in the history are safe from a wrong merge.

- Of the addresses that merge, the shorter list has exactly the first. It keeps your order and your
  spelling, apart from spaces around an address. `--skip-collected` also leaves out those that merge with
  a past address.
- Every other address has one entry in `removed`. Its `duplicate_of` merges with it, and is on the shorter
  list or in the history, as `found_in` says.
- With `--pairs-per-exception`, `soft` is true exactly when the two differ in more than their fragments
  and the parameters that have firm rules.
- Without `--ignore-fragments`, addresses merge exactly when they're on the same site and are written the
  same, apart from parameters for which that site has a rule. Where an exception covers them, that has to
  be a firm rule. On a site with no rules, only identical addresses merge.
- `--ignore-fragments` lets their anchors differ too, and nothing else. All such addresses merge, except
  on [a page with a conflict](#fragments) or one that an exception covers. The option never merges two past
  addresses with different fingerprints.
- With or without that option, no soft rule merges an address that an exception covers with any other.
- An address with a route merges only with addresses that have the same route.
- `--pairs-per-exception` leaves the firm rules as they are, and only shortens the list: two addresses
  that merge without it also merge with it. That holds with `--ignore-fragments` too.
- No path, query or fragment changes an address's site. Two parameters count as one only if their names
  are the same once their escapes are decoded.
- The printed list reads back as the same addresses. Pruning that with the same rules and options
  prints the same bytes.
- A run that succeeds uses the files and the options that you gave. It makes the report from the same
  rules and removals as the list, saves to the `--report` file, and then prints the list once.

The proofs don't cover reading the history's CSV, which addresses are refused, whether the search finds
any rules, or what the saved report says. Those are [only tested](#whats-only-tested).

## What's checked on every run
A failed check would be a bug, and stops the run before anything is written. It's proved that nothing
that breaks these gets past the checks.
- The adopted rules, taken together, merge no two observed addresses with different fingerprints.
- Every rule has the required number of supporting pairs, on its own site and with no fingerprint or
  address in two. So a parameter that was seen with fewer documents than that is never ignored.
- The pages that are treated as exceptions are exactly those with a conflict. Every soft rule has N pairs
  for each exception against it, and none of its pairs comes from one.
- The parts that Python gives join up to exactly the address that it was given. The site, the fragment,
  and each parameter's bounds, name and value are what the text says, as src/syntax.stet defines them.

## What's only tested
The generated histories and lists have escapes, ports, respelled sites, anchors, routes, empty pieces,
reordered parameters, error pages and changed pages.
- That the search finds rules. Against a slow model, it leaves out no parameter that could be added by
  itself, and gives true reasons for its rejections. Where there are conflicts, it may miss a group.
- That the search finds soft rules. It leaves out no parameter that could be added by itself, and finds
  tags that always change together. It may miss another group.
- Which of two parameters wins, where they aren't safe together or don't qualify together.
- That a year of bare timestamps takes under 20 seconds, on feeds and pages of many shapes.
- The report as it's saved. Its evidence, counts, exceptions, `together_with` and removals are compared
  with generated histories, and the printed list with what its rules give.
- That `--ignore-fragments` leaves the report's rules, rejections and exceptions as they are.
- That a second run on the same history learns the same rules, and that the order of its rows makes no
  difference to the rules, the exceptions, the rejections or their evidence.
- Which addresses are refused, and that the others pass the check on Python's parts.
- Reading the history's CSV, in generated layouts and with generated mistakes.
- That neither output overwrites an input or the other output, and that the report is replaced all at
  once.
- The messages and exit codes.
