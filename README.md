# Query Parameters That Matter
People who collect a text corpus often fetch one article several times, under addresses that differ only
in a tracking tag or a session code. This command takes those duplicates off a list of addresses that are
still to be collected. It learns which query parameters each site ignores from a *history* of past
addresses, each with a *fingerprint* of the document that it gave, such as a hash of the text.

## Running it
Building needs Stet, Python 3.11 or later and a C compiler.

    stet build -o tmp/query-params

Keep the folder query-params.foreign beside the program. It has the Python that splits the addresses with
`urllib.parse`.

Give the program a history and a list. It saves what it learned in a report, prints the shorter list, and
sums up on standard error.

    $ cat example/list.txt
    https://news.example/story?id=4&session=e2
    https://news.example/story?id=4&session=f5
    https://news.example/story?id=1&session=f5
    https://blog.example/figs
    https://blog.example/figs?utm_source=feed&utm_medium=rss
    https://senate.example/minutes?session=119
    https://senate.example/minutes?session=120
    $ tmp/query-params example/history.csv example/list.txt --report tmp/report.json
    https://news.example/story?id=4&session=e2
    https://news.example/story?id=1&session=f5
    https://blog.example/figs
    https://senate.example/minutes?session=119
    https://senate.example/minutes?session=120
    query-params: adopted 3 rules, and kept 5 of 7 addresses

[That history](example/history.csv) shows that news.example ignores `session`, and that blog.example
ignores `utm_source` and `utm_medium`, so two addresses go. On senate.example, `session` picks the
document, so both of its addresses stay. To save the shorter list, add `> tmp/shorter.txt`.

- **The history** is CSV with the columns `address` and `fingerprint`. Quote an address that has a comma
  or a quote, and double the quotes inside it.
- **The list** has one address on each line. The first address of each document is printed, as written.
- **`--min-pairs N`** sets how many different documents have to [support a rule](#how-it-learns). The
  default is 3.
- **`--skip-collected`** also leaves out the documents that the history already has.
- **`--pairs-per-exception N`** allows [soft rules](#soft-rules), so that one changed page doesn't cost
  a site its rules. N is at least 1, and 5 is a good start.
- **`--ignore-fragments`** [sets fragments aside](#fragments), so that `/jam#comments` and `/jam` are
  duplicates. It leaves an app's routes, such as `#/jam`, in place.

The program exits with 1 for a mistake in an input, and names the first line that has one. It exits with 2
for a wrong option, a file that can't be read as UTF-8, or an output that would overwrite an input. Such a
run writes no report, and leaves its inputs as they were. It exits with 3 if output was lost, and with 141
if the list's reader went away.

## How it learns
A *rule* says that one site ignores one parameter. A *site* is a scheme, a host and a port, so `http://`
and `https://`, or a host with and without `www.`, each need their own evidence. Two addresses *merge* when
the rules and your options make them duplicates.

A rule needs `--min-pairs` supporting pairs. A *supporting pair* is two past addresses with the same
fingerprint that differ in that parameter, and otherwise only in ones that the site also ignores. One
document is one piece of evidence: a fingerprint gives a rule one pair at most, however many addresses or
paths had it. So one much-visited page teaches nothing, unless you pass `--min-pairs 1`.

A *conflict* is two past addresses with different fingerprints that the rules would merge. One is enough
to reject a *firm* rule, which is the only kind there is by default.

Each parameter is tried alone, then on top of the rules so far, and then together with the others that
lack pairs. That last step finds tags that only ever change together, as blog.example's do.

Where either of two parameters could have a firm rule but not both, their pairs are compared on top of the
site's other firm rules. The one with more pairs wins, and then the first by name. Where a group or more
than two compete, the choice is a guess.

## The report
The report is JSON. The rules are only as good as the history, so `rules` and `removed` are worth a look.
- `rules` gives each firm rule with its count of supporting pairs, at most one for each document, and
  `--min-pairs` of them as its `evidence`.
- `rejected` gives each parameter in the history that has no rule. The reason is a `conflict` or
  `too_few_pairs`.
- `removed` gives each address that was taken off the list, and the one that it's a `duplicate_of`.

A rule or a conflict also has `together_with`, which names the other parameters in which its pairs differ.
That's empty only where they differ in that one parameter alone.

## Soft rules
Front pages change, articles get corrected and fetches fail. With `--pairs-per-exception N`, the firm
rules are learned as usual, and then the other parameters may get *soft* rules.

In [this history](example/soft/history.csv), five stories ignore `session`, but the front page changed
between two visits. That conflict rejects a firm rule, so nothing is pruned. With the option, the story's
second address goes, and both of the front page's stay.

    $ tmp/query-params example/soft/history.csv example/soft/list.txt --report tmp/report.json
    https://news.example/story?id=6&session=c1
    https://news.example/story?id=6&session=c2
    https://news.example/?session=c1
    https://news.example/?session=c2
    query-params: adopted 0 rules, and kept 4 of 4 addresses
    $ tmp/query-params example/soft/history.csv example/soft/list.txt --report tmp/report.json \
        --pairs-per-exception 5
    https://news.example/story?id=6&session=c1
    https://news.example/?session=c1
    https://news.example/?session=c2
    query-params: adopted 0 rules and 1 soft rule with 1 exception, and kept 3 of 4 addresses

A *page* is all the addresses that both kinds of rule together would merge, and an *exception* is a page
with a conflict. An exception gives no supporting pairs, and counts once against each soft rule whose
parameter differs among its observed addresses. A soft rule needs `--min-pairs` pairs, and N for each
exception against it.

Only firm rules apply to the addresses that an exception *covers*, even ones that the history never saw. It
covers its page under every spelling of the site, and with any fragment or none. But an exception that's
on a [route](#fragments) covers only that route.

The report gains `pairs_per_exception`, `soft_rules`, each with its number of `exceptions`, and
`exceptions`, each with its `site`, the `parameters` that it counts against and a conflict as `evidence`.
In `removed`, `soft` is true where firm rules alone wouldn't merge the address with its `duplicate_of`,
so those are the ones to check by hand.

## Fragments
Links from feeds and browsers often end in `#comments`, `#top` or `#xtor=RSS-1`. Such addresses stay apart
unless you pass `--ignore-fragments`. Here it takes the second address of `/figs` off the list, and keeps
the app's two pages.

    $ tmp/query-params example/history.csv example/fragments/list.txt --report tmp/report.json
    https://blog.example/figs#comments
    https://blog.example/figs
    https://app.example/#/tea
    https://app.example/#/jam
    query-params: adopted 3 rules, and kept 4 of 4 addresses
    $ tmp/query-params example/history.csv example/fragments/list.txt --report tmp/report.json \
        --ignore-fragments
    https://blog.example/figs#comments
    https://app.example/#/tea
    https://app.example/#/jam
    query-params: adopted 3 rules, and kept 3 of 4 addresses

The fragment is everything from the first `#`. One that begins `#/` or `#!` is a *route*, and is never set
aside: each route, taken whole, is a page of its own, on which the rules apply as usual. Any other fragment
is an *anchor*.

The option sets anchors aside on every site, with no need for supporting pairs. It works together with both
kinds of rule and with `--skip-collected`, and the rules are learned as usual. The address that stays is
printed with its anchor. The report gains `ignore_fragments`, and a different anchor doesn't make a removal
`soft`.

Two past addresses with different fingerprints are still never merged. If the history has such a conflict
on a page, taken with all of its anchors, that page is pruned with more care, even for addresses that the
history never saw:
- Soft rules don't apply there. So addresses may stay that would go without the option.
- Where the conflict remains under firm rules alone, as with `/app#tea` and `/app#jam`, all anchors stay
  apart. The report doesn't list those pages.

## How a document can still be lost
- **A rule reaches values and paths that its evidence never showed.** If the history shows `page=1` to be
  the same as no `page`, and never shows `page=2`, then `page` looks ignored. So does a parameter whose
  values were only repeated or reordered, as in `?id=7` and `?id=7&id=7`.
- **Error pages aren't recognized,** and each counts as a document. If as many as the required pairs each
  came under several article numbers, `id` looks ignored. `--skip-collected` takes them for collected.
- **The wrong parameter can win,** by its pairs, by its name, or by the guess among a group or more than two.
- **A soft rule applies wherever no exception covers the address.** A parameter that really matters on only
  a few pages, such as `page`, can get one. An added parameter with no rule makes another page, so an
  exception on `/read?id=1` doesn't cover `/read?id=1&ref=x`, or even `/read?id=1&`.
- **An anchor may pick the document,** as in `/app#tea`. `--ignore-fragments` sets it aside unless that page
  has a conflict under firm rules alone. One between `/app?s=1#tea` and `/app?s=2#jam` isn't enough, unless
  `s` has a firm rule.
- **An ignored value hides all that follows it, up to the next `&` or `#`.** That may be a parameter, as in
  `?s=1;id=2`, or a second address on the same line of the list.
- **A stray quote in the history can join several rows into one,** and so hide a conflict.

## Time and memory
A million past addresses take 30 to 90 seconds and 1.2 GB besides Python's own, or up to 0.6 GB more with
soft rules. A year of hourly visits with bare timestamps, as in `/a7?1700007200`, takes 1 to 7 seconds. Two
things are slow. An address may have any number of parameters, but the time for a past one grows with the
square of the different ones, so one with 16,000 took 21 seconds. And a contrived chain of 200 soft rules,
each with pairs only on top of the last, took nearly three minutes beside a refused `id` in every address.

## What's proved
The compiler proves the statements below. None of them says that two addresses that merge give the same
document. Only the exact addresses in the history are safe from a wrong merge.

- Of the addresses that merge, the shorter list has exactly the first. It keeps your order and your
  spelling, apart from spaces around an address. `--skip-collected` also leaves out those that merge with
  a past address.
- Every other address has one entry in `removed`. Its `duplicate_of` merges with it, and is on the shorter
  list or in the history, as `found_in` says.
- With `--pairs-per-exception`, `soft` is true exactly when the two differ in more than their fragments
  and the parameters that have firm rules.
- Without `--ignore-fragments`, addresses merge exactly when they're on the same site and are written the
  same, apart from parameters for which that site has a rule. Where an exception covers them, that has to
  be a firm rule. On a site with no rules, only identical addresses merge.
- `--ignore-fragments` lets their anchors differ too, and nothing else. All such addresses merge, except
  on [a page with a conflict](#fragments) or one that an exception covers. The option never merges two past
  addresses with different fingerprints.
- With or without that option, no soft rule merges an address that an exception covers with any other.
- An address with a route merges only with addresses that have the same route.
- `--pairs-per-exception` leaves the firm rules as they are, and only shortens the list: two addresses
  that merge without it also merge with it. That holds with `--ignore-fragments` too.
- No path, query or fragment changes an address's site. Two parameters count as one only if their names
  are the same once their escapes are decoded.
- The printed list reads back as the same addresses. Pruning that with the same rules and options
  prints the same bytes.
- A run that succeeds uses the files and the options that you gave. It makes the report from the same
  rules and removals as the list, saves to the `--report` file, and then prints the list once.

The proofs don't cover reading the history's CSV, which addresses are refused, whether the search finds
any rules, or what the saved report says. Those are [only tested](#whats-only-tested).

## What's checked on every run
A failed check would be a bug, and stops the run before anything is written. It's proved that nothing
that breaks these gets past the checks.
- The adopted rules, taken together, merge no two observed addresses with different fingerprints.
- Every rule has the required number of supporting pairs, on its own site and with no fingerprint or
  address in two. So a parameter that was seen with fewer documents than that is never ignored.
- The pages that are treated as exceptions are exactly those with a conflict. Every soft rule has N pairs
  for each exception against it, and none of its pairs comes from one.
- The parts that Python gives join up to exactly the address that it was given. The site, the fragment,
  and each parameter's bounds, name and value are what the text says, as src/syntax.stet defines them.

## What's only tested
Tests check the statements below, and no proof does. Many of them run on generated histories and lists,
which have escapes, ports, respelled sites, anchors, routes, empty pieces, reordered parameters, error
pages and changed pages.
- The search for firm rules agrees with a slow model. It leaves out no parameter that could be added by
  itself, and gives true reasons for its rejections. Where there are conflicts, it may miss a group.
- The search for soft rules leaves out no parameter that could be added by itself, and finds tags that
  always change together. It may miss another group.
- The expected parameter wins where two aren't safe together or don't qualify together.
- A year of bare timestamps takes under 20 seconds, on feeds and pages of many shapes.
- The saved report's evidence, counts, exceptions, `together_with` and removals are true of the history,
  and the printed list is what its rules give.
- `--ignore-fragments` leaves the report's rules, rejections and exceptions as they are.
- A second run on the same history learns the same rules. Reordering or repeating its rows makes no
  difference to the rules, the exceptions, the rejections or their evidence.
- Invalid addresses are refused, and the others pass the check on Python's parts.
- The history's CSV is read correctly in many layouts, and its first mistake is the one that's named.
- Neither output overwrites an input or the other output, and the report is replaced all at once.
- The messages and exit codes are as described, and the examples on this page print what they show.
