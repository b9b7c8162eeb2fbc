// Compares learning and pruning with a slow model on generated corpora. The model has its own
// addresses, and looks at every pair of them.
import ./address { split_all }
import ./corpus { Corpus, Link, Name, Site, Visit, Wanted, csv_rows, parameter_named, site_named }
import ./learn { Findings }
import ./prune
import ./samples { address_of, history_of }

pub type Required = Int where 1 <= it <= 3

pub fn is_safe(visits: [Visit], ignored: [Name]) -> Bool {
  visits.all(a => visits.all(b => {
    a.link == b.link
      or a.fingerprint == b.fingerprint
      or a.link.without(ignored) != b.link.without(ignored)
  }))
}

pub fn is_pair(a: Visit, b: Visit, ignored: [Name], name: Name) -> Bool {
  a.fingerprint == b.fingerprint
    and a.link.without(ignored) == b.link.without(ignored)
    and a.link.values(name) != b.link.values(name)
}

// Counts the documents that have a supporting pair.
pub fn support(visits: [Visit], ignored: [Name], name: Name) -> Int {
  paired = visits.filter(a => visits.any(b => is_pair(a, b, ignored, name)))
  Set.of(paired.map(visit => visit.fingerprint)).size
}

pub fn subsets(names: [Name]) -> List<List<Name>> {
  var found: List<List<Name>> = [[]]
  for name in names { found.append(found.map(subset => subset + [name])) }
  found
}

// One site's history and rules, as the ticket on soft rules words them.
pub data Model { visits: List<Visit>, firm: List<Name>, soft: List<Name> }

pub fn Model.page(self, link: Link) -> Link { link.without(@firm + @soft) }

pub fn Model.visits_on(self, page: Link) -> List<Visit> {
  @visits.filter(visit => @page(visit.link) == page)
}

pub fn Model.exceptions(self) -> List<Link> {
  Set.of(@visits.map(visit => @page(visit.link))).keys().filter(page => {
    seen = @visits_on(page)
    seen.any(a => seen.any(b => a.link != b.link and a.fingerprint != b.fingerprint))
  })
}

pub fn Model.counts_against(self, page: Link, name: Name) -> Bool {
  Set.of(@visits_on(page).map(visit => visit.link.values(name))).size > 1
}

pub fn Model.exceptions_against(self, name: Name) -> Int {
  @exceptions().count(page => @counts_against(page, name))
}

pub fn Model.pairs(self, name: Name) -> Int {
  exceptions = @exceptions()
  support(@visits.filter(visit => not exceptions.has(@page(visit.link))), @firm + @soft, name)
}

pub fn Model.qualifies(self, required: Int, per_exception: Int) -> Bool {
  @soft.all(name => @pairs(name) >= max(required, per_exception * @exceptions_against(name)))
}

pub fn Model.adding(self, names: [Name]) -> Model { Model { ..self, soft: @soft + names } }

fn Model.is_covered(self, link: Link) -> Bool {
  @exceptions().any(exception => {
    Link { ..exception, is_respelled: link.is_respelled, fragment: link.fragment } == @page(link)
      and (not exception.fragment.is_route or exception.fragment == link.fragment)
  })
}

// Two links merge if this is the same for both.
pub fn Model.document(self, link: Link) -> (Link, Link?) {
  page = @page(link)
  (page, if @is_covered(link) { link.without(@firm) } else { none })
}

// The same with --ignore-fragments. It sets aside as much as it can without a conflict.
pub fn Model.document_ignoring_anchor(self, link: Link) -> (Link, Link?) {
  page = @page(link).without_anchor()
  if not @conflicts_around(link, @firm + @soft) and not @is_covered(link) { return (page, none) }

  firm = link.without(@firm)
  (page, if @conflicts_around(link, @firm) { firm } else { firm.without_anchor() })
}

fn Model.conflicts_around(self, link: Link, ignored: [Name]) -> Bool {
  rest = link.without(ignored).without_anchor()
  seen = @visits.filter(visit => visit.link.without(ignored).without_anchor() == rest)
  seen.any(a => seen.any(b => a.link != b.link and a.fingerprint != b.fingerprint))
}

pub fn learn_from(visits: [Visit], required: Required) -> Findings {
  learn.learn(history_of(csv_rows(visits)), required)
}

pub fn ignored_on(findings: Findings, site: Site) -> List<Name> {
  Name.all.filter(name => findings.rules.firm.get(site.key) is some(rules) and rules.has(name.key))
}

test "an address is split into the parts that it was built from" (link: Link) {
  address = address_of(link.text())
  expect address.parts.site == link.site.key and address.parts.fragment == link.fragment.text
  expect address.parts.parameters.map(each => each.name)
    == link.query.map(each => copy each.name.key)
  for first, a in address.parts.parameters {
    for second, b in address.parts.parameters {
      expect (a.value == b.value) == (link.query[first].value == link.query[second].value)
    }
  }
}

test "the rules are safe and supported, and none could be added" (
  corpus: Corpus,
  required: Required,
) {
  findings = learn_from(corpus.visits(), required)
  for site in Site.all {
    visits = corpus.visits().filter(visit => visit.link.site == site)
    ignored = ignored_on(findings, site)
    expect is_safe(visits, ignored)
    for name in Name.all {
      more = ignored + [name]
      expect ignored.has(name)
        == (is_safe(visits, more) and support(visits, more, name) >= required)
    }

    // If all that have enough support together are also safe together, all are adopted.
    var widest = copy Name.all[..]
    for _ in Name.all {
      widest = widest.filter(name => support(visits, widest, name) >= required)
    }

    if is_safe(visits, widest) { expect ignored == widest }
  }
}

test "the best supported parameter that's safe alone is ignored, unless a rival beats it" (
  corpus: Corpus,
) {
  findings = learn_from(corpus.visits(), 1)
  for site in Site.all {
    visits = corpus.visits().filter(visit => visit.link.site == site)
    usable = Name.all.filter(name => is_safe(visits, [name]) and support(visits, [name], name) > 0)
    if usable.min_by(name => (-support(visits, [name], name), name.key)) is some(best) {
      ignored = ignored_on(findings, site)
      if ignored.has(best) { continue }

      // A rival's pairs count on top of the site's other rules.
      expect not is_safe(visits, ignored + [best])
      expect ignored.any(
        rival => (-support(visits, ignored, rival), rival.key)
          < (-support(visits, [best], best), best.key)
      )
    }
  }
}

test "every rejection gives a true reason" (corpus: Corpus, required: Required) {
  visits = corpus.visits()
  findings = learn_from(visits, required)
  for rejection in findings.rejections {
    site = site_named(rejection.site)
    name = parameter_named(rejection.parameter)
    more = ignored_on(findings, site) + [name]
    match rejection.reason {
      :conflict(pair) => expect not is_safe([visits[pair.first], visits[pair.second]], more)
      :too_few_pairs(count) => expect count
          == support(visits.filter(visit => visit.link.site == site), more, name)
        and count < required
    }
  }
}

test "a site's rules don't depend on other sites, or on the rows' order or repeats" (
  corpus: Corpus,
) {
  visits = corpus.visits()
  own = visits.filter(visit => visit.link.site == :one)
  expect ignored_on(learn_from(visits, 1), :one)
    == ignored_on(learn_from(own.reversed() + own, 1), :one)
}

test "the first address of each document is kept, and pruning again changes nothing" (
  corpus: Corpus,
  wanted: Wanted,
) {
  list = wanted.list(corpus.visits())
  findings = learn_from(corpus.visits(), 1)
  var documents = List<Link>(), expected = List<Text>()
  for link in list {
    document = link.without(ignored_on(findings, link.site))
    if not documents.has(document) { expected.push(link.text()) }
    documents.push(document)
  }

  expect pruned(findings, list.map(link => link.text())) == expected
  expect pruned(findings, expected) == expected
}

fn pruned(findings: Findings, texts: [Text]) -> List<Text> {
  prune.prune(findings.rules, [], split_all(texts)).kept.map(address => address.text)
}
