// Compares learning and pruning with a slow model on generated corpora. The model has its own
// addresses, and looks at every pair of them.
import ./address { split_all }
import ./learn { Findings }
import ./prune
import ./samples { history_of }

type Site = one | two
type Name = x | y | z
type Small = Int where 0 <= it <= 2
type Required = Int where 1 <= it <= 3

// A parameter with no value is written blank.
data Link { site: Site, page: Bool, query: List<(Name, Small?)> }
data Visit { link: Link, fingerprint: Text }

fn Link.text(self) -> Text {
  query = @query.map(((name, value)) => "{name}={value.map(n => "{n}") else ""}").join("&")
  "http://{@site}/{@page}{if query == "" { "" } else { "?" }}{query}"
}

fn Link.without(self, names: [Name]) -> Link {
  Link { ..self, query: @query.filter(((name, _)) => not names.has(name)) }
}

fn Link.values(self, wanted: Name) -> List<Small?> {
  @query.filter(((name, _)) => name == wanted).map(((_, value)) => value)
}

// A document depends only on the parameters that `matter`, until it's revised. Each parameter in a
// query brings its `companion` along, so that some only ever change together.
data Corpus { links: List<Link>, matter: List<Name>, companion: Name?, revised: List<Link> }

fn Corpus.visits(self) -> List<Visit> {
  visits = @links.map(plain => {
    var link = copy plain
    link.query.truncate(2)
    if @companion is some(name) and link.query.first() is some((_, value)) {
      link.query.push((name, value))
    }

    Visit { link, fingerprint: link.without(Name.all.filter(name => not @matter.has(name))).text() }
  })

  visits + @revised.first_items(1).map(link => Visit { link, fingerprint: "revised" })
}

fn is_safe(visits: [Visit], ignored: [Name]) -> Bool {
  visits.all(a => visits.all(b => {
    a.link == b.link
      or a.fingerprint == b.fingerprint
      or a.link.without(ignored) != b.link.without(ignored)
  }))
}

fn is_pair(a: Visit, b: Visit, ignored: [Name], name: Name) -> Bool {
  a.fingerprint == b.fingerprint
    and a.link.without(ignored) == b.link.without(ignored)
    and a.link.values(name) != b.link.values(name)
}

// Counts the most pairs that share no address, by pairing off the two with the fewest partners
// left.
fn support(visits: [Visit], ignored: [Name], name: Name) -> Int {
  var left = Set.of(visits).keys(), pairs = 0
  loop {
    partners = left.map(a => left.filter(b => is_pair(a, b, ignored, name)))
    usable = List.filled_by(left.size, at => at).filter(at => not partners[at].is_empty())
    first = usable.min_by(at => partners[at].size) else return pairs
    second = usable.filter(at => partners[first].has(left[at])).min_by(at => partners[at].size)
      else panic("a partner's partner is usable")
    _ = left.remove(max(first, second))
    _ = left.remove(min(first, second))
    pairs += 1
  }
}

fn learn_from(visits: [Visit], required: Required) -> Findings {
  learn.learn(history_of(visits.map(visit => "{visit.link.text()},{visit.fingerprint}")), required)
}

fn ignored_on(findings: Findings, site: Site) -> List<Name> {
  Name.all.filter(
    name => findings.rules.by_site.get("http://{site}") is some(rules) and rules.has(name.name)
  )
}

test "the rules are safe and supported, and none could be added" (
  corpus: Corpus,
  required: Required,
) {
  findings = learn_from(corpus.visits(), required)
  for site in Site.all {
    visits = corpus.visits().filter(visit => visit.link.site == site)
    ignored = ignored_on(findings, site)
    expect is_safe(visits, ignored)
    for name in Name.all {
      more = ignored + [name]
      expect ignored.has(name)
        == (is_safe(visits, more) and support(visits, more, name) >= required)
    }

    // If all that have enough support together are also safe together, all are adopted.
    var widest = copy Name.all[..]
    for _ in Name.all {
      widest = widest.filter(name => support(visits, widest, name) >= required)
    }

    if is_safe(visits, widest) { expect ignored == widest }
  }
}

test "every rejection gives a true reason" (corpus: Corpus, required: Required) {
  visits = corpus.visits()
  findings = learn_from(visits, required)
  for rejection in findings.rejections {
    site = Site.from_name(rejection.site.trim_prefix("http://")) else panic("an unknown site")
    name = Name.from_name(rejection.parameter) else panic("an unknown parameter")
    more = ignored_on(findings, site) + [name]
    match rejection.reason {
      :conflict(pair) => expect not is_safe([visits[pair.first], visits[pair.second]], more)
      :too_few_pairs(count) => expect count
          == support(visits.filter(visit => visit.link.site == site), more, name)
        and count < required
    }
  }
}

test "a site's rules don't depend on other sites, or on the rows' order or repeats" (
  corpus: Corpus,
) {
  visits = corpus.visits()
  own = visits.filter(visit => visit.link.site == :one)
  expect ignored_on(learn_from(visits, 1), :one)
    == ignored_on(learn_from(own.reversed() + own, 1), :one)
}

test "the first address of each document is kept, and pruning again changes nothing" (
  corpus: Corpus,
  list: List<Link>,
) {
  findings = learn_from(corpus.visits(), 1)
  var documents = List<Link>(), expected = List<Text>()
  for link in list {
    document = link.without(ignored_on(findings, link.site))
    if not documents.has(document) { expected.push(link.text()) }
    documents.push(document)
  }

  expect pruned(findings, list.map(link => link.text())) == expected
  expect pruned(findings, expected) == expected
}

fn pruned(findings: Findings, texts: [Text]) -> List<Text> {
  prune.prune(findings.rules, [], split_all(texts)).kept.map(address => address.text)
}
