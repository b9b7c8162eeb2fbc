// Generated histories and lists. A Link is built from parts that are known, so the tests that use
// it never ask the program's parser what an address means.

import random

// Each of these has a `usual` spelling and an `other` one. `key` is how the report shows it.
pub table Site | key: Str              | usual: Str            | other: Str {
  one          | "http://a.example"    | "http://a.example"    | "HTTP://b.example:81@A.Example:"
  two          | "http://a.example:81" | "http://a.example:81" | "http://a.example:081"
}

pub table Name | key: Str     | usual: Str | other: Str {
  x            | "x"          | "x"        | "%78"
  y            | "X[]"        | "X[]"      | "X%5b%5D"
  z            | "x%20%C3%A9" | "x+é"      | "x%20%c3%a9"
  nameless     | ""           | ""         | ""
}

// With no name, the other spelling of a blank value makes an empty piece.
pub table Value | usual: Str   | other: Str {
  blank         | "="          | ""
  words         | "=a+b,%26=?" | "=a%20b%2C%26%3D%3f"
  high_byte     | "=%FE%"      | "=%fe%25"
  other_byte    | "=%FF%"      | "=%ff%25"
}

pub table Fragment | text: Str | is_route: Bool {
  absent           | ""        | false
  empty            | "#"       | false
  like_query       | "#?x=1&x" | false
  like_route       | "##/"     | false
  slash            | "#/"      | true
  bang             | "#!?x=1#" | true
}

pub data Piece { name: Name, value: Value, is_respelled: Bool = false }

// Different Links have different texts.
pub data Link {
  site: Site,
  page: Bool,
  query: List<Piece>,
  is_respelled: Bool = false,
  fragment: Fragment = :absent,
}

pub data Visit { link: Link, fingerprint: Text }

fn Piece.text(self) -> Text {
  if @is_respelled { "{@name.other}{@value.other}" } else { "{@name.usual}{@value.usual}" }
}

pub fn Link.text(self) -> Text {
  site = if @is_respelled { @site.other } else { @site.usual }
  query = if @query.is_empty() { "" } else { "?" + @query.map(piece => piece.text()).join("&") }
  "{site}/{@page}{query}{@fragment.text}"
}

pub fn Link.without(self, names: [Name]) -> Link {
  Link { ..self, query: @query.filter(piece => not names.has(piece.name)) }
}

pub fn Link.without_anchor(self) -> Link {
  Link { ..self, fragment: if @fragment.is_route { @fragment } else { :absent } }
}

pub fn Link.values(self, name: Name) -> List<Value> {
  @query.filter(piece => piece.name == name).map(piece => piece.value)
}

// Links that are drawn apart would hardly ever be alike, with all those spellings. So they start
// plain, and each Variant adds one that's a single change away from an earlier one.
pub data PlainLink { site: Site, page: Bool, query: List<(Name, Value)> }
pub data Variant { of: u8, change: Change }

pub type Change =
  | add(Piece)
  | set_value(Value)
  | respell_piece
  | move_piece
  | respell_site
  | set_site(Site)
  | set_fragment(Fragment)

fn PlainLink.link(self) -> Link {
  Link { site: @site, page: @page, query: @query.map(((name, value)) => Piece { name, value }) }
}

fn Link.changed(self, change: Change) -> Link {
  var link = copy self
  match change {
    :add(piece) => link.query.push(piece)
    :set_value(value) => if link.query.size > 0 { link.query[0].value = value }
    :respell_piece => if link.query.pop() is some(last) {
      link.query.push(Piece { ..last, is_respelled: not last.is_respelled })
    }
    :move_piece => if link.query.pop() is some(last) { link.query.insert(0, last) }
    :respell_site => link.is_respelled = not link.is_respelled
    :set_site(site) => link.site = site
    :set_fragment(fragment) => link.fragment = fragment
  }

  link
}

fn with_variants(take links: List<Link>, variants: [Variant]) -> List<Link> {
  if links.is_empty() { return links }
  for variant in variants {
    links.push(links[links.size - 1 - Int(variant.of) % links.size].changed(variant.change))
  }

  links
}

// Where every fetch gave the same error page: on all of a site's paths, or on a path of all sites.
pub type Denied = site(Site) | page(Bool)

// A document depends only on the parameters that `matter`, until it's revised. Each parameter in a
// query brings its `companion` along, so that some only ever change together.
pub data Corpus {
  links: List<PlainLink>,
  variants: List<Variant>,
  matter: List<Name>,
  companion: Name?,
  revised: List<PlainLink>,
  denied: Denied?,
}

fn Corpus.fingerprint(self, link: Link) -> Text {
  if @denied == Denied.site(link.site) or @denied == Denied.page(link.page) { return "denied" }
  link.without(Name.all.filter(name => not @matter.has(name))).text()
}

pub fn Corpus.visits(self) -> List<Visit> {
  links = @links.map(plain => {
    var link = plain.link()
    link.query.truncate(2)
    if @companion is some(name) and link.query.first() is some(first) {
      link.query.push(Piece { name, value: first.value })
    }

    link
  })

  with_variants(links, @variants).map(link => Visit { link, fingerprint: @fingerprint(link) })
    + @revised.first_items(1).map(plain => Visit { link: plain.link(), fingerprint: "revised" })
}

// A Corpus seldom has both the pairs and the changed pages that make a soft rule. So a Crawl visits
// a few pages many times, and some of its fetches fail or find the page corrected.
pub data Crawl { seed: u64, matters: Name?, companion: Name? }

pub fn Crawl.visits(self) -> List<Visit> {
  var rng = random.new(@seed)
  others = Name.all.filter(name => @matters != name)
  fragments = [Fragment.absent] + rng.sample(Fragment.all[1..], 2)
  respelling = if rng.chance(0.3) { 0.5 } else { 0.0 }
  density = 0.15 + rng.float() / 2.0
  List.filled_by(rng.between(10, 36), _ => {
    site = if rng.chance(0.9) { Site.one } else { Site.two }
    var link = Link { site, page: rng.chance(0.5), query: [], fragment: fragments[rng.below(3)] }
    for name in Name.all {
      if @companion == name or not rng.chance(density) { continue }
      piece = Piece { name, value: Value.all[rng.below(2)] }
      link.query.push(piece)
      if name == :x and @companion is some(other) {
        link.query.push(Piece { ..piece, name: other })
      }
    }

    if rng.chance(0.1) {
      link = link.changed(if rng.chance(0.5) { :respell_piece } else { :move_piece })
    }

    document = link.without(others).text()
    link.is_respelled = rng.chance(respelling)
    fingerprint: Text = match rng.below(20) {
      0 => "denied"
      1 => "{document} corrected"
      else => document
    }

    Visit { link, fingerprint }
  })
}

// Generated fingerprints depend on the fragment. This leaves that so on one path at most.
pub fn with_fragments_mattering_on(visits: [Visit], page: Bool?) -> List<Visit> {
  visits.map(visit => {
    is_anchor = page != visit.link.page
    Visit {
      ..visit,
      fingerprint: if is_anchor { visit.fingerprint.cut('#').0 } else { visit.fingerprint },
    }
  })
}

// A list to collect. Its variants may be of addresses in the history.
pub data Wanted { links: List<PlainLink>, variants: List<Variant> }

pub fn Wanted.list(self, history: [Visit]) -> List<Link> {
  known = history.map(visit => visit.link) + @links.map(plain => plain.link())
  copy with_variants(known, @variants)[history.size..]
}

pub fn site_named(key: Str) -> Site {
  Site.all.first_where(site => site.key == key) else panic("an unknown site")
}

pub fn parameter_named(key: Str) -> Name {
  Name.all.first_where(name => name.key == key) else panic("an unknown parameter")
}

pub fn csv_rows(visits: [Visit]) -> List<Text> {
  visits.map(visit => "\"{visit.link.text()}\",\"{visit.fingerprint}\"")
}
