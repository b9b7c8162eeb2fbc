// Narrows down a group of parameters that are ignored together. Dropping one may leave just its
// neighbors short, as along a feed's timestamps, so it looks only at the addresses that have it.
import random
import ./address { Observation }
import ./evidence { find_differences, holders_by_name }
import ./tally { Tally, Threshold, add_count }

pub type Narrowing {
  history: [Observation],
  threshold: Threshold,
  holders: Map<Text, List<Size>>,
  pub readonly ignored: Set<Text>,
  pub readonly short: Set<Text>,  // those of the group that don't meet the threshold
  tallies: Map<Text, Tally>,  // one for each of the group, even once it's dropped
  pages: Map<Size, SampledPage> = Map(),  // by their samples
  samples: Map<Size, Size> = Map(),  // the sample of each member's page, unless it's alone there
  rng: random.Rng,
}

// A page that only ever shrinks, so it can't rely on any few of its members. It counts how many
// differ from one of them, its *sample*. They're counted again if that one leaves, so it's drawn at
// random. Which one it is makes no difference to the tallies.
type SampledPage {
  sample: Size,
  members: Set<Size>,
  other_addresses: Int = 0,
  other_documents: Int = 0,
  other_values: Map<Text, Int> = Map(),  // by parameter, with no zeros
}

// The members of each of `pages` have to merge when `firm` and `group` are ignored.
pub fn Narrowing.new(
  history: [Observation],
  pages: [List<Size>],
  firm: Set<Text>,
  group: Set<Text>,
  threshold: Threshold,
) -> Narrowing {
  var narrowing = Narrowing {
    history,
    threshold,
    holders: holders_by_name(history, pages.flat_map(members => members)),
    ignored: firm.union(group),
    short: group,
    tallies: Map.of(group.keys(), name => (name, Tally.new())),
    rng: random.new(0),
  }

  for members in pages { narrowing.add_page(members) }
  narrowing
}

// Stops ignoring these parameters of the group. Their addresses leave for pages of their own.
pub fn Narrowing.drop(edit self, names: [Text]) {
  var holders = Set<Size>()
  for name in names {
    @ignored.swap_remove(name)
    @short.swap_remove(name)
    holders.extend(@holders[name].filter(at => @samples.has(at)))
  }

  for sample, leaving in holders.keys().group_by(at => @samples[at]) {
    @take_off_page(sample, leaving)
    parted = leaving.group_by(at => @history[at].address.identity(name => @ignored.has(name)))
    for _, members in parted { @add_page(members) }
  }
}

fn Narrowing.add_page(edit self, members: [Size]) {
  if members.size < 2 {
    for at in members { @samples.swap_remove(at) }
    return
  }

  var page = SampledPage { sample: members[@rng.below(members.size)], members: Set.of(members) }
  for at in members {
    @samples[at] = page.sample
    _ = page.count(@history, at, 1, name => @tallies.has(name))
  }

  for name, _ in page.other_values { @tally(name, page.sample, page.has_conflict(), 1) }
  @pages[page.sample] = page
}

fn Narrowing.take_off_page(edit self, sample: Size, leaving: [Size]) {
  var page = @pages.swap_remove(sample) else panic("each sample has a page")
  had_conflict = page.has_conflict()
  for at in leaving {
    page.members.swap_remove(at)
    for name in page.count(@history, at, -1, name => @tallies.has(name)) {
      @tally(name, sample, had_conflict, -1)
    }
  }

  if page.members.has(sample) and page.has_conflict() == had_conflict {
    @pages[sample] = page
  } else {
    for name, _ in page.other_values { @tally(name, sample, had_conflict, -1) }
    @add_page(page.members.keys())
  }
}

// Adds a page on which this parameter differs, or takes one away.
fn Narrowing.tally(edit self, name: Str, sample: Size, has_conflict: Bool, times: Int) {
  edit tally = @tallies[name]
  tally.count_page(@history[sample].fingerprint, has_conflict, times)
  if @ignored.has(name) and not @threshold.is_met_by(tally.standing()) {
    @short.add(name)
  } else {
    @short.swap_remove(name)
  }
}

fn SampledPage.has_conflict(self) -> Bool { @other_addresses > 0 and @other_documents > 0 }

// Counts a member in or out, and returns the wanted parameters that no longer differ.
fn SampledPage.count(
  edit self,
  history: [Observation],
  at: Size,
  times: Int,
  is_wanted: fn(Str) -> Bool,
) -> List<Text> {
  if at == @sample { return [] }
  if history[at].address.text != history[@sample].address.text { @other_addresses += times }
  if history[at].fingerprint != history[@sample].fingerprint { @other_documents += times }

  var settled = List<Text>()
  for (name, _) in find_differences(history, [@sample, at], is_wanted) {
    if add_count(edit @other_values, name, times) == 0 { settled.push(name) }
  }

  settled
}
