// One site's observations, grouped by the parameters that are ignored so far. Trying one more looks
// only at the addresses that have it, so a site may have any number of rare parameters.
import ./address { Identity, Observation }
import ./evidence { find_conflict, find_pair, one_per_document }
import ./rules { Pair }
import ./touched { Touched }

// No group has a conflict, so each is all one document or all one address.
pub type Merging {
  history: [Observation],
  pub readonly ignored: Set<Text>,
  groups: Map<Identity, Set<Size>>,
  touched: Touched = Touched.new(),
}

pub type Trial = conflict(Pair) | safe(List<Pair>)

// No two of `members` may have both the same address and the same fingerprint.
pub fn Merging.new(history: [Observation], members: [Size]) -> Merging {
  var merging = Merging { history, ignored: Set(), groups: Map() }
  for at in members {
    merging.groups.get_or_insert(merging.identity(at), Set()).add(at)
  }

  merging
}

// Says what would come of ignoring this parameter too. `holders` are the members that have it.
pub fn Merging.trial(self, name: Str, holders: [Size]) -> Trial {
  var pairs = List<Pair>()
  for identity, arrivals in @regroup(name, holders) {
    members = @with_residents(identity, arrivals)
    if find_conflict(@history, members) is some(pair) { return :conflict(pair) }
    if find_pair(@history, members, name) is some(pair) { pairs.push(pair) }
  }

  :safe(one_per_document(@history, pairs))
}

// Ignores this parameter too, unless that would make a conflict, which it then returns.
pub fn Merging.ignore(edit self, name: Str, holders: [Size]) -> Pair? {
  moved = @regroup(name, holders)
  for identity, arrivals in moved {
    if find_conflict(@history, @with_residents(identity, arrivals)) is some(pair) { return pair }
  }

  for at in holders { @groups.swap_remove(@identity(at)) }
  for identity, arrivals in moved {
    edit group = @groups.get_or_insert(identity, Set())

    // A trial sees only two of a group, unless it moves the group.
    if group.size < 2 or not identity.parameters.is_empty() { @touched.add(identity) }
    group.extend(arrivals)
  }

  @ignored.add(name)
  none
}

// Returns where a trial may go differently than it did before the last call.
pub fn Merging.take_touched(edit self) -> Touched { replace(edit @touched, Touched.new()) }

// Stops ignoring this parameter, which can't make a conflict.
pub fn Merging.heed(edit self, name: Str, holders: [Size]) {
  for at in holders { @groups[@identity(at)].swap_remove(at) }
  @ignored.swap_remove(name)
  for at in holders { @groups.get_or_insert(@identity(at), Set()).add(at) }
}

fn Merging.identity(self, at: Size) -> Identity {
  @history[at].address.identity(name => @ignored.has(name))
}

fn Merging.regroup(self, name: Str, holders: [Size]) -> Map<Identity, List<Size>> {
  holders.group_by(at => @history[at].address.identity(each => each == name or @ignored.has(each)))
}

// Adds as much of the group that they'd join as can matter. One of it is enough for a pair, and
// since that group has no conflict, any two of it show all that an arrival could conflict with.
fn Merging.with_residents(self, identity: Identity, arrivals: [Size]) -> List<Size> {
  var members = List<Size>()
  if @groups.get(identity) is some(residents) {
    for n in 0..min(residents.size, 2) { members.push(residents.key_at(n)) }
  }

  members.extend(arrivals)
  members
}
