// One site's observations, grouped by the parameters that are ignored so far. Trying one more looks
// only at the addresses that have it, so a site may have any number of rare parameters.
import ./address { Identity, Observation }
import ./evidence { find_conflict, find_pair, one_per_document }
import ./rules { Pair }

// No group has a conflict, so each is all one document or all one address.
pub type Merging {
  history: [Observation],
  pub readonly ignored: Set<Text>,
  groups: Map<Identity, List<Size>>,
}

pub type Trial = conflict(Pair) | safe(List<Pair>)

// No two of `members` may have both the same address and the same fingerprint.
pub fn Merging.new(history: [Observation], members: [Size]) -> Merging {
  groups = members.group_by(at => history[at].address.identity(_ => false))
  Merging { history, ignored: Set(), groups }
}

// Says what would come of ignoring this parameter too. `holders` are the members that have it.
pub fn Merging.trial(self, name: Str, holders: [Size]) -> Trial {
  var pairs = List<Pair>()
  for identity, arrivals in @regroup(name, holders) {
    members = @with_residents(identity, arrivals)
    if find_conflict(@history, members) is some(pair) { return :conflict(pair) }
    if find_pair(@history, members, name) is some(pair) { pairs.push(pair) }
  }

  :safe(one_per_document(@history, pairs))
}

// Ignores this parameter too, unless that would make a conflict, which it then returns.
pub fn Merging.ignore(edit self, name: Str, holders: [Size]) -> Pair? {
  moved = @regroup(name, holders)
  for identity, arrivals in moved {
    if find_conflict(@history, @with_residents(identity, arrivals)) is some(pair) { return pair }
  }

  // The groups that they leave can stay, since no identity has this parameter from now on.
  for identity, arrivals in moved { @groups.get_or_insert(identity, []).extend(arrivals) }
  @ignored.add(name)
  none
}

fn Merging.regroup(self, name: Str, holders: [Size]) -> Map<Identity, List<Size>> {
  holders.group_by(at => @history[at].address.identity(each => each == name or @ignored.has(each)))
}

// Adds as much of the group that they'd join as can matter. One of it is enough for a pair, and
// since that group has no conflict, any two of it show all that an arrival could conflict with.
fn Merging.with_residents(self, identity: Identity, arrivals: [Size]) -> List<Size> {
  var members = List<Size>()
  if @groups.get(identity) is some(residents) { members.extend(residents.first_items(2)) }

  members.extend(arrivals)
  members
}
