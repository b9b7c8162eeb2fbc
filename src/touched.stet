// Remembers the pages that a round of a search touched, so that the next tries only the parameters
// that are found there. A feed's timestamps may need a round each.
import ./address { Identity, Observation }

// An address can come to have an identity only if it has the same base, and each of its parameters.
pub type Touched {
  bases: Set<Text> = Set(),
  bare_bases: Set<Text> = Set(),  // of the identities with no parameters
  pieces: Set<Text> = Set(),      // the first parameter of each of the others, as it's written
}

pub fn Touched.new() -> Touched { Touched {} }

pub fn Touched.add(edit self, identity: Identity) {
  @bases.add(identity.base)
  if identity.parameters.first() is some(piece) {
    @pieces.add(piece)
  } else {
    @bare_bases.add(identity.base)
  }
}

// Returns the parameters of the members that may come to have one of those identities. The members
// have to be sorted by address.
pub fn Touched.names(self, history: [Observation], members: [Size]) -> Set<Text> {
  var names = Set<Text>()
  for base in @bases {
    start = "{base}?"
    is_bare = @bare_bases.has(base)
    for at in members[members.partition_point(each => history[each].address.text < start)..] {
      if not history[at].address.text.starts_with(start) { break }
      parameters = history[at].address.parts.parameters
      if is_bare or parameters.any(each => @pieces.has(each.text)) {
        for parameter in parameters { names.add(parameter.name) }
      }
    }
  }

  names
}
