// An address in its parts. Nothing can be proved about the Python that splits it, so the parts are
// checked against the text before anything uses them.
import ./syntax { are_parts_of, check_parts, checked_values_match, pieces_in, route_of, values_in }
import ./url_parser { Parameter, Parts, UrlParser }

// Python holds a whole batch at once, in far more memory than it takes here.
const batch_size = 5000

pub type Address { pub readonly text: Text, pub readonly parts: Parts }
  // Splitting loses nothing, not even a blank or repeated parameter.
  claim joined(@parts) == @text
  // Each part is what the text says, down to each parameter's name and value.
  claim are_parts_of(@text, @parts)
  // It begins with its scheme, so it can't be taken for a blank line or a byte-order mark.
  claim @text.size > 0 and @text[0].is_letter()

// An address that was collected in the past, and the fingerprint of what it gave.
pub data Observation { address: Address, fingerprint: Text }

// What's left of an address without its ignored parameters. Addresses with the same identity are
// *merged*: they're taken for one document.
pub data Identity { site: Text, base: Text, parameters: List<Text>, fragment: Text }

pub fn Identity.without_fragment(take self) -> Identity {
  spec whole = old self
  claim result.site == whole.site and result.base == whole.base
  claim result.parameters == whole.parameters and result.fragment == ""

  Identity { ..self, fragment: "" }
}

// A fragment that begins "#/" or "#!" is a *route*, which picks a page of an app. Any other is an
// *anchor*.
pub fn Identity.without_anchor(take self) -> Identity {
  spec whole = old self
  claim result.site == whole.site and result.base == whole.base
  claim result.parameters == whole.parameters and result.fragment == route_of(whole.fragment)

  if @fragment.starts_with("#/") or @fragment.starts_with("#!") {
    self
  } else {
    @without_fragment()
  }
}

// `index` is the address's position in the list that was given.
pub data InvalidAddress { index: Size, reason: Text }

fn joined(parts: Parts) -> Text {
  var text = copy parts.base
  for index, parameter in parts.parameters {
    text.add(if index == 0 { "?" } else { "&" })
    text.add(parameter.text)
  }

  text + parts.fragment
}

fn Address.checked(take text: Text, take parts: Parts) -> Address {
  claim result.text == old text

  if joined(parts) != text { panic("Python's parts don't add up to the address") }
  if not check_parts(text, parts) { panic("Python's parts aren't what the address says") }
  if text.is_empty() or not text[0].is_letter() {
    panic("Python refuses an address with no scheme")
  }

  Address { text, parts }
}

pub fn split_all(texts: [Text]) -> List<Address> {
  claim if succeeds {
    result.size == texts.size and every at, address in result { address.text == texts[at] }
  }

  var addresses = List<Address>()
  while addresses.size < texts.size {
    invariant every at, address in addresses { address.text == texts[at] }

    spec start = addresses.size
    batch = texts[addresses.size..].first_items(batch_size)
    answers = UrlParser.split(batch)
    if answers.size != batch.size { panic("Python gives one answer for each address") }
    for index, answer in take answers {
      invariant addresses.size == start + index
      invariant every at, address in addresses { address.text == texts[at] }

      match take answer {
        :parts(parts) => addresses.push(Address.checked(batch[index], parts))
        :refused(reason) => fail InvalidAddress { index: addresses.size, reason }
      }
    }
  }

  addresses
}

// However often an address is split, it has the same parts.
pub proof fn text_settles_the_parts(a: Address, b: Address) {
  claim if a.text == b.text { a == b }
}

// Returns the values that a parameter has here, in order. There are none if it's absent.
pub fn Address.values_of(self, name: Str) -> List<List<u8>> {
  claim result == values_in(@text, name)

  proof checked_values_match(pieces_in(@text), @parts.parameters, name)
  @parts.parameters.filter(parameter => parameter.name == name).map(parameter => parameter.value)
}

pub fn Address.identity(self, is_ignored: fn(Str) -> Bool) -> Identity {
  Identity {
    site: @parts.site,
    base: @parts.base,
    parameters: @parts.parameters.filter(each => not is_ignored(each.name)).map(each => each.text),
    fragment: @parts.fragment,
  }
}
