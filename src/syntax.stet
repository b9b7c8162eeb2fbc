// What an address's text says its parts are. Nothing can be proved about the Python that splits it,
// so its answers are checked against these definitions.
import ./url_parser { Parameter, Parts }

// The bytes that a name's standard spelling leaves unescaped.
const plain_in_name =
  ascii_set("ABCDEFGHIJKLMNOPQRSTUVWXYZabcdefghijklmnopqrstuvwxyz0123456789-._~[]")

// The fragment begins at the first "#", and the query at the first "?" before that.
pub spec fn fragment_in(address: [u8]) -> [u8] { address[address.find_or_end('#')..] }

pub spec fn base_in(address: [u8]) -> [u8] { address.cut('#').0.cut('?').0 }

// A fragment that begins "#/" or "#!" is a route. These are empty if there's none.
pub spec fn route_in(address: [u8]) -> [u8] { route_of(fragment_in(address)) }

pub spec fn route_of(fragment: [u8]) -> [u8] {
  if fragment.size >= 2 and fragment[0] == '#' and fragment[1] is '/' | '!' { fragment } else { [] }
}

// What's between "://" and the path.
pub spec fn authority_in(address: [u8]) -> [u8] {
  after_colon = base_in(address).cut(':').1 else return []
  after_slashes = after_colon.strip_prefix("//") else return []
  after_slashes.cut('/').0
}

// What follows the authority in an address's base.
pub spec fn path_in(base: [u8]) -> [u8] {
  after_colon = base.cut(':').1 else return []
  after_slashes = after_colon.strip_prefix("//") else return []
  after_slashes[after_slashes.find_or_end('/')..]
}

pub spec fn host_and_port_in(address: [u8]) -> [u8] {
  authority = authority_in(address)
  if authority.find_last('@') is some(at) { authority[at + 1..] } else { authority }
}

// A colon between brackets belongs to the host.
pub spec fn host_in(address: [u8]) -> [u8] {
  written = host_and_port_in(address)
  if written.find(']') is some(at) { written[..at + 1] } else { written.cut(':').0 }
}

pub spec fn port_in(address: [u8]) -> Int? {
  after_host = host_and_port_in(address)[host_in(address).size..]
  if after_host.strip_prefix(":") is some(digits) { digits.parse_digits(10) } else { none }
}

// What follows a "%" keeps its case, since in an IPv6 address it names a network interface.
pub spec fn site_in(address: [u8]) -> [u8] {
  host = host_in(address)
  zone = host.find_or_end('%')
  address.cut(':').0.lower_ascii()
    + "://"
    + host[..zone].lower_ascii()
    + host[zone..]
    + if port_in(address) is some(port) { ":" + signed_decimal(port) } else { [] }
}

// Every stretch of the query between ampersands, even an empty one.
pub spec fn pieces_in(address: [u8]) -> List<List<u8>> {
  if address.cut('#').0.cut('?').1 is some(query) { query.parts('&') } else { [] }
}

pub spec fn decoded(written: [u8]) -> [u8] { written.percent_decoded_leniently(true) }

pub spec fn name_in(piece: [u8]) -> [u8] {
  decoded(piece.cut('=').0).percent_encoded(plain_in_name, false)
}

pub spec fn value_in(piece: [u8]) -> [u8] {
  if piece.cut('=').1 is some(value) { decoded(value) } else { [] }
}

// The values that an address gives a parameter, in order. There are none if it's absent.
pub spec fn values_in(address: [u8], name: [u8]) -> List<List<u8>> {
  pieces_in(address).filter(piece => name_in(piece) == name).map(piece => value_in(piece))
}

// A rule is for one parameter: two pieces have one name exactly when their names decode alike.
pub proof fn names_differ_unless_they_decode_alike(a: [u8], b: [u8]) {
  claim (name_in(a) == name_in(b)) == (decoded(a.cut('=').0) == decoded(b.cut('=').0))
}

pub spec fn is_parameter_in(piece: [u8], parameter: Parameter) -> Bool {
  parameter.text == piece
    and parameter.name == name_in(piece)
    and parameter.value == value_in(piece)
}

pub spec fn are_parts_of(address: [u8], parts: Parts) -> Bool {
  parts.site == site_in(address)
    and parts.base == base_in(address)
    and parts.fragment == fragment_in(address)
    and parts.parameters.size == pieces_in(address).size
    and every at, parameter in parts.parameters {
      is_parameter_in(pieces_in(address)[at], parameter)
    }
}

pub fn check_parts(address: Str, parts: Parts) -> Bool {
  claim result == are_parts_of(address, parts)

  before_fragment = address.cut('#').0
  (base, query) = before_fragment.cut('?')
  pieces = if query is some(written) { written.split('&').list() } else { [] }
  parts.site.bytes == site_of(address)
    and parts.base == base
    and parts.fragment.bytes == address.bytes[before_fragment.size..]
    and parts.parameters.size == pieces.size
    and every at, parameter in parts.parameters { check_parameter(pieces[at], parameter) }
}

fn site_of(address: [u8]) -> List<u8> {
  claim result == site_in(address)

  written = host_and_port_of(address)
  host = if written.find(']') is some(at) { written[..at + 1] } else { written.cut(':').0 }
  zone = host.find_or_end('%')
  var site = address.cut(':').0.lower_ascii()
  site.extend("://")
  site.extend(host[..zone].lower_ascii())
  site.extend(host[zone..])
  if written[host.size..].strip_prefix(":") is some(digits)
      and digits.parse_digits(10) is some(port) {
    site.extend(":{port}")
  }

  site
}

fn host_and_port_of(address: [u8]) -> [u8] {
  claim result == host_and_port_in(address)

  after_colon = address.cut('#').0.cut('?').0.cut(':').1 else return []
  after_slashes = after_colon.strip_prefix("//") else return []
  authority = after_slashes.cut('/').0
  authority.cut_last('@').1 else authority
}

pub fn path_of(base: [u8]) -> [u8] {
  claim result == path_in(base)

  after_colon = base.cut(':').1 else return []
  after_slashes = after_colon.strip_prefix("//") else return []
  after_slashes[after_slashes.find_or_end('/')..]
}

fn check_parameter(piece: Str, parameter: Parameter) -> Bool {
  claim result == is_parameter_in(piece, parameter)

  (name, value) = piece.bytes.cut('=')
  parameter.text == piece
    and parameter.name
      == name.percent_decode_lenient(plus_is_space: true).percent_encode(plain_in_name)
    and parameter.value == (value else []).percent_decode_lenient(plus_is_space: true)
}

// No path, query or fragment can move an address to another site, whatever it has in it.
pub proof fn site_ends_at_the_path(scheme: [u8], authority: [u8], rest: [u8]) {
  require is_start_of_address(scheme, authority, rest)
  claim site_in(scheme + "://" + authority + rest) == site_in(scheme + "://" + authority)

  finds_scheme_and_authority(scheme + "://" + authority + rest, scheme, authority, rest)
  finds_scheme_and_authority(scheme + "://" + authority, scheme, authority, [])
}

// No spelling of a site changes the path that follows it.
pub proof fn path_follows_the_site(scheme: [u8], authority: [u8], path: [u8]) {
  require not scheme.has(':'), not authority.has('/'), path.size == 0 or path[0] == '/'
  claim path_in(scheme + "://" + authority + path) == path
}

pub spec fn is_start_of_address(scheme: [u8], authority: [u8], rest: [u8]) -> Bool {
  not (scheme.has(':') or scheme.has('?') or scheme.has('#'))
    and not (authority.has('/') or authority.has('?') or authority.has('#'))
    and (rest.size == 0 or rest[0] is '/' | '?' | '#')
}

proof fn finds_scheme_and_authority(address: [u8], scheme: [u8], authority: [u8], rest: [u8]) {
  require is_start_of_address(scheme, authority, rest)
  require address == scheme + "://" + authority + rest
  claim address.cut(':').0 == scheme and authority_in(address) == authority

  spec path = rest.cut('#').0.cut('?').0
  prove base_in(address) == scheme + [':'] + ("//" + authority + path)
  cut_passes_over(authority, '/', path)
}

proof fn cut_passes_over(start: [u8], separator: u8, rest: [u8]) {
  require not start.has(separator)
  claim (start + rest).cut(separator).0 == start + rest.cut(separator).0
}

// Different addresses always differ in one of their parts.
pub proof fn parts_settle_the_address(a: [u8], b: [u8]) {
  require base_in(a) == base_in(b), pieces_in(a) == pieces_in(b), fragment_in(a) == fragment_in(b)
  claim a == b

  // Each is its parts joined up.
  parts_join_up(a)
  parts_join_up(b)
}

proof fn parts_join_up(address: [u8]) {
  spec pieces = pieces_in(address)
  claim address
    == base_in(address)
      + (if pieces.size > 0 { "?" + pieces.join("&") } else { [] })
      + fragment_in(address)
}

pub proof fn checked_values_match(pieces: [[u8]], parameters: [Parameter], name: Str) {
  require parameters.size == pieces.size
  require every at, parameter in parameters { is_parameter_in(pieces[at], parameter) }
  claim parameters.filter(parameter => parameter.name == name).map(parameter => parameter.value)
    == pieces.filter(piece => name_in(piece) == name).map(piece => value_in(piece))

  spec last = pieces.size - 1
  if last >= 0 {
    checked_values_match(pieces[..last], parameters[..last], name)
  }
}
