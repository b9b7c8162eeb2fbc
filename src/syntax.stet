// What an address's text says its parts are. Nothing can be proved about the Python that splits it,
// so its answers are checked against these definitions.
import ./url_parser { Parameter, Parts }

// The bytes that a name's standard spelling leaves unescaped.
const plain_in_name =
  ascii_set("ABCDEFGHIJKLMNOPQRSTUVWXYZabcdefghijklmnopqrstuvwxyz0123456789-._~[]")

// The fragment begins at the first "#", and the query at the first "?" before that.
pub spec fn fragment_in(address: [u8]) -> [u8] { address[address.find_or_end('#')..] }

pub spec fn base_in(address: [u8]) -> [u8] { address.cut('#').0.cut('?').0 }

// Every stretch of the query between ampersands, even an empty one.
pub spec fn pieces_in(address: [u8]) -> List<List<u8>> {
  if address.cut('#').0.cut('?').1 is some(query) { query.parts('&') } else { [] }
}

pub spec fn decoded(written: [u8]) -> [u8] { written.percent_decoded_leniently(true) }

pub spec fn name_in(piece: [u8]) -> [u8] {
  decoded(piece.cut('=').0).percent_encoded(plain_in_name, false)
}

pub spec fn value_in(piece: [u8]) -> [u8] {
  if piece.cut('=').1 is some(value) { decoded(value) } else { [] }
}

// A rule is for one parameter: two pieces have one name exactly when their names decode alike.
pub proof fn names_differ_unless_they_decode_alike(a: [u8], b: [u8]) {
  claim (name_in(a) == name_in(b)) == (decoded(a.cut('=').0) == decoded(b.cut('=').0))
}

pub spec fn is_parameter_in(piece: [u8], parameter: Parameter) -> Bool {
  parameter.text == piece
    and parameter.name == name_in(piece)
    and parameter.value == value_in(piece)
}

pub spec fn are_parts_of(address: [u8], parts: Parts) -> Bool {
  parts.base == base_in(address)
    and parts.fragment == fragment_in(address)
    and parts.parameters.size == pieces_in(address).size
    and every at, parameter in parts.parameters {
      is_parameter_in(pieces_in(address)[at], parameter)
    }
}

pub fn check_parts(address: Str, parts: Parts) -> Bool {
  claim result == are_parts_of(address, parts)

  before_fragment = address.cut('#').0
  (base, query) = before_fragment.cut('?')
  pieces = if query is some(written) { written.split('&').list() } else { [] }
  parts.base == base
    and parts.fragment.bytes == address.bytes[before_fragment.size..]
    and parts.parameters.size == pieces.size
    and every at, parameter in parts.parameters { check_parameter(pieces[at], parameter) }
}

fn check_parameter(piece: Str, parameter: Parameter) -> Bool {
  claim result == is_parameter_in(piece, parameter)

  (name, value) = piece.bytes.cut('=')
  parameter.text == piece
    and parameter.name
      == name.percent_decode_lenient(plus_is_space: true).percent_encode(plain_in_name)
    and parameter.value == (value else []).percent_decode_lenient(plus_is_space: true)
}
