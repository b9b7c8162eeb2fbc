// Splits addresses with Python's urllib.parse. url_parser.py answers the port.

// One piece of a query, between ampersands. Blank and repeated pieces each get their own.
pub data Parameter {
  text: Text,       // as it was written
  name: Text,       // in one standard spelling, however it was escaped
  value: List<u8>,  // with its escapes decoded, so it may not be UTF-8
}

pub data Parts {
  site: Text,  // the scheme, host and port, with ASCII letters in lower case
  base: Text,  // all that comes before the query, as it was written
  parameters: List<Parameter>,
  fragment: Text,  // with its "#", or empty if there's none
}

pub type Answer = parts(Parts) | refused(Text)

pub port UrlParser {
  // Gives one answer for each address, in order.
  split(addresses: [Text]) readonly -> List<Answer>
}
