import sim
import tasks
import ./samples { address_of }
import ./url_parser { Answer }

fn names(text: Str) -> List<Text> {
  address_of(text).parts.parameters.map(parameter => parameter.name)
}

fn values(text: Str, name: Str) -> List<Text> {
  address_of(text).values_of(name).map(value => value.utf8_lossy())
}

test "an address is split into its site, base, parameters and fragment" {
  expect address_of("HTTPS://ann@News.Example:8443/A?id=7#top?x=1").parts == Parts {
    site: "https://news.example:8443",
    base: "HTTPS://ann@News.Example:8443/A",
    parameters: [Parameter { text: "id=7", name: "id", value: ['7'] }],
    fragment: "#top?x=1",
  }

  expect address_of("http://[::1]:80").parts.site == "http://[::1]:80"
}

fn site(text: Str) -> Text { address_of(text).parts.site }

test site {
  "http://a:0080/x:1"          => "http://a:80"
  "http://a:/"                 => "http://a"
  "http://a:0"                 => "http://a:0"
  "http://b:1@c@A/@d"          => "http://a"
  "http://a\\@b/"              => "http://b"
  "http://a?@b"                => "http://a"
  "http://a#@b"                => "http://a"
  "http://[FE80::1%25Eth0]:1/" => "http://[fe80::1%25Eth0]:1"
}

test "hosts that urllib.parse gives one name are still different sites" {
  expect site("http://[v1.example]/") == "http://[v1.example]"
  expect site("http://ΟΔΟΣ-1.Example/") == "http://ΟΔΟΣ-1.example"

  bad = each("shop[::1]", "[::1].example", "[::1]x:80", "[::1]@[a", "[::1]@a]")
  expect split_all(["http://{bad}/"]) fails InvalidAddress { index: 0, .. }
}

test "blank and repeated parameters are preserved" {
  text = "http://a/?tag=x&blank=&bare&&tag=y&tag=x"
  expect names(text) == ["tag", "blank", "bare", "", "tag", "tag"]
  expect values(text, "tag") == ["x", "y", "x"]
  expect values(text, "blank") == [""] and values(text, "absent") == []
  expect names("http://a/?") == [""] and names("http://a/") == []
}

test "escapes are decoded, and bytes that aren't UTF-8 stay apart" {
  expect names("http://a/?utm%5Fid&ids%5b%5d&é&%c3%a9&%FE&%FF&%25FF")
    == ["utm_id", "ids[]", "%C3%A9", "%C3%A9", "%FE", "%FF", "%25FF"]
  expect values("http://a/?q=a+b&q=a%20b&q=a%26b=c;d", "q") == ["a b", "a b", "a&b=c;d"]
  expect address_of("http://a/?q=%FE").values_of("q")
    != address_of("http://a/?q=%FF").values_of("q")
}

test "an invalid address is refused, with its position" {
  bad = each("", "a.example/x", "//a/x", "mailto:a@b", "http://[::1", "http://a:x/", "http://a/\tb")
  expect split_all(["http://a/", bad]) fails InvalidAddress { index: 1, .. }
}

test "positions carry on from one batch to the next" {
  texts = List.filled_by(batch_size + 2, index => "http://a/{index}")
  expect split_all(texts).map(address => address.text) == texts
  expect split_all(texts + ["bad"]) fails InvalidAddress { index: 5002, .. }
}

table Piece | text: Str {
  question  | "?"
  ampersand | "&"
  equals    | "="
  hash      | "#"
  percent   | "%"
  high_byte | "%FF"
  space     | " "
  letter    | "a"
  accent    | "é"
  plus      | "+"
  digit     | "2"
  half      | "%C3"
  bracket   | "["
  tilde     | "~"
  slash     | "/"
  semicolon | ";"
}

test "any mix of delimiters and escapes is split with nothing lost" (pieces: List<Piece>) {
  text = "http://a/" + pieces.map(piece => piece.text).join("")
  expect joined(address_of(text).parts) == text
}

table HostPiece | text: Str {
  letter        | "a"
  capital       | "B"
  sigma         | "Σ"
  zero          | "0"
  eight         | "8"
  colon         | ":"
  at            | "@"
  open          | "["
  close         | "]"
  ipv6          | "[::A]"
  future        | "[v1.A]"
  percent       | "%"
  backslash     | "\\"
  space         | " "
  slash         | "/"
  question      | "?"
  hash          | "#"
}

// A disagreement between Python and the check would be a panic.
test "any mix of hosts, ports and delimiters is refused or passes the check" (
  pieces: List<HostPiece>,
) {
  for start in 0..pieces.size {
    for size in 1..=6 {
      text = "Http://" + pieces[start..].first_items(size).map(piece => piece.text).join("")
      addresses = split_all([text]) catch _ { continue }
      expect check_parts(text, addresses[0].parts)
    }
  }
}

test "parts that lose a parameter are never used" {
  parts = Parts { site: "http://a", base: "http://a/", parameters: [], fragment: "" }
  UrlParser.split.answer_next([Answer.parts(parts)])
  sim.allow_panics(1)
  expect tasks.isolated(() => address_of("http://a/?blank=").text) fails _
}

fn parameter(text: Str, name: Str, value: Str) -> Parameter {
  Parameter { text, name, value: value.bytes }
}

fn with_parameters(
  parameters: [Parameter],
  base: Str = "http://a/",
  fragment: Str = "#f",
) -> Parts {
  Parts { site: "http://a", base, parameters, fragment }
}

test "parts that join up but aren't what the text says are never used" {
  text = "http://a/?id=1&s=%32#f"
  id = parameter("id=1", "id", "1")
  session = parameter("s=%32", "s", "2")
  expect address_of(text).parts == with_parameters([id, session])

  wrong = each(
    Parts { ..with_parameters([id, session]), site: "http://b" },
    with_parameters([parameter("id=1", "s", "1"), session]),
    with_parameters([id, parameter("s=%32", "s", "%32")]),
    with_parameters([parameter("id=1&s=%32", "id", "1&s=2")]),
    with_parameters([id, parameter("s=%32#f", "s", "2#f")], fragment: ""),
    with_parameters([id], fragment: "&s=%32#f"),
    with_parameters([], base: "http://a/?id=1&s=%32"),
  )
  expect joined(wrong) == text
  UrlParser.split.answer_next([Answer.parts(wrong)])
  sim.allow_panics(1)
  expect tasks.isolated(() => address_of(text).text) fails _
}
