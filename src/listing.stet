// A list of addresses as a file: what's read from one, and what's printed. What one run prints can
// be the next run's list.
import io
import ./address { Address }

// The addresses that a file lists, in order.
pub spec fn listed_in(file: Str) -> List<List<u8>> {
  file.trim_prefix("\u{feff}").lines().filter(line => not line.is_blank()).map(line => line.trim())
}

pub spec fn is_read_from(file: Str, list: [Address]) -> Bool {
  list.size == listed_in(file).size
    and every at, address in list { address.text == listed_in(file)[at] }
}

pub spec fn listing(list: [Address]) -> [u8] { list.flat_map(address => "{address.text}\n".bytes) }

pub fn print_list(list: [Address]) {
  claim if succeeds { io.printed() == listing(list) }

  io.with_stdout(add => for address in list { add("{address.text}\n") })
}

// Whatever is printed of a list that was read, reads back as the same addresses.
pub proof fn reads_back(file: Str, list: [Address], chosen: [Address], printed: Str) {
  require is_read_from(file, list), every address in chosen { list.has(address) }
  require printed == listing(chosen)
  claim is_read_from(printed, chosen)

  prove every address in list { is_whole_line(address.text) }

  lines_read_back(chosen)
  prove every address in chosen {
    not address.text.is_blank() and address.text.trim() == address.text
  }

  prove not printed.starts_with("\u{feff}")
  prove printed.lines() == chosen.map(address => address.text)
}

spec fn is_whole_line(text: [u8]) -> Bool {
  text.size > 0 and not text.has('\n') and text[text.size - 1] is not (' ' | '\t' | '\r' | '\u{c}')
}

proof fn lines_read_back(list: [Address]) {
  require every address in list { is_whole_line(address.text) }
  claim listing(list).line_list() == list.map(address => address.text.bytes)

  if list.size > 0 {
    lines_read_back(list[1..])
    prove listing(list) == list[0].text.bytes + ['\n'] + listing(list[1..])
  }
}
