// Reads the lines of an allow list or a deny list.
import ../netaddr
import ./address { Address }
import ./ipv6
import ./problem { Problem }
import ./range { Range }

// Why a list was refused. It has every bad line, in order.
pub data BadList { lines: List<BadLine> }

// Lines are numbered from 1.
pub data BadLine { number: Int, problem: Problem }

pub BadList is Shown {
  fn text(self) -> Text { @lines.map(line => line.text()).join("\n") }
}

pub BadLine is Shown {
  fn text(self) -> Text { "line {@number}: {@problem}" }
}

pub data Entries { included: List<Range> = [], excluded: List<Range> = [] }

type Line = blank | entry(Range) | exclusion(Range) | bad(Problem)

const blanks = ascii_set(" \t")

pub fn read(text: Str) -> Entries fails BadList {
  var entries = Entries {}, bad_lines = List<BadLine>()

  // `lines` skips one byte order mark, and leaves in any CR that isn't part of a CRLF.
  for index, line in text.lines() {
    match read_line(line) {
      :blank => {}
      :entry(range) => entries.included.push(range)
      :exclusion(range) => entries.excluded.push(range)
      :bad(problem) => bad_lines.push(BadLine { number: index + 1, problem })
    }
  }

  if not bad_lines.is_empty() { fail BadList { lines: bad_lines } }
  entries
}

fn read_line(line: Str) -> Line {
  // Some editors show a CR as a line end, so what follows one in a comment would look like an
  // entry.
  if line.has('\r') { return :bad(:stray_carriage_return) }
  content = line[..comment_start(line)].trim_chars(blanks)
  if content.is_empty() { return :blank }
  is_exclusion = content.starts_with("!")
  range = read_entry(content.trim_prefix("!")) catch problem { return :bad(problem) }
  if is_exclusion { :exclusion(range) } else { :entry(range) }
}

// Returns the line's size if it has no comment. Some programs read 10.0.0.1#53 as an address and a
// port, so a # that's joined to an entry doesn't begin one.
fn comment_start(line: [u8]) -> Size {
  for at, c in line {
    if c == '#' and (at == 0 or blanks.has(line[at - 1])) { return at }
  }

  line.size
}

fn read_entry(text: Str) -> Range fails Problem {
  range = match netaddr.parse(text) {
    :address(address) => Range.between(address, address)
    :network(network) => Range.between(network.first, network.last())
    :range(found) => found
    :name(_) | :endpoint(_) => fail :name_or_port_in_list
  }

  // Published deny lists have this block, and don't mean all of IPv4.
  if range.first == Address.v6(ipv6.first_mapped) and range.last == Address.v6(ipv6.last_mapped) {
    fail :whole_mapped_block
  }

  range
}
