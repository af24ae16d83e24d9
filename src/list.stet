// Reads the lines of an allow list or a deny list.
part proofs/list

import ./address { Address }
import ./endpoint { Endpoint, Host }
import ./host_name
import ./mapped
import ./network { Network, networks_nest }
import ./problem { Problem }
import ./proofs/forms
import ./range { Range }
import ./stars

// Why a list was refused. It has every bad line, in order.
pub data BadList { lines: List<BadLine> }

// Lines are numbered from 1.
pub data BadLine { number: Int, problem: Problem }

pub BadList is Shown {
  fn text(self) -> Text { @lines.map(line => line.text()).join("\n") }
}

pub BadLine is Shown {
  fn text(self) -> Text { "line {@number}: {@problem}" }
}

pub data Entries { included: List<Range> = [], excluded: List<Range> = [] }

pub spec fn Entries.are_those_of(self, lines: [Str]) -> Bool {
  every range: Range {
    @included.has(range) == lines.any(line => not is_exclusion(line) and has_entry(line, range))
      and @excluded.has(range) == lines.any(line => is_exclusion(line) and has_entry(line, range))
  }
}

type Line = blank | entry(Range) | exclusion(Range) | bad(Problem)

const blanks = ascii_set(" \t")

// What a line has, apart from its comment and the spaces and tabs around the rest.
pub spec fn content_of(line: [u8]) -> [u8] {
  line[..comment_from(line, 0)].trim_chars(ascii_set(" \t"))
}

spec fn comment_from(line: [u8], at: Int) -> Int {
  decreases line.size - at
  claim 0 <= result <= line.size

  if not 0 <= at < line.size { return line.size }
  if line[at] == '#' and (at == 0 or line[at - 1] is ' ' | '\t') {
    at
  } else {
    comment_from(line, at + 1)
  }
}

pub spec fn is_exclusion(line: [u8]) -> Bool { content_of(line).starts_with("!") }

pub spec fn entry_of(line: [u8]) -> [u8] {
  if is_exclusion(line) { content_of(line)[1..] } else { content_of(line) }
}

// Whether the line's entry spells just these addresses.
pub spec fn has_entry(line: [u8], range: Range) -> Bool { spells(entry_of(line), range) }

// Whether the entry is an address, a network or a range with just these addresses.
spec fn spells(entry: [u8], range: Range) -> Bool {
  (range.first == range.last and Host.address(range.first).is_written_as(entry))
    or (any network: Network {
      network.is_written_as(entry) and has_same_ends(network, range)
    })
    or range.is_written_as(entry)
}

spec fn has_same_ends(network: Network, range: Range) -> Bool {
  range.first == network.first and range.last == network.last()
}

pub spec fn is_good(line: [u8]) -> Bool {
  is_one_line(line)
    and (content_of(line).size == 0
      or any range: Range { has_entry(line, range) and may_be_listed(range) })
}

// It has none of the characters that Unicode says must break a line, but LF, which never gets here.
spec fn is_one_line(line: [u8]) -> Bool {
  (every c in line { c is not ('\r' | 0x0b | 0x0c) })
    and not line.contains("\u{85}")
    and not line.contains("\u{2028}")
    and not line.contains("\u{2029}")
}

// NOTES.md's rule 13, about entries that have mapped addresses. An IPv4 entry's numbers are all
// below the block, so it has none.
pub spec fn may_be_listed(range: Range) -> Bool {
  (first, last) = (range.first.number.value(), range.last.number.value())
  has_some_mapped = first <= 0xffff_ffff_ffff and 0xffff_0000_0000 <= last
  has_all_mapped = first <= 0xffff_0000_0000 and 0xffff_ffff_ffff <= last
  has_others = first < 0xffff_0000_0000 or 0xffff_ffff_ffff < last
  if has_all_mapped { has_others } else { not (has_some_mapped and has_others) }
}

// Whether these are the numbers of just the bad lines, in order.
pub spec fn are_the_bad_lines(bad_lines: [BadLine], lines: [Str]) -> Bool {
  (every i in 1..bad_lines.size { bad_lines[i - 1].number < bad_lines[i].number })
    and (every bad in bad_lines {
      1 <= bad.number <= lines.size and not is_good(lines[bad.number - 1])
    })
    and every index, line in lines {
      is_good(line) or bad_lines.any(bad => bad.number == index + 1)
    }
}

pub fn read(text: Str) -> Entries fails BadList {
  claim succeeds == text.lines().all(line => is_good(line))
  claim if fails refusal { are_the_bad_lines(refusal.lines, text.lines()) }
  claim if succeeds { result.are_those_of(text.lines()) }

  var entries = Entries {}, bad_lines = List<BadLine>()

  // `lines` skips one byte order mark, and leaves in any CR that isn't part of a CRLF.
  lines = text.lines()
  for index, line in lines {
    invariant are_the_bad_lines(bad_lines, lines[..index])
    invariant if bad_lines.is_empty() { entries.are_those_of(lines[..index]) }

    match read_line(line) {
      :blank => {}
      :entry(range) => entries.included.push(range)
      :exclusion(range) => entries.excluded.push(range)
      :bad(problem) => bad_lines.push(BadLine { number: index + 1, problem })
    }
  }

  if not bad_lines.is_empty() { fail BadList { lines: bad_lines } }
  entries
}

fn read_line(line: Str) -> Line {
  claim (result is :bad(_)) != is_good(line)
  claim if is_good(line) {
    every range: Range {
      (result == :entry(range)) == (not is_exclusion(line) and has_entry(line, range))
        and (result == :exclusion(range)) == (is_exclusion(line) and has_entry(line, range))
    }
  }

  // Some editors show these as line ends, so what follows one in a comment would look like an
  // entry.
  if line.has('\r') { return :bad(:stray_carriage_return) }
  if has_other_line_end(line) { return :bad(:stray_line_end) }
  content = without_comment(line).trim_chars(blanks)
  prove content == content_of(line)
  if content.is_empty() { return :blank }
  range = read_entry(content.trim_prefix("!")) catch problem {
    return :bad(layout_problem(content) else problem)
  }

  if content.starts_with("!") { :exclusion(range) } else { :entry(range) }
}

// A line with one of these is always refused, and its entry's own reason would be misleading.
fn layout_problem(content: [u8]) -> Problem? {
  if content == "!" or content.starts_with("! ") or content.starts_with("!\t") {
    return :detached_exclusion
  }

  if content.find_in(blanks) is none { none } else { :blank_in_entry }
}

fn has_other_line_end(line: Str) -> Bool {
  if line.has(0x0b) or line.has(0x0c) { return true }

  // Nearly every line is ASCII, and is spared three searches.
  if line.is_ascii() { return false }
  line.contains("\u{85}") or line.contains("\u{2028}") or line.contains("\u{2029}")
}

// Some programs read 10.0.0.1#53 as an address and a port, so a # that's joined to an entry doesn't
// begin a comment.
fn without_comment(line: Str) -> Str {
  claim result == line[..comment_from(line, 0)]

  // Cutting where the # is found shows a caller's release that no character is split (see
  // netaddr.stet).
  for at, c in line.bytes {
    if c == '#' and (at == 0 or blanks.has(line[at - 1])) { return line[..at] }
  }

  line
}

fn read_entry(text: Str) -> Range fails Problem {
  claim if succeeds { spells(text, result) and may_be_listed(result) }
  claim every range: Range {
    if spells(text, range) {
      if may_be_listed(range) { succeeds and result == range } else { fails }
    }
  }

  range = read_addresses(text)

  // These are the addresses' own numbers, and not those of their mapped forms. An IPv4 address's is
  // below 2^32, far short of the block, so an IPv4 entry is always apart from it.
  match mapped.overlap(range.first.number, range.last.number) {
    :apart | :inside | :spanning => range

    // Published deny lists have this block, and don't mean all of IPv4.
    :exact => fail :whole_mapped_block

    // A set would silently drop the mapped part of these.
    :partial => fail :partly_mapped_range
  }
}

// Picks the form as `netaddr.parse` does, which can't be called from here, since netaddr.stet
// imports this module. proved.stet shows that the two agree, even on their reasons.
pub fn read_addresses(text: Str) -> Range fails Problem {
  claim if succeeds { spells(text, result) }
  claim every range: Range {
    if spells(text, range) { succeeds and result == range }
  } by {
    entry_punctuation(text, range)
  }

  if endpoint.is_url(text) { fail :url }
  if text.has('/') or stars.is_pattern(text) { return Range.of_network(Network.parse(text)) }
  proof endpoint.occurrences_of_colon(text)
  has_port = if text.starts_with("[") { text.contains("]:") } else { text.count(":") == 1 }
  if has_port {
    _ = Endpoint.parse(text)  // A malformed one keeps its own reason.
    fail :name_or_port_in_list
  }

  is_range = text.has('-') and (text.has(':') or host_name.looks_numeric(text))
  if is_range { return Range.parse(text) }
  :address(address) = Host.parse(text) else fail :name_or_port_in_list
  Range.of_address(address)
}
