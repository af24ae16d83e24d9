// Lemmas about how a list's lines are spelled.
part of list

// Whether the text has nothing that a list looks for: no blank, #, !, line end or byte order mark.
// The bounds take in all that a network is written with, and also harmless bytes such as @ and [.
pub spec fn is_bare(text: [u8]) -> Bool {
  text.size > 0 and every c in text { '.' <= c <= 'f' or c == '*' }
}

pub proof fn network_is_bare(network: Network, text: [u8]) {
  require network.is_written_as(text)
  claim is_bare(text)

  (before, after) = text.cut('/')
  prefix = after else return
  address.address_shape(network.first, before)
  if network.mask().is_written_as(prefix) { address.address_shape(network.mask(), prefix) }
}

// A proof's texts have no size limit, but real code only takes those of up to `Size.max_items()`.
// So the three lemmas that lead to a call of it require that. If they didn't, the prover would
// assume the same limit, but only after a long search.
pub proof fn network_is_a_line(network: Network, line: Str) {
  require network.is_written_as(line), line.size <= Size.max_items()

  claim not is_exclusion(line)
  claim is_good(line) or is_whole_block(network)
  claim every range: Range { has_entry(line, range) == has_same_ends(network, range) }

  network_is_bare(network, line)
  no_comment(line, 0)
  prove content_of(line) == line
  spelling_is_read(line, Range.of_network(network))
  network_is_never_partly_mapped(network)
}

proof fn spelling_is_read(text: Str, range: Range) {
  require spells(text, range), text.size <= Size.max_items()
  claim read_addresses(text) == range
}

proof fn entry_punctuation(text: [u8], range: Range) {
  require spells(text, range)

  claim not text.contains("//")
  claim if forms.has_network_marks(text) {
    any network: Network {
      network.is_written_as(text) and has_same_ends(network, range)
    }
  } else {
    not forms.has_port_marks(text)
      and if forms.has_range_marks(text) {
        range.is_written_as(text)
      } else {
        range.first == range.last and Host.address(range.first).is_written_as(text)
      }
  }

  prove every other: Network {
    if other.is_written_as(text) { forms.has_network_marks(text) and not text.contains("//") }
  } by {
    network.network_shape(other, text)
  }

  if range.is_written_as(text) { forms.range_punctuation(range, text) }
  if Host.address(range.first).is_written_as(text) {
    forms.host_punctuation(:address(range.first), text)
  }
}

spec fn is_whole_block(network: Network) -> Bool {
  network.first == Address.v6(mapped.first) and network.last() == Address.v6(mapped.last)
}

// Of two networks that overlap, one is inside the other.
proof fn network_is_never_partly_mapped(network: Network) {
  claim may_be_listed(Range.of_network(network)) or is_whole_block(network)

  block = Network.starting_at(Address.v6(mapped.first), 32)
  if network.contains(block.first) { networks_nest(network, block) }
}

// A line can't spell two different ranges, since `read_line` returns whichever it spells.
pub proof fn good_line_may_be_listed(line: Str, range: Range) {
  require is_good(line), has_entry(line, range), line.size <= Size.max_items()
  claim may_be_listed(range)

  prove read_line(line) == if is_exclusion(line) { :exclusion(range) } else { :entry(range) }
}

proof fn no_comment(line: [u8], at: Int) {
  require is_bare(line), at >= 0
  decreases line.size - at
  claim comment_from(line, at) == line.size

  if at < line.size { no_comment(line, at + 1) }
}

pub proof fn bare_lines_split(lines: [Text], text: Str) {
  require text == lines.join("\n"), every line in lines { is_bare(line) }
  claim text.lines().size == lines.size and every i, line in lines { text.lines()[i] == line }

  joined_lines_split(lines)
}

proof fn joined_lines_split(lines: [[u8]]) {
  require every line in lines { is_bare(line) }
  claim lines.join("\n").line_list() == lines

  if lines.size > 1 { joined_lines_split(lines[1..]) }
}
