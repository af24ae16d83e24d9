// Laws about several calls. This file is only here for its proofs, and users can't import it.
import ./netaddr {
  Address, AddressSet, Endpoint, Host, HostName, Interface, Network, Notation, Range,
}
import ./src/address { address_shape }
import ./src/address_set
import ./src/endpoint { host_shape }
import ./src/host_name
import ./src/ipv4
import ./src/list

pub proof fn an_address_reads_back(address: Address) {
  claim Address.parse(address.text()) == address
}

pub proof fn only_equal_addresses_print_alike(a: Address, b: Address) {
  claim (a.text() == b.text()) == (a == b)

  // One text can't read back as two different addresses.
  an_address_reads_back(a)
  an_address_reads_back(b)  // The same text would read back as this one too.
}

pub proof fn a_network_reads_back(network: Network) {
  claim Network.parse(network.text()) == network
}

pub proof fn an_interface_reads_back(interface: Interface) {
  claim Interface.parse(interface.text()) == interface
}

pub proof fn a_range_reads_back(range: Range) { claim Range.parse(range.text()) == range }

pub proof fn a_name_reads_back(name: HostName) { claim HostName.parse(name.text()) == name }

pub proof fn a_host_reads_back(host: Host) { claim Host.parse(host.text()) == host }

pub proof fn an_endpoint_reads_back(endpoint: Endpoint, default_port: u16?) {
  claim Endpoint.parse(endpoint.text(), default_port) == endpoint
}

// It comes back in the same form too.
pub proof fn a_notation_reads_back(notation: Notation) {
  claim netaddr.parse(notation.text()) == notation
}

pub proof fn only_equal_notations_print_alike(a: Notation, b: Notation) {
  claim (a.text() == b.text()) == (a == b)

  // As above, one text can't read back as two different values.
  a_notation_reads_back(a)
  a_notation_reads_back(b)  // The same text would read back as this one too.
}

// Each part is a number, or none for a star. Both texts are the same network, or both are refused.
pub proof fn stars_are_short_for_an_address_and_a_mask(parts: [u8?; 4], starred: Str, masked: Str) {
  require is_starred(starred, parts),
    masked == ipv4.dotted(number_of(parts)) + "/" + ipv4.dotted(mask_of(parts))

  claim if Network.parse(masked) returns network {
    Network.parse(starred) == network and Network.parse(starred).text() == network.text()
  } else {
    Network.parse(starred) fails _
  }

  prove every network: Network {
    network.is_written_as(starred) == network.is_written_as(masked)
  } by {
    starred_text_spells(network, parts, starred)
    masked_text_spells(network, parts, masked)
  }
}

// Stars never let in an address that differs from one of the numbers, or leave out any other.
pub proof fn stars_hold_just_the_addresses_that_match(
  parts: [u8?; 4],
  text: Str,
  address: Address,
) {
  require is_starred(text, parts)

  claim if Network.parse(text) returns network {
    network.contains(address)
      == (address.family() == :v4
        and every i in 0..4 { parts[i] is none or parts[i] == address.bytes()[i] })
  }

  if Network.parse(text) returns network {
    starred_text_spells(network, parts, text)
    if address.family() == :v4 { ipv4_bytes(address) }
  }
}

proof fn ipv4_bytes(address: Address) {
  require address.family() == :v4

  spec bytes = address.bytes()
  claim address.number.value() == from_bytes(bytes[0], bytes[1], bytes[2], bytes[3])
}

proof fn starred_text_spells(network: Network, parts: [u8?; 4], text: [u8]) {
  require is_starred(text, parts)

  claim network.is_written_as(text) == stands_for(parts, network)

  prove not text.has('/')
}

proof fn masked_text_spells(network: Network, parts: [u8?; 4], text: [u8]) {
  require text == ipv4.dotted(number_of(parts)) + "/" + ipv4.dotted(mask_of(parts))

  claim network.is_written_as(text) == stands_for(parts, network)

  (before, after) = (ipv4.dotted(number_of(parts)), ipv4.dotted(mask_of(parts)))
  prove text.cut('/').0 == before and text.cut('/').1 == some(after)
  dotted_text_spells(network.first, number_of(parts))
  dotted_text_spells(network.mask(), mask_of(parts))
}

proof fn dotted_text_spells(address: Address, number: u32) {
  claim address.is_written_as(ipv4.dotted(number)) == (address == Address.v4(number))

  if address.is_written_as(ipv4.dotted(number)) {
    address_shape(address, ipv4.dotted(number))
    prove ipv4.read(ipv4.dotted(number)) == number
  }
}

spec fn stands_for(parts: [u8?; 4], network: Network) -> Bool {
  network.first == Address.v4(number_of(parts)) and network.mask() == Address.v4(mask_of(parts))
}

spec fn number_of(parts: [u8?; 4]) -> u32 {
  from_bytes(parts[0] else 0, parts[1] else 0, parts[2] else 0, parts[3] else 0)
}

spec fn mask_of(parts: [u8?; 4]) -> u32 {
  from_bytes(mask_byte(parts[0]), mask_byte(parts[1]), mask_byte(parts[2]), mask_byte(parts[3]))
}

spec fn mask_byte(part: u8?) -> u8 {
  if part is none { 0 } else { 255 }
}

spec fn from_bytes(a: u8, b: u8, c: u8, d: u8) -> u32 {
  u32(a) * 0x100_0000 + u32(b) * 0x1_0000 + u32(c) * 0x100 + u32(d)
}

spec fn is_starred(text: [u8], parts: [u8?; 4]) -> Bool {
  (any part in parts { part is none })
    and text == dotted(
      starred_part(parts[0]),
      starred_part(parts[1]),
      starred_part(parts[2]),
      starred_part(parts[3]),
    )
}

spec fn starred_part(part: u8?) -> [u8] {
  if part is some(number) { decimal(number) } else { "*" }
}

spec fn dotted(a: [u8], b: [u8], c: [u8], d: [u8]) -> [u8] { a + "." + b + "." + c + "." + d }

pub proof fn only_a_network_has_stars(text: Str, default_port: u16?) {
  require text.has('*')

  claim Address.parse(text) fails _
  claim Interface.parse(text) fails _
  claim Range.parse(text) fails _
  claim HostName.parse(text) fails _
  claim Host.parse(text) fails _
  claim Endpoint.parse(text, default_port) fails _

  if Address.parse(text) returns address { address_shape(address, text) }
  if Interface.parse(text) returns interface and text.cut('/').1 is some(prefix) {
    address_shape(interface.address, text.cut('/').0)
    if interface.network.mask().is_written_as(prefix) {
      address_shape(interface.network.mask(), prefix)
    }
  }

  if Range.parse(text) returns range and text.cut('-').1 is some(end) {
    address_shape(range.first, text.cut('-').0)
    address_shape(range.last, end)
  }

  if Host.parse(text) returns host { host_shape(host, text) }
  if Endpoint.parse(text, default_port) returns endpoint
      and text.strip_suffix(":" + decimal(endpoint.port)) is some(front)
      and endpoint.host.is_written_as(front) {
    host_shape(endpoint.host, front)
  }
}

// No name is spelled like an IPv4 address with placeholders for some of its parts. Every parser
// returns only what its text spells, so none of them reads such a text as a name.
pub proof fn a_sample_address_is_no_name(name: HostName, a: [u8], b: [u8], c: [u8], d: [u8]) {
  require is_sample_part(a), is_sample_part(b), is_sample_part(c), is_sample_part(d)
  require is_digits(a) or is_digits(b) or is_digits(c) or is_digits(d)

  claim not name.is_written_as(a + "." + b + "." + c + "." + d)

  text = a + "." + b + "." + c + "." + d
  parts_join(a, '.', b)
  parts_join(a + "." + b, '.', c)
  parts_join(a + "." + b + "." + c, '.', d)
  prove text.parts('.') == [a, b, c, d]
  if name.is_written_as(text) { host_name.name_shape(name, text) }
}

// A number, or a placeholder such as x, xxx or NN.
spec fn is_sample_part(part: [u8]) -> Bool {
  is_digits(part) or (part.size > 0 and part[0].is_letter() and every c in part { c == part[0] })
}

spec fn is_digits(part: [u8]) -> Bool {
  part.size > 0 and every c in part { c is '0'..='9' }
}

pub proof fn a_mapped_address_gets_the_same_answer(set: AddressSet, address: Address) {
  claim set.contains(address) == set.contains(address.unmapped())
}

pub proof fn sets_with_the_same_addresses_are_alike(a: AddressSet, b: AddressSet) {
  claim (a == b) == every address: Address { a.contains(address) == b.contains(address) }
  claim if a == b { a.text() == b.text() }

  if every address: Address { a.contains(address) == b.contains(address) } {
    address_set.same_addresses_are_equal(a, b)
  }
}

// Neither the order of a list's lines nor how often each is repeated makes any difference.
pub proof fn lists_with_the_same_lines_are_alike(a: Str, b: Str) {
  require a.lines().all(line => b.lines().has(line)), b.lines().all(line => a.lines().has(line))

  claim if AddressSet.parse(a) returns set { AddressSet.parse(b) == set }

  if AddressSet.parse(a) returns set and AddressSet.parse(b) returns other {
    address_set.same_addresses_are_equal(set, other)
  }
}

// A list reads an entry just as `netaddr.parse` does, and then refuses a name or a port.
pub proof fn an_entry_is_read_as_it_is_by_itself(entry: Str) {
  claim if netaddr.parse(entry) fails problem {
    list.read_addresses(entry) fails reason and reason == problem
  }

  claim if netaddr.parse(entry) returns notation {
    match notation {
      :address(address) => list.read_addresses(entry) returns range
        and range.first == address
        and range.last == address
      :network(network) => list.read_addresses(entry) returns range
        and range.first == network.first
        and range.last == network.last()
      :range(range) => list.read_addresses(entry) == range
      :name(_) | :endpoint(_) => list.read_addresses(entry) fails :name_or_port_in_list
    }
  }
}

pub proof fn a_list_takes_no_entry_that_is_refused_by_itself(text: Str, line: Str, entry: Str) {
  require text.lines().has(line), list.content_of(line).size > 0, entry == list.entry_of(line)

  claim if netaddr.parse(entry) fails _ { AddressSet.parse(text) fails _ }

  an_entry_is_read_as_it_is_by_itself(entry)
}

// No part of an entry or an exclusion is silently lost, unless it spans the whole mapped block.
pub proof fn a_line_counts_for_all_that_it_spells(
  text: Str,
  line: Str,
  range: Range,
  address: Address,
) {
  require text.lines().has(line), list.has_entry(line, range), range.contains(address)
  require range.first.number.value() > 0xffff_0000_0000
    or range.last.number.value() < 0xffff_ffff_ffff

  claim if AddressSet.parse(text) returns set {
    address_set.covers(range.first, range.last, address)
      and if list.is_exclusion(line) { not set.contains(address) }
  }

  if AddressSet.parse(text) returns _ { list.good_line_may_be_listed(line, range) }
}

pub proof fn a_set_reads_back(set: AddressSet) {
  claim AddressSet.parse(set.text()) == set

  if AddressSet.parse(set.text()) returns again { address_set.same_addresses_are_equal(again, set) }
}
