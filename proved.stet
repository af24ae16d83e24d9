// Laws about several calls. This file is only here for its proofs, and users can't import it.
import ./netaddr {
  Address, AddressSet, Endpoint, Host, HostName, Interface, Network, Notation, Range,
}
import ./src/address_set
import ./src/host_name
import ./src/list

pub proof fn an_address_reads_back(address: Address) {
  claim Address.parse(address.text()) == address
}

pub proof fn only_equal_addresses_print_alike(a: Address, b: Address) {
  claim (a.text() == b.text()) == (a == b)

  // One text can't read back as two different addresses.
  an_address_reads_back(a)
  an_address_reads_back(b)
}

pub proof fn a_network_reads_back(network: Network) {
  claim Network.parse(network.text()) == network
}

pub proof fn an_interface_reads_back(interface: Interface) {
  claim Interface.parse(interface.text()) == interface
}

pub proof fn a_range_reads_back(range: Range) { claim Range.parse(range.text()) == range }

pub proof fn a_name_reads_back(name: HostName) { claim HostName.parse(name.text()) == name }

pub proof fn a_host_reads_back(host: Host) { claim Host.parse(host.text()) == host }

pub proof fn an_endpoint_reads_back(endpoint: Endpoint, default_port: u16?) {
  claim Endpoint.parse(endpoint.text(), default_port) == endpoint
}

// It comes back in the same form too.
pub proof fn a_notation_reads_back(notation: Notation) {
  claim netaddr.parse(notation.text()) == notation
}

pub proof fn only_equal_notations_print_alike(a: Notation, b: Notation) {
  claim (a.text() == b.text()) == (a == b)

  // As above, one text can't read back as two different values.
  a_notation_reads_back(a)
  a_notation_reads_back(b)
}

// No name is spelled like an IPv4 address with placeholders for some of its parts. Every parser
// returns only what its text spells, so none of them reads such a text as a name.
pub proof fn a_sample_address_is_no_name(name: HostName, a: [u8], b: [u8], c: [u8], d: [u8]) {
  require is_sample_part(a), is_sample_part(b), is_sample_part(c), is_sample_part(d)
  require is_digits(a) or is_digits(b) or is_digits(c) or is_digits(d)

  claim not name.is_written_as(a + "." + b + "." + c + "." + d)

  text = a + "." + b + "." + c + "." + d
  parts_join(a, '.', b)
  parts_join(a + "." + b, '.', c)
  parts_join(a + "." + b + "." + c, '.', d)
  prove text.parts('.') == [a, b, c, d]
  if name.is_written_as(text) { host_name.name_shape(name, text) }
}

// A number, or a placeholder such as x, xxx or NN.
spec fn is_sample_part(part: [u8]) -> Bool {
  is_digits(part) or (part.size > 0 and part[0].is_letter() and every c in part { c == part[0] })
}

spec fn is_digits(part: [u8]) -> Bool {
  part.size > 0 and every c in part { c is '0'..='9' }
}

pub proof fn a_mapped_address_gets_the_same_answer(set: AddressSet, address: Address) {
  claim set.contains(address) == set.contains(address.unmapped())
}

pub proof fn sets_with_the_same_addresses_are_alike(a: AddressSet, b: AddressSet) {
  claim (a == b) == every address: Address { a.contains(address) == b.contains(address) }
  claim if a == b { a.text() == b.text() }

  if every address: Address { a.contains(address) == b.contains(address) } {
    address_set.same_addresses_are_equal(a, b)
  }
}

// Neither the order of a list's lines nor how often each is repeated makes any difference.
pub proof fn lists_with_the_same_lines_are_alike(a: Str, b: Str) {
  require a.lines().all(line => b.lines().has(line)), b.lines().all(line => a.lines().has(line))

  claim if AddressSet.parse(a) returns set { AddressSet.parse(b) == set }

  if AddressSet.parse(a) returns set and AddressSet.parse(b) returns other {
    address_set.same_addresses_are_equal(set, other)
  }
}

pub proof fn a_list_takes_no_entry_that_is_refused_by_itself(text: Str, line: Str, entry: Str) {
  require text.lines().has(line), list.content_of(line).size > 0, entry == list.entry_of(line)

  claim if netaddr.parse(entry) fails _ { AddressSet.parse(text) fails _ }
}

pub proof fn a_set_reads_back(set: AddressSet) {
  claim AddressSet.parse(set.text()) == set

  if AddressSet.parse(set.text()) returns again { address_set.same_addresses_are_equal(again, set) }
}
