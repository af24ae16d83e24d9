// Laws about several calls. This file is only here for its proofs, and users can't import it.
import ./netaddr { Address, Endpoint, Host, HostName, Interface, Network, Notation, Range }

pub proof fn an_address_reads_back(address: Address) {
  claim Address.parse(address.text()) == address
}

pub proof fn only_equal_addresses_print_alike(a: Address, b: Address) {
  claim (a.text() == b.text()) == (a == b)

  // One text can't read back as two different addresses.
  an_address_reads_back(a)
  an_address_reads_back(b)
}

pub proof fn a_network_reads_back(network: Network) {
  claim Network.parse(network.text()) == network
}

pub proof fn an_interface_reads_back(interface: Interface) {
  claim Interface.parse(interface.text()) == interface
}

pub proof fn a_range_reads_back(range: Range) { claim Range.parse(range.text()) == range }

pub proof fn a_name_reads_back(name: HostName) { claim HostName.parse(name.text()) == name }

pub proof fn a_host_reads_back(host: Host) { claim Host.parse(host.text()) == host }

pub proof fn an_endpoint_reads_back(endpoint: Endpoint, default_port: u16?) {
  claim Endpoint.parse(endpoint.text(), default_port) == endpoint
}

// It comes back in the same form too.
pub proof fn a_notation_reads_back(notation: Notation) {
  claim netaddr.parse(notation.text()) == notation
}

pub proof fn only_equal_notations_print_alike(a: Notation, b: Notation) {
  claim (a.text() == b.text()) == (a == b)

  // As above, one text can't read back as two different values.
  a_notation_reads_back(a)
  a_notation_reads_back(b)
}
