// Laws about several calls. This file is only here for its proofs, and users can't import it.
import ./netaddr { Address }

pub proof fn an_address_reads_back(address: Address) {
  claim Address.parse(address.text()) == address
}

pub proof fn only_equal_addresses_print_alike(a: Address, b: Address) {
  claim (a.text() == b.text()) == (a == b)

  // One text can't read back as two different addresses.
  an_address_reads_back(a)
  an_address_reads_back(b)
}
