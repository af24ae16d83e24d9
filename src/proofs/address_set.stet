// Lemmas that relate a set's numbers to its addresses.
part of address_set

proof fn numbers_are_addresses(set: AddressSet) {
  claim every number: U128 { set.numbers.has(number) == set.contains(Address.v6(number)) }
}

pub proof fn same_addresses_are_equal(a: AddressSet, b: AddressSet) {
  require every address: Address { a.contains(address) == b.contains(address) }
  claim a == b

  numbers_are_addresses(a)
  number_set.same_numbers_are_equal(a.numbers, b.numbers)
}
