// Lemmas about how a list's lines are spelled.
part of list

proof fn nothing_is_spelled_empty() {
  claim every range: Range { not spells("", range) }

  prove every found: Address { not found.is_written_as("") } by {
    if found.is_written_as("") { address.address_shape(found, "") }
  }
}
