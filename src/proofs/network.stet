// Lemmas about how a network is spelled, and how two networks meet.
part of network

// Every network has one of the marks that `netaddr.parse` looks for, and none is a URL.
pub proof fn network_shape(network: Network, text: [u8]) {
  require network.is_written_as(text)

  claim if network.is_written_with_stars_as(text) {
    stars.has_pattern_marks(text)
  } else {
    text.has('/') and not text.has('*')
  }

  claim not text.contains("//")

  if network.is_written_with_slash_as(text) {
    (before, after) = text.cut('/')
    prefix = after else return
    address_shape(network.first, before)
    if network.mask().is_written_as(prefix) { address_shape(network.mask(), prefix) }
  }
}

proof fn stars_spell_address_and_mask(network: Network, text: [u8]) {
  require network.is_written_with_stars_as(text)

  spec number = u32(network.first.number.low)
  spec mask = u32(network.mask().number.low)
  claim stars.Masked { number, mask }.is_written_as(text)
}

proof fn only_network_of_its_length(a: Network, b: Network, address: Address) {
  require a.contains(address), b.contains(address), a.prefix_length == b.prefix_length

  claim a == b

  masks.aligned_numbers_are_apart(a.first.number, b.first.number, a.host_bit_count())
}

// A network that starts inside another ends there too, unless it's larger and starts with it.
pub proof fn networks_nest(a: Network, b: Network) {
  require a.contains(b.first)

  claim if b.prefix_length >= a.prefix_length { b.last() <= a.last() } else { b.first == a.first }

  if b.prefix_length >= a.prefix_length {
    masks.block_stays_inside(a.first.number, a.host_bit_count(), b.first.number, b.host_bit_count())
  } else {
    masks.alignment_weakens(b.first.number, b.host_bit_count(), a.host_bit_count())
    masks.aligned_numbers_are_apart(a.first.number, b.first.number, a.host_bit_count())
  }
}
