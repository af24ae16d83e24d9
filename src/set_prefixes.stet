// Cuts a set into the fewest prefixes, which are also its text. The set first becomes ranges, IPv4
// and then IPv6, and each range is then cut by itself.
part of address_set

// ::fffe:0:0/96, which comes just before the mapped block. Any network that's larger than the
// mapped block, and spans it, has this one too.
const preceding_block = Span(U128 { low: 0xfffe_0000_0000 }, mapped.just_before)

// Returns the fewest networks that cover just this set, in ascending order, with IPv4 first. An
// IPv6 one may span the mapped block, as ::/0 does, and then stands for no IPv4 address.
pub fn AddressSet.prefixes(self) -> List<Network> {
  // Read as a list's entries, they cover just the set's addresses.
  claim every address: Address {
    result.any(network => covers(network.first, network.last(), address)) == @contains(address)
  }

  claim networks_ascend(result)
  claim every network in result { not is_in_mapped_block(network) }
  claim every address: Address {
    if is_mapped(address) {
      result.any(network => network.contains(address)) == @has_all_of_preceding_block()
    }
  }

  // No network that could be a prefix is split up, so any other exact cover needs at least one
  // network for each of these.
  claim every other: Network {
    if @has_all_of(other) and not is_in_mapped_block(other) { is_within_one(other, result) }
  }

  claim terminates

  ranges = @ranges()
  networks = prefixes_of(ranges)
  prove every other: Network {
    if @has_all_of(other) and not is_in_mapped_block(other) { is_within_one(other, networks) }
  } by {
    if @has_all_of(other) and not is_in_mapped_block(other) {
      whole_network_is_in_prefixes(self, other)
    }
  }

  prove every network in networks { not is_in_mapped_block(network) } by {
    no_prefix_is_mapped(self, networks, network)
  }

  prove every address: Address {
    networks.any(network => covers(network.first, network.last(), address)) == @contains(address)
  } by {
    covering_is_containing(networks, address)
    prove @is_in_a_prefix(address.unmapped()) == @contains(address)
  }

  networks
}

spec fn networks_ascend(networks: [Network]) -> Bool {
  every j in 0..networks.size {
    every i in 0..j { networks[i].last() < networks[j].first }
  }
}

spec fn is_mapped(address: Address) -> Bool { address.unmapped() != address }

spec fn is_in_mapped_block(network: Network) -> Bool {
  is_mapped(network.first) and is_mapped(network.last())
}

spec fn AddressSet.has_all_of(self, network: Network) -> Bool {
  every address: Address {
    if covers(network.first, network.last(), address) { @contains(address) }
  }
}

spec fn AddressSet.has_all_of_preceding_block(self) -> Bool {
  every number: U128 {
    if 0xfffe_0000_0000 <= number.value() <= 0xfffe_ffff_ffff { @contains(Address.v6(number)) }
  }
}

fn prefixes_of(ranges: [Range]) -> List<Network> {
  proved require ranges_ascend(ranges)

  claim networks_ascend(result)
  claim every address: Address {
    result.any(network => network.contains(address)) == ranges.any(range => range.contains(address))
  }

  claim every other: Network {
    if is_within_a_range(other, ranges) { is_within_one(other, result) }
  }

  var networks = List<Network>()
  for at, range in ranges {
    invariant networks_ascend(networks)
    invariant every network in networks { at > 0 and network.last() <= ranges[at - 1].last }
    invariant every address: Address {
      networks.any(network => network.contains(address))
        == ranges[..at].any(done => done.contains(address))
    }

    invariant every other: Network {
      if is_within_a_range(other, ranges[..at]) { is_within_one(other, networks) }
    }

    more = range.prefixes()
    proof steps_ascend(more)
    prove every network in more {
      range.contains(network.first) and range.contains(network.last())
    }

    networks.append(more)
  }

  networks
}

// The ranges that the prefixes are cut from.
fn AddressSet.ranges(self) -> List<Range> {
  claim ranges_ascend(result)
  claim every address: Address {
    result.any(range => range.contains(address)) == @is_in_a_prefix(address)
  }

  claim every other: Network {
    if @prefixes_have_all_of(other) { is_within_a_range(other, result) }
  }

  block = NumberSet.of([Span(mapped.first, mapped.last)])
  v4 = @numbers.intersection(block)

  // An IPv6 range runs on through the block if that makes for larger networks.
  v6 = if @numbers.contains_span(preceding_block) {
    @numbers.union(block)
  } else {
    @numbers.difference(block)
  }

  proof number_set.run_is_in_one_span(@numbers, preceding_block)
  prove @numbers.contains_span(preceding_block) == @has_all_of_preceding_block()
  prove every address: Address {
    @is_in_a_prefix(address)
      == if address.family() == :v4 { v4.has(number_of(address)) } else { v6.has(address.number) }
  }

  ipv4_ranges(v4) + ipv6_ranges(v6)
}

fn ipv4_ranges(numbers: NumberSet) -> List<Range> {
  proved require every number: U128 {
    if numbers.has(number) { mapped.first <= number <= mapped.last }
  }

  claim are_ranges_of(result, numbers, :v4)

  ranges = numbers.spans.map(
    span => Range.between(Address.v6(span.first).unmapped(), Address.v6(span.last).unmapped())
  )
  proof spans_become_ranges(ranges, numbers, :v4)
  ranges
}

fn ipv6_ranges(numbers: NumberSet) -> List<Range> {
  claim are_ranges_of(result, numbers, :v6)

  ranges = numbers.spans.map(span => Range.between(Address.v6(span.first), Address.v6(span.last)))
  proof spans_become_ranges(ranges, numbers, :v6)
  ranges
}

pub AddressSet is Shown {
  fn text(self) -> Text {
    claim result == @prefixes().map(network => network.text()).join("\n")
    claim result.lines().all(line => list.is_good(line))
    claim every address: Address { is_listed(result.lines(), address) == @contains(address) }

    networks = @prefixes()
    texts = networks.map(network => network.text())
    text = texts.join("\n")
    proof prefixes_make_a_list(networks, texts, text)
    text
  }
}
