// Lemmas that show that a set's prefixes cover just that set, and read back as a list.
part of address_set

// Whether one of the set's prefixes has the address, as `Network.contains` sees it.
spec fn AddressSet.is_in_a_prefix(self, address: Address) -> Bool {
  if is_mapped(address) { @has_all_of_preceding_block() } else { @contains(address) }
}

spec fn AddressSet.prefixes_have_all_of(self, network: Network) -> Bool {
  every address: Address {
    if network.contains(address) { @is_in_a_prefix(address) }
  }
}

spec fn ranges_ascend(ranges: [Range]) -> Bool {
  every j in 0..ranges.size {
    every i in 0..j { ranges[i].last < ranges[j].first }
  }
}

spec fn is_within_a_range(network: Network, ranges: [Range]) -> Bool {
  any range in ranges {
    range.first <= network.first and network.last() <= range.last
  }
}

spec fn are_ranges_of(ranges: [Range], numbers: NumberSet, family: Family) -> Bool {
  (every range in ranges { range.first.family() == family })
    and ranges_ascend(ranges)
    and (every address: Address {
      ranges.any(range => range.contains(address))
        == (address.family() == family and numbers.has(number_of(address)))
    })
    and every network: Network {
      if network.first.family() == family and has_numbers_of(numbers, network) {
        is_within_a_range(network, ranges)
      }
    }
}

spec fn has_numbers_of(numbers: NumberSet, network: Network) -> Bool {
  every address: Address {
    if network.contains(address) { numbers.has(number_of(address)) }
  }
}

proof fn spans_become_ranges(ranges: [Range], numbers: NumberSet, family: Family) {
  require ranges.size == numbers.spans.size
  require every i, range in ranges {
    range.first.family() == family
      and number_of(range.first) == numbers.spans[i].first
      and number_of(range.last) == numbers.spans[i].last
  }

  claim are_ranges_of(ranges, numbers, family)

  prove every network: Network {
    if network.first.family() == family and has_numbers_of(numbers, network) {
      is_within_a_range(network, ranges)
    }
  } by {
    if network.first.family() == family and has_numbers_of(numbers, network) {
      network_is_in_one_span(numbers, network)
    }
  }
}

proof fn network_is_in_one_span(numbers: NumberSet, network: Network) {
  require has_numbers_of(numbers, network)
  claim any span in numbers.spans {
    span.first <= number_of(network.first) and number_of(network.last()) <= span.last
  }

  run = Span(number_of(network.first), number_of(network.last()))
  prove every number: U128 {
    if run.first <= number <= run.last { numbers.has(number) }
  } by {
    if run.first <= number <= run.last {
      address = if network.first.family() == :v4 {
        Address.v6(number).unmapped()
      } else {
        Address.v6(number)
      }

      prove network.contains(address) and number_of(address) == number
    }
  }

  number_set.run_is_in_one_span(numbers, run)
}

proof fn steps_ascend(networks: [Network]) {
  require every i in 1..networks.size { networks[i - 1].last() < networks[i].first }
  claim networks_ascend(networks)

  if networks.size > 1 { steps_ascend(networks[..networks.size - 1]) }
}

// ::fffe:0:0/95, which is the mapped block and the one before it.
const parent_network = Network.starting_at(Address.v6(preceding_block.first), 33)

proof fn whole_network_is_in_prefixes(set: AddressSet, network: Network) {
  require set.has_all_of(network), not is_in_mapped_block(network)
  claim set.prefixes_have_all_of(network)

  prove every address: Address {
    if network.contains(address) { set.is_in_a_prefix(address) }
  } by {
    if network.contains(address) and is_mapped(address) {
      larger_network_has_preceding_block(network, address)
    }
  }
}

proof fn larger_network_has_preceding_block(network: Network, address: Address) {
  require network.contains(address), is_mapped(address), not is_in_mapped_block(network)
  claim network.first <= Address.v6(preceding_block.first)

  if parent_network.first <= network.first < Address.v6(mapped.first) {
    networks_nest(Network.starting_at(Address.v6(preceding_block.first), 32), network)
  }

  if network.first >= parent_network.first { networks_nest(parent_network, network) }
}

// A prefix with a mapped address would overlap the one that has all of ::fffe:0:0/95.
proof fn no_prefix_is_mapped(set: AddressSet, networks: [Network], network: Network) {
  require networks_ascend(networks), networks.has(network)
  require if is_mapped(network.first) { set.has_all_of_preceding_block() }
  require if set.has_all_of(parent_network) { is_within_one(parent_network, networks) }
  claim not is_in_mapped_block(network)
}

proof fn covering_is_containing(networks: [Network], address: Address) {
  require every network in networks { not is_in_mapped_block(network) }
  claim networks.any(network => covers(network.first, network.last(), address))
    == networks.any(network => network.contains(address.unmapped()))
}

proof fn prefixes_make_a_list(networks: [Network], texts: [Text], text: Str) {
  require texts.size == networks.size, text == texts.join("\n")
  require every i, network in networks {
    network.is_written_as(texts[i]) and not is_in_mapped_block(network)
  }

  claim text.lines().all(line => list.is_good(line))
  claim every address: Address {
    is_listed(text.lines(), address)
      == networks.any(network => covers(network.first, network.last(), address))
  }

  prove every i, network in networks { list.is_bare(texts[i]) } by {
    list.network_is_bare(network, texts[i])
  }

  list.bare_lines_split(texts, text)
  lines = text.lines()
  prove every i, network in networks {
    list.is_good(lines[i]) and not list.is_exclusion(lines[i]) and every address: Address {
      line_covers(lines[i], address) == covers(network.first, network.last(), address)
    }
  } by {
    list.network_is_a_line(network, lines[i])
    prove list.has_entry(lines[i], Range.of_network(network))
  }
}
