part proofs/address_set

import u128 { U128 }
import ./address { Address, Family }
import ./list { BadList }
import ./mapped
import ./network { Network, networks_nest }
import ./number_set { NumberSet, Span, any_span_has }
import ./range { Range, is_within_one }

// A set of addresses of both families. To a set, a mapped address is its IPv4 address.
//
// It holds IPv6 numbers, and keeps each IPv4 address at the number of its mapped form.
pub type AddressSet { numbers: NumberSet }

AddressSet is Equal

// ::fffe:0:0/96. Any network that's larger than the mapped block, and spans it, has these too.
const neighbor = Span(U128 { low: 0xfffe_0000_0000 }, U128 { low: 0xfffe_ffff_ffff })

// Whether an entry from `first` to `last` stands for the address, as NOTES.md's rule 7 says.
pub spec fn covers(first: Address, last: Address, address: Address) -> Bool {
  if first.unmapped().family() == :v4 and last.unmapped().family() == :v4 {
    first.unmapped() <= address.unmapped() <= last.unmapped()
  } else {
    address.unmapped().family() == :v6 and first <= address <= last
  }
}

// Whether some entry covers the address, and no exclusion does.
pub spec fn is_listed(lines: [Str], address: Address) -> Bool {
  lines.any(line => not list.is_exclusion(line) and line_covers(line, address))
    and not lines.any(line => list.is_exclusion(line) and line_covers(line, address))
}

spec fn line_covers(line: [u8], address: Address) -> Bool {
  any range: Range {
    list.has_entry(line, range) and covers(range.first, range.last, address)
  }
}

// Reads an allow list or a deny list. Each line has at most one address, network or range, and may
// have a # comment. A ! before an entry excludes it, wherever that line stands.
pub fn AddressSet.parse(text: Str) -> AddressSet fails BadList {
  claim terminates
  claim succeeds == text.lines().all(line => list.is_good(line))
  claim if fails refusal { list.are_the_bad_lines(refusal.lines, text.lines()) }
  claim if succeeds {
    every address: Address { result.contains(address) == is_listed(text.lines(), address) }
  }

  entries = list.read(text)
  prove every address: Address {
    is_listed(text.lines(), address)
      == (entries.included.any(range => covers(range.first, range.last, address))
        and not entries.excluded.any(range => covers(range.first, range.last, address)))
  }

  AddressSet.of_ranges(entries.included).difference(AddressSet.of_ranges(entries.excluded))
}

// A network or a range that lies wholly within ::ffff:0:0/96 adds its IPv4 addresses. An IPv6 one
// that reaches outside that block, such as ::/0, adds none.
pub fn AddressSet.of(
  addresses: [Address] = [],
  networks: [Network] = [],
  ranges: [Range] = [],
) -> AddressSet {
  claim every address: Address {
    result.contains(address)
      == (addresses.any(other => other.unmapped() == address.unmapped())
        or networks.any(network => covers(network.first, network.last(), address))
        or ranges.any(range => covers(range.first, range.last, address)))
  }

  all = addresses.map(address => Range.of_address(address))
    + networks.map(network => Range.of_network(network))
    + ranges

  AddressSet.of_ranges(all)
}

fn AddressSet.of_ranges(ranges: [Range]) -> AddressSet {
  claim every address: Address {
    result.contains(address) == ranges.any(range => covers(range.first, range.last, address))
  }

  var spans = List<Span>()
  for at, range in ranges {
    invariant every address: Address {
      any_span_has(spans, number_of(address))
        == ranges[..at].any(done => covers(done.first, done.last, address))
    }

    add_spans(edit spans, range)
  }

  AddressSet { numbers: NumberSet.of(spans) }
}

fn add_spans(edit spans: List<Span>, range: Range) {
  claim every address: Address {
    any_span_has(spans, number_of(address))
      == (any_span_has(old spans, number_of(address)) or covers(range.first, range.last, address))
  }

  first = number_of(range.first)
  last = number_of(range.last)
  match mapped.overlap(first, last) {
    :apart | :inside | :exact => spans.push(Span(first, last))

    // It reaches outside the block, so only what's outside counts.
    :partial | :spanning => {
      if first < mapped.first { spans.push(Span(first, mapped.just_before)) }
      if mapped.last < last { spans.push(Span(mapped.just_after, last)) }
    }
  }
}

fn number_of(address: Address) -> U128 {
  match address.family() {
    :v4 => mapped.from_ipv4(u32(address.number.low))
    :v6 => address.number
  }
}

// The answer is the same whether or not an IPv4 address arrives mapped.
pub fn AddressSet.contains(self, address: Address) -> Bool {
  claim result == @numbers.has(number_of(address))

  @numbers.contains(number_of(address))
}

pub fn AddressSet.is_empty(self) -> Bool {
  claim result == every address: Address { not @contains(address) }

  prove if @numbers.spans.first() is some(span) { @contains(Address.v6(span.first)) }
  @numbers.spans.is_empty()
}

pub fn AddressSet.contains_all(self, other: AddressSet) -> Bool {
  claim result == every address: Address {
    if other.contains(address) { @contains(address) }
  }

  proof numbers_are_addresses(self)
  @numbers.contains_all(other.numbers)
}

pub fn AddressSet.union(self, other: AddressSet) -> AddressSet {
  claim every address: Address {
    result.contains(address) == (@contains(address) or other.contains(address))
  }

  AddressSet { numbers: @numbers.union(other.numbers) }
}

pub fn AddressSet.intersection(self, other: AddressSet) -> AddressSet {
  claim every address: Address {
    result.contains(address) == (@contains(address) and other.contains(address))
  }

  AddressSet { numbers: @numbers.intersection(other.numbers) }
}

// Returns the addresses that are in this set and not in `other`.
pub fn AddressSet.difference(self, other: AddressSet) -> AddressSet {
  claim every address: Address {
    result.contains(address) == (@contains(address) and not other.contains(address))
  }

  AddressSet { numbers: @numbers.difference(other.numbers) }
}

// Returns the fewest networks that cover just this set, in ascending order, with IPv4 first. An
// IPv6 one may span the mapped block, as ::/0 does, and then stands for no IPv4 address.
pub fn AddressSet.prefixes(self) -> List<Network> {
  // Read as a list's entries, they cover just the set's addresses.
  claim every address: Address {
    result.any(network => covers(network.first, network.last(), address)) == @contains(address)
  }

  claim are_ascending(result)
  claim every network in result { not is_in_mapped_block(network) }
  claim every address: Address {
    if is_mapped(address) {
      result.any(network => network.contains(address)) == @has_neighbor()
    }
  }

  // No network that could be a prefix is split up, so any other exact cover needs at least one
  // network for each of these.
  claim every other: Network {
    if @has_all_of(other) and not is_in_mapped_block(other) { is_within_one(other, result) }
  }

  claim terminates

  ranges = @ranges()
  networks = prefixes_of(ranges)
  prove every other: Network {
    if @has_all_of(other) and not is_in_mapped_block(other) { is_within_one(other, networks) }
  } by {
    if @has_all_of(other) and not is_in_mapped_block(other) {
      whole_network_is_printed(self, other)
    }
  }

  prove every network in networks { not is_in_mapped_block(network) } by {
    no_prefix_is_mapped(self, networks, network)
  }

  prove every address: Address {
    networks.any(network => covers(network.first, network.last(), address)) == @contains(address)
  } by {
    covering_is_containing(networks, address)
    prove @is_printed(address.unmapped()) == @contains(address)
  }

  networks
}

spec fn are_ascending(networks: [Network]) -> Bool {
  every j in 0..networks.size {
    every i in 0..j { networks[i].last() < networks[j].first }
  }
}

spec fn is_mapped(address: Address) -> Bool { address.unmapped() != address }

spec fn is_in_mapped_block(network: Network) -> Bool {
  is_mapped(network.first) and is_mapped(network.last())
}

spec fn AddressSet.has_all_of(self, network: Network) -> Bool {
  every address: Address {
    if covers(network.first, network.last(), address) { @contains(address) }
  }
}

spec fn AddressSet.has_neighbor(self) -> Bool {
  every number: U128 {
    if 0xfffe_0000_0000 <= number.value() <= 0xfffe_ffff_ffff { @contains(Address.v6(number)) }
  }
}

fn prefixes_of(ranges: [Range]) -> List<Network> {
  proved require every j in 0..ranges.size {
    every i in 0..j { ranges[i].last < ranges[j].first }
  }

  claim are_ascending(result)
  claim every address: Address {
    result.any(network => network.contains(address)) == ranges.any(range => range.contains(address))
  }

  claim every other: Network {
    if is_within_a_range(other, ranges) { is_within_one(other, result) }
  }

  var networks = List<Network>()
  for at, range in ranges {
    invariant are_ascending(networks)
    invariant every network in networks { at > 0 and network.last() <= ranges[at - 1].last }
    invariant every address: Address {
      networks.any(network => network.contains(address))
        == ranges[..at].any(done => done.contains(address))
    }

    invariant every other: Network {
      if is_within_a_range(other, ranges[..at]) { is_within_one(other, networks) }
    }

    more = range.prefixes()
    proof steps_ascend(more)
    prove every network in more {
      range.contains(network.first) and range.contains(network.last())
    }

    networks.append(more)
  }

  networks
}

// The ranges that the prefixes are cut from.
fn AddressSet.ranges(self) -> List<Range> {
  claim every j in 0..result.size {
    every i in 0..j { result[i].last < result[j].first }
  }

  claim every address: Address {
    result.any(range => range.contains(address)) == @is_printed(address)
  }

  claim every other: Network {
    if @prints_all_of(other) { is_within_a_range(other, result) }
  }

  block = NumberSet.of([Span(mapped.first, mapped.last)])
  v4 = @numbers.intersection(block)

  // An IPv6 range runs on through the block if that makes for larger networks.
  v6 = if @numbers.contains_span(neighbor) {
    @numbers.union(block)
  } else {
    @numbers.difference(block)
  }

  proof number_set.run_is_in_one_span(@numbers, neighbor)
  prove @numbers.contains_span(neighbor) == @has_neighbor()
  prove every address: Address {
    @is_printed(address)
      == if address.family() == :v4 { v4.has(number_of(address)) } else { v6.has(address.number) }
  }

  ipv4_ranges(v4) + ipv6_ranges(v6)
}

fn ipv4_ranges(numbers: NumberSet) -> List<Range> {
  proved require every number: U128 {
    if numbers.has(number) { mapped.first <= number <= mapped.last }
  }

  claim are_ranges_of(result, numbers, :v4)

  ranges = numbers.spans.map(
    span => Range.between(Address.v6(span.first).unmapped(), Address.v6(span.last).unmapped())
  )
  proof spans_become_ranges(ranges, numbers, :v4)
  ranges
}

fn ipv6_ranges(numbers: NumberSet) -> List<Range> {
  claim are_ranges_of(result, numbers, :v6)

  ranges = numbers.spans.map(span => Range.between(Address.v6(span.first), Address.v6(span.last)))
  proof spans_become_ranges(ranges, numbers, :v6)
  ranges
}

pub AddressSet is Shown {
  fn text(self) -> Text {
    claim result == @prefixes().map(network => network.text()).join("\n")
    claim result.lines().all(line => list.is_good(line))
    claim every address: Address { is_listed(result.lines(), address) == @contains(address) }

    networks = @prefixes()
    texts = networks.map(network => network.text())
    text = texts.join("\n")
    proof prefixes_make_a_list(networks, texts, text)
    text
  }
}
