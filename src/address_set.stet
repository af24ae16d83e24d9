// Sets of addresses: making them, searching them and combining them. set_prefixes.stet turns one
// into prefixes and text.
part set_prefixes, proofs/address_set, proofs/set_prefixes

import u128 { U128 }
import ./address { Address, Family }
import ./list { BadList }
import ./mapped
import ./network { Network, networks_nest }
import ./number_set { NumberSet, Span, any_span_has }
import ./range { Range, is_within_one }

// A set of addresses of both families. To a set, a mapped address is its IPv4 address.
//
// It holds IPv6 numbers, and keeps each IPv4 address at the number of its mapped form.
pub type AddressSet { numbers: NumberSet }

AddressSet is Equal

// Whether an entry from `first` to `last` stands for the address, as NOTES.md's rule 7 says.
pub spec fn covers(first: Address, last: Address, address: Address) -> Bool {
  if first.unmapped().family() == :v4 and last.unmapped().family() == :v4 {
    first.unmapped() <= address.unmapped() <= last.unmapped()
  } else {
    address.unmapped().family() == :v6 and first <= address <= last
  }
}

// Whether some entry covers the address, and no exclusion does.
pub spec fn is_listed(lines: [Str], address: Address) -> Bool {
  lines.any(line => not list.is_exclusion(line) and line_covers(line, address))
    and not lines.any(line => list.is_exclusion(line) and line_covers(line, address))
}

spec fn line_covers(line: [u8], address: Address) -> Bool {
  any range: Range {
    list.has_entry(line, range) and covers(range.first, range.last, address)
  }
}

// Reads an allow list or a deny list. Each line has at most one address, network or range, and may
// have a # comment. A ! before an entry excludes it, wherever that line stands.
pub fn AddressSet.parse(text: Str) -> AddressSet fails BadList {
  claim terminates
  claim succeeds == text.lines().all(line => list.is_good(line))
  claim if fails refusal { list.are_the_bad_lines(refusal.lines, text.lines()) }
  claim if succeeds {
    every address: Address { result.contains(address) == is_listed(text.lines(), address) }
  }

  entries = list.read(text)
  prove every address: Address {
    is_listed(text.lines(), address)
      == (entries.included.any(range => covers(range.first, range.last, address))
        and not entries.excluded.any(range => covers(range.first, range.last, address)))
  }

  AddressSet.of_ranges(entries.included).difference(AddressSet.of_ranges(entries.excluded))
}

// A network or a range that lies wholly within ::ffff:0:0/96 adds its IPv4 addresses. An IPv6 one
// that reaches outside that block, such as ::/0, adds none.
pub fn AddressSet.of(
  addresses: [Address] = [],
  networks: [Network] = [],
  ranges: [Range] = [],
) -> AddressSet {
  claim every address: Address {
    result.contains(address)
      == (addresses.any(other => other.unmapped() == address.unmapped())
        or networks.any(network => covers(network.first, network.last(), address))
        or ranges.any(range => covers(range.first, range.last, address)))
  }

  all = addresses.map(address => Range.of_address(address))
    + networks.map(network => Range.of_network(network))
    + ranges

  AddressSet.of_ranges(all)
}

fn AddressSet.of_ranges(ranges: [Range]) -> AddressSet {
  claim every address: Address {
    result.contains(address) == ranges.any(range => covers(range.first, range.last, address))
  }

  var spans = List<Span>()
  for at, range in ranges {
    invariant every address: Address {
      any_span_has(spans, number_of(address))
        == ranges[..at].any(done => covers(done.first, done.last, address))
    }

    add_spans(edit spans, range)
  }

  AddressSet { numbers: NumberSet.of(spans) }
}

fn add_spans(edit spans: List<Span>, range: Range) {
  claim every address: Address {
    any_span_has(spans, number_of(address))
      == (any_span_has(old spans, number_of(address)) or covers(range.first, range.last, address))
  }

  first = number_of(range.first)
  last = number_of(range.last)
  match mapped.overlap(first, last) {
    :apart | :inside | :exact => spans.push(Span(first, last))

    // It reaches outside the block, so only what's outside counts.
    :partial | :spanning => {
      if first < mapped.first { spans.push(Span(first, mapped.just_before)) }
      if mapped.last < last { spans.push(Span(mapped.just_after, last)) }
    }
  }
}

fn number_of(address: Address) -> U128 {
  match address.family() {
    :v4 => mapped.from_ipv4(u32(address.number.low))
    :v6 => address.number
  }
}

// The answer is the same whether or not an IPv4 address arrives mapped.
pub fn AddressSet.contains(self, address: Address) -> Bool {
  claim result == @numbers.has(number_of(address))

  @numbers.contains(number_of(address))
}

pub fn AddressSet.is_empty(self) -> Bool {
  claim result == every address: Address { not @contains(address) }

  prove if @numbers.spans.first() is some(span) { @contains(Address.v6(span.first)) }
  @numbers.spans.is_empty()
}

pub fn AddressSet.contains_all(self, other: AddressSet) -> Bool {
  claim result == every address: Address {
    if other.contains(address) { @contains(address) }
  }

  proof numbers_are_addresses(self)
  @numbers.contains_all(other.numbers)
}

pub fn AddressSet.union(self, other: AddressSet) -> AddressSet {
  claim every address: Address {
    result.contains(address) == (@contains(address) or other.contains(address))
  }

  AddressSet { numbers: @numbers.union(other.numbers) }
}

pub fn AddressSet.intersection(self, other: AddressSet) -> AddressSet {
  claim every address: Address {
    result.contains(address) == (@contains(address) and other.contains(address))
  }

  AddressSet { numbers: @numbers.intersection(other.numbers) }
}

// Returns the addresses that are in this set and not in `other`.
pub fn AddressSet.difference(self, other: AddressSet) -> AddressSet {
  claim every address: Address {
    result.contains(address) == (@contains(address) and not other.contains(address))
  }

  AddressSet { numbers: @numbers.difference(other.numbers) }
}
