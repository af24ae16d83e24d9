import u128 { U128 }
import ./address { Address }
import ./network { Network }
import ./number_set { NumberSet, Span }
import ./range { Range }

// A set of addresses of both families. To a set, a mapped address is its IPv4 address.
//
// It holds IPv6 numbers, and keeps each IPv4 address at the number of its mapped form.
pub type AddressSet { numbers: NumberSet }

AddressSet is Equal

// The mapped block, ::ffff:0:0/96.
const mapped = Span(U128 { low: 0xffff_0000_0000 }, U128 { low: 0xffff_ffff_ffff })

// A network or a range that lies wholly within ::ffff:0:0/96 adds its IPv4 addresses. An IPv6 one
// that reaches outside that block, such as ::/0, adds none.
pub fn AddressSet.of(
  addresses: [Address] = [],
  networks: [Network] = [],
  ranges: [Range] = [],
) -> AddressSet {
  var spans = List<Span>()
  for address in addresses { add_spans(edit spans, Range.between(address, address)) }
  for network in networks {
    add_spans(edit spans, Range.between(network.first, network.last()))
  }

  for range in ranges { add_spans(edit spans, range) }
  AddressSet { numbers: NumberSet.of(spans) }
}

fn add_spans(edit spans: List<Span>, range: Range) {
  first = number_of(range.first)
  last = number_of(range.last)
  is_inside = mapped.first <= first and last <= mapped.last
  if is_inside or last < mapped.first or mapped.last < first {
    spans.push(Span(first, last))
    return
  }

  // It has part of the block and reaches outside it, so only what's outside counts.
  if first < mapped.first { spans.push(Span(first, U128 { low: mapped.first.low - 1 })) }
  if mapped.last < last { spans.push(Span(U128 { low: mapped.last.low + 1 }, last)) }
}

fn number_of(address: Address) -> U128 {
  match address.family() {
    :v4 => U128 { low: mapped.first.low + address.number.low }
    :v6 => address.number
  }
}

// The answer is the same whether or not an IPv4 address arrives mapped.
pub fn AddressSet.contains(self, address: Address) -> Bool { @numbers.contains(number_of(address)) }

pub fn AddressSet.is_empty(self) -> Bool { @numbers.spans.is_empty() }

pub fn AddressSet.contains_all(self, other: AddressSet) -> Bool {
  @numbers.contains_all(other.numbers)
}

pub fn AddressSet.union(self, other: AddressSet) -> AddressSet {
  AddressSet { numbers: @numbers.union(other.numbers) }
}

pub fn AddressSet.intersection(self, other: AddressSet) -> AddressSet {
  AddressSet { numbers: @numbers.intersection(other.numbers) }
}

// Returns the addresses that are in this set and not in `other`.
pub fn AddressSet.difference(self, other: AddressSet) -> AddressSet {
  AddressSet { numbers: @numbers.difference(other.numbers) }
}
