import u128 { U128 }
import ./address { Address, address_shape }
import ./masks
import ./network { Network, networks_nest }
import ./problem { Problem }

// The addresses from `first` to `last`, including both, such as 10.0.0.5-10.0.0.20.
pub type Range { pub readonly first: Address, pub readonly last: Address }
  claim @first.family() == @last.family() and @first <= @last

Range is Ordered

pub fn Range.new(first: Address, last: Address) -> Range fails Problem {
  claim succeeds == (first.family() == last.family() and first <= last)
  claim if succeeds { result.first == first and result.last == last }

  if first.family() != last.family() { fail :mixed_families }
  if first > last { fail :reversed_range }
  Range { first, last }
}

internal fn Range.between(first: Address, last: Address) -> Range {
  proved require first.family() == last.family() and first <= last

  Range { first, last }
}

internal fn Range.of_address(address: Address) -> Range { Range { first: address, last: address } }

internal fn Range.of_network(network: Network) -> Range {
  Range { first: network.first, last: network.last() }
}

pub spec fn Range.is_written_as(self, text: [u8]) -> Bool {
  (before, after) = text.cut('-')
  @first.is_written_as(before) and after is some(end) and @last.is_written_as(end)
}

// Both ends are written in full, since in 10.0.0.1-9 the 9 could be a last byte, a count or
// 0.0.0.9.
pub fn Range.parse(text: Str) -> Range fails Problem {
  claim terminates
  claim if succeeds { result.is_written_as(text) }
  claim every range: Range {
    if range.is_written_as(text) { succeeds and result == range }
  } by {
    if range.is_written_as(text) and text.cut('-').1 is some(end) { address_shape(range.last, end) }
  }

  (before, after) = text.cut('-')
  first = Address.parse(before)
  end = after else fail :bad_range
  if not (end.has('.') or end.has(':')) { fail :bad_range }
  Range.new(first, Address.parse(end))
}

pub fn Range.contains(self, address: Address) -> Bool {
  claim result
    == (address.family() == @first.family()
      and @first.number.value() <= address.number.value() <= @last.number.value())

  @first <= address <= @last
}

// Returns the fewest networks that cover just this range, in ascending order.
pub fn Range.prefixes(self) -> List<Network> {
  // Each address in the range is in one of the networks, and any other address is in none.
  claim every address: Address {
    result.count(network => network.contains(address)) == if @contains(address) { 1 } else { 0 }
  }

  claim every i in 1..result.size { result[i - 1].last() < result[i].first }

  // No network inside the range is split up, so any other exact cover needs at least one network
  // for each of these.
  claim every other: Network {
    if @first <= other.first and other.last() <= @last { is_within_one(other, result) }
  }

  claim terminates

  var networks = List<Network>(), rest = self
  loop {
    invariant rest.last == @last and @first <= rest.first
    invariant every address: Address {
      networks.count(network => network.contains(address))
        == if @first <= address < rest.first { 1 } else { 0 }
    }

    invariant every other: Network {
      if @first <= other.first < rest.first and other.last() <= @last {
        is_within_one(other, networks)
      }
    }

    invariant networks.size == 0 or networks[networks.size - 1].last() < rest.first

    // The first address rises. That's said in plain numbers for a caller (see netaddr.stet).
    decreases (~rest.first.number.high, ~rest.first.number.low)

    network = rest.leading_network()
    networks.push(network)
    end = network.last()

    // The end is never greater, but only a claim says so. `>=` shows a caller's release that
    // there's room to add one (see netaddr.stet).
    if end >= @last { return networks }
    rest = Range { first: @last.with_number(end.number.wrapping_add(U128 { low: 1 })), last: @last }
  }
}

pub spec fn is_within_one(inner: Network, networks: [Network]) -> Bool {
  any network in networks {
    network.first <= inner.first and inner.last() <= network.last()
  }
}

// Returns the largest network that starts where the range does and stays inside it.
fn Range.leading_network(self) -> Network {
  claim result.first == @first and result.last() <= @last
  claim every other: Network {
    if result.contains(other.first) and other.last() <= @last { other.last() <= result.last() }
  } by {
    if result.contains(other.first) and other.last() <= @last {
      networks_nest(result, other)
      if other.first == @first {
        masks.aligned_has_trailing_zeros(@first.number, other.host_bit_count())
        masks.fitting_is_widest(@last.number.wrapping_sub(@first.number), other.host_bit_count())
      }
    }
  }

  // The network's size is limited by how its start is aligned, and by the room that's left.
  room = @last.number.wrapping_sub(@first.number)
  width = room.bit_width()
  fitting = if room == masks.low_bits(width) { width } else { width - 1 }
  alignment = min(@first.number.trailing_zeros(), @first.family().bits)
  host_bit_count = min(alignment, fitting)
  proof masks.trailing_zeros_align(@first.number, host_bit_count)
  proof masks.width_bounds(room, width)
  Network.starting_at(@first, host_bit_count)
}

pub Range is Shown, FromText {
  misfit = "must be a range such as 10.0.0.5-10.0.0.20"

  fn text(self) -> Text {
    claim @is_written_as(result)
    claim result == @first.text() + "-" + @last.text()

    proof address_shape(@first, @first.text())
    "{@first}-{@last}"
  }

  fn read(text: Str) -> Range? {
    claim if Range.parse(text) returns range { result == some(range) } else { result is none }

    Range.parse(text) catch _ { none }
  }
}
