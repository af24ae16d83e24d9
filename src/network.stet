part proofs/network

import u128
import ./address { Address, BitCount, address_shape }
import ./digits
import ./masks
import ./problem { Problem }
import ./stars

// The addresses that begin with the same `prefix_length` bits, such as 10.0.0.0/8. Networks sort by
// their first addresses, and then from the largest to the smallest.
pub type Network { pub readonly first: Address, pub readonly prefix_length: BitCount }
  where prefix_length <= first.family().bits
  // Guards need the `where`, and this takes lemmas to prove (see netaddr.stet).
  claim @first.number.bit_and(masks.low_bits(@first.family().bits - @prefix_length)) == u128.zero

Network is Ordered

// Returns the network of that length that the address is in, or none if its family has no such
// length.
pub fn Network.containing(address: Address, prefix_length: Int) -> Network? {
  claim (result is not none) == (0 <= prefix_length <= address.family().bits)
  claim if result is some(network) {
    network.prefix_length == prefix_length and network.contains(address)
  }

  bits = address.family().bits
  if not 0 <= prefix_length <= bits { return none }
  number = address.number.bit_and(masks.low_bits(bits - prefix_length).bit_not())
  Network { first: address.with_number(number), prefix_length }
}

internal fn Network.starting_at(first: Address, host_bit_count: BitCount) -> Network {
  // As with the type's own rules, a guard needs the first, and the second takes lemmas.
  require host_bit_count <= first.family().bits
  proved require first.number.bit_and(masks.low_bits(host_bit_count)) == u128.zero

  Network { first, prefix_length: first.family().bits - host_bit_count }
}

pub spec fn Network.is_written_as(self, text: [u8]) -> Bool {
  @is_written_with_slash_as(text) or @is_written_with_stars_as(text)
}

spec fn Network.is_written_with_slash_as(self, text: [u8]) -> Bool {
  (before, after) = text.cut('/')
  @first.is_written_as(before) and after is some(prefix) and @prefix_is_written_as(prefix)
}

// What follows the slash is the length in plain decimal, or else the mask.
spec fn Network.prefix_is_written_as(self, text: [u8]) -> Bool {
  text == decimal(@prefix_length) or @mask().is_written_as(text)
}

// The prefix is whole bytes in plain decimal, and each byte after it is a star.
spec fn Network.is_written_with_stars_as(self, text: [u8]) -> Bool {
  a = decimal(@first.number.low / 0x100_0000)
  b = decimal(@first.number.low / 0x1_0000 % 256)
  c = decimal(@first.number.low / 0x100 % 256)
  @first.family() == :v4 and match @prefix_length {
    0 => text == "*.*.*.*"
    8 => text == a + ".*.*.*"
    16 => text == a + "." + b + ".*.*"
    24 => text == a + "." + b + "." + c + ".*"
    else => false
  }
}

// Reads 10.0.0.0/8, 10.0.0.0/255.0.0.0 or 10.*.*.*. It refuses 10.0.0.1/8, which `Interface.parse`
// reads.
pub fn Network.parse(text: Str) -> Network fails Problem {
  claim terminates
  claim if succeeds { result.is_written_as(text) }
  claim every network: Network {
    if network.is_written_as(text) { succeeds and result == network }
  } by {
    network_shape(network, text)
    if network.is_written_with_slash_as(text) {
      prove Interface { address: network.first, network }.is_written_as(text)
    }
  }

  claim if succeeds and not result.is_written_with_stars_as(text) {
    Interface.parse(text) == Interface { address: result.first, network: result }
  }

  if stars.is_pattern(text) { return read_stars(text) }
  Interface { address, network } = Interface.parse(text)
  if address != network.first { fail :host_bits_set }
  network
}

fn read_stars(text: Str) -> Network fails Problem {
  proved require text.has('*')

  claim if succeeds { result.is_written_with_stars_as(text) }
  claim every network: Network {
    if network.is_written_with_stars_as(text) { succeeds and result == network }
  } by {
    if network.is_written_with_stars_as(text) { stars_spell_address_and_mask(network, text) }
  }

  stars.Masked { number, mask } = stars.read(text)

  // A star before a number, as in 10.*.0.*, leaves a gap.
  prefix_length = masks.prefix_length(Address.v4(mask)) else fail :mask_with_gap
  Network { first: Address.v4(number), prefix_length }
}

pub fn Network.last(self) -> Address {
  claim result.family() == @first.family()
  claim result.number.value() == @first.number.value() + (1 << @host_bit_count()) - 1

  proof masks.or_adds(@first.number, masks.low_bits(@host_bit_count()))
  @first.with_number(@first.number.bit_or(masks.low_bits(@host_bit_count())))
}

pub fn Network.mask(self) -> Address {
  claim result.family() == @first.family() and masks.spells(result, @prefix_length)

  @first.with_number(masks.of_length(@prefix_length, @first.family().bits))
}

// An address of the other family is never inside, even a mapped one (see `Address.unmapped`).
pub fn Network.contains(self, address: Address) -> Bool {
  claim result
    == (address.family() == @first.family()
      and 0 <= address.number.value() - @first.number.value() < 1 << @host_bit_count())

  @first <= address <= @last()
}

internal fn Network.host_bit_count(self) -> BitCount { @first.family().bits - @prefix_length }

pub Network is Shown, FromText {
  misfit = "must be a network such as 10.0.0.0/8"

  fn text(self) -> Text {
    claim @is_written_as(result)
    claim result == @first.text() + "/" + decimal(@prefix_length)

    proof address_shape(@first, @first.text())
    "{@first}/{@prefix_length}"
  }

  fn read(text: Str) -> Network? {
    claim if Network.parse(text) returns network { result == some(network) } else { result is none }

    Network.parse(text) catch _ { none }
  }
}

// One machine's address, together with the network that it's on, such as 10.0.0.1/8.
pub type Interface { pub readonly address: Address, pub readonly network: Network }
  claim @network.contains(@address)

Interface is Equal

pub spec fn Interface.is_written_as(self, text: [u8]) -> Bool {
  (before, after) = text.cut('/')
  @address.is_written_as(before) and after is some(prefix) and @network.prefix_is_written_as(prefix)
}

pub fn Interface.parse(text: Str) -> Interface fails Problem {
  claim terminates
  claim if succeeds { result.is_written_as(text) }
  claim every interface: Interface {
    if interface.is_written_as(text) { succeeds and result == interface }
  }

  (before, after) = text.cut('/')
  address = Address.parse(before)
  prefix_length = read_prefix(after else fail :missing_prefix, address)
  network = Network.containing(address, prefix_length) else fail :bad_prefix_length
  prove every other: Network {
    if other.contains(address) and other.prefix_length == prefix_length { other == network }
  } by {
    only_network_of_its_length(other, network, address)
  }

  Interface { address, network }
}

// Reads the length or the mask that follows an address.
fn read_prefix(text: Str, address: Address) -> BitCount fails Problem {
  claim every network: Network {
    if network.first.family() == address.family() {
      network.prefix_is_written_as(text) == (succeeds and result == network.prefix_length)
    }
  } by {
    if network.mask().is_written_as(text) { address_shape(network.mask(), text) }
  }

  if not (text.has('.') or text.has(':')) { return digits.read(text, 128, :bad_prefix_length) }
  mask = Address.parse(text) catch problem {
    fail if problem == :leading_zero { problem } else { :bad_mask }
  }

  if mask.family() != address.family() { fail :mixed_families }
  masks.prefix_length(mask) else fail :mask_with_gap
}

pub Interface is Shown, FromText {
  misfit = "must be an address and a prefix length, such as 10.0.0.1/8"

  fn text(self) -> Text {
    claim @is_written_as(result)
    claim result == @address.text() + "/" + decimal(@network.prefix_length)

    proof address_shape(@address, @address.text())
    "{@address}/{@network.prefix_length}"
  }

  fn read(text: Str) -> Interface? {
    claim if Interface.parse(text) returns interface {
      result == some(interface)
    } else {
      result is none
    }

    Interface.parse(text) catch _ { none }
  }
}
