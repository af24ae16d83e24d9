import u128
import ./address { Address, BitCount }
import ./digits
import ./masks
import ./problem { Problem }

// The addresses that begin with the same `prefix_length` bits, such as 10.0.0.0/8. Networks sort by
// their first addresses, and then from the largest to the smallest.
pub type Network { pub readonly first: Address, pub readonly prefix_length: BitCount }
  claim @prefix_length <= @first.family().bits
  claim @first.number.bit_and(masks.low_bits(@first.family().bits - @prefix_length)) == u128.zero

Network is Ordered

// Returns the network of that length that the address is in, or none if its family has no such
// length.
pub fn Network.containing(address: Address, prefix_length: Int) -> Network? {
  claim (result is not none) == (0 <= prefix_length <= address.family().bits)
  claim if result is some(network) {
    network.prefix_length == prefix_length and network.contains(address)
  }

  bits = address.family().bits
  if not 0 <= prefix_length <= bits { return none }
  number = address.number.bit_and(masks.low_bits(bits - prefix_length).bit_not())
  Network { first: address.with_number(number), prefix_length }
}

internal fn Network.starting_at(first: Address, host_bit_count: BitCount) -> Network {
  proved require host_bit_count <= first.family().bits
  proved require first.number.bit_and(masks.low_bits(host_bit_count)) == u128.zero

  Network { first, prefix_length: first.family().bits - host_bit_count }
}

// Reads 10.0.0.0/8 or 10.0.0.0/255.0.0.0. It refuses 10.0.0.1/8, which `Interface.parse` reads.
pub fn Network.parse(text: Str) -> Network fails Problem {
  claim if succeeds {
    Interface.parse(text) == Interface { address: result.first, network: result }
  }

  Interface { address, network } = Interface.parse(text)
  if address != network.first { fail :host_bits_set }
  network
}

pub fn Network.last(self) -> Address {
  claim result.family() == @first.family()
  claim result.number.value() == @first.number.value() + (1 << @host_bit_count()) - 1

  proof masks.or_adds(@first.number, masks.low_bits(@host_bit_count()))
  @first.with_number(@first.number.bit_or(masks.low_bits(@host_bit_count())))
}

pub fn Network.mask(self) -> Address {
  claim result.family() == @first.family() and masks.spells(result, @prefix_length)

  @first.with_number(masks.of_length(@prefix_length, @first.family().bits))
}

// An address of the other family is never inside, even a mapped one (see `Address.unmapped`).
pub fn Network.contains(self, address: Address) -> Bool {
  claim result
    == (address.family() == @first.family()
      and 0 <= address.number.value() - @first.number.value() < 1 << @host_bit_count())

  @first <= address <= @last()
}

fn Network.host_bit_count(self) -> BitCount { @first.family().bits - @prefix_length }

pub Network is Shown, FromText {
  misfit = "must be a network such as 10.0.0.0/8"

  fn text(self) -> Text { "{@first}/{@prefix_length}" }

  fn read(text: Str) -> Network? {
    Network.parse(text) catch _ { none }
  }
}

// One machine's address, together with the network that it's on, such as 10.0.0.1/8.
pub type Interface { pub readonly address: Address, pub readonly network: Network }
  claim @network.contains(@address)

Interface is Equal

pub fn Interface.parse(text: Str) -> Interface fails Problem {
  claim if succeeds { Address.parse(text.cut('/').0) == result.address }

  // What follows the slash is the prefix length in plain decimal, or else exactly its mask.
  claim if succeeds {
    text.cut('/').1 is some(prefix)
      and (prefix == decimal(result.network.prefix_length)
        or (Address.parse(prefix) returns mask
          and mask.family() == result.address.family()
          and masks.spells(mask, result.network.prefix_length)))
  }

  (before, after) = text.cut('/')
  address = Address.parse(before)
  prefix_length = read_prefix(after else fail :missing_prefix, address)
  network = Network.containing(address, prefix_length) else fail :bad_prefix_length
  Interface { address, network }
}

// Reads the length or the mask that follows an address.
fn read_prefix(text: Str, address: Address) -> BitCount fails Problem {
  if not (text.has('.') or text.has(':')) { return digits.read(text, 128, :bad_prefix_length) }
  mask = Address.parse(text) catch problem {
    fail if problem == :leading_zero { problem } else { :bad_mask }
  }

  if mask.family() != address.family() { fail :mixed_families }
  masks.prefix_length(mask) else fail :mask_with_gap
}

pub Interface is Shown, FromText {
  misfit = "must be an address and a prefix length, such as 10.0.0.1/8"

  fn text(self) -> Text { "{@address}/{@network.prefix_length}" }

  fn read(text: Str) -> Interface? {
    Interface.parse(text) catch _ { none }
  }
}
