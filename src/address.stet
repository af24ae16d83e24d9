import u128 { U128 }
import ./ipv4
import ./ipv6
import ./mapped
import ./problem { Problem }

pub type BitCount = Int where 0 <= it <= 128

pub table Family | bits: BitCount {
  v4             | 32
  v6             | 128
}

// An IPv4 or IPv6 address. It keeps nothing of how it was spelled. Addresses sort by their numbers,
// with all of IPv4 first.
pub type Address { is_v6: Bool, pub readonly number: U128 }
  where is_v6 or (number.high == 0 and number.low <= 0xffff_ffff)

Address is Ordered

pub fn Address.v4(number: u32) -> Address { Address { is_v6: false, number: U128 { low: number } } }

pub fn Address.v6(number: U128) -> Address { Address { is_v6: true, number } }

// Whether the text is one of the ways to write this address. Each type has such a method, and
// claims that its `parse` accepts just those texts, and that its `text` is one of them.
pub spec fn Address.is_written_as(self, text: [u8]) -> Bool {
  if @is_v6 { ipv6.spells(text, @number) } else { text == ipv4.dotted(u32(@number.low)) }
}

// Reads an address and nothing else, so there are no brackets, prefix length or port.
pub fn Address.parse(text: Str) -> Address fails Problem {
  claim terminates
  claim if succeeds { result.is_written_as(text) }
  claim every address: Address {
    if address.is_written_as(text) { succeeds and result == address }
  } by {
    if address.is_written_as(text) { address_shape(address, text) }
  }

  // This checks `is_written_as` independently: every IPv6 spelling has a colon, and no other does.
  claim if succeeds { (result.family() == :v6) == text.has(':') }

  if text.has(':') { Address.v6(ipv6.read(text)) } else { Address.v4(ipv4.read(text)) }
}

// Takes 4 or 16 bytes in network order, and returns none for any other size.
pub fn Address.from_bytes(bytes: [u8]) -> Address? {
  claim (result is not none) == (bytes.size is 4 | 16)
  claim if result is some(address) { address.bytes() == bytes }

  match bytes.size {
    4 => Address.v4(bytes.load_be32(0))
    16 => Address.v6(U128 { high: bytes.load_be64(0), low: bytes.load_be64(8) })
    else => none
  }
}

// Returns 4 or 16 bytes in network order.
pub fn Address.bytes(self) -> List<u8> {
  claim result.size * 8 == @family().bits and big_endian(result) == @number.value()

  bytes = @number.be_bytes()
  copy bytes[if @is_v6 { 0 } else { 12 }..]
}

pub fn Address.family(self) -> Family {
  if @is_v6 { :v6 } else { :v4 }
}

// The other modules work out addresses with this. The number has to fit the family.
internal fn Address.with_number(self, number: U128) -> Address {
  // `Interface`'s claim reaches this, so it can't be a `proved require` (see netaddr.stet).
  require @is_v6 or (number.high == 0 and number.low <= 0xffff_ffff)

  Address { ..self, number }
}

// Turns ::ffff:10.0.0.1 into 10.0.0.1, and leaves other addresses alone. A socket that listens on
// both families reports IPv4 peers in that form, so call this before you look for one in a network
// or a range. A set does it for you.
pub fn Address.unmapped(self) -> Address {
  claim if 0xffff_0000_0000 <= @number.value() <= 0xffff_ffff_ffff {
    result.family() == :v4 and result.number.value() == @number.value() - 0xffff_0000_0000
  } else {
    result == self
  }

  if mapped.to_ipv4(@number) is some(number) { Address.v4(number) } else { self }
}

pub Address is Shown, FromText {
  misfit = "must be an IP address"

  fn read(text: Str) -> Address? {
    claim if Address.parse(text) returns address { result == some(address) } else { result is none }

    Address.parse(text) catch _ { none }
  }

  fn text(self) -> Text {
    claim @is_written_as(result)
    claim result == if @is_v6 { ipv6.canonical(@number) } else { ipv4.dotted(u32(@number.low)) }

    if @is_v6 { ipv6.text(@number) } else { ipv4.text(u32(@number.low)) }
  }
}

// An address has none of the marks that set the other forms apart, such as / - or brackets.
pub proof fn address_shape(address: Address, text: [u8]) {
  require address.is_written_as(text)

  claim every c in text { digit_of(c) < 16 or c == ':' or c == '.' }
  claim if address.family() == :v6 {
    text.count_of(':') >= 2
  } else {
    text.has('.') and not text.has(':')
  }

  if address.is_v6 { ipv6.spelling_shape(text, address.number) }
}
