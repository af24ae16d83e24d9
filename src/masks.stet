// Converts between masks and prefix lengths.
part proofs/masks

import u128 { U128 }
import ./address { Address, BitCount }

// The number whose lowest `count` bits are ones.
pub fn low_bits(count: BitCount) -> U128 {
  claim result.value() == (1 << count) - 1

  u128.max_value.shr(128 - count)
}

// The mask of `length` ones and then zeros, in a family whose addresses have that many `bits`.
pub fn of_length(length: BitCount, bits: BitCount) -> U128 {
  require length <= bits
  claim result.value() == (1 << bits) - (1 << (bits - length))

  proof low_bits_nest(bits, bits - length)
  proof xor_subtracts(low_bits(bits), low_bits(bits - length))
  low_bits(bits).bit_xor(low_bits(bits - length))
}

// Whether a mask is `length` ones and then only zeros.
pub spec fn spells(mask: Address, length: BitCount) -> Bool {
  bits = mask.family().bits
  length <= bits and mask.number.value() == (1 << bits) - (1 << (bits - length))
}

// Returns none for a mask with a gap. That includes an inverted one such as 0.0.0.255, since
// accepting those would leave 0.0.0.0 meaning either every address or just one.
pub fn prefix_length(mask: Address) -> BitCount? {
  claim if result is some(length) { spells(mask, length) }
  claim every length: BitCount {
    if spells(mask, length) { result == length }
  }

  bits = mask.family().bits
  prove every length: BitCount {
    if spells(mask, length) {
      mask.number.bit_xor(low_bits(bits)).bit_width() == bits - length
    }
  } by {
    if spells(mask, length) { inverse_has_host_width(mask.number, length, bits) }
  }

  length = bits - mask.number.bit_xor(low_bits(bits)).bit_width()
  if mask.number == of_length(length, bits) { length } else { none }
}
