// Lemmas about low bits, and about numbers that are aligned to them.
part of masks

proof fn low_bits_nest(more: BitCount, fewer: BitCount) {
  require fewer <= more
  claim low_bits(more).bit_and(low_bits(fewer)) == low_bits(fewer)
}

proof fn xor_subtracts(whole: U128, some_bits: U128) {
  require whole.bit_and(some_bits) == some_bits
  claim whole.bit_xor(some_bits).value() == whole.value() - some_bits.value()
}

pub proof fn or_adds(a: U128, b: U128) {
  require a.bit_and(b) == u128.zero
  claim a.bit_or(b).value() == a.value() + b.value()
}

proof fn inverse_has_host_width(mask: U128, length: BitCount, bits: BitCount) {
  require length <= bits, mask.value() == (1 << bits) - (1 << (bits - length))
  claim mask.bit_xor(low_bits(bits)).bit_width() == bits - length
  prove mask == of_length(length, bits)
  prove mask.bit_xor(low_bits(bits)) == low_bits(bits - length)

  low_bits_width(bits - length)
}

proof fn low_bits_width(count: BitCount) { claim low_bits(count).bit_width() == count }

pub proof fn trailing_zeros_align(number: U128, count: BitCount) {
  require count <= number.trailing_zeros()
  claim number.bit_and(low_bits(count)) == u128.zero
}

pub proof fn width_bounds(number: U128, width: BitCount) {
  require width == number.bit_width()
  claim width == 0 or low_bits(width - 1) < number by { cases width }
}

pub proof fn aligned_numbers_are_apart(a: U128, b: U128, count: BitCount) {
  require a.bit_and(low_bits(count)) == u128.zero, b.bit_and(low_bits(count)) == u128.zero
  claim a == b or (a.value() - b.value()).abs() >= 1 << count by { cases count }
}

pub proof fn alignment_weakens(number: U128, more: BitCount, fewer: BitCount) {
  require fewer <= more, number.bit_and(low_bits(more)) == u128.zero
  claim number.bit_and(low_bits(fewer)) == u128.zero

  low_bits_nest(more, fewer)
}

pub proof fn aligned_has_trailing_zeros(number: U128, count: BitCount) {
  require number.bit_and(low_bits(count)) == u128.zero
  claim count <= number.trailing_zeros()
}

pub proof fn fitting_is_widest(room: U128, count: BitCount) {
  require low_bits(count) <= room
  claim count < room.bit_width() or (count == room.bit_width() and room == low_bits(count)) by {
    cases count
  }
}

pub proof fn block_stays_inside(a: U128, more: BitCount, b: U128, fewer: BitCount) {
  require a.bit_and(low_bits(more)) == u128.zero, b.bit_and(low_bits(fewer)) == u128.zero
  require fewer <= more, a <= b <= a.bit_or(low_bits(more))
  claim b.bit_or(low_bits(fewer)) <= a.bit_or(low_bits(more))

  low_bits_nest(more, fewer)

  // Above the larger block's host bits, the two numbers are the same.
  prove b.bit_and(low_bits(more).bit_not()) == a
}
