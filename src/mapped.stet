// The mapped block, ::ffff:0:0/96. It's the IPv6 addresses whose last 32 bits stand for an IPv4
// address, such as ::ffff:10.0.0.1.
import u128 { U128 }

pub const first = U128 { low: 0xffff_0000_0000 }
pub const last = U128 { low: 0xffff_ffff_ffff }

// The numbers on either side of the block.
pub const just_before = U128 { low: first.low - 1 }
pub const just_after = U128 { low: last.low + 1 }

// Returns the number of an IPv4 address's mapped form.
pub fn from_ipv4(number: u32) -> U128 { U128 { low: first.low + number } }

// Returns the IPv4 address that the number stands for, or none if it's outside the block.
pub fn to_ipv4(number: U128) -> u32? {
  claim (result is not none) == ((number.value() >> 32) == 0xffff)
  claim if result is some(ending) { number.value() == 0xffff_0000_0000 + ending }

  // Printing an address reaches this, so its code stays as it is (see netaddr.stet).
  if number.high == 0 and (number.low >> 32) == 0xffff { u32.wrap(number.low) } else { none }
}

// How a run of numbers meets the block.
pub type Overlap =
  | apart     // It has none of the block.
  | inside    // It has some of the block, and nothing else.
  | exact     // It has all of the block, and nothing else.
  | partial   // It has some of the block, and something else.
  | spanning  // It has all of the block, and something else.

// The run is from `start` to `end`, including both.
pub fn overlap(start: U128, end: U128) -> Overlap {
  if end < first or last < start { return :apart }
  has_all = start <= first and last <= end
  has_others = start < first or last < end
  if has_all {
    if has_others { :spanning } else { :exact }
  } else {
    if has_others { :partial } else { :inside }
  }
}
