// The text of an IPv6 address, which is read as RFC 4291 says.
import u128 { U128 }
import ./ipv4
import ./problem { Problem }

// The groups on one side of a double colon, or all of them if there isn't one.
type Side { groups: [u16; 8] = [0; 8], count: GroupCount = 0 }
type GroupCount = Int where 0 <= it <= 8

pub fn read(text: [u8]) -> U128 fails Problem {
  if text.has('%') { fail :zone }
  (before_gap, after_gap) = text.cut_bytes("::")
  head = read_side(before_gap, is_last: after_gap is none)
  var groups = copy head.groups
  if after_gap is some(rest) {
    tail = read_side(rest, is_last: true)

    // The double colon stands for at least one group.
    if head.count + tail.count > 7 { fail :bad_ipv6 }
    for i in 0..tail.count { groups[8 - tail.count + i] = tail.groups[i] }
  } else if head.count < 8 {
    fail :bad_ipv6
  }

  from_groups(groups)
}

// Only the last side may end in an IPv4 address, which counts as two groups.
fn read_side(text: [u8], is_last: Bool) -> Side fails Problem {
  var side = Side {}
  if text.is_empty() { return side }
  var rest = text
  loop {
    (field, after) = rest.cut(':')
    if is_last and after is none and field.has('.') {
      ending = ipv4.read(field)
      side.push(u16(ending / 0x1_0000))
      side.push(u16(ending % 0x1_0000))
    } else {
      side.push(read_group(field))
    }

    rest = after else return side
  }
}

fn Side.push(edit self, group: u16) fails Problem {
  if @count == 8 { fail :bad_ipv6 }
  @groups[@count] = group
  @count += 1
}

// Leading zeros are fine here, since every program reads a group as hexadecimal.
fn read_group(field: [u8]) -> u16 fails Problem {
  if not 1 <= field.size <= 4 { fail :bad_ipv6 }
  var group = 0
  for c in field { group = group * 16 + (c.to_digit(16) else fail :bad_ipv6) }
  u16(group)
}

fn from_groups(groups: [u16; 8]) -> U128 {
  U128 {
    high: half(groups[0], groups[1], groups[2], groups[3]),
    low: half(groups[4], groups[5], groups[6], groups[7]),
  }
}

fn half(a: u16, b: u16, c: u16, d: u16) -> u64 {
  (u64(a) << 48) | (u64(b) << 32) | (u64(c) << 16) | u64(d)
}
