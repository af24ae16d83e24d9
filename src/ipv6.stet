// The text of an IPv6 address, which is read as RFC 4291 says and printed as RFC 5952 says.
part proofs/ipv6

import u128 { U128 }
import ./ipv4
import ./problem { Problem }

// The groups on one side of a double colon, or all of them if there isn't one.
type Side { groups: [u16; 8] = [0; 8], count: GroupCount = 0 }
type GroupCount = Int where 0 <= it <= 8

pub fn read(text: [u8]) -> U128 fails Problem {
  claim every number: U128 {
    if text == canonical(number) { succeeds and result == number }
  }

  prove every number: U128 {
    if text == canonical(number) {
      not text.has('%') and is_cut_of(number, text.cut_bytes("::").0, text.cut_bytes("::").1)
    }
  } by {
    if text == canonical(number) { canonical_cuts(number, text) }
  }

  if text.has('%') { fail :zone }
  (before_gap, after_gap) = text.cut_bytes("::")
  groups = read_groups(before_gap, after_gap)

  // Joining the groups undoes splitting them.
  prove every number: U128 {
    if groups == to_groups(number) { from_groups(groups) == number }
  }

  from_groups(groups)
}

// Takes the text on each side of the double colon, if there is one.
fn read_groups(before_gap: [u8], after_gap: [u8]?) -> [u16; 8] fails Problem {
  claim every number: U128 {
    if is_cut_of(number, before_gap, after_gap) { succeeds and result == to_groups(number) }
  }

  head = read_side(before_gap, is_last: after_gap is none)
  if after_gap is some(rest) { return expand(head, read_side(rest, is_last: true)) }
  if head.count < 8 { fail :bad_ipv6 }
  head.groups
}

// Puts zeros between the two sides. The double colon has to stand for at least one group.
fn expand(head: Side, tail: Side) -> [u16; 8] fails Problem {
  claim succeeds == (head.count + tail.count < 8)
  claim if succeeds {
    every i in 0..8 {
      result[i]
        == if i < head.count {
          head.groups[i]
        } else if i < 8 - tail.count {
          0
        } else {
          tail.groups[i - (8 - tail.count)]
        }
    }
  }

  if head.count + tail.count >= 8 { fail :bad_ipv6 }
  var groups: [u16; 8] = [0; 8]
  for i in 0..head.count { groups[i] = head.groups[i] }
  for i in 0..tail.count { groups[8 - tail.count + i] = tail.groups[i] }
  groups
}

// Only the last side may end in an IPv4 address, which counts as two groups.
fn read_side(text: [u8], is_last: Bool) -> Side fails Problem {
  claim every groups: List<u16> {
    if groups.size <= 8 and text == joined(groups) {
      succeeds and result.groups[..result.count] == groups
    }
  }

  claim every ending: u32 {
    if is_last and text == "ffff:" + ipv4.dotted(ending) {
      succeeds
        and result.count == 3
        and result.groups[0] == 0xffff
        and result.groups[1] == ending / 0x1_0000
        and result.groups[2] == ending % 0x1_0000
    }
  }

  var side = Side {}
  if text.is_empty() { return side }
  var rest = text
  loop {
    invariant every groups: List<u16> {
      if groups.size <= 8 and text == joined(groups) {
        side.count < groups.size
          and side.groups[..side.count] == groups[..side.count]
          and rest == joined(groups[side.count..])
      }
    }

    invariant every ending: u32 {
      if is_last and text == "ffff:" + ipv4.dotted(ending) {
        (side.count == 0 and rest == text)
          or (side.count == 1 and side.groups[0] == 0xffff and rest == ipv4.dotted(ending))
      }
    }

    prove every groups: List<u16> {
      if side.count < groups.size and rest == joined(groups[side.count..]) {
        rest.cut(':').0 == hex(groups[side.count])
          and not rest.cut(':').0.has('.')
          and if side.count + 1 < groups.size {
            rest.cut(':').1 == some(joined(groups[side.count + 1..]))
          } else {
            rest.cut(':').1 is none
          }
      }
    }

    prove every ending: u32 {
      (if rest == ipv4.dotted(ending) {
        rest.cut(':').0 == rest and rest.cut(':').1 is none and rest.has('.')
      })
        and if rest == "ffff:" + ipv4.dotted(ending) {
          rest.cut(':').0 == hex(0xffff) and rest.cut(':').1 == some(ipv4.dotted(ending))
        }
    }

    (field, after) = rest.cut(':')
    if is_last and after is none and field.has('.') {
      ending = ipv4.read(field)
      side.push(u16(ending / 0x1_0000))
      side.push(u16(ending % 0x1_0000))
    } else {
      side.push(read_group(field))
    }

    rest = after else return side
  }
}

fn Side.push(edit self, group: u16) fails Problem {
  if @count == 8 { fail :bad_ipv6 }
  @groups[@count] = group
  @count += 1
}

// Leading zeros are fine here, since every program reads a group as hexadecimal.
fn read_group(field: [u8]) -> u16 fails Problem {
  claim every group: u16 {
    if field == hex(group) { succeeds and result == group }
  } by {
    hex_reads_back(group)
  }

  if not 1 <= field.size <= 4 { fail :bad_ipv6 }
  var value = 0
  for i, c in field {
    invariant value == value_of_digits(field[..i], 16)

    value = value * 16 + (c.to_digit(16) else fail :bad_ipv6)
  }

  u16(value)
}

// Returns the IPv4 address in the last 32 bits, if the number is in ::ffff:0:0/96.
pub fn mapped_ipv4(number: U128) -> u32? {
  if number.high == 0 and (number.low >> 32) == 0xffff { u32.wrap(number.low) } else { none }
}

pub fn text(number: U128) -> Text {
  claim result == canonical(number)

  if mapped_ipv4(number) is some(ending) { return "::ffff:{ipv4.text(ending)}" }
  groups = to_groups(number)
  (start, end) = longest_zero_run(groups)
  var out = ""
  if end - start < 2 {
    write_groups(edit out, groups)
  } else {
    write_groups(edit out, groups[..start])
    out.add("::")
    write_groups(edit out, groups[end..])
  }

  out
}

// Returns where the run starts and ends. The first one wins a tie.
fn longest_zero_run(groups: [u16; 8]) -> (GroupCount, GroupCount) {
  claim result.0 <= result.1
  claim every i in result.0..result.1 { groups[i] == 0 }

  var best_start = 0, best_end = 0, start = 0
  for i, group in groups {
    if group != 0 {
      start = i + 1
    } else if i + 1 - start > best_end - best_start {
      best_start = start
      best_end = i + 1
    }
  }

  (best_start, best_end)
}

fn write_groups(edit out: Text, groups: [u16]) {
  claim out == old out + joined(groups)

  for i, group in groups {
    proof joined_grows(groups[..i], group)
    if i > 0 { out.push(':') }
    write_group(edit out, group)
  }
}

fn write_group(edit out: Text, group: u16) {
  claim out == old out + hex(group)

  if group >= 0x1000 { out.push(hex_digit(group / 0x1000)) }
  if group >= 0x100 { out.push(hex_digit(group / 0x100 % 16)) }
  if group >= 0x10 { out.push(hex_digit(group / 0x10 % 16)) }
  out.push(hex_digit(group % 16))
}

fn hex_digit(value: u16) -> Ascii {
  require value < 16

  if value < 10 { '0' + u8(value) } else { 'a' + u8(value - 10) }
}

fn to_groups(number: U128) -> [u16; 8] {
  U128 { high, low } = number
  [
    u16.wrap(high >> 48),
    u16.wrap(high >> 32),
    u16.wrap(high >> 16),
    u16.wrap(high),
    u16.wrap(low >> 48),
    u16.wrap(low >> 32),
    u16.wrap(low >> 16),
    u16.wrap(low),
  ]
}

fn from_groups(groups: [u16; 8]) -> U128 {
  U128 {
    high: half(groups[0], groups[1], groups[2], groups[3]),
    low: half(groups[4], groups[5], groups[6], groups[7]),
  }
}

fn half(a: u16, b: u16, c: u16, d: u16) -> u64 {
  (u64(a) << 48) | (u64(b) << 32) | (u64(c) << 16) | u64(d)
}
