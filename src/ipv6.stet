// The text of an IPv6 address, which is read as RFC 4291 says and printed as RFC 5952 says.
part proofs/ipv6

import u128 { U128 }
import ./ipv4
import ./mapped
import ./problem { Problem }

// The groups on one side of a double colon, or all of them if there isn't one.
type Side { groups: [u16; 8] = [0; 8], count: GroupCount = 0 }
type GroupCount = Int where 0 <= it <= 8

// Whether the text is one of the ways to write the number. It lists all eight groups, or else it
// has a double colon in place of one or more that are zero.
pub spec fn spells(text: [u8], number: U128) -> Bool {
  opaque
  groups = to_groups(number)
  gap = text.find_bytes("::") else return lists(text, groups, may_end_dotted: true)
  surrounds_zeros(text[..gap], text[gap + 2..], groups)
}

// Whether the two texts list all the groups before and after some run of zeros.
spec fn surrounds_zeros(before: [u8], after: [u8], groups: [u16; 8]) -> Bool {
  any start in 0..8 {
    any end in start + 1..=8 {
      (every i in start..end { groups[i] == 0 })
        and lists(before, groups[..start], may_end_dotted: false)
        and lists(after, groups[end..], may_end_dotted: true)
    }
  }
}

// Whether the text is these groups, with a colon between each and the next. If `may_end_dotted`,
// the last two may be written as an IPv4 address.
spec fn lists(text: [u8], groups: [u16], may_end_dotted: Bool) -> Bool {
  decreases groups.size

  if groups.size == 0 { return text.size == 0 }
  (field, after) = text.cut(':')
  if after is some(rest) {
    groups.size > 1 and is_hex_for(field, groups[0]) and lists(rest, groups[1..], may_end_dotted)
  } else if groups.size == 2 {
    may_end_dotted and text == ipv4.dotted(u32(groups[0] * 0x1_0000 + groups[1]))
  } else {
    groups.size == 1 and is_hex_for(text, groups[0])
  }
}

// One to four hex digits, in either case.
spec fn is_hex_for(field: [u8], group: u16) -> Bool {
  1 <= field.size <= 4
    and (every c in field { digit_of(c) < 16 })
    and value_of_digits(field, 16) == group
}

// Whether the text's last field is the one spelling of this IPv4 address, and has all of its dots.
spec fn ends_dotted(text: [u8], ending: u32) -> Bool {
  last = ":" + ipv4.dotted(ending)
  text.ends_with(last) and not text[..text.size - last.size].has('.')
}

pub fn read(text: [u8]) -> U128 fails Problem {
  claim if succeeds { spells(text, result) }
  claim every number: U128 {
    if spells(text, number) { succeeds and result == number }
  }

  // This checks `spells` independently: no dotted number in the text has a leading zero.
  claim if succeeds and text.has('.') { ends_dotted(text, u32.wrap(result.low)) } by {
    spelling_ends_strictly(text, result)
  }

  prove every number: U128 {
    if spells(text, number) { not text.has('%') }
  } by {
    if spells(text, number) { spelling_shape(text, number) }
  }

  if text.has('%') { fail :zone }
  (before_gap, after_gap) = text.cut_bytes("::")
  groups = read_groups(before_gap, after_gap)

  // Splitting the number undoes joining its groups.
  prove to_groups(from_groups(groups)) == groups

  from_groups(groups)
}

// Takes the text on each side of the double colon, if there is one.
fn read_groups(before_gap: [u8], after_gap: [u8]?) -> [u16; 8] fails Problem {
  claim if succeeds { sides_spell(before_gap, after_gap, result) }
  claim every groups: [u16; 8] {
    if sides_spell(before_gap, after_gap, groups) { succeeds and result == groups }
  }

  head = read_side(before_gap, is_last: after_gap is none)
  if after_gap is some(rest) {
    tail = read_side(rest, is_last: true)
    groups = expand(head, tail)

    // The zeros that the double colon stands for are between these two.
    prove groups[..head.count] == head.groups[..head.count]
    prove groups[8 - tail.count..] == tail.groups[..tail.count]
    return groups
  }

  if head.count < 8 { fail :bad_ipv6 }
  head.groups
}

// Puts zeros between the two sides. The double colon has to stand for at least one group.
fn expand(head: Side, tail: Side) -> [u16; 8] fails Problem {
  claim succeeds == (head.count + tail.count < 8)
  claim if succeeds {
    every i in 0..8 {
      result[i]
        == if i < head.count {
          head.groups[i]
        } else if i < 8 - tail.count {
          0
        } else {
          tail.groups[i - (8 - tail.count)]
        }
    }
  }

  if head.count + tail.count >= 8 { fail :bad_ipv6 }
  var groups: [u16; 8] = [0; 8]
  for i in 0..head.count { groups[i] = head.groups[i] }
  for i in 0..tail.count { groups[8 - tail.count + i] = tail.groups[i] }
  groups
}

// Only the last side may end in an IPv4 address, which counts as two groups.
fn read_side(text: [u8], is_last: Bool) -> Side fails Problem {
  claim if succeeds { lists(text, result.groups[..result.count], is_last) }
  claim every groups: List<u16> {
    if groups.size <= 8 and lists(text, groups, is_last) {
      succeeds and result.groups[..result.count] == groups
    }
  }

  var side = Side {}
  if text.is_empty() { return side }
  var rest = text
  loop {
    invariant every groups: List<u16> {
      if lists(text, groups, is_last) {
        side.count < groups.size
          and side.groups[..side.count] == groups[..side.count]
          and lists(rest, groups[side.count..], is_last)
      }
    }

    invariant rest == text[text.size - rest.size..]

    // The text that's been passed lists the groups that have been read.
    invariant lists_up_to(text, text.size - rest.size, side.groups[..side.count])

    spec done = side.groups[..side.count]
    (field, after) = rest.cut(':')
    if is_last and after is none and field.has('.') {
      ending = ipv4.read(field)
      side.push(u16(ending / 0x1_0000))
      side.push(u16(ending % 0x1_0000))
    } else {
      side.push(read_group(field))
    }

    proof list_grows(
      text,
      text.size - rest.size,
      done,
      field,
      side.groups[done.size..side.count],
      is_last and after is none,
    )
    rest = after else return side
  }
}

fn Side.push(edit self, group: u16) fails Problem {
  if @count == 8 { fail :bad_ipv6 }
  @groups[@count] = group
  @count += 1
}

// Leading zeros are fine here, since every program reads a group as hexadecimal.
fn read_group(field: [u8]) -> u16 fails Problem {
  claim if succeeds { is_hex_for(field, result) }
  claim every group: u16 {
    if is_hex_for(field, group) { succeeds and result == group }
  }

  if not 1 <= field.size <= 4 { fail :bad_ipv6 }
  var value = 0
  for i, c in field {
    // This is the number that `is_hex_for` asks for, so far.
    invariant value == value_of_digits(field[..i], 16)

    value = value * 16 + (c.to_digit(16) else fail :bad_ipv6)
  }

  u16(value)
}

pub fn text(number: U128) -> Text {
  claim result == canonical(number)
  claim spells(result, number) by { canonical_spells(number, result) }

  if mapped.to_ipv4(number) is some(ending) { return "::ffff:{ipv4.text(ending)}" }
  groups = to_groups(number)
  (start, end) = longest_zero_run(groups)
  var out = ""
  if end - start < 2 {
    write_groups(edit out, groups)
  } else {
    write_groups(edit out, groups[..start])
    out.add("::")
    write_groups(edit out, groups[end..])
  }

  out
}

// Returns where the run starts and ends. The first one wins a tie.
fn longest_zero_run(groups: [u16; 8]) -> (GroupCount, GroupCount) {
  claim result.0 <= result.1
  claim every i in result.0..result.1 { groups[i] == 0 }
  claim every start in 0..8 {
    every end in start + 1..=8 {
      if every i in start..end { groups[i] == 0 } {
        end - start < result.1 - result.0
          or (end - start == result.1 - result.0 and start >= result.0)
      }
    }
  }

  var best_start = 0, best_end = 0, start = 0
  for i, group in groups {
    if group != 0 {
      start = i + 1
    } else if i + 1 - start > best_end - best_start {
      best_start = start
      best_end = i + 1
    }
  }

  (best_start, best_end)
}

fn write_groups(edit out: Text, groups: [u16]) {
  claim out == old out + joined(groups)

  for i, group in groups {
    proof joined_grows(groups[..i], group)
    if i > 0 { out.push(':') }
    write_group(edit out, group)
  }
}

fn write_group(edit out: Text, group: u16) {
  claim out == old out + hex(group)

  if group >= 0x1000 { out.push(hex_digit(group / 0x1000)) }
  if group >= 0x100 { out.push(hex_digit(group / 0x100 % 16)) }
  if group >= 0x10 { out.push(hex_digit(group / 0x10 % 16)) }
  out.push(hex_digit(group % 16))
}

fn hex_digit(value: u16) -> Ascii {
  require value < 16

  if value < 10 { '0' + u8(value) } else { 'a' + u8(value - 10) }
}

fn to_groups(number: U128) -> [u16; 8] {
  // The groups are the number's digits in base 65,536, with the most significant first.
  claim number.value()
    == (result[0] << 112)
      + (result[1] << 96)
      + (result[2] << 80)
      + (result[3] << 64)
      + (result[4] << 48)
      + (result[5] << 32)
      + (result[6] << 16)
      + result[7]

  U128 { high, low } = number
  [
    u16.wrap(high >> 48),
    u16.wrap(high >> 32),
    u16.wrap(high >> 16),
    u16.wrap(high),
    u16.wrap(low >> 48),
    u16.wrap(low >> 32),
    u16.wrap(low >> 16),
    u16.wrap(low),
  ]
}

fn from_groups(groups: [u16; 8]) -> U128 {
  U128 {
    high: half(groups[0], groups[1], groups[2], groups[3]),
    low: half(groups[4], groups[5], groups[6], groups[7]),
  }
}

fn half(a: u16, b: u16, c: u16, d: u16) -> u64 {
  (u64(a) << 48) | (u64(b) << 32) | (u64(c) << 16) | u64(d)
}
