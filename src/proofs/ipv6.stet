// What `text` writes, and the lemmas that tie `text` and `read` to `spells`.
part of ipv6

pub spec fn canonical(number: U128) -> [u8] {
  opaque
  if mapped.to_ipv4(number) is some(ending) { return "::ffff:" + ipv4.dotted(ending) }
  groups = to_groups(number)
  (start, end) = longest_zero_run(groups)
  if end - start < 2 {
    joined(groups)
  } else {
    joined(groups[..start]) + "::" + joined(groups[end..])
  }
}

spec fn joined(groups: [u16]) -> [u8] {
  claim (result.size == 0) == (groups.size == 0)

  if groups.size == 0 { return [] }
  if groups.size == 1 { hex(groups[0]) } else { hex(groups[0]) + ":" + joined(groups[1..]) }
}

spec fn hex(group: u16) -> [u8] {
  claim 1 <= result.size <= 4
  claim every c in result { c is '0'..='9' | 'a'..='f' }
  claim result.size == 1 or result[0] != '0'

  (if group >= 0x1000 { [hex_digit(group / 0x1000)] } else { [] })
    + (if group >= 0x100 { [hex_digit(group / 0x100 % 16)] } else { [] })
    + (if group >= 0x10 { [hex_digit(group / 0x10 % 16)] } else { [] })
    + [hex_digit(group % 16)]
}

proof fn hex_reads_back(group: u16) { claim value_of_digits(hex(group), 16) == group }

proof fn joined_grows(groups: [u16], next: u16) {
  claim joined(groups + [next])
    == if groups.size == 0 { hex(next) } else { joined(groups) + ":" + hex(next) }

  if groups.size > 0 { joined_grows(groups[1..], next) }
}

// What `spells` says, of a text that's already cut at its double colon.
spec fn sides_spell(before: [u8], after: [u8]?, groups: [u16; 8]) -> Bool {
  if after is some(rest) {
    surrounds_zeros(before, rest, groups)
  } else {
    lists(before, groups, true)
  }
}

// No colon is at the end, or is followed by another.
spec fn has_lone_colons(text: [u8]) -> Bool {
  every i in 0..text.size {
    if text[i] == ':' { i + 1 < text.size and text[i + 1] != ':' }
  }
}

spec fn has_only_address_bytes(text: [u8]) -> Bool {
  every c in text { digit_of(c) < 16 or c == ':' or c == '.' }
}

proof fn list_shape(text: [u8], groups: [u16], may_end_dotted: Bool) {
  require lists(text, groups, may_end_dotted)

  claim has_lone_colons(text) and has_only_address_bytes(text)
  claim text.size == 0 or text[0] != ':'
  claim text.count_of(':') >= groups.size - 2
  decreases groups.size

  if text.cut(':').1 is some(rest) { list_shape(rest, groups[1..], may_end_dotted) }
}

pub proof fn spelling_shape(text: [u8], number: U128) {
  require spells(text, number)

  claim has_only_address_bytes(text) and text.count_of(':') >= 2

  groups = to_groups(number)
  if text.find_bytes("::") is some(gap) {
    prove every start in 0..8 {
      if lists(text[..gap], groups[..start], false) { has_only_address_bytes(text[..gap]) }
    } by {
      if lists(text[..gap], groups[..start], false) {
        list_shape(text[..gap], groups[..start], false)
      }
    }

    prove every end in 1..=8 {
      if lists(text[gap + 2..], groups[end..], true) { has_only_address_bytes(text[gap + 2..]) }
    } by {
      if lists(text[gap + 2..], groups[end..], true) {
        list_shape(text[gap + 2..], groups[end..], true)
      }
    }
  } else {
    list_shape(text, groups, true)
  }
}

proof fn joined_lists(groups: [u16], may_end_dotted: Bool) {
  claim lists(joined(groups), groups, may_end_dotted)

  if groups.size > 0 { hex_reads_back(groups[0]) }
  if groups.size > 1 { joined_lists(groups[1..], may_end_dotted) }
}

proof fn spells_with_gap(before: [u8], after: [u8], number: U128, start: Int, end: Int) {
  require 0 <= start < end <= 8, every i in start..end { to_groups(number)[i] == 0 }
  require lists(before, to_groups(number)[..start], false),
    lists(after, to_groups(number)[end..], true)

  claim spells(before + "::" + after, number)

  text = before + "::" + after
  list_shape(before, to_groups(number)[..start], false)
  prove appears_at(text, "::", before.size)
  prove text.find_bytes("::") == some(before.size)
}

proof fn canonical_spells(number: U128, text: [u8]) {
  require text == canonical(number)

  claim spells(text, number)

  groups = to_groups(number)
  (start, end) = longest_zero_run(groups)
  if mapped.to_ipv4(number) is some(ending) {
    // A mapped address has its double colon at the very start.
    prove groups[5] == 0xffff and groups[6] * 0x1_0000 + groups[7] == ending
    prove lists(ipv4.dotted(ending), groups[6..], true)
    prove is_hex_for("ffff", 0xffff)
    spells_with_gap([], "ffff:" + ipv4.dotted(ending), number, 0, 5)
  } else if end - start < 2 {
    joined_lists(groups, true)
    list_shape(text, groups, true)
  } else {
    spells_with_gap(joined(groups[..start]), joined(groups[end..]), number, start, end)
  }
}

// Whether the text before `at` is these groups, each with a colon after it.
spec fn lists_up_to(text: [u8], at: Int, groups: [u16]) -> Bool {
  if groups.size == 0 { return at == 0 }
  0 < at <= text.size and text[at - 1] == ':' and lists(text[..at - 1], groups, false)
}

proof fn list_grows(
  text: [u8],
  at: Int,
  done: [u16],
  field: [u8],
  more: [u16],
  may_end_dotted: Bool,
) {
  require lists_up_to(text, at, done),
    at + field.size <= text.size,
    text[at..at + field.size] == field
  require more.size > 0, lists(field, more, may_end_dotted)

  claim lists(text[..at + field.size], done + more, may_end_dotted)

  if done.size > 0 {
    lists_join(text[..at - 1], done, field, more, may_end_dotted)
  }
}

proof fn lists_join(front: [u8], first: [u16], back: [u8], more: [u16], may_end_dotted: Bool) {
  require first.size > 0,
    lists(front, first, false),
    more.size > 0,
    lists(back, more, may_end_dotted)

  claim lists(front + ":" + back, first + more, may_end_dotted)
  decreases first.size

  if front.cut(':').1 is some(rest) { lists_join(rest, first[1..], back, more, may_end_dotted) }
}

proof fn list_ends_strictly(text: [u8], groups: [u16], may_end_dotted: Bool) {
  require lists(text, groups, may_end_dotted), text.has('.')

  claim may_end_dotted and groups.size >= 2
  claim ends_dotted(":" + text, u32(groups[groups.size - 2] * 0x1_0000 + groups[groups.size - 1]))
  claim groups.size == 2
    or ends_dotted(text, u32(groups[groups.size - 2] * 0x1_0000 + groups[groups.size - 1]))
  decreases groups.size

  if text.cut(':').1 is some(rest) { list_ends_strictly(rest, groups[1..], may_end_dotted) }
}

proof fn spelling_ends_strictly(text: [u8], number: U128) {
  require spells(text, number)

  claim if text.has('.') { ends_dotted(text, u32.wrap(number.low)) }

  if not text.has('.') { return }
  groups = to_groups(number)
  ending = u32.wrap(number.low)
  gap = text.find_bytes("::") else {
    list_ends_strictly(text, groups, true)
    return
  }

  (before, after) = (text[..gap], text[gap + 2..])
  prove every start in 0..8 {
    if lists(before, groups[..start], false) { not before.has('.') }
  } by {
    if before.has('.') { list_ends_strictly(before, groups[..start], false) }
  }

  prove every end in 1..=8 {
    if lists(after, groups[end..], true) { ends_dotted(":" + after, ending) }
  } by {
    list_ends_strictly(after, groups[end..], true)
  }
}
