// What `text` writes, and the lemmas that show that `read` undoes it.
part of ipv6

pub spec fn canonical(number: U128) -> [u8] {
  opaque
  if mapped_ipv4(number) is some(ending) { return "::ffff:" + ipv4.dotted(ending) }
  groups = to_groups(number)
  (start, end) = longest_zero_run(groups)
  if end - start < 2 {
    joined(groups)
  } else {
    joined(groups[..start]) + "::" + joined(groups[end..])
  }
}

spec fn joined(groups: [u16]) -> [u8] {
  claim (result.size == 0) == (groups.size == 0)

  if groups.size == 0 { return [] }
  if groups.size == 1 { hex(groups[0]) } else { hex(groups[0]) + ":" + joined(groups[1..]) }
}

spec fn hex(group: u16) -> [u8] {
  claim 1 <= result.size <= 4
  claim every c in result { digit_of(c) < 16 }

  (if group >= 0x1000 { [hex_digit(group / 0x1000)] } else { [] })
    + (if group >= 0x100 { [hex_digit(group / 0x100 % 16)] } else { [] })
    + (if group >= 0x10 { [hex_digit(group / 0x10 % 16)] } else { [] })
    + [hex_digit(group % 16)]
}

proof fn hex_reads_back(group: u16) { claim value_of_digits(hex(group), 16) == group }

proof fn joined_grows(groups: [u16], next: u16) {
  claim joined(groups + [next])
    == if groups.size == 0 { hex(next) } else { joined(groups) + ":" + hex(next) }

  if groups.size > 0 { joined_grows(groups[1..], next) }
}

// Whether these are the parts of the number's canonical text before and after its double colon.
spec fn is_cut_of(number: U128, before: [u8], after: [u8]?) -> Bool {
  if mapped_ipv4(number) is some(ending) {
    return before == joined([]) and after is some(rest) and rest == "ffff:" + ipv4.dotted(ending)
  }

  groups = to_groups(number)
  (start, end) = longest_zero_run(groups)
  if end - start < 2 {
    before == joined(groups) and after is none
  } else {
    before == joined(groups[..start]) and after is some(rest) and rest == joined(groups[end..])
  }
}

// No colon is at the end, or is followed by another.
spec fn has_lone_colons(text: [u8]) -> Bool {
  every i in 0..text.size {
    if text[i] == ':' { i + 1 < text.size and text[i + 1] != ':' }
  }
}

proof fn joined_shape(groups: [u16]) {
  claim has_lone_colons(joined(groups)) and not joined(groups).has('%')
  claim groups.size == 0 or joined(groups)[0] != ':'

  if groups.size > 1 { joined_shape(groups[1..]) }
}

proof fn cuts_at_gap(text: [u8], before: [u8], after: [u8]) {
  require text == before + "::" + after, has_lone_colons(before)

  claim text.cut_bytes("::").0 == before and text.cut_bytes("::").1 == some(after)

  prove appears_at(text, "::", before.size)
}

proof fn canonical_cuts(number: U128, text: [u8]) {
  require text == canonical(number)

  claim not text.has('%') and is_cut_of(number, text.cut_bytes("::").0, text.cut_bytes("::").1)

  groups = to_groups(number)
  (start, end) = longest_zero_run(groups)
  if mapped_ipv4(number) is some(ending) {
    // A mapped address has its double colon at the very start.
    cuts_at_gap(text, [], "ffff:" + ipv4.dotted(ending))
  } else if end - start < 2 {
    joined_shape(groups)
  } else {
    joined_shape(groups[..start])
    joined_shape(groups[end..])
    cuts_at_gap(text, joined(groups[..start]), joined(groups[end..]))
  }
}
