part proofs/host_name

import ./problem { Problem }

// These are the limits of DNS (RFC 1035).
const max_name_size = 253
const max_label_size = 63

// A name such as example.com, in lower case and without a final dot.
pub type HostName { name: Text }
  claim is_valid_name(@name) and @name.bytes == @name.bytes.lower_ascii()

HostName is Ordered

pub spec fn HostName.is_written_as(self, text: [u8]) -> Bool {
  @name == without_final_dot(text).lower_ascii()
}

pub fn HostName.parse(text: Str) -> HostName fails Problem {
  claim terminates
  claim succeeds == is_valid_name(without_final_dot(text))
  claim if succeeds { result.is_written_as(text) }
  claim every name: HostName {
    if name.is_written_as(text) { succeeds and result == name }
  }

  // These two check `is_valid_name` independently. No name ends in something that a browser or
  // inet_aton would read as a number.
  claim if succeeds {
    not is_c_number(text.trim_suffix(".").cut_last('.').1 else text.trim_suffix("."))
  }

  // Nor is one most or all of a dotted address with something in place of the rest, or after it.
  claim if text.cut_last('.').1 is not none and is_dotted_digits(text.cut_last('.').0) {
    fails
  } by {
    if text.cut_last('.').1 is some(last) {
      dotted_digits_start_no_name(text, text.cut_last('.').0, last)
    }
  }

  proof case_is_ignored(without_final_dot(text))

  // Other scripts are refused, since some programs turn full-width digits and dots into ASCII.
  if not text.bytes.all(c => c.is_letter() or c.is_digit() or c is '-' | '_' | '.') {
    fail :bad_host_name
  }

  if looks_numeric(text) { fail :numeric_host_name }
  name = text.trim_suffix(".")
  if name.size > max_name_size { fail :long_host_name }
  for label in name.split('.') {
    if label.is_empty() or label.starts_with("-") or label.ends_with("-") { fail :bad_host_name }
    if label.size > max_label_size { fail :long_host_name }
  }

  if not name.bytes.any(c => c.is_letter()) { fail :bad_host_name }
  HostName { name: name.lower_ascii() }
}

// Whether the text was meant as a numeric address, however badly it's written.
pub fn looks_numeric(text: Str) -> Bool {
  claim result == is_meant_as_number(without_final_dot(text))

  name = text.trim_suffix(".")
  prove name == without_final_dot(text)
  (front, after_dot) = name.cut_last('.')
  last = after_dot else return is_numeric(name)
  prove name == front + "." + last
  proof parts_join(front, '.', last)
  prove name.parts('.') == front.parts('.') + [last]

  // No top-level domain starts with a digit, so this catches 10.1, 0x7f.0x1 and 10.0.0.1a.
  if is_numeric(last) or (last.get(0) is some(c) and c.is_digit()) { return true }

  // Nor is one a single letter, so this catches 192.168.x.x.
  if last.size == 1 and is_numeric(front.cut('.').0) { return true }

  // The rest have at least four labels, as an address does, which leaves 163.com alone.
  if front.count(".") < 2 { return false }

  // This catches 10.0.0.1.local, and leaves 10.0.0.1.example.com alone.
  if front.split('.').all(label => is_numeric(label)) { return true }

  // This catches 192.168.xxx.xxx, and leaves 1.163.com.cn and a.b.c.d alone.
  name.bytes.any(c => c.is_digit()) and not has_word(name)
}

// Whether it has anything but numbers and placeholders, such as x or NNN, between its punctuation.
fn has_word(name: [u8]) -> Bool {
  claim result == not is_wordless(name)

  for i in 1..name.size {
    (a, b) = (name[i - 1].lower_ascii(), name[i].lower_ascii())
    if a.is_letter() and (b.is_digit() or (b.is_letter() and b != a)) { return true }
    if a.is_digit() and b.is_letter() { return true }
  }

  false
}

fn is_numeric(label: Str) -> Bool {
  claim result == is_number_label(label)

  label.starts_with("0x")
    or label.starts_with("0X")
    or (label.bytes.any(c => c.is_digit()) and not label.bytes.any(c => c.is_letter()))
}

// The rules in NOTES.md, for a name that has no final dot. The limits are written out again, so
// that a slip in the constants can't change the claims too.
pub spec fn is_valid_name(name: [u8]) -> Bool {
  name.size <= 253
    and (every c in name { c is 'a'..='z' | 'A'..='Z' | '0'..='9' | '-' | '_' | '.' })
    and has_letter(name)
    and (every label in name.parts('.') { is_valid_label(label) })
    and not is_meant_as_number(name)
}

spec fn is_valid_label(label: [u8]) -> Bool {
  1 <= label.size <= 63 and label[0] != '-' and label[label.size - 1] != '-'
}

// The five kinds of numeric text, in the order that NOTES.md lists them.
pub spec fn is_meant_as_number(name: [u8]) -> Bool {
  labels = name.parts('.')
  last = labels[labels.size - 1]
  is_number_label(last)
    or (labels.size >= 2 and last.size >= 1 and last[0] is '0'..='9')
    or (labels.size >= 2 and is_number_label(labels[0]) and last.size == 1)
    or (labels.size >= 4 and every i in 0..labels.size - 1 { is_number_label(labels[i]) })
    or (labels.size >= 4 and (any c in name { c is '0'..='9' }) and is_wordless(name))
}

// No letter is next to a digit, or to a different letter.
spec fn is_wordless(name: [u8]) -> Bool {
  every i in 1..name.size {
    may_adjoin(name[i - 1], name[i]) and may_adjoin(name[i], name[i - 1])
  }
}

spec fn may_adjoin(c: u8, other: u8) -> Bool {
  c is not ('a'..='z' | 'A'..='Z')
    or other is not ('a'..='z' | 'A'..='Z' | '0'..='9')
    or c.lower_ascii() == other.lower_ascii()
}

spec fn is_number_label(label: [u8]) -> Bool {
  (label.size >= 2 and label[0] == '0' and label[1] is 'x' | 'X')
    or ((any c in label { c is '0'..='9' }) and not has_letter(label))
}

spec fn has_letter(text: [u8]) -> Bool {
  any c in text { c is 'a'..='z' | 'A'..='Z' }
}

pub spec fn without_final_dot(text: [u8]) -> [u8] { text.strip_suffix(".") else text }

// Only digits and dots, with at least two dots, as in 10.0.0 or 10.0.0.1.
spec fn is_dotted_digits(text: [u8]) -> Bool {
  text.count_occurrences(".") >= 2 and every c in text { c is '0'..='9' | '.' }
}

// A number in decimal, octal or hexadecimal.
spec fn is_c_number(label: [u8]) -> Bool {
  (every c in label { '0' <= c <= '9' })
    or (label.size >= 2
      and label[0] == '0'
      and label[1] is 'x' | 'X'
      and every c in label[2..] { digit_of(c) < 16 })
}

pub HostName is Shown, FromText {
  misfit = "must be a host name"

  fn text(self) -> Text {
    claim @is_written_as(result)
    claim result == @name

    @name
  }

  fn read(text: Str) -> HostName? {
    claim if HostName.parse(text) returns name { result == some(name) } else { result is none }

    HostName.parse(text) catch _ { none }
  }
}
