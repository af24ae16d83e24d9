import ./problem { Problem }

// These are the limits of DNS (RFC 1035).
const max_name_size = 253
const max_label_size = 63

// A name such as example.com, in lower case and without a final dot.
pub type HostName { name: Text }

HostName is Ordered

pub fn HostName.parse(text: Str) -> HostName fails Problem {
  claim if succeeds { result.text() == text.trim_suffix(".").lower_ascii() }

  // No name is just digits and punctuation, or has the marks of another form, such as : / or %.
  claim if succeeds {
    any c in text.bytes { c is 'a'..='z' | 'A'..='Z' }
  }

  claim if succeeds {
    every c in text.bytes { c is 'a'..='z' | 'A'..='Z' | '0'..='9' | '-' | '_' | '.' }
  }

  // Nor does one end in something that a browser or inet_aton would read as a number.
  claim if succeeds {
    not is_c_number(text.trim_suffix(".").cut_last('.').1 else text.trim_suffix("."))
  }

  // Other scripts are refused, since some programs turn full-width digits and dots into ASCII.
  if not text.bytes.all(c => c.is_letter() or c.is_digit() or c is '-' | '_' | '.') {
    fail :bad_host_name
  }

  if looks_numeric(text) { fail :numeric_host_name }
  name = text.trim_suffix(".")
  if name.size > max_name_size { fail :long_host_name }
  for label in name.split('.') {
    if label.is_empty() or label.starts_with("-") or label.ends_with("-") { fail :bad_host_name }
    if label.size > max_label_size { fail :long_host_name }
  }

  if not name.bytes.any(c => c.is_letter()) { fail :bad_host_name }
  HostName { name: name.lower_ascii() }
}

// Whether the text was meant as a numeric address, however badly it's written.
pub fn looks_numeric(text: Str) -> Bool {
  name = text.trim_suffix(".")
  (front, after_dot) = name.cut_last('.')
  last = after_dot else return is_numeric(name)

  // No top-level domain starts with a digit, so this catches 10.1, 0x7f.0x1 and 10.0.0.1a.
  if is_numeric(last) or (last.get(0) is some(c) and c.is_digit()) { return true }

  // Nor is one a single letter, so this catches 192.168.x.x.
  if last.size == 1 and is_numeric(front.cut('.').0) { return true }

  // This catches 10.0.0.xx, and leaves 163.com and 10.0.0.1.example.com alone.
  front.count(".") >= 2 and front.split('.').all(label => is_numeric(label))
}

fn is_numeric(label: Str) -> Bool {
  label.starts_with("0x")
    or label.starts_with("0X")
    or (label.bytes.any(c => c.is_digit()) and not label.bytes.any(c => c.is_letter()))
}

// A number in decimal, octal or hexadecimal.
spec fn is_c_number(label: [u8]) -> Bool {
  (every c in label { '0' <= c <= '9' })
    or (label.size >= 2
      and label[0] == '0'
      and label[1] is 'x' | 'X'
      and every c in label[2..] { digit_of(c) < 16 })
}

pub HostName is Shown, FromText {
  misfit = "must be a host name"

  fn text(self) -> Text { @name }

  fn read(text: Str) -> HostName? {
    HostName.parse(text) catch _ { none }
  }
}
