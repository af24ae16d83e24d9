// The text of an IPv4 address.
import ./digits
import ./problem { Problem }

// The one way to write an address: its four bytes in decimal, with dots between them.
pub spec fn dotted(number: u32) -> [u8] {
  decimal(number / 0x100_0000)
    + "."
    + decimal(number / 0x1_0000 % 256)
    + "."
    + decimal(number / 0x100 % 256)
    + "."
    + decimal(number % 256)
}

// Shorter forms such as 10.1 are refused, since that's 10.0.0.1 to inet_aton and 10.1.0.0 to some
// routers and databases.
pub fn read(text: [u8]) -> u32 fails Problem {
  claim if succeeds { text == dotted(result) }
  claim every number: u32 {
    if text == dotted(number) { succeeds and result == number }
  }

  (a, b, c, d) = read_parts(text, read_byte)
  join(a, b, c, d)
}

// Reads the four parts between the dots. It goes from the left, so a text is refused for its first
// fault, whether that's a bad part or a missing dot.
pub fn read_parts<Part: Plain>(
  text: [u8],
  read_part: pure fn([u8]) -> Part fails Problem,
) -> (Part, Part, Part, Part) fails Problem {
  (field_a, after_a) = cut_at_dot(text)
  a = read_part(field_a)
  (field_b, after_b) = cut_at_dot(after_a)
  b = read_part(field_b)
  (field_c, after_c) = cut_at_dot(after_b)
  (a, b, read_part(field_c), read_part(after_c))
}

fn cut_at_dot(text: [u8]) -> ([u8], [u8]) fails Problem {
  (field, after) = text.cut('.')
  (field, after else fail :bad_ipv4)
}

pub fn read_byte(text: [u8]) -> u8 fails Problem { u8(digits.read(text, 255, :bad_ipv4)) }

pub fn join(a: u8, b: u8, c: u8, d: u8) -> u32 {
  u32(a) * 0x100_0000 + u32(b) * 0x1_0000 + u32(c) * 0x100 + u32(d)
}

pub fn text(number: u32) -> Text {
  claim result == dotted(number)

  "{number / 0x100_0000}.{number / 0x1_0000 % 256}.{number / 0x100 % 256}.{number % 256}"
}
