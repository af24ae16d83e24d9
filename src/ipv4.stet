// The text of an IPv4 address.
import ./digits
import ./problem { Problem }

// The one way to write an address: its four bytes in decimal, with dots between them.
pub spec fn dotted(number: u32) -> [u8] {
  decimal(number / 0x100_0000)
    + "."
    + decimal(number / 0x1_0000 % 256)
    + "."
    + decimal(number / 0x100 % 256)
    + "."
    + decimal(number % 256)
}

// Shorter forms such as 10.1 are refused, since that's 10.0.0.1 to inet_aton and 10.1.0.0 to some
// routers and databases.
pub fn read(text: [u8]) -> u32 fails Problem {
  claim if succeeds { text == dotted(result) }
  claim every number: u32 {
    if text == dotted(number) { succeeds and result == number }
  }

  (a, after_a) = read_before_dot(text)
  (b, after_b) = read_before_dot(after_a)
  (c, after_c) = read_before_dot(after_b)
  d = read_byte(after_c)
  a * 0x100_0000 + b * 0x1_0000 + c * 0x100 + d
}

fn read_before_dot(text: [u8]) -> (u32, [u8]) fails Problem {
  (field, after) = text.cut('.')
  rest = after else fail :bad_ipv4
  (read_byte(field), rest)
}

fn read_byte(text: [u8]) -> u32 fails Problem { digits.read(text, 255, :bad_ipv4) }

pub fn text(number: u32) -> Text {
  claim result == dotted(number)

  "{number / 0x100_0000}.{number / 0x1_0000 % 256}.{number / 0x100 % 256}.{number % 256}"
}
