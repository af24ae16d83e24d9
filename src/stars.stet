// The text of an IPv4 network that's written with stars, such as 192.168.1.*.
import ./digits
import ./problem { Problem }

// Whether the text has four parts, each digits or a star, and at least one star. Its numbers and
// its mask may still be wrong.
pub fn is_pattern(text: Str) -> Bool {
  text.has('*')
    and text.count(".") == 3
    and text.split('.').all(part => part == "*" or is_digits(part))
}

fn is_digits(part: [u8]) -> Bool { part.size > 0 and part.all(c => c.is_digit()) }

// What a pattern, or one part of it, is short for.
pub data Masked { number: u32, mask: u32 }

pub fn read(text: [u8]) -> Masked fails Problem {
  (a, after_a) = read_before_dot(text)
  (b, after_b) = read_before_dot(after_a)
  (c, after_c) = read_before_dot(after_b)
  d = read_part(after_c)
  Masked {
    number: a.number * 0x100_0000 + b.number * 0x1_0000 + c.number * 0x100 + d.number,
    mask: a.mask * 0x100_0000 + b.mask * 0x1_0000 + c.mask * 0x100 + d.mask,
  }
}

fn read_before_dot(text: [u8]) -> (Masked, [u8]) fails Problem {
  (field, after) = text.cut('.')
  rest = after else fail :bad_ipv4
  (read_part(field), rest)
}

fn read_part(text: [u8]) -> Masked fails Problem {
  if text == "*" { return Masked { number: 0, mask: 0 } }
  Masked { number: digits.read(text, 255, :bad_ipv4), mask: 255 }
}
