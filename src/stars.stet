// The text of an IPv4 network that's written with stars, such as 192.168.1.*.
import ./digits
import ./problem { Problem }

// Whether the text has four parts, each digits or a star, and at least one star. Its numbers and
// its mask may still be wrong.
pub fn is_pattern(text: Str) -> Bool {
  claim result == has_pattern_marks(text)

  text.has('*')
    and text.count(".") == 3
    and text.split('.').all(part => part == "*" or is_digits(part))
}

fn is_digits(part: [u8]) -> Bool { part.size > 0 and part.all(c => c.is_digit()) }

pub spec fn has_pattern_marks(text: [u8]) -> Bool {
  text.has('*') and text.parts('.').size == 4 and every part in text.parts('.') {
    part == "*" or (part.size > 0 and every c in part { c is '0'..='9' })
  }
}

// What a pattern, or one part of it, is short for.
pub data Masked { number: u32, mask: u32 }

pub spec fn Masked.is_written_as(self, text: [u8]) -> Bool {
  (a, b, c, d) = (@part(0x100_0000), @part(0x1_0000), @part(0x100), @part(1))
  is_part(a)
    and is_part(b)
    and is_part(c)
    and is_part(d)
    and text == part_text(a) + "." + part_text(b) + "." + part_text(c) + "." + part_text(d)
}

spec fn Masked.part(self, place: u32) -> Masked {
  require place > 0

  Masked { number: @number / place % 256, mask: @mask / place % 256 }
}

// A number is 255 in the mask, and a star is 0 in both.
spec fn is_part(part: Masked) -> Bool { part.mask == 255 or (part.mask == 0 and part.number == 0) }

spec fn part_text(part: Masked) -> [u8] {
  if part.mask == 0 { "*" } else { decimal(part.number) }
}

// This and `read_before_dot` follow ipv4.stet's. Sharing them would change the code that reads
// saved values, which stops some callers from building (see netaddr.stet).
pub fn read(text: [u8]) -> Masked fails Problem {
  claim if succeeds { result.is_written_as(text) }
  claim every masked: Masked {
    if masked.is_written_as(text) { succeeds and result == masked }
  }

  (a, after_a) = read_before_dot(text)
  (b, after_b) = read_before_dot(after_a)
  (c, after_c) = read_before_dot(after_b)
  d = read_part(after_c)
  Masked {
    number: a.number * 0x100_0000 + b.number * 0x1_0000 + c.number * 0x100 + d.number,
    mask: a.mask * 0x100_0000 + b.mask * 0x1_0000 + c.mask * 0x100 + d.mask,
  }
}

fn read_before_dot(text: [u8]) -> (Masked, [u8]) fails Problem {
  (field, after) = text.cut('.')
  rest = after else fail :bad_ipv4
  (read_part(field), rest)
}

fn read_part(text: [u8]) -> Masked fails Problem {
  if text == "*" { return Masked { number: 0, mask: 0 } }
  Masked { number: digits.read(text, 255, :bad_ipv4), mask: 255 }
}
