// Decimal numbers, as they're written in dotted addresses, prefix lengths and ports.
import ./problem { Problem }

// Reads a number from 0 to `limit`, and fails with `otherwise` if the text isn't one.
pub fn read(text: [u8], limit: u16, otherwise: Problem) -> u16 fails Problem {
  // Each number has one spelling, so there's no sign, no space and no leading zero.
  claim if succeeds { result <= limit and text == decimal(result) } by { one_decimal(text) }
  claim every n: u16 {
    if n <= limit and text == decimal(n) { succeeds and result == n }
  }

  number = text.parse_digits(10) else fail otherwise

  // To C's strtol and inet_aton, 010 is eight.
  if text.size > 1 and text[0] == '0' { fail :leading_zero }
  if number > limit { fail otherwise }
  u16(number)
}
