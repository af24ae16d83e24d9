// The model is a set of 16 numbers in a row, with a bit for each.
type Place = Int where 0 <= it < 16

// The rows are at either end of the numbers, and across the carry between their halves.
const row_starts = [
  u128.zero,
  U128 { low: 0xffff_ffff_ffff_fff8 },
  U128 { high: 0xffff_ffff_ffff_ffff, low: 0xffff_ffff_ffff_fff0 },
]

fn number_at(start: U128, place: Place) -> U128 { start.wrapping_add(U128 { low: u64(place) }) }

fn span_at(start: U128, a: Place, b: Place) -> Span {
  Span(number_at(start, min(a, b)), number_at(start, max(a, b)))
}

fn from_bits(start: U128, bits: u16) -> NumberSet {
  var spans = List<Span>()
  for place in 0..16 {
    if ((bits >> place) & 1) == 1 { spans.push(span_at(start, place, place)) }
  }

  NumberSet.of(spans)
}

test "a set has just its spans' numbers, however they're cut up" (ends: List<(Place, Place)>) {
  for start in row_starts {
    set = NumberSet.of(ends.map(((a, b)) => span_at(start, a, b)))
    var bits = u16(0)
    for place in 0..16 {
      is_covered = ends.any(((a, b)) => min(a, b) <= place <= max(a, b))
      expect set.contains(number_at(start, place)) == is_covered
      if is_covered { bits |= 1 << place }
    }

    expect set == from_bits(start, bits)
  }
}

test "sets combine as their bits do" (a: u16, b: u16) {
  for start in row_starts {
    left = from_bits(start, a)
    right = from_bits(start, b)
    expect left.union(right) == from_bits(start, a | b)
    expect left.intersection(right) == from_bits(start, a & b)
    expect left.difference(right) == from_bits(start, a & ~b)
    expect left.contains_all(right) == ((a & b) == b)
    expect left.contains_all(from_bits(start, a & b))
    expect (left == right) == (a == b)
  }
}
