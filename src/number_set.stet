// Sets of 128-bit numbers, which are kept as runs, so that a huge one takes little room.
import u128 { U128 }

// The numbers from `first` to `last`, including both.
pub type Span { pub readonly first: U128, pub readonly last: U128 }
  claim @first <= @last

pub fn Span.new(first: U128, last: U128) -> Span {
  proved require first <= last

  Span { first, last }
}

// The spans ascend, with a gap between any two. So a set has just one form, and `==` compares
// its numbers.
pub type NumberSet { pub readonly spans: List<Span> }

NumberSet is Equal

// The spans may be in any order, and may overlap.
pub fn NumberSet.of(take spans: List<Span>) -> NumberSet {
  spans.sort_with((a, b) => a.first < b.first)
  var merged = List<Span>()
  for span in spans {
    if merged.last() is some(top) and not has_gap(top, span) {
      if top.last < span.last { merged[merged.size - 1] = Span(top.first, span.last) }
    } else {
      merged.push(span)
    }
  }

  NumberSet { spans: merged }
}

// Whether some number is above all of `lower` and below all of `upper`.
fn has_gap(lower: Span, upper: Span) -> Bool {
  lower.last < upper.first and after(lower.last) < upper.first
}

pub fn NumberSet.contains(self, number: U128) -> Bool { @contains_span(Span(number, number)) }

pub fn NumberSet.contains_span(self, wanted: Span) -> Bool {
  at = @spans.partition_point(span => span.last < wanted.first)
  @spans.get(at) is some(span) and span.first <= wanted.first and wanted.last <= span.last
}

pub fn NumberSet.contains_all(self, other: NumberSet) -> Bool {
  other.spans.all(span => @contains_span(span))
}

pub fn NumberSet.union(self, other: NumberSet) -> NumberSet { NumberSet.of(@spans + other.spans) }

pub fn NumberSet.intersection(self, other: NumberSet) -> NumberSet {
  @difference(other.complement())
}

pub fn NumberSet.difference(self, other: NumberSet) -> NumberSet {
  @complement().union(other).complement()
}

fn NumberSet.complement(self) -> NumberSet {
  var gaps = List<Span>(), start = u128.zero
  for span in @spans {
    if start < span.first { gaps.push(Span(start, before(span.first))) }
    if span.last == u128.max_value { return NumberSet { spans: gaps } }
    start = after(span.last)
  }

  gaps.push(Span(start, u128.max_value))
  NumberSet { spans: gaps }
}

fn before(number: U128) -> U128 {
  proved require number > u128.zero

  number.wrapping_sub(U128 { low: 1 })
}

fn after(number: U128) -> U128 {
  proved require number < u128.max_value

  number.wrapping_add(U128 { low: 1 })
}
