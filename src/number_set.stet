// Sets of 128-bit numbers, which are kept as runs, so that a huge one takes little room.
part proofs/number_set

import u128 { U128 }

// The numbers from `first` to `last`, including both.
pub type Span { pub readonly first: U128, pub readonly last: U128 }
  claim @first <= @last

pub fn Span.new(first: U128, last: U128) -> Span {
  proved require first <= last

  Span { first, last }
}

pub spec fn any_span_has(spans: [Span], number: U128) -> Bool {
  any span in spans { span.first <= number <= span.last }
}

// The spans ascend, with a gap between any two. So a set has just one form, and `==` compares
// its numbers.
pub type NumberSet { pub readonly spans: List<Span> }
  claim are_apart(@spans)

NumberSet is Equal

pub spec fn are_apart(spans: [Span]) -> Bool {
  every j in 0..spans.size {
    every i in 0..j { spans[i].last.value() + 1 < spans[j].first.value() }
  }
}

pub spec fn NumberSet.has(self, number: U128) -> Bool { any_span_has(@spans, number) }

// The spans may be in any order, and may overlap.
pub fn NumberSet.of(take spans: List<Span>) -> NumberSet {
  claim every number: U128 { result.has(number) == any_span_has(old spans, number) }

  spans.sort_with((a, b) => a.first < b.first)
  var merged = List<Span>()
  for at, span in spans {
    // No later span starts before the top one does, so only the top one can grow.
    invariant are_apart(merged)
    invariant every number: U128 {
      any_span_has(merged, number) == any_span_has(spans[..at], number)
    }

    if merged.last() is some(top) and not has_gap(top, span) {
      if top.last < span.last { merged[merged.size - 1] = Span(top.first, span.last) }
    } else {
      merged.push(span)
    }
  }

  NumberSet { spans: merged }
}

// Whether some number is above all of `lower` and below all of `upper`.
fn has_gap(lower: Span, upper: Span) -> Bool {
  claim result == (lower.last.value() + 1 < upper.first.value())

  lower.last < upper.first and after(lower.last) < upper.first
}

pub fn NumberSet.contains(self, number: U128) -> Bool {
  claim result == @has(number)

  @contains_span(Span(number, number))
}

pub fn NumberSet.contains_span(self, wanted: Span) -> Bool {
  claim result == any span in @spans { span.first <= wanted.first and wanted.last <= span.last }

  at = @spans.partition_point(span => span.last < wanted.first)
  @spans.get(at) is some(span) and span.first <= wanted.first and wanted.last <= span.last
}

pub fn NumberSet.contains_all(self, other: NumberSet) -> Bool {
  claim result == every number: U128 {
    if other.has(number) { @has(number) }
  } by {
    prove every span in other.spans {
      @contains_span(span) == every number: U128 {
        if span.first <= number <= span.last { @has(number) }
      }
    } by {
      run_is_in_one_span(self, span)
    }
  }

  other.spans.all(span => @contains_span(span))
}

pub fn NumberSet.union(self, other: NumberSet) -> NumberSet {
  claim every number: U128 { result.has(number) == (@has(number) or other.has(number)) }

  NumberSet.of(@spans + other.spans)
}

pub fn NumberSet.intersection(self, other: NumberSet) -> NumberSet {
  claim every number: U128 { result.has(number) == (@has(number) and other.has(number)) }

  @difference(other.complement())
}

pub fn NumberSet.difference(self, other: NumberSet) -> NumberSet {
  claim every number: U128 {
    result.has(number) == (@has(number) and not other.has(number))
  }

  @complement().union(other).complement()
}

fn NumberSet.complement(self) -> NumberSet {
  claim every number: U128 { result.has(number) != @has(number) }

  var gaps = List<Span>(), start = u128.zero
  for at, span in @spans {
    invariant start.value() == if at == 0 { 0 } else { @spans[at - 1].last.value() + 1 }
    invariant are_apart(gaps)
    invariant every number: U128 {
      any_span_has(gaps, number) == (number < start and not @has(number))
    }

    if start < span.first { gaps.push(Span(start, before(span.first))) }
    if span.last == u128.max_value { return NumberSet { spans: gaps } }
    start = after(span.last)
  }

  gaps.push(Span(start, u128.max_value))
  NumberSet { spans: gaps }
}

fn before(number: U128) -> U128 {
  proved require number > u128.zero
  claim result.value() == number.value() - 1

  number.wrapping_sub(U128 { low: 1 })
}

fn after(number: U128) -> U128 {
  proved require number < u128.max_value
  claim result.value() == number.value() + 1

  number.wrapping_add(U128 { low: 1 })
}
