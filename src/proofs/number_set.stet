// Shows that a set of numbers has just one form.
part of number_set

// A run of a set's numbers can't cross the gap after a span.
pub proof fn run_is_in_one_span(set: NumberSet, run: Span) {
  claim set.contains_span(run) == every number: U128 {
    if run.first <= number <= run.last { set.has(number) }
  }

  if set.spans.first_where(span => span.first <= run.first <= span.last) is some(span)
      and span.last < run.last {
    prove not set.has(after(span.last))
  }
}

pub proof fn same_numbers_are_equal(a: NumberSet, b: NumberSet) {
  require every number: U128 { a.has(number) == b.has(number) }
  claim a == b

  // The two have the same spans, and both keep them in order.
  prove every span in a.spans { b.spans.has(span) } by { span_is_shared(a, b, span) }

  // The same goes the other way around.
  prove every span in b.spans { a.spans.has(span) } by {
    span_is_shared(b, a, span)  // The sets change places.
  }

  same_members_sorted(a.spans, b.spans, (x, y) => x.first < y.first)
}

proof fn span_is_shared(a: NumberSet, b: NumberSet, span: Span) {
  require every number: U128 { a.has(number) == b.has(number) }
  require a.spans.has(span)
  claim b.spans.has(span)

  run_is_in_one_span(b, span)
  if b.spans.first_where(wider => wider.first <= span.first and span.last <= wider.last)
      is some(wider) {
    run_is_in_one_span(a, wider)
  }
}
