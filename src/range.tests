fn prefixes_of(text: Str) -> Text {
  Range.parse(text).prefixes().map(network => network.text()).join(" ")
}

test "a range is printed with canonical ends" {
  expect Range.parse("2001:DB8:0::01-2001:db8::0:ff").text() == "2001:db8::1-2001:db8::ff"
}

test "a range holds both of its ends, and nothing beyond them" {
  range = Range.parse("10.0.0.5-10.0.0.20")
  expect range.contains(Address.parse(each("10.0.0.5", "10.0.0.20")))
  expect not range.contains(Address.parse(each("10.0.0.4", "10.0.0.21", "::10.0.0.9")))
}

test "a range needs two whole addresses of one family, in order" {
  expect Range.parse(each("10.0.0.1", "10.0.0.1-", "10.0.0.1-9", "::1-ff")) fails :bad_range
  expect Range.parse(each("10.0.0.1-0.9", "1.1.1.1-2.2.2.2-3.3.3.3", "-1.1.1.1")) fails :bad_ipv4
  expect Range.parse("10.0.0.1 - 10.0.0.9") fails :bad_ipv4
  expect Range.parse("10.0.0.1-10.0.0.09") fails :leading_zero
  expect Range.parse("10.0.0.2-10.0.0.1") fails :reversed_range
  expect Range.parse("10.0.0.1-::ffff:10.0.0.9") fails :mixed_families
}

test "ranges sort by their first addresses, and then by their last" {
  texts = ["::-::1", "10.0.0.2-10.0.0.3", "10.0.0.1-10.0.0.10", "10.0.0.1-10.0.0.9"]
  expect "{texts.map(text => Range.parse(text)).sorted()}"
    == "[10.0.0.1-10.0.0.9, 10.0.0.1-10.0.0.10, 10.0.0.2-10.0.0.3, ::-::1]"
}

test "prefixes, worked by hand" {
  expect prefixes_of("10.0.0.5-10.0.0.20")
    == "10.0.0.5/32 10.0.0.6/31 10.0.0.8/29 10.0.0.16/30 10.0.0.20/32"
  expect prefixes_of("10.0.0.7-10.0.0.7") == "10.0.0.7/32"
  expect prefixes_of("::ffff:ffff:ffff:ffff-0:0:0:1::1")
    == "::ffff:ffff:ffff:ffff/128 0:0:0:1::/127"
}

const top = "ffff:ffff:ffff:ffff:ffff:ffff:ffff"

test "a range may reach either end of its family" {
  expect prefixes_of("0.0.0.0-255.255.255.255") == "0.0.0.0/0"
  expect prefixes_of("255.255.255.255-255.255.255.255") == "255.255.255.255/32"
  expect prefixes_of("::-{top}:ffff") == "::/0"
  expect prefixes_of("{top}:fffd-{top}:ffff") == "{top}:fffd/128 {top}:fffe/127"
}

test "the longest lists have two networks of nearly every size" {
  expect Range.parse("0.0.0.1-255.255.255.254").prefixes().size == 62
  expect Range.parse("::1-{top}:fffe").prefixes().size == 254
}

// The plain way to find the fewest: keep a block if it's inside the range, and otherwise halve it.
fn by_halving(first: Int, last: Int, start: Int, size: Int) -> List<(Int, Int)> {
  end = start + size - 1
  if end < first or last < start { return [] }
  if first <= start and end <= last { return [(start, end)] }
  by_halving(first, last, start, size / 2) + by_halving(first, last, start + size / 2, size / 2)
}

fn matches_halving(first: u32, last: u32) -> Bool {
  networks = Range.new(Address.v4(first), Address.v4(last)).prefixes()
  ends = networks.map(network => (Int(network.first.number.low), Int(network.last().number.low)))
  ends == by_halving(first, last, 0, 1 << 32)
}

test "the prefixes are the fewest, for every small range" {
  for last in 0..40 {
    for first in 0..=last { expect matches_halving(u32(first), u32(last)) }
  }
}

test "the prefixes are the fewest, for generated ranges" (a: u32, b: u32) {
  expect matches_halving(min(a, b), max(a, b))
}

test "what's printed reads back" (a: U128, b: U128) {
  range = Range.new(Address.v6(if a < b { a } else { b }), Address.v6(if a < b { b } else { a }))
  expect Range.parse(range.text()) == range
}
