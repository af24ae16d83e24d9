import ./helpers { has }

fn of_network(text: Str) -> AddressSet { AddressSet.of(networks: [Network.parse(text)]) }

fn of_range(text: Str) -> AddressSet { AddressSet.of(ranges: [Range.parse(text)]) }

test "a set is made from addresses, networks and ranges of both families" {
  set = AddressSet.of(
    addresses: [Address.parse("::1"), Address.parse("10.0.0.9")],
    networks: [Network.parse("10.0.0.8/30")],
    ranges: [Range.parse("a::5-a::9")],
  )

  expect has(set, each("::1", "10.0.0.8", "10.0.0.11", "a::5", "a::9"))
  expect not has(set, each("::", "0.0.0.1", "10.0.0.7", "10.0.0.12", "::10.0.0.9", "a::4", "a::a"))
  expect not set.is_empty()
  expect AddressSet.of().is_empty()
}

test "a mapped address is its IPv4 address, in a lookup and in an entry" {
  expect has(of_network("10.0.0.0/8"), "::ffff:10.1.2.3")
  expect of_network("::ffff:10.0.0.0/104") == of_network("10.0.0.0/8")
  expect of_range("::ffff:10.0.0.1-::ffff:10.0.0.9") == of_range("10.0.0.1-10.0.0.9")
}

test "as a value, the whole mapped block is all of IPv4" {
  expect of_network("::ffff:0:0/96") == of_network("0.0.0.0/0")
  expect of_range("::ffff:0.0.0.0-::ffff:255.255.255.255") == of_network("0.0.0.0/0")
}

test "an IPv6 entry that reaches outside the mapped block adds no IPv4 address" {
  expect not has(
    of_network("::/0"),
    each("0.0.0.0", "1.2.3.4", "::ffff:1.2.3.4", "255.255.255.255"),
  )
  expect has(of_network("::/0"), each("::", "::fffe:ffff:ffff", "::1:0:0:0"))
  expect of_range("::fffe:ffff:ffff-::ffff:1.2.3.4") == of_network("::fffe:ffff:ffff/128")
  expect of_range("::ffff:1.2.3.4-::1:0:0:0") == of_network("::1:0:0:0/128")
}

test "sets are combined and compared" {
  low = of_range("10.0.0.0-10.0.0.9")
  high = of_network("10.0.0.8/29")
  expect low.union(high) == of_network("10.0.0.0/28")
  expect low.intersection(high) == of_network("10.0.0.8/31")
  expect low.difference(high) == of_network("10.0.0.0/29")
  expect low.union(high).contains_all(each(low, high, AddressSet.of()))
  expect not low.contains_all(high)
}

test "all of IPv6 and all of IPv4 have nothing in common" {
  v4 = of_network("0.0.0.0/0")
  v6 = of_network("::/0")
  expect v6.intersection(v4).is_empty()
  expect v4.difference(v6) == v4
  expect v6.union(v4).difference(v4) == v6
  expect not v6.contains_all(of_network("::ffff:1.2.3.4/128"))
}
