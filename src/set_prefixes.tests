test "a set prints its fewest prefixes, one to a line, with IPv4 first" {
  set = AddressSet.of(
    addresses: [Address.parse("::ffff:10.0.0.4"), Address.parse("::1")],
    networks: [Network.parse("2001:db8:8000::/33"), Network.parse("2001:db8::/33")],
    ranges: [Range.parse("10.0.0.5-10.0.0.8")],
  )

  expect set.prefixes()[0] == Network.parse("10.0.0.4/30")
  expect "{set}" == "10.0.0.4/30\n10.0.0.8/32\n::1/128\n2001:db8::/32"
  expect AddressSet.of().prefixes() == []
  expect AddressSet.of().text() == ""
}

test "a prefix spans the mapped block just when the set has all of the block before it" {
  expect of_network("::/0").text() == "::/0"
  expect of_network("::fffe:0:0/96").text() == "::fffe:0:0/95"
  expect of_network("::fffe:8000:0/97").text() == "::fffe:8000:0/97"
  expect of_range("::fffe:ffff:ffff-::1:0:0:0").text() == "::fffe:ffff:ffff/128\n::1:0:0:0/128"
}

test "IPv4 addresses print apart from the IPv6 addresses on either side of them" {
  v4 = of_network("::ffff:0:0/96")
  expect v4.text() == "0.0.0.0/0"
  expect v4.union(of_network("::/0")).text() == "0.0.0.0/0\n::/0"
  expect v4.union(of_range("::fffe:ffff:ffff-::1:0:0:0")).text()
    == "0.0.0.0/0\n::fffe:ffff:ffff/128\n::1:0:0:0/128"
}
