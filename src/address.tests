test "an address is equal to itself under any spelling, and prints the same" {
  long = Address.parse("2001:0DB8:0:0:0:0:0:0001")
  expect long == Address.parse("2001:db8::1")
  expect "{long}" == "2001:db8::1" and long.family() == :v6
  expect Address.parse("192.0.2.1") == Address.v4(0xc000_0201)
}

test "nothing may surround an address" {
  expect Address.parse(
    each(" 1.2.3.4", "1.2.3.4\n", "1.2.3.4:80", "1.2.3.4/32", "[::1]", "")
  ) fails _
}

test "the families stay apart, until an address is unmapped" {
  plain = Address.parse("10.0.0.1")
  mapped = Address.parse("::ffff:10.0.0.1")
  low = Address.parse("::10.0.0.1")
  expect plain != mapped and plain != low
  expect mapped.unmapped() == plain and plain.unmapped() == plain and low.unmapped() == low
}

test "addresses sort by number, with IPv4 first" {
  texts: List<Text> = ["9.255.255.255", "10.0.0.2", "10.0.0.10", "::", "::ffff", "1::", "ffff::"]
  expect texts.reversed().map(text => Address.parse(text)).sorted().map(address => address.text())
    == texts
}

test "bytes are in network order" {
  expect Address.parse("1.2.3.4").bytes() == [1, 2, 3, 4]
  expect Address.parse("102::f10").bytes() == [1, 2, 0, 0, 0, 0, 0, 0, 0, 0, 0, 0, 0, 0, 15, 16]
  expect Address.from_bytes(List.filled(each(0, 3, 5, 15, 17), u8(1))) is none
}

test "text and bytes both read back" (address: Address) {
  expect Address.parse(address.text()) == address
  expect Address.from_bytes(address.bytes()) == address
}
