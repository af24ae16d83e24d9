fn at(text: Str) -> Address { Address.parse(text) }

test "a length and a mask mean the same network" {
  network = Network.parse(each("172.16.0.0/12", "172.16.0.0/255.240.0.0"))
  expect network.text() == "172.16.0.0/12"
  expect network.last() == at("172.31.255.255") and network.mask() == at("255.240.0.0")
  expect Network.parse("2001:DB8:0::/ffff:ffff::").text() == "2001:db8::/32"
}

test "a network holds both of its ends, and nothing beyond them" {
  network = Network.parse("10.0.0.128/25")
  expect network.contains(at("10.0.0.128")) and network.contains(at("10.0.0.255"))
  expect not network.contains(at(each("10.0.0.127", "10.0.1.0", "::ffff:10.0.0.200")))
}

test "the shortest prefix holds its whole family, and the longest holds one address" {
  expect Network.parse("0.0.0.0/0.0.0.0").last() == at("255.255.255.255")
  expect Network.parse("::/0").last() == Address.v6(u128.max_value)
  expect not Network.parse("::/0").contains(at("0.0.0.0"))
  expect not Network.parse("0.0.0.0/0").contains(at("::"))
  expect Network.parse("1.2.3.4/32").last() == at("1.2.3.4")
  expect Network.parse("::1/128").last() == at("::1")
}

test "a mask with a gap is refused, and so is an inverted one" {
  expect Network.parse(
    "0.0.0.0/{each("255.0.255.0", "255.255.255.1", "255.253.0.0", "0.0.0.255")}"
  ) fails :mask_with_gap
  expect Network.parse(
    "::/{each("ffff:0:ffff::", "ffff:ffff:ffff:fffe:8000::", "::1", "fff::")}"
  ) fails :mask_with_gap
}

test "a prefix is spelled exactly" {
  expect Network.parse(
    "10.0.0.0/{each("33", "", "+8", "-0", "8 ", "8/8", "0xff000000")}"
  ) fails :bad_prefix_length
  expect Network.parse("::/129") fails :bad_prefix_length
  expect Network.parse(
    each("10.0.0.0/08", "010.0.0.0/8", "10.0.0.0/255.000.0.0")
  ) fails :leading_zero
  expect Network.parse(each("10.0.0.0/255.0", "::/ffff:")) fails :bad_mask
  expect Network.parse(each("10.0.0.0/ff00::", "::/255.0.0.0")) fails :mixed_families
  expect Network.parse("10.0.0.0") fails :missing_prefix
  expect Network.parse("10/8") fails :bad_ipv4
}

test "an address with host bits is an interface, and not a network" {
  expect Network.parse(each("10.0.0.1/8", "10.128.0.0/255.0.0.0", "::1/127")) fails :host_bits_set
  interface = Interface.parse("10.0.0.1/255.0.0.0")
  expect interface.address == at("10.0.0.1") and interface.network == Network.parse("10.0.0.0/8")
  expect interface.text() == "10.0.0.1/8"
}

test "an interface may have a mask, and needs a prefix that has no gap" {
  interface = Interface.parse("2001:DB8::1/ffff:ffff::")
  expect interface.text() == "2001:db8::1/32"
  expect interface.network == Network.parse("2001:db8::/32")
  expect Interface.parse("10.0.0.1") fails :missing_prefix
  expect Interface.parse("10.0.0.1/255.0.255.0") fails :mask_with_gap
}

test "an address is in one network of each length that its family has" {
  expect Network.containing(at("10.1.2.3"), 0) == Network.parse("0.0.0.0/0")
  expect Network.containing(at("10.1.2.3"), 15) == Network.parse("10.0.0.0/15")
  expect Network.containing(at("10.1.2.3"), 32) == Network.parse("10.1.2.3/32")
  expect Network.containing(at("10.1.2.3"), each(-1, 33)) is none
  expect Network.containing(at("2001:db8::ff"), 121) == Network.parse("2001:db8::80/121")
  expect Network.containing(at("2001:db8::ff"), 129) is none
}

test "networks sort by their first addresses, and then from the largest to the smallest" {
  networks = ["::/0", "10.0.0.0/16", "10.*.*.*", "9.0.0.0/8"].map(text => Network.parse(text))
  expect "{networks.sorted()}" == "[9.0.0.0/8, 10.0.0.0/8, 10.0.0.0/16, ::/0]"
}

test "every length reads back, as a number and as a mask" (address: Address) {
  for length in 0..=address.family().bits {
    network = Network.containing(address, length) else panic("the length fits")
    expect Network.parse(network.text()) == network
    expect Network.parse("{network.first}/{network.mask()}") == network
    interface = Interface { address, network }
    expect Interface.parse(interface.text()) == interface
  }
}

test "stars stand for a network's last bytes" {
  (starred, canonical) = each(
    ("192.168.1.*", "192.168.1.0/24"),
    ("172.16.*.*", "172.16.0.0/16"),
    ("10.*.*.*", "10.0.0.0/8"),
    ("10.0.0.*", "10.0.0.0/24"),
    ("0.*.*.*", "0.0.0.0/8"),
    ("*.*.*.*", "0.0.0.0/0"),
    ("255.255.255.*", "255.255.255.0/24"),
  )

  expect Network.parse(starred) == Network.parse(canonical)
  expect Network.parse(starred).text() == canonical
}

test "a network with stars holds both of its ends, and nothing beyond them" {
  network = Network.parse("192.168.1.*")
  expect network.contains(at(each("192.168.1.0", "192.168.1.255")))
  expect not network.contains(at(each("192.168.0.255", "192.168.2.0")))
}

test "a star before a number is a mask with a gap" {
  expect Network.parse(
    each("10.*.0.*", "10.*.1.*", "10.0.*.0", "10.*.*.1", "*.0.0.0", "*.*.*.0", "*.*.*.255")
  ) fails :mask_with_gap
}

test "the numbers beside stars are read as in an address" {
  expect Network.parse(each("010.0.0.*", "10.00.*.*", "10.0.01.*", "*.01.*.*")) fails :leading_zero
  expect Network.parse(
    each("256.*.*.*", "10.0.256.*", "*.256.*.*", "10.18446744073709551617.*.*", "+1.*.*.*")
  ) fails :bad_ipv4
}

test "stars need exactly four parts, each a number or one star" {
  expect Network.parse(
    each("*", "10.*", "10.0.*", "10.0.0.0.*", "10.0.0.1*", "10.0.0.**", "10.0.0.*.", "10..*.*")
  ) fails :bad_ipv4
}
