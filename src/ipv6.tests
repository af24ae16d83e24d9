import addr

test "every spelling of an address gives the same number" {
  spelling = each(
    "2001:db8:0:0:8:800:200c:417a",
    "2001:0DB8:0000:0000:0008:0800:200C:417A",
    "2001:db8::8:800:200c:417a",
    "2001:db8:0::8:800:200c:417a",
    "2001:db8::8:800:32.12.65.122",
    "2001:db8:0:0:8:800:32.12.65.122",
  )

  expect read(spelling) == U128 { high: 0x2001_0db8_0000_0000, low: 0x0008_0800_200c_417a }
}

test "a double colon may be at either end, and may stand for one group or all" {
  expect read("::") == U128 {}
  expect read("::1") == U128 { low: 1 }
  expect read("1::") == U128 { high: 0x0001_0000_0000_0000 }
  expect read("::2:3:4:5:6:7:8") == read("0:2:3:4:5:6:7:8")
  expect read("1:2:3:4:5:6:7::") == read("1:2:3:4:5:6:7:0")
  expect read("::1.2.3.4") == U128 { low: 0x0102_0304 }
}

test "the groups have to come to eight" {
  spelling = each(
    "",
    "1:2:3:4:5:6:7",
    "1:2:3:4:5:6:7:8:9",
    "1:2:3:4::5:6:7:8",
    "::1:2:3:4:5:6:7:8",
    "1:2:3:4:5:6:7:8::",
    "1:2:3:4:5:6:7:1.2.3.4",
    "1:2:3:4:5:6::1.2.3.4",
    "1.2.3.4",
  )

  expect read(spelling) fails :bad_ipv6
}

test "stray colons and bad groups are refused" {
  expect read(
    each(":", ":::", "1:::2", "1::2::3", ":1::", "::1:", ":1:2:3:4:5:6:7:8")
  ) fails :bad_ipv6
  expect read("::{each("00001", "10000", "g", "0x1", "+1", "-1", " 1", "1 ")}") fails :bad_ipv6
}

test "an IPv4 ending comes last, and is as strict as any IPv4 address" {
  expect read(each("1.2.3.4::", "::1.2.3.4:5", "1.2.3.4::5")) fails :bad_ipv6
  expect read("::ffff:1.2.3.04") fails :leading_zero
  expect read(each("::ffff:1.2.3", "::ffff:1.2.3.256", "::ffff:1.2.3.4.")) fails :bad_ipv4
}

test "a zone is refused, and not dropped" {
  expect read(each("fe80::1%eth0", "fe80::1%")) fails :zone
}

// The standard library's parser was written by someone else, so it doesn't share this one's slips.
test "it agrees with the standard library on each way to arrange up to ten fields" {
  ending = each("", "aB", "1.2.3.4")
  for count in 1..10 {
    for blanks in 0..1 << count {
      var spelling = ""
      for i in 0..count {
        spelling.add(if ((blanks >> i) & 1) == 1 { ":" } else { "{i + 1}:" })
      }

      spelling.add(ending)
      if addr.parse(spelling) is some(:v6(high, low)) {
        expect read(spelling) == U128 { high, low }
      } else {
        expect read(spelling) fails _
      }
    }
  }
}

test "the text is in lower case, without leading zeros" {
  expect text(read("2001:0DB8:00AB:000C:1000:0100:0010:FFFF")) == "2001:db8:ab:c:1000:100:10:ffff"
}

test "the double colon takes the longest run of zeros, or the first, and never just one" {
  expect text(read("2001:0:0:1:0:0:0:1")) == "2001:0:0:1::1"
  expect text(read("2001:db8:0:0:1:0:0:1")) == "2001:db8::1:0:0:1"
  expect text(read("2001:db8::1:1:1:1:1")) == "2001:db8:0:1:1:1:1:1"
  expect text(read("0:0:0:0:0:0:0:0")) == "::"
  expect text(read("1:0:0:0:0:0:0:0")) == "1::"
}

test "only a mapped address is printed with an IPv4 ending" {
  expect text(read("::ffff:c000:201")) == "::ffff:192.0.2.1"
  expect text(read("::192.0.2.1")) == "::c000:201"
  expect text(read("1::ffff:192.0.2.1")) == "1::ffff:c000:201"
  expect text(read("::1:ffff:192.0.2.1")) == "::1:ffff:c000:201"
}

test "it prints as the standard library does, wherever the zero groups are" {
  filler: u16 = each(1, 0xab, 0xffff)
  for zeros in 0..256 {
    var groups: [u16; 8] = [0; 8]
    for i in 0..8 {
      if ((zeros >> i) & 1) == 0 { groups[i] = filler }
    }

    number = from_groups(groups)
    expect text(number) == "{addr.Addr.v6(number.high, number.low)}"
    expect read(text(number)) == number
  }
}

test "what's printed reads back" (number: U128) { expect read(text(number)) == number }
