import addr

test "every spelling of an address gives the same number" {
  spelling = each(
    "2001:db8:0:0:8:800:200c:417a",
    "2001:0DB8:0000:0000:0008:0800:200C:417A",
    "2001:db8::8:800:200c:417a",
    "2001:db8:0::8:800:200c:417a",
    "2001:db8::8:800:32.12.65.122",
    "2001:db8:0:0:8:800:32.12.65.122",
  )

  expect read(spelling) == U128 { high: 0x2001_0db8_0000_0000, low: 0x0008_0800_200c_417a }
}

test "a double colon may be at either end, and may stand for one group or all" {
  expect read("::") == U128 {}
  expect read("::1") == U128 { low: 1 }
  expect read("1::") == U128 { high: 0x0001_0000_0000_0000 }
  expect read("::2:3:4:5:6:7:8") == read("0:2:3:4:5:6:7:8")
  expect read("1:2:3:4:5:6:7::") == read("1:2:3:4:5:6:7:0")
  expect read("::1.2.3.4") == U128 { low: 0x0102_0304 }
}

test "the groups have to come to eight" {
  text = each(
    "",
    "1:2:3:4:5:6:7",
    "1:2:3:4:5:6:7:8:9",
    "1:2:3:4::5:6:7:8",
    "::1:2:3:4:5:6:7:8",
    "1:2:3:4:5:6:7:8::",
    "1:2:3:4:5:6:7:1.2.3.4",
    "1:2:3:4:5:6::1.2.3.4",
    "1.2.3.4",
  )

  expect read(text) fails :bad_ipv6
}

test "stray colons and bad groups are refused" {
  expect read(
    each(":", ":::", "1:::2", "1::2::3", ":1::", "::1:", ":1:2:3:4:5:6:7:8")
  ) fails :bad_ipv6
  expect read("::{each("00001", "10000", "g", "0x1", "+1", "-1", " 1", "1 ")}") fails :bad_ipv6
}

test "an IPv4 ending comes last, and is as strict as any IPv4 address" {
  expect read(each("1.2.3.4::", "::1.2.3.4:5", "1.2.3.4::5")) fails :bad_ipv6
  expect read("::ffff:1.2.3.04") fails :leading_zero
  expect read(each("::ffff:1.2.3", "::ffff:1.2.3.256", "::ffff:1.2.3.4.")) fails :bad_ipv4
}

test "a zone is refused, and not dropped" {
  expect read(each("fe80::1%eth0", "fe80::1%")) fails :zone
}

// The standard library's parser was written by someone else, so it doesn't share this one's slips.
test "it agrees with the standard library on each way to arrange up to ten fields" {
  ending = each("", "aB", "1.2.3.4")
  for count in 1..10 {
    for blanks in 0..1 << count {
      var text = ""
      for i in 0..count {
        text.add(if ((blanks >> i) & 1) == 1 { ":" } else { "{i + 1}:" })
      }

      text.add(ending)
      if addr.parse(text) is some(:v6(high, low)) {
        expect read(text) == U128 { high, low }
      } else {
        expect read(text) fails _
      }
    }
  }
}
