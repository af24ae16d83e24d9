test "four numbers make an address" {
  expect read("0.0.0.0") == 0
  expect read("192.0.2.1") == 0xc000_0201
  expect read("255.255.255.255") == 0xffff_ffff
  expect text(0x0a00_64ff) == "10.0.100.255"
}

test "a leading zero is refused in every position" {
  expect read(
    each("010.0.0.1", "10.00.0.1", "10.0.01.1", "10.0.0.001", "0377.0.0.1")
  ) fails :leading_zero
}

test "short, long and hexadecimal forms are refused" {
  expect read(
    each("", "1", "127.1", "10.0.1", "2130706433", "1.2.3.4.5", "0x7f.0.0.1")
  ) fails :bad_ipv4
}

test "a number has nothing but digits, and is at most 255" {
  number =
    each("", "256", "4294967297", "18446744073709551617", "+1", "-1", " 1", "1\n", "1_0", "１")
  expect read(each("{number}.2.3.4", "1.{number}.3.4", "1.2.3.{number}")) fails :bad_ipv4
}

test "a text is refused for its first fault" {
  expect read(each("01.2", "1.02.256.4")) fails :leading_zero
  expect read(each("1.02", "256.02.3.4")) fails :bad_ipv4
}

test "what's printed reads back" (number: u32) { expect read(text(number)) == number }
