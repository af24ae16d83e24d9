test "only a number in the block stands for an IPv4 address" {
  expect to_ipv4(first) == 0 and to_ipv4(last) == 0xffff_ffff
  expect to_ipv4(each(just_before, just_after, U128 { high: 1, low: first.low })) is none
}

test "an IPv4 address comes back from its mapped form" (number: u32) {
  expect to_ipv4(from_ipv4(number)) == number
}

test "each way to meet the block is told apart, right at its edges" {
  expect overlap(u128.zero, just_before) == :apart and overlap(just_after, u128.max_value) == :apart
  expect overlap(first, first) == :inside and overlap(from_ipv4(1), last) == :inside
  expect overlap(first, last) == :exact
  expect overlap(just_before, first) == :partial and overlap(last, just_after) == :partial
  expect overlap(just_before, last) == :spanning and overlap(first, just_after) == :spanning
}
