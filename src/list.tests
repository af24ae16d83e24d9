import ../netaddr
import ./address_set { AddressSet }
import ./helpers { has, texts_of }

fn set_of(lines: [Str]) -> AddressSet { AddressSet.parse(lines.join("\n")) }

fn AddressSet.listing(self) -> Text { @prefixes().map(network => network.text()).join(" ") }

fn refusal_of(text: Str) -> BadList {
  _ = AddressSet.parse(text) catch refusal { return refusal }
  panic("the list was accepted")
}

fn reasons(text: Str) -> List<(Int, Problem)> {
  refusal_of(text).lines.map(line => (line.number, line.problem))
}

test "a list has comments, blank lines, overlaps and exclusions, in any order" {
  lines: List<Str> = [
    "# office",
    "10.0.0.0/255.255.255.0",
    "  10.0.1.0-10.0.1.255  # annex",
    "",
    "!10.0.0.128/25",
    "2001:DB8::/33",
    "2001:db8:8000::/33",
    "10.0.0.200",
  ]

  set = set_of(lines)
  expect set.listing() == "10.0.0.0/25 10.0.1.0/24 2001:db8::/32"
  expect has(set, each("10.0.0.127", "::ffff:10.0.1.7"))
  expect not has(set, each("10.0.0.128", "10.0.0.200"))
  expect AddressSet.parse("\u{feff}" + lines.reversed().join("\r\n") + each("", "\r\n")) == set
}

test "entries and exclusions may have stars" {
  set = set_of(["10.1.2.*", "10.1.3.*  # annex", "10.2.0.0/22", "!10.2.1.*"])
  expect set.listing() == "10.1.2.0/23 10.2.0.0/24 10.2.2.0/23"
  expect has(set, "::ffff:10.1.3.9")
  expect not has(set, "10.2.1.9")
  expect set_of(["10.0.0.1", "::1", "!*.*.*.*"]).listing() == "::1/128"
  expect reasons("10.*.0.*\n!010.*.*.*") == [(1, :mask_with_gap), (2, :leading_zero)]
}

test "everything but one network" {
  set = set_of(["!10.0.0.0/8", "::/0", "0.0.0.0/0"])
  expect set.listing()
    == "0.0.0.0/5 8.0.0.0/7 11.0.0.0/8 12.0.0.0/6 16.0.0.0/4 32.0.0.0/3 64.0.0.0/2 128.0.0.0/1 ::/0"
  expect has(set, each("::ffff:11.0.0.1", "::1"))
  expect not has(set, "::ffff:10.0.0.1")
}

test "a refusal gives every bad line, with its reason" {
  text = [
    "10.0.0.1", "010.0.0.2", "# fine", "!10.0.0.0/255.0.255.0", "example.com", "10.0.0.1:80",
    "10.0.0.1#53", "! 10.0.0.3", "10.0.0.4 10.0.0.5", "::ffff:0.0.0.0-::ffff:255.255.255.255", "!",
  ].join("\n")

  expect reasons(text) == [
    (2, :leading_zero),
    (4, :mask_with_gap),
    (5, :name_or_port_in_list),
    (6, :name_or_port_in_list),
    (7, :bad_ipv4),
    (8, :detached_exclusion),
    (9, :blank_in_entry),
    (10, :whole_mapped_block),
    (11, :detached_exclusion),
  ]

  expect "{refusal_of(text)}".starts_with(
    "line 2: a number has a leading zero, which some programs read as octal\nline 4: a mask has"
  )

  expect "{refusal_of("\n!a.com\r\n[::1]:80\n")}"
    == "line 2: a list takes no host names or ports\nline 3: a list takes no host names or ports"
}

test "a malformed entry has the reason that it gets by itself" {
  entry = each("10.0.0.1/8", "1::2::3", "fe80::1%eth0", "::2-::1", "a.com:99999", "[::1", "é")
  problem = reasons(each("{entry}", "!{entry}", " \t{entry}\t# why"))[0].1
  expect netaddr.parse(entry) fails found and found == problem
}

test "a line's reason names what has to be mended" {
  lines: List<Str> = [
    "1.10.16.0/20 ; SBL256894",
    "10.0.0.1\t10.0.0.2",
    "!",
    "! 10.0.0.1",
    "!http://example.com",
    "10.0.0.0/33 # too long",
    "10.0.0.1 # see http://example.com",
  ]

  expect reasons(lines.join("\n")) == [
    (1, :blank_in_entry),
    (2, :blank_in_entry),
    (3, :detached_exclusion),
    (4, :detached_exclusion),
    (5, :url),
    (6, :bad_prefix_length),
  ]

  expect reasons(each("", "!") + each("::1 ::2", "http://a.com b")) == [(1, :blank_in_entry)]
}

test "only one ! excludes, and only directly before an entry" {
  expect reasons(each("!!::1", "::1!", "!#::1")) == [(1, :bad_ipv6)]
  expect reasons(each("!\t::1", "! # why", "! a://b c")) == [(1, :detached_exclusion)]
  expect set_of(["::/127", "\t !::1 #!::"]).listing() == "::/128"
}

// NOTES.md's rules for a line's reason, in terms of the words before its comment.
fn reason_for(line: Str) -> Problem? {
  all_words = line.words().list()
  words = all_words[..(all_words.find_where(word => word.starts_with("#")) else all_words.size)]
  first = try words.first()
  if first == "!" { return :detached_exclusion }
  if words.size > 1 { return :blank_in_entry }
  notation = netaddr.parse(first.trim_prefix("!")) catch problem { return problem }
  if notation is :name(_) | :endpoint(_) { :name_or_port_in_list } else { none }
}

test "a line gets the first reason that fits its words" {
  for line in texts_of(["!", " ", "\t", "#", ";", "::1", "1.2.3.4/33", "a", "://"]) {
    var given: Problem? = none
    _ = AddressSet.parse(line) catch refusal { given = refusal.lines[0].problem }
    expect given == reason_for(line)
  }
}

test "a CR is only allowed just before an LF" {
  expect reasons(each("# old\r10.0.0.1", "::1\r", "::1\r\r\n", "\r", "\r::1\n", "::1\r::2"))
    == [(1, :stray_carriage_return)]
}

const other_line_ends = ["\u{2028}", "\u{2029}", "\u{85}", "\u{c}", "\u{b}"]

test "a comment can't hide an exclusion behind another kind of line end" {
  expect reasons("10.0.0.0/24\n# guests{each(other_line_ends)}!10.0.0.1") == [(2, :stray_line_end)]
  expect set_of(["10.0.0.0/24", "# Åsa… 办公室"]).listing() == "10.0.0.0/24"
}

test "another kind of line end is the reason whatever else is wrong, apart from a stray CR" {
  end = each(other_line_ends)
  expect reasons(each("_", "010.0.0.1_", "::1_", "::1_# why", "! _", "_::1\r\n").replace("_", end))
    == [(1, :stray_line_end)]
  expect reasons(each("#{end}\r#", "#\r{end}")) == [(1, :stray_carriage_return)]
}

test "a comment may have any character that isn't a line end" {
  var refused = List<Int>()
  for code in 0..=0x10_ffff {
    c = Char.of(u32(code)) else continue
    _ = read("# a{c}# b") catch _ { refused.push(code) }
  }

  expect refused == [0x0b, 0x0c, 0x0d, 0x85, 0x2028, 0x2029]
}

test "only spaces and tabs are ignored, and only the first byte order mark" {
  expect AddressSet.parse(each("\u{feff}", " \t\n\n", "\t#é", "\u{feff}#")).is_empty()
  expect reasons("::1{each("\u{a0}", "\u{0}", "\u{a0}#why")}") == [(1, :bad_ipv6)]
  expect reasons("::1\u{a0}# why") == [(1, :blank_in_entry)]
  expect reasons("\u{feff}\u{feff}::1\n\u{feff}::1") == [(1, :bad_ipv6), (2, :bad_ipv6)]
}

test "the whole mapped block is refused, however it's spelled" {
  block = each(
    "::ffff:0:0/96",
    "::FFFF:0.0.0.0/ffff:ffff:ffff:ffff:ffff:ffff::",
    "0:0:0:0:0:ffff:0:0-::ffff:ffff:ffff",
  )

  expect reasons(each("", "!") + block) == [(1, :whole_mapped_block)]
}

test "a range with one end inside the mapped block and one outside it is refused" {
  expect reasons("10.*.*.*\n!::ffff:10.0.0.0-::1:0:0:0") == [(2, :partly_mapped_range)]
  range = each(
    "::-::ffff:10.0.0.9",
    "::fffe:ffff:ffff-::ffff:0.0.0.0",
    "::ffff:255.255.255.255-::1:0:0:0",
  )

  expect reasons(each("", "!") + range) == [(1, :partly_mapped_range)]
}

test "a range may be within the mapped block, or span all of it" {
  expect set_of(["::ffff:10.0.0.0-::ffff:10.0.0.9"]).listing() == "10.0.0.0/29 10.0.0.8/31"
  expect set_of([each("::-::ffff:255.255.255.255", "::/80")]).listing() == "::/80"
  expect set_of(["::ffff:0.0.0.0-::1:0:0:0"]).listing() == "::1:0:0:0/128"
}

test "outside a list, a range may be partly in the mapped block" {
  range = Range.parse("::ffff:10.0.0.0-::1:0:0:0")
  expect netaddr.parse(range.text()) == :range(range)
  expect range.prefixes().size == 7
  expect AddressSet.of(ranges: [range]).listing() == "::1:0:0:0/128"
}

test "the mapped block may be listed in parts" {
  expect set_of(["::ffff:0:0/97", "::ffff:8000:0/97"]).listing() == "0.0.0.0/0"
}

test "only an entry within the mapped block adds or excludes IPv4 addresses" {
  lines: List<Str> = ["::ffff:10.0.0.0/104", "!::ffff:10.128.0.0-::ffff:10.255.255.255", "!::/0"]
  expect set_of(lines).listing() == "10.0.0.0/9"
  expect not has(set_of(["::/0"]), each("1.2.3.4", "::ffff:1.2.3.4"))
  expect set_of(["::fffe:ffff:ffff-::1:0:0:0"]).listing() == "::fffe:ffff:ffff/128 ::1:0:0:0/128"
  expect set_of(["::fffe:0:0/96"]).listing() == "::fffe:0:0/95"
}

test "a mapped exclusion takes addresses from an IPv4 entry" {
  expect set_of(["10.0.0.*", "!::ffff:10.0.0.128/121"]).listing() == "10.0.0.0/25"
}

test "no IPv6 address but a mapped one counts as IPv4" {
  set = set_of(["0.0.0.0/0", "::/0", "!127.*.*.*"])
  expect has(set, each("::127.0.0.1", "64:ff9b::7f00:1", "2002:7f00:1::"))
  expect not has(set, each("127.0.0.1", "::ffff:127.0.0.1"))
}

test "subtracting a list of only exclusions does nothing" {
  expect set_of(["10.0.0.0/8"]).difference(set_of(["!10.0.0.1"])).listing() == "10.0.0.0/8"
}

test "a list's set combines with one that's made from values" {
  a = set_of(["10.0.0.0-10.0.0.9", "[::1]"])
  b = AddressSet.of(addresses: [Address.parse("::ffff:10.0.0.0")], networks: [
    Network.parse("10.0.0.8/29"),
  ])

  expect a.union(b).listing() == "10.0.0.0/28 ::1/128"
  expect a.intersection(b).listing() == "10.0.0.0/32 10.0.0.8/31"
  expect a.difference(b).listing() == "10.0.0.1/32 10.0.0.2/31 10.0.0.4/30 ::1/128"
  expect a.union(b).contains_all(a)
  expect not a.contains_all(b)
}

test "a list may have the ends of each family" {
  top = "ffff:ffff:ffff:ffff:ffff:ffff:ffff:ffff"
  expect set_of(["::", "255.255.255.255", top, "255.255.255.254"]).listing()
    == "255.255.255.254/31 ::/128 {top}/128"
}

test "there's just one empty set" {
  other = set_of([each("", "::/0", "10.0.0.1")])
  empty = each(set_of([""]), set_of(["# nobody"]), set_of(["!10.0.0.0/8"]), other.difference(other))
  expect empty == AddressSet.of()
  expect empty.is_empty() and empty.prefixes() == [] and empty.text() == ""
  expect other.contains_all(empty)
}

test "any text is refused, or gives a set that reads back" (text: Text) {
  set = AddressSet.parse(text) catch _ { return }
  expect AddressSet.parse(set.text()) == set
}
