# Notes

## Open questions
None.

## Rules that must always hold
1. A dotted number with a leading zero is refused, wherever it appears.
2. A mask with a gap is refused, and any other mask means the prefix that it spells.
3. A malformed numeric address never passes as a host name.
4. Equal addresses print identically, and what's printed reads back as the same value.
5. The prefixes for a range cover every address in it exactly once, and nothing outside it.
6. No text, however long or strange, crashes or hangs the program that parses it.
7. An address is in a list's set exactly when some entry covers it and no exclusion does, whatever
   the order of the lines, and whether or not it arrives mapped.
8. Sets with the same addresses are equal and print identically, however they were made, and that
   text reads back as the same set.
9. A list never accepts an entry that's refused by itself.
10. A network written with stars equals the same one written with its mask or its length, and prints
    identically.
11. A program can be released whichever part of the package it uses, even with `must not panic` or
    `must terminate`.
12. An accepted list has no line end but LF or CRLF.
13. An accepted list has no entry or exclusion that lies partly in the mapped block, `::ffff:0:0/96`,
    and partly outside it, unless it spans the whole block.

## Other rules
- A label is a number if it starts with `0x`, or has digits and no letters. These are numeric, and
  so never names, while `163.com`, `3com` and `10.0.0.1.example.com` are names:
  - a text whose last label is a number, as in `127.1`
  - one with a dot, whose last label starts with a digit, as in `10.0.0.1a`
  - one that starts with a number and ends in a label of one character, as in `192.168.x.x`
  - three or more numbers and then one other label, as in `10.0.0.xx` and `10.0.0.1.local`, and
    also `1.2.3.com`
  - one with four or more labels and a digit, where no letter is next to a digit or to a different
    letter, as in `192.168.xxx.xxx` and `10.0.xx.xx-10.0.yy.yy`, and also `www.m.58.cc`
- Only those five kinds count for rule 3. `192.168.1OO.lO`, `l27.0.0.l`, `xxx.xxx.xxx.xxx` and
  `2001-db8--1` are names, since a wider rule would refuse real ones such as `www.163.com.cn`.
- `010.0.0.1.example.com` is a name. Rule 1 covers the places where a dotted number is read as an
  address.
- `fe80:1` is the host `fe80` and the port 1, since nothing tells it from `db1:5432`. A text with two
  colons or more is never read as a name.
- `example.com.` is the same name as `example.com`. The dot is dropped, so a resolver may then try
  its search domains on that name.
- A name may have underscores, and needs a letter. A label can't start or end with a hyphen.
- Port 0 is accepted. A service name such as `http`, a range of ports and `:80` with no host aren't.
- Ports and prefix lengths can't have leading zeros either. IPv6 groups can.
- Only a list ignores whitespace, and only around an entry. So `10.0.0.0 255.0.0.0` and
  `10.0.0.1 - 10.0.0.9` are refused everywhere.
- A zone, as in `fe80::1%eth0`, is refused, since it only means something on one machine.
- `10.0.0.1/8` is refused as a network, since it may mean one machine or all of `10.0.0.0/8`.
  `Interface.parse` reads it, and keeps both meanings apart.
- An inverted mask such as `0.0.0.255` counts as a mask with a gap. IPv6 networks take masks too.
- A range has two whole addresses, in order. `10.0.0.1-9` is refused.
- A text whose first colon is followed by `//` is told that URLs aren't read: when its form is worked
  out, as a host, as an endpoint and in a list. The other types give it their own reasons.
- Any other refusal describes the form that the punctuation suggests. So `2001:db8:://32` is told
  about its prefix length, and `my-host:80:80` that it's a bad IPv4 address.
- Only a mapped address, in `::ffff:0:0/96`, is printed with a dotted ending.
- Outside a set, `::ffff:10.0.0.1` is an IPv6 address, and isn't `10.0.0.1`. So the `Network`
  `10.0.0.0/8` doesn't contain it until the caller has called `unmapped()`.
- Outside a set, `::ffff:10.0.0.0/104` is an IPv6 network, and contains no IPv4 address.

### Stars
- An IPv4 network may be four parts with dots between them, each a number from 0 to 255 or a single
  `*`, with at least one star. It's read wherever a network is, and prints with its prefix length.
- That's short for an address and a mask. A star is 0 in both, and a number is itself in the address
  and 255 in the mask. So rule 1 refuses `010.0.0.*`, and rule 2 refuses `10.*.0.*`.
- A bad number has the reason that it has in an IPv4 address, even if the mask has a gap too.
- It stands alone, with no slash, port, brackets or final dot. Stars are refused in an address, a
  mask, an interface, a range, a host, an endpoint and anything IPv6.
- Any other text with a star is refused as the form that it resembles. So `10.*` is told that it's a
  bad IPv4 address, and `*` and `*.example.com` that they're bad host names.

### Lists
- Lines are numbered from 1, and end with LF or CRLF, which the last may lack. One byte order mark at
  the very start is skipped.
- A line with any other CR is bad, even in a comment. That has a reason of its own, which is given
  whatever else is wrong with the line.
- So is a line with a form feed, a vertical tab, U+0085, U+2028 or U+2029. It's told that only LF or
  CRLF ends a line, whatever else is wrong with it, unless it also has a stray CR.
- A `#` at a line's start, or after a space or a tab, begins a comment. Spaces and tabs around an
  entry are ignored, as are blank lines.
- A line has at most one entry: an address, a network or a range, in any spelling that
  `netaddr.parse` accepts. Entries may repeat or overlap.
- A `!` directly before an entry excludes it, and exclusions win wherever they stand. A list with no
  entries, or only exclusions, is the empty set.
- One bad line refuses the whole list. The refusal gives every bad line in order, with its number and
  its reason. Its text has a line such as `line 3: ` and the reason for each, with no line end after
  the last. No reason repeats the list's text.
- A malformed entry has the first of these reasons that fits:
  - If the line's leading `!` has nothing, a space or a tab after it, its entry must follow directly.
    Any later `!` is part of the entry.
  - If it has a space or a tab inside it, a line has one entry, and a comment begins with `#`.
  - The reason that it gets by itself.
- A valid host name or endpoint is bad, because a list takes no names or ports.
- An entry or an exclusion that's exactly the whole of `::ffff:0:0/96`, however it's spelled, is bad,
  with a reason of its own. Published deny lists have it, and don't mean all of IPv4.
- One that has some but not all of that block, and also an address outside it, is bad too. Its reason
  says to split the range. Outside a list it's still a range, and a set may be made from that value.

### Sets
- To a set, a mapped address is its IPv4 address, in a lookup and in any entry that lies wholly
  within `::ffff:0:0/96`.
- An IPv6 entry that reaches outside that block, such as `::/0`, adds or excludes no IPv4 address,
  mapped or not.
- No other IPv6 address counts as IPv4. So `!127.0.0.0/8` doesn't exclude `::127.0.0.1`, or its NAT64
  or 6to4 form.
- Making a set from values never fails, and there the whole block is all of IPv4.
- A set's prefixes are the fewest that cover it exactly, without overlap, ascending, IPv4 first. None
  lies within the mapped block. One spans that block exactly when the set has all of
  `::fffe:0:0/96`.
- A set's text is its prefixes, one to a line, with no line end after the last.
- Reading a list of a million entries, combining two such sets, or making a million lookups in one
  takes a few seconds at most, in any order and with any share of exclusions.
