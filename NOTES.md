# Notes

## Open questions
- May a later version ask programs that save these types to vouch for a changed reader, with
  `stet accept TYPE:same`? Today they needn't, which keeps two near copies in the code. src/stars.stet
  reads its parts as src/ipv4.stet does, and a list's `read_addresses` picks a form as `netaddr.parse`
  does.

## Rules that must always hold
1. A dotted number with a leading zero is refused, wherever it's read as an address, a mask or the
   numbers beside stars.
2. A mask with a gap is refused, including an inverted one such as `0.0.0.255`. Any other mask, IPv4
   or IPv6, means the prefix that it spells.
3. A malformed numeric address never passes as a host name. That means the five kinds of numeric
   text under Host names, below.
4. Equal addresses print identically, and what's printed reads back as the same value.
5. The prefixes for a range cover every address in it exactly once, and nothing outside it.
6. No text, however long or strange, crashes or hangs the program that parses it.
7. An address is in a list's set exactly when some entry covers it and no exclusion does, whatever
   the order of the lines, and whether or not it arrives mapped. An entry covers the addresses that
   it spells, and a mapped address, in `::ffff:0:0/96`, counts as its IPv4 address. But an IPv6 entry
   that reaches outside that block covers no IPv4 address, mapped or not.
8. Sets with the same addresses are equal and print identically, however they were made, and that
   text reads back as the same set.
9. A list never accepts an entry that's refused by itself.
10. A network written with stars is short for an address and a mask. A star is 0 in both, and a number
    is itself in the address and 255 in the mask. It equals the same network written with its mask or
    its length, and prints identically.
11. A program can be released whichever part of the package it uses, even with `must not panic` or
    `must terminate`.
12. An accepted list has no line end but LF or CRLF. So a line is bad if it has any other CR, a form
    feed, a vertical tab, U+0085, U+2028 or U+2029, even in a comment. A comment may have any other
    character, including U+001C to U+001E.
13. A list refuses an entry or an exclusion that's exactly the mapped block, however it's spelled,
    since published deny lists have that block and don't mean all of IPv4. It also refuses one that
    has some but not all of the block, and an address outside it.

## Other rules
### Addresses, networks and ranges
- A prefix length can't have a leading zero, but an IPv6 group can.
- Only a list ignores whitespace, and only around an entry. So `10.0.0.0 255.0.0.0` and
  `10.0.0.1 - 10.0.0.9` are refused everywhere.
- A zone, as in `fe80::1%eth0`, is refused, since it only means something on one machine.
- A range has two whole addresses, in order. `10.0.0.1-9` is refused.
- A network with stars stands alone, with no slash, port, brackets or final dot. Each of its parts is
  a number from 0 to 255 or a single `*`. A mask has no stars, and nor has anything IPv6.

### Host names
- A name may have underscores, and needs a letter. A label can't start or end with a hyphen.
- A label is a number if it starts with `0x`, or has digits and no letters. These five kinds of text
  are numeric, and so never names:
  - a text whose last label is a number, as in `127.1`
  - one with a dot, whose last label starts with a digit, as in `10.0.0.1a`
  - one that starts with a number and ends in a label of one character, as in `192.168.x.x`
  - three or more numbers and then one other label, as in `10.0.0.xx` and `10.0.0.1.local`, and
    also `1.2.3.com`
  - one with four or more labels and a digit, where no letter is next to a digit or to a different
    letter, as in `192.168.xxx.xxx` and `10.0.xx.xx-10.0.yy.yy`, and also `www.m.58.cc`
- No other text is numeric, since a wider rule would refuse real names such as `www.163.com.cn`. So
  `3com`, `10.0.0.1.example.com`, `l27.0.0.l`, `xxx.xxx.xxx.xxx` and `2001-db8--1` are names.
- A name's final dot is dropped, so a resolver may then try its search domains on that name.

### Ports
- Port 0 is accepted. A leading zero, a service name such as `http`, a range of ports and `:80` with
  no host aren't.
- `fe80:1` is the host `fe80` and the port 1, since nothing tells it from `db1:5432`. A text with two
  colons or more is never read as a name.

### Reasons for refusing a text
- A text whose first colon is followed by `//` is told that URLs aren't read. That's only when its
  form is worked out, or it's read as a host, as an endpoint or in a list.
- Any other refusal describes the form that the punctuation suggests. So `2001:db8:://32` is told
  about its prefix length, `my-host:80:80` and `10.*` that they're bad IPv4 addresses, and `*` and
  `*.example.com` that they're bad host names.
- A bad number beside stars has the reason that it has in an IPv4 address, even if the mask has a gap
  too.

### Lists
- Lines are numbered from 1, and the last may lack its line end. One byte order mark at the very
  start is skipped.
- A `#` at a line's start, or after a space or a tab, begins a comment. Spaces and tabs around an
  entry are ignored, as are blank lines. Entries may repeat or overlap, and a list may have none.
- A refusal's text has a line such as `line 3: ` and the reason for each bad line, with no line end
  after the last. No reason repeats the list's text.
- A bad line has the first of these reasons that fits:
  - If it has a stray CR, a line can't have one.
  - If it has another line end that rule 12 names, only LF or CRLF ends a line.
  - If its leading `!` has nothing, a space or a tab after it, its entry must follow directly. Any
    later `!` is part of the entry.
  - If its entry has a space or a tab inside it, a line has one entry, and a comment begins with `#`.
  - If its entry is malformed, it has the reason that the entry gets by itself.
  - If its entry is a host name or an endpoint, a list takes no names or ports.
  - If rule 13 refuses its entry, the whole block may or may not mean all of IPv4, or else the range
    has to be split.

### Sets
- In a set that's made from values, the whole mapped block is all of IPv4.
- A set's text is its prefixes, one to a line, with no line end after the last.
- Reading a list of a million entries, combining two such sets, or making a million lookups in one
  takes a few seconds at most, in any order and with any share of exclusions.
