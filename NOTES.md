# Notes

## Open questions
SPEC.md doesn't settle these. Each says what the package does today.

- **Is `::ffff:10.0.0.1` the same address as `10.0.0.1`?** No. It stays an IPv6 address, so
  `10.0.0.0/8` doesn't contain it. A caller who wants them treated alike calls `unmapped()`.
- **Should a list's entry such as `::ffff:10.0.0.0/104` match IPv4 peers?** It doesn't. It's accepted
  as an IPv6 network, so it never contains a peer that was unmapped, and a deny list with it blocks
  nobody. Networks and ranges could have an `unmapped()` too, or such entries could be refused.
- **Is `10.0.0.1/8` a network?** No, it's refused, since some programs read it as one machine and
  others as all of `10.0.0.0/8`. `Interface.parse` reads it, and keeps both meanings apart.
- **Is `example.com.` the same name as `example.com`?** Yes. The dot is dropped, so that it can't
  get a name past a list. A resolver may then try its search domains on that name.
- **Should a zone, as in `fe80::1%eth0`, be kept?** It's refused, since it only means something on
  one machine, and dropping it would change which machine is meant.
- **Is `fe80:1` a mistyped address?** It's read as the host `fe80` and the port 1, since nothing
  tells it from `db1:5432`. A text with two colons or more is never read as a name.
- **Is `010.0.0.1.example.com` a dotted number with a leading zero?** No, it's a name, as
  `10.0.0.1.example.com` is. Rule 1 covers the places where a dotted number is read as an address.
- **How mangled can an address be, and still count as one for rule 3?** Only the five kinds below
  count. These are names: `192.168.1OO.lO` and `l27.0.0.l`, with letters for several digits,
  `xxx.xxx.xxx.xxx`, with no digit, and `2001-db8--1`. Refusing every text of four short labels
  would catch all but the last, and would also refuse real names such as `www.163.com.cn`.

## Rules that must always hold
1. A dotted number with a leading zero is refused, wherever it appears.
2. A mask with a gap is refused, and any other mask means the prefix that it spells.
3. A malformed numeric address never passes as a host name.
4. Equal addresses print identically, and what's printed reads back as the same value.
5. The prefixes for a range cover every address in it exactly once, and nothing outside it.
6. No text, however long or strange, crashes or hangs the program that parses it.

## Other rules
- A label is a number if it starts with `0x`, or has digits and no letters. These are numeric, and
  so never names, while `163.com`, `3com` and `10.0.0.1.example.com` are names:
  - a text whose last label is a number, as in `127.1`
  - one with a dot, whose last label starts with a digit, as in `10.0.0.1a`
  - one that starts with a number and ends in a label of one character, as in `192.168.x.x`
  - three or more numbers and then one other label, as in `10.0.0.xx` and `10.0.0.1.local`, and
    also `1.2.3.com`
  - one with four or more labels and a digit, where no letter is next to a digit or to a different
    letter, as in `192.168.xxx.xxx` and `10.0.xx.xx-10.0.yy.yy`, and also `www.m.58.cc`
- A name may have underscores, and needs a letter. A label can't start or end with a hyphen.
- Port 0 is accepted. A service name such as `http`, a range of ports and `:80` with no host aren't.
- Ports and prefix lengths can't have leading zeros either. IPv6 groups can.
- Whitespace is never trimmed or skipped, so `10.0.0.0 255.0.0.0` and `10.0.0.1 - 10.0.0.9` are
  refused.
- An inverted mask such as `0.0.0.255` counts as a mask with a gap. IPv6 networks take masks too.
- A range has two whole addresses, in order. `10.0.0.1-9` and `10.0.0.*` are refused.
- A refusal describes the form that the punctuation suggests. So `http://example.com` is told that
  it's a bad IPv6 address, and `my-host:80:80` that it's a bad IPv4 one.
- Only a mapped address, in `::ffff:0:0/96`, is printed with a dotted ending.
