# Reviews

## 2027-01-07, at 857e4ed
**No bug was found.**

### What was tried
- **Stars:** 542,000 texts of one to five parts, good and bad, against Python's `ipaddress`. The builds
  from before and after the ticket were compared on 894,000 texts, and only answers for four parts of
  digits and stars changed.
- **Known answers:** 200,000 IPv6 addresses in random spellings, with many ties between runs of zeros,
  and the prefixes of 5,000 IPv6 ranges. Also about 140 texts at the edges of the rules, read by eye.
- **Lists:** 300 pairs that mix stars, masks, ranges, mapped entries and exclusions, combined and
  compared against plain sets of numbers. Also byte order marks, stray CRs, entries inside comments,
  and entries at the edges of the mapped block.
- **Size:** lists of a million lines in ten shapes, such as all the same, descending, nested, all
  exclusions and all bad. Each run of combining or a million lookups took about a second or less. Lines
  of 30 MB took a tenth of that.
- **Another project, through `stet add`:** README.md's examples, every type as a JSON field, values as
  keys, and extreme prefix lengths.

### For the owner to decide
These all follow NOTES.md, so they aren't bugs. But each was seen, and could hurt a user.

1. **A set's prefixes can match an excluded peer that arrives mapped.** The list `*.*.*.*`, `::/0`,
   `!10.*.*.*` doesn't contain `::ffff:10.0.0.1`. But its prefixes include `::/0`, and
   `Network.contains` says that has it, unless the peer is unmapped first. The list `::fffe:0:0/96`
   even prints as `::fffe:0:0/95`, which to Python's `ipaddress` has every mapped address. Should there
   be a form of the prefixes that leaves the block out, for handing to other programs?
2. **An entry that reaches outside the mapped block silently loses its mapped part.** The list
   `10.*.*.*`, `!::ffff:10.0.0.0-::1:0:0:0` is all of `10.0.0.0/8`. A set made from that range lacks
   `::ffff:10.0.0.1`, while one made from the range's own prefixes has it. Should a list refuse a range
   with just one end in the block?
3. **Outside a set, a deny rule misses a mapped peer.** Neither the `Network` `10.*.*.*` nor the `Range`
   `10.0.0.0-10.0.0.9` contains `::ffff:10.0.0.1`. README.md warns of it.
4. **Some mangled addresses are host names,** though SPEC.md says never: `192.168.1OO.lO`, `l27.0.0.l`,
   `192.168.xx`, `192.168.ab.cd`, `x.x.x.x` and `2001-db8--1`. `fe80:1` is a host and a port. A list
   takes no names, so it's safe from these. The other way round, the possible names `www.m.58.cc`,
   `1.2.3.com` and `0xdata` are refused.
5. **A comment can hide an exclusion behind a Unicode line end.** With U+2028, U+0085 or a form feed
   between `# guests` and `!10.0.0.1`, the list is accepted and the exclusion is ignored. A CR there is
   refused, because some editors show it as a line end. Should these be too?
6. **A name loses its final dot.** `example.com.:80` becomes `example.com:80`, on which a resolver may
   try its search domains.

NOTES.md's open question stands: `10.*.0.*` is refused as a mask with a gap, which agrees with SPEC.md.
