# Reviews
The questions in the two reviews of 2027-01-07 are all settled, and NOTES.md has the answers. The failed
releases, hidden line ends and partly mapped ranges were fixed. The owner chose to keep the rest.

## 2027-01-07, at 857e4ed
**No bug was found.**

### What was tried
- **Stars:** 542,000 texts of one to five parts, good and bad, against Python's `ipaddress`. The builds
  from before and after the ticket were compared on 894,000 texts, and only answers for four parts of
  digits and stars changed.
- **Known answers:** 200,000 IPv6 addresses in random spellings, with many ties between runs of zeros,
  and the prefixes of 5,000 IPv6 ranges. Also about 140 texts at the edges of the rules, read by eye.
- **Lists:** 300 pairs that mix stars, masks, ranges, mapped entries and exclusions, combined and
  compared against plain sets of numbers. Also byte order marks, stray CRs, entries inside comments,
  and entries at the edges of the mapped block.
- **Size:** lists of a million lines in ten shapes, such as all the same, descending, nested, all
  exclusions and all bad. Each run of combining or a million lookups took about a second or less. Lines
  of 30 MB took a tenth of that.
- **Another project, through `stet add`:** README.md's examples, every type as a JSON field, values as
  keys, and extreme prefix lengths.

### For the owner to decide
These all follow NOTES.md, so they aren't bugs. But each was seen, and could hurt a user.

1. **A set's prefixes can match an excluded peer that arrives mapped.** The list `*.*.*.*`, `::/0`,
   `!10.*.*.*` doesn't contain `::ffff:10.0.0.1`. But its prefixes include `::/0`, and
   `Network.contains` says that has it, unless the peer is unmapped first. The list `::fffe:0:0/96`
   even prints as `::fffe:0:0/95`, which to Python's `ipaddress` has every mapped address. Should there
   be a form of the prefixes that leaves the block out, for handing to other programs?
2. **An entry that reaches outside the mapped block silently loses its mapped part.** The list
   `10.*.*.*`, `!::ffff:10.0.0.0-::1:0:0:0` is all of `10.0.0.0/8`. A set made from that range lacks
   `::ffff:10.0.0.1`, while one made from the range's own prefixes has it. Should a list refuse a range
   with just one end in the block?
3. **Outside a set, a deny rule misses a mapped peer.** Neither the `Network` `10.*.*.*` nor the `Range`
   `10.0.0.0-10.0.0.9` contains `::ffff:10.0.0.1`. README.md warns of it.
4. **Some mangled addresses are host names,** though SPEC.md says never: `192.168.1OO.lO`, `l27.0.0.l`,
   `192.168.xx`, `192.168.ab.cd`, `x.x.x.x` and `2001-db8--1`. `fe80:1` is a host and a port. A list
   takes no names, so it's safe from these. The other way round, the possible names `www.m.58.cc`,
   `1.2.3.com` and `0xdata` are refused.
5. **A comment can hide an exclusion behind a Unicode line end.** With U+2028, U+0085 or a form feed
   between `# guests` and `!10.0.0.1`, the list is accepted and the exclusion is ignored. A CR there is
   refused, because some editors show it as a line end. Should these be too?
6. **A name loses its final dot.** `example.com.:80` becomes `example.com:80`, on which a resolver may
   try its search domains.

NOTES.md's open question stands: `10.*.0.*` is refused as a mask with a gap, which agrees with SPEC.md.

## 2027-01-07, a second look, at 523a821
**One bug was found.** No wrong answer was.

### Bug: a program that only reads addresses, hosts or endpoints can't be released
**Input.** In a new project (`stet new DIR tool`, with its samples removed), run
`stet add PATH/TO/netaddr net/netaddr`, and make this src/main.stet:

```stet
import net/netaddr { Address }

fn main() { Console.print(Address.parse("10.0.0.1").text()) }
```

Then run `stet needs src/main.stet --fix` and `stet release`.

**The right answer** is a release. SPEC.md asks for a package that other programs import, and README.md
says that each type has its own `parse`.

**What happened.** `stet run` prints `10.0.0.1`, and `stet build` passes. But the release fails every
time, and `stet prove --thorough` names the same claim:

```text
deps/net.netaddr/src/network.stet:151: not proved: the prover wasn't run on it, because it assumes a claim that isn't confirmed
The release wasn't built.
release: FAILED: the claim at deps/net.netaddr/src/network.stet:151 isn't proved.
```

- It also fails if the program only prints the answer of `Endpoint.parse`, `Host.parse`,
  `HostName.parse`, `Range.parse`, `parse_port` or `Address.v4`.
- It passes with `netaddr.parse`, `Network.parse`, `Interface.parse`, `AddressSet.parse` or
  `Range.prefixes`, and so both of README.md's examples are released.
- `stet prove deps` passes, and doesn't help. The package's own `stet release` passes too.
- The package at 01175cd, before sets and stars, fails in the same way. Whether the fault is the
  package's or the toolchain's wasn't settled.

### What else was tried
- **Each type's own `parse`,** with and without a default port: 1,185,000 texts against C's `inet_pton`
  and a fresh model of NOTES.md. They had every sequence of up to five of 16 pieces, every mask with
  each bit flipped, every ASCII character at each place in 11 entries, numbers past 64 bits, and names
  at the limits of DNS. Optimized and development builds agreed, and so did an entry's reason by itself
  and in a list. About 130 more texts were read by eye.
- **Other formats:** CSV, the binary format with each byte damaged in every way, JSON of the wrong
  shape, and JSON keys that spell one value twice. Also sorting, and a set as a constant.
- **The demos:** a list piped back in, linked, missing, cut short, in Latin-1 and in UTF-16.
- **Size:** a million unaligned ranges, a million with the same start, sawtooth and rise-and-fall
  orders, and a million scattered IPv6 exclusions. Reading and combining took under half a second.
- JavaScript and Wasm builds weren't tried.

### For the owner to decide
Each of these was seen, and could hurt a user. None breaks a rule.

1. **A caller can't rely on "no call panics" or "always finishes" in its own proofs.** With
   `must not panic` at the top, neither of README.md's examples can be released, because of unproved
   guards such as src/address.stet:103 and src/address_set.stet:124. With `must terminate`, both are
   refused for the loop at src/range.stet:82. No panic or hang was seen, and
   `must only panic explicitly` works. Should such callers be able to use the package?
2. **Adding to a set one address at a time is quadratic.** `union` is the only way to add to a set, as
   a list of bans would. 10,000 addresses took 0.4 s that way and 100,000 took 76 s, against 0.05 s as
   one list. Should there be an `add`, or a warning in README.md?
3. **A set's text can be 80 times the size of its list.** `::/0` and a million scattered exclusions, in
   41 MB, have 104 million prefixes. The text was 3.2 GB and took 17 s, and the run peaked at 9.5 GB of
   memory. Those are the fewest prefixes, but text is the only form that a set has for saving.
4. **Exclusions in a file of their own do nothing.** The list `!10.0.0.1` is the empty set, so
   `10.0.0.0/8` less that list is still all of `10.0.0.0/8`. Joining the two files loses it too, if the
   first ends in a comment with no line end. Should a list of only exclusions be refused?
5. **Only mapped addresses count as IPv4.** The list `0.0.0.0/0`, `::/0`, `!127.0.0.0/8`, `!::1` contains
   `::127.0.0.1`, `64:ff9b::7f00:1` and `2002:7f00:1::`. A caller that filters outgoing connections has
   to exclude those blocks itself, and README.md doesn't say so.
