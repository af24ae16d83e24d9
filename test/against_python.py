#!/usr/bin/env python3
"""Compares the built demo with Python's ipaddress, C's inet_aton and NOTES.md's rules."""
import collections
import ipaddress
import itertools
import random
import re
import socket
import subprocess
import tempfile

rng = random.Random(1)


def random_address(bits):
    """Favors runs of zeros and ones, since the edge cases are there."""
    number = 0
    for _ in range(bits // 16):
        number = number << 16 | rng.choice([0, 0, 0xFFFF, rng.getrandbits(rng.randint(1, 16))])
    return ipaddress.IPv4Address(number) if bits == 32 else ipaddress.IPv6Address(number)


def spell(address):
    if address.version == 4:
        return str(address)
    dotted = f"{address.exploded[:30]}{ipaddress.IPv4Address(int(address) & 0xFFFFFFFF)}"
    return rng.choice([str(address), str(address).upper(), address.exploded, dotted])


def damage(entry, marks):
    for _ in range(rng.choice([0, 1, 1, 2])):
        at = rng.randint(0, len(entry))
        entry = entry[:at] + rng.choice(["", *marks]) + entry[at + rng.randint(0, 2):]
    return entry


def random_entry():
    bits = rng.choice([32, 128])
    a, b = sorted([random_address(bits), random_address(bits)])
    network = ipaddress.ip_network((a, rng.randint(0, bits)), strict=False)
    start = spell(network.network_address)
    entry = rng.choice([
        spell(a),
        f"{start}/{network.prefixlen}",
        f"{start}/{spell(network.netmask)}",
        f"{spell(a)}-{spell(b)}",
    ])
    return damage(entry, "0019afx.:-/ +*")


def random_host_entry():
    labels = ["0", "10", "163", "0xA", "1a", "1-9", "x", "_", "Db-1", "com", "a" * 62, "b" * 63]
    host = rng.choice([
        spell(random_address(32)),
        spell(random_address(128)),
        f"[{spell(random_address(128))}]",
        ".".join(rng.choices(labels, k=rng.randint(1, 6))) + rng.choice(["", "."]),
    ])
    port = rng.choice([0, 80, 65535, 65536, rng.getrandbits(16)])
    return damage(rng.choice([host, f"{host}:{port}"]), "0019aX.:-_[] +*")


def random_starred_entry():
    parts = [rng.choice([part, "*"]) for part in str(random_address(32)).split(".")]
    return damage(".".join(parts), "0019x.:-/ *")


def label_arrangements():
    """Every text of up to six labels, from one label of each kind that the rules tell apart."""
    for count in range(1, 7):
        for labels in itertools.product(["10", "0xa", "1a", "x", "xX", "com"], repeat=count):
            yield ".".join(labels)


def show(address):
    # Python only began to print mapped addresses with dots in 3.13.
    mapped = getattr(address, "ipv4_mapped", None)
    return str(address) if mapped is None else f"::ffff:{mapped}"


def show_network(network):
    return f"{show(network.network_address)}/{network.prefixlen}"


def prefix_length(text, start):
    """Python takes /08 and inverted masks, but no IPv6 masks, so this part is written out."""
    if re.fullmatch("0|[1-9][0-9]*", text):
        return int(text)
    bits = f"{int(type(start)(text)):0{start.max_prefixlen}b}"
    if "01" in bits:
        raise ValueError("the mask has a gap")
    return bits.count("1")


def without_stars(entry):
    """Returns the address and the mask that stars are short for, or any other entry as it is."""
    if "*" not in entry or not re.fullmatch(r"([0-9]+|\*)(\.([0-9]+|\*)){3}", entry):
        return entry
    mask = ".".join("0" if part == "*" else "255" for part in entry.split("."))
    return f"{entry.replace('*', '0')}/{mask}"


def expected_numeric(entry):
    """Returns the demo's line for an address, a network or a range, and otherwise None."""
    entry = without_stars(entry)
    try:
        if "/" in entry:
            before, after = entry.split("/")
            start = ipaddress.ip_address(before)
            network = ipaddress.ip_network((start, prefix_length(after, start)))
            return f"network {show_network(network)}, up to {show(network.broadcast_address)}"
        if "-" in entry:
            first, last = map(ipaddress.ip_address, entry.split("-"))
            prefixes = map(show_network, ipaddress.summarize_address_range(first, last))
            return f"range {show(first)}-{show(last)} = {' '.join(prefixes)}"
        return f"address {show(ipaddress.ip_address(entry))}"
    except (ValueError, TypeError):
        return None


# A label starts with 0x, or has digits and no letters. NOTES.md lists the five kinds of text.
NUMBER = r"(0x[^.]*|[-_]*[0-9][-_0-9]*)"
NUMERIC = rf"(.*\.)?{NUMBER}|.*\.[0-9][^.]*|{NUMBER}(\..*)?\.[^.]|({NUMBER}\.){{3,}}[^.]*"
SAMPLE_PART = r"[0-9]*|([a-z])\1*"
LABEL = r"(?!-)[-_0-9a-z]{1,63}(?<!-)"


def is_numeric(name):
    is_wordless = all(re.fullmatch(SAMPLE_PART, part) for part in re.split("[-_.]", name))
    is_sample = is_wordless and name.count(".") >= 3 and re.search("[0-9]", name)
    return is_sample or re.fullmatch(NUMERIC, name)


def expected_name(text):
    name = text.lower().removesuffix(".")
    is_well_formed = len(name) <= 253 and re.fullmatch(rf"({LABEL}\.)*{LABEL}", name)
    if is_well_formed and re.search("[a-z]", name) and not is_numeric(name):
        return name
    return None


def expected_host(text):
    """Returns a host as it's printed before a port, or None if it can't stand there."""
    try:
        if text.startswith("[") and text.endswith("]"):
            return f"[{show(ipaddress.IPv6Address(text[1:-1]))}]"
        return show(ipaddress.IPv4Address(text))
    except ValueError:
        return expected_name(text)


def expected(entry):
    """Returns the demo's line for an entry, or None if it has to be refused."""
    if line := expected_numeric(entry):
        return line
    if name := expected_name(entry):
        return f"name {name}"
    if host := expected_host(entry):
        return f"address {host.strip('[]')}"
    before, _, port = entry.rpartition(":")
    host = expected_host(before)
    if host and re.fullmatch("0|[1-9][0-9]*", port) and int(port) <= 65535:
        return f"endpoint {host}:{port}"
    return None


def c_reads_as_address(name):
    try:
        socket.inet_aton(name)
        return True
    except OSError:
        return False


def describe(demo, entries):
    text = "".join(f"{entry}\n" for entry in entries)
    done = subprocess.run([demo], input=text, capture_output=True, text=True, check=True, timeout=60)
    lines = done.stdout.splitlines()
    assert len(lines) == len(entries)
    return lines


def check_entries(demo):
    entries = [random_entry() for _ in range(60_000)]
    entries += [random_host_entry() for _ in range(40_000)]
    entries += [random_starred_entry() for _ in range(20_000)]
    entries += label_arrangements()
    counts = collections.Counter()
    for entry, line in zip(entries, describe(demo, entries)):
        if (wanted := expected(entry)) is not None:
            assert line == wanted, (entry, line, wanted)
        else:
            assert line.startswith("refused: "), (entry, line)
        if line.startswith("name "):
            assert not c_reads_as_address(line.removeprefix("name ")), (entry, line)
        counts[line.split()[0]] += 1

    # The five forms and the refusals each have to come up often.
    assert len(counts) == 6 and min(counts.values()) >= 2000, counts


def check_huge_entries(demo):
    units = ["1", "0", "a", "1.", "a.", "1:", ":", "-", "/", "[", "]:", "1-", "*", "*.", "://"]
    starts = ["", "::", "::/", "a:", "*.*.*."]
    entries = [start + unit * 2_000_000 for start in starts for unit in units]
    for entry, line in zip(entries, describe(demo, entries)):
        assert line.startswith("refused: "), (entry[:20], line[:80])


with tempfile.TemporaryDirectory() as folder:
    demo = f"{folder}/demo"
    subprocess.run(["stet", "build", "demo/main.stet", "-o", demo], check=True)
    check_entries(demo)
    check_huge_entries(demo)
