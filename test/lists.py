#!/usr/bin/env python3
"""Compares the built lists demo with a slow model of NOTES.md's rules, and gives it huge lists."""
import ipaddress
import pathlib
import random
import subprocess
import tempfile
import time

rng = random.Random(1)
FAMILIES = {32: ipaddress.IPv4Address, 128: ipaddress.IPv6Address}
MAPPED = range(0xFFFF << 32, 1 << 48)
MILLION = 1 << 20

# Random addresses are close to these, where the edge cases are.
LANDMARKS = {
    32: [0, 10 << 24, 1 << 31, 1 << 32],
    128: [0, 0xFFFE << 32, MAPPED.start, MAPPED.start + (10 << 24), MAPPED.stop, 1 << 64, 1 << 128],
}


class Demo:
    """Builds the lists demo in a folder, which also holds the lists that it's given."""

    def __init__(self, folder):
        self.folder = folder
        self.program = folder / "lists"
        subprocess.run(["stet", "build", "demo/lists.stet", "-o", self.program], check=True)

    def run(self, *args, stdin="", code=0):
        command = [self.program, *args]
        started = time.monotonic()
        done = subprocess.run(command, input=stdin, capture_output=True, text=True, timeout=60)
        assert done.returncode == code, (args, done.stdout[:200], done.stderr[:200])

        # The promise is a few seconds for each step. This leaves room for a slow machine.
        assert time.monotonic() - started < 20, args
        return done.stdout.removesuffix("\n")

    def save(self, name, lines):
        path = self.folder / name
        path.write_text("\n".join(lines), encoding="utf-8")
        return path


def dotted(number):
    return f"{number >> 24}.{number >> 16 & 255}.{number >> 8 & 255}.{number & 255}"


def starred(number, star_count):
    return ".".join(dotted(number).split(".")[:-star_count] + ["*"] * star_count)


def random_number(bits):
    return (rng.choice(LANDMARKS[bits]) + rng.choice([-3, -2, -1, -1, 0, 0, 1, 2])) % (1 << bits)


def random_entry():
    """Returns an entry's text, and its family, first number and last number."""
    bits = rng.choice([32, 128, 128])
    spell = FAMILIES[bits]
    first, last = sorted([random_number(bits), random_number(bits)])
    host_bits = rng.choice([0, 1, 2, 8, 16, 24, 31, 32, min(33, bits), bits])
    start = first >> host_bits << host_bits
    network = f"{spell(start)}/{bits - host_bits}"
    if bits == 32 and host_bits in [8, 16, 24, 32]:
        network = rng.choice([network, starred(start, host_bits // 8)])
    text, first, last = rng.choice([
        (f"{spell(first)}", first, first),
        (f"{spell(first)}-{spell(last)}", first, last),
        (network, start, start + (1 << host_bits) - 1),
    ])
    return text, (bits, first, last)


def reason_against(entry):
    """Returns words from the reason that a list refuses the entry for, or None if it takes it."""
    _, first, last = entry
    inside = len(range(max(first, MAPPED.start), min(last + 1, MAPPED.stop)))
    outside = last + 1 - first - inside
    if inside == len(MAPPED) and outside == 0:
        return "the whole block"
    if 0 < inside < len(MAPPED) and outside > 0:
        return "split the range"
    return None


def random_good_entry():
    text, entry = random_entry()
    return random_good_entry() if reason_against(entry) else (text, entry)


def covers(entry, bits, number):
    if bits == 128 and number in MAPPED:
        bits, number = 32, number - MAPPED.start
    entry_bits, first, last = entry
    if first in MAPPED and last in MAPPED:
        entry_bits, first, last = 32, first - MAPPED.start, last - MAPPED.start
    return bits == entry_bits and first <= number <= last


def random_list(demo, name):
    """Returns a list's file, a test of whether it has an address, and its entries."""
    lines, included, excluded = [], [], []
    for _ in range(rng.randint(0, 8)):
        text, entry = random_good_entry()
        mark, entries = rng.choice([("", included), ("", included), ("!", excluded)])
        lines.append(rng.choice(["", " \t"]) + mark + text + rng.choice(["", " ", "\t# ::/0"]))
        entries.append(entry)

    def has(*address):
        is_included = any(covers(entry, *address) for entry in included)
        return is_included and not any(covers(entry, *address) for entry in excluded)

    return demo.save(name, lines), has, included + excluded


def edges_of(entries):
    """Returns every number at which an answer could change, in either family."""
    edges = {MAPPED.start, MAPPED.stop}
    for _, first, last in entries:
        edges |= {first, last + 1, first - MAPPED.start, last + 1 - MAPPED.start}
    return edges


def by_halving(has, edges, bits, start, length):
    """Keeps a network if the set has all of it but the mapped block, and otherwise halves it."""
    size = 1 << (bits - length)
    edges = [edge for edge in edges if start < edge < start + size]
    answers = {has(bits, number) for number in [start, *edges] if number not in MAPPED}
    if answers == {True}:
        return [f"{FAMILIES[bits](start)}/{length}"]
    if True not in answers:
        return []
    halves = [by_halving(has, edges, bits, half, length + 1) for half in [start, start + size // 2]]
    return halves[0] + halves[1]


def text_of(has, edges):
    return "\n".join(by_halving(has, edges, 32, 0, 0) + by_halving(has, edges, 128, 0, 0))


def check_random_pair(demo):
    a, in_a, a_entries = random_list(demo, "a")
    b, in_b, b_entries = random_list(demo, "b")
    edges = edges_of(a_entries + b_entries)
    lists = a.read_text(), b.read_text()
    text = text_of(in_a, edges)
    assert demo.run("show", a) == text, lists
    assert demo.run("show", demo.save("again", [text])) == text, lists
    assert demo.run("union", a, b) == text_of(lambda *x: in_a(*x) or in_b(*x), edges), lists
    assert demo.run("intersection", a, b) == text_of(lambda *x: in_a(*x) and in_b(*x), edges), lists
    only_in_a = text_of(lambda *x: in_a(*x) and not in_b(*x), edges)
    assert demo.run("difference", a, b) == only_in_a, lists
    missing = text_of(lambda *x: in_b(*x) and not in_a(*x), edges)
    assert demo.run("contains", a, b) == str(not missing).lower(), lists

    peers = [(bits, random_number(bits)) for bits in [32, 128, 128] * 30]
    answers = demo.run("lookup", a, stdin="".join(f"{FAMILIES[bits](n)}\n" for bits, n in peers))
    assert answers.split() == [str(in_a(*peer)).lower() for peer in peers], lists


def check_refused_entries(demo):
    entries = [random_entry() for _ in range(20_000)]
    path = demo.save("mixed", [rng.choice(["", "!"]) + text for text, _ in entries])
    refusal = dict(line.split(": ", 1) for line in demo.run("show", path, code=1).split("\n"))
    for number, (text, entry) in enumerate(entries, 1):
        given, wanted = refusal.get(f"line {number}"), reason_against(entry)
        assert (given and wanted in given) if wanted else given is None, (text, given)


def shuffled(lines):
    lines = list(lines)
    rng.shuffle(lines)
    return lines


def check_huge_lists(demo):
    addresses = [dotted((10 << 24) + i) for i in range(MILLION)]
    evens_text = "\n".join(f"{address}/32" for address in addresses[::2])
    every = demo.save("every", shuffled(addresses))
    evens = demo.save("evens", shuffled(["10.0.0.0/12", *(f"!{odd}" for odd in addresses[1::2])]))
    odds = demo.save("odds", reversed(addresses[1::2]))
    assert demo.run("show", every) == "10.0.0.0/12"
    assert demo.run("show", evens) == evens_text
    assert demo.run("union", evens, odds) == "10.0.0.0/12"
    assert demo.run("intersection", evens, odds) == ""
    assert demo.run("difference", evens, odds) == evens_text
    assert demo.run("contains", evens, evens) == "true"

    peers = "".join(f"::ffff:{address}\n" for address in addresses)
    assert demo.run("lookup", evens, stdin=peers).split() == ["true", "false"] * (MILLION // 2)

    # No two of these IPv6 networks touch, so each is a prefix.
    networks = [f"2001:{1 + i // 1024:x}:{1 + i % 1024:x}:1::/64" for i in range(MILLION)]
    scattered = demo.save("scattered", shuffled(networks))
    assert demo.run("union", scattered, scattered) == "\n".join(networks)

    stars = demo.save("stars", shuffled(starred((16 << 24) + (i << 8), 1) for i in range(MILLION)))
    assert demo.run("show", stars) == "16.0.0.0/4"

    refusal = demo.run("show", demo.save("names", ["a.com"] * MILLION), code=1).split("\n")
    assert refusal == [f"line {i + 1}: a list takes no host names or ports" for i in range(MILLION)]


def check_huge_lines(demo):
    for unit in [" ", "#", " #", "#…", "\n", "\r\n"]:
        assert demo.run("show", demo.save("huge", [unit * 4_000_000])) == ""
    for unit in ["!", "! ", "://", "1#", "1 ", "\r", "#\u2028"]:
        refusal = demo.run("show", demo.save("huge", [unit * 4_000_000]), code=1)
        assert refusal.startswith("line 1: ") and len(refusal) < 100, refusal[:200]


with tempfile.TemporaryDirectory() as folder:
    built = Demo(pathlib.Path(folder))
    for _ in range(250):
        check_random_pair(built)
    check_refused_entries(built)
    check_huge_lists(built)
    check_huge_lines(built)
