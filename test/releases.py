#!/usr/bin/env python3
"""Releases small programs that use the package, each in a project of its own, and runs them."""
import concurrent.futures
import os
import pathlib
import re
import shutil
import subprocess
import tempfile

ONE = "Address.v4(1)"
NETWORK = f"(Network.containing({ONE}, 8) else return)"
RANGE = f"Range.new({ONE}, {ONE})"
SET = f"AddressSet.of(addresses: [{ONE}])"

# A release only proves what its program reaches, so each part gets a program that reaches little
# else. Each row has the part, the one value that its program makes, and what that prints.
QUICK_PARTS = [
    ("parse_port", 'netaddr.parse_port("8080")', "8080"),
    ("Address.parse", 'Address.parse("10.0.0.1")', "10.0.0.1"),
    ("Address.v4", ONE, "0.0.0.1"),
    ("Address.v6", f"Address.v6({ONE}.number)", "::1"),
    ("Address.from_bytes", "Address.from_bytes([1, 2, 3, 4]) else return", "1.2.3.4"),
    ("Address.bytes", f"{ONE}.bytes().size", "4"),
    ("Address.family", f"{ONE}.family().bits", "32"),
    ("Address.unmapped", f"{ONE}.unmapped()", "0.0.0.1"),
    ("Host.parse", 'Host.parse("[::1]")', "::1"),
    ("HostName.parse", 'HostName.parse("Example.com")', "example.com"),
    ("Endpoint.parse", 'Endpoint.parse("[::1]:80")', "[::1]:80"),
    ("Range.parse", 'Range.parse("10.0.0.1-10.0.0.9")', "10.0.0.1-10.0.0.9"),
    ("Range.new", RANGE, "0.0.0.1-0.0.0.1"),
    ("Range.contains", f"{RANGE}.contains({ONE})", "true"),
    ("no function at all", "Problem.bad_port.name", "bad_port"),
]

# The releases of these have much more to prove, so it's slow/all_releases.py that makes each one.
SLOW_PARTS = [
    ("parse", 'netaddr.parse("10.*.*.*")', "10.0.0.0/8"),
    ("Interface.parse", 'Interface.parse("10.0.0.1/8")', "10.0.0.1/8"),
    ("Network.parse", 'Network.parse("10.0.0.0/255.0.0.0")', "10.0.0.0/8"),
    ("Network.containing", NETWORK, "0.0.0.0/8"),
    ("Network.last", f"{NETWORK}.last()", "0.255.255.255"),
    ("Network.mask", f"{NETWORK}.mask()", "255.0.0.0"),
    ("Network.contains", f"{NETWORK}.contains({ONE})", "true"),
    ("Range.prefixes", f"{RANGE}.prefixes()", "[0.0.0.1/32]"),
    ("AddressSet.parse", 'AddressSet.parse("::1").is_empty()', "false"),
    ("AddressSet.of", SET, "0.0.0.1/32"),
    ("AddressSet.is_empty", "AddressSet.of().is_empty()", "true"),
    ("AddressSet.contains", f"{SET}.contains({ONE})", "true"),
    ("AddressSet.contains_all", f"{SET}.contains_all({SET})", "true"),
    ("AddressSet.union", f"{SET}.union({SET}).is_empty()", "false"),
    ("AddressSet.intersection", f"{SET}.intersection({SET}).is_empty()", "false"),
    ("AddressSet.difference", f"{SET}.difference({SET}).is_empty()", "true"),
    ("AddressSet.prefixes", f"{SET}.prefixes()", "[0.0.0.1/32]"),
]

PARTS = QUICK_PARTS + SLOW_PARTS
PROMISES = ["must not panic", "must terminate"]


def run(*command, folder):
    done = subprocess.run(command, cwd=folder, capture_output=True, text=True)
    assert done.returncode == 0, f"{command} failed:\n{done.stdout}{done.stderr}"
    return done.stdout


def case_for(parts, promises=()):
    """Returns a program that prints each part's value, and its output."""
    values = [value for _, value, _ in parts]
    types = ", ".join(sorted(set(re.findall(r'\b(?<!")[A-Z]\w+', " ".join(values)))))
    lines = [*promises, f"import net/netaddr {{ {types} }}" if types else "import net/netaddr"]
    lines.append("fn main() {")
    for i, value in enumerate(values):
        lines += [f"  value{i} = {value}", f'  Console.print("{{value{i}}}")']
    return "\n".join([*lines, "}\n"]), "".join(f"{text}\n" for _, _, text in parts)


def fault_in(starter, program, output):
    """Returns None if the program is released and prints that output."""
    with tempfile.TemporaryDirectory() as temporary:
        project = shutil.copytree(starter, f"{temporary}/caller")
        pathlib.Path(project, "src/main.stet").write_text(program)
        try:
            run("stet", "release", folder=project)
            printed = run("out/main", folder=project)
            assert printed == output, f"It printed:\n{printed}"
        except AssertionError as fault:
            return f"{program}{fault}"
    return None


def check_programs(cases):
    with tempfile.TemporaryDirectory() as folder:
        starter = f"{folder}/starter"
        run("stet", "new", starter, "tool", "empty", folder=folder)
        run("stet", "add", os.getcwd(), "net/netaddr", folder=starter)
        with concurrent.futures.ThreadPoolExecutor(min(os.cpu_count(), 4)) as pool:
            faults = list(filter(None, pool.map(lambda case: fault_in(starter, *case), cases)))
    assert not faults, "\n".join([*faults, f"{len(faults)} of {len(cases)} programs failed"])


def check_no_part_is_left_out():
    interface = run("stet", "doc", "netaddr.stet", "--quiet", folder=".")
    functions = set(re.findall(r"^pub fn ([\w.]+)", interface, re.MULTILINE))
    left_out = functions - {part for part, _, _ in PARTS}
    assert "parse" in functions and not left_out, f"There's no row for {left_out}"


if __name__ == "__main__":
    check_no_part_is_left_out()
    check_programs([case_for(PARTS, PROMISES), *(case_for([part]) for part in QUICK_PARTS)])
