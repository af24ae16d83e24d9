#!/usr/bin/env python3
"""Releases small programs that use the package, each in a project of its own, and runs them."""
import concurrent.futures
import os
import pathlib
import shutil
import subprocess
import tempfile

# Each of these values is all that its program makes, and is followed by what it prints.
VALUES = {
    'netaddr.Address.parse("10.0.0.1")': "10.0.0.1",
    "netaddr.Address.v4(1)": "0.0.0.1",
    'netaddr.Host.parse("[::1]")': "::1",
    'netaddr.HostName.parse("Example.com")': "example.com",
    'netaddr.Endpoint.parse("[::1]:80")': "[::1]:80",
    'netaddr.Range.parse("10.0.0.1-10.0.0.9")': "10.0.0.1-10.0.0.9",
    'netaddr.parse_port("8080")': "8080",
}


def run(*command, folder):
    done = subprocess.run(command, cwd=folder, capture_output=True, text=True)
    assert done.returncode == 0, f"{command} failed:\n{done.stdout}{done.stderr}"
    return done.stdout


def program_for(value):
    return f'import net/netaddr\n\nfn main() {{ Console.print("{{{value}}}") }}\n'


def fault_in(program, output):
    """Returns None if the program is released and prints that output."""
    with tempfile.TemporaryDirectory() as temporary:
        project = shutil.copytree(starter, f"{temporary}/caller")
        pathlib.Path(project, "src/main.stet").write_text(program)
        try:
            run("stet", "needs", "src/main.stet", "--fix", folder=project)
            run("stet", "release", folder=project)
            printed = run("out/main", folder=project)
            assert printed == output, f"It printed:\n{printed}"
        except AssertionError as fault:
            return f"{program}{fault}"
    return None


def check_programs(cases):
    with concurrent.futures.ThreadPoolExecutor(min(os.cpu_count(), 4)) as pool:
        faults = [fault for fault in pool.map(lambda case: fault_in(*case), cases) if fault]
    assert not faults, "\n".join([*faults, f"{len(faults)} of {len(cases)} programs failed"])


with tempfile.TemporaryDirectory() as folder:
    starter = f"{folder}/starter"
    run("stet", "new", starter, "tool", "empty", folder=folder)
    run("stet", "add", os.getcwd(), "net/netaddr", folder=starter)
    check_programs([(program_for(value), f"{text}\n") for value, text in VALUES.items()])
