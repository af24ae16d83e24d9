#!/usr/bin/env python3
"""Makes the releases that are too slow for test/releases.py. Run it from the project's top."""
import pathlib
import re
import sys

sys.path.insert(0, "test")
from releases import PROMISES, SLOW_PARTS, case_for, check_programs


def readme_cases():
    """Returns each example with each promise, and what README.md shows that it prints."""
    readme = pathlib.Path("README.md").read_text(encoding="utf-8")
    examples = re.findall(r"```stet\n(.*?)```\n```text\n(.*?)```", readme, re.DOTALL)
    assert len(examples) == 2
    return [(f"{promise}\n\n{code}", text) for code, text in examples for promise in PROMISES]


check_programs([*readme_cases(), *(case_for([part]) for part in SLOW_PARTS)])
