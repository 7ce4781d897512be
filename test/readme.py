#!/usr/bin/env python3
"""Runs the first example in README.md with the built program, $PROGRAM, as a new user would."""
import textwrap
from pathlib import Path

from helpers import eventually, log_text, run_cases, running, sh

README = Path(__file__).resolve().parent.parent / "README.md"


def the_first_example_prints_the_lines_shown():
    section = README.read_text().partition("## Getting started")[2].partition("\n## ")[0]
    blocks = [textwrap.dedent(part) for part in section.split("\n\n") if part[:4] == " " * 4]
    _, example, first_lines, saves, later_lines = [block.rstrip() + "\n" for block in blocks]
    sh(example.removesuffix("nudge\n"))
    with running(Path("nudge.conf").read_text()):
        eventually(lambda: log_text() == first_lines)
        sh(saves)
        eventually(lambda: log_text() == first_lines + later_lines)


run_cases([the_first_example_prints_the_lines_shown])
