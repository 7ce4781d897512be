#!/usr/bin/env python3
"""Runs the built program, $PROGRAM, with builds that fail or write watched files."""
import time
from pathlib import Path

from helpers import count, eventually, run_cases, running


def a_build_that_writes_watched_files_causes_no_extra_work():
    config = """
        [a]
        build = cp source built; grep -q good built
        run = echo serving; exec sleep 100
        rebuild = source
        restart = built
    """
    Path("source").write_text("good")
    with running(config):
        eventually(lambda: count("serving"))
        Path("source").write_text("bad")
        eventually(lambda: count("build failed"))
        time.sleep(1)
        assert (count("a: build ("), count("a: start ("), count("a: stop (")) == (2, 1, 0)


def a_build_that_is_killed_has_failed():
    config = """
        [a]
        build = grep -q good source || kill -KILL $$
        run = echo serving; exec sleep 100
        rebuild = source
    """
    Path("source").write_text("good")
    with running(config):
        eventually(lambda: count("serving"))
        Path("source").write_text("too large")
        eventually(lambda: count("build failed (killed by SIGKILL); left running"))
        assert (count("a: start ("), count("a: stop (")) == (1, 0)


def failed_builds_that_write_each_others_files_come_to_an_end():
    # They take turns, so that their ends don't fall in one burst.
    program = """
        build = flock ../turn sleep 1; date > log; false
        run = true
        restart = log
    """
    with running(f"settle = 50ms\n[a]{program}[b]{program}"):
        eventually(lambda: count("not built again, since"))
        eventually(lambda: count("build failed") == count("build ("))
        time.sleep(1.5)
        assert count("build (") == 2 + 2


run_cases([
    a_build_that_writes_watched_files_causes_no_extra_work,
    a_build_that_is_killed_has_failed,
    failed_builds_that_write_each_others_files_come_to_an_end,
])
