#!/usr/bin/env python3
"""Runs the built program, $PROGRAM, while files are edited through memory mappings."""
import contextlib
import mmap
import os
import tempfile
import time
from pathlib import Path

from helpers import count, eventually, run_cases_at_once, running

SHOWS_DATA = '[a]\nrun = echo "has $(head -c 4 data)." && sleep 100\nrestart = data'


@contextlib.contextmanager
def mapped(name, new_size=None):
    with open(name, "r+b" if new_size is None else "w+b") as file:
        if new_size is not None:
            file.truncate(new_size)
        with mmap.mmap(file.fileno(), 0) as mapping:
            yield mapping


@contextlib.contextmanager
def on_tmpfs():
    with tempfile.TemporaryDirectory(dir="/dev/shm") as folder:
        os.chdir(folder)
        yield


def expect_no_action_for_a_close():
    before = count("nudge ")
    open("data", "r+b").close()
    time.sleep(0.6)
    assert count("nudge ") == before


def a_generator_that_pauses_has_its_last_write_seen():
    Path("data").write_text("AAAA")
    with running(SHOWS_DATA):
        eventually(lambda: count("has AAAA."))
        os.remove("data")
        with mapped("data", new_size=4) as data:
            data[:] = b"BBBB"
            eventually(lambda: count("has BBBB."))
            data[:] = b"CCCC"
        eventually(lambda: count("has CCCC."))
        expect_no_action_for_a_close()


def one_quick_edit_on_tmpfs_is_seen():
    with on_tmpfs():
        Path("data").write_text("AAAA")
        with running(SHOWS_DATA):
            eventually(lambda: count("has AAAA."))
            with mapped("data") as data:
                data[0] = data[0] + 1
            eventually(lambda: count("has BAAA."))
            expect_no_action_for_a_close()


run_cases_at_once([
    a_generator_that_pauses_has_its_last_write_seen,
    one_quick_edit_on_tmpfs_is_seen,
])
