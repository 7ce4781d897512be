#!/usr/bin/env python3
"""Runs the built program, $PROGRAM, while files are edited through memory mappings."""
import contextlib
import itertools
import mmap
import os
import tempfile
import time
from pathlib import Path

from helpers import (
    LOADING_TIME, case, count, eventually, lines, restart_for, run_cases_at_once, running, sh,
)

SHOWS_DATA = '[a]\nrun = echo "has $(head -c 4 data)." && sleep 100\nrestart = data'


@contextlib.contextmanager
def mapped(name, new_size=None):
    with open(name, "r+b" if new_size is None else "w+b") as file:
        if new_size is not None:
            file.truncate(new_size)
        with mmap.mmap(file.fileno(), 0) as mapping:
            yield mapping


@contextlib.contextmanager
def on_tmpfs():
    with tempfile.TemporaryDirectory(dir="/dev/shm") as folder:
        os.chdir(folder)
        yield


def expect_no_action_for_a_close(name="data"):
    before = count("nudge ")
    open(name, "r+b").close()
    time.sleep(0.6)
    assert count("nudge ") == before


def a_generator_that_pauses_has_its_last_write_seen():
    Path("data").write_text("AAAA")
    with running(SHOWS_DATA):
        eventually(lambda: count("has AAAA."))
        os.remove("data")
        with mapped("data", new_size=4) as data:
            data[:] = b"BBBB"
            eventually(lambda: count("has BBBB."))
            data[:] = b"CCCC"
        eventually(lambda: count("has CCCC."))
        expect_no_action_for_a_close()


def one_quick_edit_on_tmpfs_is_seen():
    with on_tmpfs():
        Path("data").write_text("AAAA")
        with running(SHOWS_DATA):
            eventually(lambda: count("has AAAA."))
            with mapped("data") as data:
                data[0] = data[0] + 1
            eventually(lambda: count("has BAAA."))
            expect_no_action_for_a_close()


def a_large_file_on_tmpfs_is_never_unchanged_though_it_is_read():
    with on_tmpfs():
        sh("truncate -s 16777216 x.bin; truncate -s 16777217 y.bin")
        with running("[a]\nrun = sleep 100\nrestart = *.bin"):
            eventually(lambda: count("a: start"))
            time.sleep(LOADING_TIME + 1)
            sh("touch x.bin y.bin")
            eventually(lambda: count("a: start") == 2)
            expect_no_action_for_a_close("y.bin")
            assert lines()[2:] == ["unchanged (x.bin)", *restart_for("y.bin")]


def write(data, text):
    data[:4] = bytes(data[:4]) and text  # On tmpfs, a page that's read first leaves no trace.


def in_one_write(size, text, pause):
    with mapped("data") as data:
        write(data, text)


def in_two_writes(size, text, pause):
    with mapped("data") as data:
        write(data, b"XXXX")
        time.sleep(pause)
        write(data, text)


def in_two_mappings(size, text, pause):
    in_one_write(size, b"XXXX", 0)
    time.sleep(pause)
    in_one_write(size, text, 0)


def from_nothing(size, text, pause):
    os.remove("data")
    with mapped("data", new_size=size) as data:
        write(data, b"XXXX")
        time.sleep(pause)
        write(data, text)


def any_edit_is_seen_and_a_bare_close_is_not(place, size):
    with place():
        make_data(size)
        with running(SHOWS_DATA):
            eventually(lambda: count("has AAAA."))
            expect_no_action_for_a_close()
            ways = [in_one_write, in_two_writes, in_two_mappings, from_nothing]
            for number, (way, pause) in enumerate(itertools.product(ways, [0, 0.5])):
                way(size, b"%04d" % number, pause)
                eventually(lambda: count(f"has {number:04}."))
                time.sleep(0.6)
                expect_no_action_for_a_close()


def a_file_that_is_put_back_is_never_built_in(place, way):
    config = "settle = 1s\n[a]\nbuild = sleep 3\nrun = sleep 100\nrebuild = data"
    with place():
        make_data(4)
        with running(config):
            eventually(lambda: count("a: build"))
            way(4, b"AAAA", 0.4)
            eventually(lambda: count("a: start"))
            assert count("a: build (") == 2


def a_quick_rewrite_through_a_mapping_is_nothing_to_a_build():
    make_data(4)
    with running("[a]\nbuild = sleep 2\nrun = sleep 100\nrebuild = data"):
        eventually(lambda: count("a: build"))
        time.sleep(0.5)
        with mapped("data") as data:
            data[:] = b"AAAA"
        eventually(lambda: count("a: start"))
        assert (count("unchanged (data)"), count("a: build (")) == (1, 1)


def make_data(size):
    with open("data", "wb") as file:
        file.write(b"AAAA")
        file.truncate(size)


on_disk = contextlib.nullcontext
SIZES = [4, 16_777_217]  # The larger is never compared.

run_cases_at_once([
    a_generator_that_pauses_has_its_last_write_seen,
    one_quick_edit_on_tmpfs_is_seen,
    a_large_file_on_tmpfs_is_never_unchanged_though_it_is_read,
    *(
        case(any_edit_is_seen_and_a_bare_close_is_not, place, size)
        for place, size in itertools.product([on_disk, on_tmpfs], SIZES)
    ),
    *(
        case(a_file_that_is_put_back_is_never_built_in, place, way)
        for place, way in itertools.product([on_disk, on_tmpfs], [in_two_mappings, from_nothing])
    ),
])

# The other cases could make the runner too busy to tell that its rewrite took under 50 ms.
run_cases_at_once([a_quick_rewrite_through_a_mapping_is_nothing_to_a_build])
