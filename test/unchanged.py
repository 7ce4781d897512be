#!/usr/bin/env python3
"""Runs the built program, $PROGRAM, while real tools leave files just as they were."""
import contextlib
import mmap
import os
import subprocess
import time
from pathlib import Path

from helpers import (
    LOADING_TIME, case_folder, count, eventually, lines, make_branch, paused, restart_for,
    run_cases, running, sh,
)

# While ../hold is there, the build waits before it reads its source, and then while ../stay is.
CONFIG = """
    [a]
    build = sh ../build
    run = trap '' HUP; echo "serving $(cat built), $$."; echo $$ > ../pid; exec sleep 600
    rebuild = *.c
    restart = .env kick *.bin
    reload = page
"""
BUILD = """
    while test -e ../hold; do sleep 0.01; done
    cat a.c > built; touch ../read
    while test -e ../stay; do sleep 0.01; done
"""


@contextlib.contextmanager
def project(settle="500ms"):
    (case_folder() / "build").write_text(BUILD)
    sh("echo one > a.c; echo A=1 > .env; echo hello > page; touch kick")
    with running(f"settle = {settle}\n{CONFIG}") as runner:
        eventually(lambda: count("serving"))
        yield runner


def expect(command, *expected):
    """Runs a shell line or a function, which has to be followed by just these lines."""
    before = len(lines())
    command() if callable(command) else sh(command)
    eventually(lambda: len(lines()) >= before + len(expected))
    time.sleep(0.1)
    assert lines()[before:] == list(expected), (command, lines()[before:])


def write_through_mapping(text):
    with open(".env", "r+b") as file, mmap.mmap(file.fileno(), 0) as mapping:
        mapping[: len(text)] = text


def only_other_bytes_or_permissions_are_a_change():
    with project():
        time.sleep(LOADING_TIME)
        for line in ["touch a.c", "echo one > a.c", "sed -i s/x/y/ a.c", "rm a.c; echo one > a.c"]:
            expect(line, "unchanged (a.c)")
        expect("cp -p .env time; echo A=2 > .env; touch -r time .env", *restart_for(".env"))
        expect(lambda: write_through_mapping(b"A=1"), *restart_for(".env"))
        time.sleep(LOADING_TIME)
        expect("echo A=1 > .env", "unchanged (.env)")
        expect("chmod u+x .env", *restart_for(".env"))


def switching_branch_and_straight_back_causes_nothing():
    sh("for n in $(seq 100 399); do printf first > $n.c; done")
    make_branch("for n in $(seq 100 399); do printf other > $n.c; done")
    listed = ", ".join(f"{number}.c" for number in range(100, 110))
    with project():
        time.sleep(LOADING_TIME)
        expect(
            "git checkout -q other; git checkout -q main",
            "waiting out a storm of changes",
            f"unchanged ({listed} and 290 more)",
        )


def empty_large_and_odd_files_always_count():
    sh("truncate -s 16777216 x.bin; truncate -s 16777217 y.bin; mkfifo p.bin w.bin")
    writer = subprocess.Popen("exec sh -c ': > w.bin'", shell=True)
    try:
        with project():
            expect("touch x.bin y.bin", "unchanged (x.bin)", *restart_for("y.bin"))
            for file in ["kick", "p.bin", "w.bin"]:
                expect(f"touch {file}", *restart_for(file))
        assert writer.poll() is None, "the pipe was opened"
    finally:
        writer.kill()


def a_touch_starts_a_program_that_was_killed():
    with project():
        time.sleep(0.2)
        expect("kill -KILL $(cat ../pid)", "a: ended (killed by SIGKILL)")
        expect("touch .env", "plan: start a", "a: start (.env)")


def what_a_build_read_before_it_was_put_back_is_never_served():
    # The runner is paused meanwhile, so it never finds the file as anything but what it was.
    with project() as runner:
        sh("touch ../hold ../stay; rm ../read")
        expect("echo two > a.c", "plan: rebuild a", "a: build (a.c)")
        with paused(runner):
            sh("echo stray > a.c; rm ../hold")
            eventually((case_folder() / "read").exists)
            sh("echo two > a.c; rm ../stay")
        eventually(lambda: count("serving") == 2)
        assert count("serving two") == 1


def is_reading(runner):
    with contextlib.suppress(FileNotFoundError):
        descriptors = Path(f"/proc/{runner.pid}/fd").iterdir()
        return any(os.readlink(each).endswith(".bin") for each in descriptors)


def nothing_is_begun_for_a_burst_if_another_or_a_signal_comes_while_its_files_are_read():
    sh("for n in $(seq 18); do truncate -s 16M $n.bin; done")
    with running(CONFIG) as runner:
        eventually(lambda: is_reading(runner))
        runner.terminate()
        runner.wait(30)
        assert count("a: build") == 0

    with project() as runner:
        sh("touch *.bin kick")
        eventually(lambda: is_reading(runner))
        sh("echo new > page")
        eventually(lambda: count("a: stop"))
        assert count("a: stop (kick; also covers page)") == 1

        sh("touch *.bin kick")
        eventually(lambda: is_reading(runner))
        runner.terminate()
        runner.wait(30)
        assert count("a: stop") == 1


def large_files_that_never_rest_hold_up_a_save_for_a_limited_time():
    sh("for n in $(seq 8); do truncate -s 16M $n.bin; done")
    with project():
        sh("echo A=2 > .env")
        eventually(lambda: sh("touch *.bin") or count("a: stop (.env)"))


run_cases([
    only_other_bytes_or_permissions_are_a_change,
    switching_branch_and_straight_back_causes_nothing,
    empty_large_and_odd_files_always_count,
    a_touch_starts_a_program_that_was_killed,
    what_a_build_read_before_it_was_put_back_is_never_served,
    nothing_is_begun_for_a_burst_if_another_or_a_signal_comes_while_its_files_are_read,
    large_files_that_never_rest_hold_up_a_save_for_a_limited_time,
])
