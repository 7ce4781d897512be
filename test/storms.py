#!/usr/bin/env python3
"""Runs the built program, $PROGRAM, while real tools change many files at once."""
import os
import time
from pathlib import Path

from helpers import count, eventually, paused, run_cases, running, sh


def a_storm_that_overflows_the_kernels_queue_is_one_restart():
    for folder in range(100):
        os.makedirs(f"src/{folder}")
    Path("src/0/old").touch()
    Path("src/0/script").touch()
    with running("[a]\nrun = exec sleep 100\nrestart = src/") as runner:
        eventually(lambda: count("a: start"))
        with paused(runner):
            for file in range(20_000):
                Path(f"src/{file % 100}/{file}").touch()
            os.remove("src/0/old")
            os.chmod("src/0/script", 0o755)
        eventually(lambda: count("a: start") == 2)
        assert (count("plan:"), count(" and 19992 more)")) == (1, 2)


def the_temporary_files_of_sed_make_no_storm():
    for file in range(15):
        Path(f"{file}.c").write_text("old")
    with running("[a]\nrun = exec sleep 100\nrestart = *"):
        eventually(lambda: count("a: start"))
        sh("sed -i s/old/new/ *.c")
        eventually(lambda: count("a: start") >= 2)
        assert count("storm") == 0


def git_is_waited_for_from_a_subfolder_of_a_linked_work_tree():
    sh("mkdir -p main/worktrees/a a/app; echo gitdir: ../main/worktrees/a > a/.git")
    lock = Path("main/worktrees/a/index.lock").absolute()
    os.chdir("a/app")
    with running("storm_settle = 300ms\n[a]\nrun = exec sleep 100\nrestart = *"):
        eventually(lambda: count("a: start"))
        lock.touch()
        Path("file").touch()
        eventually(lambda: count("waiting for git"))
        time.sleep(1)
        assert count("plan:") == 0
        lock.unlink()
        eventually(lambda: count("a: start (file)"))


run_cases([
    a_storm_that_overflows_the_kernels_queue_is_one_restart,
    the_temporary_files_of_sed_make_no_storm,
    git_is_waited_for_from_a_subfolder_of_a_linked_work_tree,
])
