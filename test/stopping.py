#!/usr/bin/env python3
"""Runs the built program, $PROGRAM, and checks how its programs and it are stopped."""
import os
import random
import shutil
import signal
import time
from pathlib import Path

from helpers import count, eventually, run_cases, running, sh


def rapid_edits_never_double_a_program_that_ignores_sigterm():
    Path("serve").write_text("""
        exec 9> ../server.lock
        flock -n 9 || echo two copies
        trap '' TERM HUP
        setsid sleep 100 &
        echo "serving $(cat built)."
        wait
    """)
    config = """
        settle = 10ms
        [a]
        build = v=$(cat source); sleep 0.03; echo $v > built
        run = exec sh serve
        rebuild = source
        restart = settings
        reload = page
        grace = 50ms
    """
    choices = random.Random(1)
    with running(config):
        for version in range(100):
            Path(choices.choice(["source", "settings", "page"])).write_text(str(version))
            time.sleep(choices.random() * 0.08)
        Path("source").write_text("last")
        eventually(lambda: count("serving last."))
    assert count("two copies") == 0
    sh("flock -n ../server.lock true")


def a_second_ctrl_c_leaves_nothing_running():
    with running("[a]\nrun = trap '' TERM; echo serving; sleep 100\ngrace = 1s") as runner:
        eventually(lambda: count("serving"))
        runner.send_signal(signal.SIGINT)
        time.sleep(0.4)
        runner.send_signal(signal.SIGINT)
        assert runner.wait(30) == -signal.SIGINT
        sh("flock -w 30 . true")


def removing_the_folder_ends_the_runner():
    Path("file").touch()
    with running("[a]\nrun = exec sleep 100\nrestart = *") as runner:
        eventually(lambda: count("a: start"))
        shutil.rmtree(Path.cwd())
        assert runner.wait(30) == 1 and count("the folder was removed or moved")


def removing_the_folder_just_after_its_last_file_ends_the_runner():
    Path("file").touch()
    with running("[a]\nrun = exec sleep 100\nrestart = *") as runner:
        eventually(lambda: count("a: start"))
        os.remove("file")
        time.sleep(0.1)
        os.rmdir(Path.cwd())
        assert runner.wait(30) == 1 and count("the folder was removed or moved")


run_cases([
    rapid_edits_never_double_a_program_that_ignores_sigterm,
    a_second_ctrl_c_leaves_nothing_running,
    removing_the_folder_ends_the_runner,
    removing_the_folder_just_after_its_last_file_ends_the_runner,
])
