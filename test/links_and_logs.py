#!/usr/bin/env python3
"""Runs the built program, $PROGRAM, among files whose edits it leaves alone."""
import contextlib
import os
import subprocess
import tempfile
import time
from pathlib import Path

from helpers import TOP, count, eventually, run_cases, running, sh


def links_that_would_hide_edits_are_named():
    sh("mkdir ../folder node_modules; touch ../file ../folder/a.c")
    sh("ln -s ../file .env; ln -s ../file other; ln -s ../folder src")
    sh("ln -s ../../folder node_modules/x")
    with running("ignore = node_modules/\n[a]\nrun = exec sleep 100\nrestart = .env src/*.c"):
        eventually(lambda: count("a: start"))
        assert count("| not following links (.env, src)\n") == count("not following") == 1


@contextlib.contextmanager
def piped_into(command, config):
    """Runs `nudge | command`, whose own output goes where `count` looks."""
    with running(config, stdout=subprocess.PIPE) as runner, open(TOP / "log", "a") as log:
        reader = subprocess.Popen(command, shell=True, stdin=runner.stdout, stdout=log)
        yield
    reader.wait(30)


def enter_new_folder():
    os.chdir(tempfile.mkdtemp(dir=TOP))


def the_log_of_tee_is_no_change():
    for has_old_log in [False, True]:
        enter_new_folder()
        if has_old_log:
            Path("log").write_text("old\n")
        with piped_into("tee log", "[a]\nrun = exec sleep 100\nrestart = *"):
            eventually(lambda: count("a: start"))
            time.sleep(1)
            assert count("plan:") == 0
            Path("a.c").touch()
            eventually(lambda: count("a: start (a.c)"))
            time.sleep(1)
            assert (count("plan:"), count("a: start")) == (1, 2)


run_cases([
    links_that_would_hide_edits_are_named,
    the_log_of_tee_is_no_change,
])
