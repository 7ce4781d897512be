#!/usr/bin/env python3
"""Runs the built program, $PROGRAM, among files whose edits it leaves alone."""
from helpers import count, eventually, run_cases, running, sh


def links_that_would_hide_edits_are_named():
    sh("mkdir ../folder node_modules; touch ../file ../folder/a.c")
    sh("ln -s ../file .env; ln -s ../file other; ln -s ../folder src")
    sh("ln -s ../../folder node_modules/x")
    with running("ignore = node_modules/\n[a]\nrun = exec sleep 100\nrestart = .env src/*.c"):
        eventually(lambda: count("a: start"))
        assert count("| not following links (.env, src)\n") == count("not following") == 1


run_cases([
    links_that_would_hide_edits_are_named,
])
