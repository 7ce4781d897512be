#!/usr/bin/env python3
"""Runs the built program, $PROGRAM, with builds and programs that put back their own files."""
import time

from helpers import count, eventually, lines, restart_for, run_cases, running, sh


def refusal_of(file):
    return f"a: not starting over again for files that were put back ({file})"


def a_program_that_puts_back_its_own_file_is_restarted_once_for_each_real_change():
    config = """
        [a]
        run = echo 1 > app/lock; sleep .1; rm app/lock; sleep 100
        restart = app/
    """
    done_over = [*restart_for("app/lock"), refusal_of("app/lock")]
    sh("mkdir app; echo 1 > app/a.py")
    with running(config):
        eventually(lambda: count(refusal_of("app/lock")))
        time.sleep(1)
        assert lines()[1:] == ["a: start (first run)", *done_over]
        sh("echo 2 > app/a.py")
        eventually(lambda: count(refusal_of("app/lock")) == 2)
        time.sleep(1)
        assert lines()[6:] == restart_for("app/a.py") + done_over


def until_started(config):
    """Returns the lines that tell of a build, without its files, or of a refusal or a start."""
    sh("echo x > gen.c")
    with running(config):
        eventually(lambda: count("a: start"))
        time.sleep(1)
        kinds = ("a: build (", "a: not starting", "a: start")
        told = [line for line in lines() if line.startswith(kinds)]
        return ["a: build" if line.startswith("a: build") else line for line in told]


def a_builds_lighter_output_allows_just_one_more_do_over():
    config = """
        [a]
        build = date +%N > stamp; sleep .4; (sleep .1; echo x) > gen.c; sleep .6
        run = sleep 100
        rebuild = *.c
        restart = stamp
    """
    start = "a: start (first run, gen.c, stamp)"
    assert until_started(config) == ["a: build"] * 3 + [refusal_of("gen.c"), start]


def a_longer_quiet_time_lets_a_slower_generator_finish():
    config = """
        settle = 1s
        [a]
        build = (sleep .4; echo x) > gen.c; sleep 2
        run = sleep 100
        rebuild = *.c
    """
    start = "a: start (first run, gen.c)"
    assert until_started(config) == ["a: build"] * 2 + [refusal_of("gen.c"), start]


run_cases([
    a_program_that_puts_back_its_own_file_is_restarted_once_for_each_real_change,
    a_builds_lighter_output_allows_just_one_more_do_over,
    a_longer_quiet_time_lets_a_slower_generator_finish,
])
