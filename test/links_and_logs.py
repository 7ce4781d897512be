#!/usr/bin/env python3
"""Runs the built program, $PROGRAM, among files whose edits it leaves alone."""
import contextlib
import itertools
import os
import subprocess
import time
from pathlib import Path

from helpers import case_folder, count, enter_new_project, eventually, run_cases, running, sh


def links_that_would_hide_edits_are_named():
    sh("mkdir ../folder node_modules; touch ../file ../folder/a.c")
    sh("ln -s ../file .env; ln -s ../file other; ln -s ../folder src")
    sh("ln -s ../../folder node_modules/x")
    with running("ignore = node_modules/\n[a]\nrun = exec sleep 100\nrestart = .env src/*.c"):
        eventually(lambda: count("a: start"))
        assert count("| not following links (.env, src)\n") == count("not following") == 1


def the_runners_own_log_is_no_change():
    with open("nohup.out", "w") as log, running("[a]\nrun = sleep 100\nrestart = *", stdout=log):
        eventually(lambda: "a: start" in Path("nohup.out").read_text())
        time.sleep(1)
        assert "plan:" not in Path("nohup.out").read_text()


def wherever_the_log_is_one_save_is_one_plan():
    config = "settle = 50ms\n[a]\nbuild = echo building\nrun = trap '' HUP; echo serving; sleep 100"
    for action, path in itertools.product(["reload", "restart", "rebuild"], ["log", "a/b/log"]):
        enter_new_project()
        sh(f"mkdir -p a/b c; touch {path} c/log; ln -s {path} link")
        log = Path(path)
        with open("link", "a") as output, running(f"{config}\n{action} = *", stdout=output):
            eventually(lambda: "serving" in log.read_text())
            os.utime("c/log")
            eventually(lambda: "(c/log)" in log.read_text())
            time.sleep(0.5)
            assert log.read_text().count("plan:") == 1, (action, path)


@contextlib.contextmanager
def piped_into(command, config):
    """Runs `nudge | command`, whose own output goes where `count` looks."""
    with running(config, stdout=subprocess.PIPE) as runner:
        with open(case_folder() / "log", "a") as log:
            reader = subprocess.Popen(command, shell=True, stdin=runner.stdout, stdout=log)
        yield
    reader.wait(30)


def the_log_of_tee_is_no_change():
    for has_old_log in [False, True]:
        enter_new_project()
        if has_old_log:
            Path("log").write_text("old\n")
        with piped_into("tee log", "[a]\nrun = exec sleep 100\nrestart = *"):
            eventually(lambda: count("a: start"))
            time.sleep(1)
            assert count("plan:") == 0
            Path("a.c").touch()
            eventually(lambda: count("a: start (a.c)"))
            time.sleep(1)
            assert (count("plan:"), count("a: start")) == (1, 2)


# It prints without a pause, so a log that counted toward a burst would hold a save up for 5 s.
CHATTY = """
    settle = 100ms
    [a]
    run = echo >> ../starts; while :; do echo tick; sleep 0.01; done
    restart = *
"""
QUIET = CHATTY.replace("echo tick;", "")


def starts():
    return (case_folder() / "starts").read_text().count("\n")


def expect_restarts(line, expected):
    """Runs a shell line, which has to be followed by just that many restarts, without delay."""
    before, began = starts(), time.monotonic()
    sh(line)
    eventually(lambda: starts() >= before + expected)
    assert time.monotonic() - began < 4, line
    time.sleep(0.4)
    assert starts() == before + expected, line


@contextlib.contextmanager
def logging_by(command, config=CHATTY):
    """Starts in a new folder, which has an old log, and waits until the runner is at rest."""
    enter_new_project()
    sh("mkdir -p a/b; echo old | tee old a/b/old kept > read; : > ../starts")
    with piped_into(command, config):
        eventually(lambda: starts() and Path("../reading").exists())
        expect_restarts("rm ../reading", 0)
        assert starts() == 1, command
        yield


def however_and_whenever_the_reader_opens_its_log_one_save_is_one_restart():
    readers = [
        "exec tee new",
        "tee -a old a/b/old a/new",  # as a child of the shell
        "cat > a/b/new",
        "cat 1<> old",
        "exec 3> new; cat",  # It never writes its log.
    ]
    for reader, delay, config in itertools.product(readers, [0, 0.3], [CHATTY, QUIET]):
        with logging_by(f"sleep {delay}; touch ../reading; {reader}", config):
            expect_restarts("echo saved > a/old", 1)


def no_save_is_lost_for_the_readers_log():
    with logging_by("touch ../reading; exec tee old new 3< read"):
        expect_restarts("echo saved > read", 1)  # The reader only reads it.
        expect_restarts("echo saved > ../file; mv ../file old", 1)
        expect_restarts("echo again >> old", 1)
        expect_restarts("mv new a/moved", 0)  # It's still the log.
        expect_restarts("echo saved > new", 1)
        expect_restarts("mv a/b ../b; mv a c", 1)  # for a/b/old
        expect_restarts("rm c/moved", 0)
        expect_restarts("echo saved > c/moved", 1)

        with open("kept", "a") as kept:  # by a process that isn't the reader
            expect_restarts(f"echo saved > /proc/{os.getpid()}/fd/{kept.fileno()}", 1)


def a_file_that_the_reader_closes_is_watched_again():
    # The reader saves a file as an editor might, and keeps its size and time.
    editor = """
        exec 3<> kept; touch ../reading; until test -e ../save; do sleep 0.01; done
        touch -r kept ../time; echo new >&3; touch -r ../time kept; sleep 0.5; exec 3>&-; cat
    """
    with logging_by(editor, QUIET):
        expect_restarts("touch ../save", 1)
        expect_restarts("echo saved > kept", 1)
        assert count("a: start (kept)") == 2


def the_runners_own_log_is_followed_and_not_its_name():
    sh(": > ../starts")
    with open("log", "w") as log, running(CHATTY, stdout=log):
        eventually(starts)
        expect_restarts("mv log moved", 0)
        expect_restarts("echo saved > log", 1)


run_cases([
    links_that_would_hide_edits_are_named,
    the_runners_own_log_is_no_change,
    wherever_the_log_is_one_save_is_one_plan,
    the_log_of_tee_is_no_change,
    however_and_whenever_the_reader_opens_its_log_one_save_is_one_restart,
    no_save_is_lost_for_the_readers_log,
    a_file_that_the_reader_closes_is_watched_again,
    the_runners_own_log_is_followed_and_not_its_name,
])
