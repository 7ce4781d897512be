#!/usr/bin/env python3
"""Runs the built program, $PROGRAM, with programs whose workers outlive them."""
import itertools
import os
import signal
import time
from pathlib import Path

from helpers import case, count, eventually, lines, run_cases_at_once, running, sh


def main_process():
    eventually(lambda: Path("../pid").exists() and Path("../pid").read_text())
    return int(Path("../pid").read_text())


def a_crashed_program_is_waited_for_and_started_by_a_touch():
    config = """
        [db]
        run = (trap '' TERM; echo $$ > ../pid; sleep 100) & exec sleep 100
        restart = db.conf
        [api]
        run = sleep 100
        needs = db
        restart = .env
    """
    sh("echo A=1 | tee .env > db.conf")
    with running(config):
        os.kill(main_process(), signal.SIGKILL)
        sh("sleep 1; echo A=2 > .env; sleep 1; touch db.conf")
        eventually(lambda: count("api: start (.env)"))
        assert lines()[3:] == [
            "plan: restart api",
            "api: waiting for db (.env)",
            "plan: start db",
            "db: ended (killed by SIGKILL)",
            "db: start (db.conf)",
            "api: stop (.env)",
            "api: start (.env)",
        ]


def a_need_is_only_stopped_once_the_worker_of_a_crashed_program_has_been_killed():
    config = """
        [db]
        run = echo $$ > ../pid; exec sleep 100
        [api]
        run = (trap '' TERM; sleep 100) & sleep 1; exit 3
        needs = db
        grace = 3s
    """
    began = time.monotonic()
    with running(config) as runner:
        db = Path(f"/proc/{main_process()}")
        time.sleep(2)
        runner.send_signal(signal.SIGINT)
        eventually(lambda: not db.exists())
        assert time.monotonic() - began >= 4
        assert runner.wait(30) == -signal.SIGINT
        assert lines()[3:] == ["stopping everything"]
        sh("flock -n . true")


# Its name could pass for the state of a process that has ended. Its worker holds a lock, and stays
# until ../leave is there.
SERVER = """
import ctypes, os, signal, threading, time
libc = ctypes.CDLL(None)
libc.prctl(15, b"a) Z (b")
os.system(
    "exec 9> ../lock; flock -n 9 || echo two copies; trap '' TERM;"
    "until test -e ../leave; do sleep 0.05; done &"
)
signal.signal(signal.SIGUSR1, lambda *_: os._exit(0))
signal.signal(signal.SIGUSR2, lambda *_: libc.pthread_exit(None))
threading.Thread(target=time.sleep, args=[100]).start()
open("../pid", "w").write(str(os.getpid()))
time.sleep(100)
"""

# `api` needs `db` through `cache`, and is only ever let go by a build or a try that the test ends.
STACK = """
    [db]
    run = python3 ../serve
    ready = test -s ../pid
    reload = db.conf
    grace = 1m
    [cache]
    run = sleep 100
    needs = db
    ready = test ! -e ../cold
    restart = cache.conf
    [api]
    build = while test -e ../hold; do sleep 0.05; done
    run = sleep 100
    needs = cache
    restart = .env
    rebuild = api.c
"""

# What's sent to the main process, and whether that's the end of it.
FATES = {"SIGKILL": True, "SIGUSR1": True, "SIGSTOP": False, "SIGUSR2": False}


def after_a_save(befall):
    befall()
    sh("echo new > .env")


def after_a_build(befall):
    sh("touch ../hold; echo new > api.c")
    eventually(lambda: count("api: build (api.c)"))
    befall()
    sh("rm ../hold")


def after_a_try(befall):
    sh("touch ../cold; echo new | tee cache.conf > .env")
    eventually(lambda: count("cache: start (cache.conf)"))
    befall()
    sh("rm ../cold")


def a_restart_goes_ahead_just_if_the_main_process_of_its_need_lives(fate, occasion):
    def befall():
        os.kill(main_process(), signal.Signals[fate])
        time.sleep(0.5)

    Path("../serve").write_text(SERVER)
    sh("echo old | tee db.conf cache.conf .env > api.c")
    with running(STACK):
        try:
            eventually(lambda: count("api: start"))
            occasion(befall)
            time.sleep(1)
            sh("touch db.conf")
            if FATES[fate]:
                eventually(lambda: count("plan: start db"))
                time.sleep(0.5)
                assert (count("api: stop"), count("db: start"), count("db: reload")) == (0, 1, 0)
                sh("touch ../leave")
            else:
                eventually(lambda: count("unchanged (db.conf)"))
            eventually(lambda: count("api: start") == 2)
            assert (count("db: start"), count("two copies")) == (1 + FATES[fate], 0)
        finally:
            sh("touch ../leave; kill -KILL $(cat ../pid) || true")


run_cases_at_once([
    a_crashed_program_is_waited_for_and_started_by_a_touch,
    a_need_is_only_stopped_once_the_worker_of_a_crashed_program_has_been_killed,
    *(
        case(a_restart_goes_ahead_just_if_the_main_process_of_its_need_lives, fate, occasion)
        for fate, occasion in itertools.product(FATES, [after_a_save, after_a_build, after_a_try])
    ),
])
