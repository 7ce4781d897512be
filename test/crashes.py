#!/usr/bin/env python3
"""Runs the built program, $PROGRAM, with programs whose workers outlive them."""
import os
import signal
import time
from pathlib import Path

from helpers import count, eventually, run_cases_at_once, running, sh


def lines():
    log = Path("../log").read_text().splitlines()
    return [line.partition("| ")[2] for line in log if line.startswith("nudge")]


def main_process():
    eventually(lambda: Path("../pid").exists() and Path("../pid").read_text())
    return int(Path("../pid").read_text())


def a_crashed_program_is_waited_for_and_started_by_a_touch():
    config = """
        [db]
        run = (trap '' TERM; echo $$ > ../pid; sleep 100) & exec sleep 100
        restart = db.conf
        [api]
        run = sleep 100
        needs = db
        restart = .env
    """
    sh("echo A=1 | tee .env > db.conf")
    with running(config):
        os.kill(main_process(), signal.SIGKILL)
        sh("sleep 1; echo A=2 > .env; sleep 1; touch db.conf")
        eventually(lambda: count("api: start (.env)"))
        assert lines()[3:] == [
            "plan: restart api",
            "api: waiting for db (.env)",
            "plan: start db",
            "db: ended (killed by SIGKILL)",
            "db: start (db.conf)",
            "api: stop (.env)",
            "api: start (.env)",
        ]


run_cases_at_once([
    a_crashed_program_is_waited_for_and_started_by_a_touch,
])
