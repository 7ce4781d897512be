#!/usr/bin/env python3
"""Runs the built program, $PROGRAM, and checks which processes get each reload signal."""
import signal
import textwrap
from pathlib import Path

from helpers import count, eventually, run_cases, running


def a_reload_reaches_the_program_and_not_its_shell():
    Path("app").mkdir()
    Path("app/serve").write_text("""
        trap 'echo "reloaded on $PORT"' USR1
        echo serving
        while :; do sleep 100 & wait $!; done
    """)
    with running("[a]\nrun = cd app && PORT=80 sh serve\nreload = page\nsignal = USR1"):
        eventually(lambda: count("serving"))
        Path("page").touch()
        eventually(lambda: count("reloaded on 80"))
        assert count("a: start") == 1


def every_signal_that_the_config_accepts_arrives_as_itself():
    Path("serve").write_text(textwrap.dedent("""
        import signal
        signal.pthread_sigmask(signal.SIG_BLOCK, signal.valid_signals())
        print("serving")
        print(f"got {int(signal.sigwait(signal.valid_signals()))}.")
    """))
    numbers = {each.name: int(each) for each in signal.Signals}
    numbers |= {f"RT{index}": signal.SIGRTMIN + index for index in range(31)}
    accepted = set()
    for name, number in numbers.items():
        config = f"settle = 10ms\n[a]\nrun = python3 -u serve\nreload = page\nsignal = {name}"
        with running(f"{config}\ngrace = 0s") as runner:
            eventually(lambda: count("serving") or runner.poll() == 2)
            if count("serving"):
                accepted.add(name)
                Path("page").touch()
                eventually(lambda: count("got "))
                assert count(f"got {number}.") == 1, name
    assert accepted >= {"SIGHUP", "SIGUSR1", "SIGUSR2", "SIGWINCH", "SIGINT", "SIGQUIT"}


def a_reload_spares_the_programs_workers():
    Path("serve").write_text("""
        trap 'echo reloaded' HUP
        sh -c 'trap "echo worker signaled" HUP; echo working; sleep 100 & wait' &
        while :; do sleep 100 & wait $!; done
    """)
    with running("[a]\nrun = sh serve\nreload = page"):
        eventually(lambda: count("working"))
        for reloads in [1, 2]:
            Path("page").touch()
            eventually(lambda: count("reloaded") >= reloads)
        assert count("worker signaled") == 0


def a_reload_isnt_lost_on_a_program_that_has_crashed_and_left_a_worker():
    config = """
        [a]
        run = trap '' TERM; sleep 100 & echo crashing; exit 1
        reload = page
        grace = 1500ms
    """
    with running(config):
        eventually(lambda: count("crashing"))
        Path("page").touch()
        eventually(lambda: count("a: start (page)"))


run_cases([
    a_reload_reaches_the_program_and_not_its_shell,
    every_signal_that_the_config_accepts_arrives_as_itself,
    a_reload_spares_the_programs_workers,
    a_reload_isnt_lost_on_a_program_that_has_crashed_and_left_a_worker,
])
