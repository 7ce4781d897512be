#!/usr/bin/env python3
"""Runs the built program, $PROGRAM, while output floods, stalls, closes or is held open."""
import contextlib
import itertools
import shutil
import signal
import subprocess
import time
from pathlib import Path

from helpers import case_folder, count, enter_new_project, eventually, run_cases, running, sh


@contextlib.contextmanager
def holding_output():
    """Keeps open the output of the process that wrote ../pid, as a server that it calls may."""
    pid = case_folder() / "pid"
    eventually(lambda: pid.exists() and pid.read_text().endswith("\n"))
    with open(f"/proc/{int(pid.read_text())}/fd/1", "w"):
        pid.unlink()
        yield


# It ends once its output is held.
LENDS_OUTPUT = "echo $$ > ../pid; while test -e ../pid; do sleep 0.01; done"


def a_build_ends_though_another_server_holds_its_output():
    with running(f"[a]\nbuild = {LENDS_OUTPUT}\nrun = exec sleep 100"), holding_output():
        eventually(lambda: count("a: start"))


def however_a_process_ends_its_end_and_last_words_are_shown():
    endings = {
        ("build", "true"): "a: built",
        ("build", "exit 3"): "a: build failed (exit code 3)",
        ("run", "true"): "a: ended (exit code 0)",
        ("run", "kill -KILL $$"): "a: ended (killed by SIGKILL)",
    }
    for (role, ending), leftover in itertools.product(endings, ["", "setsid sleep 100 &"]):
        line = f"{LENDS_OUTPUT}; {leftover} seq 30000; printf last; {ending}"
        config = f"[a]\n{role} = {line}\n" + ("run = exec sleep 100" if role == "build" else "")
        with running(config), holding_output():
            eventually(lambda: count(endings[role, ending]))
            assert count("| 30000\n") == count("| last\n") == 1


def a_stalled_terminal_loses_no_last_words():
    config = f"[a]\nrun = seq 10000; sleep 0.3; {LENDS_OUTPUT}; seq 10001 20000"
    with running(config, stdout=subprocess.PIPE) as runner, holding_output():
        time.sleep(1.5)
        output = itertools.takewhile(lambda line: b"a: ended" not in line, runner.stdout)
        numbers = [int(line.split()[-1]) for line in output if line.startswith(b"a ")]
        assert numbers == list(range(1, 20001))


def ctrl_c_under_a_pager_leaves_nothing_running():
    config = "[a]\nrun = trap '' TERM; echo serving; yes; exec sleep 100\ngrace = 1s"
    with running(config, stdout=subprocess.PIPE) as runner:
        next(line for line in runner.stdout if b"serving" in line)
        time.sleep(0.3)
        runner.send_signal(signal.SIGINT)
        assert runner.wait(30) == -signal.SIGINT
        sh("flock -n . true")


def whatever_the_reader_does_a_program_is_killed_before_the_runner_ends():
    # It floods the output once it has been told to stop.
    config = """
        [a]
        run = trap 'trap "" TERM; yes' TERM; echo $$; while :; do sleep 1 & wait; done
        grace = 1s
    """
    for cause, reader in itertools.product(["signal", "failure"], ["stalls", "lags", "quits"]):
        enter_new_project()
        Path("file").touch()
        with running(config, stdout=subprocess.PIPE) as runner:
            pid = int(next(line for line in runner.stdout if line.startswith(b"a ")).split()[-1])
            runner.terminate() if cause == "signal" else shutil.rmtree(Path.cwd())
            next(line for line in runner.stdout if b"stopping everything" in line)
            if reader == "quits":
                runner.stdout.close()
            eventually(lambda: runner.poll() is not None or not Path(f"/proc/{pid}").exists())
            assert not Path(f"/proc/{pid}").exists(), (cause, reader)
            if reader == "lags":
                *output, last = runner.stdout.read().splitlines()
                assert set(output) == {b"a     | y"} and b"a: killed" in last
            assert runner.wait(30) == (-signal.SIGTERM if cause == "signal" else 1)


def a_flood_of_output_delays_no_change():
    config = """
        [flood]
        run = yes
        [a]
        run = echo >> ../starts; exec sleep 100
        restart = settings
    """
    starts = case_folder() / "starts"
    with running(config, stdout=subprocess.DEVNULL):
        eventually(starts.exists)
        Path("settings").touch()
        eventually(lambda: starts.read_text() == "\n\n")


def a_stalled_terminal_doesnt_split_a_burst():
    config = """
        settle = 2s
        [flood]
        run = yes
        [a]
        run = exec sleep 100
        restart = first second
    """
    with running(config, stdout=subprocess.PIPE) as runner:
        next(line for line in runner.stdout if b"a: start" in line)
        Path("first").touch()
        runner.stdout.read(4 << 20)  # The runner sees that change, and then can't print.
        time.sleep(0.3)
        Path("second").touch()
        time.sleep(2.2)
        stop = next(line for line in runner.stdout if b"a: stop" in line)
        runner.stdout.close()
        assert b"(first, second)" in stop, stop


def a_closed_output_stops_the_programs_gently():
    config = """
        [a]
        run = trap 'touch ../stopped; exit' TERM; while :; do echo tick; sleep 0.05; done
    """
    with running(config, stdout=subprocess.PIPE) as runner:
        next(line for line in runner.stdout if b"tick" in line)
        runner.stdout.close()
        assert runner.wait(30) == 1
        assert (case_folder() / "stopped").exists()


run_cases([
    a_build_ends_though_another_server_holds_its_output,
    however_a_process_ends_its_end_and_last_words_are_shown,
    a_stalled_terminal_loses_no_last_words,
    ctrl_c_under_a_pager_leaves_nothing_running,
    whatever_the_reader_does_a_program_is_killed_before_the_runner_ends,
    a_flood_of_output_delays_no_change,
    a_stalled_terminal_doesnt_split_a_burst,
    a_closed_output_stops_the_programs_gently,
])
