#!/usr/bin/env python3
"""Runs the built program, $PROGRAM, with real programs that need each other, and real tries."""
import shutil
import signal
import textwrap
from pathlib import Path

from helpers import case_folder, count, enter_new_project, eventually, lines, run_cases, running, sh

# It uses the socket of the one that it needs as it starts, and again as it stops.
SERVER = textwrap.dedent("""
    import os, signal, socket, sys, time
    top, name, *needs = sys.argv[1:]
    os.chdir(top)

    def use_needs():
        for need in needs:
            socket.socket(socket.AF_UNIX).connect(f"{need}.socket")

    signal.pthread_sigmask(signal.SIG_BLOCK, [signal.SIGTERM])
    use_needs()
    time.sleep(0.3)
    listener = socket.socket(socket.AF_UNIX)
    listener.bind(f"{name}.new")
    listener.listen()
    os.rename(f"{name}.new", f"{name}.socket")
    signal.sigwait([signal.SIGTERM])
    os.remove(f"{name}.socket")
    time.sleep(0.3)
    use_needs()
    print("saved everything")
""")


def a_stack_always_finds_what_it_needs():
    (case_folder() / "serve").write_text(SERVER)
    config = ""
    for name, need in [("web", "api"), ("api", "db"), ("db", "")]:
        config += f"""
            [{name}]
            run = python3 ../serve {case_folder()} {name} {need}
            ready = test -S ../{name}.socket
            restart = .env
            {need and f"needs = {need}"}
        """
    for cause in ["signal", "failure"]:
        enter_new_project()
        with running(config) as runner:
            eventually(lambda: count("web: ready"))
            Path(".env").touch()
            eventually(lambda: count("web: ready") == 2)
            runner.send_signal(signal.SIGINT) if cause == "signal" else shutil.rmtree(Path.cwd())
            assert runner.wait(30) == (-signal.SIGINT if cause == "signal" else 1)
            assert (count(": start ("), count("saved everything"), count("Error")) == (6, 6, 0)


def however_a_try_ends_it_leaves_nothing_running():
    # Its child ignores SIGTERM, leaves its session, and holds a lock.
    start = "exec 9> ../try.lock; flock -n 9 || touch ../two; trap '' TERM; setsid sleep 100 &"
    tries = case_folder() / "tries"
    for ending in ["exit 1", "wait", "yes"]:
        tries.write_text("")
        line = f"{start} echo >> ../tries; {ending}"
        with running(f"[a]\nrun = sleep 100\nready = {line}\nready_timeout = 300ms\ngrace = 1m"):
            eventually(lambda: len(tries.read_text()) >= 3)
        sh("flock -n ../try.lock true && test ! -e ../two")
        assert count("\n") == 3

    with running(f"[a]\nrun = sleep 100\nready = {start} true\ngrace = 1m"):
        eventually(lambda: count("a: ready"))
        sh("flock -n ../try.lock true")


def a_second_ctrl_c_leaves_no_try_or_needed_program_running():
    config = """
        [a]
        run = trap '' TERM; echo serving; sleep 100
        needs = b
        ready = trap '' TERM; touch trying; sleep 100
        ready_timeout = 100s
        grace = 2s
        [b]
        run = sleep 100
    """
    for farewell in [signal.SIGINT, signal.SIGKILL]:
        enter_new_project()
        with running(config) as runner:
            eventually(lambda: count("serving") and Path("trying").exists())
            eventually(lambda: runner.send_signal(farewell) or runner.poll() == -farewell)
            assert count("killed") == 0
            sh("flock -w 30 . true")


def many_programs_that_are_never_ready_delay_no_change():
    config = "".join(f"[p{index}]\nrun = sleep 100\nready = false\n" for index in range(80))
    with running(f"{config}[a]\nrun = sleep 100\nrestart = settings"):
        eventually(lambda: count("a: start"))
        Path("settings").touch()
        eventually(lambda: count("a: start (settings)"))


def a_long_chain_is_started_in_order():
    config = "".join(
        f"[p{index}]\nrun = sleep 100\nready = true\nneeds = p{index + 1}\n" for index in range(100)
    )
    with running(f"{config}[p100]\nrun = sleep 100"):
        eventually(lambda: count("p0: ready"))
    starts = [line.split()[0] for line in lines() if ": start" in line]
    assert starts == [f"p{index}:" for index in range(100, -1, -1)]
    sh("flock -n . true")


run_cases([
    a_stack_always_finds_what_it_needs,
    however_a_try_ends_it_leaves_nothing_running,
    a_second_ctrl_c_leaves_no_try_or_needed_program_running,
    many_programs_that_are_never_ready_delay_no_change,
    a_long_chain_is_started_in_order,
])
