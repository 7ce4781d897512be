"""What the scripts share."""
import contextlib
import functools
import multiprocessing
import os
import signal
import subprocess
import time
from pathlib import Path

TOP = Path.cwd()
LOADING_TIME = 5  # For this long, a file that's put back counts for a copy with no ready line.


def sh(line):
    subprocess.run(line, shell=True, check=True)


def eventually(condition):
    deadline = time.monotonic() + 30
    while not condition():
        assert time.monotonic() < deadline, "timed out"
        time.sleep(0.02)


def count(text):
    return (TOP / "log").read_text().count(text)


@contextlib.contextmanager
def running(config, stdout=None):
    (TOP / "config").write_text(config)
    with open(TOP / "log", "w") as log:
        runner = subprocess.Popen(
            [os.environ["PROGRAM"], "-c", TOP / "config"], stdout=stdout or log, stderr=log
        )
    try:
        yield runner
    except BaseException:
        print((TOP / "log").read_text()[-3000:])
        raise
    finally:
        runner.terminate()
        runner.wait(30)


@contextlib.contextmanager
def paused(runner):
    runner.send_signal(signal.SIGSTOP)
    os.waitpid(runner.pid, os.WUNTRACED)
    try:
        yield
    finally:
        runner.send_signal(signal.SIGCONT)


def run_cases(cases):
    for case in cases:
        print(case.__name__, flush=True)
        (TOP / case.__name__).mkdir()
        os.chdir(TOP / case.__name__)
        case()


def case(check, *arguments):
    call = functools.partial(check, *arguments)
    call.__name__ = "-".join(getattr(part, "__name__", str(part)) for part in [check, *arguments])
    return call


def run_apart(case):
    global TOP
    TOP = TOP / case.__name__
    (TOP / "project").mkdir(parents=True)
    os.chdir(TOP / "project")
    case()


def run_cases_at_once(cases):
    """For cases that mostly sleep. Each has a log of its own, in the folder above its project."""
    fork = multiprocessing.get_context("fork")
    processes = [fork.Process(target=run_apart, args=[case], name=case.__name__) for case in cases]
    for process in processes:
        process.start()
    for process in processes:
        process.join()
    failed = [process.name for process in processes if process.exitcode != 0]
    assert not failed, failed
