"""What the scripts share.

Each case has a folder of its own, with the runner's config and log. It starts in an empty project
just below that, so its shell lines can keep what mustn't be watched in `..`.
"""
import contextlib
import functools
import multiprocessing
import os
import signal
import subprocess
import tempfile
import time
from pathlib import Path

LOADING_TIME = 5  # For this long, a file that's put back counts for a copy with no ready line.

_SCRIPT_FOLDER = Path.cwd()
_case_name = None


def case_folder():
    """Returns the folder of the case that's running, wherever that has moved to since."""
    return _SCRIPT_FOLDER / _case_name


def enter_new_project():
    os.chdir(tempfile.mkdtemp(prefix="project-", dir=case_folder()))


def sh(line):
    subprocess.run(line, shell=True, check=True)


def make_branch(change):
    """Commits the files to `main`, and what a shell line makes of them to `other`."""
    commit = "git add .; git -c user.name=a -c user.email=a@example.com commit -qm files"
    sh(f"git init -qb main; {commit}; git checkout -qb other")
    sh(f"{change}; {commit}; git checkout -q main")


def eventually(condition, interval=0.02):
    deadline = time.monotonic() + 30
    while not condition():
        assert time.monotonic() < deadline, "timed out"
        time.sleep(interval)


def log_text():
    return (case_folder() / "log").read_text()


def count(text):
    return log_text().count(text)


def lines(label="nudge"):
    """Returns what has been printed behind a label, which is the runner's own unless it's given."""
    parts = [line.partition(" | ") for line in log_text().splitlines()]
    return [text for start, _, text in parts if start.strip() == label]


def restart_for(file):
    return ["plan: restart a", f"a: stop ({file})", f"a: start ({file})"]


@contextlib.contextmanager
def running(config, stdout=None, options=()):
    (case_folder() / "config").write_text(config)
    command = [os.environ["PROGRAM"], *options, "-c", case_folder() / "config"]
    with open(case_folder() / "log", "w") as log:
        runner = subprocess.Popen(command, stdout=stdout or log, stderr=log)
    try:
        yield runner
    except BaseException:
        print(log_text()[-3000:])
        raise
    finally:
        runner.terminate()
        runner.wait(30)


@contextlib.contextmanager
def paused(runner):
    runner.send_signal(signal.SIGSTOP)
    os.waitpid(runner.pid, os.WUNTRACED)
    try:
        yield
    finally:
        runner.send_signal(signal.SIGCONT)


def case(check, *arguments):
    call = functools.partial(check, *arguments)
    call.__name__ = "-".join(getattr(part, "__name__", str(part)) for part in [check, *arguments])
    return call


def _run_case(case):
    global _case_name
    _case_name = case.__name__
    case_folder().mkdir()
    enter_new_project()
    case()


def run_cases(cases):
    for case in cases:
        print(case.__name__, flush=True)
        _run_case(case)


def run_cases_at_once(cases):
    """For cases that mostly sleep."""
    fork = multiprocessing.get_context("fork")
    processes = [fork.Process(target=_run_case, args=[case], name=case.__name__) for case in cases]
    for process in processes:
        process.start()
    for process in processes:
        process.join()
    failed = [process.name for process in processes if process.exitcode != 0]
    assert not failed, failed
