"""What the scripts share."""
import contextlib
import os
import subprocess
import time
from pathlib import Path

TOP = Path.cwd()


def sh(line):
    subprocess.run(line, shell=True, check=True)


def eventually(condition):
    deadline = time.monotonic() + 30
    while not condition():
        assert time.monotonic() < deadline, "timed out"
        time.sleep(0.02)


def count(text):
    return (TOP / "log").read_text().count(text)


@contextlib.contextmanager
def running(config, stdout=None):
    (TOP / "config").write_text(config)
    with open(TOP / "log", "w") as log:
        runner = subprocess.Popen(
            [os.environ["PROGRAM"], "-c", TOP / "config"], stdout=stdout or log, stderr=log
        )
    try:
        yield runner
    except BaseException:
        print((TOP / "log").read_text()[-3000:])
        raise
    finally:
        runner.terminate()
        runner.wait(30)


def run_cases(cases):
    for case in cases:
        print(case.__name__, flush=True)
        (TOP / case.__name__).mkdir()
        os.chdir(TOP / case.__name__)
        case()
