#!/usr/bin/env python3
"""Gives run lines to the built program, $PROGRAM, and checks what they start and reload."""
import contextlib
import json
import os
import shutil
import signal
import subprocess
import sys
import tempfile
import time
from pathlib import Path

ENVIRONMENT = {"PATH": "/usr/bin:/bin", "HOME": "/"}

# It reports to a file, since a line may redirect its output.
SERVE = """#!{python} -IS
import json, os, signal, sys

def report(event):
    with open({events!r}, "a") as events:
        events.write(json.dumps(event) + "\\n")

signal.pthread_sigmask(signal.SIG_BLOCK, [signal.SIG{signal}])
report(dict(command=sys.argv, folder=os.getcwd(), environment=dict(os.environ)))
while signal.sigtimedwait([signal.SIG{signal}], 60):
    report("reloaded")
"""


def eventually(condition):
    deadline = time.monotonic() + 30
    while not condition():
        assert time.monotonic() < deadline, "timed out"
        time.sleep(0.005)


class Project:
    def __init__(self, line, signal="HUP"):
        self.line, self.signal = line, signal
        self.top = Path(tempfile.mkdtemp(dir=".")).resolve()
        self.folder = self.top / "project"

    def reset(self):
        shutil.rmtree(self.folder, ignore_errors=True)
        (self.top / "events").write_text("")
        serve = SERVE.format(
            python=sys.executable, events=str(self.top / "events"), signal=self.signal
        )
        for folder in [self.folder, self.folder / "my app"]:
            folder.mkdir()
            (folder / "serve").symlink_to(self.top / "serve")
        (self.top / "serve").write_text(serve)
        (self.top / "serve").chmod(0o755)

    def events(self):
        return [json.loads(line) for line in (self.top / "events").read_text().split("\n")[:-1]]

    def log(self):
        return (self.top / "log").read_text()

    @contextlib.contextmanager
    def running(self, command):
        self.reset()
        with open(self.top / "log", "w") as log:
            process = subprocess.Popen(
                command, cwd=self.folder, env=ENVIRONMENT, start_new_session=True,
                stdin=subprocess.DEVNULL, stdout=log, stderr=log,
            )
        try:
            yield process
        except AssertionError as error:
            raise AssertionError(f"{self.line[:300]}\n{self.log()[-1000:]}{error}") from None
        finally:
            with contextlib.suppress(ProcessLookupError):
                os.killpg(process.pid, signal.SIGTERM)
            process.wait(30)

    def running_nudge(self):
        (self.top / "config").write_text(
            f"settle = 10ms\n[a]\nrun = {self.line}\nreload = page\nsignal = {self.signal}\n"
        )
        return self.running([os.environ["PROGRAM"], "-c", self.top / "config"])

    def start_and_reload(self):
        """Expects one start and then one reload, and returns what `serve` was started with."""
        with self.running_nudge():
            eventually(lambda: self.events() or "a: ended" in self.log())
            (self.folder / "page").touch()
            eventually(lambda: "reloaded" in self.events() or "a: ended" in self.log())
            assert self.events()[1:] == ["reloaded"] and self.log().count("a: start") == 1
            return self.events()[0]


def everyday_lines_are_reloaded():
    def check(line, arguments=[], folder="project", signal="HUP", A=None, B=None):
        start = Project(line, signal).start_and_reload()
        settings = start["environment"]
        assert start["command"][1:] == arguments and Path(start["folder"]).name == folder, start
        assert (settings.get("A"), settings.get("B")) == (A, B), start

    check('A="postgres://localhost/dev" ./serve', A="postgres://localhost/dev")
    check(r"A=${A:-8000} B=z\ w ./serve", A="8000", B="z w")
    check("""cd "my app" && export A='x y' && ./serve""", folder="my app", A="x y")
    check(
        """./serve --db 'host/db?a=1&b=2' "x && y" "(z;)" """,
        ["--db", "host/db?a=1&b=2", "x && y", "(z;)"],
    )
    check("./serve a#b # the API && more", ["a#b"])
    check('A="x y" exec ./serve', A="x y")
    check('A="x y" ./serve', signal="USR1", A="x y")


def a_program_with_no_handler_is_restarted_once():
    project = Project('A="x y" sleep 100')
    with project.running_nudge():
        eventually(lambda: "a: start" in project.log())
        time.sleep(0.3)
        (project.folder / "page").touch()
        eventually(lambda: "a: start (page)" in project.log())
        time.sleep(0.3)
        assert "a: ended (killed by SIGHUP)" in project.log()
        assert project.log().count("a: start") == 2


for case in [
    everyday_lines_are_reloaded,
    a_program_with_no_handler_is_restarted_once,
]:
    print(case.__name__, flush=True)
    case()
