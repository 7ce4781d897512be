#!/usr/bin/env python3
"""Gives run lines to the built program, $PROGRAM, and checks what they start and reload."""
import contextlib
import json
import os
import random
import shutil
import signal
import subprocess
import sys
import tempfile
import time
from concurrent.futures import ThreadPoolExecutor
from pathlib import Path

from helpers import eventually, run_cases

ENVIRONMENT = {"PATH": "/usr/bin:/bin", "HOME": "/"}

# It reports to a file, since a line may redirect its output. Under the name `step`, it then exits.
SERVE = """#!{python} -IS
import json, os, signal, sys

def report(event):
    with open({events!r}, "a") as events:
        events.write(json.dumps(event) + "\\n")

signal.pthread_sigmask(signal.SIG_BLOCK, [signal.SIG{signal}])
streams = [os.path.realpath(f"/proc/self/fd/{{fd}}") for fd in [0, 1, 2, 7]]
files = [path if path.startswith(os.getcwd()) else None for path in streams]
report(dict(command=sys.argv, folder=os.getcwd(), environment=dict(os.environ), files=files))
while sys.argv[0] != "./step" and signal.sigtimedwait([signal.SIG{signal}], 60):
    report("reloaded")
"""

INTERVAL = 0.005  # Hundreds of lines each wait a few times, so they don't sleep for long.


class Project:
    def __init__(self, line, signal="HUP"):
        self.line, self.signal = line, signal
        self.top = Path(tempfile.mkdtemp(dir=".")).resolve()
        self.folder = self.top / "project"

    def reset(self):
        shutil.rmtree(self.folder, ignore_errors=True)
        (self.top / "events").write_text("")
        serve = SERVE.format(
            python=sys.executable, events=str(self.top / "events"), signal=self.signal
        )
        for folder in [self.folder, self.folder / "my app"]:
            folder.mkdir()
            for name in ["serve", "step"]:
                (folder / name).symlink_to(self.top / "serve")
            (folder / "functions").write_text('start() { ./step && exec ./serve "$@"; }')
        # If this process wrote it, another thread's child could inherit the descriptor for a moment,
        # and running it would then fail with "Text file busy".
        subprocess.run(["sh", "-c", "cat > serve"], cwd=self.top, input=serve.encode(), check=True)
        (self.top / "serve").chmod(0o755)

    def events(self):
        return [json.loads(line) for line in (self.top / "events").read_text().split("\n")[:-1]]

    def log(self):
        return (self.top / "log").read_text()

    @contextlib.contextmanager
    def running(self, command):
        self.reset()
        with open(self.top / "log", "w") as log:
            process = subprocess.Popen(
                command, cwd=self.folder, env=ENVIRONMENT, start_new_session=True,
                stdin=subprocess.DEVNULL, stdout=log, stderr=log,
            )
        try:
            yield process
        except AssertionError as error:
            raise AssertionError(f"{self.line[:300]}\n{self.log()[-1000:]}{error}") from None
        finally:
            with contextlib.suppress(ProcessLookupError):
                os.killpg(process.pid, signal.SIGTERM)
            process.wait(30)

    def running_nudge(self):
        (self.top / "config").write_text(
            f"settle = 10ms\n[a]\nrun = {self.line}\nreload = page\nsignal = {self.signal}\n"
        )
        return self.running([os.environ["PROGRAM"], "-c", self.top / "config"])

    def is_serving(self):
        return any(event["command"][0] != "./step" for event in self.events())

    def starts_in_sh(self):
        with self.running(["/bin/sh", "-c", self.line]) as shell:
            eventually(lambda: self.is_serving() or shell.poll() is not None, INTERVAL)
            return self.events()

    def start_and_reload(self):
        """Expects `serve` to start once and reload once. Returns each command that was started."""
        with self.running_nudge():
            eventually(lambda: self.is_serving() or "a: ended" in self.log(), INTERVAL)
            starts = self.events()
            (self.folder / "page").touch()
            eventually(lambda: "reloaded" in self.events() or "a: ended" in self.log(), INTERVAL)
            assert self.events() == starts + ["reloaded"] and self.log().count("a: start") == 1
            return starts


def everyday_lines_are_reloaded():
    def check(line, arguments=[], folder="project", signal="HUP", A=None, B=None):
        [start] = Project(line, signal).start_and_reload()
        settings = start["environment"]
        assert start["command"][1:] == arguments and Path(start["folder"]).name == folder, start
        assert (settings.get("A"), settings.get("B")) == (A, B), start

    check('A="postgres://localhost/dev" ./serve', A="postgres://localhost/dev")
    check(r"A=${A:-8000} B=z\ w ./serve", A="8000", B="z w")
    check("""cd "my app" && export A='x y' && ./serve""", folder="my app", A="x y")
    check(
        """./serve --db 'host/db?a=1&b=2' "x && y" "(z;)" """,
        ["--db", "host/db?a=1&b=2", "x && y", "(z;)"],
    )
    check("./serve a#b # the API && more", ["a#b"])
    check('A="x y" exec ./serve', A="x y")
    check('A="x y" ./serve', signal="USR1", A="x y")


def the_readmes_forms_for_other_lines_are_reloaded():
    Project('cd "my app"; PORT=$(echo 80) exec ./serve').start_and_reload()
    Project("sleep 100 & exec ./serve").start_and_reload()
    Project("rm -f pipe; mkfifo pipe; tee log < pipe & exec ./serve > pipe").start_and_reload()
    Project("eval 'A=1 exec ./serve'").start_and_reload()


def a_program_with_no_handler_is_restarted_once():
    project = Project('A="x y" sleep 100')
    with project.running_nudge():
        eventually(lambda: "a: start" in project.log(), INTERVAL)
        time.sleep(0.3)
        (project.folder / "page").touch()
        eventually(lambda: "a: start (page)" in project.log(), INTERVAL)
        time.sleep(0.3)
        assert "a: ended (killed by SIGHUP)" in project.log()
        assert project.log().count("a: start") == 2


# Text that would mean something to the shell if it weren't quoted.
TEXT = [*"a1=é \t;|&()<>#!{}$`'\"\\", "&&", " && ", "||", " #", "$(a)", "${A", "A=", "exec "]


class Lines(random.Random):
    """Draws lines from the grammar of all that README.md says a reload gets through."""

    def some(self, draw, least=0, most=3):
        return [draw() for _ in range(self.randint(least, most))]

    def text(self, without="", escaping=""):
        text = "".join(self.some(lambda: self.choice(TEXT)))
        return "".join("\\" + c if c in escaping else c for c in text if c not in without)

    def single_quoted(self):
        return "'" + self.text(without="'") + "'"

    def double_quoted(self):
        parts = [lambda: self.text(escaping='"$`\\')] * 2 + [lambda: self.expansion(True)]
        return '"' + "".join(self.some(lambda: self.choice(parts)(), most=2)) + '"'

    def expansion(self, in_quotes=False):
        if self.random() < 0.3:
            return self.choice(["$A", "$#", "${A}", "${#A}", "${#}", "${HOME}"])

        operator = self.choice([":-", "-", ":=", ":+", "#", "%%"])
        in_quotes = in_quotes and operator not in ["#", "%%"]
        parts = [
            lambda: self.text(escaping='"$`\\}' + ("" if in_quotes else "'")),
            lambda: "'" if in_quotes else self.single_quoted(),
            self.double_quoted,
            lambda: self.expansion(in_quotes),
        ]
        inside = "".join(self.some(lambda: self.choice(parts)(), most=2))
        return "${" + self.choice(["A", "B", "HOME"]) + operator + inside + "}"

    def word(self):
        parts = [
            lambda: self.choice(["a", "a#b", "x=1", "2", "é", "{", "}", "!", "exec", "~"]),
            lambda: "\\" + self.choice(TEXT)[0],
            self.single_quoted,
            self.double_quoted,
            self.expansion,
        ]
        return "".join(self.some(lambda: self.choice(parts)(), least=1))

    def setting(self):
        return self.choice(["A=", "B=", "_c1="]) + self.choice(["", self.word(), self.word()])

    def redirection(self):
        opener = self.choice([">", ">>", ">|", "2>", "7>", "<>", "7<>"]) + self.choice(["", " "])
        name = self.choice(["out", "A=1", "o\\ \\&", "'o;|'", '"o && p"', "${OUT:-o#}"])
        others = ["2>&1", ">& 2", "<&0", "7<&-", "</dev/null", "<<END", "<<- END"]
        return self.choice([opener + name, self.choice(others)])

    def command(self, name):
        before = self.some(lambda: self.choice([self.setting, self.setting, self.redirection])())
        after = self.some(lambda: self.choice([self.word, self.word, self.redirection])())
        return self.choice([" ", " ", " \t"]).join(before + [name] + after)

    def line(self):
        earlier = [
            lambda: self.command("./step"),
            lambda: "export " + self.setting(),
            self.setting,
        ]
        commands = self.some(lambda: self.choice(earlier)(), most=2)
        commands += self.some(lambda: self.choice(['cd "my app"', "cd my\\ app"]), most=1)
        commands += self.some(lambda: self.choice(["set -a", "set -e", "IFS=:"]), most=1)
        name = self.choice([
            "./serve", "'./serve'", './s"er"\\ve', "${S:-./serve}", '"$PWD"/serve', "$S ./serve",
            "env C=1 ./serve", "exec ./serve", "command ./serve", "command -- ./serve",
            "PATH=.:$PATH serve", "PATH=: ${S:-serve}", "'exec' ./serve", "${S:-exec} ./serve",
            "start", "$S 'start'",
        ])
        if "start" in name:
            commands.append(". ./functions")
        commands.append(self.choice([""] * 9 + ["! "]) + self.command(name))
        ending = self.choice(["", "", " \\", " #" + self.text() + self.text()])
        return self.choice([" && ", "&&"]).join(commands) + ending


def check_all(check, cases):
    with ThreadPoolExecutor(4) as pool:
        runs = [pool.submit(check, *case) for case in cases]
    failures = [run.exception() for run in runs if run.exception()]
    assert not failures, f"{len(failures)} of {len(cases)} lines failed, first:\n{failures[0]}"


def check_reloaded_and_same_as_sh(line):
    project = Project(line)
    expected, starts = project.starts_in_sh(), project.start_and_reload()
    assert starts == expected, f"{line}\nstarted {starts}\nand not {expected}"


def a_last_command_that_the_shell_runs_itself_still_runs():
    check_reloaded_and_same_as_sh(". ./functions && start a")
    check_reloaded_and_same_as_sh("${RUN:-exec} ./serve")
    check_reloaded_and_same_as_sh("\\exec ./serve")


def a_line_near_the_longest_that_linux_allows_is_reloaded():
    check_reloaded_and_same_as_sh('A="x y" env ./serve' + ' "a;"' * 26_000)


def no_name_of_the_shells_own_is_taken_for_a_program():
    """Each name is also that of a program on the PATH, which /bin/sh may or may not prefer."""
    def check(line, name):
        project = Project(f"PATH=$PWD/../bin && {line}")
        (project.top / "bin").mkdir()
        (project.top / "bin" / name).symlink_to(project.top / "serve")
        expected = project.starts_in_sh()
        with project.running_nudge():
            eventually(lambda: project.is_serving() or "a: ended" in project.log(), INTERVAL)
            assert project.events() == expected

    names = """
        ! [ [[ : alias bg break case cd chdir command continue echo eval exec exit export false fc
        fg getopts hash if jobs kill local printf pwd read readonly return set shift source start
        test time times trap true type ulimit umask unalias unset wait { -p
    """
    forms = ["{} a", "'{}' a", "${{S:-'{}'}} a", "command {} a", ". ./functions && IFS=x && {} a"]
    check_all(check, [(form.format(name), name) for name in names.split() for form in forms])


def any_line_within_the_limit_starts_what_sh_would_and_is_reloaded():
    check_all(check_reloaded_and_same_as_sh, [[Lines(seed).line().strip()] for seed in range(300)])


run_cases([
    everyday_lines_are_reloaded,
    the_readmes_forms_for_other_lines_are_reloaded,
    a_program_with_no_handler_is_restarted_once,
    a_last_command_that_the_shell_runs_itself_still_runs,
    a_line_near_the_longest_that_linux_allows_is_reloaded,
    no_name_of_the_shells_own_is_taken_for_a_program,
    any_line_within_the_limit_starts_what_sh_would_and_is_reloaded,
])
