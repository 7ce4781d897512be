#!/usr/bin/env python3
"""Checks which files the built program, $PROGRAM, takes to have changed, on the real kernel."""
import contextlib
import itertools
import os
import random
import shutil
import signal
import subprocess
import time
from pathlib import Path

from helpers import LOADING_TIME, case_folder, paused, run_cases, running

choices = random.Random(1)
marks = (f"mark-{number}" for number in itertools.count())


@contextlib.contextmanager
def running_for(rules, ignore=".git"):
    """Runs one program for each line of patterns, which it's reloaded for."""
    config = f"ignore = {ignore}\nsettle = 20ms\nstorm_settle = 20ms\n"
    for index, rule in enumerate(rules):
        config += f"[{index}]\nrun = trap '' HUP; echo ready; exec sleep 600\n"
        config += f"reload = {rule} /mark-*\n"
    with running(config, stdout=subprocess.PIPE, options=["--all-files"]) as runner:
        for _ in rules:
            next(line for line in runner.stdout if line.endswith(b"| ready\n"))
        yield runner


def changes(runner, programs):
    """Returns each program's changes since the last call, and the files that were unchanged.

    They have all come once a mark has.
    """
    mark = next(marks)
    os.symlink("nowhere", mark)
    found, unchanged = [set() for _ in range(programs)], set()
    while not all(mark in files for files in found):
        line = next(runner.stdout).decode().partition(" | ")[2]
        if line.startswith("unchanged ("):
            unchanged.update(line.removeprefix("unchanged (").removesuffix(")\n").split(", "))
        index, is_reload, files = line.partition(": reload (")
        if is_reload and index.isdigit():
            found[int(index)].update(files.removesuffix(")\n").split(", "))
    return [{file for file in files if not file.startswith("mark-")} for files in found], unchanged


def files_with_a_rule():
    found = set()
    for folder, folders, files in os.walk("."):
        links = [name for name in folders if os.path.islink(f"{folder}/{name}")]
        found.update(f"{folder}/{name}"[2:] for name in files + links)
        folders[:] = [name for name in folders if name != "vendor"]
    return {path for path in found if any(name.endswith(".c") for name in path.split("/"))}


def snapshot():
    """Returns the bytes and mode of each file with a rule. For a link it's equal to nothing else."""
    return {
        path: object() if os.path.islink(path) else (Path(path).read_bytes(), os.stat(path).st_mode)
        for path in files_with_a_rule()
    }


def draw_place():
    """Returns a path that leads through no link."""
    while True:
        path = Path(*choices.choices(["a", "a.c", "b.c", "vendor"], k=choices.randint(1, 3)))
        if not any(folder.is_symlink() for folder in path.parents):
            return path


def edit():
    """Makes a drawn edit, and returns the places at and below which it has changed every file."""
    place, other = draw_place(), draw_place()
    kind = choices.choice(["write", "write", "move", "move", "remove", "change mode", "link"])
    if kind == "move" and place != other:
        other.parent.mkdir(parents=True, exist_ok=True)
        place.rename(other)
        return [place, other]
    if kind == "remove":
        shutil.rmtree(place) if place.is_dir() and not place.is_symlink() else place.unlink()
    elif kind == "link":
        place.symlink_to(choices.choice([case_folder(), os.path.relpath(other, place.parent)]))
    elif kind == "write" and not place.is_symlink():
        place.parent.mkdir(parents=True, exist_ok=True)
        place.write_text(choices.choice(["one", "two"]))
    elif kind == "change mode" and place.is_file() and not place.is_symlink():
        place.chmod(place.stat().st_mode ^ 1)
    else:
        return []
    return [place]


def make_edits():
    """Returns the files with a rule that some drawn edits have changed, if only in passing."""
    edited = set()
    for _ in range(choices.randint(1, 30)):
        had = files_with_a_rule()
        with contextlib.suppress(OSError):
            for place in edit():
                paths = had | files_with_a_rule()
                edited |= {path for path in paths if Path(path).is_relative_to(place)}
    return edited


def a_burst_has_just_the_files_that_were_edited():
    total = total_unchanged = 0
    with running_for(["*.c"], ignore="vendor/") as runner:
        time.sleep(LOADING_TIME)
        for burst in range(200):
            # The runner either follows the edits as they're made, or falls behind them all.
            is_behind = burst % 2 == 0
            before = snapshot()
            with paused(runner) if is_behind else contextlib.nullcontext():
                edited = make_edits()
            after = snapshot()
            lasting = edited & (before.keys() | after.keys())
            differing = {path for path in lasting if before.get(path) != after.get(path)}
            [found], unchanged = changes(runner, 1)
            assert differing <= found, f"burst {burst} lost {differing - found}"
            assert lasting <= found | unchanged, f"burst {burst} left out {lasting - found - unchanged}"

            # On a busy machine a burst can be split, and a file that came and went then counts.
            needless = (found - differing) | (unchanged - lasting)
            if not is_behind:
                needless -= edited
            assert not needless, f"burst {burst} made up {needless}"
            total += len(found)
            total_unchanged += len(unchanged)
    assert total > 200 and total_unchanged > 10, "the edits are too few to show much"


def patterns_match_what_they_do_in_git():
    parts = ["a", "ab", "*", "**", "*.c", "a*", "?", "a?c", "[a-b]", "[!a]*", ".*", r"\a", "é*"]
    rules = [
        choices.choice(["", "", "/"])
        + "/".join(choices.choices(parts, k=choices.choice([1, 1, 2, 2, 3])))
        + choices.choice(["", "", "/"])
        for _ in range(60)
    ]
    folders = [
        Path(*names)
        for depth in range(4)
        for names in itertools.product(["a", "ab", ".d"], repeat=depth)
    ]
    paths = [str(folder / name) for folder in folders for name in ["b", "a.c", "a c", ".c", "é.c"]]
    subprocess.run(["git", "init", "-q"], check=True)
    with running_for(rules) as runner:
        for path in paths:
            Path(path).parent.mkdir(parents=True, exist_ok=True)
            Path(path).touch()
        found, _ = changes(runner, len(rules))
    for rule, files in zip(rules, found):
        listing = subprocess.check_output(["git", "ls-files", "-zoi", "-x", rule], text=True)
        expected = set(listing.split("\0")) & set(paths)
        assert files == expected, f"{rule} differs on {files ^ expected}"


def give_up(*_):
    raise TimeoutError


signal.signal(signal.SIGALRM, give_up)
signal.alarm(300)
run_cases([a_burst_has_just_the_files_that_were_edited, patterns_match_what_they_do_in_git])
