#!/usr/bin/env python3
"""Runs the built program, $PROGRAM, while real tools change files and put them back."""
import contextlib
import itertools
import time
from pathlib import Path

from helpers import count, eventually, lines, make_branch, paused, run_cases_at_once, running, sh

SLOW_BUILD = """
    [a]
    build = sleep 2; cat *.c extra/*.c > app 2> /dev/null; sleep 3
    run = cat app && sleep 100
    rebuild = *.c
"""


def printed():
    """Returns what the copies of `a` have printed."""
    return lines("a")


@contextlib.contextmanager
def building_a_and_b(change, cause, settings=""):
    """Yields after 1 s of the first build, which then has to be done over for `cause`."""
    sh("echo a > a.c; echo b > b.c; chmod 755 b.c")
    make_branch(change)
    with running(settings + SLOW_BUILD) as runner:
        eventually(lambda: count("a: build"))
        time.sleep(1)
        yield runner
        eventually(printed)
        assert printed() == ["a", "b"]
        assert (count("a: build ("), count(f"a: start (first run, {cause}")) == (2, 1)


def sources_of_another_branch_are_never_built_in():
    with building_a_and_b("for n in $(seq 30); do echo x > x$n.c; done", "x1.c, x10.c, "):
        switch_and_back = "git checkout -q other; sleep 1.2; git checkout -q main"
        sh(f"sleep 0.3; {switch_and_back}")
        eventually(printed)
        sh(f"sleep 6; {switch_and_back}; sleep 2.5")
        assert (count("storm"), count("plan:"), count("unchanged")) == (2, 1, 0)


def a_source_that_was_missing_while_the_runner_was_paused_is_built_in():
    with building_a_and_b("rm b.c", "b.c)") as runner, paused(runner):
        sh("git checkout -q other; sleep 1.5; git checkout -q main")


def a_folder_that_came_and_went_while_the_runner_was_paused_is_never_built_in():
    with building_a_and_b("mkdir extra; echo x > extra/x.c", "extra/)") as runner, paused(runner):
        sh("git checkout -q other; sleep 1.5; git checkout -q main")


def a_folder_that_came_and_went_in_a_pause_counts_for_each_rule_that_could_match_in_it():
    rules = {"a": "reload = *.html", "b": "restart = extra/*.py", "c": "restart = /*.py"}
    run = "run = trap '' HUP; sleep 100"
    with running("".join(f"[{name}]\n{run}\n{rule}\n" for name, rule in rules.items())) as runner:
        eventually(lambda: count("c: start"))
        time.sleep(1)
        with paused(runner):
            sh("mkdir extra; touch extra/x.html; sleep 1; rm -r extra")
        eventually(lambda: count("b: start (extra/)"))
        time.sleep(1)
        assert lines()[4:] == [
            "plan: reload a, restart b",
            "a: reload (extra/)",
            "b: stop (extra/)",
            "b: start (extra/)",
        ]


def a_source_whose_events_were_all_lost_is_never_built_in():
    with building_a_and_b("echo x > x.c", "./)") as runner, paused(runner):
        for name in itertools.islice(itertools.cycle(["a.o", "b.o"]), 40_000):
            Path(name).touch()
        sh("git checkout -q other; sleep 1.5; git checkout -q main")


def a_mode_that_is_put_back_has_the_build_done_over():
    with building_a_and_b("rm b.c", "b.c)", settings="settle = 2s"):
        sh("sleep 0.4; chmod 644 b.c; sleep 1.2; chmod 755 b.c")


def a_pause_hides_no_chmod_and_makes_no_more_of_a_touch():
    with building_a_and_b("rm b.c", "b.c)") as runner, paused(runner):
        sh("touch a.c; chmod 644 b.c; sleep 0.2; chmod 755 b.c")
    assert count("unchanged (a.c)") == 1


def put_back_a_source_as_a_storm_of_large_files_ends(source):
    config = f"""
        [a]
        build = sleep 2; cp {source} app; sleep 6
        run = cat app && sleep 100
        rebuild = *.c
        [b]
        run = sleep 100
        restart = assets/
    """
    sh("mkdir ../assets; for n in $(seq 64); do truncate -s 16000000 ../assets/$n; done")
    sh(f"echo good > {source}")
    with running(config):
        eventually(lambda: count("a: build"))
        sh(f"sleep 1; mv ../assets .; echo bad > {source}; sleep 2.3; echo good > {source}")
        eventually(printed)
        assert printed() == ["good"]


def a_source_that_is_put_back_just_after_it_is_read_is_never_built_in():
    put_back_a_source_as_a_storm_of_large_files_ends("a.c")


def a_source_that_is_put_back_just_before_it_is_read_is_never_built_in():
    put_back_a_source_as_a_storm_of_large_files_ends("z.c")


def a_program_that_is_loading_is_never_left_with_the_other_branch():
    sh("for n in $(seq 100 399); do echo two > $n.py; done; echo A=1 > .env")
    make_branch("for n in $(seq 100 399); do echo one > $n.py; done")
    switch_and_back = "git checkout -q other; sleep 1.2; git checkout -q main"
    with running("[a]\nrun = sleep 1; cat 100.py; sleep 100\nrestart = *.py .env"):
        eventually(printed)
        sh(f"sleep 5; echo A=2 > .env; sleep 0.6; {switch_and_back}")
        eventually(lambda: len(printed()) == 3)
        assert printed()[-1] == "two" and count("unchanged") == 0

        sh(f"sleep 5; {switch_and_back}")
        eventually(lambda: count("unchanged (100.py, "))
        assert (count("plan:"), count("a: start")) == (2, 3)


def builds_for(line, starts):
    """Runs a shell line, waits for that many starts in all, and returns how many builds it took."""
    before = count("a: build (") if line else 0
    sh(line)
    eventually(lambda: count("a: start (") >= starts)
    time.sleep(0.5)
    assert count("a: start (") == starts
    return count("a: build (") - before


def a_slow_generator_has_its_build_done_over_once():
    config = """
        settle = 400ms
        [a]
        build = cp a.c next; (sleep .1; echo x) > gen.c; sleep 2; cp next app
        run = cat app && sleep 100
        rebuild = *.c
    """
    refusal = "a: not starting over again for files that were put back (gen.c)"
    sh("echo x > gen.c; echo 1 > a.c")
    with running(config):
        assert builds_for("", starts=1) == 2 and count(refusal) == 1
        assert builds_for("echo 2 > a.c", starts=2) == 2 and count(refusal) == 2
        sh("echo 3 > a.c")
        eventually(lambda: count(refusal) == 3)
        assert builds_for("echo 4 > a.c", starts=3) == 2
        assert printed() == ["1", "2", "4"] and count("unchanged") == 0


def a_generator_may_make_its_folder_anew():
    sh("mkdir tpl gen; echo 1 | tee tpl/1.c > gen/1.c")
    config = "[a]\nbuild = rm -rf gen; cp -r tpl gen; sleep .5\nrun = sleep 100\nrebuild = gen/"
    with running(config):
        assert builds_for("", starts=1) <= 2


def a_formatter_lets_a_program_start_that_has_crashed():
    config = """
        [a]
        build = sed -i s/zz/z/ a.c; sleep .5
        run = echo $$ && exec sleep 100
        rebuild = *.c
    """
    sh("echo 1 > a.c")
    with running(config):
        assert builds_for("", starts=1) == 1
        sh(f"kill {printed()[0]}")
        eventually(lambda: count("a: ended"))
        assert builds_for("echo 2 > a.c", starts=2) <= 2


run_cases_at_once([
    sources_of_another_branch_are_never_built_in,
    a_source_that_was_missing_while_the_runner_was_paused_is_built_in,
    a_folder_that_came_and_went_while_the_runner_was_paused_is_never_built_in,
    a_folder_that_came_and_went_in_a_pause_counts_for_each_rule_that_could_match_in_it,
    a_source_whose_events_were_all_lost_is_never_built_in,
    a_mode_that_is_put_back_has_the_build_done_over,
    a_pause_hides_no_chmod_and_makes_no_more_of_a_touch,
    a_source_that_is_put_back_just_after_it_is_read_is_never_built_in,
    a_source_that_is_put_back_just_before_it_is_read_is_never_built_in,
    a_program_that_is_loading_is_never_left_with_the_other_branch,
    a_slow_generator_has_its_build_done_over_once,
    a_generator_may_make_its_folder_anew,
])

# The other cases could make the runner too busy to tell that its rewrite took under 50 ms.
run_cases_at_once([a_formatter_lets_a_program_start_that_has_crashed])
