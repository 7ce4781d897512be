#!/usr/bin/env python3
"""Runs the built program, $PROGRAM, against programs and trees that behave badly."""
import itertools
import os
import random
import shutil
import signal
import textwrap
import time
from pathlib import Path

from helpers import count, enter_new_project, eventually, paused, run_cases, running, sh


def rapid_edits_never_double_a_program_that_ignores_sigterm():
    Path("serve").write_text("""
        exec 9> ../server.lock
        flock -n 9 || echo two copies
        trap '' TERM HUP
        setsid sleep 100 &
        echo "serving $(cat built)."
        wait
    """)
    config = """
        settle = 10ms
        [a]
        build = v=$(cat source); sleep 0.03; echo $v > built
        run = exec sh serve
        rebuild = source
        restart = settings
        reload = page
        grace = 50ms
    """
    choices = random.Random(1)
    with running(config):
        for version in range(100):
            Path(choices.choice(["source", "settings", "page"])).write_text(str(version))
            time.sleep(choices.random() * 0.08)
        Path("source").write_text("last")
        eventually(lambda: count("serving last."))
    assert count("two copies") == 0
    sh("flock -n ../server.lock true")


def a_build_that_writes_watched_files_causes_no_extra_work():
    config = """
        [a]
        build = cp source built; grep -q good built
        run = echo serving; exec sleep 100
        rebuild = source
        restart = built
    """
    Path("source").write_text("good")
    with running(config):
        eventually(lambda: count("serving"))
        Path("source").write_text("bad")
        eventually(lambda: count("build failed"))
        time.sleep(1)
        assert (count("a: build ("), count("a: start ("), count("a: stop (")) == (2, 1, 0)


def a_build_that_is_killed_has_failed():
    config = """
        [a]
        build = grep -q good source || kill -KILL $$
        run = echo serving; exec sleep 100
        rebuild = source
    """
    Path("source").write_text("good")
    with running(config):
        eventually(lambda: count("serving"))
        Path("source").write_text("too large")
        eventually(lambda: count("build failed (killed by SIGKILL); left running"))
        assert (count("a: start ("), count("a: stop (")) == (1, 0)


def failed_builds_that_write_each_others_files_come_to_an_end():
    # They take turns, so that their ends don't fall in one burst.
    program = """
        build = flock ../turn sleep 1; date > log; false
        run = true
        restart = log
    """
    with running(f"settle = 50ms\n[a]{program}[b]{program}"):
        eventually(lambda: count("not built again, since"))
        eventually(lambda: count("build failed") == count("build ("))
        time.sleep(1.5)
        assert count("build (") == 2 + 2


def a_reload_reaches_the_program_and_not_its_shell():
    Path("app").mkdir()
    Path("app/serve").write_text("""
        trap 'echo "reloaded on $PORT"' USR1
        echo serving
        while :; do sleep 100 & wait $!; done
    """)
    with running("[a]\nrun = cd app && PORT=80 sh serve\nreload = page\nsignal = USR1"):
        eventually(lambda: count("serving"))
        Path("page").touch()
        eventually(lambda: count("reloaded on 80"))
        assert count("a: start") == 1


def every_signal_that_the_config_accepts_arrives_as_itself():
    Path("serve").write_text(textwrap.dedent("""
        import signal
        signal.pthread_sigmask(signal.SIG_BLOCK, signal.valid_signals())
        print("serving")
        print(f"got {int(signal.sigwait(signal.valid_signals()))}.")
    """))
    numbers = {each.name: int(each) for each in signal.Signals}
    numbers |= {f"RT{index}": signal.SIGRTMIN + index for index in range(31)}
    accepted = set()
    for name, number in numbers.items():
        config = f"settle = 10ms\n[a]\nrun = python3 -u serve\nreload = page\nsignal = {name}"
        with running(f"{config}\ngrace = 0s") as runner:
            eventually(lambda: count("serving") or runner.poll() == 2)
            if count("serving"):
                accepted.add(name)
                Path("page").touch()
                eventually(lambda: count("got "))
                assert count(f"got {number}.") == 1, name
    assert accepted >= {"SIGHUP", "SIGUSR1", "SIGUSR2", "SIGWINCH", "SIGINT", "SIGQUIT"}


def a_reload_spares_the_programs_workers():
    Path("serve").write_text("""
        trap 'echo reloaded' HUP
        sh -c 'trap "echo worker signaled" HUP; echo working; sleep 100 & wait' &
        while :; do sleep 100 & wait $!; done
    """)
    with running("[a]\nrun = sh serve\nreload = page"):
        eventually(lambda: count("working"))
        for reloads in [1, 2]:
            Path("page").touch()
            eventually(lambda: count("reloaded") >= reloads)
        assert count("worker signaled") == 0


def a_reload_isnt_lost_on_a_program_that_has_crashed_and_left_a_worker():
    config = """
        [a]
        run = trap '' TERM; sleep 100 & echo crashing; exit 1
        reload = page
        grace = 1500ms
    """
    with running(config):
        eventually(lambda: count("crashing"))
        Path("page").touch()
        eventually(lambda: count("a: start (page)"))


def a_second_ctrl_c_leaves_nothing_running():
    with running("[a]\nrun = trap '' TERM; echo serving; sleep 100\ngrace = 1s") as runner:
        eventually(lambda: count("serving"))
        runner.send_signal(signal.SIGINT)
        time.sleep(0.4)
        runner.send_signal(signal.SIGINT)
        assert runner.wait(30) == -signal.SIGINT
        sh("flock -w 30 . true")


def a_storm_that_overflows_the_kernels_queue_is_one_restart():
    for folder in range(100):
        os.makedirs(f"src/{folder}")
    Path("src/0/old").touch()
    Path("src/0/script").touch()
    with running("[a]\nrun = exec sleep 100\nrestart = src/") as runner:
        eventually(lambda: count("a: start"))
        with paused(runner):
            for file in range(20_000):
                Path(f"src/{file % 100}/{file}").touch()
            os.remove("src/0/old")
            os.chmod("src/0/script", 0o755)
        eventually(lambda: count("a: start") == 2)
        assert (count("plan:"), count(" and 19992 more)")) == (1, 2)


def the_temporary_files_of_sed_make_no_storm():
    for file in range(15):
        Path(f"{file}.c").write_text("old")
    with running("[a]\nrun = exec sleep 100\nrestart = *"):
        eventually(lambda: count("a: start"))
        sh("sed -i s/old/new/ *.c")
        eventually(lambda: count("a: start") >= 2)
        assert count("storm") == 0


def the_runners_own_log_is_no_change():
    with open("nohup.out", "w") as log, running("[a]\nrun = sleep 100\nrestart = *", stdout=log):
        eventually(lambda: "a: start" in Path("nohup.out").read_text())
        time.sleep(1)
        assert "plan:" not in Path("nohup.out").read_text()


def wherever_the_log_is_one_save_is_one_plan():
    config = "settle = 50ms\n[a]\nbuild = echo building\nrun = trap '' HUP; echo serving; sleep 100"
    for action, path in itertools.product(["reload", "restart", "rebuild"], ["log", "a/b/log"]):
        enter_new_project()
        sh(f"mkdir -p a/b c; touch {path} c/log; ln -s {path} link")
        log = Path(path)
        with open("link", "a") as output, running(f"{config}\n{action} = *", stdout=output):
            eventually(lambda: "serving" in log.read_text())
            os.utime("c/log")
            eventually(lambda: "(c/log)" in log.read_text())
            time.sleep(0.5)
            assert log.read_text().count("plan:") == 1, (action, path)


def git_is_waited_for_from_a_subfolder_of_a_linked_work_tree():
    sh("mkdir -p main/worktrees/a a/app; echo gitdir: ../main/worktrees/a > a/.git")
    lock = Path("main/worktrees/a/index.lock").absolute()
    os.chdir("a/app")
    with running("storm_settle = 300ms\n[a]\nrun = exec sleep 100\nrestart = *"):
        eventually(lambda: count("a: start"))
        lock.touch()
        Path("file").touch()
        eventually(lambda: count("waiting for git"))
        time.sleep(1)
        assert count("plan:") == 0
        lock.unlink()
        eventually(lambda: count("a: start (file)"))


def removing_the_folder_ends_the_runner():
    Path("file").touch()
    with running("[a]\nrun = exec sleep 100\nrestart = *") as runner:
        eventually(lambda: count("a: start"))
        shutil.rmtree(Path.cwd())
        assert runner.wait(30) == 1 and count("the folder was removed or moved")


def so_does_removing_it_just_after_its_last_file():
    Path("file").touch()
    with running("[a]\nrun = exec sleep 100\nrestart = *") as runner:
        eventually(lambda: count("a: start"))
        os.remove("file")
        time.sleep(0.1)
        os.rmdir(Path.cwd())
        assert runner.wait(30) == 1 and count("the folder was removed or moved")


run_cases([
    rapid_edits_never_double_a_program_that_ignores_sigterm,
    a_build_that_writes_watched_files_causes_no_extra_work,
    a_build_that_is_killed_has_failed,
    failed_builds_that_write_each_others_files_come_to_an_end,
    a_reload_reaches_the_program_and_not_its_shell,
    every_signal_that_the_config_accepts_arrives_as_itself,
    a_reload_spares_the_programs_workers,
    a_reload_isnt_lost_on_a_program_that_has_crashed_and_left_a_worker,
    a_second_ctrl_c_leaves_nothing_running,
    a_storm_that_overflows_the_kernels_queue_is_one_restart,
    the_temporary_files_of_sed_make_no_storm,
    the_runners_own_log_is_no_change,
    wherever_the_log_is_one_save_is_one_plan,
    git_is_waited_for_from_a_subfolder_of_a_linked_work_tree,
    removing_the_folder_ends_the_runner,
    so_does_removing_it_just_after_its_last_file,
])
