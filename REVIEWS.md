# Reviews

## 2027-01-07, at 9dea8f0

I ran the built program with real processes, git and a terminal, on ext4 and tmpfs. I tried odd file
names, folders that are moved, swapped or replaced by files and links, storms of 120,000 files in 40,000
folders (under 6 s each), 18 reload signals, `nohup`, a stack with a failed build and a crash, a full
disk for the output, piping nudge into itself, and the gaps below. I found two bugs. Files that can't be
read weren't tried, since I ran as root.

### Bug 1: after Ctrl-Z or Ctrl-S, a build of another branch is served as if it were this one's

`main` has a.c, which holds `a`, and b.c, which holds `b`. The branch `other` has no b.c.

    [a]
    build = sleep 2; cat *.c > app; sleep 3
    run = cat app && sleep 100
    rebuild = *.c

- **Input:** Start nudge on `main`, and press Ctrl-Z after 1 s. The build goes on. Run
  `git checkout other`, wait 1.5 s, and run `git checkout main` and `fg`.
- **Right answer:** b.c counts, and the program is built again and prints `a` and `b`, as it does
  without the Ctrl-Z. README.md says that a file that was gone for over 50 ms counts for a program that
  was being built from it, and none of the exceptions to rule 4 in NOTES.md applies.
- **What it did:** It printed `unchanged (b.c)`, `a: built` and `a: start (first run)`, and the program
  printed only `a`. So it runs without b.c, with no warning, and `touch b.c` is `unchanged` too.
- The same happens if the terminal is paused by Ctrl-S, and the build prints a line before the switch.

### Bug 2: an edit through a memory mapping can be lost

    [a]
    run = cat data && echo && sleep 100
    restart = data

- **Input:** With nudge running, remove `data` and write it anew, as a slow generator might:

      with open('data', 'w+b') as f:
          f.truncate(4)
          with mmap.mmap(f.fileno(), 0) as m:
              m[:] = b'BBBB'; time.sleep(1); m[:] = b'CCCC'

- **Right answer:** Once the file is closed, `a` is restarted and prints `CCCC`. Rule 4 says that no
  edit is lost, and the ticket that a file whose bytes differ is never taken as unchanged, even with the
  same size and time.
- **What it did:** `a` was restarted in the pause and printed `BBBB`. Nothing followed, though the file
  holds `CCCC`. That was so in three runs of three, on ext4.
- On tmpfs one quick edit is enough. With `A=1` in a watched .env that's opened as `r+b` and mapped,
  `m[:] = m[:].replace(b'1', b'2')` causes no line and no restart.
- During a build, saving a.c as `X` through a mapping, and 150 ms later as `a` again, gives
  `unchanged (a.c)`, and the program that starts was built from `X`. README.md says that a source that's
  saved more than once in the burst counts.

### For the owner to decide

README.md or NOTES.md names each of these gaps. I saw each one, and each could hurt.

The wrong code runs, with no warning:
1. **A file that's only on the other branch.** Switch there and straight back during a build. The
   program is started with the other branch's files built in, and no line names them.
2. **A program with no `ready` line counts as ready while it loads.** Switch branch and back in that
   time, and it runs the other branch's code, while nudge prints `unchanged (…)`.
3. **Links.** An edit through a hard link, or through a symbolic link that was made after startup, is
   lost. Only the symbolic links that are there at startup are named.
4. **A rule for an ignored path does nothing,** and isn't refused, as with `ignore = dist/` and
   `restart = dist/app.js`.

Work without end:

5. **A slow generator in the build.** With `build = (sleep .1; echo x) > gen.c; sleep .5` and
   `rebuild = *.c`, gen.c always ends with the same bytes, yet each build is stopped as outdated, and the
   program never starts. The ticket asks for such a file to cause nothing. This is the cost of the open
   question in NOTES.md.
6. **A formatter in the build, after a crash.** `build = sed -i s/zz/z/ a.c; sleep .5` works until the
   program ends by itself. From the next save it's built for ever, and never started.
7. **A log behind two pipes.** With `restart = *`, `nudge | grep --line-buffered . | tee log` restarts
   the program for ever.

A save isn't acted on, or is acted on too soon:

8. **A touch just after a crash** is `unchanged` while a process that was left behind has its `grace`,
   so the program stays down.
9. **A need that runs once and exits with 0,** such as a migration, is never steady again. Each later
   restart of what needs it stays at `waiting for …`.
10. **One new file a second keeps a storm going,** and holds up the other programs too. A save of .env
    waited the whole 22 s.
11. **A file that takes over 5 s to write** restarts its program when it's half written, and again at
    the end.
12. **A `ready` line that tests for a file** passes on the last copy's, so what needs the program is
    restarted before it's up.

Two copies:

13. **SIGKILL to the process that tracks a program** leaves that program's children running, and the
    next save starts another copy beside them.
