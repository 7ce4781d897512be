# Reviews

Bugs 1 to 4 and gaps 1, 2, 5, 6 and 8 have since been mended. README.md gives the rest as limits.

## 2027-01-07, at 9dea8f0

I ran the built program with real processes, git and a terminal, on ext4 and tmpfs. I tried odd file
names, folders that are moved, swapped or replaced by files and links, storms of 120,000 files in 40,000
folders (under 6 s each), 18 reload signals, `nohup`, a stack with a failed build and a crash, a full
disk for the output, piping nudge into itself, and the gaps below. I found two bugs. Files that can't be
read weren't tried, since I ran as root.

### Bug 1: after Ctrl-Z or Ctrl-S, a build of another branch is served as if it were this one's

`main` has a.c, which holds `a`, and b.c, which holds `b`. The branch `other` has no b.c.

    [a]
    build = sleep 2; cat *.c > app; sleep 3
    run = cat app && sleep 100
    rebuild = *.c

- **Input:** Start nudge on `main`, and press Ctrl-Z after 1 s. The build goes on. Run
  `git checkout other`, wait 1.5 s, and run `git checkout main` and `fg`.
- **Right answer:** b.c counts, and the program is built again and prints `a` and `b`, as it does
  without the Ctrl-Z. README.md says that a file that was gone for over 50 ms counts for a program that
  was being built from it, and none of the exceptions to rule 4 in NOTES.md applies.
- **What it did:** It printed `unchanged (b.c)`, `a: built` and `a: start (first run)`, and the program
  printed only `a`. So it runs without b.c, with no warning, and `touch b.c` is `unchanged` too.
- The same happens if the terminal is paused by Ctrl-S, and the build prints a line before the switch.

### Bug 2: an edit through a memory mapping can be lost

    [a]
    run = cat data && echo && sleep 100
    restart = data

- **Input:** With nudge running, remove `data` and write it anew, as a slow generator might:

      with open('data', 'w+b') as f:
          f.truncate(4)
          with mmap.mmap(f.fileno(), 0) as m:
              m[:] = b'BBBB'; time.sleep(1); m[:] = b'CCCC'

- **Right answer:** Once the file is closed, `a` is restarted and prints `CCCC`. Rule 4 says that no
  edit is lost, and the ticket that a file whose bytes differ is never taken as unchanged, even with the
  same size and time.
- **What it did:** `a` was restarted in the pause and printed `BBBB`. Nothing followed, though the file
  holds `CCCC`. That was so in three runs of three, on ext4.
- On tmpfs one quick edit is enough. With `A=1` in a watched .env that's opened as `r+b` and mapped,
  `m[:] = m[:].replace(b'1', b'2')` causes no line and no restart.
- During a build, saving a.c as `X` through a mapping, and 150 ms later as `a` again, gives
  `unchanged (a.c)`, and the program that starts was built from `X`. README.md says that a source that's
  saved more than once in the burst counts.

### For the owner to decide

README.md or NOTES.md names each of these gaps. I saw each one, and each could hurt.

The wrong code runs, with no warning:
1. **A file that's only on the other branch.** Switch there and straight back during a build. The
   program is started with the other branch's files built in, and no line names them.
2. **A program with no `ready` line counts as ready while it loads.** Switch branch and back in that
   time, and it runs the other branch's code, while nudge prints `unchanged (…)`.
3. **Links.** An edit through a hard link, or through a symbolic link that was made after startup, is
   lost. Only the symbolic links that are there at startup are named.
4. **A rule for an ignored path does nothing,** and isn't refused, as with `ignore = dist/` and
   `restart = dist/app.js`.

Work without end:

5. **A slow generator in the build.** With `build = (sleep .1; echo x) > gen.c; sleep .5` and
   `rebuild = *.c`, gen.c always ends with the same bytes, yet each build is stopped as outdated, and the
   program never starts. The ticket asks for such a file to cause nothing. This is the cost of the open
   question in NOTES.md.
6. **A formatter in the build, after a crash.** `build = sed -i s/zz/z/ a.c; sleep .5` works until the
   program ends by itself. From the next save it's built for ever, and never started.
7. **A log behind two pipes.** With `restart = *`, `nudge | grep --line-buffered . | tee log` restarts
   the program for ever.

A save isn't acted on, or is acted on too soon:

8. **A touch just after a crash** is `unchanged` while a process that was left behind has its `grace`,
   so the program stays down.
9. **A need that runs once and exits with 0,** such as a migration, is never steady again. Each later
   restart of what needs it stays at `waiting for …`.
10. **One new file a second keeps a storm going,** and holds up the other programs too. A save of .env
    waited the whole 22 s.
11. **A file that takes over 5 s to write** restarts its program when it's half written, and again at
    the end.
12. **A `ready` line that tests for a file** passes on the last copy's, so what needs the program is
    restarted before it's up.

Two copies:

13. **SIGKILL to the process that tracks a program** leaves that program's children running, and the
    next save starts another copy beside them.

## 2027-01-07, second review, at 26d4229

I looked where the review above didn't, and found four more bugs. Its two are still open, since the code
hasn't changed, and I didn't try them again.

I found no bug in these: files and folders that can't be read (as root, without the right to ignore
modes), a linked config or .git, extreme times, CRLF, nudge inside nudge, its binary removed while it
runs, `kill 0`, a `grace` of 90 s, prompts on the terminal, closing the terminal, slow and non-blocking
readers, floods of output and of events, a chain of 200 programs, running out of descriptors, 1,000
rebuilds in a row, and renaming 40,000 folders (under 8 s). Nor was an edit lost in 160 runs of drawn
writes, moves and removals among ignored folders, with nudge paused for half of the bursts.

### Bug 3: an edit that's undone while nudge reads a burst's files stays in the build

src.c holds `good`. Outside the project, ../assets has 64 files of 16,000,000 bytes each.

    [a]
    build = sleep 2; cp src.c app; sleep 6
    run = cat app && sleep 100
    rebuild = *.c

    [b]
    run = sleep 100
    restart = assets/

- **Input:** Start nudge. After 1 s, run `mv ../assets .; echo bad > src.c; sleep 2.3; echo good > src.c`.
  The last save has to come just after the storm's 2 s, in the second that the assets take to read.
- **Right answer:** `a` is built again and prints `good`, as it does with `sleep 1.5` or `sleep 4`.
  src.c held `bad` for the whole of the storm, and the build read it. Rule 4 says that no edit is lost,
  and none of its exceptions applies.
- **What it did:** It printed `unchanged (src.c)` twice, and then `a: built` and `a: start (first run)`.
  The program printed `bad`, with no warning, and `touch src.c` is `unchanged` too. That was so in three
  runs of three. Unlike in bug 1, nothing was paused.

### Bug 4: a generator that makes its folder anew, with the same bytes, is built for ever

tpl/1.c and gen/1.c both hold `1`.

    [a]
    build = rm -rf gen; cp -r tpl gen; sleep .5
    run = sleep 100
    rebuild = gen/

- **Input:** Start nudge.
- **Right answer:** `unchanged (gen/1.c)`, one build and a start, as with `rm -f gen/*; cp -r tpl/. gen`.
  The ticket says that a file that's removed and put back is unchanged. README.md only makes it count if
  it was saved more than once, or was gone or half written for over 50 ms. Here it's saved once, and
  both commands together take about 4 ms, so this isn't gap 5.
- **What it did:** It printed `a: stop the outdated build (first run, gen/1.c)` and built again, over 20
  times in 10 s, and the program never started. The same happens if the new folder is renamed into place.
- The build needn't write its own sources. Run by hand, `rm -rf gen; cp -r tpl gen` also stops a build
  that's under way, or restarts a program that isn't ready yet. At rest it's rightly `unchanged`.

### Bug 5: variables whose names begin with `STET_` don't reach the commands

    [a]
    build = echo "b=$STET_X"
    run = echo "r=$STET_X"; sleep 100
    ready = test -n "$STET_X"

- **Input:** `STET_X=1 nudge`.
- **Right answer:** `b=1`, `r=1` and `a: ready`. Rule 9 says that a run line has the environment that
  it would have in `/bin/sh`, and names no such exception.
- **What it did:** It printed `b=` and `r=`, and `a` didn't get ready. `STET_ROOT` is dropped too, with no
  warning, so this is for those who run Stet programs under nudge. The 20 or so others that I tried
  got through.

### Bug 6: nudge goes on in a folder that was emptied first and then removed

    [a]
    run = sleep 100
    restart = *.c

- **Input:** With nudge running in `p`, run `rm -r p/*` from above it. A second later, run `rmdir p` and
  `mkdir p`, and put nudge.conf and a new a.c there.
- **Right answer:** It stops everything and exits with 1, as NOTES.md says, and as it does for `rm -rf p`.
- **What it did:** It printed nothing for the 12 s that I waited, and left `a` running, so the new a.c
  wasn't acted on. A second nudge in the new `p` then started another copy of `a` beside it.

### More for the owner to decide

README.md or NOTES.md names each of these gaps too. I saw each one, and each could hurt.

14. **A ready program that loads a file late** keeps what the file held in mid-burst. It printed the other
    version, and nudge printed `unchanged (lazy.c)`. This is gap 2, but a `ready` line doesn't cure it.
15. **A failed build can leave a program down.** Save .env, and then a broken source while the program
    is still stopping. It stays down until the source is mended, though its last good build is there.
16. **A fix to .env during a build that then fails** isn't tried until the next save. nudge does say so.
17. **Git isn't waited for in a repository below the folder, or at startup.** With its index.lock there,
    the program was restarted between two files that came 1 s apart, or was built and started.
18. **An edit to nudge.conf does nothing,** and no line says so. A rule that's added seems not to work.
