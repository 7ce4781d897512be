# Notes

## Open questions about the spec
- **Which wins where a run line can't both be reloaded and run just as in `/bin/sh`?** If the last
  command is `eval`, `.`, a function, `time`, `command -p` or a `command` that comes from a variable,
  or if it isn't a plain path and `IFS` has c, e or x, we run it unchanged (rule 9), so a reload may
  become a restart. If an earlier command set a `trap`, we let the program replace the shell (rule 8),
  so the trap's commands never run.
- **May a lighter change go without a retry of a failed build?** Nothing tells your save from another
  program's build output. To make builds come to an end (rule 10) we cut long chains of retries, as
  below, so a lighter save of yours that falls at the end of such a chain only stays pending.
  So does one that you make while the build runs, such as the mend to `.env` that it's failing for.
  The runner then prints "plan: rebuild", but begins no new build.
- **Should a file that comes and goes during a build count?** It doesn't, so if the build read it, what
  runs has a source that's gone, against rule 4. Counting it would rebuild without end wherever a
  build keeps temporary files among its sources.
- **Should a storm have a longest length?** It has none, so a new watched file every second or two,
  such as uploads, holds up every program for as long as they come. A limit would cut a long copy short.
- **Should links be followed?** They aren't, so if `.env` or `src` is a symbolic link, edits through it
  are missed without a word, as are edits through another hard link. We could follow them, or warn.
- **Should git be waited for in more cases?** It isn't for a repository below the folder, for the
  first build and start, or once its lock is 30 s old, so a program may get half of a checkout. Waiting
  longer would let a stale lock, or a commit message that's being written, hold everything up.
- **Should a program come back if its restart was upgraded halfway and the build fails?** It stays down.
  Starting it would run whatever the failed build has left.
- **Should a rule that looks mistaken be refused?** `*.c, *.h`, `"my dir/"` and `.git/HEAD` are accepted,
  though the comma and the quotes count as part of a name, and .git is never watched. Nor is anything
  said when the config is edited.

## Rules that must always hold
1. Each of my programs gets the strongest action that any of its pending changes requires, and no
   weaker one besides. A program that no change affects is left alone.
2. A failed build leaves my running program alone, and its changes stay pending.
3. Two copies of one program never run together.
4. No edit of mine is lost: once things are quiet and the build passes, what runs has seen it.
5. Nothing is begun in the middle of a burst of edits or a storm.
6. Each action is printed with the files that caused it.
7. When the runner ends, nothing that it started is left running.
8. If my run line is one command, or several joined by `&&`, a reload reaches the program that the last
   command starts. If that handles its signal, it isn't restarted for a change that only calls for a
   reload.
9. My run line starts the same commands, with the same arguments, environment and folder, as it would
   in `/bin/sh`.
10. Once my edits have stopped, builds and restarts come to an end, unless a build writes a `rebuild`
    path, or a running program, or one that reads the runner's output, writes a watched file.

## Other rules that a user would notice
- A program that ends by itself stays down until one of its files changes, and is then started.
- The exception is one that dies of its reload signal, ends within `grace` plus a second of a reload,
  or can't be signaled. It may have missed the reload, so it's restarted once.
- A reload that comes before a run line has reached its last command goes to the shell, and so
  becomes a restart.
- The exit code that's shown is the program's own, even if its command begins with `!`.
- A change that calls for a rebuild stops a build that's under way, and a new one follows.
- A failed build is tried again at the program's next change, even a lighter one, and no reload is
  sent meanwhile. Lighter changes from while it ran, or from the burst in which it ended, don't
  count, since they may be its own output.
- Failed builds can set each other off by what they write. So when each retry is called for during the
  one before, the chain stops after as many retries as there are programs, and the runner says so.
  A change to a source, or one that comes while nothing is being built, always counts.
- A program that was already stopped, as when a restart is upgraded halfway, stays down if its build
  fails.
- A list of files stops at ten, with a count of the rest, unless `--all-files` is given.
- A build's result waits for the quiet time, so that the files it wrote cause no second restart.
- Different programs build and restart at the same time, in no particular order.
- A burst holds up every program, but only files that have a rule count toward it.
- Files that keep changing hold up a burst for 5 s after its last new file, and a storm for a minute.
  A temporary file stops counting as new, and toward a storm, once it and all newer files have gone.
- A burst becomes a storm, and doesn't end, while git's index.lock exists and is under 30 s old.
- Any write, touch, change of mode, move or removal is a change, even if the contents are the same.
  A file that's created and removed within one burst isn't.
- Symbolic links aren't followed, and .gitignore isn't read.
- When a program or a build ends, whatever it left running is stopped too, even a build's daemon.
- One runner at a time can use a folder. It holds an flock on the folder, which its processes inherit
  as descriptor 3, so the lock outlasts a runner that's killed until they've been stopped.
- The config is read once. Its paths and commands are relative to the current folder.
- An output line of over 64 KB may be shown in pieces.
- A reader of the output that stalls holds up every action, except stopping at the end. Output that
  it hasn't taken 2 s after that is dropped.
- A second Ctrl-C, Ctrl-\ or SIGKILL ends the runner at once. Its programs still get their `grace`.
- If the folder is removed or the output is closed, the runner stops everything and exits with 1.
