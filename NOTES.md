# Notes

## Rules that must always hold
1. Each of my programs gets the strongest action that any of its pending changes requires, and no
   weaker one besides. A program that no change affects is left alone.
2. A failed build leaves my running program alone, and its changes stay pending.
3. Two copies of one program never run together.
4. No edit of mine is lost: once things are quiet, the build passes and the waits of rule 12 are over,
   what runs has seen it. An edit through a memory mapping is a save once the file is closed. The
   exceptions are the edits that README.md lists as not seen, such as one through a link, and the
   put-back files that rules 14 and 15 leave out.
5. Nothing but a try of a `ready` line is begun in the middle of a burst of edits or a storm. A storm is
   one plan, whether its files are written, renamed into place or removed.
6. Each action is printed with the files that caused it. Every list of files is sorted, with `first run`
   first.
7. When the runner ends, nothing that it started is left running. If it's told to stop or fails, builds
   and tries are stopped at once. A program is told to stop once all that need it have ended, and gets
   its whole `grace` from then.
8. If my run line is one command, or several joined by `&&`, a reload reaches the program that the last
   command starts. If that handles its signal, it isn't restarted for a change that only calls for a
   reload. The exceptions are run unchanged, so a reload may become a restart: a last command that's
   `eval`, `.`, a function, `time`, `command -p` or a `command` that comes from a variable, or that
   isn't a plain path while `IFS` has c, e or x.
9. My run line starts the same commands, with the same arguments, environment and folder, as it would
   in `/bin/sh`. One exception is an earlier `trap`, which doesn't outlive the shell, so its commands
   never run once the program has taken the shell's place. The other is variables that begin with
   `STET_`.
10. Once my edits have stopped, builds and restarts come to an end, unless a build changes a `rebuild`
    path, failed builds rewrite each other's sources, or a running program or its try writes a watched
    file. So a build that passes, and leaves its sources unchanged at the end of each burst, can't keep
    its program from starting. A source that's half written for longer than `settle` has really changed.
11. A line that only says why an edit isn't being acted on changes no plan, and causes no action.
12. A program is never started, or stopped for a restart, while one that it needs, directly or not,
    isn't steady. Steady means ready, with its main process alive and no build or restart under way or
    due. Changes that are pending behind a failed build aren't due. A reload waits for its own program
    to be ready. Waiting loses no change and adds no action, and if builds and tries pass and programs
    stay up, every wait ends. A program is never restarted or stopped because one that it needs has
    restarted or ended.
13. Only a try begun for the running copy can make that copy ready. A program has one try at a time.
14. A file is unchanged just if it ends a burst with the bytes and permissions that it had before it,
    whatever its size and time say. One that's empty, is over 16 MiB, can't be read or isn't a regular
    file never is. Opening a file for writing and changing nothing is no save at all.
    - An unchanged file calls for no action and isn't named as a cause. It makes no difference to what
      was pending, to what the burst's other files cause, or to how bursts and storms are timed.
    - But any save counts for a program whose main process has ended by itself or whose last build
      failed.
    - A file that's put back counts for a program that was being built from it, that wasn't ready yet,
      or that has no `ready` line and was started within 5 s before the burst began. So a program never
      starts from a build during which a source was put back, unless rule 15 refuses that source.
    - Some files are put back unseen, and so don't count: a rewrite within 50 ms, an instant `chmod`
      and its reverse, some files that come and go during a pause or among lost events, and some edits
      through a mapping on tmpfs. README.md lists them under its limits.
15. Files that end as they were have a program's build or start done over only once. After that they're
    refused, and named in a `not starting over again` line. A real change, or a save that tries again,
    allows one more do-over. But while the program has steps to come and any build is under way, no
    save counts as trying again, and changes to its lighter files allow just one more between them.

## Other rules that a user would notice

### Programs and reloads
- A program that ends by itself stays down until one of its files changes, and is then started.
- The exception is one that dies of its reload signal, ends within `grace` plus a second of a reload,
  or can't be signaled. It may have missed the reload, so it's restarted once.
- A reload that comes before a run line has reached its last command goes to the shell, and so
  becomes a restart.
- When a program or a build ends, whatever it left running is stopped too, even a build's daemon.
  `ended` is only printed once all of that has ended.
- The exit code that's shown is the program's own, even if its command begins with `!`.

### Builds
- A change that calls for a rebuild stops a build that's under way, and a new one follows.
- A failed build is tried again at the program's next change, even a lighter one, and no reload is
  sent meanwhile. Lighter changes from the burst in which it ended don't count, any more than those
  from while it ran, since they may be its own output. They're named after the failure, with
  `save again to retry`.
- Failed builds can set each other off by what they write. So when each retry is called for during the
  one before, the chain stops after as many retries as there are programs, and the runner says so.
  A lighter save of mine that falls at the end of such a chain only stays pending.
  A change to a source, or one that comes while nothing is being built, always counts.
- A build's result waits for the quiet time, so that the files it wrote cause no second restart.
- Different programs build at the same time. Those that don't need each other restart at the same time
  too, in no particular order.

### Waits and tries
- A build ends a program's wait for its needs. If it still has to wait once it's built, or once its old
  copy has stopped, that's a new wait, with a new `waiting for` line.
- `reload waits until it's ready` is printed again after each burst that changes the program's files.
  If the copy ends while a reload waits, it's started for those files.
- A try gets no `grace`, nor does what it leaves running.
- `still not ready` shows the last line that isn't blank, from the last 64 KB of a try's output
  and errors.

### Bursts
- Only files that have a rule count toward a burst.
- Files that keep changing hold up a burst for 5 s after its last new file, and a storm for a minute.
  A temporary file stops counting as new, and toward a storm, once it and all newer files have gone.
- A burst becomes a storm, and doesn't end, while git's index.lock exists and is under 30 s old.
- If a burst's files take over 100 ms to read and another burst has begun meanwhile, its actions wait
  for that one too, but for no third.
- A burst's 10 s count from its first change, so a build's result that waits alone prints nothing. If
  the output stalls for several of them, one `still waiting` stands for them all.

### Which saves count
- A file is compared with how it was at startup, or at the end of the last burst that it was in. So
  reversing an edit that was made through another hard link, by the watched name, is no change.
- Permissions are the bits that `chmod` sets. A file's owner, group and ACL aren't compared.
- A rewrite is timed from its first event to its close. A file that's saved twice in a burst is put
  back, however quickly, and so is one whose events were lost. A touch is no rewrite.
- A file that's created and removed within one burst is never listed as unchanged, and doesn't try again
  after a crash or a failed build. Each of its stays is timed by itself.
- Files that end as they were use up no do-over if what they call for is pending anyway, or if a real
  change in their burst calls for as much. Nor does a reload, unless it leads to a start. But once the
  do-over is used, reloads are refused too. A file that's never compared counts as a real change.
- Whether any save counts for a program goes by its state at the end of the burst. It has ended by itself
  until it's next started. Its last build has failed from `build failed` until another build begins.

### What's watched
- .gitignore isn't read.
- The config's paths and commands are relative to the current folder.
- The quote marks that a pattern may not begin or end with are `"` and `'`, and a `!` before one makes
  no difference. A pattern is in .git if any name in any of its alternatives is just `.git`.
- A log is only left unwatched while it's open, whatever its name is by then. A file that takes its name
  is watched. If the reader closes it, it counts as changed, since that may have been a save.
- A link to a folder isn't named at startup if a folder in its place would be ignored.

### Output and stopping
- An output line of over 64 KB may be shown in pieces.
- A reader of the output that stalls holds up every action and try, except stopping at the end. Output
  that it hasn't taken 2 s after that is dropped.
- If the folder is removed or the output is closed, the runner stops everything and exits with 1.
- A second Ctrl-C, Ctrl-\ or SIGKILL ends the runner at once. Its programs still get their `grace`.
- A program that's already stopping for a restart when everything is stopped gets no new `grace`.
- One runner at a time can use a folder. It holds an flock on the folder, which its processes inherit
  as descriptor 3, so the lock outlasts a runner that's killed until they've been stopped.
