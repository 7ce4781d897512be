# Notes

## Open questions about the spec
- **After a failed build, what does a lighter change do?** The failed changes are still pending, so
  the strongest action is still a rebuild. We try the build again, and send no reload meanwhile.
- **What if the build fails after the program was already stopped?** That happens when a restart is
  upgraded halfway. Starting the old version would be a weaker action, so the program stays down.

## Rules that must always hold
1. Each of my programs gets the strongest action that any of its pending changes requires, and no
   weaker one besides. A program that no change affects is left alone.
2. A failed build leaves my running program alone, and its changes stay pending.
3. Two copies of one program never run together.
4. No edit of mine is lost: once things are quiet and the build passes, what runs has seen it.
5. Nothing is begun in the middle of a burst of edits or a storm.
6. Each action is printed with the files that caused it.
7. When the runner ends, nothing that it started is left running.
