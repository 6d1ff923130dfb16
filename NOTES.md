# Notes

## Rules that must always hold
1. After a recovery, no solver remembers receiving, or peeking at, a message that its sender hasn't sent.
2. Nobody rolls back further than consistency requires.
3. A file left from an abandoned attempt is never accepted as a new message.
4. Every message that's still owed is delivered, once and in order, however often it has been peeked at. A solver that's done is owed nothing.
5. A checkpoint or a message is cleared only if no recovery can ever need it.
6. A kill or a power cut at any moment, even during a recovery, leaves a group that can carry on.
7. A solver is handed exactly the bytes that were sent or saved, or an error. Only files from before the group kept checksums go unchecked.
8. Nothing that an attempt does after losing a message ever counts.
9. If every receive in a group, peeks included, has `--or-save`, a solver's crash, alone, never sends it back past the checkpoint that it last saved or resumed from.
10. Once `secure` has exited with 0, nothing done before its request is ever undone. A save answers the request if it counts after it, so this doesn't cover what a solver computes during a background save.
11. A save that has counted is never replaced by one that began before it.
12. Unless `run` itself is killed, it never kills its solver without SIGTERM and 5 s first.

## Other rules
### Groups and their files
- `init` needs a new or empty folder, and fixes the group's solvers for good. It refuses a group that has lost its ledger, since the next sweep would remove its checkpoints. A name is 1 to 100 ASCII letters, digits, `-` or `_`, so that two fit in a file's name.
- Anything in the group's checkpoints/, messages/, checksums/, printing/ or attempts/ that isn't needed is removed at each start, save, finish and recovery. A checkpoint is kept only if some solver's crash would lead back to it. An abandoned attempt keeps its folder, and so its copy of the checkpoint, until it has stopped.
- A command waits as long as it takes for recovery.lock, whatever its `--wait`, and says so on standard error after 10 s.
- If a group's folder is removed, moved or replaced, its `run`s and their solvers' commands stop with an error, so a save on SIGTERM fails too. If only the link that `run` was given comes to lead elsewhere, that `run` stops with an error, but its solver's commands still reach their own group. Either way they leave the group that's now there alone.
- A ledger that's missing or damaged is an error, and so is one that comes to have other solvers while a command is using it.
- A file whose entry in checksums/ is lost counts as damaged. One that's damaged after it was checked, while it's being handed over, is still an error, but by then the receive has counted or the attempt has begun.
- If the program from before checksums changes a ledger again, all the files that the group has by then go unchecked. Any later one from before `--peek` calls a newer ledger damaged.

### Running a solver
- A solver's descriptor 3 is its lock, which it may close but mustn't unlock. A solver that hangs hasn't crashed.
- A solver that `run` stops, for a signal or for an error of its own, has crashed as far as the others can tell. Once `run` is stopping a solver, an exit with 0 isn't a finish. A second SIGINT kills `run` itself, and the solver with it. So does the first signal, after 10 s, if `run` is stuck on a print that nobody reads.
- Whatever a solver leaves running, however it exits, is part of the attempt, so the finish or the crash counts only after its 5 s. What still runs is then killed with no SIGTERM, the warning comes at most once an hour, and an exit with 0 is still a finish. That's the job of the solver's parent process, `stet-exec`. If that is killed, the solver's children outlive it, and may run beside the next attempt.
- A finish waits only for room, and is tried again every half second. A full disk, a quota and a limit on the size of files all count as no room. Any other error stops `run`, and the finish becomes a crash. `run` waits in the same way for the last write by which it makes sure that its solver is done. Starting an attempt, or reporting a crash, doesn't wait.

### Sending, receiving and saving
- `send` and `save` take only a regular file, because a pipe looks complete even if its writer died.
- A send to a solver that's done counts and exits with 0, but no copy is kept.
- A send or a receive that's ended by SIGTERM, SIGINT or SIGHUP hasn't counted, because one that has counted ignores them and runs to its end. They do end a peek while it prints.
- A solver that was told of a sender's finish, with or without `--peek`, goes back if that finish is undone.
- A receive that counts and doesn't print all of its message has lost it, whatever the cause. So has one that's killed just after its last byte, since that looks the same, or that's still printing when its solver has exited and the 5 s are up. The attempt's later commands exit with 5, its exit with 0 isn't a finish, and it uses one restart. `run` notices within half a second, if no command does first. A receive that fails without counting spoils nothing.
- A peek ties its solver to the message from just before it prints, even if it then prints nothing. Only the first peek at a message can get an overlapping save refused, and a peek that's still printing holds up no save or finish.
- A message that was only peeked at isn't listed among those that a solver gets "again" after a rollback. If its receiver is done, `status` says that it was never read.
- A 6 comes after 5, and before 3, 4 and the error for a missing or damaged message. It's judged at the moment when the receive would count, and never waits for another solver's save or sets out to mend a checkpoint that's already spoiled. It's only advice: it isn't a crash, it gets no overlapping save refused, and a plain `receive` still delivers.

### `secure`
- It first recovers from any crash that's due, and that's no loss. Several may run at once. Each asks afresh, and is judged by its own request.
- An attempt stays asked until a save of its own counts, or it ends, however `secure` itself ends. A later attempt isn't asked. `status` doesn't say that an attempt is asked once it has crashed, even while the recovery is still due.
- A plain receive can keep it waiting even after all have saved, since the checkpoint that follows may need a message whose sender hasn't saved since.
- It can't see what a solver has computed. So an attempt that it asked has lost work whenever it goes back to before the request, even if it had only just saved. It names every solver that has lost some by the time that it looks.
- It checks the files only once the work is safe, so one that exits with 3 or reports a loss says nothing of damage. It checks those that are needed then, and next those that were stored meanwhile. Any that are stored during that second check go unchecked, since a busy group would never let it end.
- The check holds up no solver and sends nobody back, and `--wait` doesn't cut it short. A file that can't be read counts as damaged, one from before checksums only has to be there, and one that stops being needed meanwhile is no error.
