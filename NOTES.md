# Notes

## Rules that must always hold
1. After a recovery, no solver remembers receiving, or peeking at, a message that its sender hasn't sent.
2. Nobody rolls back further than consistency requires.
3. A file left from an abandoned attempt is never accepted as a new message.
4. Every message that's still owed is delivered, once and in order, however often it has been peeked at. A solver that's done is owed nothing.
5. A checkpoint or a message is cleared only if no recovery can ever need it.
6. A kill or a power cut at any moment, even during a recovery, leaves a group that can carry on.
7. A solver is handed exactly the bytes that were sent or saved, or an error. Only files from before the group kept checksums go unchecked.
8. Nothing that an attempt does after losing a message ever counts.
9. If every receive in a group, peeks included, has `--or-save`, a solver's crash, alone, never sends it back past the checkpoint that it last saved or resumed from.
10. Once `secure` has exited with 0, nothing done before its request is ever undone. A save answers the request if it counts after it, so this doesn't cover what a solver computes during a background save.
11. A save that has counted is never replaced by one that began before it.
12. Unless `run` itself is killed, it never kills its solver without SIGTERM and 5 s first.

## Other rules
- Solvers run under the supervisor, on one machine, as one user.
- `init` needs a new or empty folder, and fixes the group's solvers for good. It refuses a group that has lost its ledger, since the next sweep would remove its checkpoints. A name is 1 to 100 ASCII letters, digits, `-` or `_`, so that two fit in a file's name.
- Anything in the group's checkpoints/, messages/, checksums/, printing/ or attempts/ that isn't needed is removed at each start, save, finish and recovery. That includes the last checkpoint of a solver that has finished for good, so a solver syncs its results elsewhere before it exits. An abandoned attempt keeps its folder, and so its copy of the checkpoint, until it has stopped.
- A solver that has finished still goes back if it used an abandoned message, and so does any solver that `receive` told of its end, with or without `--peek`.
- A solver is stopped by SIGTERM, and SIGKILL 5 s later. Whatever it leaves running when it exits, however it exits, is part of the attempt, and gets 5 s to end by itself. So the finish or the crash counts only after that. What still runs is then killed with no SIGTERM, and a line on standard error says so, at most once an hour. That's the job of its parent process, `stet-exec`. If that is killed, the solver's children outlive it, and may run beside the next attempt.
- A solver whose receive is still printing when those 5 s are up has lost that message, unless that's a peek. So has one whose receive is killed just after its last byte, since that looks the same. The supervisor notices a loss within half a second, if no command does first.
- A finish waits only for room, and is tried again every half second. A full disk, a quota and a limit on the size of files all count as no room. Any other error stops `run`, and the finish becomes a crash. `run` waits in the same way for the last write by which it makes sure that its solver is done. Starting an attempt, or reporting a crash, doesn't wait.
- A command waits as long as it takes for recovery.lock, and says so on standard error after 10 s.
- SIGINT, SIGTERM or SIGHUP to `run` stops its solver, which counts as a crash for the others. A second SIGINT kills `run` itself, and the solver with it. So does the first signal, after 10 s, if `run` is stuck on a print that nobody reads. A solver that hangs hasn't crashed.
- A solver gets no standard input, since that couldn't be replayed. Its descriptor 3 is its lock, which it may close but mustn't unlock.
- `send` and `save` take only a regular file, because a pipe looks complete even if its writer died.
- If a group's folder is removed, moved or replaced, its `run`s and their solvers' commands stop with an error, so a save on SIGTERM fails too. If only the link that `run` was given comes to lead elsewhere, that `run` stops with an error, but its solver's commands still reach their own group. Either way they leave the group that's now there alone.
- A checkpoint, message or ledger that's missing or damaged is an error, and is never skipped. No spare checkpoint is kept. A ledger that comes to have other solvers while a command is using it is an error too.
- A file whose entry in checksums/ is lost counts as damaged. One that's damaged after it was checked, while it's being handed over, is still an error, but by then the receive has counted or the attempt has begun.
- A receive with `--or-save` that has reason to exit with 6 does so even if its next message is missing or damaged. The error comes when it asks again.
- `secure` can't see what a solver has computed. So an attempt that it asked has lost work whenever it goes back to before the request, even if it had only just saved. It names every solver that has lost some by the time that it looks.
- `secure` also exits with 1 for any other error, such as a full disk. Its `--wait` doesn't cut short a wait for recovery.lock.
- `secure` checks the files only once the work is safe, so one that exits with 3 or reports a loss says nothing of damage. It checks those that are needed then, and next those that were stored meanwhile. Any that are stored during that second check go unchecked, since a busy group would never let it end. A file that can't be read counts as damaged.
- `status` doesn't say that an attempt is asked to save once it has crashed, even while the recovery is still due.
- A peek ties its solver to the message from just before it prints, so the solver goes back if that's abandoned, even if the peek printed nothing.
- A message that was only peeked at isn't listed among those that a solver gets "again" after a rollback. If its receiver is done, `status` says that it was never read.
