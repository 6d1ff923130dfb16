# Reviews

## 2027-01-09, of e0ba5d0
**No bug found.**

### What I tried
All of it was on the built program, with real processes.
- 200 random runs of up to 250 steps, with 2 to 4 solvers, against a model written for this review: sends (also to oneself), receives, peeks, `--or-save`, saves, kills, finishes, output to /dev/full, and peeks by old attempts. Every output, exit code and restart point agreed, and nothing was left to clear at the end.
- Four rings of three solvers that peek and save at random, while they and their `run`s were killed and `secure` ran beside them. Each got just what its neighbor had sent. Four receives and four peeks at once took 400 messages exactly once.
- Peeks into a closed, full, read-only, non-blocking or size-limited output, 600 with SIGKILL at a random moment, one during a rollback, and a message swapped or removed after its first peek.
- Links among the group's files, a group inside another, one written before `--peek`, paths and arguments that aren't UTF-8, /proc files as messages, odd `--wait`s, `nohup`, and SIGTERM to a whole run at once.
- A 2.2 GB message (its first line took 0.3 s), 20,000 waiting (a peek took 2 ms, and a save 22 ms), and a ring of 60 (a save took 36 ms at most).

I didn't try a real power cut, a full disk under the group, or a user other than root.

### For the owner to decide
None of these breaks SPEC.md, README.md or NOTES.md, but each could hurt a user. The worst is first.
1. **Should `secure` check the files that a restart would need?** a sends b `one`, the message's file is changed to `onf`, and both save while `secure` waits. It prints `secured`, and exits with 0. With the runs stopped and b's only checkpoint overwritten, it does the same, and b's next `run` then fails on the damage. No spare checkpoint is kept. An operator who trusts `secured` reboots, and learns of the damage when no solver has that state in memory any more.
2. **Should a peek tie a solver to the message, even if it printed nothing?** (NOTES.md's open question.) a sends b `one`. b's peek into /dev/full exits with 1, b saves, and a crashes. b goes back to the beginning, and its checkpoint is gone, though it never saw a byte. And in the ticket's own use, deck peeks at loads that it doesn't want yet, so wind's crash can cost it every checkpoint since.
3. **A small message can be dropped without warning.** `together receive a | sleep 0.2` exits with 0, the attempt carries on, and the message is used up. So the mistake that the ticket describes, a receive piped into `head`, is caught only for large messages. README.md says so.
4. **A solver's last output can be lost while it counts as done.** With `bash -c 'exec > >(sleep 0.1; cat > out); echo result'` as the solver, the writer is killed and `out` is never made. `run` warns in one line, and exits with 0. `exec > >(tee log)` has the same shape. NOTES.md says so.
5. **A solver that exits with 0 on SIGTERM is done for good,** if the signal went to it and not to its `run`. With `trap 'together save state; exit 0' TERM` and a `kill` of the solver, `run` exits with 0 and the new checkpoint is cleared. README.md asks for an error exit there.
6. **Two attempts can run at once if `stet-exec` is killed.** After SIGKILL to it, a child of attempt 1 went on appending to the results file beside attempt 2, and `run` exited with 0. NOTES.md says so.
7. **Nothing tells a waiting solver that its sender has given up.** After a used up its restarts, b's `receive a` still waited. And `--wait` doesn't cover recovery.lock: a peek with `--wait 0s` took 2.8 s while another process held it. NOTES.md says that of `secure` alone.
8. **A background save may keep a stale state,** as README.md warns. I raced `together save state &` with a receive 300 times, and never saw it.

## 2027-01-09, second review, of c7e2306
**One bug found.** It can cost unsaved work, but gives no wrong answer.

### Bug: a `run` that stops with an error kills its solver with no SIGTERM
**Input.** solver.sh saves when it's told to stop:

    trap 'echo work > state; together save state; exit 1' TERM
    sleep 60 & wait

Its group is reached through a link, which is then pointed at the next job:

    together init first a
    together init second a
    ln -s first current
    together run current a -- sh solver.sh &
    sleep 1
    ln -sfn second current
    wait
    together status first

**The right answer.** `run` exits with 1, as NOTES.md says, but the solver gets SIGTERM and its 5 s, so `status` has `checkpoints kept: 1`. NOTES.md says "A solver is stopped by SIGTERM, and SIGKILL 5 s later", with no exception, and README.md says that a solver may save then. `first` is sound, and the save does count if the solver is sent SIGTERM by hand after the link has changed.

**What it did,** five times out of five. The solver got SIGKILL at once, and its trap never ran. `status` has `checkpoints kept: none`, so its work is lost, and `run` doesn't say that it killed it. With a `kill` of `run` in place of the second `ln`, the checkpoint is kept.

The solver got no SIGTERM either when the group's folder was moved, when ledger.json was damaged for a second, when alive/a was removed, or when just one of `run`'s reads of the ledger failed (ENFILE, injected by strace).

### What I tried
All of it was on the built program, and where the first review didn't look.
- EIO, ENOSPC, EINTR, SIGKILL and SIGTERM at each system call of a send, a receive, a peek and a save, by strace: some 4,800 runs. No message was lost, repeated or garbled. A peek did hang when the runtime's `EPOLL_CTL_MOD` was made to fail with ENOSPC, which Linux gives only for an add. 36,000 peeks without that didn't.
- 8,000 sends and receives with SIGTERM, SIGINT or SIGHUP at a random moment. Each counted just if it exited with 0.
- 150 random groups that were begun by four earlier versions, two from before checksums, and then killed and upgraded. Every restart was consistent, and every delivery right.
- Stopping solvers under wrappers, `timeout`, `setsid` and pipes, and on a terminal. `run` with SIGCHLD ignored, signals blocked, closed or full streams, tight `ulimit`s, and odd names, arguments and paths.
- Root with all its capabilities dropped, so that permissions apply, with read-only files and folders and three umasks. I read the order of the syncs of `init` and `save` in strace.
- 5,000 restarts (no descriptor leaked), pipelines of 30 and 60 that keep 465 and 795 checkpoints (a save took 22 and 184 ms at most), 150 idle solvers (their `run`s use one core), and a 6 GB save over another (a neighbor's send waited 0.5 s at most).

I didn't try a real power cut, a disk that's really full, or another user.

### For the owner to decide
These are beside the first review's eight. The worst is first.
1. **Should a slow save be refused once a later one has counted?** a begins to save 1.5 GB of `step 10` in the background. `secure` asks, and a gets its 6 and saves a small `step 20`. `secure` prints `secured`. The first save then counts as checkpoint 2, and clears checkpoint 1. After a crash, a resumes from `step 10`, though both saves exited with 0. That breaks NOTES.md's rule 10 as it's worded. I don't count it as a bug only because README.md leaves out what's computed during a background save. It doesn't say that a save which has ended well can be undone.
2. **A file that changes during its save can be kept half old and half new.** I changed the first and then the last byte of a 400 MB file through `mmap` while it was being saved. The save exited with 0, the good checkpoint was cleared, and the solver resumed with the old first byte and the new last one. Ordinary writes were refused with `it's busy`, except one ahead of the copy that also made the file longer. README.md says to wait for each command, but not that the file has to stay as it is.
3. **Should a finish wait for room on the disk, as a recovery does?** a sends b a message, b takes it and saves, and a exits with 0. If the ledger's write then gets ENOSPC (injected), `run` says that the disk is full and exits with 1. a's finish becomes a crash, and both go back to the beginning. A solver's own results may be just what fills the disk.
4. **A solver that uses the terminal hangs, and nothing says why.** Under a `run` in the foreground, `read x < /dev/tty` (as for a password), `stty`, or any print under `stty tostop` never returns. `status` still says `in attempt 1`.
5. **Saves and sends that are cut short pile up until the attempt ends.** Three runs of `timeout 0.25 together save` on a 500 MB file, ended by SIGTERM or SIGKILL, left 713 MB in attempts/a.1. A later save didn't clear it.
6. **A private checkpoint's copy isn't private.** A state saved with mode 600 is stored so, but `$TOGETHER_CHECKPOINT` has mode 644 under umask 022.
7. **A backup that drops empty folders can't carry on.** Without messages/, `run` starts the solver, but its send fails with `no such file or folder`.
