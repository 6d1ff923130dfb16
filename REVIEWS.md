# Reviews

## 2027-01-09, of e0ba5d0
**No bug found.**

### What I tried
All of it was on the built program, with real processes.
- 200 random runs of up to 250 steps, with 2 to 4 solvers, against a model written for this review: sends (also to oneself), receives, peeks, `--or-save`, saves, kills, finishes, output to /dev/full, and peeks by old attempts. Every output, exit code and restart point agreed, and nothing was left to clear at the end.
- Four rings of three solvers that peek and save at random, while they and their `run`s were killed and `secure` ran beside them. Each got just what its neighbor had sent. Four receives and four peeks at once took 400 messages exactly once.
- Peeks into a closed, full, read-only, non-blocking or size-limited output, 600 with SIGKILL at a random moment, one during a rollback, and a message swapped or removed after its first peek.
- Links among the group's files, a group inside another, one written before `--peek`, paths and arguments that aren't UTF-8, /proc files as messages, odd `--wait`s, `nohup`, and SIGTERM to a whole run at once.
- A 2.2 GB message (its first line took 0.3 s), 20,000 waiting (a peek took 2 ms, and a save 22 ms), and a ring of 60 (a save took 36 ms at most).

I didn't try a real power cut, a full disk under the group, or a user other than root.

### For the owner to decide
None of these breaks SPEC.md, README.md or NOTES.md, but each could hurt a user. The worst is first.
1. **Should `secure` check the files that a restart would need?** a sends b `one`, the message's file is changed to `onf`, and both save while `secure` waits. It prints `secured`, and exits with 0. With the runs stopped and b's only checkpoint overwritten, it does the same, and b's next `run` then fails on the damage. No spare checkpoint is kept. An operator who trusts `secured` reboots, and learns of the damage when no solver has that state in memory any more.
2. **Should a peek tie a solver to the message, even if it printed nothing?** (NOTES.md's open question.) a sends b `one`. b's peek into /dev/full exits with 1, b saves, and a crashes. b goes back to the beginning, and its checkpoint is gone, though it never saw a byte. And in the ticket's own use, deck peeks at loads that it doesn't want yet, so wind's crash can cost it every checkpoint since.
3. **A small message can be dropped without warning.** `together receive a | sleep 0.2` exits with 0, the attempt carries on, and the message is used up. So the mistake that the ticket describes, a receive piped into `head`, is caught only for large messages. README.md says so.
4. **A solver's last output can be lost while it counts as done.** With `bash -c 'exec > >(sleep 0.1; cat > out); echo result'` as the solver, the writer is killed and `out` is never made. `run` warns in one line, and exits with 0. `exec > >(tee log)` has the same shape. NOTES.md says so.
5. **A solver that exits with 0 on SIGTERM is done for good,** if the signal went to it and not to its `run`. With `trap 'together save state; exit 0' TERM` and a `kill` of the solver, `run` exits with 0 and the new checkpoint is cleared. README.md asks for an error exit there.
6. **Two attempts can run at once if `stet-exec` is killed.** After SIGKILL to it, a child of attempt 1 went on appending to the results file beside attempt 2, and `run` exited with 0. NOTES.md says so.
7. **Nothing tells a waiting solver that its sender has given up.** After a used up its restarts, b's `receive a` still waited. And `--wait` doesn't cover recovery.lock: a peek with `--wait 0s` took 2.8 s while another process held it. NOTES.md says that of `secure` alone.
8. **A background save may keep a stale state,** as README.md warns. I raced `together save state &` with a receive 300 times, and never saw it.
