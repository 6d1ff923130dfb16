# Notes

## Open questions
- SPEC.md doesn't say how a solver is told to go back. Here each solver runs under a supervisor, which stops it and starts it again from the checkpoint. Can every solver be restarted like that?
- SPEC.md doesn't say where the solvers run. Here they share one folder on one Linux machine. A network file system hasn't been tried.

## Rules that must always hold
1. After a recovery, no solver remembers receiving a message that its sender hasn't sent.
2. Nobody rolls back further than consistency requires.
3. A file left from an abandoned attempt is never accepted as a new message.
4. Every message that's still owed is delivered, once and in order.
5. A checkpoint or a message is cleared only if no recovery can ever need it.
6. A kill or a power cut at any moment, even during a recovery, leaves a group that can carry on.
