# Reviews

## 2027-01-07, at efb4523

**No bug was found.** All of this was tried on the built server:

- 75,000 drawn steps against a model written for this review, with takeovers, removals, waiting
  pulls, both formats, PARAMETERS from both roles, and restarts.
- Odd lines, losses and tokens, a token in the wrong role, repeated pushes, pipelined requests and
  half-closed connections. Rounding to `f16` matches Python's at every tie, and on each side of it.
- Training beside up to 200 fast or slow readers and repeated checkpoints, with up to 2^26
  parameters, mostly in the least memory that starts. No worker's request failed.
- Time-outs of a worker that stalls at each stage of a request, and while operators poll the largest
  model. Also a paused server, a full one, and connections left silent for two minutes.
- Kills during checkpoints. A checkpoint that's cut short, renamed or a link, and a folder that's
  shared, linked, moved or deleted. The log has all of 200,000 clocks, and README.md's examples work.

### For the owner to decide

README.md or NOTES.md names each of these, so none counts as a bug. Each was seen, and could hurt.

1. **A normal stop loses all training since the last CHECKPOINT.** After 5 clocks, SIGTERM and a
   restart, STATUS gives version 0. Should a stop take a checkpoint?
2. **One huge gradient ends the run.** With one worker and a rate of 1, two pushes of (3e38, 1) each
   get `OK`. Then PULL, PARAMETERS and CHECKPOINT all get `overflow`. Should such a step be refused?
3. **A worker that can't push holds the others back despite `--worker-timeout`.** One whose loss is
   `nan` gets `bad_request` and is disconnected. If it joins again, as README.md says to after a
   broken connection, it's never silent and never times out. Joining also undoes a REMOVE.
4. **A worker can time out while it's still receiving its pull.** With `--worker-timeout 2`, one that
   read a 400 KB reply steadily over 5 seconds got `timed_out` for its push. So did one that read
   8 MB over 20 seconds. Its silence begins once the operating system has taken the last bytes.
5. **With s = 0, a worker can't score just after its push.** Its PARAMETERS gets `too_far_ahead`
   until the others have pushed. This is the open question in NOTES.md.
6. **In the least memory, operators' readings get in each other's way.** With 2^23 parameters, two
   that read at 400 KB/s left a third with `try_later` after 60 seconds. And the second of two was
   reset for pausing 6 seconds, though the first had finished and nobody was waiting.
7. **An operator's busy connections can keep a worker out.** With room for 32, and 32 that each sent
   STATUS every second, a worker's JOIN got `try_later`. It got in once they fell silent.
8. **If the folder of checkpoints is moved aside, confirmed checkpoints go with it.** With a new
   folder in its place, CHECKPOINT got `OK 10` and left that one empty, so a restart wouldn't find it.

### What's called proved

Two slips, made in a scratch copy, left every claim proved. The committed code has neither, and
README.md now names both gaps.

- An operator's PARAMETERS also takes a checkpoint. No claim says that only CHECKPOINT saves a file.
- A worker's latest connection takes itself for a replaced one. It can then count as silent during
  a request, and make way for a newcomer. No claim says when a connection may decide that.

## 2027-01-07, at 070fc0a

**One bug was found.** It needs `--worker-timeout`, and a crowd of new connections.

### Bug: a worker times out while its JOIN is waiting at the server

**Input.** There are workers a and b, with `--parameters 16777216 --staleness 0 --learning-rate 1
--worker-timeout 2`, and no memory limit is set.

1. Both join. a pushes all ones for clock 0, and its `PULL 1 f16` waits.
2. 30 scripts each loop: connect, sign in as an operator, read `PARAMETERS f16` in full, and close.
3. b sends ALIVE every half second, and gets `OK`.
4. Just after an ALIVE, b closes its connection and at once sends its whole JOIN line on a new one,
   as README.md says to when a connection breaks.

**The right answer** is `OK 0 16777216`, however late, with a's pull still waiting. NOTES.md says
that a JOIN ends a silence once its whole line has arrived, and rule 10 that a time-out never takes
a worker that was heard from in time. b was silent for about a millisecond. The listener may keep a
newcomer waiting, but that wait isn't the worker's silence.

**What it did,** in 3 runs of 6: the JOIN got `OK 1 16777216` after 2.3 to 2.8 seconds, and the log
had `worker timed out worker="b" clock=0 silence=2`. Version 1 was made from a's gradient alone, so
b's step is lost, and b got no `timed_out`. With 100 scripts and a time-out of 5 seconds, it
happened in 1 run of 5. A worker that kept its connection never timed out.

**The same, with no readers** (3 runs of 3). Configure 200 workers, with 2 parameters, s = 0 and
`--worker-timeout 2`, and have all join. One pushes for clock 0, and its pull for clock 1 waits.
After 0.3 seconds, send the server SIGSTOP. The other 199 close their connections and send JOIN on
new ones. After 3 seconds, send SIGCONT. Nobody should time out, but 36 to 75 did. None did with 100
workers or fewer, or when they sent ALIVE on their old connections.

README.md's proved rule that a worker isn't silent while the server is reading its request doesn't
cover a JOIN, and doesn't say so.

### What else was tried

All of this was on the built server, and found nothing more:

- 275 drawn sizes of run in the least memory that starts, with up to about 250 workers, either
  format or both, every gradient open, a removal, checkpoints and a restart.
- Leaks: 600,000 clocks that each had a waiting pull, and 150,000 takeovers and operators' visits.
- A time-out and a REMOVE that each apply 55 clocks of 2^24 parameters, beside a healthy worker. The
  log has all of 10,001 clocks that one REMOVE applies, even through a pipe.
- A disk whose syncs or renames fail or are slow (by strace), a limit on a file's size, and signals
  during the largest checkpoint. No confirmed checkpoint was lost.
- A folder with 1,100,000 checkpoints, or with other programs' files that look like them or like
  unfinished ones. Paths with links, `..` and odd characters, and `--initial` from a pipe.
- Standard error closed, full or never read. Strangers who trickle bytes into a full server, workers
  that read at 30 KB/s, a wrong size on a 256 MB push, odd tokens, and 20,000 drawn losses in STATUS.

### For the owner to decide

These follow from rules in README.md or NOTES.md, so none counts as a bug. Each was seen.

9. **Checkpoints that overlap on a slow disk can disconnect workers.** With 2 workers, s = 0, 2^22
   parameters and the least memory, two checkpoints that each took 40 seconds made a pull wait for 30
   and end with `try_later`. So did four in twice that memory. The example worker doesn't try again
   after that. A PARAMETERS that was due `too_far_ahead` "at once" waited and ended the same way.
   Should checkpoints leave training's memory alone, as operators' readings do?
10. **A script that closes its sending side doesn't get its turn.** In the least memory, of two that
    each sent CHECKPOINT and then half-closed, one got `try_later`. A half-closed connection's pull
    that has to wait gets no reply at all.
11. **A slow reader can be taken for a stalled one.** In the last place for readings, an operator who
    read steadily at 30 KB/s was reset after 4 seconds. At 60 KB/s it got everything.
12. **Pairs with a space or `;` between them start the server with one worker.** With WORKER_TOKENS
    as `a:TOKEN b:TOKEN`, all after the first colon is a's token, so neither intended token matches.
