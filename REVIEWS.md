# Reviews

## 2027-01-07, at efb4523

**No bug was found.** All of this was tried on the built server:

- 75,000 drawn steps against a model written for this review, with takeovers, removals, waiting
  pulls, both formats, PARAMETERS from both roles, and restarts.
- Odd lines, losses and tokens, a token in the wrong role, repeated pushes, pipelined requests and
  half-closed connections. Rounding to `f16` matches Python's at every tie, and on each side of it.
- Training beside up to 200 fast or slow readers and repeated checkpoints, with up to 2^26
  parameters, mostly in the least memory that starts. No worker's request failed.
- Time-outs of a worker that stalls at each stage of a request, and while operators poll the largest
  model. Also a paused server, a full one, and connections left silent for two minutes.
- Kills during checkpoints. A checkpoint that's cut short, renamed or a link, and a folder that's
  shared, linked, moved or deleted. The log has all of 200,000 clocks, and README.md's examples work.

### For the owner to decide

README.md or NOTES.md names each of these, so none counts as a bug. Each was seen, and could hurt.

1. **A normal stop loses all training since the last CHECKPOINT.** After 5 clocks, SIGTERM and a
   restart, STATUS gives version 0. Should a stop take a checkpoint?
2. **One huge gradient ends the run.** With one worker and a rate of 1, two pushes of (3e38, 1) each
   get `OK`. Then PULL, PARAMETERS and CHECKPOINT all get `overflow`. Should such a step be refused?
3. **A worker that can't push holds the others back despite `--worker-timeout`.** One whose loss is
   `nan` gets `bad_request` and is disconnected. If it joins again, as README.md says to after a
   broken connection, it's never silent and never times out. Joining also undoes a REMOVE.
4. **A worker can time out while it's still receiving its pull.** With `--worker-timeout 2`, one that
   read a 400 KB reply steadily over 5 seconds got `timed_out` for its push. So did one that read
   8 MB over 20 seconds. Its silence begins once the operating system has taken the last bytes.
5. **With s = 0, a worker can't score just after its push.** Its PARAMETERS gets `too_far_ahead`
   until the others have pushed. This is the open question in NOTES.md.
6. **In the least memory, operators' readings get in each other's way.** With 2^23 parameters, two
   that read at 400 KB/s left a third with `try_later` after 60 seconds. And the second of two was
   reset for pausing 6 seconds, though the first had finished and nobody was waiting.
7. **An operator's busy connections can keep a worker out.** With room for 32, and 32 that each sent
   STATUS every second, a worker's JOIN got `try_later`. It got in once they fell silent.
8. **If the folder of checkpoints is moved aside, confirmed checkpoints go with it.** With a new
   folder in its place, CHECKPOINT got `OK 10` and left that one empty, so a restart wouldn't find it.

### What's called proved

Two slips, made in a scratch copy, left every claim proved. The committed code has neither, and
README.md now names both gaps.

- An operator's PARAMETERS also takes a checkpoint. No claim says that only CHECKPOINT saves a file.
- A worker's latest connection takes itself for a replaced one. It can then count as silent during
  a request, and make way for a newcomer. No claim says when a connection may decide that.
