# Notes

## Open questions about the spec
- May package.stet's limit on files be dropped, for a disk that's slow even to rename a file? Under
  that limit, Stet's runtime stops the whole server for the one rename in each checkpoint, so rule
  15 has that exception. The limit is kept for now, since it confines the server to its folder.
- Should a JOIN that gets `try_later` because the server is full end its worker's silence? For now
  it doesn't, despite rule 10: the caller is turned away before its line is read.

## Rules that must always hold
1. No worker receives parameters while its clock is more than the slowest live worker's clock plus
   s, and a worker within that bound isn't kept waiting.
2. The version for clock c averages exactly the gradients that live workers pushed for clock c, and
   counts each of them once.
3. Encoding a 16-bit value to 32 bits and back returns the same bits, unless it's a NaN.
4. Removing a dead worker never lowers the slowest clock, and nor does a worker that comes back.
5. A checkpoint that was confirmed survives a crash, and gives back exactly the parameters it took.
   When it's confirmed, it's where a restart looks.
6. Only a worker can push under its name, and only an operator can watch, remove or checkpoint.
7. Connections that are left silent between requests never keep a configured worker or operator out
   for more than about 5 seconds.
8. Making way never closes the connection on which a worker or an operator signed in last, and never
   loses the reply to a request that was carried out.
9. The server never runs with a token of under 16 bytes, and never prints a token when it refuses to
   start.
10. A time-out never takes a worker that was heard from within `--worker-timeout` or is holding
    nobody back, and never leaves fewer live than `--min-workers`. A worker whose JOIN reached the
    server in time was heard from, however long the line then waits to be read.
11. A time-out never drops a gradient that got `OK`.
12. A worker that meets the conditions for a time-out (README.md) times out within a second of when
    the first lines that were then waiting have been read, even if no further request arrives from
    anyone. Later callers and silent ones never put it off.
13. The bytes of a reply to PARAMETERS are exactly those of the version that it names, even if
    clocks are applied while they're being sent.
14. Reading the parameters never changes a clock, a gradient or a version.
15. Checkpoints never cost a worker its request or its connection, however many are asked for, and
    no worker waits while one is written or synced.
16. After a stop that exits with 0, a restart has every clock that was applied, bit for bit.

## Other rules
- Every worker that the server is configured with is live from each start, so the first to connect
  can't train on its own shard alone. One that disconnects stays live until an operator removes it
  or it times out.
- A removed worker's gradients for open clocks are dropped. Clocks that were already applied stay.
- A pull gets the newest version. Version v is the parameters after clocks 0 to v - 1 were applied,
  so a pull for clock c gets a version from c - s to c.
- A worker that was removed or timed out may JOIN again, on a new connection, and comes back at the
  slowest clock. A restart also makes it live. To shut one out for good, restart without its token.
- A refused REMOVE of a worker that timed out leaves it `timed_out`.
- A JOIN only ends a silence once its whole line has arrived, since the token says whose it is. A
  request that's cut short by the end of its connection counts until then.
- With `--worker-timeout`, a newcomer is never turned away for having waited too long, since it may
  have a JOIN. Without it, an overloaded server gives those `try_later`.
- On a system other than Linux, an unbroken stream of callers can delay a time-out by a minute more.
- Each pull's wait is timed by itself. One whose connection ends or is replaced is no longer held
  back, and a pull that's sent again starts from nothing.
- The log warns once for each clock at which only `--min-workers` prevents a time-out, even if that
  ends and happens again, or is true of several workers.
- A step that overflows is applied, so one huge but finite gradient can make a parameter infinite.
  Every pull, PARAMETERS and checkpoint then gets `overflow`. The version before it is seldom worth
  keeping, and the way back is a checkpoint.
- A checkpoint holds only the version. After a restart every configured worker is live at that
  clock, even one that was removed or timed out, and gradients for open clocks have to be pushed
  again.
- A checkpoint is only taken when an operator asks, and at a stop. None is ever deleted, but a start
  removes the hidden file that's left if a crash or a stop interrupts one.
- A stop gives requests up to 4 seconds, and then waits for its save for as long as the disk takes.
  A second Ctrl-C ends it without waiting.
- To keep rule 16, a stop saves its version again if that file has been moved away, and exits with 1
  if the whole folder has, even when there was nothing to write. At version 0 there's nothing to
  lose, so it exits with 0.
- The folder of checkpoints is opened once. While `--checkpoints` doesn't lead to it, by its name or
  by a link, nothing is saved and training goes on. If it's moved during a save, that checkpoint
  goes with it, and gets `not_saved`.
- The server won't start if the newest checkpoint is damaged or has another number of parameters, or
  if another server is using the folder.
- It won't start unless workers × (s + 4) + 2 copies of the parameters fit in 70% of its memory
  limit, which is STET_MEMORY or else the container's or the machine's. A copy counts as 4.5 bytes
  for each parameter, and 128 more.
- It won't start without room for a connection for each worker and operator, and one more. There's
  room for two in each MiB of its memory limit, as far as `ulimit -Hn` allows.
- When it's full, a new connection takes the place of one that hasn't signed in or has been
  replaced, once that has been silent for about 5 seconds. A replaced one otherwise stays open, and
  its 24 hours of silence (below) may count from when it was replaced.
- An operator's earlier connections make way too, but only between requests, and otherwise work as
  the latest does. That holds even once the latest has closed. An operator is a name, so all of one
  name's tokens count together.
- The 5 seconds may count from when the later connection signed in. A worker's connection that's
  replaced partway through a push keeps its place until that push ends.
- When memory is short, a PARAMETERS waits for its turn, as a large pull or push does, and then
  takes the newest version. One that can't get any for up to a minute ends with `try_later`. A
  transfer that stalls may then be ended within seconds.
- Checkpoints are saved one at a time, and each takes the version that's newest at its turn. One
  that gets no turn in a minute ends with `try_later`. So does one at once, if others are waiting on
  all of the connections that there's room for beyond those needed to start.
- Operators' PARAMETERS never take the memory that's set aside for training. Two are sent at once,
  and one more for each copy of the parameters that fits beyond what's needed to start. Others wait
  for up to a minute, and then end with `try_later`. The one that takes the last place is ended if
  its client reads nothing for about 3 seconds.
- A worker's refused PARAMETERS is logged, as its other refused requests are. An operator's isn't.
- Training never waits for the log. If standard error fails or isn't read in time, lines are
  dropped, and a later line says how many.
- It exits with 2 for a bad setting, and 1 for any other failure.
- A worker's name has 1 to 64 letters, digits, `-`, `_` and `.`. No token may be both a worker's and
  an operator's, or two workers'.
- A token has 16 to 16,384 bytes, and may have spaces inside it. The error for a short one names the
  setting and the least length, and neither half of the pair.
- A loss has to be a finite number, or the push is a `bad_request`.
- A pull waits with no time limit. A signed-in connection is closed after 24 hours of silence
  between requests, or 60 seconds in the middle of one. Before it signs in, the limit is 60 seconds.
