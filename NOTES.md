# Notes

## Rules that must always hold
1. No worker receives parameters while its clock is more than the slowest live worker's clock plus
   s, and a worker within that bound isn't kept waiting.
2. The version for clock c averages exactly the gradients that live workers pushed for clock c, and
   counts each of them once.
3. Encoding a 16-bit value to 32 bits and back returns the same bits, unless it's a NaN.
4. Removing a dead worker never lowers the slowest clock, and nor does a worker that comes back.
5. A restart loses nothing that was promised. A checkpoint is where a restart looks when it's
   confirmed, survives a crash, and gives back exactly the parameters it took. After a stop that
   exits with 0, a restart has every clock that was applied, bit for bit.
6. Only a worker can push under its name, and only an operator can watch, remove or checkpoint.
7. Connections that are left silent between requests never keep a configured worker or operator out
   for more than about 5 seconds. But making way never closes the connection on which a worker or an
   operator signed in last, and never loses the reply to a request that was carried out.
8. The server never runs with a token of under 16 bytes, and never prints a token when it refuses to
   start.
9. A time-out never takes a worker that was heard from within `--worker-timeout` or is holding
   nobody back, never leaves fewer live than `--min-workers`, and never drops a gradient that got
   `OK`. A worker whose whole JOIN line reached the server in time was heard from, however long the
   line then waits to be read. The exception is a JOIN that a full server turns away. That line is
   never read, so it doesn't end a silence.
10. A worker that meets the conditions for a time-out (README.md) times out within a second of when
    the first lines that were then waiting have been read, even if no further request arrives from
    anyone. Later callers and silent ones never put it off. The exception is on a system other than
    Linux, where an unbroken stream of callers can delay it by a minute more.
11. Reading the parameters never changes a clock, a gradient or a version. The bytes of the reply
    are exactly those of the version that it names, even if clocks are applied while they're sent.
12. Checkpoints never cost a worker its request or its connection, however many are asked for, and
    no worker waits while one is written or synced. The exception is each checkpoint's one rename,
    which pauses the whole server if it's slow. That's the price of package.stet's limit on files,
    which confines the server to its folder.

## Other rules

### Training
- Every configured worker is live from each start, even one that had been removed or had timed out,
  since a checkpoint holds only the version. So the first to connect can't train on its own shard
  alone, and the way to shut a worker out for good is to restart without its token.
- A loss has to be a finite number, or the push is a `bad_request`.
- A step that overflows is applied, so one huge but finite gradient can make a parameter infinite.
  Every pull, PARAMETERS and checkpoint then gets `overflow`. The version before it is seldom worth
  keeping, and the way back is a checkpoint.

### Time limits
- A pull waits with no time limit. Once its connection ends or is replaced, it no longer counts as
  held back, so a pull that's sent again is timed from nothing.
- A signed-in connection is closed after 24 hours of silence between requests, which for a replaced
  one may count from when it was replaced. The limit is 60 seconds in the middle of a request, and
  before it signs in.
- An overloaded server gives `try_later` to a newcomer that has waited too long, unless
  `--worker-timeout` is set, since that newcomer may have a JOIN.

### Making way
- When the server is full, a newcomer takes the place of a connection that has been silent for about
  5 seconds, and that either hasn't signed in or belongs to someone who has since signed in again.
  The 5 seconds may count from that later sign-in. An operator's connection only makes way between
  requests, and a worker's that's replaced partway through a push keeps its place until that ends.
- An operator is a name, so all of one name's tokens count together. Its earlier connections work as
  its latest does until they make way, and they can make way even once the latest has closed.

### Memory and connections
- The server won't start unless workers × (s + 4) + 2 copies of the parameters fit in 70% of its
  memory limit, which is STET_MEMORY or else the container's or the machine's. A copy counts as 4.5
  bytes for each parameter, and 128 more.
- It won't start without room for a connection for each worker and operator, and one more. There's
  room for two in each MiB of its memory limit, as far as `ulimit -Hn` allows.
- A request that needs memory or a turn waits for up to a minute, and then ends with `try_later`. A
  PARAMETERS or a checkpoint takes the version that's newest when its wait ends.
  - A large pull, push or PARAMETERS waits while memory is short. A transfer that stalls may then be
    ended within seconds.
  - Operators' PARAMETERS never take the memory that's set aside for training. Two are sent at once,
    and one more for each copy of the parameters that fits beyond what's needed to start. The one
    that takes the last place is ended if its client reads nothing for about 3 seconds.
  - Checkpoints are saved one at a time. One gets `try_later` at once if others are waiting on all
    of the connections that there's room for beyond those needed to start.

### Checkpoints and stops
- A checkpoint is only taken when an operator asks, and at a stop. None is ever deleted, but a start
  removes the hidden file that's left if a crash or a stop interrupts one.
- A stop gives requests up to 4 seconds, and then waits for its save for as long as the disk takes.
  A second Ctrl-C ends it without waiting.
- The folder of checkpoints is opened once. While `--checkpoints` doesn't lead to it, by its name or
  by a link, training goes on but nothing is saved. If it's moved during a save, that checkpoint
  goes with it, and gets `not_saved`.
- To keep rule 5, a stop saves its version again if that file has been moved away, and exits with 1
  if the whole folder has, even when there was nothing to write. At version 0 there's nothing to
  lose, so it saves nothing and exits with 0.

### Starting
- The server exits with 2 for a bad setting, and with 1 for any other failure.
- It won't start if the newest checkpoint is damaged or has another number of parameters, or if
  another server is using the folder.
- A worker's name has 1 to 64 letters, digits, `-`, `_` and `.`.
- A token has up to 16,384 bytes, and may have spaces inside it. No token may be both a worker's and
  an operator's, or two workers'. The error for a short one names the setting and the least length,
  and neither half of the pair.

### The log
- A worker's refused request is logged, unless the refusal closes its connection. An operator's
  refused PARAMETERS isn't.
- Training never waits for the log. If standard error fails or isn't read in time, lines are
  dropped, and a later line says how many.
