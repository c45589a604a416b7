# Notes

## Open questions about the spec
- **Who is live before anyone has connected?** Every worker that the server is configured with is
  live from each start, so the first to connect can't train on its own shard alone. A worker that
  disconnects stays live until an operator removes it.
- **Do a removed worker's gradients count?** Not for a clock that was still open when it was
  removed, since the average is of what live workers pushed. Clocks that were already applied stay.
- **Which version does a pull get?** The newest. Version v is the parameters after clocks 0 to v - 1
  were applied, so a pull for clock c gets a version from c - s to c.

## Rules that must always hold
1. No worker receives parameters while its clock is more than the slowest live worker's clock plus
   s, and a worker within that bound isn't kept waiting.
2. The version for clock c averages exactly the gradients that live workers pushed for clock c, and
   counts each of them once.
3. Encoding a 16-bit value to 32 bits and back returns the same bits, unless it's a NaN.
4. Removing a dead worker never lowers the slowest clock, and nor does a worker that comes back.
5. A checkpoint that was confirmed survives a crash, and gives back exactly the parameters it took.
6. Only a worker can push under its name, and only an operator can watch, remove or checkpoint.
