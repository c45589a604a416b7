// Why a request was refused. The client gets "ERR" and the case's name, and training is unchanged.
pub type Refusal =
  | not_live       // There's no live worker with that name.
  | timed_out      // The worker isn't live because it timed out, so it should join again.
  | replaced       // The worker has since joined on another connection.
  | wrong_clock    // That isn't the worker's clock.
  | too_far_ahead  // The worker is more than s clocks ahead of the slowest one.
  | wrong_size     // The gradient doesn't have one value for each parameter.
  | not_finite     // The gradient has an infinity or a NaN.
  | overflow       // A parameter is too large for the format.
  | stopping       // The server began to shut down while the pull was waiting.
  | not_saved      // The disk failed, the folder has moved, or a stop cut the save off.
