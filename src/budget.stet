// Shares out the server's memory and connections, so that training never runs short of either.
//
// It's all settled at the start. If pushes were refused once memory ran short, the fast workers'
// gradients could leave no room for the slow one's, which are what frees them.
//
// Memory is counted in copies of the parameters, and its limit has two parts:
// - The first 70% has to hold training at its worst, which includes one checkpoint. Each copy that
//   fits there beyond that is a place for one more of the operators' readings.
// - The other 30% holds the connections themselves, which take about 5%, and the first two
//   readings. Training counts as at least 6 copies, so those two take under a quarter.
//
// Each worker and operator has a connection, and there's one more for a takeover. Checkpoints that
// are waiting may hold the rest. Anyone's earlier connections make way, so they aren't counted.
import server/config
import ./training { Staleness }
import ./vectors { VectorSize }

// The listener fills half of the memory with connections, going by this size. It's about ten times
// what one takes before it signs in, so that a crowd of strangers can't take training's part.
pub const memory_per_connection = 256 << 10

// This many readings fit beside training, even in the least memory that the server starts with.
pub const least_readings = 2

// How much of the server operators may take without getting in the workers' way.
pub data Room {
  readings: Int,     // how many may be sent at once
  checkpoints: Int,  // how many connections may be waiting for one
}

// A `slots.Limit` keeps a count for each key. All operators share the room, so they use one key.
pub const all_operators = ""

// What has to fit.
pub data Demand { parameters: VectorSize, staleness: Staleness, workers: Size, operators: Size }

// Returns what's left for operators, and fails if training itself doesn't fit.
pub fn share_out(demand: Demand, max_connections: Int) -> Room {
  if not demand.has_memory(extra_copies: 0) {
    fail config.invalid(
      "--staleness",
      "there isn't memory for {demand.copies()} copies of {demand.parameters} parameters",
    )
  }

  needed = demand.connections()
  if needed > max_connections {
    fail config.invalid(
      "WORKER_TOKENS",
      "{needed} connections are needed, and there's only memory or file descriptors for {max_connections}",
    )
  }

  Room {
    readings: least_readings + demand.spare_copies(),
    // Even with none to spare, one checkpoint can use the connection that its operator is due.
    checkpoints: max(max_connections - needed, 1),
  }
}

// A live worker that couldn't connect would hold the others back for good. The extra connection
// lets a worker take over from its old one.
fn Demand.connections(self) -> Int { @workers + @operators + 1 }

// Each worker has up to s + 1 open gradients, and a request in transit takes as much as 3 more. A
// step holds two versions. The slowest worker has no open gradient, which leaves a copy for a
// checkpoint's file. Encoding that briefly takes another, but never during a step.
fn Demand.copies(self) -> Int { @workers * (@staleness + 4) + 2 }

// An allocation is rounded up, and each open gradient has some bookkeeping beside its values.
fn Demand.copy_size(self) -> Int {
  values_size = 4 * @parameters
  values_size + values_size / 8 + 128
}

// Whether training and this many more copies fit in the first 70%.
fn Demand.has_memory(self, extra_copies: Int) -> Bool {
  (@copies() + extra_copies).checked_mul(@copy_size()) is some(bytes)
    and config.has_memory_for_growth(bytes)
}

// The memory limit can't be read, so this searches for the most copies that fit.
fn Demand.spare_copies(self) -> Int {
  var spare = 0
  for bit in reverse 0..32 {
    if @has_memory(extra_copies: spare + (1 << bit)) { spare += 1 << bit }
  }

  spare
}
