// The rules of a training run. Nothing here waits or uses a port.
//
// These methods run on the shared state, where a panic would end the server.
must only panic explicitly

pub type Name = Text where is_name(it)

fn is_name(text: Str) -> Bool {
  1 <= text.size <= 64
    and text.bytes.all(c => c is 'a'..='z' | 'A'..='Z' | '0'..='9' | '-' | '_' | '.')
}

pub type Worker {
  pub readonly name: Name,
  pub readonly clock: Int,  // The clock that it pushes next.
}

pub type Training {
  pub readonly version: Int = 0,            // How many clocks have been applied.
  pub readonly workers: List<Worker> = [],  // The live ones.
}
  // No worker is listed twice.
  claim every i in 0..@workers.size {
    every j in 0..i { @workers[i].name != @workers[j].name }
  }

pub fn Training.new() -> Training { Training {} }

// Makes a worker live if it isn't, and returns its clock.
pub fn Training.join(edit self, name: Name) -> Int {
  if @workers.first_where(worker => worker.name == name) is some(worker) { return worker.clock }
  @workers.push(Worker { name, clock: @version })
  @version
}
