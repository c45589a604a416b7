// The rules of a training run. Nothing here waits or uses a port.
//
// These methods run on the shared state, where a panic would end the server.
must only panic explicitly

import ./refusal { Refusal }
import ./vectors { Vector }

pub type Name = Text where is_name(it)

fn is_name(text: Str) -> Bool {
  1 <= text.size <= 64
    and text.bytes.all(c => c is 'a'..='z' | 'A'..='Z' | '0'..='9' | '-' | '_' | '.')
}

pub type Worker {
  pub readonly name: Name,
  pub readonly clock: Int,  // The clock that it pushes next.
}

// The parameters after clocks 0 to `number - 1` have been applied.
pub data Version { number: Int, parameters: Vector }

pub type Training {
  pub readonly version: Version,
  pub readonly workers: List<Worker> = [],  // The live ones.
}
  // No worker is listed twice.
  claim every i in 0..@workers.size {
    every j in 0..i { @workers[i].name != @workers[j].name }
  }

pub fn Training.new(version: Version) -> Training { Training { version } }

fn Training.find(self, name: Str) -> Size? { @workers.find_where(worker => worker.name == name) }

// Makes a worker live if it isn't, and returns its clock.
pub fn Training.join(edit self, name: Name) -> Int {
  if @find(name) is some(index) { return @workers[index].clock }
  @workers.push(Worker { name, clock: @version.number })
  @version.number
}

pub fn Training.pull(self, name: Str, clock: Int) -> Version {
  index = @find(name) else fail Refusal.not_live
  if clock != @workers[index].clock { fail Refusal.wrong_clock }
  @version
}
