// A slow model of training with one parameter, written from the spec's words. It keeps every
// gradient that was pushed, and works out each clock and version from that history.

pub type Who = a | b | c

pub data Pushed { who: Who, clock: Int, value: F64 }

pub data Model {
  staleness: Int,
  rate: F64,
  clocks: Map<Who, Int> = Map(),  // of the live workers
  history: List<Pushed> = [],
  versions: List<F32> = [0.0],
}

pub fn Model.slowest(self) -> Int { @clocks.values().min() else @versions.size - 1 }

pub fn Model.allows(self, who: Who, clock: Int) -> Bool {
  @clocks.get(who) == clock and clock <= @slowest() + @staleness
}

pub fn Model.join(edit self, who: Who) -> Int {
  clock = @clocks.get(who) else @slowest()
  @clocks[who] = clock
  clock
}

pub fn Model.push(edit self, who: Who, clock: Int, value: Int) {
  @history.push(Pushed { who, clock, value: F64(value) })
  @clocks[who] = clock + 1
  @catch_up()
}

pub fn Model.remove(edit self, who: Who) {
  @clocks.swap_remove(who)
  @history.retain(entry => entry.who != who)
  @catch_up()
}

fn Model.catch_up(edit self) {
  while @versions.size - 1 < @slowest() {
    clock = @versions.size - 1
    pushed = @history.filter(entry => entry.clock == clock)
    mean = pushed.sum(entry => entry.value) / F64(pushed.size)
    @versions.push(F32(F64(@versions[clock]) - @rate * mean))
  }
}
