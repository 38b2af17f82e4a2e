// A cluster and its jobs at one moment. Every time is a number of minutes from that moment.

// The old scheduler keeps its numbers in C ints.
pub type Count = Int where 0 <= it <= 2_147_483_647
pub type Positive = Int where 1 <= it <= 2_147_483_647

// Memory is in megabytes.
pub data Amount { cores: Count, memory: Count }

// What a job needs of one machine. Every job uses a core, so starting one always leaves fewer idle.
pub type Need = Amount where it.cores >= 1

pub data Machine { name: Text, capacity: Amount }

// `machines` are positions in the queue's list of machines, and `need` is held on each of them.
pub data RunningJob { name: Text, machines: List<Size>, need: Need, minutes_left: Positive }

// Asks for `need` on each of `machine_count` different machines.
pub data WaitingJob { name: Text, machine_count: Positive, need: Need, time_limit: Positive }

pub data Queue {
  machines: List<Machine>,
  running: List<RunningJob>,
  waiting: List<WaitingJob>,  // The oldest is first.
}

pub fn Amount.covers(self, need: Amount) -> Bool { need.cores <= @cores and need.memory <= @memory }

pub fn Amount.minus(self, need: Amount) -> Amount {
  require @covers(need)

  Amount { cores: @cores - need.cores, memory: @memory - need.memory }
}

pub fn Amount.plus(self, need: Amount) -> Amount {
  Amount { cores: @cores + need.cores, memory: @memory + need.memory }
}

// Whether this has less memory for each core.
pub fn Amount.is_leaner_than(self, other: Amount) -> Bool {
  @memory * other.cores < other.memory * @cores
}

// A waiting job that starts now. `job` is its position in the queue's list of waiting jobs.
pub data Start { job: Size, machines: List<Size> }

// The promise that a waiting job can start on these machines at minute `at`.
pub data Reservation { job: Size, machines: List<Size>, at: Positive }
