// What every stage of the search works with: jobs by their shape, and rooms to put them in.
import ./plan { Room }
import ./queue { Need, Positive }

// All that the search needs to know of a job. Jobs of one shape are interchangeable.
pub data Shape { machine_count: Positive, need: Need, outlasts_gap: Bool }

pub fn Shape.cores(self) -> Int { @machine_count * @need.cores }

// Whether the room could be one of the job's machines.
pub fn Shape.fits(self, room: Room) -> Bool { room.fits(@need, @outlasts_gap) }

// What's left of the room once it's one of the job's machines.
pub fn Shape.placed_in(self, room: Room) -> Room {
  require @fits(room)

  room.minus(@need, @outlasts_gap)
}

pub fn Shape.removed_from(self, room: Room) -> Room { room.plus(@need, @outlasts_gap) }

pub data Supply { shape: Shape, count: Size }

// `supply` and `machines` are positions in the lists of supplies and of rooms.
pub data Filler { supply: Size, machines: List<Size> }
