// What every stage of the search works with: jobs by their shape, and rooms to put them in.
import ./plan { Room }
import ./queue { Need, Positive }

// All that the search needs to know of a job. Jobs of one shape are interchangeable.
pub data Shape { machine_count: Positive, need: Need, outlasts_gap: Bool }

pub fn Shape.cores(self) -> Int { @machine_count * @need.cores }

// Whether the room could be one of the job's machines.
pub fn Shape.fits(self, room: Room) -> Bool { room.fits(@need, @outlasts_gap) }

// What's left of the room once it's one of the job's machines.
pub fn Shape.placed_in(self, room: Room) -> Room {
  require @fits(room)

  room.minus(@need, @outlasts_gap)
}

pub fn Shape.removed_from(self, room: Room) -> Room { room.plus(@need, @outlasts_gap) }

pub data Supply { shape: Shape, count: Size }

// `supply` and `machines` are positions in the lists of supplies and of rooms.
pub data Filler { supply: Size, machines: List<Size> }

// The rooms and the jobs that a set of fillers can still use.
pub type Stock {
  pub readonly rooms: List<Room>,
  pub readonly supplies: List<Supply>,
  favored: Size?,           // A set only counts if it has a job of this supply.
  favored_placed: Int = 0,  // How many of those have been placed.
}

pub fn Stock.new(rooms: [Room], supplies: [Supply], favored: Size? = none) -> Stock {
  Stock { rooms, supplies, favored }
}

// The supply that the set still needs a job of, if there is one. Every stage of the search asks
// this, and only returns a set that leaves nothing needed.
pub fn Stock.needed(self) -> Size? {
  if @favored_placed == 0 { @favored } else { none }
}

pub fn Stock.shape_of(self, filler: Filler) -> Shape { @supplies[filler.supply].shape }

pub fn Stock.cores_of(self, fillers: [Filler]) -> Int {
  claim result >= 0

  fillers.sum(filler => @shape_of(filler).cores())
}

pub fn Stock.can_place(self, filler: Filler) -> Bool {
  Supply { shape, count } = @supplies[filler.supply]
  count > 0 and filler.machines.all(at => shape.fits(@rooms[at]))
}

pub fn Stock.place(edit self, filler: Filler) {
  shape = @shape_of(filler)
  for at in filler.machines { @rooms[at] = shape.placed_in(@rooms[at]) }
  @supplies[filler.supply].count -= 1
  if filler.supply == @favored { @favored_placed += 1 }
}

pub fn Stock.take_back(edit self, filler: Filler) {
  shape = @shape_of(filler)
  for at in filler.machines { @rooms[at] = shape.removed_from(@rooms[at]) }
  @supplies[filler.supply].count += 1
  if filler.supply == @favored { @favored_placed -= 1 }
}
