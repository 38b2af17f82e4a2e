// Finds the set of jobs that uses the most cores in some rooms, by branch and bound.
//
// A piece is one job's share of one machine. The search adds pieces in order of shape and then of
// machine, and backs out when what's left can't beat the best set so far.
import ./placements {
  Measure, Placement, Rival, come_from, cores_used, counts, fit_in, fits_alone, fits_when_moved,
  fits_without, is_ceiling_for, is_packing, load, moved, needs_as_many_rooms, total,
  total_by_machine, uses_only_idle, without_machine,
}
import ./plan { Room, idle_in }
import ./positions { positions }
import ./queue { Amount, Need }
import ./stock { Filler, Shape, Supply }

part proofs/branching, proofs/pruning, proofs/setup, proofs/walking

pub data Outcome {
  fillers: List<Filler>?,  // None if nothing beat `to_beat`.
  cores: Int,              // What those use, or else `to_beat`.
  is_finished: Bool,       // False if the steps ran out, so that a better set may exist.
}

// Looks for a set that uses more than `to_beat` cores, and uses up a step for each room that it
// looks at. It tries the supplies in the order given. If one is `needed`, it begins with that, and
// only tries the sets that have a job of it.
pub fn pack(
  rooms: [Room],
  supplies: [Supply],
  to_beat: Int,
  edit steps: Int,
  needed: Size? = none,
) -> Outcome {
  // A search that finishes has missed no better set.
  claim if result.is_finished and to_beat >= 0 {
    is_ceiling_for(rooms, supplies, result.cores, needed)
  }

  claim to_beat <= result.cores <= max(to_beat, idle_in(rooms))

  var search = Search(rooms, supplies, needed, to_beat, steps)
  is_finished = search.run()
  steps = search.steps
  fillers = search.best.map(pieces => search.fillers_of(pieces))
  Outcome { fillers, cores: search.best_cores, is_finished }
}

// A supply that could be of use. Its counts are of pieces, and not of jobs.
data Kind { supply: Size, shape: Shape, available: Int, placed: Int = 0 }

// A summary of one kind and all those after it.
data Rest {
  cores: Int,        // Their total, or all that's idle if that's less.
  short_cores: Int,  // The same, for those that end within the gap.
  smallest: Amount,  // The fewest cores and the least memory that any needs.
  leanest: Amount,   // The need with the least memory for each core.
}

data Piece { kind: Size, room: Size }

type Search {
  machines: List<Size>,  // Where each of `rooms` was in the caller's list.
  rooms: List<Room>,
  kinds: List<Kind>,
  rests: List<Rest>,
  needed: Size?,
  pieces: List<Piece> = [],
  cores: Int = 0,
  best: List<Piece>? = none,
  best_cores: Int,
  steps: Int,
  root: ProofOnly<Node>,  // The rooms and kinds before any piece was placed.
}

fn Search.new(
  given: [Room],
  supplies: [Supply],
  needed: Size?,
  to_beat: Int,
  steps: Int,
) -> Search {
  claim result.is_on_path() and result.pieces.is_empty() and result.best_cores == to_beat
  claim result.root.cores == 0 and result.root.first == Piece { kind: 0, room: 0 }
  claim result.root.idle == idle_in(given) and are_in_order(result.root.kinds, needed)
  claim every bar: Int {
    if is_searched(result.root, bar, needed) { is_ceiling_for(given, supplies, bar, needed) }
  }

  // With the tightest room first, large rooms are saved for large jobs, and equal ones are
  // together.
  var machines = positions(given.size)
  machines.retain(at => given[at].now.cores > 0)
  machines.sort_by(at => (given[at].now.cores, given[at].now.memory, given[at].later.cores))
  rooms = machines.map(at => given[at])
  prove are_rooms_of(rooms, machines, given)
  prove idle_in(rooms) == idle_in(given)

  idle = rooms.sum(room => room.now.cores)
  var kinds = List<Kind>()
  for supply, each in supplies {
    invariant are_kinds_of(kinds, supplies, supply, rooms) and are_in_order(kinds, needed)

    shape = each.shape
    if each.count == 0 or shape.machine_count > rooms.size { continue }
    if rooms.count(room => shape.fits(room)) < shape.machine_count { continue }

    available = min(each.count, idle / shape.cores()) * shape.machine_count
    kind = Kind { supply, shape, available }
    if supply == needed { kinds.insert(0, kind) } else { kinds.push(kind) }
  }

  prove every bar: Int {
    if is_searched(root_of(rooms, kinds), bar, needed) {
      is_ceiling_for(given, supplies, bar, needed)
    }
  } by {
    nothing_is_left_out(given, supplies, machines, rooms, kinds, bar, needed)
  }

  rests = summarize(kinds, idle)
  Search {
    machines,
    rooms,
    kinds,
    rests,
    needed,
    best_cores: to_beat,
    steps: steps - supplies.size * rooms.size,
    root: proof_only(root_of(rooms, kinds)),
  }
}

fn summarize(kinds: [Kind], idle: Int) -> List<Rest> {
  proved require idle >= 0 and kinds.all(kind => kind.available >= 0)
  claim summarizes(result, kinds, idle)

  var rests = List<Rest>()
  for at, kind in reverse kinds {
    invariant rests.size == kinds.size - at
      and every back, rest in rests { is_summary(rest, kinds[kinds.size - 1 - back..], idle) }

    need = kind.shape.need
    after = rests.last() else Rest { cores: 0, short_cores: 0, smallest: need, leanest: need }
    cores = kind.available * need.cores
    rests.push(Rest {
      cores: min(after.cores + cores, idle),
      short_cores: min(after.short_cores + if kind.shape.outlasts_gap { 0 } else { cores }, idle),
      smallest: Amount {
        cores: min(after.smallest.cores, need.cores),
        memory: min(after.smallest.memory, need.memory),
      },
      leanest: if need.is_leaner_than(after.leanest) { need } else { after.leanest },
    })

    proof summary_grows(after, rests[rests.size - 1], kinds[at..], idle)
  }

  rests.reverse()
  rests
}

// No set of these jobs can use more of the amount's cores than this.
fn Rest.usable_cores(self, amount: Amount) -> Int {
  if not amount.covers(@smallest) { return 0 }
  if amount.cores * @leanest.memory <= amount.memory * @leanest.cores { return amount.cores }
  amount.memory * @leanest.cores / @leanest.memory
}

// Returns false if the steps ran out.
fn Search.run(edit self) -> Bool {
  proved require @is_on_path() and @pieces.is_empty()
  proved require @root.cores == 0 and @root.first == Piece { kind: 0, room: 0 }
  proved require are_in_order(@root.kinds, @needed)
  claim if result { is_searched(old @root, @bar(), old @needed) }
  claim old @best_cores <= @best_cores <= max(old @best_cores, old @root.idle)

  var from = Piece { kind: 0, room: 0 }, tried: Room? = none
  while @steps > 0 {
    // No set that comes before the stack and `from`, in the search's order, beats the best so far.
    invariant @root == old @root and @is_on_path() and may_resume(@node(), from, tried, @bar())

    if @next_piece(from, tried) is some(piece) {
      // The sets that have a job of the needed supply come before all the others.
      if @pieces.is_empty() and @needed is some(supply) and @kinds[piece.kind].supply != supply {
        proof needed_is_searched(@root, piece, @bar(), supply)
        return true
      }

      from = @place(piece)
      tried = none
    } else {
      piece = @take_back() else return true
      from = Piece { ..piece, room: piece.room + 1 }
      tried = @rooms[piece.room]
    }
  }

  false
}

// Returns the first piece, at `from` or after it, that fits and could lead to a better set. A room
// that's just like the one that was `tried` would lead to the same sets, so it's skipped.
fn Search.next_piece(edit self, from: Piece, tried: Room?) -> Piece? {
  proved require @is_on_path() and may_resume(@node(), from, tried, @bar())
  claim self == Search { ..old self, steps: @steps }
  claim if result is some(piece) {
    may_place(@node(), piece, @bar())
  } else {
    is_settled(@node(), @bar())
  }

  proof path_is_in_step(@root, @pieces, @bar())
  for at in from.kind..@kinds.size {
    @steps -= @rooms.size
    if @cores + @most_to_gain(at) <= @best_cores {
      proof back_out(@node(), @rests, at, if at == from.kind { from.room } else { 0 }, @bar())
      return none
    }

    kind = @kinds[at]
    (first, twin) = if at == from.kind { (from.room, tried) } else { (0, none) }
    room = @find_room(kind, first, twin)
    proof move_on(self, Piece { kind: at, room: first }, twin, room)

    if room is some(found) { return Piece { kind: at, room: found } }
    if kind.is_midway() { return none }
  }

  proof back_out(
    @node(),
    @rests,
    @kinds.size,
    if @kinds.size == from.kind { from.room } else { 0 },
    @bar(),
  )

  none
}

// Whether a job of this kind has only some of its machines.
fn Kind.is_midway(self) -> Bool { @placed % @shape.machine_count != 0 }

// Finds a room for the kind's next piece, with enough after it for the rest of that job.
fn Search.find_room(self, kind: Kind, from: Size, tried: Room?) -> Size? {
  proved require from <= @rooms.size and kind.placed >= 0
  claim is_found(result, @rooms, kind, from, tried)

  if kind.placed == kind.available { return none }
  var first: Size? = none, owed = kind.shape.machine_count - kind.placed % kind.shape.machine_count
  spec unskipped = first_unskipped(@rooms, kind.shape, from, tried)
  spec owed_at_first = owed
  for at in from..@rooms.size {
    invariant if first is some(found) { found == unskipped < at } else { at <= unskipped }
    invariant owed >= 1
      and owed == owed_at_first - rooms_for(@rooms[min(unskipped, at)..at], kind.shape)

    room = @rooms[at]
    if not kind.shape.fits(room) { continue }
    if first is none {
      if room == tried { continue }
      first = at
    }

    owed -= 1
    if owed == 0 { return first }
  }

  none
}

// Pieces of this kind and later ones can't add more cores than this.
fn Search.most_to_gain(self, kind: Size) -> Int {
  require kind < @rests.size
  claim result == gain_limit(@rests[kind], @rooms)

  rest = @rests[kind]
  var usable = 0, usable_for_long = 0
  for room in @rooms {
    cores = rest.usable_cores(room.now)
    usable += cores
    usable_for_long += min(cores, rest.usable_cores(room.later))
  }

  min(usable, min(rest.cores, rest.short_cores + usable_for_long))
}

// Returns where to look for the next piece.
fn Search.place(edit self, piece: Piece) -> Piece {
  proved require @is_on_path() and may_place(@node(), piece, @bar())
  claim @root == old @root and @is_on_path() and may_resume(@node(), result, none, @bar())
  claim old @best_cores <= @best_cores <= max(old @best_cores, @root.idle)

  proof go_down(@root, @pieces, piece, @bar())
  shape = @kinds[piece.kind].shape
  @rooms[piece.room] = shape.placed_in(@rooms[piece.room])
  @kinds[piece.kind].placed += 1
  @cores += shape.need.cores
  @pieces.push(piece)
  if @kinds[piece.kind].is_midway() { return Piece { ..piece, room: piece.room + 1 } }

  if @cores > @best_cores {
    @best_cores = @cores
    @best = @pieces
    @steps -= @pieces.size
  }

  // The next job of this kind starts no earlier than this one, or the two would just trade places.
  @pieces[@pieces.size - shape.machine_count]
}

fn Search.take_back(edit self) -> Piece? {
  proved require @is_on_path() and is_settled(@node(), @bar())
  claim @root == old @root and @best_cores == old @best_cores and @is_on_path()
  claim if result is some(piece) {
    has_room(@node(), piece.kind, piece.room)
      and is_open(@node(), piece.kind, piece.room)
      and is_tried(@node(), piece.kind, piece.room + 1, @bar())
  } else {
    is_settled(@root, @bar())
  }

  piece = try @pieces.pop()
  proof skip_settled(@node(), piece, @bar())
  shape = @kinds[piece.kind].shape
  @rooms[piece.room] = shape.removed_from(@rooms[piece.room])
  @kinds[piece.kind].placed -= 1
  @cores -= shape.need.cores
  piece
}

fn Search.fillers_of(self, pieces: [Piece]) -> List<Filler> {
  var fillers = List<Filler>(), at = 0
  while at < pieces.size {
    kind = @kinds[pieces[at].kind]
    end = at + kind.shape.machine_count
    fillers.push(Filler {
      supply: kind.supply,
      machines: pieces[at..end].map(piece => @machines[piece.room]),
    })

    at = end
  }

  fillers
}
