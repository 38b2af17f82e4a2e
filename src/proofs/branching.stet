// Why the search may skip what it skips. It walks a tree whose nodes are the pieces placed so far,
// and these lemmas move its position on without passing any set that beats `bar`. They say nothing
// of the code, which walking.stet ties to them. A Placement's `supply` is a kind here too.
part of packing

spec data Node {
  kinds: List<Kind>,  // As they were at the root.
  idle: Int,          // The same.
  rooms: List<Room>,
  placed: List<Int>,  // How many pieces of each kind.
  cores: Int,
  first: Piece,  // The first piece of the latest job. No later piece comes before it.
  owed: Int,     // How many machines that job still needs.
  next: Int,     // The first room that it may use for them.
}

spec fn is_valid(node: Node) -> Bool {
  node.placed.size == node.kinds.size
    and node.placed.all(count => count >= 0)
    and node.cores >= 0
    and node.cores + idle_in(node.rooms) == node.idle
    and node.owed >= 0
    and (node.owed == 0 or (node.first.kind < node.kinds.size and node.first.room < node.next))
}

// One way to go on from a node. If a job is owed machines, it's the one at `current`, and is listed
// with just those. Jobs that are already complete stay in the list, with no machines.
spec data Ending { jobs: List<Placement>, current: Int }

spec fn is_ending(node: Node, ending: Ending) -> Bool {
  is_valid(node)
    and fit_in(node.rooms, ending.jobs)
    and (node.owed == 0 or 0 <= ending.current < ending.jobs.size)
    and (every at, job in ending.jobs {
      may_follow(node, job, node.owed > 0 and at == ending.current)
    })
    and every kind in 0..node.kinds.size {
      node.placed[kind] + pieces_of(ending.jobs, kind) <= node.kinds[kind].available
    }
}

spec fn may_follow(node: Node, job: Placement, is_current: Bool) -> Bool {
  0 <= job.supply < node.kinds.size
    and job.shape == node.kinds[job.supply].shape
    and job.machines.all(room => not is_before(job.supply, room, node.first.kind, node.first.room))
    and if is_current {
      job.supply == node.first.kind
        and job.machines.size == node.owed
        and job.machines.all(room => room >= node.next)
    } else {
      job.machines.size == 0 or job.machines.size == job.shape.machine_count
    }
}

// The order in which the search tries pieces.
spec fn is_before(kind: Int, room: Int, other_kind: Int, other_room: Int) -> Bool {
  kind < other_kind or (kind == other_kind and room < other_room)
}

// Whether the next piece may belong to this job of the ending.
spec fn may_lead(node: Node, ending: Ending, at: Int) -> Bool {
  node.owed == 0 or at == ending.current
}

spec fn begins_before(node: Node, ending: Ending, kind: Int, room: Int) -> Bool {
  any at, job in ending.jobs {
    may_lead(node, ending, at)
      and any machine in job.machines { is_before(job.supply, machine, kind, room) }
  }
}

// Whether the search could look for its next piece here.
spec fn is_open(node: Node, kind: Int, room: Int) -> Bool {
  room >= 0
    and if node.owed > 0 {
      kind == node.first.kind and room >= node.next
    } else {
      not is_before(kind, room, node.first.kind, node.first.room)
    }
}

// No ending that begins before this position beats the bar.
spec fn is_tried(node: Node, kind: Int, room: Int, bar: Int) -> Bool {
  is_open(node, kind, room)
    and (node.owed > 0 or node.cores <= bar)
    and none_beats(node, kind, room, bar)
}

spec fn none_beats(node: Node, kind: Int, room: Int, bar: Int) -> Bool {
  opaque
  every ending: Ending {
    if is_ending(node, ending) and begins_before(node, ending, kind, room) {
      is_under(node, ending, bar)
    }
  }
}

// No ending at all beats the bar.
spec fn is_settled(node: Node, bar: Int) -> Bool {
  opaque
  every ending: Ending {
    if is_ending(node, ending) { is_under(node, ending, bar) }
  }
}

// The same, but if a supply is `needed`, only for the endings that have a job of it.
spec fn is_searched(node: Node, bar: Int, needed: Size?) -> Bool {
  supply = needed else return is_settled(node, bar)
  is_settled(node, bar) or every ending: Ending {
    if is_ending(node, ending) and draws_on(node, ending, supply) { is_under(node, ending, bar) }
  }
}

spec fn draws_on(node: Node, ending: Ending, supply: Size) -> Bool {
  ending.jobs.any(job => job.machines.size > 0 and node.kinds.get(job.supply)?.supply == supply)
}

// No kind but the first comes from the needed supply.
spec fn are_in_order(kinds: [Kind], needed: Size?) -> Bool {
  every at in 1..kinds.size { kinds[at].supply != needed }
}

// Once the search has gone on to another supply, it has tried every ending that has the needed one.
proof fn needed_is_searched(node: Node, piece: Piece, bar: Int, needed: Size) {
  require is_tried(node, piece.kind, piece.room, bar), node.owed == 0
  require are_in_order(node.kinds, needed)
  require piece.kind < node.kinds.size, node.kinds[piece.kind].supply != needed
  claim is_searched(node, bar, needed)
}

spec fn is_under(node: Node, ending: Ending, bar: Int) -> Bool {
  node.cores + cores_used(ending.jobs) <= bar
}

spec fn has_room(node: Node, kind: Int, room: Int) -> Bool {
  0 <= kind < node.kinds.size
    and 0 <= room < node.rooms.size
    and node.rooms[room].fits(node.kinds[kind].shape.need, node.kinds[kind].shape.outlasts_gap)
}

// How many machines the next piece's job needs, counting that piece.
spec fn wanted(node: Node, kind: Int) -> Int {
  each = node.kinds.get(kind) else return 1
  if node.owed > 0 { node.owed } else { each.shape.machine_count }
}

spec fn child(node: Node, piece: Piece) -> Node {
  if not has_room(node, piece.kind, piece.room) or node.placed.size != node.kinds.size {
    return node
  }

  shape = node.kinds[piece.kind].shape
  Node {
    ..node,
    rooms: node.rooms.with_item_at(
      piece.room,
      node.rooms[piece.room].minus(shape.need, shape.outlasts_gap),
    ),
    placed: node.placed.with_item_at(piece.kind, node.placed[piece.kind] + 1),
    cores: node.cores + shape.need.cores,
    first: if node.owed > 0 { node.first } else { piece },
    owed: wanted(node, piece.kind) - 1,
    next: piece.room + 1,
  }
}

proof fn child_is_valid(node: Node, piece: Piece) {
  require is_valid(node),
    is_open(node, piece.kind, piece.room),
    has_room(node, piece.kind, piece.room)
  claim is_valid(child(node, piece))
}

// The search starts on a node at the first position that an ending can have.
proof fn enter(node: Node, bar: Int) {
  require is_valid(node), node.owed > 0 or node.cores <= bar

  spec room = if node.owed > 0 { node.next } else { node.first.room }
  claim is_tried(node, node.first.kind, room, bar)
}

// Returns which job of the ending has exactly this piece, and could lead with it.
spec fn job_with(node: Node, ending: Ending, kind: Int, room: Int) -> Int {
  claim if begins_before(node, ending, kind, room + 1)
      and not begins_before(node, ending, kind, room) {
    0 <= result < ending.jobs.size
      and may_lead(node, ending, result)
      and ending.jobs[result].supply == kind
      and ending.jobs[result].machines.has(room)
  }

  if node.owed != 0 { return ending.current }
  ending.jobs.find_where(job => job.supply == kind and job.machines.has(room)) else 0
}

// Takes the piece out of an ending that begins with it, which leaves an ending of the child.
proof fn ending_of_child(node: Node, piece: Piece, bar: Int, ending: Ending) {
  require is_ending(node, ending),
    is_open(node, piece.kind, piece.room),
    has_room(node, piece.kind, piece.room)
  require begins_before(node, ending, piece.kind, piece.room + 1),
    not begins_before(node, ending, piece.kind, piece.room)
  require is_settled(child(node, piece), bar)
  claim is_under(node, ending, bar)

  at = job_with(node, ending, piece.kind, piece.room)
  job = ending.jobs[at]
  below = child(node, piece)
  rest = without_machine(job, piece.room)
  shorter = Ending { jobs: ending.jobs.with_item_at(at, rest), current: at }
  prove may_follow(node, job, node.owed > 0)
  child_is_valid(node, piece)
  fits_without(node.rooms, ending.jobs, at, piece.room)
  prove may_follow(below, rest, below.owed > 0)
  prove every other, each in ending.jobs { other == at or may_follow(below, each, false) }

  prove every kind in 0..node.kinds.size {
    pieces_of(shorter.jobs, kind) == pieces_of(ending.jobs, kind) - Int(kind == piece.kind)
  }
}

proof fn skip_settled(node: Node, piece: Piece, bar: Int) {
  require is_tried(node, piece.kind, piece.room, bar), has_room(node, piece.kind, piece.room)
  require is_settled(child(node, piece), bar)
  claim is_tried(node, piece.kind, piece.room + 1, bar)

  prove every ending: Ending {
    if is_ending(node, ending) and begins_before(node, ending, piece.kind, piece.room + 1) {
      is_under(node, ending, bar)
    }
  } by {
    if not begins_before(node, ending, piece.kind, piece.room) {
      ending_of_child(node, piece, bar, ending)
    }
  }
}

proof fn skip_full(node: Node, kind: Int, room: Int, bar: Int) {
  require is_tried(node, kind, room, bar), not has_room(node, kind, room)
  claim is_tried(node, kind, room + 1, bar)

  prove every ending: Ending {
    if is_ending(node, ending) and begins_before(node, ending, kind, room + 1) {
      is_under(node, ending, bar)
    }
  } by {
    if not begins_before(node, ending, kind, room) {
      fits_alone(node.rooms, ending.jobs, ending.jobs[job_with(node, ending, kind, room)], room)
    }
  }
}

// Has two equal rooms trade places, which gives an ending that was already tried.
proof fn ending_with_twin(node: Node, kind: Int, twin: Int, room: Int, bar: Int, ending: Ending) {
  require is_ending(node, ending), none_beats(node, kind, room, bar), is_open(node, kind, twin)
  require twin < room < node.rooms.size, node.rooms[twin] == node.rooms[room]
  require begins_before(node, ending, kind, room + 1), not begins_before(node, ending, kind, room)
  claim is_under(node, ending, bar)

  trade = range_list(0, node.rooms.size).with_item_at(twin, room).with_item_at(room, twin)
  traded = Ending { ..ending, jobs: ending.jobs.map(job => moved(job, trade)) }
  fits_when_moved(node.rooms, node.rooms, ending.jobs, trade, trade)
  prove every at, job in ending.jobs {
    may_follow(node, moved(job, trade), node.owed > 0 and at == ending.current)
  } by {
    prove not job.machines.has(room)
      or not is_before(job.supply, twin, node.first.kind, node.first.room)
  }

  prove is_ending(node, traded)
  prove begins_before(node, traded, kind, room)
}

proof fn skip_twin(node: Node, kind: Int, twin: Int, room: Int, bar: Int) {
  require is_tried(node, kind, room, bar), is_open(node, kind, twin)
  require twin < room < node.rooms.size, node.rooms[twin] == node.rooms[room]
  claim is_tried(node, kind, room + 1, bar)

  prove every ending: Ending {
    if is_ending(node, ending) and begins_before(node, ending, kind, room + 1) {
      is_under(node, ending, bar)
    }
  } by {
    if not begins_before(node, ending, kind, room) {
      ending_with_twin(node, kind, twin, room, bar, ending)
    }
  }
}

spec fn rooms_for(rooms: [Room], shape: Shape) -> Int {
  rooms.count(room => room.fits(shape.need, shape.outlasts_gap))
}

// No job of this kind can begin at this room or after it.
spec fn is_hopeless(node: Node, kind: Int, room: Int) -> Bool {
  0 <= kind < node.kinds.size
    and node.placed.size == node.kinds.size
    and 0 <= room <= node.rooms.size
    and (node.placed[kind] == node.kinds[kind].available
      or rooms_for(node.rooms[room..], node.kinds[kind].shape) < wanted(node, kind))
}

proof fn hopeless_ending(node: Node, kind: Int, room: Int, ending: Ending) {
  require is_ending(node, ending), is_hopeless(node, kind, room)
  require not begins_before(node, ending, kind, room)
  claim not begins_before(node, ending, kind + 1, 0)

  prove every at, job in ending.jobs {
    if may_lead(node, ending, at) and job.supply == kind { job.machines.size == 0 }
  } by {
    needs_as_many_rooms(node.rooms, ending.jobs, job, room)
  }
}

proof fn skip_kind(node: Node, kind: Int, room: Int, bar: Int) {
  require is_tried(node, kind, room, bar), is_hopeless(node, kind, room)
  claim if node.owed > 0 { is_settled(node, bar) } else { is_tried(node, kind + 1, 0, bar) }

  prove every ending: Ending {
    if is_ending(node, ending) and (node.owed > 0 or begins_before(node, ending, kind + 1, 0)) {
      is_under(node, ending, bar)
    }
  } by {
    if not begins_before(node, ending, kind, room) { hopeless_ending(node, kind, room, ending) }
    if node.owed > 0 {
      job = ending.jobs[ending.current]
      prove may_follow(node, job, true)
    }
  }
}

// The search backs out if the kinds have run out, or if those that are left can't gain enough.
proof fn back_out(node: Node, rests: [Rest], kind: Int, room: Int, bar: Int) {
  require is_valid(node), is_tried(node, kind, room, bar), summarizes(rests, node.kinds, node.idle)
  require kind == rests.size
    or (kind < rests.size and node.cores + gain_limit(rests[kind], node.rooms) <= bar)
  claim is_settled(node, bar)

  prove every ending: Ending {
    if is_ending(node, ending) { is_under(node, ending, bar) }
  } by {
    if not begins_before(node, ending, kind, room) {
      if kind < rests.size {
        gains_no_more(rests[kind], node.kinds, kind, node.idle, node.rooms, ending.jobs)
      }
    }
  }
}
