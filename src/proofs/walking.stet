// Ties the search's state to the nodes of branching.stet. Its stack of pieces is a path from the
// root, and at each node on that path, everything before the path has been tried.
part of packing

spec fn node_at(root: Node, pieces: [Piece]) -> Node {
  claim result.kinds == root.kinds and result.idle == root.idle
  claim result.rooms.size == root.rooms.size and result.placed.size == root.placed.size

  last = pieces.last() else return root
  child(node_at(root, pieces[..pieces.size - 1]), last)
}

spec fn may_place(node: Node, piece: Piece, bar: Int) -> Bool {
  has_room(node, piece.kind, piece.room) and is_tried(node, piece.kind, piece.room, bar)
}

spec fn is_path(root: Node, pieces: [Piece], bar: Int) -> Bool {
  last = pieces.last()
    else return is_valid(root) and root.owed == 0 and root.placed.all(count => count == 0)
  earlier = pieces[..pieces.size - 1]
  is_path(root, earlier, bar) and may_place(node_at(root, earlier), last, bar)
}

spec fn Search.node(self) -> Node { node_at(@root, @pieces) }

// `to_beat` may be negative, but the empty set is never recorded.
spec fn Search.bar(self) -> Int { max(@best_cores, 0) }

spec fn Search.is_at(self, node: Node) -> Bool {
  @rooms == node.rooms
    and @cores == node.cores
    and @kinds.size == node.kinds.size == node.placed.size
    and every at, kind in @kinds {
      kind.supply == node.kinds[at].supply
        and kind.shape == node.kinds[at].shape
        and kind.available == node.kinds[at].available
        and kind.placed == node.placed[at]
    }
}

spec fn Search.is_on_path(self) -> Bool {
  summarizes(@rests, @root.kinds, @root.idle)
    and is_path(@root, @pieces, @bar())
    and @is_at(@node())
}

// The room that was `tried` is the one just before `from`.
spec fn is_twin_of(tried: Room?, node: Node, from: Piece) -> Bool {
  room = tried else return true
  is_open(node, from.kind, from.room - 1)
    and from.room <= node.rooms.size
    and room == node.rooms[from.room - 1]
}

spec fn may_resume(node: Node, from: Piece, tried: Room?, bar: Int) -> Bool {
  is_tried(node, from.kind, from.room, bar)
    and from.kind <= node.kinds.size
    and from.room <= node.rooms.size
    and is_twin_of(tried, node, from)
}

spec fn are_skipped(rooms: [Room], shape: Shape, tried: Room?) -> Bool {
  rooms.all(room => not room.fits(shape.need, shape.outlasts_gap) or room == tried)
}

// The code works out from `placed` whether a job is midway, and from the stack where it began.
spec fn is_in_step(node: Node, pieces: [Piece]) -> Bool {
  is_valid(node)
    and (every at, kind in node.kinds {
      node.placed[at] % kind.shape.machine_count
        == if node.owed > 0 and at == node.first.kind {
          kind.shape.machine_count - node.owed
        } else {
          0
        }
    })
    and (pieces.size == 0
      or (node.first.kind < node.kinds.size and node.first.room < node.rooms.size and {
        has = node.kinds[node.first.kind].shape.machine_count - node.owed
        1 <= has <= pieces.size and pieces[pieces.size - has] == node.first
      }))
    and (pieces.size > 0 or node.owed == 0)
}

proof fn child_is_in_step(node: Node, pieces: [Piece], piece: Piece) {
  require is_in_step(node, pieces),
    is_open(node, piece.kind, piece.room),
    has_room(node, piece.kind, piece.room)
  claim is_in_step(child(node, piece), pieces + [piece])
}

proof fn path_is_in_step(root: Node, pieces: [Piece], bar: Int) {
  require is_path(root, pieces, bar)
  claim is_in_step(node_at(root, pieces), pieces)

  if pieces.last() is some(last) {
    earlier = pieces[..pieces.size - 1]
    path_is_in_step(root, earlier, bar)
    child_is_in_step(node_at(root, earlier), earlier, last)
  }
}

proof fn raise_path(root: Node, pieces: [Piece], bar: Int, higher: Int) {
  require is_path(root, pieces, bar), bar <= higher
  claim is_path(root, pieces, higher)

  if pieces.last() is some(last) {
    earlier = pieces[..pieces.size - 1]
    raise_path(root, earlier, bar, higher)
  }
}

proof fn go_down(root: Node, pieces: [Piece], piece: Piece, bar: Int) {
  require is_path(root, pieces, bar), may_place(node_at(root, pieces), piece, bar)

  spec below = child(node_at(root, pieces), piece)
  spec higher = if below.owed > 0 { bar } else { max(bar, below.cores) }
  claim node_at(root, pieces + [piece]) == below and is_in_step(below, pieces + [piece])
  claim is_path(root, pieces + [piece], higher)
  claim is_tried(
    below,
    piece.kind,
    if below.owed > 0 { below.next } else { below.first.room },
    higher,
  )

  path_is_in_step(root, pieces + [piece], bar)
  raise_path(root, pieces + [piece], bar, higher)
  enter(below, higher)
}

proof fn skip_rooms(node: Node, from: Piece, to: Int, tried: Room?, bar: Int) {
  require may_resume(node, from, tried, bar),
    from.kind < node.kinds.size,
    from.room <= to <= node.rooms.size
  require are_skipped(node.rooms[from.room..to], node.kinds[from.kind].shape, tried)
  decreases to - from.room
  claim is_tried(node, from.kind, to, bar)

  if to > from.room {
    skip_rooms(node, from, to - 1, tried, bar)
    if has_room(node, from.kind, to - 1) {
      skip_twin(node, from.kind, from.room - 1, to - 1, bar)
    } else {
      skip_full(node, from.kind, to - 1, bar)
    }
  }
}

// The first room from `from` on that isn't skipped, or else the number of rooms.
spec fn first_unskipped(rooms: [Room], shape: Shape, from: Int, tried: Room?) -> Int {
  require 0 <= from <= rooms.size
  claim from <= result <= rooms.size and are_skipped(rooms[from..result], shape, tried)
  claim result == rooms.size
    or (rooms[result].fits(shape.need, shape.outlasts_gap) and rooms[result] != tried)

  from
    + (rooms[from..].find_where(room => room.fits(shape.need, shape.outlasts_gap) and room != tried)
      else rooms.size - from)
}

// What `find_room` has to return.
spec fn is_found(found: Size?, rooms: [Room], kind: Kind, from: Int, tried: Room?) -> Bool {
  if not (0 <= from <= rooms.size) { return false }
  first = first_unskipped(rooms, kind.shape, from, tried)
  if found is some(room) { return room == first < rooms.size }
  kind.placed == kind.available
    or rooms_for(rooms[first..], kind.shape)
      < kind.shape.machine_count - kind.placed % kind.shape.machine_count
}

proof fn move_on(search: Search, from: Piece, tried: Room?, found: Size?) {
  spec node = search.node()

  require search.is_on_path(),
    may_resume(node, from, tried, search.bar()),
    from.kind < search.kinds.size
  require is_found(found, search.rooms, search.kinds[from.kind], from.room, tried)

  claim search.kinds[from.kind].is_midway() == (node.owed > 0)
  claim match found {
    some(room) => may_place(node, Piece { kind: from.kind, room }, search.bar())
    none => if node.owed > 0 {
      is_settled(node, search.bar())
    } else {
      is_tried(node, from.kind + 1, 0, search.bar())
    }
  }

  path_is_in_step(search.root, search.pieces, search.bar())
  first = first_unskipped(node.rooms, node.kinds[from.kind].shape, from.room, tried)
  skip_rooms(node, from, first, tried, search.bar())
  if found is none { skip_kind(node, from.kind, first, search.bar()) }
}

spec fn root_of(rooms: [Room], kinds: [Kind]) -> Node {
  Node {
    kinds,
    idle: idle_in(rooms),
    rooms,
    placed: kinds.map(_ => 0),
    cores: 0,
    first: Piece { kind: 0, room: 0 },
    owed: 0,
    next: 0,
  }
}
