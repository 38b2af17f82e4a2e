const sample = `
  {
    "machines": [
      {"name": "n1", "cores": 8, "memory_mb": 16},
      {"name": "n2", "cores": 4, "memory_mb": 32}
    ],
    "running": [
      {"name": "a", "on": ["n2", "n1"], "cores": 3, "memory_mb": 5, "minutes_left": 60},
      {"name": "b", "on": ["n2"], "cores": 1, "memory_mb": 27, "minutes_left": 9}
    ],
    "waiting": [
      {"name": "z", "cores": 2, "memory_mb": 0, "limit_minutes": 30, "waited_minutes": 7},
      {"name": "y", "cores": 2, "memory_mb": 1, "limit_minutes": 40, "waited_minutes": 7},
      {"name": "x", "machines": 2, "cores": 4, "memory_mb": 6, "limit_minutes": 50,
       "waited_minutes": 8}
    ]
  }
  `

test "a queue is read with its oldest job first, and ties in the file's order" {
  queue = parse(sample)
  expect queue.machines[1] == Machine { name: "n2", capacity: Amount { cores: 4, memory: 32 } }
  expect queue.running[0] == RunningJob {
    name: "a",
    machines: [1, 0],
    need: Amount { cores: 3, memory: 5 },
    minutes_left: 60,
  }

  expect queue.waiting[0] == WaitingJob {
    name: "x",
    machine_count: 2,
    need: Amount { cores: 4, memory: 6 },
    time_limit: 50,
  }

  expect queue.waiting.map(job => job.name) == ["x", "z", "y"]
  expect queue.waiting[1].machine_count == 1
}

expect parse(`{"machines": []}`) == Queue { machines: [], running: [], waiting: [] }

// Returns why the sample is refused after one edit.
fn refusal(from: Str, to: Str) -> Text {
  _ = parse(sample.replace_first(from, to)) catch e { return e.reason }
  "accepted"
}

test "a queue that contradicts itself is refused" {
  expect refusal(`"n2"`, `"n1"`) == "two machines are named n1"
  expect refusal(`"z"`, `"a"`) == "two jobs are named a"
  expect refusal(`["n2"]`, `[]`) == "b runs on no machine"
  expect refusal(`["n2"]`, `["n2", "n2"]`) == "b lists n2 twice"
  expect refusal(`["n2"]`, `["n3"]`) == "b runs on n3, which isn't a machine"
  expect refusal(`"cores": 1`, `"cores": 2`) == "the jobs running on n2 hold more cores than it has"
  expect refusal("27", "28") == "the jobs running on n2 hold more memory than it has"
}

test "a bad value is refused with its place" {
  expect refusal(`"cores": 8`, `"cores": 0`) == `"machines[0].cores": must be 1 to 2147483647`
  expect refusal("60", "2147483648") == `"running[0].minutes_left": must be 1 to 2147483647`
  expect refusal(`"z"`, each(`""`, `"a b"`, `"a\nb"`, `"\u001b[2J"`))
    == `"waiting[0].name": must be one word, with no control characters`
  expect refusal(`"machines": 2`, `"nodes": 2`)
    == `"waiting[2]": line 13: the name at column 19 isn't allowed here`
}

test "a damaged file is read or refused, without a panic" (position: u16, new_byte: u8?) {
  var bytes = copy sample.bytes
  index = Int(position) % bytes.size
  if new_byte is some(byte) { bytes[index] = byte } else { bytes.truncate(index) }
  _ = parse(bytes) catch e {
    expect not e.reason.is_empty()
    return
  }
}
