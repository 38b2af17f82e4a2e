// Writes a queue as JSON, for tests that give main a generated one.
import ./queue { Amount, Queue }

pub fn as_json(queue: Queue) -> List<u8> {
  machines = queue.machines.map(each => "\{\"name\": \"{each.name}\", {fields(each.capacity)}}")
  running = List.filled_by(queue.running.size, at => {
    job = queue.running[at]
    on = job.machines.map(machine => "\"{queue.machines[machine].name}\"").join(", ")
    "\{\"name\": \"r{at}\", \"on\": [{on}], {fields(job.need)}, \"minutes_left\": {job.minutes_left}}"
  })

  waiting = queue.waiting.map(job => {
    times = "\"limit_minutes\": {job.time_limit}, \"waited_minutes\": 0"
    "\{\"name\": \"{job.name}\", \"machines\": {job.machine_count}, {fields(job.need)}, {times}}"
  })

  concat([
    "\{\"machines\": [{machines.join(", ")}], ",
    "\"running\": [{running.join(", ")}], \"waiting\": [{waiting.join(", ")}]}",
  ])
}

fn fields(amount: Amount) -> Text { "\"cores\": {amount.cores}, \"memory_mb\": {amount.memory}" }
