// The old C scheduler, which is in legacy/. old_scheduler.c passes these calls on to it.
import ./queue { Queue, Reservation, Start }

// What happens at the front of the queue, before any filler is chosen. Jobs start in turn until one
// doesn't fit, and that one gets the reservation. A job that could never run is skipped.
pub data Front { in_turn: List<Start>, reservation: Reservation? }

pub data OldChoice { front: Front, fillers: List<Start> }

pub port OldScheduler {
  schedule(queue: Queue) readonly -> OldChoice
}
