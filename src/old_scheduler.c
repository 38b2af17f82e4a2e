// Translates between old_scheduler.stet's records and the old scheduler's own structs.
// files: legacy
// cc: -Ilegacy legacy/backfill.c
#include <stdlib.h>
#include "backfill.h"
#include "stet.h"

// The types in queue.stet keep every number within an int.
static struct bf_amount to_amount(Amount amount) {
  return (struct bf_amount){.cores = (int)amount.cores, .memory = (int)amount.memory};
}

// The waiting jobs come first, so each has the same position as it has in the queue.
static struct bf_cluster to_cluster(Queue queue) {
  struct bf_cluster cluster = {
    .node_count = queue.machines.size,
    .job_count = queue.waiting.size + queue.running.size,
  };
  cluster.nodes = stet_allocate(cluster.node_count * sizeof *cluster.nodes);
  cluster.jobs = stet_allocate(cluster.job_count * sizeof *cluster.jobs);

  for (size_t n = 0; n < queue.machines.size; n++)
    cluster.nodes[n].capacity = to_amount(queue.machines.data[n].capacity);

  for (size_t j = 0; j < queue.waiting.size; j++) {
    WaitingJob job = queue.waiting.data[j];
    cluster.jobs[j] = (struct bf_job){
      .state = BF_WAITING,
      .need = to_amount(job.need),
      .minutes = (int)job.time_limit,
      .node_count = (size_t)job.machine_count,
    };
  }

  for (size_t j = 0; j < queue.running.size; j++) {
    RunningJob job = queue.running.data[j];
    size_t *nodes = calloc(job.machines.size, sizeof *nodes);
    if (!nodes) abort();
    for (size_t i = 0; i < job.machines.size; i++) nodes[i] = (size_t)job.machines.data[i];
    cluster.jobs[queue.waiting.size + j] = (struct bf_job){
      .state = BF_RUNNING,
      .need = to_amount(job.need),
      .minutes = (int)job.minutes_left,
      .node_count = job.machines.size,
      .nodes = nodes,
    };
  }

  return cluster;
}

static IntList machines_of(const struct bf_job *job) {
  IntList machines = {0};
  for (size_t i = 0; i < job->node_count; i++) stet_push(&machines, (int64_t)job->nodes[i]);
  return machines;
}

static OldChoice old_scheduler_schedule(Queue queue) {
  struct bf_cluster cluster = to_cluster(queue);
  bf_reserve(&cluster);
  bf_first_fit(&cluster);

  OldChoice choice = {0};
  for (size_t j = 0; j < cluster.job_count; j++) {
    const struct bf_job *job = &cluster.jobs[j];
    switch (job->state) {
      case BF_IN_TURN:
        stet_push(&choice.front.in_turn, (Start){.job = j, .machines = machines_of(job)});
        break;
      case BF_RESERVED:
        choice.front.reservation = (ReservationOrNone){
          .is_some = true,
          .value = {.job = j, .machines = machines_of(job), .at = cluster.reserved_at},
        };
        break;
      case BF_FILLER:
        stet_push(&choice.fillers, (Start){.job = j, .machines = machines_of(job)});
        break;
      case BF_WAITING:
      case BF_RUNNING:
        break;
    }
    free(job->nodes);
  }

  return choice;
}
