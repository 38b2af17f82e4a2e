/* The old scheduler. It reserves a start for the oldest job that can't run yet, and then fills the
 * gap with whatever fits first. Times are minutes from now, and memory is in megabytes. */
#ifndef BACKFILL_H
#define BACKFILL_H

#include <stddef.h>

struct bf_amount {
  int cores;
  int memory;
};

struct bf_node {
  struct bf_amount capacity;
  struct bf_amount free;  /* Set by bf_reserve: what is unused now. */
  struct bf_amount spare; /* Set by bf_reserve: what is unused once the reserved job has started. */
};

enum bf_state { BF_WAITING, BF_RUNNING, BF_IN_TURN, BF_RESERVED, BF_FILLER };

struct bf_job {
  enum bf_state state;
  struct bf_amount need; /* On each of its nodes. */
  int minutes;           /* Its time limit, or what is left of that if it's running. */
  size_t node_count;
  size_t *nodes;         /* From malloc, and the caller frees it. NULL while it's BF_WAITING. */
};

struct bf_cluster {
  struct bf_node *nodes;
  size_t node_count;
  struct bf_job *jobs;   /* Running and waiting jobs. Of those that wait, the oldest is first. */
  size_t job_count;
  int reserved_at;       /* Set by bf_reserve, to 0 if no job is reserved. */
};

/* Starts jobs in turn until one doesn't fit, and reserves the earliest start for that one. It skips
 * a job that wouldn't fit even on an empty cluster. */
void bf_reserve(struct bf_cluster *cluster);

/* Starts each waiting job, oldest first, on the first nodes where it fits without delaying the
 * reserved one. Call it after bf_reserve. */
void bf_first_fit(struct bf_cluster *cluster);

#endif
