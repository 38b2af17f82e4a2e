#include "backfill.h"

#include <stdbool.h>
#include <stdlib.h>

typedef bool node_test(const struct bf_cluster *, const struct bf_node *, const struct bf_job *);

static void *allocate(size_t count, size_t size) {
  void *memory = calloc(count ? count : 1, size);
  if (!memory) abort();
  return memory;
}

static bool covers(struct bf_amount have, struct bf_amount need) {
  return need.cores <= have.cores && need.memory <= have.memory;
}

static void subtract(struct bf_amount *have, struct bf_amount need) {
  have->cores -= need.cores;
  have->memory -= need.memory;
}

static void add(struct bf_amount *have, struct bf_amount need) {
  have->cores += need.cores;
  have->memory += need.memory;
}

static bool fits_ever(const struct bf_cluster *cluster, const struct bf_node *node,
                      const struct bf_job *job) {
  (void)cluster;
  return covers(node->capacity, job->need);
}

static bool fits_later(const struct bf_cluster *cluster, const struct bf_node *node,
                       const struct bf_job *job) {
  (void)cluster;
  return covers(node->spare, job->need);
}

static bool outlasts_gap(const struct bf_cluster *cluster, const struct bf_job *job) {
  return cluster->reserved_at > 0 && job->minutes > cluster->reserved_at;
}

static bool fits_now(const struct bf_cluster *cluster, const struct bf_node *node,
                     const struct bf_job *job) {
  return covers(node->free, job->need) &&
         (!outlasts_gap(cluster, job) || covers(node->spare, job->need));
}

/* Counts the nodes that pass the test, up to as many as the job needs. */
static size_t count_nodes(const struct bf_cluster *cluster, const struct bf_job *job,
                          node_test *fits) {
  size_t found = 0;
  for (size_t n = 0; n < cluster->node_count && found < job->node_count; n++)
    found += fits(cluster, &cluster->nodes[n], job);
  return found;
}

/* Gives the job the first nodes that pass the test. There have to be enough of them. */
static void assign_nodes(const struct bf_cluster *cluster, struct bf_job *job, node_test *fits) {
  job->nodes = allocate(job->node_count, sizeof *job->nodes);
  for (size_t n = 0, found = 0; found < job->node_count; n++)
    if (fits(cluster, &cluster->nodes[n], job)) job->nodes[found++] = n;
}

static bool try_start(struct bf_cluster *cluster, struct bf_job *job, enum bf_state state) {
  if (count_nodes(cluster, job, fits_now) < job->node_count) return false;
  assign_nodes(cluster, job, fits_now);
  job->state = state;
  for (size_t i = 0; i < job->node_count; i++) {
    struct bf_node *node = &cluster->nodes[job->nodes[i]];
    subtract(&node->free, job->need);
    if (outlasts_gap(cluster, job)) subtract(&node->spare, job->need);
  }
  return true;
}

static int by_end(const void *left, const void *right) {
  int a = (*(struct bf_job *const *)left)->minutes, b = (*(struct bf_job *const *)right)->minutes;
  return (a > b) - (a < b);
}

/* Lets the active jobs end one at a time, until enough nodes have room for this one. */
static void reserve_start(struct bf_cluster *cluster, struct bf_job *job) {
  struct bf_job **active = allocate(cluster->job_count, sizeof *active);
  size_t active_count = 0;
  for (size_t j = 0; j < cluster->job_count; j++)
    if (cluster->jobs[j].state != BF_WAITING) active[active_count++] = &cluster->jobs[j];
  qsort(active, active_count, sizeof *active, by_end);

  for (size_t n = 0; n < cluster->node_count; n++) cluster->nodes[n].spare = cluster->nodes[n].free;
  size_t ready = count_nodes(cluster, job, fits_later);
  for (size_t j = 0; j < active_count; j++) {
    /* Jobs that end in the same minute all make room together. */
    if (ready >= job->node_count && active[j]->minutes > cluster->reserved_at) break;
    cluster->reserved_at = active[j]->minutes;
    for (size_t i = 0; i < active[j]->node_count; i++) {
      struct bf_node *node = &cluster->nodes[active[j]->nodes[i]];
      bool was_ready = covers(node->spare, job->need);
      add(&node->spare, active[j]->need);
      ready += !was_ready && covers(node->spare, job->need);
    }
  }
  free(active);

  assign_nodes(cluster, job, fits_later);
  job->state = BF_RESERVED;
  for (size_t i = 0; i < job->node_count; i++)
    subtract(&cluster->nodes[job->nodes[i]].spare, job->need);
}

void bf_reserve(struct bf_cluster *cluster) {
  cluster->reserved_at = 0;
  for (size_t n = 0; n < cluster->node_count; n++)
    cluster->nodes[n].free = cluster->nodes[n].capacity;
  for (size_t j = 0; j < cluster->job_count; j++) {
    const struct bf_job *job = &cluster->jobs[j];
    if (job->state != BF_RUNNING) continue;
    for (size_t i = 0; i < job->node_count; i++)
      subtract(&cluster->nodes[job->nodes[i]].free, job->need);
  }

  for (size_t j = 0; j < cluster->job_count; j++) {
    struct bf_job *job = &cluster->jobs[j];
    if (job->state != BF_WAITING || try_start(cluster, job, BF_IN_TURN)) continue;
    if (count_nodes(cluster, job, fits_ever) < job->node_count) continue;
    reserve_start(cluster, job);
    return;
  }
}

void bf_first_fit(struct bf_cluster *cluster) {
  for (size_t j = 0; j < cluster->job_count; j++)
    if (cluster->jobs[j].state == BF_WAITING) try_start(cluster, &cluster->jobs[j], BF_FILLER);
}
