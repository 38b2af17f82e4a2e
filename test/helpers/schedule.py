"""Works out from a saved queue what each machine holds, without the program's help."""
import bisect
import collections
import functools


def counter(amounts):
    """Returns a function that counts the amounts with at least some cores and memory."""
    @functools.cache
    def memories(cores):
        return sorted(memory for has, memory in amounts if has >= cores)

    return lambda cores, memory: len(memories(cores)) - bisect.bisect_left(memories(cores), memory)


class Schedule:
    """What each machine holds, given some starts as (job, machines, minute)."""

    def __init__(self, queue, starts):
        self.machines = queue["machines"]
        self.holds = collections.defaultdict(list)  # (job, from, until)
        for job in queue["running"]:
            for machine in job["on"]:
                self.holds[machine].append((job, 0, job["minutes_left"]))
        for job, machines, start in starts:
            assert len(set(machines)) == len(machines) == job["machines"], job
            assert set(machines) <= self.names, job
            for machine in machines:
                self.holds[machine].append((job, start, start + job["limit_minutes"]))

        self.beginnings = {0} | {start for _, _, start in starts}
        assert all(min(free) >= 0 for minute in self.beginnings for free in self.free(minute))
        self.idle = sum(cores for cores, _ in self.free(0))

    @functools.cached_property
    def names(self):
        return {machine["name"] for machine in self.machines}

    def free(self, minute):
        return [tuple(machine[resource] - sum(job[resource]
                                              for job, start, end in self.holds[machine["name"]]
                                              if start <= minute < end)
                      for resource in ["cores", "memory_mb"])
                for machine in self.machines]

    def free_until(self, limit):
        """What stays free from now on, which only falls at a minute when something begins."""
        lists = [self.free(minute) for minute in self.beginnings if minute < limit]
        return [tuple(map(min, zip(*frees))) for frees in zip(*lists)]

    @functools.cache
    def counter_until(self, limit):
        return counter(self.free_until(limit))

    def can_start(self, job):
        count = self.counter_until(job["limit_minutes"])
        return count(job["cores"], job["memory_mb"]) >= job["machines"]
