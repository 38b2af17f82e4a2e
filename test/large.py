#!/usr/bin/env python3
"""Runs $PROGRAM on a large queue and on many small ones, and checks the rules against the text.

It takes the starts from the report, and works out from the saved queue what the rest has to say.
To try another size, pass the numbers of machines and of waiting jobs.
"""
import bisect
import collections
import functools
import json
import os
import random
import re
import subprocess
import sys


def generate(machine_count, job_count, seed):
    rng = random.Random(seed)
    machines, running = [], []
    for at in range(machine_count):
        cores = rng.choice([32, 48, 64])
        memory = cores * rng.choice([2048, 4096, 8192])
        machines.append(dict(name=f"n{at}", cores=cores, memory_mb=memory))
        running.append(dict(name=f"r{at}", on=[f"n{at}"], cores=rng.randint(4, cores - 2),
                            memory_mb=rng.randint(0, memory * 4 // 5),
                            minutes_left=rng.randint(20, 600)))

    waiting = [dict(name="large", machines=machine_count * 3 // 4, cores=32, memory_mb=32768,
                    limit_minutes=600, waited_minutes=9999)]
    for at in range(job_count - 1):
        cores = rng.randint(3, 20)
        waiting.append(dict(name=f"j{at}", machines=rng.choice([1] * 8 + [2, 4]), cores=cores,
                            memory_mb=cores * rng.randint(1000, 9000),
                            limit_minutes=rng.choice([30, 60, 120, 240, 480, 1440]),
                            waited_minutes=rng.randint(0, 5000)))

    # Every machine has room left for one job that also runs on others.
    for first in range(0, machine_count - 2, 5):
        on = [f"n{at}" for at in rng.sample(range(first, first + 3), rng.randint(2, 3))]
        running.append(dict(name=f"wide{first}", on=on, cores=rng.randint(1, 2), memory_mb=4096,
                            minutes_left=rng.randint(20, 600)))

    # These are listed last, but are older than the large job, so they start in turn if they can.
    for at in range(machine_count // 50 + 2):
        waiting.append(dict(name=f"early{at}", machines=rng.randint(1, 3),
                            cores=rng.choice([2, 4, 8, 65]), memory_mb=rng.randint(0, 8192),
                            limit_minutes=rng.choice([30, 1440]),
                            waited_minutes=rng.randint(10_000, 10_003)))
    return dict(machines=machines, running=running, waiting=waiting)


def noun(count, word):
    return f"{count:,} {word}{'' if count == 1 else 's'}"


def memory_text(size):
    return f"{size:,} MB" if size % 1024 else f"{size // 1024:,} GB"


def amount_text(cores, memory):
    return f"{noun(cores, 'core')}, {memory_text(memory)}"


def duration(minutes):
    return " ".join(f"{n}{unit}" for n, unit in zip(divmod(minutes, 60), "hm") if n)


def job_cells(job):
    each = f"{job['machines']:,} x " if job["machines"] > 1 else ""
    return [job["name"], each + amount_text(job["cores"], job["memory_mb"]),
            duration(job["limit_minutes"])]


def counter(amounts):
    """Returns a function that counts the amounts with at least some cores and memory."""
    @functools.cache
    def memories(cores):
        return sorted(memory for has, memory in amounts if has >= cores)

    return lambda cores, memory: len(memories(cores)) - bisect.bisect_left(memories(cores), memory)


class Schedule:
    """What each machine holds, given some starts as (job, machines, minute)."""

    def __init__(self, queue, starts):
        self.machines = queue["machines"]
        self.holds = collections.defaultdict(list)  # (job, from, until)
        for job in queue["running"]:
            for machine in job["on"]:
                self.holds[machine].append((job, 0, job["minutes_left"]))
        for job, machines, start in starts:
            assert len(set(machines)) == len(machines) == job["machines"], job
            assert set(machines) <= self.names, job
            for machine in machines:
                self.holds[machine].append((job, start, start + job["limit_minutes"]))

        self.beginnings = {0} | {start for _, _, start in starts}
        assert all(min(free) >= 0 for minute in self.beginnings for free in self.free(minute))
        self.idle = sum(cores for cores, _ in self.free(0))

    @functools.cached_property
    def names(self):
        return {machine["name"] for machine in self.machines}

    def free(self, minute):
        return [tuple(machine[resource] - sum(job[resource]
                                              for job, start, end in self.holds[machine["name"]]
                                              if start <= minute < end)
                      for resource in ["cores", "memory_mb"])
                for machine in self.machines]

    def free_until(self, limit):
        """What stays free from now on, which only falls at a minute when something begins."""
        lists = [self.free(minute) for minute in self.beginnings if minute < limit]
        return [tuple(map(min, zip(*frees))) for frees in zip(*lists)]

    @functools.cache
    def counter_until(self, limit):
        return counter(self.free_until(limit))

    def can_start(self, job):
        count = self.counter_until(job["limit_minutes"])
        return count(job["cores"], job["memory_mb"]) >= job["machines"]


def explain(job, chosen, large_enough, reserved_name, reserved_at):
    cores, memory, wanted = job["cores"], job["memory_mb"], job["machines"]

    def too_few(count):
        if count == 0:
            return "No machine has"
        return f"It needs {wanted:,} machines, and only {count:,} {'has' if count == 1 else 'have'}"

    free_now = chosen.counter_until(1)
    if job["name"] == reserved_name:
        return "It's first in line, and has the reserved start."
    if (count := large_enough(cores, memory)) < wanted:
        return (f"It can never run here. {too_few(count)} {noun(cores, 'core')} "
                f"and {memory_text(memory)}.")
    if (count := free_now(cores, 0)) < wanted:
        return f"{too_few(count)} {noun(cores, 'core')} free."
    if (count := free_now(cores, memory)) < wanted:
        return (f"Memory is short. {too_few(count)} {memory_text(memory)} free "
                f"as well as {noun(cores, 'core')}.")
    assert chosen.can_start({**job, "limit_minutes": reserved_at}), job
    return (f"Where it fits now it could delay {reserved_name}, "
            f"unless its limit is cut to {duration(reserved_at)}.")


def check(queue, report, favored=None, fewest_idle=None):
    """Returns how many cores the old and the new choice leave idle.

    `fewest_idle` is what the choice without the favor leaves, if that's the best possible.
    """
    oldest_first = sorted(queue["waiting"], key=lambda job: -job["waited_minutes"])
    jobs = {job["name"]: job for job in oldest_first}
    large_enough = counter([(each["cores"], each["memory_mb"]) for each in queue["machines"]])

    def section(title):
        """Returns its first line and the cells of its rows. An empty section isn't printed."""
        [found] = [text for text in report.split("\n\n") if text.startswith(title)] or ["\n"]
        heading, *rows = found.splitlines()
        return heading, [re.split("  +", row.strip()) for row in rows]

    def starts_in(title):
        rows = section(title)[1]
        assert all(row[:3] == job_cells(jobs[row[0]]) for row in rows), title
        return [(jobs[row[0]], row[3].removeprefix("on ").split(", "), 0) for row in rows]

    cluster = noun(len(queue["machines"]), "machine")
    cores = noun(sum(machine["cores"] for machine in queue["machines"]), "core")
    assert report.startswith(f"{cluster} with {cores}, {Schedule(queue, []).idle:,} idle. "
                             f"{noun(len(jobs), 'job')} waiting.\n")

    # Rule 6. The oldest jobs that could ever run start in turn, and the next as soon as it can.
    in_turn = starts_in("Starting in turn")
    name, hours, minutes, machines = re.fullmatch(
        r"Reserved: (\S+) starts in (?:(\d+)h )?(?:(\d+)m )?on (.*)\.",
        section("Reserved")[0]).groups()
    at, reserved = 60 * int(hours or 0) + int(minutes or 0), jobs[name]
    front = in_turn + [(reserved, machines.split(", "), at)]
    line = [job for job in oldest_first
            if large_enough(job["cores"], job["memory_mb"]) >= job["machines"]]
    assert [job for job, _, _ in front] == line[:len(front)]
    ready_sooner = counter(Schedule(queue, in_turn).free(at - 1))
    assert ready_sooner(reserved["cores"], reserved["memory_mb"]) < reserved["machines"]

    # Rules 1 and 2.
    def choice(title):
        fillers = starts_in(title)
        names = [job["name"] for job, _, _ in front + fillers]
        assert len(set(names)) == len(names), title
        schedule = Schedule(queue, front + fillers)
        assert section(title)[0] == (f"{title}: {noun(len(fillers), 'filler')}, "
                                     f"{noun(schedule.idle, 'core')} left idle")
        return schedule, set(names) - {name}

    old, old_started = choice("Old choice, first that fits")
    chosen, started = choice(f"New choice, favoring {favored}" if favored
                             else "New choice, as a set")
    assert not favored or favored in started

    # Rule 3.
    gained = old.idle - chosen.idle
    may_tie = favored and favored not in old_started
    outcome = (f"The new choice puts {noun(gained, 'more core')} to work." if gained
               else "The new choice leaves as many cores idle." if may_tie
               else "The old choice stands.")
    verdict = section(outcome)[0].removeprefix(outcome)
    assert gained >= 0
    assert gained > 0 or may_tie or starts_in("Old choice") == starts_in("New choice")
    if fewest_idle is not None:
        cost = chosen.idle - fewest_idle
        assert verdict == (" No choice could do better." if cost == 0 else
                           " Without the favor, another choice might use up to "
                           f"{noun(cost, 'more core')}.")
    elif verdict != " No choice could do better.":
        [more] = re.fullmatch(r" The search reached its limit, and another choice might use up to "
                              r"([\d,]+) more cores?\.", verdict).groups()
        assert 0 < int(more.replace(",", "")) <= chosen.idle

    # Rule 4.
    gap = Schedule(queue, front)
    left = [job for job in oldest_first if job["name"] not in started]
    for job, row in zip(left, section("Still waiting")[1], strict=True):
        assert not chosen.can_start(job), job
        opening = "Other fillers got the room. " if gap.can_start(job) else ""
        assert row == job_cells(job) + [opening + explain(job, chosen, large_enough, name, at)], row

    rooms = zip(queue["machines"], chosen.free(0), chosen.free_until(at + 1))
    assert section("Still idle")[1] == [
        [machine["name"], f"{amount_text(*now)} free"]
        + ([f"only {amount_text(*lasting)} of that once {name} starts"] if lasting != now else [])
        for machine, now, lasting in rooms if now[0] > 0]
    return old.idle, chosen.idle


def report_on(queue, *options):
    with open("queue.json", "w") as file:
        json.dump(queue, file)
    text = subprocess.check_output([os.environ["PROGRAM"], *options, "queue.json"], text=True)
    return text.removeprefix("== queue.json ==\n")


def check_favor(queue, plain, *options):
    """Favors the newest job that the plain report passes over, if any, and returns the report."""
    passed_over = re.findall(r"^  (\S+) .* Other fillers got the room", plain, re.MULTILINE)
    if not passed_over:
        return plain
    name = passed_over[-1]
    report = report_on(queue, "--favor", name, *options)
    refusal = (rf"(?<=\.\n)The favor for {name} is turned down\. (Every choice with it leaves more "
               r"cores idle than the old one|The search reached its limit, and more --effort may "
               r"help)\.\n(?=\nStill waiting)")
    if re.subn(refusal, "", report) != (plain, 1):
        assert report.split("New choice")[0] == plain.split("New choice")[0]  # Rule 8.
        is_best = "No choice could do better" in plain
        check(queue, report, name, check(queue, plain)[1] if is_best else None)
    return report


def main():
    queue = generate(*([int(number) for number in sys.argv[1:]] or [2_000, 20_000]), seed=1)
    report = report_on(queue)
    old_idle, new_idle = check(queue, report)
    print(f"idle cores: {old_idle} with first-fit, {new_idle} as a set")
    assert new_idle < old_idle / 2
    assert "Starting in turn" in report
    assert "New choice, favoring" in check_favor(queue, report)

    all_reports = ""
    for seed in range(60):
        queue = generate(4 + seed % 7, 2 + seed, seed)
        report = report_on(queue, "--effort", "1")
        check(queue, report)
        all_reports += report + check_favor(queue, report, "--effort", "1")

    # Otherwise these queues would leave some of the wording unchecked.
    for words in ["Other fillers", "can never run", "Memory is short", "could delay", "only 1 has",
                  "only 2 have", "of that once", "choice stands", "could do better",
                  "its limit, and", "as many cores idle", "Without the favor", "turned down"]:
        assert words in all_reports, words


if __name__ == "__main__":
    main()
