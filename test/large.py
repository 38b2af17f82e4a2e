#!/usr/bin/env python3
"""Runs $PROGRAM on a large queue, and checks the rules against the text that it prints.

To try another size, pass the numbers of machines and of waiting jobs.
"""
import json
import os
import random
import re
import subprocess
import sys


def generate(machine_count, job_count):
    rng = random.Random(1)
    machines, running = [], []
    for at in range(machine_count):
        cores = rng.choice([32, 48, 64])
        memory = cores * rng.choice([2048, 4096, 8192])
        machines.append(dict(name=f"n{at}", cores=cores, memory_mb=memory))
        running.append(dict(name=f"r{at}", on=[f"n{at}"], cores=rng.randint(4, cores - 2),
                            memory_mb=rng.randint(0, memory * 4 // 5),
                            minutes_left=rng.randint(20, 600)))

    waiting = [dict(name="large", machines=machine_count * 3 // 4, cores=32, memory_mb=32768,
                    limit_minutes=600, waited_minutes=9999)]
    for at in range(job_count - 1):
        cores = rng.randint(3, 20)
        waiting.append(dict(name=f"j{at}", machines=rng.choice([1] * 8 + [2, 4]), cores=cores,
                            memory_mb=cores * rng.randint(1000, 9000),
                            limit_minutes=rng.choice([30, 60, 120, 240, 480, 1440]),
                            waited_minutes=rng.randint(0, 5000)))
    return dict(machines=machines, running=running, waiting=waiting)


def paragraph(report, start):
    [found] = [text for text in report.split("\n\n") if text.startswith(start)]
    return found.splitlines()


def check_choice(queue, report, title):
    """Returns the names of the choice's fillers, and how many cores it leaves idle."""
    jobs = {job["name"]: job for job in queue["waiting"]}
    holds = {machine["name"]: [] for machine in queue["machines"]}  # (job, from, until)
    for job in queue["running"]:
        holds[job["on"][0]].append((job, 0, job["minutes_left"]))

    def hold(job, machines, start):
        assert len(set(machines)) == len(machines) == job["machines"], job
        for machine in machines:
            holds[machine].append((job, start, start + job["limit_minutes"]))

    [line] = paragraph(report, "Reserved")
    hours, minutes, machines = re.fullmatch(
        r"Reserved: large starts in (?:(\d+)h )?(?:(\d+)m )?on (.*)\.", line).groups()
    hold(jobs["large"], machines.split(", "), 60 * int(hours or 0) + int(minutes or 0))

    heading, *rows = paragraph(report, title)
    fillers = [row.split()[0] for row in rows]
    for name, row in zip(fillers, rows):
        hold(jobs[name], row.split("  on ")[1].split(", "), 0)

    idle = 0
    for machine in queue["machines"]:
        here = holds[machine["name"]]
        for minute in {start for _, start, _ in here}:
            for resource in ["cores", "memory_mb"]:
                used = sum(job[resource] for job, start, end in here if start <= minute < end)
                assert used <= machine[resource], (title, machine, minute)
        idle += machine["cores"] - sum(job["cores"] for job, start, _ in here if start == 0)

    assert heading.endswith(f", {idle:,} cores left idle"), (heading, idle)
    return fillers, idle


queue = generate(*([int(number) for number in sys.argv[1:]] or [2_000, 20_000]))
with open("large.json", "w") as file:
    json.dump(queue, file)
report = subprocess.check_output([os.environ["PROGRAM"], "large.json"], text=True)

_, old_idle = check_choice(queue, report, "Old choice")
fillers, new_idle = check_choice(queue, report, "New choice")
print(f"idle cores: {old_idle} with first-fit, {new_idle} as a set")
assert new_idle < old_idle / 2

explained = [row.split()[0] for row in paragraph(report, "Still waiting")[1:]]
assert sorted(fillers + explained) == sorted(job["name"] for job in queue["waiting"])
