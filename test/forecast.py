#!/usr/bin/env python3
"""Checks $PROGRAM's forecasts against its own reports, and times a day's forecast.

It saves the queue as it stands at each minute in which a job ends, starts what the report on that
queue starts, and works out from those starts what the forecast has to say.
"""
import math
import random
import re
import time

from helpers.program import report_on, rows_of
from helpers.queues import generate
from helpers.schedule import Schedule, counter
from helpers.wording import duration, noun


def could_run(queue, job):
    count = counter([(each["cores"], each["memory_mb"]) for each in queue["machines"]])
    return count(job["cores"], job["memory_mb"]) >= job["machines"]


def play(queue, title, minutes, effort):
    """Returns each started job's minute and machines, and the idle core-minutes."""
    running, waiting, starts, idle = queue["running"], queue["waiting"], {}, 0
    possible = {job["name"] for job in waiting if could_run(queue, job)}
    cores = sum(machine["cores"] for machine in queue["machines"])
    has_ended = False
    for minute in range(minutes + 1):
        if minute == 0 or has_ended:
            report = report_on({**queue, "running": running, "waiting": waiting},
                               "--effort", str(max(effort // 100, 1) if minute else effort))
            for row in rows_of(report, "Starting in turn") + rows_of(report, title):
                [job] = [job for job in waiting if job["name"] == row[0]]
                on = row[3].removeprefix("on ").split(", ")
                starts[job["name"]] = (minute, on)
                waiting = [other for other in waiting if other is not job]
                running = running + [dict(name=job["name"], on=on, cores=job["cores"],
                                          memory_mb=job["memory_mb"],
                                          minutes_left=job["limit_minutes"])]

        if minute < minutes and possible - starts.keys():
            idle += cores - sum(job["cores"] * len(job["on"]) for job in running)
        has_ended = any(job["minutes_left"] == 1 for job in running)
        running = [{**job, "minutes_left": job["minutes_left"] - 1}
                   for job in running if job["minutes_left"] > 1]
    return starts, idle


def check_against_reports(queue, minutes, effort):
    old, old_idle = play(queue, "Old choice", minutes, effort)
    new, new_idle = play(queue, "New choice", minutes, effort)
    jobs = sorted(queue["waiting"], key=lambda job: -job["waited_minutes"])
    ends = [(job["name"], job["minutes_left"], job["on"]) for job in queue["running"]]
    ends += [(job["name"], new[job["name"]][0] + job["limit_minutes"], new[job["name"]][1])
             for job in jobs if job["name"] in new]

    def minute_in(starts, job):
        return starts[job["name"]][0] if job["name"] in starts else math.inf

    def when(starts, job):
        if job["name"] not in starts:
            return "later" if could_run(queue, job) else "never"
        return f"in {duration(minute_in(starts, job))}" if minute_in(starts, job) else "now"

    def where(job):
        if job["name"] not in new:
            return []
        minute, on = new[job["name"]]
        ended = [name for name, end, held in ends if end == minute and set(held) & set(on)]
        return [f"on {', '.join(on)}" + (f" after {', '.join(ended)}" if minute else "")]

    text = report_on(queue, "--effort", str(effort), "--forecast", str(minutes))
    assert text.startswith(report_on(queue, "--effort", str(effort)) + "\nForecast for ")
    assert rows_of(text, "Forecast") == [
        [job["name"], f"old {when(old, job)}", f"new {when(new, job)}", *where(job)] for job in jobs]

    sooner = sum(minute_in(new, job) < minute_in(old, job) for job in jobs)
    later = sum(minute_in(new, job) > minute_in(old, job) for job in jobs)
    assert text.split("\n\n")[-1].splitlines() == [
        f"{title} choice: {noun(len(starts), 'job')} started, {noun(idle, 'core-minute')} idle "
        "while jobs wait"
        for title, starts, idle in [("Old", old, old_idle), ("New", new, new_idle)]
    ] + [f"The new choice starts {noun(sooner, 'job')} sooner and {noun(later, 'job')} later."]


def new_starts(queue, text):
    jobs = {job["name"]: job for job in queue["waiting"]}
    starts = []
    for name, _, when, *where in rows_of(text, "Forecast"):
        if where:
            minute = sum(int(count) * {"h": 60, "m": 1}[unit]
                         for count, unit in re.findall(r"(\d+)([hm])", when))
            machines = where[0].removeprefix("on ").split(" after ")[0].split(", ")
            starts.append((jobs[name], machines, minute))
    return starts


for seed in range(6):
    check_against_reports(generate(4 + seed, 10 + 4 * seed, seed), [240, 2_000][seed % 2], effort=1)

# So much falls free at minute 1 that the search runs out of steps, and each effort starts other jobs.
queue = generate(60, 400, seed=1)
for job in queue["running"][:30]:
    job["minutes_left"] = 1
for effort in [1, 199, 200, 300]:
    check_against_reports(queue, 1, effort)

# Jobs end in most minutes of this day, and many fillers fit each time.
queue, rng = generate(200, 994, seed=1), random.Random(1)
assert len(queue["waiting"]) == 1_000
for job in queue["running"]:
    job["minutes_left"] = rng.randint(1, 1_440)
for job in queue["waiting"][1:]:
    job.update(machines=rng.randint(1, 12), limit_minutes=rng.randint(30, 300))

began = time.monotonic()
day = new_starts(queue, report_on(queue, "--forecast", "1440"))
seconds = time.monotonic() - began
print(f"a day's forecast started {len(day)} jobs, and took {seconds:.1f} s")
assert seconds < 60 and len(day) > 500

Schedule(queue, day)  # This checks that no machine is overbooked.
assert new_starts(queue, report_on(queue, "--forecast", "120")) == [
    start for start in day if start[2] <= 120]
