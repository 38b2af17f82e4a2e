#!/usr/bin/env python3
"""Runs $PROGRAM on a large queue and on many small ones, and checks the rules against the text.

It takes the starts from the report, and works out from the saved queue what the rest has to say.
To try another size, pass the numbers of machines and of waiting jobs.
"""
import re
import sys

from helpers.program import heading_of, report_on, rows_of
from helpers.queues import generate
from helpers.schedule import Schedule, counter
from helpers.wording import amount_text, duration, job_cells, memory_text, noun


def explain(job, chosen, large_enough, reserved_name, reserved_at):
    cores, memory, wanted = job["cores"], job["memory_mb"], job["machines"]

    def too_few(count):
        if count == 0:
            return "No machine has"
        return f"It needs {wanted:,} machines, and only {count:,} {'has' if count == 1 else 'have'}"

    free_now = chosen.counter_until(1)
    if job["name"] == reserved_name:
        return "It's first in line, and has the reserved start."
    if (count := large_enough(cores, memory)) < wanted:
        return (f"It can never run here. {too_few(count)} {noun(cores, 'core')} "
                f"and {memory_text(memory)}.")
    if (count := free_now(cores, 0)) < wanted:
        return f"{too_few(count)} {noun(cores, 'core')} free."
    if (count := free_now(cores, memory)) < wanted:
        return (f"Memory is short. {too_few(count)} {memory_text(memory)} free "
                f"as well as {noun(cores, 'core')}.")
    assert chosen.can_start({**job, "limit_minutes": reserved_at}), job
    return (f"Where it fits now it could delay {reserved_name}, "
            f"unless its limit is cut to {duration(reserved_at)}.")


def check(queue, report, favored=None, fewest_idle=None):
    """Returns how many cores the old and the new choice leave idle.

    `fewest_idle` is what the choice without the favor leaves, if that's the best possible.
    """
    oldest_first = sorted(queue["waiting"], key=lambda job: -job["waited_minutes"])
    jobs = {job["name"]: job for job in oldest_first}
    large_enough = counter([(each["cores"], each["memory_mb"]) for each in queue["machines"]])

    def starts_in(title):
        rows = rows_of(report, title)
        assert all(row[:3] == job_cells(jobs[row[0]]) for row in rows), title
        return [(jobs[row[0]], row[3].removeprefix("on ").split(", "), 0) for row in rows]

    cluster = noun(len(queue["machines"]), "machine")
    cores = noun(sum(machine["cores"] for machine in queue["machines"]), "core")
    assert report.startswith(f"{cluster} with {cores}, {Schedule(queue, []).idle:,} idle. "
                             f"{noun(len(jobs), 'job')} waiting.\n")

    # Rule 6. The oldest jobs that could ever run start in turn, and the next as soon as it can.
    in_turn = starts_in("Starting in turn")
    name, hours, minutes, machines = re.fullmatch(
        r"Reserved: (\S+) starts in (?:(\d+)h )?(?:(\d+)m )?on (.*)\.",
        heading_of(report, "Reserved")).groups()
    at, reserved = 60 * int(hours or 0) + int(minutes or 0), jobs[name]
    front = in_turn + [(reserved, machines.split(", "), at)]
    line = [job for job in oldest_first
            if large_enough(job["cores"], job["memory_mb"]) >= job["machines"]]
    assert [job for job, _, _ in front] == line[:len(front)]
    ready_sooner = counter(Schedule(queue, in_turn).free(at - 1))
    assert ready_sooner(reserved["cores"], reserved["memory_mb"]) < reserved["machines"]

    # Rules 1 and 2.
    def choice(title):
        fillers = starts_in(title)
        names = [job["name"] for job, _, _ in front + fillers]
        assert len(set(names)) == len(names), title
        schedule = Schedule(queue, front + fillers)
        assert heading_of(report, title) == (f"{title}: {noun(len(fillers), 'filler')}, "
                                             f"{noun(schedule.idle, 'core')} left idle")
        return schedule, set(names) - {name}

    old, old_started = choice("Old choice, first that fits")
    chosen, started = choice(f"New choice, favoring {favored}" if favored
                             else "New choice, as a set")
    assert not favored or favored in started

    # Rule 3.
    gained = old.idle - chosen.idle
    may_tie = favored and favored not in old_started
    outcome = (f"The new choice puts {noun(gained, 'more core')} to work." if gained
               else "The new choice leaves as many cores idle." if may_tie
               else "The old choice stands.")
    verdict = heading_of(report, outcome).removeprefix(outcome)
    assert gained >= 0
    assert gained > 0 or may_tie or starts_in("Old choice") == starts_in("New choice")
    if fewest_idle is not None:
        cost = chosen.idle - fewest_idle
        assert verdict == (" No choice could do better." if cost == 0 else
                           " Without the favor, another choice might use up to "
                           f"{noun(cost, 'more core')}.")
    elif verdict != " No choice could do better.":
        [more] = re.fullmatch(r" The search reached its limit, and another choice might use up to "
                              r"([\d,]+) more cores?\.", verdict).groups()
        assert 0 < int(more.replace(",", "")) <= chosen.idle

    # Rule 4.
    gap = Schedule(queue, front)
    left = [job for job in oldest_first if job["name"] not in started]
    for job, row in zip(left, rows_of(report, "Still waiting"), strict=True):
        assert not chosen.can_start(job), job
        opening = "Other fillers got the room. " if gap.can_start(job) else ""
        assert row == job_cells(job) + [opening + explain(job, chosen, large_enough, name, at)], row

    rooms = zip(queue["machines"], chosen.free(0), chosen.free_until(at + 1))
    assert rows_of(report, "Still idle") == [
        [machine["name"], f"{amount_text(*now)} free"]
        + ([f"only {amount_text(*lasting)} of that once {name} starts"] if lasting != now else [])
        for machine, now, lasting in rooms if now[0] > 0]
    return old.idle, chosen.idle


def check_favor(queue, plain, *options):
    """Favors the newest job that the plain report passes over, if any, and returns the report."""
    passed_over = re.findall(r"^  (\S+) .* Other fillers got the room", plain, re.MULTILINE)
    if not passed_over:
        return plain
    name = passed_over[-1]
    report = report_on(queue, "--favor", name, *options)
    refusal = (rf"(?<=\.\n)The favor for {name} is turned down\. (Every choice with it leaves more "
               r"cores idle than the old one|The search reached its limit, and more --effort may "
               r"help)\.\n(?=\nStill waiting)")
    if re.subn(refusal, "", report) != (plain, 1):
        assert report.split("New choice")[0] == plain.split("New choice")[0]  # Rule 8.
        is_best = "No choice could do better" in plain
        check(queue, report, name, check(queue, plain)[1] if is_best else None)
    return report


def main():
    queue = generate(*([int(number) for number in sys.argv[1:]] or [2_000, 20_000]), seed=1)
    report = report_on(queue)
    old_idle, new_idle = check(queue, report)
    print(f"idle cores: {old_idle} with first-fit, {new_idle} as a set")
    assert new_idle < old_idle / 2
    assert "Starting in turn" in report
    assert "New choice, favoring" in check_favor(queue, report)

    all_reports = ""
    for seed in range(60):
        queue = generate(4 + seed % 7, 2 + seed, seed)
        report = report_on(queue, "--effort", "1")
        check(queue, report)
        all_reports += report + check_favor(queue, report, "--effort", "1")

    # Otherwise these queues would leave some of the wording unchecked.
    for words in ["Other fillers", "can never run", "Memory is short", "could delay", "only 1 has",
                  "only 2 have", "of that once", "choice stands", "could do better",
                  "its limit, and", "as many cores idle", "Without the favor", "turned down"]:
        assert words in all_reports, words


main()
