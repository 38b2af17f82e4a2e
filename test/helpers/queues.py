"""Generates saved queues of any size."""
import random


def generate(machine_count, job_count, seed):
    rng = random.Random(seed)
    machines, running = [], []
    for at in range(machine_count):
        cores = rng.choice([32, 48, 64])
        memory = cores * rng.choice([2048, 4096, 8192])
        machines.append(dict(name=f"n{at}", cores=cores, memory_mb=memory))
        running.append(dict(name=f"r{at}", on=[f"n{at}"], cores=rng.randint(4, cores - 2),
                            memory_mb=rng.randint(0, memory * 4 // 5),
                            minutes_left=rng.randint(20, 600)))

    waiting = [dict(name="large", machines=machine_count * 3 // 4, cores=32, memory_mb=32768,
                    limit_minutes=600, waited_minutes=9999)]
    for at in range(job_count - 1):
        cores = rng.randint(3, 20)
        waiting.append(dict(name=f"j{at}", machines=rng.choice([1] * 8 + [2, 4]), cores=cores,
                            memory_mb=cores * rng.randint(1000, 9000),
                            limit_minutes=rng.choice([30, 60, 120, 240, 480, 1440]),
                            waited_minutes=rng.randint(0, 5000)))

    # Every machine has room left for one job that also runs on others.
    for first in range(0, machine_count - 2, 5):
        on = [f"n{at}" for at in rng.sample(range(first, first + 3), rng.randint(2, 3))]
        running.append(dict(name=f"wide{first}", on=on, cores=rng.randint(1, 2), memory_mb=4096,
                            minutes_left=rng.randint(20, 600)))

    # These are listed last, but are older than the large job, so they start in turn if they can.
    for at in range(machine_count // 50 + 2):
        waiting.append(dict(name=f"early{at}", machines=rng.randint(1, 3),
                            cores=rng.choice([2, 4, 8, 65]), memory_mb=rng.randint(0, 8192),
                            limit_minutes=rng.choice([30, 1440]),
                            waited_minutes=rng.randint(10_000, 10_003)))
    return dict(machines=machines, running=running, waiting=waiting)
