"""How a report has to word its numbers."""


def noun(count, word):
    return f"{count:,} {word}{'' if count == 1 else 's'}"


def memory_text(size):
    return f"{size:,} MB" if size % 1024 else f"{size // 1024:,} GB"


def amount_text(cores, memory):
    return f"{noun(cores, 'core')}, {memory_text(memory)}"


def duration(minutes):
    return " ".join(f"{n}{unit}" for n, unit in zip(divmod(minutes, 60), "hm") if n)


def job_cells(job):
    each = f"{job['machines']:,} x " if job["machines"] > 1 else ""
    return [job["name"], each + amount_text(job["cores"], job["memory_mb"]),
            duration(job["limit_minutes"])]
