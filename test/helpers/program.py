"""Runs $PROGRAM on a queue, and takes apart what it prints."""
import json
import os
import re
import subprocess


def report_on(queue, *options, timeout=None):
    with open("queue.json", "w") as file:
        json.dump(queue, file)
    text = subprocess.check_output([os.environ["PROGRAM"], *options, "queue.json"],
                                   text=True, timeout=timeout)
    return text.removeprefix("== queue.json ==\n")


def section(report, title):
    """Returns the lines of the section that begins with the title. An empty one isn't printed."""
    [found] = [text for text in report.split("\n\n") if text.startswith(title)] or ["\n"]
    return found.splitlines()


def heading_of(report, title):
    return section(report, title)[0]


def rows_of(report, title):
    """Returns the cells of each of the section's rows."""
    return [re.split("  +", row.strip()) for row in section(report, title)[1:]]
