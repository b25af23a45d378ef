#!/usr/bin/env python3
# Runs the built program against libraries on real sockets: a small service, and then a huge one.
import os
import subprocess
import time

import demo

# Makes it about noon here and in the program, so that the date can't change during the test.
os.environ["TZ"] = f"NOON{time.gmtime().tm_hour - 12}"
time.tzset()


def run(folder):
    done = subprocess.run([os.environ["PROGRAM"], folder], capture_output=True, text=True, timeout=300)
    assert done.returncode == 0, done.stderr[-2000:]
    assert "-token" not in done.stdout + done.stderr
    return done.stdout


town, city = demo.start_sample("small")
town.replies_to_lose = 1
first = run("small")
assert run("small") == first
assert town.renewals == ["T1"] and not town.requests and len(city.requests) == 1
for errand in ["Collect 1 copy of Holes (holes-2015)", "copy T2,", "copy C1,"]:
    assert errand in first, first
assert "T1" not in first, first

# 1,000 class sets of 30, at 10 libraries. In each set, two copies need renewing and one replacing.
libraries = [demo.Library(f"branch{number}") for number in range(10)]
titles = []
for number in range(1000):
    editions = [f"{number}-old", f"{number}-new"]
    titles.append(demo.title(f"Book {number}", editions, f"Class {number}", 30, finishes_in=20))
    for copy in range(30):
        due_in, used = (1, 0) if copy < 2 else (5, 2) if copy == 2 else (10, 0)
        libraries[number % 10].lend(f"{number}-{copy}", editions[0], due_in, used)
    libraries[(number + 3) % 10].stock[editions[1]] = 5
demo.write_folder("large", libraries, titles)
listed = run("large")
assert sum(len(library.renewals) for library in libraries) == 2000
assert sum(len(library.requests) for library in libraries) == 1000
assert listed.count("Collect") == 1000 and listed.count("Return") == 1000

# One library shuts with 100 of those requests, and another has the copies.
shut, other = libraries[3], libraries[4]
shut.closed_dates = [demo.day(offset) for offset in range(12)]
for request in shut.requests.values():
    other.stock[request["edition"]] = 1
demo.write_folder("large", libraries, titles[::10])
run("large")
assert not shut.requests and len(other.requests) == 200

# Then they all leave the config.
demo.write_folder("large", [], titles)
assert run("large").count("no longer renewed") == 30_000
