#!/usr/bin/env python3
"""Times a built marker on a club's homework: bench/time.py PROGRAM [FOLDER]

Each file in homework/ is marked in 20,000,000 worlds of the exercise that starts its name. With a
folder, the reports are saved there, so that two builds can be compared with diff -r.
"""
import pathlib
import subprocess
import sys
import time

program = sys.argv[1]
reports = pathlib.Path(sys.argv[2]) if len(sys.argv) > 2 else None
total = 0
for homework in sorted((pathlib.Path(__file__).parent / "homework").glob("*.robot")):
    exercise = homework.name.split("-")[0]
    command = [program, "-e", exercise, "--worlds", "20000000", homework]

    # A quick run is repeated, and its best time counts.
    times = []
    while len(times) < 5 and sum(times) < 1:
        start = time.perf_counter()
        run = subprocess.run(command, stdout=subprocess.PIPE, text=True)
        times.append(time.perf_counter() - start)

    total += min(times)
    counts = " ".join(f"{line.split()[-1]:>10}" for line in run.stdout.splitlines()[3:7])
    print(f"{homework.stem:24} {1000 * min(times):8.1f} ms  {counts}")
    if reports:
        reports.mkdir(exist_ok=True)
        (reports / homework.stem).write_text(f"{run.stdout}exit code {run.returncode}\n")

print(f"{'total':24} {1000 * total:8.1f} ms")
