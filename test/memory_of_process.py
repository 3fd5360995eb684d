#!/usr/bin/env python3
# Checks that a whole process needs no more memory for each sketch than README.md says to allow.
# That counts the room which the allocator keeps, and which memory.tests can't see.
import os
import subprocess
import sys
import tempfile
import zipfile
from pathlib import Path

# README.md's figures at precision 14, in KB.
MADE_DENSE = 17
GROWN = 40

# This runs in a process of its own each time, so that no case reuses another's memory.
HOST = """
import os, sys
from stet_python_library import Counter

def resident():
    return int(open("/proc/self/statm").read().split()[1]) * os.sysconf("SC_PAGE_SIZE")

before = resident()
counters = []
for _ in range(2000):
    counters.append(Counter("made_dense" in sys.argv))
    counters[-1].add_visitors(int(sys.argv[1]))
print((resident() - before) / 1024 / len(counters))
"""


def in_handles(built, value_count, *options):
    command = [sys.executable, "-B", "-c", HOST, str(value_count), *options]
    return float(subprocess.check_output(command, cwd=built))


def together(built, sketch_count, *options):
    command = [built / "program", str(sketch_count), *options]
    _, status, usage = os.wait4(subprocess.Popen(command, stdout=subprocess.DEVNULL).pid, 0)
    assert status == 0
    return usage.ru_maxrss / sketch_count


CASES = [
    (in_handles, [4500], GROWN),
    (in_handles, [6000], GROWN),
    (in_handles, [6000, "made_dense"], MADE_DENSE),
    (together, [5000], GROWN),
    (together, [2000, "own_values"], GROWN),
    (together, [5000, "made_dense"], MADE_DENSE),
]

if sys.platform != "linux":
    Path(os.environ["SKIP_FILE"]).write_text("it reads a process's memory as Linux gives it")
    sys.exit()

with tempfile.TemporaryDirectory() as folder:
    built = Path(folder)
    subprocess.check_call(["stet", "build", "measured/native_program.stet", "-o", built / "program"])
    subprocess.check_call(
        ["stet", "build", "measured/python_library.stet", "--lib", "python", "-o", built / "lib"]
    )
    zipfile.ZipFile(next(built.glob("lib/*.whl"))).extractall(built)

    is_within = True
    for measure, args, allowed in CASES:
        used = measure(built, *args)
        print(f"{measure.__name__} {args}: {used:.1f} KB for each sketch, of {allowed} allowed")
        is_within &= used <= allowed

sys.exit(0 if is_within else 1)
