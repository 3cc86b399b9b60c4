#!/usr/bin/env python3
"""Runs the built program on a product that was renamed for each of many customers."""
import os
import subprocess

CUSTOMERS, MODULES, LINES = 300, 20, 200
# Many of these begin with another, as bank1 begins bank10.
names = [f"bank{number}" for number in range(CUSTOMERS)]

for number, name in enumerate(names):
    os.makedirs(f"top/{name}")
    for module in range(MODULES):
        code = [f"{name.upper()}_rate{module}({line});" for line in range(LINES - 2)]
        code += [f"audit{module}();", f"fee{module}({number});"]
        with open(f"top/{name}/module{module}.c", "w") as file:
            file.write("\n".join(code) + "\n")

# One very long line, which is all names.
for name in names[:2]:
    with open(f"top/{name}/long.c", "w") as file:
        file.write(name * 1_000_000)


def survey(options):
    return subprocess.run(
        [os.environ["PROGRAM"], "top", *options],
        capture_output=True, text=True, check=True, timeout=60,
    ).stdout


def distinct_code(report):
    return report.split("= Distinct code")[1].split()[0]


report = survey([word for name in names for word in ["--customer", name]])
assert distinct_code(report) == f"{MODULES * (LINES + CUSTOMERS - 1) + 1:,}"

listing = f", including {LINES - 2} renamed lines: 1-{LINES - 2}, except 1 differing line: {LINES}\n"
assert report.count(listing) == MODULES * (CUSTOMERS - 1)
assert "bank1/long.c, including 1 renamed line: 1\n" in report

*rows, last = report.split("CUSTOMERS\n")[1].split("\n\n")[0].splitlines()[1:]
assert last == f"Without these names, the distinct code would be {distinct_code(survey([]))}."
for number, (row, name) in enumerate(zip(rows, names, strict=True)):
    long_files = int(number < 2)
    expected = [f"{MODULES + long_files}", f"{MODULES * (LINES - 2) + long_files:,}", name]
    assert row.split() == expected, row
