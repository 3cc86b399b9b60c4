#!/usr/bin/env python3
"""Builds a delivery whose counts are known, and audits the report of the built program on it."""
import os
import re
import subprocess
from collections import Counter

MODULES, CUSTOMERS, LINES = 1000, 10, 200
expected = Counter()


def write(path, code, header="// Supplier Ltd"):
    os.makedirs(os.path.dirname("top/" + path), exist_ok=True)
    with open("top/" + path, "w") as file:
        file.write("\n".join([header, ""] + code) + "\n")
    expected.update({"Raw total": len(code) + 2, "Comments": 1, "Blank lines": 1})


def module(name):
    return [f"int {name}_{line} = f({line});" for line in range(LINES)]


def write_family(name, customers):
    """Each customer's file has one line of its own."""
    for customer in range(customers):
        code = module(name)
        code[7] = f"int customer = {customer};"
        write(f"customer{customer}/{name}.c", code)
    expected["Distinct code"] += LINES + customers - 1
    expected["Copies"] += (LINES - 1) * (customers - 1)


for number in range(MODULES):
    write_family(f"module{number}", CUSTOMERS)
    write(f"vendor/lib{number}.c", module(f"lib{number}"))
    write(f"stubs/stub{number}.c", module(f"stub{number}"), "// Generated by stubgen")
    expected.update({"Bundled code": LINES, "Generated files": LINES})
write_family("settings", 5000)
write("data/rates.c", [f"rate({line});" for line in range(1_000_000)])
expected["Distinct code"] += 1_000_000

report = subprocess.run(
    [os.environ["PROGRAM"], "top"], capture_output=True, text=True, check=True
).stdout
sections = [section.splitlines() for section in report.split("\n\n")]
listings = {section[0]: section[1:] for section in sections}


def number(text):
    return int(text.replace(",", ""))


steps = {}
for line in sections[0][1:]:
    title, lines = re.match(r"(?:[-=] )?(\D+?) +([\d,]+)", line).groups()
    steps[title] = number(lines)
assert steps == dict(expected), (steps, expected)

# The files that are listed account for each deduction, and each file's lines are used up exactly.
deducted = Counter()
for title in ["Generated files", "Bundled code", "Copies"]:
    items = [re.match(r" *([\d,]+)    ([^,]+)", line) for line in listings[title.upper()]]
    files = [(item[2], number(item[1])) for item in items if item]
    assert sum(lines for _, lines in files) == steps[title], title
    for path, lines in files:
        assert path not in deducted, path
        deducted[path] = lines

columns = Counter()
for line in listings["BLANK LINES AND COMMENTS, BY FILE"][1:]:
    *counts, path = line.split()
    raw, blank, comment, _, distinct = map(number, counts)
    assert raw - blank - comment - deducted[path] == distinct, line
    columns.update(
        {"Raw total": raw, "Blank lines": blank, "Comments": comment, "Distinct code": distinct}
    )
assert all(steps[title] == lines for title, lines in columns.items()), columns

# A test for each customer's module, each a copy of it, changes nothing once they're excluded.
tests = [f"test/customer{c}/module{m}.c" for c in range(CUSTOMERS) for m in range(MODULES)]
for path in tests:
    write(path, module(os.path.basename(path)[:-2]) + ["check();"])
without_tests = subprocess.run(
    [os.environ["PROGRAM"], "top", "--exclude", "test"], capture_output=True, text=True, check=True
).stdout
assert without_tests == (
    report.replace("--similarity 70\n", "--similarity 70 --exclude test\n")
    + "\nNOT COUNTED\n"
    + "".join(f"{path}: excluded by --exclude test\n" for path in sorted(tests))
)
