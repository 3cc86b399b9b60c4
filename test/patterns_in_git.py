#!/usr/bin/env python3
"""Compares the files that the built program excludes with those that a .gitignore has git ignore."""
import os
import random
import re
import subprocess

# A file for every byte that a name may have, and some folders with odd names.
ODD = [b"x", b"5", b"\\", b"\t", b"\n", b"\xe9", b"\xfc", "ü".encode(), "\U0010fefc".encode()]
paths = [b"all/" + bytes([byte]) + b".c" for byte in range(1, 256) if byte != ord("/")]
paths += [a + b"/" + b + b"/" + a + b + b".c" for a in ODD for b in ODD]
for path in paths:
    os.makedirs(os.path.dirname(b"top/" + path), exist_ok=True)
    with open(b"top/" + path, "w") as file:
        file.write("pay();\n")

GIT = {"PATH": os.environ["PATH"], "GIT_DIR": os.path.abspath("git"), "GIT_CONFIG_NOSYSTEM": "1"}
subprocess.run(["git", "init", "-q"], env=GIT, check=True)


def ignored(pattern):
    with open("gitignore", "wb") as file:
        file.write(pattern + b"\n")
    command = ["git", "--work-tree=.", "ls-files", "-z", "-o", "-i", "-X", "../gitignore"]
    listing = subprocess.run(command, cwd="top", env=GIT, capture_output=True, check=True).stdout
    return set(listing.split(b"\0")[:-1])


def excluded(pattern):
    run = subprocess.run([os.environ["PROGRAM"], "top", "--exclude", pattern], capture_output=True)
    shown = re.findall(rb"^(.*): excluded by --exclude ", run.stdout, re.MULTILINE)
    assert run.returncode == (0 if shown else 2), (pattern, run.stderr)
    return {re.sub(rb"\\x(..)", lambda m: bytes([int(m[1], 16)]), path) for path in shown}


CLASSES = b"alnum alpha blank cntrl digit graph lower print punct space upper xdigit".split()
patterns = [b"[[:%s:]].c" % name for name in CLASSES]
patterns += [b"\\" + bytes([byte]) + b".c" for byte in range(1, 256) if byte not in b"\n/"]

# A line of a .gitignore can't have an LF. A ** is only drawn as a whole name, since some versions
# of git depart from its manual elsewhere.
PIECES = [odd for odd in ODD if odd != b"\n"] + [b"\\\\", b"?", b"?", b"*", b"*", b"*.c"]
PIECES += [b"[0-9]", b"[!x]", b"[\x80-\xe9]", b"[^\x01-\x7f]", "[ü]".encode()]
draw = random.Random(1)
while len(patterns) < 1000:
    names = [b"".join(draw.choices(PIECES, k=draw.randint(1, 2))) for _ in range(draw.randint(1, 3))]
    names = [b"**" if b"**" in name or draw.random() < 0.1 else name for name in names]
    pattern = draw.choice([b"", b"/"]) + b"/".join(names) + draw.choice([b"", b"", b"/"])
    if b"\\/" not in pattern:
        patterns.append(pattern)

for pattern in patterns:
    difference = excluded(pattern) ^ ignored(pattern)
    assert not difference, (pattern, sorted(difference)[:5])
