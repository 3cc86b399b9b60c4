#!/usr/bin/env python3
"""Times the built program on files with very many unclosed /* or <%, against plain ones."""
import os
import subprocess
import time

OPENINGS = 500_000


def survey(name, text):
    """Returns the report's steps for a delivery of this one file, and the seconds that it took."""
    os.makedirs("top", exist_ok=True)
    with open("top/" + name, "w") as file:
        file.write(text)
    start = time.monotonic()
    report = subprocess.run(
        [os.environ["PROGRAM"], "top"], capture_output=True, text=True, check=True, timeout=30
    ).stdout
    seconds = time.monotonic() - start
    os.remove("top/" + name)
    return report.split("\n\n")[0], seconds


# On lines of their own, all on one line, and each inside one more template or element.
comments = ["docs/*.md\n", "docs/*.md ", "`${a/*.md\n"]
server_code = ["a <% b\n", "a <% b ", "<style><%\n"]
files = [(name, comments) for name in ["a.php", "a.js", "a.ts", "a.vue"]] + [("a.jsp", server_code)]

for name, pieces in files:
    for piece in pieces:
        plain_piece = "a" * (len(piece) - 1) + piece[-1]
        plain_steps, plain_seconds = survey(name, "/* Help */\n" + plain_piece * OPENINGS)
        steps, seconds = survey(name, "/* Help */\n" + piece * OPENINGS)
        assert steps == plain_steps, (name, piece, steps, plain_steps)
        # The extra second is for a busy machine. A search from each opening would take minutes.
        assert seconds < 3 * plain_seconds + 1, (name, piece, seconds, plain_seconds)
