#!/usr/bin/env python3
"""Times the built program on files with very many unclosed /*, against files that have none."""
import os
import subprocess
import time

OPENINGS = 500_000


def survey(name, text):
    """Returns the report's steps for a delivery of this one file, and the seconds that it took."""
    os.makedirs("top", exist_ok=True)
    with open("top/" + name, "w") as file:
        file.write(text)
    start = time.monotonic()
    report = subprocess.run(
        [os.environ["PROGRAM"], "top"], capture_output=True, text=True, check=True, timeout=30
    ).stdout
    seconds = time.monotonic() - start
    os.remove("top/" + name)
    return report.split("\n\n")[0], seconds


for name in ["a.php", "a.js", "a.ts", "a.vue"]:
    for separator in ["\n", " "]:
        text = "/* Help */\n" + f"docs/*.md{separator}" * OPENINGS
        plain_steps, plain_seconds = survey(name, text.replace("/*.", "+*."))
        steps, seconds = survey(name, text)
        assert steps == plain_steps, (name, steps, plain_steps)
        # The extra second is for a busy machine. A search from each opening would take minutes.
        assert seconds < 3 * plain_seconds + 1, (name, seconds, plain_seconds)
