#!/usr/bin/env python3
"""However a library is large, it gets its fills just under the memory limit, and 507 over it.

This takes a few minutes, so the gate doesn't run it. After `stet build`, give it an empty database:

    PROGRAM=tmp/main PORT=8181 URL=http://127.0.0.1:8181 DATA=$(mktemp -d) DATABASE_URL= \\
      kit/bin/with-database slow/library_sizes.py
"""
import sys
from pathlib import Path

sys.path.append(str(Path(__file__).parent.parent / "test"))
from harness import serving
from memory_limit import FIVE_FILLS, TOO_LARGE, check

# How many songs fit, how many don't, and what they're like. README.md gives the first three.
LIBRARIES = [
    (200_000, 250_000, {}),
    (50_000, 100_000, {"fade_points": 30}),
    (3000, 6000, {"guests": 30, "ending": " Ọjọ́ Ìbùkún"}),
    # No character takes longer to match than this one, which stands for 18.
    (300, 1000, {"guests": 30, "ending": "\ufdfa"}),
]

with serving():
    for fitting, too_many, shape in LIBRARIES:
        check(FIVE_FILLS, times=3, songs=fitting, **shape)
        check(TOO_LARGE, times=3, songs=too_many, **shape)
        check(TOO_LARGE, times=3, songs=3 * too_many, **shape)
