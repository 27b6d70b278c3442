#!/usr/bin/env python3
"""Reviews a talk of 100,000 words, which is ten lectures, against a list of 2,000 abbreviations."""
import random
import sys
import time
from pathlib import Path

from terminal import Program

word_count = int(sys.argv[1]) if len(sys.argv) > 1 else 100_000
rng = random.Random(1)
vocabulary = ["".join(rng.choices("etaoinshrdlucmfwyp", k=rng.randint(2, 11))) for _ in range(8000)]
spoken = rng.choices(vocabulary, [1 / rank for rank in range(1, 8001)], k=word_count)
Path("talk.txt").write_text("".join(word + rng.choice([" "] * 10 + [", ", ". "]) for word in spoken))
Path("list.txt").write_text("".join(f"z{n} = {word}\n" for n, word in enumerate(vocabulary[:2000])))


def timed(keys, expected):
    start = time.monotonic()
    program.press(keys, expected)
    print(f"{expected}: {time.monotonic() - start:.2f} s")


program = Program("talk.txt", "--list", "list.txt")
timed("", f"{word_count:,} words")
timed("\r" + "z0 " * 200 + "done", "done_")
timed("\x1b", "Paused")
timed("\t", "How you did")
timed("a", "The 12 that")
timed("\r", "Learned 0 of 12")
timed("\x1b", "2,012 abbreviations")
program.quit()
