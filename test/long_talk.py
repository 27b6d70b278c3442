#!/usr/bin/env python3
"""Reviews a talk of 100,000 words, which is ten lectures, against a list of 2,000 abbreviations."""
import sys
from pathlib import Path

from lectures import write_list, write_talk
from terminal import Program

word_count = int(sys.argv[1]) if len(sys.argv) > 1 else 100_000
vocabulary, spoken = write_talk("talk.txt", word_count)
write_list("list.txt", vocabulary[:2000])

program = Program("talk.txt", "--list", "list.txt")
program.timed("", f"{word_count:,} words")
program.timed("\r" + "z0 " * 200 + "".join(f"{word} " for word in vocabulary[:2000]) + "done", "done_")
program.timed("\x1b", "Paused")
program.timed("\t", "How you did")
program.timed("a", "The 12 that")
program.timed("m", "Short forms that you missed")
program.timed("d", "Learned 0 of")
program.timed("\x1b", "The 12 that")
program.timed("p", "marks a dropped word")
program.timed("\x1b", "The 12 that")
program.timed("e", "Change the short form")
program.timed(f"\x15{vocabulary[0]}\r", "a word in this talk")
program.timed("\x15q\r", "[x] q ")
program.timed("\x1b[Fe\x15qq\r", "[x] qq ")
program.timed("\r", "Learned 0 of 12")
program.timed("\x1b", "2,012 abbreviations")
program.quit()
assert {"q", "qq"} <= {line.split()[0] for line in Path("list.txt").read_text().splitlines()}

# Each word is a passage, and the speaker is so quick that they're all dropped in a few seconds.
Path("talk.txt").write_text("\n\n".join(spoken))
program = Program("talk.txt", "--list", "list.txt", "--wpm", str(word_count * 60))
program.timed("", f"{word_count:,} words")
program.timed("p\x1b[B", "Passage 2 (")
program.timed("f", "end of the talk")
program.timed("\t", f"Dropped {word_count - 1}")
program.timed("p", f"Passage {word_count} (")
program.timed("w", "Passage 2 (")
program.timed("\x1b[F", f"Passage {word_count} (")
program.timed("\r", "Hands on the keys")
program.timed("\x1b", "Paused")
program.timed("\t", "How you did")
program.timed("\x1b", "Ready when you are")
program.quit()
