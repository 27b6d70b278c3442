#!/usr/bin/env python3
"""Goes through a short session with the built program."""
from pathlib import Path

from terminal import Program

Path("talk.txt").write_text("The cell membrane leaks. A cell membrane heals.")
program = Program("talk.txt", "--wpm", "600")
program.press("", "Ready when you are")
program.press("\r", "0 of 8")
program.press("the cell membrane leaks a membrane heals ", "1 of 8 (13%)")
program.press("\t", "Caught 7")
program.press("\x1b", "Ready when you are")
program.quit()

# The program's limits have to let it save in both places.
for options, path in [
    ([], ".local/share/keepup/abbreviations.txt"),
    (["--list", "mine.txt"], "mine.txt"),
]:
    program = Program("talk.txt", *options)
    program.press("", "Ready when you are")
    program.press("aabc\rbecause\r", "x delete")
    program.press("\x1b", "1 abbreviation")
    program.quit()
    assert Path(path).read_text() == "bc = because\n"
