#!/usr/bin/env python3
"""Goes through a short session with the built program."""
from pathlib import Path

from terminal import Program

Path("talk.txt").write_text("The cell membrane leaks. A cell membrane heals.")
program = Program("talk.txt", "--wpm", "600")
program.press("", "Ready when you are")
program.press("\r", "0 of 8")
program.press("the cell membrane leaks a membrane heals ", "1 of 8 (13%)")
program.press("\t", "Caught 7")
program.press(" \r", "Type cm")
program.press("cm cm cm ", "All learned")
program.press("\x1b", "1 abbreviation")
program.quit()
assert Path(".local/share/keepup/abbreviations.txt").read_text() == "cm = cell membrane\n"

# The program's limits have to let it save a list that's elsewhere too.
program = Program("talk.txt", "--list", "mine.txt")
program.press("", "0 abbreviations")
program.press("aabc\rbecause\r", "x delete")
program.press("\x1b", "1 abbreviation")
program.quit()
assert Path("mine.txt").read_text() == "bc = because\n"

# They have to let it save under XDG_DATA_HOME too, and then it makes nothing in her home folder.
Path("home").mkdir()
program = Program("talk.txt", HOME=str(Path("home").resolve()), XDG_DATA_HOME=str(Path("data").resolve()))
program.press("", "0 abbreviations")
program.press("aabc\rbecause\r", "x delete")
program.press("\x1b", "1 abbreviation")
program.quit()
assert Path("data/keepup/abbreviations.txt").read_text() == "bc = because\n"
assert not Path("home/.local").exists()
