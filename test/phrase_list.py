#!/usr/bin/env python3
"""On a talk of 100,000 words, a list of phrases mustn't be much slower than one of single words."""
from collections import Counter

from lectures import write_list, write_talk
from terminal import Program

OPENED = [
    "Your list saves 161,634 keys",
    "Time saved │ │ [ ] rsr rsoryhlmc 5318× 9,277 1855.4 s │ │ [ ] ewc ewcpmdmyds 2683× 6,469 1293.8 s",
]
CHANGED = [
    "Time saved │ │ [x] qj rsoryhlmc 5318× 11,097 2219.4 s │ │ [ ] ewc ewcpmdmyds 2683× 6,454 1290.8 s",
]

vocabulary, spoken = write_talk("talk.txt", 100_000)
write_list("words.txt", vocabulary[:2000])
write_list("pairs.txt", [" ".join(pair) for pair, _ in Counter(zip(spoken, spoken[1:])).most_common(2000)])


def review(list_file, opened=(), changed=()):
    """Returns how long the review and a change take, and checks what each then shows."""
    program = Program("talk.txt", "--list", list_file)
    program.press("", "100,000 words")
    program.press("\r", "Hands on the keys")
    program.press("\x1b", "Paused")
    opening = program.timed("\t", "How you did")
    for text in opened:
        program.press("", text)
    program.press("e", "Change the short form")
    change = program.timed("\x15qj\r", "[x] qj")
    for text in changed:
        program.press("", text)
    program.press("\x1b", "Ready when you are")
    program.quit()
    return opening, change


# The best of three is taken, in turns, in case the machine is busy.
words, pairs = [], []
for _ in range(3):
    words.append(review("words.txt"))
    pairs.append(review("pairs.txt", OPENED, CHANGED))

for step, name in enumerate(["the review", "a change"]):
    with_words, with_pairs = (min(times[step] for times in runs) for runs in (words, pairs))
    print(f"{name}: {with_words:.2f} s with single words, and {with_pairs:.2f} s with pairs")
    assert with_pairs <= 3 * with_words
